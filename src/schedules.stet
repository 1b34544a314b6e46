// The table of what each field grows in each of the next years, once it has passed every check.
part schedule_report

import ./best_table { Proposal }
import ./bookings { Booking }
import ./carrying_on
import ./farms { Field }
import ./horizons { year_label }
import ./outlooks { Choices }
import ./plans { Plan }
import ./row_checks
import ./row_claims { has_no_row, is_right_row, no_row_keeps_more }
import ./tables { Miss, Row }
import ./wording { field_with_history, section, years_text }

// The report is made from a Schedule, so these claims are about what it shows.
pub type Schedule {
  plan: read Plan,
  years: Size,
  rows: List<Row>,  // One for each of the farm's fields.
  is_known_best: Bool,
}
  claim @rows.size == @plan.farm.fields.size and every index, found in @rows {
    if found is some(row) { is_right_row(@plan, @years, @plan.farm.fields[index], row) }
  }
  claim @rows.size == @plan.farm.fields.size and every index, found in @rows {
    if found is none { has_no_row(@plan, @years, @plan.farm.fields[index]) }
  }
  claim @rows.size == @plan.farm.fields.size and every index, found in @rows {
    if found is some(row) {
      no_row_keeps_more(
        @plan,
        @years,
        @plan.farm.fields[index],
        bookings.count_in(@plan.farm.fields[index].bookings, row),
      )
    }
  }

// The search proposes a table, and the checks decide whether it may be used.
pub fn Schedule.new(plan: Plan, years: Size, effort: Int = best_table.usual_effort) -> Schedule {
  require years > 0
  require every field in plan.farm.fields { plan.farm.declares(field.present) }

  claim result.plan == plan and result.years == years
  claim carrying_on.is_no_better_than(plan, years, result.rows)

  proposal = propose(plan, years, effort)
  table = row_checks.checked_table(plan, years, proposal)
  carrying_on.check(plan, years, table)
  Schedule { plan, years, rows: table, is_known_best: proposal.is_known_best }
}

fn propose(plan: Plan, years: Size, effort: Int) -> Proposal {
  require years > 0
  require every field in plan.farm.fields { plan.farm.declares(field.present) }

  claim row_claims.overlooks_no_row(plan, years, result)

  choices = Choices(plan.farm, plan.rotations, years)
  proposal = best_table.find(plan.farm, plan.rotations, choices, effort)
  proof { row_claims.every_row_is_a_way(plan, choices, proposal) }
  proposal
}

spec fn Schedule.is_miss(self, miss: Miss) -> Bool {
  tables.is_miss(@rows, @years, @plan.farm.needs, miss)
}

fn Schedule.misses(self) -> List<Miss> {
  claim every miss: Miss { result.has(miss) == @is_miss(miss) }

  tables.misses(@rows, @years, @plan.farm.needs)
}

spec fn has_booking(found: Row, booking: Booking) -> Bool {
  found is some(row) and booking.year < row.size and row[booking.year].id == booking.crop.id
}

// Whether the table has this booking, in the row of the field with this index.
fn Schedule.shows(self, index: Size, booking: Booking) -> Bool {
  require index < @rows.size

  claim result == has_booking(@rows[index], booking)

  @rows[index] is some(row) and booking.is_in(row)
}

pub spec fn Schedule.leaves_nothing_out(self) -> Bool {
  not @rows.has(none)
    and (every miss: Miss { not @is_miss(miss) })
    and every index, field in @plan.farm.fields {
      every booking in field.bookings {
        booking.year >= @years or has_booking(@rows[index], booking)
      }
    }
}

pub fn Schedule.is_complete(self) -> Bool {
  claim result == @leaves_nothing_out()

  for index, field in @plan.farm.fields {
    if field.bookings.any(booking => booking.year < @years and not @shows(index, booking)) {
      return false
    }
  }

  not @rows.has(none) and @misses().is_empty()
}
