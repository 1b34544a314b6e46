// The checks that are made on every run, on each row that the search proposes. They share nothing
// with its tables of choices, and stop the program if they fail.
import ./best_table { Proposal, ProposedRow }
import ./bookings
import ./crops { Crop }
import ./farms { Field }
import ./plans { Plan }
import ./row_claims { is_right_row }
import ./rows
import ./tables { Row }

pub fn checked_table(plan: Plan, years: Size, proposal: Proposal) -> List<Row> {
  claim result.size == plan.farm.fields.size and every index, field in plan.farm.fields {
    match proposal.rows[index] {
      some(proposed) => result[index] is some(row)
        and is_right_row(plan, years, field, row)
        and bookings.count_in(field.bookings, row) == proposed.kept
      none => result[index] is none
    }
  }

  List.filled_by(plan.farm.fields.size, index => {
    proposal.rows[index].map(
      proposed => checked_row(plan, years, plan.farm.fields[index], proposed)
    )
  })
}

fn checked_row(plan: Plan, years: Size, field: Field, proposed: ProposedRow) -> List<Crop> {
  claim is_right_row(plan, years, field, result)
  claim bookings.count_in(field.bookings, result) == proposed.kept

  row = proposed.crop_ids.map(id => copy plan.farm.crops[id])
  if row.size != years or not rows.is_good(plan.farm, plan.rotations, field, row) {
    panic("the search gave a field a row that breaks a rule")
  }

  if field.bookings.count(booking => booking.is_in(row)) != proposed.kept {
    panic("the search gave a field a row with the wrong number of its bookings")
  }

  row
}
