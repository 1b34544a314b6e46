// The promise that no schedule is worse than if each field just carried on round one loop. This
// module says what that means, and checks it on every run.
//
// The search keeps the promise in `best_table.try_carrying_on`. The two share each field's `row`,
// and what a miss and a detour are. But the check tests the bookings and adds up the cost by
// itself, so that one slip there can't change both. Don't merge them.
import ./crops { Crop }
import ./farms { Field }
import ./plans { Plan }
import ./rotations { Rotation }
import ./rows
import ./tables { Row }

// Whether carrying on is no better than this table. It only counts if every field can carry on, and
// that has all the bookings for these years.
pub spec fn is_no_better_than(plan: Plan, years: Size, table: [Row]) -> Bool {
  if carried_on_table(plan, years) is some(other) {
    cost_of(plan, years, table) <= cost_of(plan, years, other)
  } else {
    true
  }
}

// Stops the program if this table breaks the promise.
pub fn check(plan: Plan, years: Size, table: [Row]) {
  claim is_no_better_than(plan, years, table)

  if carried_on_table(plan, years) is some(other)
      and cost_of(plan, years, table) > cost_of(plan, years, other) {
    panic("the search gave a table that's worse than carrying on round the loops")
  }
}

// Returns the table in which each field carries on round one loop, or none if a field can't, or
// would leave out a booking for one of these years. This checks `best_table.carried_on_ids`.
fn carried_on_table(plan: Plan, years: Size) -> List<Row>? {
  var table = List<Row>()
  for field in plan.farm.fields {
    carried_on = try row(plan.rotations, field, years)
    if field.bookings.any(booking => booking.year < years and not booking.is_in(carried_on)) {
      return none
    }

    table.push(carried_on)
  }

  table
}

// Returns how many fields too few or too many a table has, over all needs and years, and then its
// detours. A single need may be as large as an Int. This checks `TableSearch.cost`.
fn cost_of(plan: Plan, years: Size, table: [Row]) -> (i128, Int) {
  var misses: i128 = 0, detours = 0
  for year in 0..years {
    for need in plan.farm.needs {
      misses += need.missed_by(tables.fields_for(table, year, need))
    }

    for index, field in plan.farm.fields {
      if table[index] is some(grown) and tables.is_detour(plan.rotations, field, grown, year) {
        detours += 1
      }
    }
  }

  (misses, detours)
}

// One year of the loop with this number.
data LoopYear { number: Size, position: Size }

// Whether the field had the same crop `ago` years ago as the cycle has that long before a position.
spec fn matches(past: [Crop], cycle: [Crop], position: Int, ago: Int) -> Bool {
  1 <= ago <= past.size
    and cycle.size > 0
    and past[past.size - ago] == cycle[(position - ago).floor_mod(cycle.size)]
}

// How many of the past's crops are the cycle's too, counting back from this position until they
// differ.
fn years_matched(past: [Crop], cycle: [Crop], position: Size) -> Int {
  require position < cycle.size

  claim 0 <= result <= past.size
    and every ago in 1..result + 1 { matches(past, cycle, position, ago) }
  claim not matches(past, cycle, position, result + 1)

  for ago in 1..past.size + 1 {
    if past[past.size - ago] != cycle[(position - ago).floor_mod(cycle.size)] { return ago - 1 }
  }

  past.size
}

// Lower is better: the year that matches most of the past, then the earlier loop, then the earlier
// year.
fn LoopYear.rank(self, loops: [Rotation], field: Field) -> (Int, Int, Int) {
  (-years_matched(field.past, loops[@number].crops, @position), @number, @position)
}

spec fn LoopYear.is_safe(self, loops: [Rotation], field: Field) -> Bool {
  @number < loops.size
    and rows.ends_on(field.past + [field.present], loops[@number].crops, @position)
}

fn safe_years(loops: [Rotation], field: Field) -> List<LoopYear> {
  claim every year: LoopYear { result.has(year) == year.is_safe(loops, field) }

  grown = field.past + [field.present]
  var safe = List<LoopYear>()
  for number, rotation in loops {
    for position in 0..rotation.crops.size {
      invariant every year: LoopYear {
        safe.has(year)
          == ((year.number, year.position) < (number, position) and year.is_safe(loops, field))
      }

      if rows.can_go_round(grown, rotation.crops, position) {
        safe.push(LoopYear { number, position })
      }
    }
  }

  safe
}

// Returns the best of the years that are safe for the field, or none if none is.
fn best_year(loops: [Rotation], field: Field) -> LoopYear? {
  claim if result is some(best) { best.is_safe(loops, field) }
  claim every year: LoopYear {
    if year.is_safe(loops, field) {
      result is some(best) and best.rank(loops, field) <= year.rank(loops, field)
    }
  }

  safe_years(loops, field).min_by(year => year.rank(loops, field))
}

// Returns a crop for each year from next year on, or none if no loop has a safe year for the field.
pub fn row(loops: [Rotation], field: Field, years: Size) -> List<Crop>? {
  start = try best_year(loops, field)
  cycle = loops[start.number].crops
  List.filled_by(years, year => cycle[(start.position + 1 + year) % cycle.size])
}
