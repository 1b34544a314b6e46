// Searches for the rows that keep the most bookings, then together miss the needs least, and then
// have the fewest detours.
import ./booked_rows
import ./carrying_on
import ./exact_table
import ./farms { Farm, Field }
import ./outlooks { Choices, Start }
import ./rotations { Rotation }
import ./table_search { TableSearch }

// `rows` has the ids of each field's crops, or none if it has no good row. `most_kept` is how many
// bookings each of them has to keep.
pub data Proposal { rows: List<List<Size>?>, most_kept: List<Int>, is_known_best: Bool }

// Using this up takes a second or two.
pub const usual_effort = 500_000_000

// Up to this size, the table has to be the very best, whatever effort that takes.
fn is_small(farm: Farm, years: Size) -> Bool {
  farm.fields.size <= 3 and farm.crops.size <= 6 and years <= 5
}

// Up to this size, no change to a single row may make the table better, whatever effort that takes.
fn is_medium(farm: Farm, years: Size) -> Bool {
  farm.fields.size <= 12 and farm.crops.size <= 25 and years <= 5
}

pub fn find(
  farm: Farm,
  loops: [Rotation],
  choices: Choices,
  effort: Int = usual_effort,
) -> Proposal {
  claim result.rows.size == farm.fields.size and every index, field in farm.fields {
    if result.rows[index] is none { choices.none_suit(field) }
  }

  claim result.most_kept.size == farm.fields.size
    and every index, field in farm.fields { choices.keep_at_most(field, result.most_kept[index]) }

  var fields = List<Size>(), starts = List<Start>(), first_rows = List<List<Size>>()
  var most_kept = List.filled(farm.fields.size, 0), carried_on = List<List<Size>?>()
  for index, field in farm.fields {
    invariant every done in 0..index { fields.has(done) or choices.none_suit(farm.fields[done]) }

    booked = booked_rows.find(choices, field) else continue
    most_kept[index] = booked.kept
    first_rows.push(booked.row)
    carried_on.push(carried_on_ids(loops, field, choices.years, booked.kept))
    starts.push(booked.start)
    fields.push(index)
  }

  (best_rows, is_known_best) = improve(farm, choices, starts, first_rows, carried_on, effort)
  var rows = List<List<Size>?>.filled(farm.fields.size, none)
  for index, field in fields { rows[field] = best_rows[index] }
  Proposal { rows, most_kept, is_known_best }
}

// Returns the ids of the crops that the field has if it carries on round a loop, or none if it
// can't, or would keep fewer bookings than this.
fn carried_on_ids(loops: [Rotation], field: Field, years: Size, kept: Int) -> List<Size>? {
  row = try carrying_on.row(loops, field, years)
  if field.bookings.count(booking => booking.is_in(row)) < kept { return none }
  row.map(crop => crop.id)
}

// Returns the best rows that it finds, and whether it knows that none are better.
fn improve(
  farm: Farm,
  choices: Choices,
  starts: [Start],
  take rows: List<List<Size>>,
  carried_on: [List<Size>?],
  effort: Int,
) -> (List<List<Size>>, Bool) {
  exact_effort = if is_small(farm, choices.years) { Int.max_value() } else { effort }
  if exact_table.find(farm, choices, starts, exact_effort) is some(best) { return (best, true) }

  var search = TableSearch(farm, choices, starts, rows)
  settling_effort = if is_medium(farm, choices.years) { Int.max_value() } else { effort / 2 }
  search.settle(settling_effort)
  if search.is_plainly_best(effort / 10) { return (search.rows, true) }

  // Some slack gets rid of more misses, and then none gets rid of more detours.
  search.shake(effort / 2, 8)
  search.shake(effort / 2, 0)
  search.settle(settling_effort)

  // With many fields, changing a few rows at a time may never get to where they all keep to the
  // loops. A field that can't carry on keeps the row that it has.
  on_loops = List.filled_by(starts.size, field => carried_on[field] else search.rows[field])
  rival = TableSearch(farm, choices, starts, on_loops)
  if rival.cost() < search.cost() {
    search = rival
    search.settle(settling_effort)
  }

  is_known_best = search.is_plainly_best(effort / 10)
  (search.rows, is_known_best)
}
