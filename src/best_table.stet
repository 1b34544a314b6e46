// Searches for the rows that keep the most bookings, then together miss the needs least, and then
// have the fewest detours. Schedule.new checks the answer, and doesn't trust it.
import ./booked_rows { BookedRows }
import ./carrying_on
import ./exact_table
import ./farms { Farm, Field }
import ./outlooks { Choices }
import ./rotations { Rotation }
import ./table_search { TableSearch }

// `kept` is how many of the field's bookings the row has to keep.
pub data ProposedRow { crop_ids: List<Size>, kept: Int }

// `rows` has one for each of the farm's fields, which is none if it has no good row.
pub data Proposal { rows: List<ProposedRow?>, is_known_best: Bool }

// Whether no way through the choices suits a field that has no row, or keeps more of the bookings
// of one that has.
pub spec fn Proposal.overlooks_no_way(self, farm: Farm, choices: Choices) -> Bool {
  @rows.size == farm.fields.size and every index, field in farm.fields {
    match @rows[index] {
      some(row) => choices.keep_at_most(field, row.kept)
      none => choices.none_suit(field)
    }
  }
}

// A field that has a good row, with its position among all the farm's fields.
data FieldWithRow { index: Size, booked: BookedRows }

// `rows` has the crop ids of each FieldWithRow, in their order.
data BestRows { rows: List<List<Size>>, is_known_best: Bool }

// Using this up takes a second or two.
pub const usual_effort = 500_000_000

// How much effort each stage of the search may use, each time that it runs.
data Budget { exact: Int, settling: Int, shaking: Int, recognizing: Int }

// Up to this size, the table has to be the very best, whatever effort that takes.
fn is_small(farm: Farm, years: Size) -> Bool {
  farm.fields.size <= 3 and farm.crops.size <= 6 and years <= 5
}

// Up to this size, no change to a single row may make the table better, whatever effort that takes.
fn is_medium(farm: Farm, years: Size) -> Bool {
  farm.fields.size <= 12 and farm.crops.size <= 25 and years <= 5
}

// Other shares would give some farms other tables, and NOTES.md only allows better ones.
fn Budget.new(farm: Farm, years: Size, effort: Int) -> Budget {
  Budget {
    exact: if is_small(farm, years) { Int.max_value() } else { effort },
    settling: if is_medium(farm, years) { Int.max_value() } else { effort / 2 },
    shaking: effort / 2,
    recognizing: effort / 10,
  }
}

pub fn find(farm: Farm, loops: [Rotation], choices: Choices, effort: Int) -> Proposal {
  claim result.overlooks_no_way(farm, choices)

  fields = fields_with_rows(farm, choices)
  best = best_rows(farm, loops, choices, fields, Budget(farm, choices.years, effort))
  var rows = List<ProposedRow?>.filled(farm.fields.size, none)
  for position, field in fields {
    invariant every done in 0..position { rows[fields[done].index] is not none }

    rows[field.index] = ProposedRow { crop_ids: best.rows[position], kept: field.booked.kept }
  }

  Proposal { rows, is_known_best: best.is_known_best }
}

fn fields_with_rows(farm: Farm, choices: Choices) -> List<FieldWithRow> {
  claim every index, field in farm.fields {
    choices.none_suit(field) or any found in result { found.index == index }
  }

  claim every found in result {
    found.index < farm.fields.size
      and choices.keep_at_most(farm.fields[found.index], found.booked.kept)
  }

  var fields = List<FieldWithRow>()
  for index, field in farm.fields {
    if booked_rows.find(choices, field) is some(booked) {
      fields.push(FieldWithRow { index, booked })
    }
  }

  fields
}

// Goes through the stages of the search, and stops early if it knows that no table is better.
fn best_rows(
  farm: Farm,
  loops: [Rotation],
  choices: Choices,
  fields: [FieldWithRow],
  budget: Budget,
) -> BestRows {
  starts = fields.map(field => field.booked.start)
  if exact_table.find(farm, choices, starts, budget.exact) is some(rows) {
    return BestRows { rows, is_known_best: true }
  }

  var search = TableSearch(farm, choices, starts, fields.map(field => field.booked.row))
  search.settle(budget.settling)
  if search.is_plainly_best(budget.recognizing) {
    return BestRows { rows: search.rows, is_known_best: true }
  }

  shake_and_settle(edit search, budget)
  carried_on = fields.map(field => {
    carried_on_ids(loops, farm.fields[field.index], choices.years, field.booked.kept)
  })

  try_carrying_on(edit search, carried_on, budget)
  BestRows { rows: search.rows, is_known_best: search.is_plainly_best(budget.recognizing) }
}

// How many detours worse than the best so far a table may get, while it's first shaken.
const slack_for_misses = 8

// Some slack gets rid of more misses, and then none gets rid of more detours.
fn shake_and_settle(edit search: TableSearch, budget: Budget) {
  search.shake(budget.shaking, slack_for_misses)
  search.shake(budget.shaking, slack: 0)
  search.settle(budget.settling)
}

// With many fields, changing a few rows at a time may never get to where they all keep to the
// loops. So this starts again from there, if that's better. A field that can't carry on keeps the
// row that it has. carrying_on.stet has the promise that this keeps.
fn try_carrying_on(edit search: TableSearch, carried_on: [List<Size>?], budget: Budget) {
  rows = List.filled_by(carried_on.size, field => carried_on[field] else search.rows[field])
  if search.switch_if_cheaper(rows) { search.settle(budget.settling) }
}

// Returns the ids of the crops that the field has if it carries on round a loop, or none if it
// can't, or would keep fewer bookings than this. `carrying_on.carried_on_table` checks it, and so
// mustn't share its test of the bookings.
fn carried_on_ids(loops: [Rotation], field: Field, years: Size, kept: Int) -> List<Size>? {
  row = try carrying_on.row(loops, field, years)
  if field.bookings.count(booking => booking.is_in(row)) < kept { return none }
  row.map(crop => crop.id)
}
