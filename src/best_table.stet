// Searches for the rows that together miss the needs least, and then have the fewest detours.
import ./best_row { Prices }
import ./exact_table
import ./farms { Farm }
import ./first_row
import ./outlooks { Choices, Start }
import ./tallies { Tally, miss_price }

// `rows` has the ids of each field's crops, or none if it has no good row.
pub data Found { rows: List<List<Size>?>, is_known_best: Bool }

// A large farm uses this up in a few seconds.
pub const usual_effort = 1_000_000_000

// Up to this size, the table has to be the very best, whatever effort that takes.
fn is_small(farm: Farm, years: Size) -> Bool {
  farm.fields.size <= 3 and farm.crops.size <= 6 and years <= 5
}

// Up to this size, no change to a single row may make the table better, whatever effort that takes.
fn is_medium(farm: Farm, years: Size) -> Bool {
  farm.fields.size <= 12 and farm.crops.size <= 25 and years <= 5
}

// This only has the fields that have a good row.
type Search {
  farm: read Farm,
  choices: read Choices,
  starts: [Start],
  rows: List<List<Size>>,
  tallies: List<Tally>,  // One for each year.
  effort: Int = 0,       // How much has been used.
}

pub fn find(farm: Farm, choices: Choices, effort: Int = usual_effort) -> Found {
  var fields = List<Size>(), starts = List<Start>(), first_rows = List<List<Size>>()
  for index, field in farm.fields {
    start = choices.start(field)
    first_rows.push(first_row.find(choices, start.outlook) else continue)
    starts.push(start)
    fields.push(index)
  }

  (best_rows, is_known_best) = improve(farm, choices, starts, first_rows, effort)
  var rows = List<List<Size>?>.filled(farm.fields.size, none)
  for index, field in fields { rows[field] = best_rows[index] }
  Found { rows, is_known_best }
}

// Returns the best rows that it finds, and whether it knows that none are better.
fn improve(
  farm: Farm,
  choices: Choices,
  starts: [Start],
  take rows: List<List<Size>>,
  effort: Int,
) -> (List<List<Size>>, Bool) {
  exact_effort = if is_small(farm, choices.years) { Int.max_value() } else { effort }
  if exact_table.find(farm, choices, starts, exact_effort) is some(best) { return (best, true) }

  var search = Search {
    farm,
    choices,
    starts,
    rows,
    tallies: List.filled(choices.years, Tally(farm)),
  }

  for field in 0..starts.size { search.count(field) }
  search.settle(if is_medium(farm, choices.years) { Int.max_value() } else { effort })
  (search.rows.map(row => row.map(choice => choices.crop(choice).id)), false)
}

fn Search.count(edit self, field: Size) {
  for year, choice in @rows[field] { @tallies[year].add(@choices.crop(choice).id) }
}

fn Search.uncount(edit self, field: Size) {
  for year, choice in @rows[field] { @tallies[year].remove(@choices.crop(choice).id) }
}

// Returns what each cell of one more row would add to the table's cost.
fn Search.prices(self) -> Prices {
  per_miss = miss_price(@starts.size, @choices.years)
  Prices {
    crops: @tallies.map(
      tally => List.filled_by(@farm.crops.size, id => per_miss * tally.cost_of(id))
    ),
    detour: 1,
  }
}

// Gives a field that isn't counted the cheapest row that it finds, and counts it.
fn Search.place(edit self, field: Size, prices: Prices, limit: Int) {
  found = best_row.find(@choices, @starts[field], prices, @rows[field], limit)
  @effort += found.effort
  @rows[field] = found.row
  @count(field)
}

// Changes one row at a time, until no such change helps or the effort is used up.
fn Search.settle(edit self, effort: Int) {
  effort_before = @effort
  loop {
    before = copy @rows
    for field in 0..@starts.size {
      @uncount(field)
      @place(field, @prices(), effort / 4 / @starts.size)
    }

    if @rows == before or @effort - effort_before >= effort { return }
  }
}
