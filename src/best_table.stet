// Searches for the rows that together miss the needs least, and then have the fewest detours.
import ./best_row { Prices }
import ./farms { Farm }
import ./first_row
import ./outlooks { Choices, Start }
import ./tallies { Tally, miss_price }

// `rows` has each field's choices, or none if it has no good row.
pub data Found { rows: List<List<Size>?>, is_known_best: Bool }

// A large farm uses this up in a few seconds.
pub const usual_effort = 1_000_000_000

// Up to this size, no change to a single row may make the table better, whatever effort that takes.
fn is_medium(farm: Farm, years: Size) -> Bool {
  farm.fields.size <= 12 and farm.crops.size <= 25 and years <= 5
}

// This only has the fields that have a good row.
type Search {
  farm: read Farm,
  choices: read Choices,
  starts: read List<Start>,
  rows: List<List<Size>>,
  tallies: List<Tally>,  // One for each year.
  effort: Int = 0,       // How much has been used.
}

pub fn find(farm: Farm, choices: Choices, effort: Int = usual_effort) -> Found {
  var found = List<List<Size>?>(), starts = List<Start>(), rows = List<List<Size>>()
  for field in farm.fields {
    start = choices.start(field)
    first = first_row.find(choices, start.outlook)
    if first is some(row) {
      starts.push(start)
      rows.push(row)
    }

    found.push(first)
  }

  var search = Search {
    farm,
    choices,
    starts,
    rows,
    tallies: List.filled(choices.years, Tally(farm)),
  }

  for field in 0..starts.size { search.count(field) }
  search.settle(if is_medium(farm, choices.years) { Int.max_value() } else { effort })

  var done = 0
  for edit slot in found {
    if slot is none { continue }
    slot = copy search.rows[done]
    done += 1
  }

  Found { rows: found, is_known_best: starts.is_empty() }
}

fn Search.count(edit self, field: Size) {
  for year, choice in @rows[field] { @tallies[year].add(@choices.crop(choice).id) }
}

fn Search.uncount(edit self, field: Size) {
  for year, choice in @rows[field] { @tallies[year].remove(@choices.crop(choice).id) }
}

// Returns what each cell of one more row would add to the table's cost.
fn Search.prices(self) -> Prices {
  per_miss = miss_price(@starts.size, @choices.years)
  Prices {
    crops: @tallies.map(
      tally => List.filled_by(@farm.crops.size, id => per_miss * tally.cost_of(id))
    ),
    detour: 1,
  }
}

// Gives a field that isn't counted the cheapest row that it finds, and counts it.
fn Search.place(edit self, field: Size, prices: Prices, limit: Int) {
  found = best_row.find(@choices, @starts[field], prices, @rows[field], limit)
  @effort += found.effort
  @rows[field] = found.row
  @count(field)
}

// Changes one row at a time, until no such change helps or the effort is used up.
fn Search.settle(edit self, effort: Int) {
  effort_before = @effort
  loop {
    before = copy @rows
    for field in 0..@starts.size {
      @uncount(field)
      @place(field, @prices(), effort / 4 / @starts.size)
    }

    if @rows == before or @effort - effort_before >= effort { return }
  }
}
