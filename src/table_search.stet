// Improves a table by changing a few of its rows at a time. It only has the fields that have a good
// row, and knows each by its position in `starts`.
import random
import ./best_row { Prices }
import ./farms { Farm }
import ./outlooks { Choices, Start }
import ./tallies { Tally, miss_price }

// Many quick tries at a row gain more than a few thorough ones.
const effort_of_a_try = 30_000

pub type TableSearch {
  farm: read Farm,
  choices: read Choices,
  starts: [Start],
  pub readonly rows: List<List<Size>>,  // The ids of each field's crops.
  tallies: List<Tally>,                 // One for each year.
  detours: Int = 0,
  effort: Int = 0,  // How much has been used.
}

pub fn TableSearch.new(
  farm: Farm,
  choices: Choices,
  starts: [Start],
  take rows: List<List<Size>>,
) -> TableSearch {
  tallies = List.filled(choices.years, Tally(farm))
  var search = TableSearch { farm, choices, starts, rows, tallies }
  for field in 0..starts.size { search.count(field) }
  search
}

fn TableSearch.detours_of(self, field: Size) -> Int {
  row = @rows[field]
  List.filled_by(row.size, year => year).count(year => {
    @choices.is_detour(if year == 0 { @starts[field].crop_id } else { row[year - 1] }, row[year])
  })
}

fn TableSearch.count(edit self, field: Size) {
  for year, crop_id in @rows[field] { @tallies[year].add(crop_id) }
  @detours += @detours_of(field)
}

fn TableSearch.uncount(edit self, field: Size) {
  for year, crop_id in @rows[field] { @tallies[year].remove(crop_id) }
  @detours -= @detours_of(field)
}

// Lower is better. `carrying_on.cost_of` checks this, and so mustn't share its counts.
fn TableSearch.cost(self) -> Int {
  miss_price(@starts.size, @choices.years) * @tallies.sum(tally => tally.misses) + @detours
}

fn TableSearch.prices_by(self, misses: fn(Tally, Size) -> Int) -> Prices {
  per_miss = miss_price(@starts.size, @choices.years)
  crops =
    @tallies.map(tally => List.filled_by(@farm.crops.size, id => per_miss * misses(tally, id)))
  Prices { crops, detour: 1 }
}

// Returns what each cell of one more row would add to the table's cost.
fn TableSearch.prices(self) -> Prices { @prices_by((tally, id) => tally.cost_of(id)) }

// Gives a field that isn't counted the cheapest row that it finds, and counts it.
fn TableSearch.place(edit self, field: Size, prices: Prices, limit: Int) {
  found = best_row.find(@choices, @starts[field], prices, @rows[field], limit)
  @effort += found.effort + 10 * @choices.years * @farm.crops.size  // The prices take some too.
  @rows[field] = found.row
  @count(field)
}

// Takes these rows in place of all its own, if they make a better table. Returns whether it did.
pub fn TableSearch.switch_if_cheaper(edit self, rows: [List<Size>]) -> Bool {
  rival = TableSearch(@farm, @choices, @starts, copy rows)
  if rival.cost() >= @cost() { return false }
  @restore(List<Size>.filled_by(@starts.size, field => field), rows)
  true
}

// Changes one row at a time, until no such change helps or the effort is used up.
pub fn TableSearch.settle(edit self, effort: Int) {
  effort_before = @effort
  loop {
    before = copy @rows
    for field in 0..@starts.size {
      @uncount(field)
      @place(field, @prices(), effort / 4 / @starts.size)
    }

    if @rows == before or @effort - effort_before >= effort { return }
  }
}

// Takes out a few rows at random and puts in the cheapest again, over and over. That finds changes
// that only help together, such as two fields swapping crops. On the way, the table may cost up to
// `slack` more than the best so far, which is the one that it ends with.
pub fn TableSearch.shake(edit self, effort: Int, slack: Int) {
  fields = List<Size>.filled_by(@starts.size, field => field)
  var rng = random.new(1), lowest_cost = @cost(), best_rows = copy @rows
  last_effort = @effort + effort
  while @effort < last_effort {
    chosen = rng.sample(fields, min(2 + rng.below(3), fields.size))
    rows_before = chosen.map(field => copy @rows[field])
    for field in chosen { @uncount(field) }
    for field in chosen { @place(field, blurred(@prices(), edit rng), effort_of_a_try) }

    if @cost() < lowest_cost {
      lowest_cost = @cost()
      best_rows = @rows
    } else if @cost() > lowest_cost + slack {
      @restore(chosen, rows_before)
    }
  }

  @restore(fields, best_rows)
}

// Adds less than a detour to each price, so that rows that tie, or nearly do, all get a turn.
fn blurred(take prices: Prices, edit rng: random.Rng) -> Prices {
  prices.detour *= 16
  for edit of_year in prices.crops {
    for edit price in of_year { price = 16 * price + rng.below(prices.detour) }
  }

  prices
}

fn TableSearch.restore(edit self, fields: [Size], rows: [List<Size>]) {
  for index, field in fields {
    @uncount(field)
    @rows[field] = rows[index]
    @count(field)
  }
}

// No changes to the rows can save more than they do at the tallies' rates. So if no field has a
// cheaper row at those, no table is better. Some best tables can't be recognized in this way.
pub fn TableSearch.is_plainly_best(self, effort: Int) -> Bool {
  limit = effort / @starts.size
  [false, true].any(is_precious => {
    prices = @prices_by((tally, id) => tally.rate_of(id, is_precious))
    for field, start in @starts {
      found = best_row.find(@choices, start, prices, @rows[field], limit)
      if found.effort >= limit or found.row != @rows[field] { return false }
    }

    true
  })
}
