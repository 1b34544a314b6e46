// Searches for the rows that keep the most bookings, then together miss the needs least, and then
// have the fewest detours.
import random
import ./best_row { Prices }
import ./booked_rows
import ./carrying_on
import ./exact_table
import ./farms { Farm, Field }
import ./outlooks { Choices, Start }
import ./rotations { Rotation }
import ./tallies { Tally, miss_price }

// `rows` has the ids of each field's crops, or none if it has no good row. `most_kept` is how many
// bookings each of them has to keep.
pub data Proposal { rows: List<List<Size>?>, most_kept: List<Int>, is_known_best: Bool }

// Using this up takes a second or two.
pub const usual_effort = 500_000_000

// Many quick tries at a row gain more than a few thorough ones.
const effort_of_a_try = 30_000

// Up to this size, the table has to be the very best, whatever effort that takes.
fn is_small(farm: Farm, years: Size) -> Bool {
  farm.fields.size <= 3 and farm.crops.size <= 6 and years <= 5
}

// Up to this size, no change to a single row may make the table better, whatever effort that takes.
fn is_medium(farm: Farm, years: Size) -> Bool {
  farm.fields.size <= 12 and farm.crops.size <= 25 and years <= 5
}

// This only has the fields that have a good row.
type Search {
  farm: read Farm,
  choices: read Choices,
  starts: [Start],
  rows: List<List<Size>>,  // The ids of each field's crops.
  tallies: List<Tally>,    // One for each year.
  detours: Int = 0,
  effort: Int = 0,  // How much has been used.
}

pub fn find(
  farm: Farm,
  loops: [Rotation],
  choices: Choices,
  effort: Int = usual_effort,
) -> Proposal {
  claim result.rows.size == farm.fields.size and every index, field in farm.fields {
    if result.rows[index] is none { choices.none_suit(field) }
  }

  claim result.most_kept.size == farm.fields.size
    and every index, field in farm.fields { choices.keep_at_most(field, result.most_kept[index]) }

  var fields = List<Size>(), starts = List<Start>(), first_rows = List<List<Size>>()
  var most_kept = List.filled(farm.fields.size, 0), carried_on = List<List<Size>?>()
  for index, field in farm.fields {
    invariant every done in 0..index { fields.has(done) or choices.none_suit(farm.fields[done]) }

    booked = booked_rows.find(choices, field) else continue
    most_kept[index] = booked.kept
    first_rows.push(booked.row)
    carried_on.push(carried_on_ids(loops, field, choices.years, booked.kept))
    starts.push(booked.start)
    fields.push(index)
  }

  (best_rows, is_known_best) = improve(farm, choices, starts, first_rows, carried_on, effort)
  var rows = List<List<Size>?>.filled(farm.fields.size, none)
  for index, field in fields { rows[field] = best_rows[index] }
  Proposal { rows, most_kept, is_known_best }
}

// Returns the ids of the crops that the field has if it carries on round a loop, or none if it
// can't, or would keep fewer bookings than this.
fn carried_on_ids(loops: [Rotation], field: Field, years: Size, kept: Int) -> List<Size>? {
  row = try carrying_on.row(loops, field, years)
  if field.bookings.count(booking => booking.is_in(row)) < kept { return none }
  row.map(crop => crop.id)
}

// Returns the best rows that it finds, and whether it knows that none are better.
fn improve(
  farm: Farm,
  choices: Choices,
  starts: [Start],
  take rows: List<List<Size>>,
  carried_on: [List<Size>?],
  effort: Int,
) -> (List<List<Size>>, Bool) {
  exact_effort = if is_small(farm, choices.years) { Int.max_value() } else { effort }
  if exact_table.find(farm, choices, starts, exact_effort) is some(best) { return (best, true) }

  var search = Search(farm, choices, starts, rows)
  settling_effort = if is_medium(farm, choices.years) { Int.max_value() } else { effort / 2 }
  search.settle(settling_effort)
  if search.is_plainly_best(effort / 10) { return (search.rows, true) }

  // Some slack gets rid of more misses, and then none gets rid of more detours.
  search.shake(effort / 2, 8)
  search.shake(effort / 2, 0)
  search.settle(settling_effort)

  // With many fields, changing a few rows at a time may never get to where they all keep to the
  // loops. A field that can't carry on keeps the row that it has.
  on_loops = List.filled_by(starts.size, field => carried_on[field] else search.rows[field])
  rival = Search(farm, choices, starts, on_loops)
  if rival.cost() < search.cost() {
    search = rival
    search.settle(settling_effort)
  }

  is_known_best = search.is_plainly_best(effort / 10)
  (search.rows, is_known_best)
}

fn Search.new(
  farm: Farm,
  choices: Choices,
  starts: [Start],
  take rows: List<List<Size>>,
) -> Search {
  tallies = List.filled(choices.years, Tally(farm))
  var search = Search { farm, choices, starts, rows, tallies }
  for field in 0..starts.size { search.count(field) }
  search
}

fn Search.detours_of(self, field: Size) -> Int {
  row = @rows[field]
  List.filled_by(row.size, year => year).count(year => {
    @choices.is_detour(if year == 0 { @starts[field].crop_id } else { row[year - 1] }, row[year])
  })
}

fn Search.count(edit self, field: Size) {
  for year, crop_id in @rows[field] { @tallies[year].add(crop_id) }
  @detours += @detours_of(field)
}

fn Search.uncount(edit self, field: Size) {
  for year, crop_id in @rows[field] { @tallies[year].remove(crop_id) }
  @detours -= @detours_of(field)
}

fn Search.cost(self) -> Int {
  miss_price(@starts.size, @choices.years) * @tallies.sum(tally => tally.misses) + @detours
}

fn Search.prices_by(self, misses: fn(Tally, Size) -> Int) -> Prices {
  per_miss = miss_price(@starts.size, @choices.years)
  crops =
    @tallies.map(tally => List.filled_by(@farm.crops.size, id => per_miss * misses(tally, id)))
  Prices { crops, detour: 1 }
}

// Returns what each cell of one more row would add to the table's cost.
fn Search.prices(self) -> Prices { @prices_by((tally, id) => tally.cost_of(id)) }

// Gives a field that isn't counted the cheapest row that it finds, and counts it.
fn Search.place(edit self, field: Size, prices: Prices, limit: Int) {
  found = best_row.find(@choices, @starts[field], prices, @rows[field], limit)
  @effort += found.effort + 10 * @choices.years * @farm.crops.size  // The prices take some too.
  @rows[field] = found.row
  @count(field)
}

// Changes one row at a time, until no such change helps or the effort is used up.
fn Search.settle(edit self, effort: Int) {
  effort_before = @effort
  loop {
    before = copy @rows
    for field in 0..@starts.size {
      @uncount(field)
      @place(field, @prices(), effort / 4 / @starts.size)
    }

    if @rows == before or @effort - effort_before >= effort { return }
  }
}

// Takes out a few rows at random and puts in the cheapest again, over and over. That finds changes
// that only help together, such as two fields swapping crops. On the way, the table may cost up to
// `slack` more than the best so far, which is the one that it ends with.
fn Search.shake(edit self, effort: Int, slack: Int) {
  fields = List<Size>.filled_by(@starts.size, field => field)
  var rng = random.new(1), lowest_cost = @cost(), best_rows = copy @rows
  last_effort = @effort + effort
  while @effort < last_effort {
    chosen = rng.sample(fields, min(2 + rng.below(3), fields.size))
    rows_before = chosen.map(field => copy @rows[field])
    for field in chosen { @uncount(field) }
    for field in chosen { @place(field, blurred(@prices(), edit rng), effort_of_a_try) }

    if @cost() < lowest_cost {
      lowest_cost = @cost()
      best_rows = @rows
    } else if @cost() > lowest_cost + slack {
      @restore(chosen, rows_before)
    }
  }

  @restore(fields, best_rows)
}

// Adds less than a detour to each price, so that rows that tie, or nearly do, all get a turn.
fn blurred(take prices: Prices, edit rng: random.Rng) -> Prices {
  prices.detour *= 16
  for edit of_year in prices.crops {
    for edit price in of_year { price = 16 * price + rng.below(prices.detour) }
  }

  prices
}

fn Search.restore(edit self, fields: [Size], rows: [List<Size>]) {
  for index, field in fields {
    @uncount(field)
    @rows[field] = rows[index]
    @count(field)
  }
}

// No changes to the rows can save more than they do at the tallies' rates. So if no field has a
// cheaper row at those, no table is better. Some best tables can't be recognized in this way.
fn Search.is_plainly_best(self, effort: Int) -> Bool {
  limit = effort / @starts.size
  [false, true].any(is_precious => {
    prices = @prices_by((tally, id) => tally.rate_of(id, is_precious))
    for field, start in @starts {
      found = best_row.find(@choices, start, prices, @rows[field], limit)
      if found.effort >= limit or found.row != @rows[field] { return false }
    }

    true
  })
}
