// Searches for one field's cheapest row, given a price for each crop in each year.
import ./outlooks { Choices, Outlook, Start }

pub data Prices {
  crops: List<List<Int>>,  // By the year and the crop's id.
  detour: Int,
}

fn Prices.of_step(self, choices: Choices, year: Size, earlier_id: Size, crop_id: Size) -> Int {
  @crops[year][crop_id] + if choices.is_detour(earlier_id, crop_id) { @detour } else { 0 }
}

pub fn Prices.of_row(self, choices: Choices, start: Start, row: [Size]) -> Int {
  var total = 0, earlier_id = start.crop_id
  for year, crop_id in row {
    total += @of_step(choices, year, earlier_id, crop_id)
    earlier_id = crop_id
  }

  total
}

// `row` has the ids of the crops. If `effort` is under the search's limit, there's no cheaper row.
pub data PricedRow { row: List<Size>, price: Int, effort: Int }

type Search {
  choices: read Choices,
  prices: read Prices,
  limit: Int,
  path: List<Size> = [],  // The ids of the crops in the years that are decided.
  found: PricedRow,
}

// Returns `known`, which is one of the field's good rows, unless it finds a cheaper one.
pub fn find(
  choices: Choices,
  start: Start,
  prices: Prices,
  known: [Size],
  limit: Int,
) -> PricedRow {
  found = PricedRow { row: copy known, price: prices.of_row(choices, start, known), effort: 0 }
  var search = Search { choices, prices, limit, found }
  for outlook in start.outlooks {
    search.explore(start.crop_id, outlook, 0)
    if search.found.effort >= limit { break }
  }

  search.found
}

// Returns, for each choice in the outlook's first year, a price that the years after it can't beat.
// That only keeps the rules between years in a row, so it's exact if there are two years left.
fn Search.promises(edit self, outlook: Outlook) -> List<Int> {
  var promises = List.filled(outlook[outlook.size - 1].size, 0)
  for step in reverse 1..outlook.size {
    prices = @prices.crops[@path.size + step]
    for index, choice in outlook[step] { promises[index] += prices[@choices.crop(choice).id] }
    promises = outlook[step - 1].map(earlier => @cheapest_after(earlier, outlook[step], promises))
    @found.effort += outlook[step - 1].size * outlook[step].size
  }

  promises
}

// Returns the lowest price, with any detour, of the `open` choices that may follow the earlier one.
// Most of a schedule's time is spent in this loop, so time any change to it.
fn Search.cheapest_after(self, earlier: Size, open: [Size], prices: [Int]) -> Int {
  require prices.size == open.size  // This also saves a guard on each pass.

  may_follow = @choices.that_may_follow(earlier)
  is_detour = @choices.that_are_detours(earlier)
  var lowest = Int.max_value()
  for index, choice in open {
    if prices[index] < lowest and may_follow[choice] {
      lowest = min(lowest, prices[index] + if is_detour[choice] { @prices.detour } else { 0 })
    }
  }

  lowest
}

fn Search.explore(edit self, earlier_id: Size, outlook: Outlook, spent: Int) {
  if outlook.is_empty() {
    @found.row = @path
    @found.price = spent
    return
  }

  @found.effort += outlooks.effort_of_a_step(outlook)
  promises = @promises(outlook)
  var options = List<(Int, Int, Size)>()
  for index, choice in outlook[0] {
    so_far = spent + @prices.of_step(@choices, @path.size, earlier_id, @choices.crop(choice).id)
    options.push((so_far + promises[index], so_far, choice))
  }

  options.sort()
  for index, (promise, so_far, choice) in options {
    // The first option is always tried, so that even a low limit gets to the end of a row.
    if promise >= @found.price or (index > 0 and @found.effort >= @limit) { return }
    crop_id = @choices.crop(choice).id
    @path.push(crop_id)
    @explore(crop_id, @choices.with_first(choice, outlook), so_far)
    _ = @path.pop()
  }
}
