import random
import ./booked_rows
import ./choosing
import ./model
import ./samples { spelling, spelling_of_ids }

test "no row of the model's is cheaper than the one that's found" (seed: u32) {
  made_up = model.made_up(seed)
  histories = made_up.histories(seed)
  farm = made_up.farm(model.field_lines(histories))
  loops = choosing.choose(farm, 4)
  words = loops.map(rotation => spelling(rotation.crops))
  years = 1 + Int(seed) % 4
  choices = Choices(farm, loops, years)

  var rng = random.new(seed)
  var prices = Prices { crops: List.filled(years, List.filled(6, 0)), detour: 3 }
  for edit of_year in prices.crops {
    for edit price in of_year { price = rng.between(-9, 9) }
  }

  for index, history in histories {
    booked_rows.BookedRows { start, row: known, .. } =
      booked_rows.find(choices, farm.fields[index]) else continue
    priced = made_up.rows(history, words, years).map(row => {
      var price = 3 * model.detours(history, row, words)
      for year, letter in row.bytes { price += prices.crops[year][Int(letter) - 'A'] }
      (price, row)
    })

    found = find(choices, start, prices, known, Int.max_value())
    expect priced.all(((price, _)) => found.price <= price)
    expect priced.has((found.price, spelling_of_ids(farm, found.row)))

    hurried = find(choices, start, prices, known, 0)
    expect hurried.price <= prices.of_row(choices, start, known)
    expect priced.has((hurried.price, spelling_of_ids(farm, hurried.row)))
  }
}
