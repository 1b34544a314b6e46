import ./model { Model }
import ./networks { Year }
import ./samples { any_order, lettered_farm, spell, spelling }

// The loops are ABCDE and ABCDF, so they only part after D.
fn advice_after(history: Text) -> Text {
  steps = "after A: B\nafter B: C\nafter C: D\nafter D: E, F\nafter E, F: A\n"
  farm = lettered_farm("A:0 B:0 C:0 D:0 E:4 F:4", steps + model.field_lines([history]))
  Plan(farm, 5).advice(0)
}

test advice_after {
  "ED"  => "next F, keeping to loop B for 1 year"
  "EC"  => "next D, keeping to loop B for 2 years"
  "EB"  => "next C, keeping to loop B for 3 years"
  "FB"  => "next C, keeping to loop A for 3 years"
  "EAC" => "next D, keeping to loop B for 2 years"
  "EAB" => "next C (A, B)"
  "D"   => "next E (A) or F (B)"
  "EFD" => "on no loop"
}

// Returns the rows of one section of a report, each split into its columns.
fn rows_of(report: Str, title: Str) -> List<List<Text>> {
  var rows = List<List<Text>>(), is_inside = false
  for line in report.lines() {
    if not line.starts_with(" ") {
      is_inside = line == title
    } else if is_inside {
      rows.push(line.split_text("  ").map(cell => "{cell.trim()}").filter(cell => cell != ""))
    }
  }

  rows
}

// Returns the crops of each loop that a report lists, by the loop's name.
fn listed_loops(report: Str) -> Map<Text, Text> {
  Map.of(rows_of(report, "Loops"), row => (row[0], row[2].replace(" > ", "")))
}

// Reads "D (A, C) or E (B)" as a crop and a loop's name for each way on.
fn read_ways(text: Str) -> List<(Text, Text)> {
  text.split_text(" or ")
    .list()
    .flat_map(way => way[3..way.size - 1].split_text(", ").map(name => ("{way[..1]}", "{name}")))
}

// Returns each position on a loop that words such as "C" or "C (on A, year 2 of B)" could mean.
// Words that name no loop could mean the crop on any of them.
fn positions_meant(words: Str, name: Str, word: Str) -> List<Size> {
  positions = List<Size>.filled_by(word.size, at => at).filter(at => word[at] == words[0])
  if words.size == 1 { return positions }
  notes = words[1..].trim_chars(ascii_set(" ()")).split_text(", ").list()
  note = notes.first_where(each => each.words().last() == name) else return []
  ["year", digits, ..] = note.words().list() else return positions
  year = digits.to_int() else panic("not a number")
  expect positions.has(year - 1)
  [year - 1]
}

// Returns what a field would grow if it stayed on a loop, from the year that `words` name.
fn future_on(report: Str, name: Str, words: Str) -> Text {
  word = listed_loops(report)[name]
  [position] = positions_meant(words, name, word) else panic("{words} isn't one year of {name}")
  word.repeat(6)[position + 1..]
}

// Expects that a crew can do as it's told, and that a hold is as long as it needs to be.
fn check_advice(made_up: Model, plan: Plan, index: Size, history: Str) {
  report = plan.report()
  row = rows_of(report, "Fields")[index]
  place = plan.places[index] else panic("a field with advice has a place")
  wheel = plan.wheels[place.wheel]
  years = wheel.network.years
  present = row[1].trim_prefix("now ")
  (ways, hold) = row[2].trim_prefix("next ").cut_text(", keeping to loop ")
  if hold is none {
    expect made_up.can_take_any_route(years, history, place.year())
    expect Set.of(read_ways(ways).map(way => way.0))
      == Set.of(years[place.year()].next.map(to => years[to].crop.name))
    for (crop, name) in read_ways(ways) {
      future = future_on(report, name, present)
      expect future.starts_with(crop) and made_up.can_grow(history, future)
    }

    return
  }

  [name, "for", digits, _] = (hold else "").words().list() else panic("not a hold")
  along = wheel.loops.first_where(each => loop_name(each.number) == name) else panic("no such loop")
  var grown = "", at = place.year()
  for _ in 0..(digits.to_int() else panic("not a number")) {
    expect not made_up.can_take_any_route(years, history + grown, at)
    at = along.year_after(at) else panic("the field isn't on its loop")
    grown.add(years[at].crop.name)
  }

  expect grown.first_bytes(1) == ways and made_up.can_grow(history, grown)
  expect future_on(report, name, present).starts_with(grown)
  expect made_up.can_take_any_route(years, history + grown, at)
}

test "what each field is told is safe after its past, and holds it no longer" (seed: u32) {
  made_up = model.made_up_large(seed)
  histories = made_up.histories(seed, 12)
  farm = made_up.farm(model.field_lines(histories))
  plan = Plan(farm, 5)
  report = plan.report()
  expect listed_loops(report).values() == plan.rotations.map(rotation => spelling(rotation.crops))

  rows = rows_of(report, "Fields")
  expect rows.size == histories.size
  for index, history in histories {
    expect rows[index][0] == "{index}" and rows[index][1][..5] == "now {history.last_bytes(1)}"
    if rows[index][2] == "on no loop" {
      expect not listed_loops(report).any((_, word) => made_up.can_continue(history, word))
    } else {
      check_advice(made_up, plan, index, history)
    }
  }
}

// Returns the routes that a crew could take with only the report's text. Each loop has years of its
// own, and a junction's ways are open from every year that its words could mean, on any loop.
fn offered_routes(farm: Farm, report: Str) -> List<Year> {
  loops = listed_loops(report)
  var years = List<Year>(), starts = Map<Text, Size>()
  for name, word in loops {
    start = years.size
    starts[name] = start
    for position, crop in spell(farm, word) {
      years.push(Year { crop, next: [start + (position + 1) % word.size] })
    }
  }

  for row in rows_of(report, "Junctions") {
    var forks = List<Size>(), ways_on = List<Size>()
    for name, word in loops {
      for position in positions_meant(row[0].trim_prefix("after "), name, word) {
        next = starts[name] + (position + 1) % word.size
        forks.push(starts[name] + position)
        if read_ways(row[1]).has((years[next].crop.name, name)) { ways_on.push(next) }
      }
    }

    expect ways_on.size == read_ways(row[1]).size
    for fork in forks { years[fork].next.extend(ways_on) }
  }

  years
}

test "a crew that switches at the report's junctions keeps every rule" (seed: u32) {
  made_up = model.made_up_large(seed)
  farm = made_up.farm(model.field_lines(made_up.histories(seed)))
  plan = Plan(farm, 5)
  report = plan.report()
  years = offered_routes(farm, report)
  for at, year in years { expect made_up.can_take_any_route(years, year.crop.name, at) }

  forks = plan.wheels.flat_map(wheel => wheel.network.years.filter(year => year.next.size > 1))
  expect rows_of(report, "Junctions").map(row => row[1].count(" or ") + 1)
    == forks.map(year => year.next.size)
}

test "moving every season and the year's beginning alike changes no plan" (seed: u32) {
  made_up = model.made_up_large(seed)
  fields = model.field_lines(made_up.histories(seed, 6))
  (farm, moved) = (made_up.farm(fields), made_up.moved(1 + Int(seed) % 11).farm(fields))
  expect Farm { ..moved, year_begins: farm.year_begins } == farm
  expect Plan(moved, 5).report() == Plan(farm, 5).report()
}

test "a crop that a loop has twice is named with its year" {
  // Switching to B at the A that follows C would bring their family back after only one year.
  steps = "after A: B, C, D\nafter B: E\nafter C, D, E: A\n"
  farm = lettered_farm("A:0 BC:2 D:0 E:0", steps + model.field_lines(["CA", "DA", "C"]))
  expect Plan(farm, 4).report() == """
    Loops
      A  3 years  A > B > E
      B  4 years  A > C > A > D
    Junctions
      after A (on A, year 1 of B)  B (A) or C (B)
    Fields
      0  now A (year 3 of B)        next D (B)
      1  now A (on A, year 1 of B)  next B (A) or C (B)
      2  now C                      next A (B)

    """
}

test "just the wanted crops and the fields that fit no rotation are named" (seed: u32) {
  made_up = model.made_up(seed)
  histories = made_up.histories(seed)
  farm = made_up.farm(model.field_lines(histories))
  possible = made_up.rotations(4)
  var expected = List<Text>()
  for letter in made_up.wanted().bytes {
    if not possible.any(word => word.bytes.has(letter)) { expected.push("has {Char(letter)}") }
  }

  for index, history in histories {
    if not possible.any(word => made_up.can_continue(history, word)) {
      expected.push("suits {index}")
    }
  }

  expect Plan(farm, 4).gaps().map(gap => "{gap.cut(',').0}")
    == expected.map(ending => "no rotation of up to 4 years {ending}")
}

test "a junction names its loops if another loop has that crop too" {
  // The third loop has A just after C, so growing B there would bring their family back too soon.
  steps = "after A: B, D, F\nafter B, D: E\nafter F: C\nafter C, E: A\nwant: B, D\n"
  farm = lettered_farm("A:0 BC:2 D:2 E:2 F:2", steps + model.field_lines(["C", "CA", "EA"]))
  expect Plan(farm, 3).report() == """
    Loops
      A  3 years  A > B > E
      B  3 years  A > D > E
      C  3 years  A > F > C
    Junctions
      after A (on A, B)  B (A) or D (B)
    Fields
      0  now C            next A (C)
      1  now A (on C)     next F (C)
      2  now A (on A, B)  next B (A) or D (B)

    """
}

// Five families with these waits have room for 16 years between them, but no order fits.
test "a farm whose waits fit no order is told so, without trying each crop of each family" {
  farm =
    lettered_farm("ABCDE:3 FGHIJ:3 KLMNO:4 PQRST:4 UVWXY:6", any_order("ABCDEFGHIJKLMNOPQRSTUVWXY"))
  expect Plan(farm, 16).gaps().size == 25
}

// Whether a crew could grow these crops in turn, by following arrows from the year at `at`.
fn leads_through(years: [Year], at: Size, names: [Str]) -> Bool {
  years[at].crop.name == names[0]
    and (names.size == 1 or years[at].next.any(to => leads_through(years, to, names[1..])))
}

// Alliums wait 4 years, and this garlic would be sown 3 years and 8 months after the leeks are out.
test "the example's loops don't lead from leeks to garlic in five years" {
  farm = samples.market_garden()
  route = "Leeks > Carrots > Clover > Sweet corn > Potatoes > Garlic".split_text(" > ").list()
  for wheel in Plan(farm, 5).wheels {
    years = wheel.network.years
    for at in 0..years.size { expect not leads_through(years, at, route) }
  }
}
