import ./model { Model }
import ./samples { lettered_farm, spelling }

// The loops are ABCDE and ABCDF, so they only part after D.
fn advice_after(history: Text) -> Text {
  steps = "after A: B\nafter B: C\nafter C: D\nafter D: E, F\nafter E, F: A\n"
  farm = lettered_farm("A:0 B:0 C:0 D:0 E:4 F:4", steps + model.field_lines([history]))
  Plan(farm, 5).advice(0)
}

test advice_after {
  "ED"  => "next F, keeping to loop B for 1 year"
  "EC"  => "next D, keeping to loop B for 2 years"
  "EB"  => "next C, keeping to loop B for 3 years"
  "FB"  => "next C, keeping to loop A for 3 years"
  "EAC" => "next D, keeping to loop B for 2 years"
  "EAB" => "next C (A, B)"
  "D"   => "next E (A) or F (B)"
  "EFD" => "on no loop"
}

// Returns the rows of one section of a report, each split into its columns.
fn rows_of(report: Str, title: Str) -> List<List<Text>> {
  var rows = List<List<Text>>(), is_inside = false
  for line in report.lines() {
    if not line.starts_with(" ") {
      is_inside = line == title
    } else if is_inside {
      rows.push(line.split_text("  ").map(cell => "{cell.trim()}").filter(cell => cell != ""))
    }
  }

  rows
}

// Returns the crops of each loop that a report lists, by the loop's name.
fn listed_loops(report: Str) -> Map<Text, Text> {
  Map.of(rows_of(report, "Loops"), row => (row[0], row[2].replace(" > ", "")))
}

// Reads "D (A, C) or E (B)" as a crop and a loop's name for each way on.
fn read_ways(text: Str) -> List<(Text, Text)> {
  text.split_text(" or ")
    .list()
    .flat_map(way => way[3..way.size - 1].split_text(", ").map(name => ("{way[..1]}", "{name}")))
}

// Returns the years that would come after a crop on a loop, for each time that the loop has it.
fn futures_after(crop: Str, word: Str) -> List<Text> {
  List
    .filled_by(word.size, start => start)
    .filter(start => word[start..].starts_with(crop))
    .map(start => "{word.repeat(6)[start + 1..]}")
}

// Expects that a crew can do as it's told, and that a hold is as long as it needs to be.
fn check_advice(made_up: Model, plan: Plan, index: Size, history: Str, advice: Str) {
  loops = listed_loops(plan.report())
  place = plan.places[index] else panic("a field with advice has a place")
  wheel = plan.wheels[place.wheel]
  years = wheel.network.years
  present = history.last_bytes(1)
  (ways, hold) = advice.trim_prefix("next ").cut_text(", keeping to loop ")
  if hold is none {
    expect made_up.can_take_any_route(years, history, place.year(), 4)
    expect Set.of(read_ways(ways).map(way => way.0))
      == Set.of(years[place.year()].next.map(to => years[to].crop.name))
    for (crop, name) in read_ways(ways) {
      expect futures_after(present, loops[name])
        .any(future => future.starts_with(crop) and made_up.can_grow(history, future))
    }

    return
  }

  [name, "for", digits, _] = (hold else "").words().list() else panic("not a hold")
  along = wheel.loops.first_where(each => loop_name(each.number) == name) else panic("no such loop")
  var grown = "", at = place.year()
  for _ in 0..(digits.to_int() else panic("not a number")) {
    expect not made_up.can_take_any_route(years, history + grown, at, 4)
    at = along.year_after(at) else panic("the field isn't on its loop")
    grown.add(years[at].crop.name)
  }

  expect grown.first_bytes(1) == ways and made_up.can_grow(history, grown)
  expect futures_after(present, loops[name]).any(future => future.starts_with(grown))
  expect made_up.can_take_any_route(years, history + grown, at, 4)
}

test "what each field is told is safe after its past, and holds it no longer" (seed: u32) {
  made_up = model.made_up_large(seed)
  histories = made_up.histories(seed, 12)
  farm = made_up.farm(model.field_lines(histories))
  plan = Plan(farm, 5)
  report = plan.report()
  expect listed_loops(report).values() == plan.rotations.map(rotation => spelling(rotation.crops))

  rows = rows_of(report, "Fields")
  expect rows.size == histories.size
  for index, history in histories {
    expect rows[index][..2] == ["{index}", "now {history.last_bytes(1)}"]
    if rows[index][2] == "on no loop" {
      expect not listed_loops(report).any((_, word) => made_up.can_continue(history, word))
    } else {
      check_advice(made_up, plan, index, history, rows[index][2])
    }
  }
}

test "just the wanted crops and the fields that fit no rotation are named" (seed: u32) {
  made_up = model.made_up(seed)
  histories = made_up.histories(seed)
  farm = made_up.farm(model.field_lines(histories))
  possible = made_up.rotations(4)
  var expected = List<Text>()
  for letter in made_up.wanted().bytes {
    if not possible.any(word => word.bytes.has(letter)) { expected.push("has {Char(letter)}") }
  }

  for index, history in histories {
    if not possible.any(word => made_up.can_continue(history, word)) {
      expected.push("suits {index}")
    }
  }

  expect Plan(farm, 4).gaps().map(gap => "{gap.cut(',').0}")
    == expected.map(ending => "no rotation of up to 4 years {ending}")
}
