// These tests read a schedule's report back, and compare it with the slow model.
import random
import ./model { Model }
import ./samples { spelling }

// `most` is 99 if the need has no upper end, as no made-up farm has that many fields.
data ModelNeed { name: Text, letters: Text, fewest: Int, most: Int }

type Case {
  made_up: Model,
  histories: List<Text>,
  needs: List<ModelNeed>,
  need_lines: Text,
  years: Size,
  bookings: List<Text>,  // For each field, as `model.book_lines` takes them.
}

fn made_up_case(take made_up: Model, seed: u32, most_fields: Int, most_years: Int) -> Case {
  var rng = random.new(seed), needs = List<ModelNeed>(), need_lines = ""
  fields = 1 + rng.below(most_fields)
  var subjects = made_up.letters.char_list().map(letter => ("{letter}", "{letter}"))
  for index, family in made_up.families { subjects.push(("f{index}", family)) }
  rng.shuffle(edit subjects)
  for (name, letters) in subjects.first_items(rng.below(subjects.size + 1)) {
    fewest = rng.below(2 + fields / 3)
    most = if rng.below(2) > 0 { fewest + rng.below(2) } else { 99 }
    needs.push(ModelNeed { name, letters, fewest, most })
    need_lines.add("need {name}: {needs[needs.size - 1].label()}\n")
  }

  if needs.is_empty() {
    needs = made_up.wanted()
      .char_list()
      .map(letter => ModelNeed { name: "{letter}", letters: "{letter}", fewest: 1, most: 99 })
  }

  // A field with a long random past seldom has a row.
  histories =
    made_up.histories(seed, fields).map(history => "{history.last_bytes(1 + history.size % 3)}")
  years = 1 + rng.below(most_years)
  Case { made_up, histories, needs, need_lines, years, bookings: List.filled(fields, "") }
}

fn Case.booked(self, seed: u32) -> Case {
  var rng = random.new(seed), bookings = List<Text>()
  loops = @outcome(0).loops
  for history in @histories {
    bookings.push(@made_up.bookings(@made_up.rows(history, loops, @years), @years, edit rng))
  }

  Case { ..self, bookings }
}

// A test that calls this runs both with bookings and without.
fn Case.maybe_booked(self, seed: u32) -> Case {
  if each(false, true) { @booked(seed) } else { self }
}

// Returns how each booking that the table doesn't show has to be named, and its year.
fn Case.left_out(self, table: [Text]) -> List<(Text, Int)> {
  var left_out = List<(Text, Int)>()
  for index, booked in @bookings {
    for year, letter in booked.bytes {
      if letter != '.' and table[index].get(year) != letter {
        left_out.push(("{Char(letter)} is booked for {index} in +{year + 1}", year))
      }
    }
  }

  left_out
}

fn ModelNeed.label(self) -> Text {
  if @most == 99 { "{@fewest}" } else { "{@fewest}-{@most}" }
}

// In a table, a field without a row has a dash for each year.
fn ModelNeed.fields_in(self, table: [Text], year: Int) -> Int {
  table.count(row => @letters.bytes.has(row[year]))
}

// Returns the total of the misses, and the number of detours.
fn Case.cost(self, loops: [Text], table: [Text]) -> (Int, Int) {
  var misses = 0, detours = 0
  for year in 0..@years {
    for need in @needs {
      has = need.fields_in(table, year)
      misses += max(need.fewest - has, 0) + max(has - need.most, 0)
    }
  }

  for index, row in table {
    if not row.has('-') { detours += model.detours(@histories[index], row, loops) }
  }

  (misses, detours)
}

// Returns the words that the report has to have, in order, if the schedule has this table.
fn Case.words(self, loops: [Text], table: [Text]) -> Text {
  var words = "Schedule Field Now", misses = ""
  for year in 0..@years {
    words.add(" +{year + 1}")
    for need in @needs {
      has = need.fields_in(table, year)
      if not need.fewest <= has <= need.most {
        misses.add(" +{year + 1} {need.name} has {has}, needs {need.label()}")
      }
    }
  }

  for index, row in table {
    grown = @histories[index].last_bytes(1) + row
    words.add(" {index} {grown[..1]}")
    for year, letter in row.bytes {
      is_detour = letter != '-' and model.is_detour(grown[year..][..2], loops)
      words.add(" {Char(letter)}{if is_detour { "*" } else { "" }}")
    }
  }

  if misses.is_empty() { words } else { "{words} Misses{misses}" }
}

// Returns the table in which each field carries on round a loop, if there is one and it has all the
// bookings for its years.
fn Case.carried_on(self, loops: [Text]) -> List<Text>? {
  table = @histories.filter_map(history => @made_up.carried_on(history, loops, @years))
  if table.size < @histories.size { return none }
  if @left_out(table).all(((_, year)) => year >= @years) { table } else { none }
}

// `options` has the rows that the model allows each field, and that keep the most of its bookings.
type Outcome { loops: List<Text>, options: List<List<Text>>, table: List<Text>, is_sure: Bool }

// Makes the schedule, and expects all that holds for a farm of any size.
fn Case.outcome(self, effort: Int) -> Outcome {
  book_lines = List.filled_by(@bookings.size, index => model.book_lines(index, @bookings[index]))
  farm = @made_up.farm(model.field_lines(@histories) + @need_lines + book_lines.join(""))
  plan = Plan(farm, 5)
  schedule = Schedule(plan, @years, effort)
  loops = plan.rotations.map(rotation => spelling(rotation.crops))
  table = schedule.report()
    .lines()[2..][..@histories.size]
    .map(line => line.words().list()[2..].join("").replace("*", ""))

  expect schedule.report().words().list().join(" ") == @words(loops, table)
  left_out = @left_out(table)
  expect schedule.warnings().filter(line => line.contains("book")).map(line => "{line.cut(',').0}")
    == left_out.map(((words, _)) => words)
  expect schedule.is_complete()
    == (@cost(loops, table).0 == 0
      and not table.join("").has('-')
      and left_out.all(((_, year)) => year >= @years))

  var options = List<List<Text>>()
  for index, history in @histories {
    good_rows = model.keeping_most(@bookings[index], @made_up.rows(history, loops, @years))
    expect schedule.warnings().any(line => line.contains("for {index},")) == good_rows.is_empty()
    options.push(if good_rows.is_empty() { ["-".repeat(@years)] } else { good_rows })
    expect options[index].has(table[index])
  }

  if @carried_on(loops) is some(carried) { expect @cost(loops, table) <= @cost(loops, carried) }

  is_sure = not schedule.warnings().any(line => line.contains("unsure"))
  Outcome { loops, options, table, is_sure }
}

test "no change to one row makes a medium farm's table better, even with no effort" (seed: u32) {
  case = made_up_case(model.made_up_large(seed), seed, 12, 3).maybe_booked(seed)
  outcome = case.outcome(0)
  cost = case.cost(outcome.loops, outcome.table)
  for index, options in outcome.options {
    var changed = copy outcome.table
    for row in options {
      changed[index] = row
      expect case.cost(outcome.loops, changed) >= cost
    }
  }
}

test "a large farm's table keeps every rule, however little effort it gets" (seed: u32) {
  _ = made_up_case(model.made_up(seed), seed, 30, 3).maybe_booked(seed).outcome(each(0, 100_000))
}

// Makes up a farm whose fields have been on its loops for a few years. Carrying on round them meets
// nearly every need, with no field to spare, and a few of its cells are booked.
fn case_on_loops(seed: u32) -> Case? {
  var rng = random.new(seed), histories = List<Text>(), bookings = List<Text>()
  made_up = model.made_up_large(seed)
  loops = Plan(made_up.farm(), 5).rotations.map(rotation => spelling(rotation.crops))
  years = 1 + rng.below(3)
  var rows = List<Text>()
  for _ in 0..=rng.below(30) {
    word = try rng.choice(loops)
    laps = word.repeat(7)[..6 + rng.below(word.size)]
    history = made_up.letters[rng.below(made_up.letters.size)..][..rng.below(2)]
      + laps.last_bytes(1 + rng.below(6))
    row = made_up.carried_on(history, loops, years) else continue
    bookings.push(
      row.char_list().map(crop => if rng.below(12) == 0 { "{crop}" } else { "." }).join("")
    )
    histories.push(history)
    rows.push(row)
  }

  if histories.is_empty() { return none }
  needs = made_up.letters.char_list().map(letter => {
    counts = List.filled_by(years, year => rows.count(row => Char(row[year]) == letter)).sorted()
    most = counts[years - 1]
    fewest = if rng.below(20) == 0 { most } else { counts[0] }
    ModelNeed { name: "{letter}", letters: "{letter}", fewest, most }
  })

  need_lines = needs.map(need => "need {need.name}: {need.label()}\n").join("")
  Case { made_up, histories, needs, need_lines, years, bookings }
}

test "no table is worse than carrying on round the loops, however little effort it gets" (
  seed: u32,
) {
  case = case_on_loops(seed) else return
  outcome = case.outcome(each(0, 100_000))
  expect case.carried_on(outcome.loops) is not none
}

// Returns the lowest cost of any table that begins with these rows.
fn Case.lowest_cost(self, outcome: Outcome, begun: List<Text> = []) -> (Int, Int) {
  if begun.size == outcome.options.size { return @cost(outcome.loops, begun) }
  costs = outcome.options[begun.size].map(row => @lowest_cost(outcome, begun + [row]))
  costs.min() else panic("each field has an option")
}

// Drops years until the model can try every table quickly.
fn Case.shortened(self) -> Case {
  outcome = @outcome(0)
  var tables = 1
  for options in outcome.options { tables *= options.size }
  if tables <= 3000 or @years == 1 { self } else { Case { ..self, years: @years - 1 }.shortened() }
}

test "a small farm gets the very best table, even with no effort" (seed: u32) {
  case = made_up_case(model.made_up(seed), seed, 3, 5).maybe_booked(seed).shortened()
  outcome = case.outcome(0)
  expect outcome.is_sure
  expect case.cost(outcome.loops, outcome.table) == case.lowest_cost(outcome)
}

test "if the search doesn't say that it's unsure, no table is better" (seed: u32) {
  case = made_up_case(model.made_up_large(seed), seed, 5, 3).maybe_booked(seed).shortened()
  lowest = case.lowest_cost(case.outcome(0))
  for effort in [0, 30_000, 1_000_000] {
    outcome = case.outcome(effort)
    if outcome.is_sure { expect case.cost(outcome.loops, outcome.table) == lowest }
  }
}

// The tests above would pass with little to do if the fields seldom had a choice.
test "the made-up cases often have a choice of rows, and sometimes a search that's unsure" {
  var with_choices = 0, with_a_stuck_field = 0, unsure = 0, sure = 0
  for seed in 0..100 {
    small = made_up_case(model.made_up(u32(seed)), u32(seed), 3, 5).shortened().outcome(0)
    if small.options.count(options => options.size > 1) > 1 { with_choices += 1 }
    if not small.loops.is_empty() and small.table.join("").has('-') { with_a_stuck_field += 1 }

    larger = made_up_case(model.made_up_large(u32(seed)), u32(seed), 5, 3).shortened()
    if larger.outcome(0).is_sure { continue }
    if larger.outcome(30_000).is_sure { sure += 1 } else { unsure += 1 }
  }

  expect with_choices >= 20 and with_a_stuck_field >= 8 and unsure >= 15 and sure >= 40
}

test "the made-up bookings are often kept, and sometimes clash so that either could be" {
  var all_kept = 0, some_left_out = 0, with_a_choice = 0
  for seed in 0..200 {
    case = made_up_case(model.made_up(u32(seed)), u32(seed), 3, 5).booked(u32(seed)).shortened()
    outcome = case.outcome(0)
    for index, row in outcome.table {
      booked = case.bookings[index][..case.years]
      kept = model.bookings_kept(booked, row)
      if kept == 0 { continue }
      if kept + booked.count(".") == case.years { all_kept += 1 } else { some_left_out += 1 }

      // Another row keeps as many, and has a booking that this one hasn't.
      has_choice = outcome.options[index].any(other => {
        List
          .filled_by(case.years, year => year)
          .any(year => other[year] == booked[year] and row[year] != booked[year])
      })

      if has_choice { with_a_choice += 1 }
    }
  }

  expect all_kept >= 100 and some_left_out >= 20 and with_a_choice >= 10
}
