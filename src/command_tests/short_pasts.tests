// The warning for fields that list too few crops. The other tests that read the warnings give each
// field a full past.
import random
import server/scenarios { CommandResult }
import ../main { meadow_farm, potato_farm, result_of }

// Returns what's said of these fields, on a farm where each needs so many crops.
fn short_pasts(crops_needed: Int, names: Str) -> Text {
  "rotations: a field needs {crops_needed} crops listed, counting this year's, but these have fewer: {names}\n"
}

test "a field whose past is too short is named, and still gets its advice" with scenarios {
  fields = "field North: Potatoes, Carrots, Peas\nfield Newland: Peas, Cabbage"
  expect result_of("plan farm", potato_farm + fields) == CommandResult {
    stdout: """
      Loops
        A  4 years  Peas > Cabbage > Potatoes > Carrots
      Fields
        North    now Peas     next Cabbage (A)
        Newland  now Cabbage  next Potatoes (A)

      """,
    stderr: short_pasts(3, "Newland"),
  }
}

test "all the short pasts are named in one line, however many there are" (seed: u32)
    with scenarios {
  var rng = random.new(seed), farm = "family Unused: wait 9\nwant: c0\nafter c0: c0\n", longest = 0
  for family in 0..=rng.below(3) {
    wait = if family == 0 { 0 } else { rng.below(6) }
    farm.add("family f{family}: wait {wait}\ncrop c{family}: f{family}, May-Sep\n")
    longest = max(longest, wait)
  }

  var short = List<Text>()
  for number in 0..=rng.below(1 + rng.below(100)) {
    name = "The far end of meadow {number}"
    listed = List.filled(1 + rng.below(7), "c0")
    farm.add("field {name}: {listed.join(", ")}\n")
    if listed.size <= longest { short.push(name) }
  }

  result = result_of("{each("plan", "draw", "schedule")} farm", farm)
  expect result.exit_code == 0
  expect result.stderr
    == if short.is_empty() { "" } else { short_pasts(longest + 1, short.join(", ")) }
  expect result_of("list farm", farm).stderr == "rotations: 1 rotation of up to 8 years\n"
}

test "a short past is named before any other warning, and changes nothing else" with scenarios {
  command = each("plan", "draw", "schedule") + " farm"
  lines = each("", "need Kale: 2\n", "need Peas: 0\n")
    + each("", "book North: Kale, +1\n", "book North: Carrots, +1\n")
    + each("", "crop Beets: Roots, Apr-Sep\nwant: Beets\n")

  // The crops that are left out make no crop too soon, so both farms have the same answer.
  short = "field North: Carrots, Peas\nfield South: Carrots"
  full = "field North: Potatoes, Carrots, Peas\nfield South: Cabbage, Carrots, Carrots"
  usual = result_of(command, potato_farm + lines + full)
  expect result_of(command, potato_farm + lines + short)
    == CommandResult { ..usual, stderr: short_pasts(3, "North, South") + usual.stderr }
}

test "a field that's stuck is described by as much of its past as is listed" with scenarios {
  (listed, crops) = each(("Squash", "Squash"), ("Peas, Squash", "Squash after Peas"))
  farm = meadow_farm + "field Stuck: {listed}"
  expect result_of("plan farm", farm).stderr
    == short_pasts(3, "Stuck")
      + "rotations: no rotation of up to 8 years suits Stuck, which has {crops}\n"
  expect result_of("schedule farm --ahead 1", farm).stderr
    == short_pasts(3, "Stuck")
      + "rotations: no row of 1 year ends on a loop for Stuck, which has {crops}\n"
}
