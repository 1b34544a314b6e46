// These tests run the real main on a simulated machine.
import random
import server/scenarios { CommandResult, read_file, run_command, start_command, write_file }

// Runs a scene on a machine that has this text in the file `farm`.
fn with_farm(farm: Str, scene: fn()) {
  scenarios.run(main, autostart: false, files: [("farm", "{farm}")], scene)
}

// Runs one command there, for a test that doesn't look at the machine's files.
fn result_of(command: Str, farm: Str) -> CommandResult {
  var result = CommandResult {}
  with_farm(farm, () => { result = run_command(command) })
  result
}

const small_farm = """
  family Legumes: wait 1
  family Brassicas: wait 2
  family Roots: wait 2
  crop Peas: Legumes, Mar-Jul
  crop Kale: Brassicas, Jun-Dec
  crop Cabbage: Brassicas, Apr-Oct
  crop Carrots: Roots, Apr-Oct
  after Peas: Brassicas
  after Brassicas: Carrots
  after Carrots: Peas

  """

const southern_farm = """
  year begins: Jul
  family Nightshades: wait 2
  family Cucurbits: wait 2
  family Legumes: wait 1
  crop Tomatoes: Nightshades, Oct-Mar
  crop Pumpkin: Cucurbits, Nov-Apr
  crop Beans: Legumes, Nov-Mar
  after Tomatoes: Pumpkin
  after Pumpkin: Beans
  after Beans: Tomatoes

  """

const meadow_farm = """
  family Legumes: wait 1
  family Brassicas: wait 2
  family Roots: wait 1
  family Grasses: wait 0
  family Cucurbits: wait 2
  crop Peas: Legumes, Mar-Jul
  crop Cabbage: Brassicas, Apr-Oct
  crop Carrots: Roots, Apr-Oct
  crop Pasture: Grasses, Jan-Dec
  crop Oats: Grasses, Mar-Aug
  crop Squash: Cucurbits, May-Oct
  after Peas: Cabbage, Squash
  after Cabbage: Carrots
  after Carrots: Peas
  after Pasture: Oats
  after Oats: Peas
  want: Peas, Cabbage, Carrots

  """

const potato_farm = """
  family Legumes: wait 1
  family Brassicas: wait 2
  family Nightshades: wait 2
  family Roots: wait 1
  crop Peas: Legumes, Mar-Jul
  crop Kale: Brassicas, Jun-Dec
  crop Cabbage: Brassicas, Apr-Oct
  crop Potatoes: Nightshades, Apr-Sep
  crop Carrots: Roots, Apr-Oct
  after Peas: Brassicas, Potatoes
  after Brassicas: Potatoes
  after Potatoes: Carrots
  after Carrots: Peas
  want: Peas, Cabbage, Potatoes, Carrots

  """

// Leeks are cleared so late that garlic would be too soon for North next year. It isn't for South.
const allium_farm = """
  family Alliums: wait 1
  family Legumes: wait 1
  family Roots: wait 1
  family Brassicas: wait 1
  crop Peas: Legumes, Apr-Jul
  crop Garlic: Alliums, Oct-Jul
  crop Cabbage: Brassicas, Apr-Oct
  crop Carrots: Roots, Apr-Sep
  crop Leeks: Alliums, Jun-Mar
  crop Onions: Alliums, Mar-Aug
  after Peas: Garlic, Cabbage
  after Garlic, Cabbage: Carrots
  after Carrots: Peas
  want: Garlic, Cabbage
  field North: Leeks, Peas
  field South: Onions, Peas
  """

// Returns what's said of these fields, on a farm where each needs so many crops.
fn short_pasts(crops_needed: Int, names: Str) -> Text {
  "rotations: a field needs {crops_needed} crops listed, counting this year's, but these have fewer: {names}\n"
}

const short_rotations = "Peas > Kale > Carrots\nPeas > Cabbage > Carrots\n"

test "list prints the rotations up to a length, and counts them" with scenarios {
  expect result_of("list farm --years 5", small_farm) == CommandResult {
    stdout: short_rotations,
    stderr: "rotations: 2 rotations of up to 5 years\n",
  }

  expect result_of("list farm", small_farm).stdout
    == short_rotations + "Peas > Kale > Carrots > Peas > Cabbage > Carrots\n"
  expect result_of("list farm -y 2", small_farm)
    == CommandResult { stderr: "rotations: 0 rotations of up to 2 years\n" }
}

test "plan gives the loops, their junctions and each field's next crop" with scenarios {
  fields = """
    field North: Cabbage, Carrots, Peas
    field South: Carrots, Kale, Peas
    field West: Carrots, Peas, Kale
    """
  expect result_of("plan farm -y 3", small_farm + fields) == CommandResult {
    exit_code: 1,
    stdout: """
      Loops
        A  3 years  Peas > Kale > Carrots
        B  3 years  Peas > Cabbage > Carrots
      Junctions
        after Peas  Kale (A) or Cabbage (B)
      Fields
        North  now Peas  next Kale (A) or Cabbage (B)
        South  now Peas  on no loop
        West   now Kale  next Carrots (A)

      """,
    stderr: "rotations: no rotation of up to 3 years suits South, which has Peas after Carrots, Kale\n",
  }
}

test "a field that isn't free to switch is told which loop to keep to" with scenarios {
  leeks =
    "family Alliums: wait 2\ncrop Leeks: Alliums, May-Dec\nafter Peas: Leeks\nafter Leeks: Carrots"
  farm = small_farm + "{leeks}\nfield South: Carrots, Kale, Peas"
  result = result_of("plan farm -y 3", farm)
  expect result.exit_code == 0 and result.stderr == ""
  expect result.stdout.lines().last()
    == "  South  now Peas  next Leeks, keeping to loop C for 1 year"
}

test "a wanted crop that no rotation has is named, and the rest is planned" with scenarios {
  farm = small_farm + "crop Beets: Roots, Apr-Sep\nwant: Beets, Kale"
  expect result_of("plan farm", farm) == CommandResult {
    exit_code: 1,
    stdout: "Loops\n  A  3 years  Peas > Kale > Carrots\n",
    stderr: "rotations: no rotation of up to 8 years has Beets\n",
  }
}

test "draw prints an SVG or saves it, even if the plan has a gap" with scenarios {
  with_farm(small_farm + "crop Beets: Roots, Apr-Sep", () => {
    printed = run_command("draw farm")
    expect printed.stdout.starts_with("<svg ") and printed.stdout.ends_with("</svg>\n")
    expect run_command("draw farm -o loops.svg") == CommandResult {
      exit_code: 1,
      stderr: "rotations: no rotation of up to 8 years has Beets\n",
    }

    expect read_file("loops.svg") == printed.stdout
  })
}

test "a pair whose seasons overlap is left out, with a note" with scenarios {
  farm = small_farm + "crop Garlic: Roots, Oct-Jul\nafter Kale: Garlic\nafter Garlic: Peas"
  result = result_of("list farm -y 3", farm)
  expect result.stdout == short_rotations
  expect result.stderr.lines()[0]
    == "rotations: Garlic (Oct-Jul) can't follow Kale (Jun-Dec), as their seasons overlap"
}

test "--out saves the result, but never over the farm file" with scenarios {
  with_farm(small_farm, () => {
    expect run_command("list farm -y 3 -o saved").stdout == ""
    expect read_file("saved") == short_rotations
    expect run_command("list farm -o ./farm")
      == CommandResult { exit_code: 2, stderr: "rotations: --out would overwrite the farm file\n" }
    expect read_file("farm") == small_farm
    for command in ["list", "plan", "draw"] {
      expect run_command("{command} farm -o nowhere/saved").exit_code == 3
    }
  })
}

test "bad input exits with 2, and says where it is" with scenarios {
  with_farm(small_farm + "want: Beets", () => {
    expect run_command("list farm") == CommandResult {
      exit_code: 2,
      stderr: "rotations: farm:11: there's no crop named \"Beets\"\n",
    }

    expect run_command("list x")
      == CommandResult { exit_code: 2, stderr: "rotations: \"x\": no such file or folder\n" }

    write_file("empty", "")
    expect run_command("list empty")
      == CommandResult { exit_code: 2, stderr: "rotations: empty: there are no crops\n" }
  })
}

test "list, plan and draw refuse a bad need, and ignore a good one" with scenarios {
  with_farm(small_farm + "field North: Peas\n", () => {
    write_file("good", small_farm + "field North: Peas\nneed Kale: 7\nneed Roots: 0-0")
    write_file("bad", small_farm + "need Kale: 1\nneed kale: 1-2")
    for command in ["list", "plan", "draw"] {
      expect run_command("{command} good") == run_command("{command} farm")
      expect run_command("{command} bad") == CommandResult {
        exit_code: 2,
        stderr: "rotations: bad:12: there's already a need for \"kale\"\n",
      }
    }
  })
}

test "--years is from 1 to 100" with scenarios {
  expect result_of("plan farm --years 1", small_farm).exit_code == 1
  for command in ["list", "plan", "draw"] {
    for years in ["0", "101", "100000", "99999999999999999999"] {
      expect result_of("{command} farm --years {years}", small_farm) == CommandResult {
        exit_code: 2,
        stderr: "rotations: --years must be 1 to 100 (see --help)\n",
      }
    }
  }
}

test "a reader that goes away ends the tool with 141" with scenarios {
  with_farm(small_farm, () => {
    process = start_command("list farm")
    process.close_output()
    expect process.wait_for_exit(1m) == 141
  })
}

test "a rotation isn't listed if its months bring a family back too soon" with scenarios {
  farm = """
    family Alliums: wait 1
    family Legumes: wait 1
    family Roots: wait 1
    crop Leeks: Alliums, Jun-Mar
    crop Peas: Legumes, Apr-Jul
    crop Garlic: Alliums, Oct-Jul
    crop Carrots: Roots, Apr-Sep
    after Leeks: Peas
    after Peas: Garlic, Carrots
    after Garlic: Carrots
    after Carrots: Leeks, Garlic
    """
  expect result_of("list farm --years 5", farm) == CommandResult {
    stdout: """
      Garlic > Carrots
      Leeks > Peas > Carrots
      Leeks > Peas > Carrots > Garlic > Carrots

      """,
    stderr: "rotations: 3 rotations of up to 5 years\n",
  }
}

test "a family may be sown in the month in which its wait ends, but not before" with scenarios {
  farm = """
    family Alliums: wait 1
    family Legumes: wait 1
    family Roots: wait 1
    crop Onions: Alliums, Mar-Aug
    crop Shallots: Alliums, Feb-Jul
    crop Leeks: Alliums, Jun-Mar
    crop Peas: Legumes, Apr-Jul
    crop Carrots: Roots, Apr-Sep
    after Onions, Shallots: Carrots
    after Carrots: Leeks
    after Leeks: Peas
    after Peas: Onions, Shallots
    """
  expect result_of("list farm --years 4", farm) == CommandResult {
    stdout: "Onions > Carrots > Leeks > Peas\n",
    stderr: "rotations: 1 rotation of up to 4 years\n",
  }
}

test "a field's past keeps a family away by the months too" with scenarios {
  expect result_of("plan farm --years 3", allium_farm) == CommandResult {
    stdout: """
      Loops
        A  3 years  Peas > Garlic > Carrots
        B  3 years  Peas > Cabbage > Carrots
      Junctions
        after Peas  Garlic (A) or Cabbage (B)
      Fields
        North  now Peas  next Cabbage, keeping to loop B for 1 year
        South  now Peas  next Garlic (A) or Cabbage (B)

      """,
  }
}

test "loops aren't joined if a switch would be some months too soon" with scenarios {
  farm = """
    family Alliums: wait 1
    family Legumes: wait 1
    family Roots: wait 1
    family Brassicas: wait 1
    crop Peas: Legumes, Apr-Jul
    crop Garlic: Alliums, Oct-Jul
    crop Carrots: Roots, Apr-Sep
    crop Cabbage: Brassicas, Apr-Oct
    crop Leeks: Alliums, Jun-Mar
    after Peas: Garlic, Cabbage
    after Garlic: Carrots
    after Cabbage: Leeks
    after Carrots, Leeks: Peas
    """
  expect result_of("plan farm --years 3", farm) == CommandResult {
    stdout: """
      Loops
        A  3 years  Peas > Garlic > Carrots
        B  3 years  Peas > Cabbage > Leeks

      """,
  }
}

test "a year that begins in July holds a southern summer" with scenarios {
  expect result_of("list farm --years 100", southern_farm) == CommandResult {
    stdout: "Tomatoes > Pumpkin > Beans\n",
    stderr: "rotations: 1 rotation of up to 100 years\n",
  }
}

test "waits go by the farm's year" with scenarios {
  farm = """
    family Alliums: wait 1
    family Legumes: wait 1
    family Roots: wait 1
    crop Leeks: Alliums, Dec-Sep
    crop Peas: Legumes, Oct-Jan
    crop Garlic: Alliums, Apr-Jan
    crop Carrots: Roots, Oct-Mar
    after Leeks: Peas
    after Peas: Garlic, Carrots
    after Garlic: Carrots
    after Carrots: Leeks, Garlic
    Year begins: july
    """
  expect result_of("list farm --years 5", farm) == CommandResult {
    stdout: """
      Garlic > Carrots
      Leeks > Peas > Carrots
      Leeks > Peas > Carrots > Garlic > Carrots

      """,
    stderr: "rotations: 3 rotations of up to 5 years\n",
  }
}

test "a note gives a season's real months, and a second beginning is bad input" with scenarios {
  leeks = "crop Leeks: Legumes, Dec-Nov\nafter Leeks: Tomatoes"
  expect result_of("list farm", southern_farm + leeks).stderr.lines()[0]
    == "rotations: Tomatoes (Oct-Mar) can't follow Leeks (Dec-Nov), as their seasons overlap"

  expect result_of("list farm", southern_farm + "year begins: Aug\n") == CommandResult {
    exit_code: 2,
    stderr: "rotations: farm:11: there's already a line that says when the year begins\n",
  }
}

test "schedule leads a field back to a loop, and names one that can't get there" with scenarios {
  lines = """
    need Peas: 0-2
    field Home: Cabbage, Carrots, Peas
    field New: Pasture, Pasture, Pasture
    field Stuck: Carrots, Peas, Squash
    """
  expect result_of("schedule farm --ahead 3", meadow_farm + lines) == CommandResult {
    exit_code: 1,
    stdout: """
      Schedule
        Field  Now      +1       +2       +3
        Home   Peas     Cabbage  Carrots  Peas
        New    Pasture  Oats*    Peas*    Cabbage
        Stuck  Squash   -        -        -

      """,
    stderr: "rotations: no row of 3 years ends on a loop for Stuck, which has Squash after Carrots, Peas\n",
  }
}

test "a need is missed before a row is left off the loops" with scenarios {
  needs = "need Squash: 1\nneed Roots: 0-1\n"
  fields = "field North: Cabbage, Carrots, Peas\nfield South: Cabbage, Carrots, Peas"
  expect result_of("schedule farm --ahead 2", meadow_farm + needs + fields) == CommandResult {
    exit_code: 1,
    stdout: """
      Schedule
        Field  Now   +1       +2
        North  Peas  Cabbage  Carrots
        South  Peas  Cabbage  Carrots
      Misses
        +1  Squash  has 0, needs 1
        +2  Squash  has 0, needs 1
        +2  Roots   has 2, needs 0-1

      """,
  }
}

test "schedule goes 5 years ahead, and takes --years and --out as plan does" with scenarios {
  with_farm(small_farm + "want: Kale\nneed Peas: 0-1\nfield North: Peas", () => {
    printed = run_command("schedule farm")
    expect printed.exit_code == 0
    expect printed.stdout.lines()[0..2].map(line => line.words().list().join(" "))
      == ["Schedule", "Field Now +1 +2 +3 +4 +5"]
    expect run_command("schedule farm -o saved") == CommandResult { ..printed, stdout: "" }
    expect read_file("saved") == printed.stdout
    expect run_command("schedule farm -o ./farm").exit_code == 2
    expect run_command("schedule farm -o nowhere/saved").exit_code == 3

    without_loops = run_command("schedule farm --years 2 --ahead 1")
    expect without_loops.exit_code == 1
    expect without_loops.stdout == "Schedule\n  Field  Now   +1\n  North  Peas  -\n"
  })
}

test "--ahead is from 1 to 10, and only for schedule" with scenarios {
  farm = small_farm + "field North: Peas"
  expect result_of("schedule farm --ahead 10", farm).stdout.lines()[1].ends_with("  +10")
  for years in ["0", "-1", "11", "2.5", "99999999999999999999"] {
    expect result_of("schedule farm --ahead {years}", farm)
      == CommandResult { exit_code: 2, stderr: "rotations: --ahead must be 1 to 10 (see --help)\n" }
  }

  expect result_of("plan farm --ahead 3", farm).exit_code == 2
}

test "a farm with no fields can't be scheduled" with scenarios {
  expect result_of("schedule farm", small_farm)
    == CommandResult { exit_code: 2, stderr: "rotations: farm: there are no fields\n" }
}

test "a field takes a detour to meet a need" with scenarios {
  lines = """
    need Potatoes: 1
    field North: Potatoes, Carrots, Peas
    field Middle: Potatoes, Carrots, Peas, Cabbage
    field South: Peas, Potatoes, Carrots
    """
  expect result_of("schedule farm --ahead 4", potato_farm + lines) == CommandResult {
    stdout: """
      Schedule
        Field   Now      +1        +2        +3        +4
        North   Peas     Cabbage   Potatoes  Carrots   Peas
        Middle  Cabbage  Potatoes  Carrots   Peas      Potatoes*
        South   Carrots  Peas      Cabbage   Potatoes  Carrots

      """,
  }
}

test "a field counts for its crop's need and its family's" with scenarios {
  lines = """
    need Brassicas: 0-1
    need Kale: 1
    need Potatoes: 0-1
    field North: Potatoes, Carrots, Peas
    field South: Carrots, Cabbage, Peas
    field East: Cabbage, Potatoes, Carrots
    """
  expect result_of("schedule farm --ahead 2", potato_farm + lines) == CommandResult {
    exit_code: 1,
    stdout: """
      Schedule
        Field  Now      +1        +2
        North  Peas     Kale*     Potatoes*
        South  Peas     Potatoes  Carrots
        East   Carrots  Peas      Cabbage
      Misses
        +2  Kale  has 0, needs 1

      """,
  }
}

test "the needs are met in all five years, with the fewest detours" with scenarios {
  lines = """
    need Potatoes: 1
    need Carrots: 0-1
    field North: Potatoes, Carrots, Peas
    field Middle: Carrots, Peas, Cabbage
    field South: Cabbage, Potatoes, Carrots
    """
  expect result_of("schedule farm", potato_farm + lines) == CommandResult {
    stdout: """
      Schedule
        Field   Now      +1        +2        +3        +4         +5
        North   Peas     Cabbage   Potatoes  Carrots   Peas       Potatoes*
        Middle  Cabbage  Potatoes  Carrots   Peas      Potatoes*  Carrots
        South   Carrots  Peas      Cabbage   Potatoes  Carrots    Peas

      """,
  }
}

test "with no need line each wanted crop needs a field, and waits keep their months"
    with scenarios {
  expect result_of("schedule farm --ahead 2 --years 3", allium_farm) == CommandResult {
    exit_code: 1,
    stdout: """
      Schedule
        Field  Now   +1       +2
        North  Peas  Cabbage  Carrots
        South  Peas  Garlic   Carrots
      Misses
        +2  Garlic   has 0, needs 1
        +2  Cabbage  has 0, needs 1

      """,
  }
}

test "a need may be as large as a number can be" with scenarios {
  most = "{Int.max_value()}"
  lines = "need Kale: {most}\nneed Roots: {most}-{most}\nfield North: Potatoes, Carrots, Peas"
  result = result_of("schedule farm", potato_farm + lines)
  expect result.exit_code == 1 and result.stderr == ""
  expect result.stdout.contains("  +1  Kale   has 1, needs {most}\n")
}

test "schedule says when it's unsure of its table, and only then" with scenarios {
  steps = "after Legumes, Brassicas, Roots, Nightshades: Legumes, Brassicas, Roots, Nightshades\n"
  fields = List.filled_by(12, number => "field {number}: Potatoes, Carrots, Peas\n").join("")
  expect result_of("schedule farm", potato_farm + steps + fields + "need Peas: 0").stderr == ""

  unsure = result_of("schedule farm", potato_farm + steps + fields + "need Kale: 2-2")
  expect unsure.stderr == "rotations: the search stopped unsure that this table is the best\n"
}

test "list, plan and draw ignore bookings" with scenarios {
  farm = potato_farm + "field North: Potatoes, Carrots, Peas\n"
  booked = farm + "book North: Kale, +1\n"
  for command in ["list farm", "plan farm", "draw farm"] {
    expect result_of(command, booked + "book North: Kale, +2") == result_of(command, farm)
  }

  expect result_of("plan farm", booked) == CommandResult {
    stdout: """
      Loops
        A  4 years  Peas > Cabbage > Potatoes > Carrots
      Fields
        North  now Peas  next Cabbage (A)

      """,
  }
}

test "every command refuses a bad booking" with scenarios {
  farm = potato_farm + "field North: Carrots, Peas\nbook North: Kale, +1\n"
  for command in ["list farm", "plan farm", "draw farm", "schedule farm"] {
    expect result_of(command, farm + "book north: Cabbage, +1") == CommandResult {
      exit_code: 2,
      stderr: "rotations: farm:17: there's already a booking for \"north\" in +1\n",
    }

    expect result_of(command, farm + "book North: Peas, +11") == CommandResult {
      exit_code: 2,
      stderr: "rotations: farm:17: \"+11\" isn't a year from +1 to +10\n",
    }
  }
}

test "a booking that's later than the table is named, and changes nothing else" with scenarios {
  farm = potato_farm + "need Potatoes: 0-1\nfield North: Potatoes, Carrots, Peas\n"
  for year in ["+3", "+5", "+10"] {
    expect result_of("schedule farm --ahead 2", farm + "book North: Potatoes, {year}")
      == CommandResult {
        stdout: "Schedule\n  Field  Now   +1       +2\n  North  Peas  Cabbage  Potatoes\n",
        stderr: "rotations: Potatoes is booked for North in {year}, which is later than the table\n",
      }
  }
}

test "a booking that would break a rule is named, and the field still gets a row" with scenarios {
  farm = potato_farm + "need Potatoes: 0-1\nfield North: Carrots, Cabbage, Peas\n"

  // Kale hasn't waited, carrots mayn't follow peas, and peas can't be reached in two years.
  for (crop, year) in [("Kale", "+1"), ("Carrots", "+1"), ("Peas", "+2")] {
    expect result_of("schedule farm --ahead 2", farm + "book North: {crop}, {year}")
      == CommandResult {
        exit_code: 1,
        stdout: "Schedule\n  Field  Now   +1        +2\n  North  Peas  Potatoes  Carrots\n",
        stderr: "rotations: {crop} is booked for North in {year}, but the table doesn't have it\n",
      }
  }
}

test "the bookings of a field with no row are all named" with scenarios {
  lines =
    "need Peas: 0\nfield Stuck: Carrots, Peas, Squash\nbook stuck: peas, +2\nbook stuck: oats, +1"
  expect result_of("schedule farm --ahead 1", meadow_farm + lines) == CommandResult {
    exit_code: 1,
    stdout: "Schedule\n  Field  Now     +1\n  Stuck  Squash  -\n",
    stderr: """
      rotations: no row of 1 year ends on a loop for Stuck, which has Squash after Carrots, Peas
      rotations: Peas is booked for Stuck in +2, which is later than the table
      rotations: Oats is booked for Stuck in +1, but the table doesn't have it

      """,
  }
}

test "a booking comes before detours, and the other fields are arranged round it" with scenarios {
  lines = """
    need Brassicas: 0-1
    need Potatoes: 0-1
    field North: Potatoes, Carrots, Peas
    field South: Potatoes, Carrots, Peas
    book North: Kale, +1
    """
  expect result_of("schedule farm --ahead 2", potato_farm + lines) == CommandResult {
    stdout: """
      Schedule
        Field  Now   +1         +2
        North  Peas  Kale*      Potatoes*
        South  Peas  Potatoes*  Carrots

      """,
  }
}

test "the years before a booking lead up to it" with scenarios {
  lines = "need Potatoes: 0-1\nfield North: Potatoes, Carrots, Peas\nbook North: Peas, +3"
  expect result_of("schedule farm", potato_farm + lines) == CommandResult {
    stdout: """
      Schedule
        Field  Now   +1         +2       +3    +4       +5
        North  Peas  Potatoes*  Carrots  Peas  Cabbage  Potatoes

      """,
  }
}

test "a booking comes before a need" with scenarios {
  lines = """
    need Cabbage: 1
    need Potatoes: 0-1
    field Top Meadow: Potatoes, Carrots, Peas
    field South: Cabbage, Potatoes, Carrots
    book Top Meadow: Potatoes, +1
    """
  expect result_of("schedule farm --ahead 2", potato_farm + lines) == CommandResult {
    exit_code: 1,
    stdout: """
      Schedule
        Field       Now      +1         +2
        Top Meadow  Peas     Potatoes*  Carrots
        South       Carrots  Peas       Cabbage
      Misses
        +1  Cabbage  has 0, needs 1

      """,
  }
}

test "a field may have several bookings, even in the table's last year" with scenarios {
  lines = """
    need Potatoes: 0-2
    field North: Potatoes, Carrots, Peas
    field South: Cabbage, Potatoes, Carrots
    book NORTH: kale, +1
    """
  expect result_of("schedule farm", "BOOK north: POTATOES, +5\n" + potato_farm + lines)
    == CommandResult {
      stdout: """
        Schedule
          Field  Now      +1     +2         +3        +4       +5
          North  Peas     Kale*  Potatoes*  Carrots   Peas     Potatoes*
          South  Carrots  Peas   Cabbage    Potatoes  Carrots  Peas

        """,
    }
}

test "of two bookings that clash, the one that suits the needs is kept" with scenarios {
  farm = potato_farm
    + "field North: Potatoes, Carrots, Peas\nbook North: Cabbage, +1\nbook North: Carrots, +2\n"
  expect result_of("schedule farm --ahead 2", farm + "need Carrots: 0-0") == CommandResult {
    exit_code: 1,
    stdout: "Schedule\n  Field  Now   +1       +2\n  North  Peas  Cabbage  Potatoes\n",
    stderr: "rotations: Carrots is booked for North in +2, but the table doesn't have it\n",
  }

  expect result_of("schedule farm --ahead 2", farm + "need Cabbage: 0-0") == CommandResult {
    exit_code: 1,
    stdout: "Schedule\n  Field  Now   +1         +2\n  North  Peas  Potatoes*  Carrots\n",
    stderr: "rotations: Cabbage is booked for North in +1, but the table doesn't have it\n",
  }
}

test "a season from April to April is refused, and not read as one month" with scenarios {
  farm = """
    family Brassicas: wait 1
    family Legumes: wait 1
    crop Broccoli: Brassicas, Apr-Apr
    crop Peas: Legumes, Mar-Jul
    after Broccoli: Peas
    after Peas: Broccoli
    field North: Broccoli
    """
  expect result_of("plan farm", farm) == CommandResult {
    exit_code: 2,
    stderr: "rotations: farm:3: \"Apr-Apr\" names one month twice, but a season is at most 12 months, and a single month is written alone, like Apr\n",
  }
}

test "a season of one month is written alone, and shown so" with scenarios {
  farm = """
    family Brassicas: wait 1
    family Alliums: wait 1
    family Legumes: wait 1
    crop Radish: Brassicas, Apr
    crop Leeks: Alliums, Jun-May
    crop Beans: Legumes, May-Sep
    after Radish: Leeks, Beans
    after Leeks: Radish, Beans
    after Beans: Radish
    """
  expect result_of("list farm --years 3", farm) == CommandResult {
    stdout: "Radish > Beans\nRadish > Leeks > Beans\n",
    stderr: """
      rotations: Radish (Apr) can't follow Leeks (Jun-May), as their seasons overlap
      rotations: 2 rotations of up to 3 years

      """,
  }
}

test "a field whose past is too short is named, and still gets its advice" with scenarios {
  fields = "field North: Potatoes, Carrots, Peas\nfield Newland: Peas, Cabbage"
  expect result_of("plan farm", potato_farm + fields) == CommandResult {
    stdout: """
      Loops
        A  4 years  Peas > Cabbage > Potatoes > Carrots
      Fields
        North    now Peas     next Cabbage (A)
        Newland  now Cabbage  next Potatoes (A)

      """,
    stderr: short_pasts(3, "Newland"),
  }
}

test "a short past is named before any other warning, and changes nothing else" with scenarios {
  command = each("plan", "draw", "schedule") + " farm"
  lines = each("", "need Kale: 2\n", "need Peas: 0\n")
    + each("", "book North: Kale, +1\n", "book North: Carrots, +1\n")
    + each("", "crop Beets: Roots, Apr-Sep\nwant: Beets\n")

  // The crops that are left out make no crop too soon, so both farms have the same answer.
  short = "field North: Carrots, Peas\nfield South: Carrots"
  full = "field North: Potatoes, Carrots, Peas\nfield South: Cabbage, Carrots, Carrots"
  usual = result_of(command, potato_farm + lines + full)
  expect result_of(command, potato_farm + lines + short)
    == CommandResult { ..usual, stderr: short_pasts(3, "North, South") + usual.stderr }
}

test "a field that's stuck is described by as much of its past as is listed" with scenarios {
  (listed, crops) = each(("Squash", "Squash"), ("Peas, Squash", "Squash after Peas"))
  farm = meadow_farm + "field Stuck: {listed}"
  expect result_of("plan farm", farm).stderr
    == short_pasts(3, "Stuck")
      + "rotations: no rotation of up to 8 years suits Stuck, which has {crops}\n"
  expect result_of("schedule farm --ahead 1", farm).stderr
    == short_pasts(3, "Stuck")
      + "rotations: no row of 1 year ends on a loop for Stuck, which has {crops}\n"
}

test "all the short pasts are named in one line, however many there are" (seed: u32)
    with scenarios {
  var rng = random.new(seed), farm = "family Unused: wait 9\nwant: c0\nafter c0: c0\n", longest = 0
  for family in 0..=rng.below(3) {
    wait = if family == 0 { 0 } else { rng.below(6) }
    farm.add("family f{family}: wait {wait}\ncrop c{family}: f{family}, May-Sep\n")
    longest = max(longest, wait)
  }

  var short = List<Text>()
  for number in 0..=rng.below(1 + rng.below(100)) {
    name = "The far end of meadow {number}"
    listed = List.filled(1 + rng.below(7), "c0")
    farm.add("field {name}: {listed.join(", ")}\n")
    if listed.size <= longest { short.push(name) }
  }

  result = result_of("{each("plan", "draw", "schedule")} farm", farm)
  expect result.exit_code == 0
  expect result.stderr
    == if short.is_empty() { "" } else { short_pasts(longest + 1, short.join(", ")) }
  expect result_of("list farm", farm).stderr == "rotations: 1 rotation of up to 8 years\n"
}

test "the table runs to a booking that's later than +5, unless --ahead says otherwise"
    with scenarios {
  farm =
    potato_farm + "need Potatoes: 0-1\nfield North: Potatoes, Carrots, Peas\nbook North: Peas, +6"
  expect result_of("schedule farm", farm) == CommandResult {
    stdout: """
      Schedule
        Field  Now   +1         +2       +3    +4         +5       +6
        North  Peas  Potatoes*  Carrots  Peas  Potatoes*  Carrots  Peas

      """,
  }

  expect result_of("schedule farm --ahead 5", farm) == CommandResult {
    stdout: """
      Schedule
        Field  Now   +1       +2        +3       +4    +5
        North  Peas  Cabbage  Potatoes  Carrots  Peas  Cabbage

      """,
    stderr: "rotations: Peas is booked for North in +6, which is later than the table\n",
  }
}

test "without --ahead, the table has every booking's year, and at least five" (seed: u32)
    with scenarios {
  var rng = random.new(seed), farm = copy potato_farm, latest = 0
  for field in 0..=rng.below(3) {
    farm.add("field {field}: Potatoes, Carrots, Peas\n")
    for year in rng.sample(List.filled_by(10, index => index + 1), rng.below(3)) {
      farm.add("book {field}: {["Peas", "Kale", "Carrots"][rng.below(3)]}, +{year}\n")
      latest = max(latest, year)
    }
  }

  result = result_of("schedule farm", farm)
  expect not result.stderr.contains("later than the table")
  expect result == result_of("schedule farm --ahead {max(latest, 5)}", farm)
}
