// What a booking does to a schedule, and how one that's left out is named.
import random
import server/scenarios { CommandResult }
import ../main { meadow_farm, potato_farm, result_of }

test "list, plan and draw ignore bookings" with scenarios {
  farm = potato_farm + "field North: Potatoes, Carrots, Peas\n"
  booked = farm + "book North: Kale, +1\n"
  for command in ["list farm", "plan farm", "draw farm"] {
    expect result_of(command, booked + "book North: Kale, +2") == result_of(command, farm)
  }

  expect result_of("plan farm", booked) == CommandResult {
    stdout: """
      Loops
        A  4 years  Peas > Cabbage > Potatoes > Carrots
      Fields
        North  now Peas  next Cabbage (A)

      """,
  }
}

test "a booking comes before detours, and the other fields are arranged round it" with scenarios {
  lines = """
    need Brassicas: 0-1
    need Potatoes: 0-1
    field North: Potatoes, Carrots, Peas
    field South: Potatoes, Carrots, Peas
    book North: Kale, +1
    """
  expect result_of("schedule farm --ahead 2", potato_farm + lines) == CommandResult {
    stdout: """
      Schedule
        Field  Now   +1         +2
        North  Peas  Kale*      Potatoes*
        South  Peas  Potatoes*  Carrots

      """,
  }
}

test "a booking comes before a need" with scenarios {
  lines = """
    need Cabbage: 1
    need Potatoes: 0-1
    field Top Meadow: Potatoes, Carrots, Peas
    field South: Cabbage, Potatoes, Carrots
    book Top Meadow: Potatoes, +1
    """
  expect result_of("schedule farm --ahead 2", potato_farm + lines) == CommandResult {
    exit_code: 1,
    stdout: """
      Schedule
        Field       Now      +1         +2
        Top Meadow  Peas     Potatoes*  Carrots
        South       Carrots  Peas       Cabbage
      Misses
        +1  Cabbage  has 0, needs 1

      """,
  }
}

test "the years before a booking lead up to it" with scenarios {
  lines = "need Potatoes: 0-1\nfield North: Potatoes, Carrots, Peas\nbook North: Peas, +3"
  expect result_of("schedule farm", potato_farm + lines) == CommandResult {
    stdout: """
      Schedule
        Field  Now   +1         +2       +3    +4       +5
        North  Peas  Potatoes*  Carrots  Peas  Cabbage  Potatoes

      """,
  }
}

test "a field may have several bookings, even in the table's last year" with scenarios {
  lines = """
    need Potatoes: 0-2
    field North: Potatoes, Carrots, Peas
    field South: Cabbage, Potatoes, Carrots
    book NORTH: kale, +1
    """
  expect result_of("schedule farm", "BOOK north: POTATOES, +5\n" + potato_farm + lines)
    == CommandResult {
      stdout: """
        Schedule
          Field  Now      +1     +2         +3        +4       +5
          North  Peas     Kale*  Potatoes*  Carrots   Peas     Potatoes*
          South  Carrots  Peas   Cabbage    Potatoes  Carrots  Peas

        """,
    }
}

test "a booking that would break a rule is named, and the field still gets a row" with scenarios {
  farm = potato_farm + "need Potatoes: 0-1\nfield North: Carrots, Cabbage, Peas\n"

  // Kale hasn't waited, carrots mayn't follow peas, and peas can't be reached in two years.
  for (crop, year) in [("Kale", "+1"), ("Carrots", "+1"), ("Peas", "+2")] {
    expect result_of("schedule farm --ahead 2", farm + "book North: {crop}, {year}")
      == CommandResult {
        exit_code: 1,
        stdout: "Schedule\n  Field  Now   +1        +2\n  North  Peas  Potatoes  Carrots\n",
        stderr: "rotations: {crop} is booked for North in {year}, but the table doesn't have it\n",
      }
  }
}

test "of two bookings that clash, the one that suits the needs is kept" with scenarios {
  farm = potato_farm
    + "field North: Potatoes, Carrots, Peas\nbook North: Cabbage, +1\nbook North: Carrots, +2\n"
  expect result_of("schedule farm --ahead 2", farm + "need Carrots: 0-0") == CommandResult {
    exit_code: 1,
    stdout: "Schedule\n  Field  Now   +1       +2\n  North  Peas  Cabbage  Potatoes\n",
    stderr: "rotations: Carrots is booked for North in +2, but the table doesn't have it\n",
  }

  expect result_of("schedule farm --ahead 2", farm + "need Cabbage: 0-0") == CommandResult {
    exit_code: 1,
    stdout: "Schedule\n  Field  Now   +1         +2\n  North  Peas  Potatoes*  Carrots\n",
    stderr: "rotations: Cabbage is booked for North in +1, but the table doesn't have it\n",
  }
}

test "the bookings of a field with no row are all named" with scenarios {
  lines =
    "need Peas: 0\nfield Stuck: Carrots, Peas, Squash\nbook stuck: peas, +2\nbook stuck: oats, +1"
  expect result_of("schedule farm --ahead 1", meadow_farm + lines) == CommandResult {
    exit_code: 1,
    stdout: "Schedule\n  Field  Now     +1\n  Stuck  Squash  -\n",
    stderr: """
      rotations: no row of 1 year ends on a loop for Stuck, which has Squash after Carrots, Peas
      rotations: Peas is booked for Stuck in +2, which is later than the table
      rotations: Oats is booked for Stuck in +1, but the table doesn't have it

      """,
  }
}

test "a booking that's later than the table is named, and changes nothing else" with scenarios {
  farm = potato_farm + "need Potatoes: 0-1\nfield North: Potatoes, Carrots, Peas\n"
  for year in ["+3", "+5", "+10"] {
    expect result_of("schedule farm --ahead 2", farm + "book North: Potatoes, {year}")
      == CommandResult {
        stdout: "Schedule\n  Field  Now   +1       +2\n  North  Peas  Cabbage  Potatoes\n",
        stderr: "rotations: Potatoes is booked for North in {year}, which is later than the table\n",
      }
  }
}

test "the table runs to a booking that's later than +5, unless --ahead says otherwise"
    with scenarios {
  farm =
    potato_farm + "need Potatoes: 0-1\nfield North: Potatoes, Carrots, Peas\nbook North: Peas, +6"
  expect result_of("schedule farm", farm) == CommandResult {
    stdout: """
      Schedule
        Field  Now   +1         +2       +3    +4         +5       +6
        North  Peas  Potatoes*  Carrots  Peas  Potatoes*  Carrots  Peas

      """,
  }

  expect result_of("schedule farm --ahead 5", farm) == CommandResult {
    stdout: """
      Schedule
        Field  Now   +1       +2        +3       +4    +5
        North  Peas  Cabbage  Potatoes  Carrots  Peas  Cabbage

      """,
    stderr: "rotations: Peas is booked for North in +6, which is later than the table\n",
  }
}

test "without --ahead, the table has every booking's year, and at least five" (seed: u32)
    with scenarios {
  var rng = random.new(seed), farm = copy potato_farm, latest = 0
  for field in 0..=rng.below(3) {
    farm.add("field {field}: Potatoes, Carrots, Peas\n")
    for year in rng.sample(List.filled_by(10, index => index + 1), rng.below(3)) {
      farm.add("book {field}: {["Peas", "Kale", "Carrots"][rng.below(3)]}, +{year}\n")
      latest = max(latest, year)
    }
  }

  result = result_of("schedule farm", farm)
  expect not result.stderr.contains("later than the table")
  expect result == result_of("schedule farm --ahead {max(latest, 5)}", farm)
}
