// How `schedule` meets the needs, on farms with no bookings.
import server/scenarios { CommandResult }
import ../main { allium_farm, meadow_farm, potato_farm, result_of }

test "schedule leads a field back to a loop, and names one that can't get there" with scenarios {
  lines = """
    need Peas: 0-2
    field Home: Cabbage, Carrots, Peas
    field New: Pasture, Pasture, Pasture
    field Stuck: Carrots, Peas, Squash
    """
  expect result_of("schedule farm --ahead 3", meadow_farm + lines) == CommandResult {
    exit_code: 1,
    stdout: """
      Schedule
        Field  Now      +1       +2       +3
        Home   Peas     Cabbage  Carrots  Peas
        New    Pasture  Oats*    Peas*    Cabbage
        Stuck  Squash   -        -        -

      """,
    stderr: "rotations: no row of 3 years ends on a loop for Stuck, which has Squash after Carrots, Peas\n",
  }
}

test "a need is missed before a row is left off the loops" with scenarios {
  needs = "need Squash: 1\nneed Roots: 0-1\n"
  fields = "field North: Cabbage, Carrots, Peas\nfield South: Cabbage, Carrots, Peas"
  expect result_of("schedule farm --ahead 2", meadow_farm + needs + fields) == CommandResult {
    exit_code: 1,
    stdout: """
      Schedule
        Field  Now   +1       +2
        North  Peas  Cabbage  Carrots
        South  Peas  Cabbage  Carrots
      Misses
        +1  Squash  has 0, needs 1
        +2  Squash  has 0, needs 1
        +2  Roots   has 2, needs 0-1

      """,
  }
}

test "a field takes a detour to meet a need" with scenarios {
  lines = """
    need Potatoes: 1
    field North: Potatoes, Carrots, Peas
    field Middle: Potatoes, Carrots, Peas, Cabbage
    field South: Peas, Potatoes, Carrots
    """
  expect result_of("schedule farm --ahead 4", potato_farm + lines) == CommandResult {
    stdout: """
      Schedule
        Field   Now      +1        +2        +3        +4
        North   Peas     Cabbage   Potatoes  Carrots   Peas
        Middle  Cabbage  Potatoes  Carrots   Peas      Potatoes*
        South   Carrots  Peas      Cabbage   Potatoes  Carrots

      """,
  }
}

test "a field counts for its crop's need and its family's" with scenarios {
  lines = """
    need Brassicas: 0-1
    need Kale: 1
    need Potatoes: 0-1
    field North: Potatoes, Carrots, Peas
    field South: Carrots, Cabbage, Peas
    field East: Cabbage, Potatoes, Carrots
    """
  expect result_of("schedule farm --ahead 2", potato_farm + lines) == CommandResult {
    exit_code: 1,
    stdout: """
      Schedule
        Field  Now      +1        +2
        North  Peas     Kale*     Potatoes*
        South  Peas     Potatoes  Carrots
        East   Carrots  Peas      Cabbage
      Misses
        +2  Kale  has 0, needs 1

      """,
  }
}

test "the needs are met in all five years, with the fewest detours" with scenarios {
  lines = """
    need Potatoes: 1
    need Carrots: 0-1
    field North: Potatoes, Carrots, Peas
    field Middle: Carrots, Peas, Cabbage
    field South: Cabbage, Potatoes, Carrots
    """
  expect result_of("schedule farm", potato_farm + lines) == CommandResult {
    stdout: """
      Schedule
        Field   Now      +1        +2        +3        +4         +5
        North   Peas     Cabbage   Potatoes  Carrots   Peas       Potatoes*
        Middle  Cabbage  Potatoes  Carrots   Peas      Potatoes*  Carrots
        South   Carrots  Peas      Cabbage   Potatoes  Carrots    Peas

      """,
  }
}

test "with no need line each wanted crop needs a field, and waits keep their months"
    with scenarios {
  expect result_of("schedule farm --ahead 2 --years 3", allium_farm) == CommandResult {
    exit_code: 1,
    stdout: """
      Schedule
        Field  Now   +1       +2
        North  Peas  Cabbage  Carrots
        South  Peas  Garlic   Carrots
      Misses
        +2  Garlic   has 0, needs 1
        +2  Cabbage  has 0, needs 1

      """,
  }
}

test "a need may be as large as a number can be" with scenarios {
  most = "{Int.max_value()}"
  lines = "need Kale: {most}\nneed Roots: {most}-{most}\nfield North: Potatoes, Carrots, Peas"
  result = result_of("schedule farm", potato_farm + lines)
  expect result.exit_code == 1 and result.stderr == ""
  expect result.stdout.contains("  +1  Kale   has 1, needs {most}\n")
}

test "schedule says when it's unsure of its table, and only then" with scenarios {
  steps = "after Legumes, Brassicas, Roots, Nightshades: Legumes, Brassicas, Roots, Nightshades\n"
  fields = List.filled_by(12, number => "field {number}: Potatoes, Carrots, Peas\n").join("")
  expect result_of("schedule farm", potato_farm + steps + fields + "need Peas: 0").stderr == ""

  unsure = result_of("schedule farm", potato_farm + steps + fields + "need Kale: 2-2")
  expect unsure.stderr == "rotations: the search stopped unsure that this table is the best\n"
}
