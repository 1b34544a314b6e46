// Farm files that are refused. farm_file.tests has each mistake that a line can have.
import server/scenarios { CommandResult, run_command, write_file }
import ../main { potato_farm, result_of, small_farm, southern_farm, with_farm }

test "bad input exits with 2, and says where it is" with scenarios {
  with_farm(small_farm + "want: Beets", () => {
    expect run_command("list farm") == CommandResult {
      exit_code: 2,
      stderr: "rotations: farm:11: there's no crop named \"Beets\"\n",
    }

    expect run_command("list x")
      == CommandResult { exit_code: 2, stderr: "rotations: \"x\": no such file or folder\n" }

    write_file("empty", "")
    expect run_command("list empty")
      == CommandResult { exit_code: 2, stderr: "rotations: empty: there are no crops\n" }
  })
}

test "a season from April to April is refused, and not read as one month" with scenarios {
  farm = """
    family Brassicas: wait 1
    family Legumes: wait 1
    crop Broccoli: Brassicas, Apr-Apr
    crop Peas: Legumes, Mar-Jul
    after Broccoli: Peas
    after Peas: Broccoli
    field North: Broccoli
    """
  expect result_of("plan farm", farm) == CommandResult {
    exit_code: 2,
    stderr: "rotations: farm:3: \"Apr-Apr\" names one month twice, but a season is at most 12 months, and a single month is written alone, like Apr\n",
  }
}

test "a second beginning of the year is bad input" with scenarios {
  expect result_of("list farm", southern_farm + "year begins: Aug\n") == CommandResult {
    exit_code: 2,
    stderr: "rotations: farm:11: there's already a line that says when the year begins\n",
  }
}

test "list, plan and draw refuse a bad need, and ignore a good one" with scenarios {
  with_farm(small_farm + "field North: Peas\n", () => {
    write_file("good", small_farm + "field North: Peas\nneed Kale: 7\nneed Roots: 0-0")
    write_file("bad", small_farm + "need Kale: 1\nneed kale: 1-2")
    for command in ["list", "plan", "draw"] {
      expect run_command("{command} good") == run_command("{command} farm")
      expect run_command("{command} bad") == CommandResult {
        exit_code: 2,
        stderr: "rotations: bad:12: there's already a need for \"kale\"\n",
      }
    }
  })
}

test "every command refuses a bad booking" with scenarios {
  farm = potato_farm + "field North: Carrots, Peas\nbook North: Kale, +1\n"
  for command in ["list farm", "plan farm", "draw farm", "schedule farm"] {
    expect result_of(command, farm + "book north: Cabbage, +1") == CommandResult {
      exit_code: 2,
      stderr: "rotations: farm:17: there's already a booking for \"north\" in +1\n",
    }

    expect result_of(command, farm + "book North: Peas, +11") == CommandResult {
      exit_code: 2,
      stderr: "rotations: farm:17: \"+11\" isn't a year from +1 to +10\n",
    }
  }
}

test "a farm with no fields can't be scheduled" with scenarios {
  expect result_of("schedule farm", small_farm)
    == CommandResult { exit_code: 2, stderr: "rotations: farm: there are no fields\n" }
}
