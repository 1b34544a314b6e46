// The options, and where the output goes.
import server/scenarios { CommandResult, read_file, run_command, start_command }
import ../main { result_of, short_rotations, small_farm, with_farm }

test "--years is from 1 to 100" with scenarios {
  expect result_of("plan farm --years 1", small_farm).exit_code == 1
  for command in ["list", "plan", "draw"] {
    for years in ["0", "101", "100000", "99999999999999999999"] {
      expect result_of("{command} farm --years {years}", small_farm) == CommandResult {
        exit_code: 2,
        stderr: "rotations: --years must be 1 to 100 (see --help)\n",
      }
    }
  }
}

test "--ahead is from 1 to 10, and only for schedule" with scenarios {
  farm = small_farm + "field North: Peas"
  expect result_of("schedule farm --ahead 10", farm).stdout.lines()[1].ends_with("  +10")
  for years in ["0", "-1", "11", "2.5", "99999999999999999999"] {
    expect result_of("schedule farm --ahead {years}", farm)
      == CommandResult { exit_code: 2, stderr: "rotations: --ahead must be 1 to 10 (see --help)\n" }
  }

  expect result_of("plan farm --ahead 3", farm).exit_code == 2
}

test "--out saves the result, but never over the farm file" with scenarios {
  with_farm(small_farm, () => {
    expect run_command("list farm -y 3 -o saved").stdout == ""
    expect read_file("saved") == short_rotations
    for command in ["list", "plan", "draw"] {
      expect run_command("{command} farm -o ./farm") == CommandResult {
        exit_code: 2,
        stderr: "rotations: --out would overwrite the farm file\n",
      }

      expect read_file("farm") == small_farm
      expect run_command("{command} farm -o nowhere/saved") == CommandResult {
        exit_code: 3,
        stderr: "rotations: \"nowhere/saved\": no such file or folder\n",
      }
    }
  })
}

test "schedule goes 5 years ahead, and takes --years and --out as plan does" with scenarios {
  with_farm(small_farm + "want: Kale\nneed Peas: 0-1\nfield North: Peas", () => {
    printed = run_command("schedule farm")
    expect printed.exit_code == 0
    expect printed.stdout.lines()[0..2].map(line => line.words().list().join(" "))
      == ["Schedule", "Field Now +1 +2 +3 +4 +5"]
    expect run_command("schedule farm -o saved") == CommandResult { ..printed, stdout: "" }
    expect read_file("saved") == printed.stdout
    expect run_command("schedule farm -o ./farm").exit_code == 2
    expect run_command("schedule farm -o nowhere/saved").exit_code == 3

    without_loops = run_command("schedule farm --years 2 --ahead 1")
    expect without_loops.exit_code == 1
    expect without_loops.stdout == "Schedule\n  Field  Now   +1\n  North  Peas  -\n"
  })
}

test "a reader that goes away ends the tool with 141" with scenarios {
  with_farm(small_farm, () => {
    process = start_command("list farm")
    process.close_output()
    expect process.wait_for_exit(1m) == 141
  })
}
