// What `list`, `plan` and `draw` make.
import server/scenarios { CommandResult, read_file, run_command }
import ../main { result_of, short_rotations, small_farm, with_farm }

test "list prints the rotations up to a length, and counts them" with scenarios {
  expect result_of("list farm --years 5", small_farm) == CommandResult {
    stdout: short_rotations,
    stderr: "rotations: 2 rotations of up to 5 years\n",
  }

  expect result_of("list farm", small_farm).stdout
    == short_rotations + "Peas > Kale > Carrots > Peas > Cabbage > Carrots\n"
  expect result_of("list farm -y 2", small_farm)
    == CommandResult { stderr: "rotations: 0 rotations of up to 2 years\n" }
}

test "plan gives the loops, their junctions and each field's next crop" with scenarios {
  fields = """
    field North: Cabbage, Carrots, Peas
    field South: Carrots, Kale, Peas
    field West: Carrots, Peas, Kale
    """
  expect result_of("plan farm -y 3", small_farm + fields) == CommandResult {
    exit_code: 1,
    stdout: """
      Loops
        A  3 years  Peas > Kale > Carrots
        B  3 years  Peas > Cabbage > Carrots
      Junctions
        after Peas  Kale (A) or Cabbage (B)
      Fields
        North  now Peas  next Kale (A) or Cabbage (B)
        South  now Peas  on no loop
        West   now Kale  next Carrots (A)

      """,
    stderr: "rotations: no rotation of up to 3 years suits South, which has Peas after Carrots, Kale\n",
  }
}

test "a field that isn't free to switch is told which loop to keep to" with scenarios {
  leeks =
    "family Alliums: wait 2\ncrop Leeks: Alliums, May-Dec\nafter Peas: Leeks\nafter Leeks: Carrots"
  farm = small_farm + "{leeks}\nfield South: Carrots, Kale, Peas"
  result = result_of("plan farm -y 3", farm)
  expect result.exit_code == 0 and result.stderr == ""
  expect result.stdout.lines().last()
    == "  South  now Peas  next Leeks, keeping to loop C for 1 year"
}

test "a wanted crop that no rotation has is named, and the rest is planned" with scenarios {
  farm = small_farm + "crop Beets: Roots, Apr-Sep\nwant: Beets, Kale"
  expect result_of("plan farm", farm) == CommandResult {
    exit_code: 1,
    stdout: "Loops\n  A  3 years  Peas > Kale > Carrots\n",
    stderr: "rotations: no rotation of up to 8 years has Beets\n",
  }
}

test "draw prints an SVG or saves it, even if the plan has a gap" with scenarios {
  with_farm(small_farm + "crop Beets: Roots, Apr-Sep", () => {
    printed = run_command("draw farm")
    expect printed.stdout.starts_with("<svg ") and printed.stdout.ends_with("</svg>\n")
    expect run_command("draw farm -o loops.svg") == CommandResult {
      exit_code: 1,
      stderr: "rotations: no rotation of up to 8 years has Beets\n",
    }

    expect read_file("loops.svg") == printed.stdout
  })
}
