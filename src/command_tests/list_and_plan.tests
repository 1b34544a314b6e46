// What `list`, `plan` and `draw` make.
import server/scenarios { CommandResult, read_file, run_command }
import ../drawings { Drawing }
import ../main { result_of, short_rotations, small_farm, with_farm }

test "list prints the rotations up to a length, and counts them" with scenarios {
  expect result_of("list farm --years 5", small_farm) == CommandResult {
    stdout: short_rotations,
    stderr: "rotations: 2 rotations of up to 5 years\n",
  }

  expect result_of("list farm", small_farm).stdout
    == short_rotations + "Peas > Kale > Carrots > Peas > Cabbage > Carrots\n"
  expect result_of("list farm -y 2", small_farm)
    == CommandResult { stderr: "rotations: 0 rotations of up to 2 years\n" }
}

test "plan gives the loops, their junctions and each field's next crop" with scenarios {
  fields = """
    field North: Cabbage, Carrots, Peas
    field South: Carrots, Kale, Peas
    field West: Carrots, Peas, Kale
    """
  expect result_of("plan farm -y 3", small_farm + fields) == CommandResult {
    exit_code: 1,
    stdout: """
      Loops
        A  3 years  Peas > Kale > Carrots
        B  3 years  Peas > Cabbage > Carrots
      Junctions
        after Peas  Kale (A) or Cabbage (B)
      Fields
        North  now Peas  next Kale (A) or Cabbage (B)
        South  now Peas  on no loop
        West   now Kale  next Carrots (A)

      """,
    stderr: "rotations: no rotation of up to 3 years suits South, which has Peas after Carrots, Kale\n",
  }
}

test "a field that isn't free to switch is told which loop to keep to" with scenarios {
  leeks =
    "family Alliums: wait 2\ncrop Leeks: Alliums, May-Dec\nafter Peas: Leeks\nafter Leeks: Carrots"
  farm = small_farm + "{leeks}\nfield South: Carrots, Kale, Peas"
  result = result_of("plan farm -y 3", farm)
  expect result.exit_code == 0 and result.stderr == ""
  expect result.stdout.lines().last()
    == "  South  now Peas  next Leeks, keeping to loop C for 1 year"
}

test "plan says which year it means, if a loop has a crop twice" with scenarios {
  farm = """
    family Grasses: wait 0
    family Brassicas: wait 2
    family Nightshades: wait 2
    family Roots: wait 2
    crop Grass: Grasses, Mar-Nov
    crop Kale: Brassicas, Jun-Dec
    crop Cabbage: Brassicas, Apr-Oct
    crop Potatoes: Nightshades, Apr-Sep
    crop Carrots: Roots, Apr-Oct
    after Grass: Kale, Cabbage, Potatoes
    after Kale: Carrots
    after Cabbage, Potatoes, Carrots: Grass
    field North: Grass, Cabbage, Grass
    field South: Grass, Potatoes, Grass
    """
  expect result_of("plan farm --years 4", farm) == CommandResult {
    stdout: """
      Loops
        A  3 years  Grass > Kale > Carrots
        B  4 years  Grass > Cabbage > Grass > Potatoes
      Junctions
        after Grass (on A, year 1 of B)  Kale (A) or Cabbage (B)
      Fields
        North  now Grass (year 3 of B)        next Potatoes (B)
        South  now Grass (on A, year 1 of B)  next Kale (A) or Cabbage (B)

      """,
  }
}

test "a wanted crop that no rotation has is named, and the rest is planned" with scenarios {
  farm = small_farm + "crop Beets: Roots, Apr-Sep\nwant: Beets, Kale"
  expect result_of("plan farm", farm) == CommandResult {
    exit_code: 1,
    stdout: "Loops\n  A  3 years  Peas > Kale > Carrots\n",
    stderr: "rotations: no rotation of up to 8 years has Beets\n",
  }
}

test "draw prints an SVG or saves it, even if the plan has a gap" with scenarios {
  with_farm(small_farm + "crop Beets: Roots, Apr-Sep", () => {
    printed = run_command("draw farm")
    expect printed.stdout.starts_with("<svg ") and printed.stdout.ends_with("</svg>\n")
    expect run_command("draw farm -o loops.svg") == CommandResult {
      exit_code: 1,
      stderr: "rotations: no rotation of up to 8 years has Beets\n",
    }

    expect read_file("loops.svg") == printed.stdout
  })
}

// West has squash, which nothing may follow.
const squash_farm = """
  family Legumes: wait 1
  family Brassicas: wait 2
  family Roots: wait 2
  family Alliums: wait 2
  family Cucurbits: wait 2
  crop Peas: Legumes, Mar-Jul
  crop Kale: Brassicas, Jun-Dec
  crop Leeks: Alliums, May-Dec
  crop Carrots: Roots, Apr-Oct
  crop Squash: Cucurbits, May-Oct
  after Peas: Kale, Leeks, Squash
  after Kale, Leeks: Carrots
  after Carrots: Peas
  want: Kale
  field North: Kale, Carrots, Peas
  field South: Carrots, Peas, Leeks
  field West: Carrots, Peas, Squash
  """

const west_is_stuck =
  "rotations: no rotation of up to 3 years suits West, which has Squash after Carrots, Peas\n"

test "a field gets a loop of its own if it needs one, and is named if there's none" with scenarios {
  expect result_of("plan farm --years 3", squash_farm) == CommandResult {
    exit_code: 1,
    stdout: """
      Loops
        A  3 years  Peas > Kale > Carrots
        B  3 years  Peas > Leeks > Carrots
      Junctions
        after Peas  Kale (A) or Leeks (B)
      Fields
        North  now Peas    next Kale (A) or Leeks (B)
        South  now Leeks   next Carrots (B)
        West   now Squash  on no loop

      """,
    stderr: west_is_stuck,
  }
}

test "draw gives no marker to a field that's on no loop" with scenarios {
  with_farm(squash_farm, () => {
    expect run_command("draw farm --years 3 -o loops.svg")
      == CommandResult { exit_code: 1, stderr: west_is_stuck }

    saved = read_file("loops.svg") else panic("nothing was saved")
    [wheel] = Drawing(saved).wheels else panic("the loops aren't joined")
    expect wheel.cards.size == 4 and wheel.arrows.size == 6
    expect wheel.cards.flat_map(card => card.markers.map(marker => marker.label.text))
      == ["North", "South"]
  })
}
