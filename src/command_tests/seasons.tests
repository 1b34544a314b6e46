// How seasons, and the month in which the year begins, limit the pairs and lengthen the waits.
import server/scenarios { CommandResult }
import ../main { allium_farm, result_of, short_rotations, small_farm, southern_farm }

test "a season of one month is written alone, and shown so" with scenarios {
  farm = """
    family Brassicas: wait 1
    family Alliums: wait 1
    family Legumes: wait 1
    crop Radish: Brassicas, Apr
    crop Leeks: Alliums, Jun-May
    crop Beans: Legumes, May-Sep
    after Radish: Leeks, Beans
    after Leeks: Radish, Beans
    after Beans: Radish
    """
  expect result_of("list farm --years 3", farm) == CommandResult {
    stdout: "Radish > Beans\nRadish > Leeks > Beans\n",
    stderr: """
      rotations: Radish (Apr) can't follow Leeks (Jun-May), as their seasons overlap
      rotations: 2 rotations of up to 3 years

      """,
  }
}

test "a pair whose seasons overlap is left out, with a note" with scenarios {
  farm = small_farm + "crop Garlic: Roots, Oct-Jul\nafter Kale: Garlic\nafter Garlic: Peas"
  result = result_of("list farm -y 3", farm)
  expect result.stdout == short_rotations
  expect result.stderr.lines()[0]
    == "rotations: Garlic (Oct-Jul) can't follow Kale (Jun-Dec), as their seasons overlap"
}

test "a rotation isn't listed if its months bring a family back too soon" with scenarios {
  farm = """
    family Alliums: wait 1
    family Legumes: wait 1
    family Roots: wait 1
    crop Leeks: Alliums, Jun-Mar
    crop Peas: Legumes, Apr-Jul
    crop Garlic: Alliums, Oct-Jul
    crop Carrots: Roots, Apr-Sep
    after Leeks: Peas
    after Peas: Garlic, Carrots
    after Garlic: Carrots
    after Carrots: Leeks, Garlic
    """
  expect result_of("list farm --years 5", farm) == CommandResult {
    stdout: """
      Garlic > Carrots
      Leeks > Peas > Carrots
      Leeks > Peas > Carrots > Garlic > Carrots

      """,
    stderr: "rotations: 3 rotations of up to 5 years\n",
  }
}

test "a family may be sown in the month in which its wait ends, but not before" with scenarios {
  farm = """
    family Alliums: wait 1
    family Legumes: wait 1
    family Roots: wait 1
    crop Onions: Alliums, Mar-Aug
    crop Shallots: Alliums, Feb-Jul
    crop Leeks: Alliums, Jun-Mar
    crop Peas: Legumes, Apr-Jul
    crop Carrots: Roots, Apr-Sep
    after Onions, Shallots: Carrots
    after Carrots: Leeks
    after Leeks: Peas
    after Peas: Onions, Shallots
    """
  expect result_of("list farm --years 4", farm) == CommandResult {
    stdout: "Onions > Carrots > Leeks > Peas\n",
    stderr: "rotations: 1 rotation of up to 4 years\n",
  }
}

test "a field's past keeps a family away by the months too" with scenarios {
  expect result_of("plan farm --years 3", allium_farm) == CommandResult {
    stdout: """
      Loops
        A  3 years  Peas > Garlic > Carrots
        B  3 years  Peas > Cabbage > Carrots
      Junctions
        after Peas  Garlic (A) or Cabbage (B)
      Fields
        North  now Peas  next Cabbage, keeping to loop B for 1 year
        South  now Peas  next Garlic (A) or Cabbage (B)

      """,
  }
}

test "loops aren't joined if a switch would be some months too soon" with scenarios {
  farm = """
    family Alliums: wait 1
    family Legumes: wait 1
    family Roots: wait 1
    family Brassicas: wait 1
    crop Peas: Legumes, Apr-Jul
    crop Garlic: Alliums, Oct-Jul
    crop Carrots: Roots, Apr-Sep
    crop Cabbage: Brassicas, Apr-Oct
    crop Leeks: Alliums, Jun-Mar
    after Peas: Garlic, Cabbage
    after Garlic: Carrots
    after Cabbage: Leeks
    after Carrots, Leeks: Peas
    """
  expect result_of("plan farm --years 3", farm) == CommandResult {
    stdout: """
      Loops
        A  3 years  Peas > Garlic > Carrots
        B  3 years  Peas > Cabbage > Leeks

      """,
  }
}

test "a year that begins in July holds a southern summer" with scenarios {
  expect result_of("list farm --years 100", southern_farm) == CommandResult {
    stdout: "Tomatoes > Pumpkin > Beans\n",
    stderr: "rotations: 1 rotation of up to 100 years\n",
  }
}

test "waits go by the farm's year" with scenarios {
  farm = """
    family Alliums: wait 1
    family Legumes: wait 1
    family Roots: wait 1
    crop Leeks: Alliums, Dec-Sep
    crop Peas: Legumes, Oct-Jan
    crop Garlic: Alliums, Apr-Jan
    crop Carrots: Roots, Oct-Mar
    after Leeks: Peas
    after Peas: Garlic, Carrots
    after Garlic: Carrots
    after Carrots: Leeks, Garlic
    Year begins: july
    """
  expect result_of("list farm --years 5", farm) == CommandResult {
    stdout: """
      Garlic > Carrots
      Leeks > Peas > Carrots
      Leeks > Peas > Carrots > Garlic > Carrots

      """,
    stderr: "rotations: 3 rotations of up to 5 years\n",
  }
}

test "a note gives a season's real months" with scenarios {
  leeks = "crop Leeks: Legumes, Dec-Nov\nafter Leeks: Tomatoes"
  expect result_of("list farm", southern_farm + leeks).stderr.lines()[0]
    == "rotations: Tomatoes (Oct-Mar) can't follow Leeks (Dec-Nov), as their seasons overlap"
}
