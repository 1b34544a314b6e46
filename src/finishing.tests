import random
import ./best_rotation { Wishes }
import ./crops { Crop }
import ./farms { Farm, Field }
import ./listing
import ./samples { lettered_farm }
import ./successions { Successions }

const family_letters: List<Text> = ["ABCDEFG", "HIJKLMN", "OPQRSTU", "VWXYZ12", "3456789"]

// Makes up five families whose waits only just fit into a rotation, or just fail to. The seed
// decides everything but how many crops each family has. The farm has one field.
fn tight_farm(seed: u32, crops_each: Int) -> Farm {
  var rng = random.new(seed), families = "", lines = ""
  names = family_letters.map(letters => letters[..crops_each])
  for index, name in names {
    families.add("{name}:{2 + index / 2 + rng.below(3)} ")
    for later in names {
      if rng.below(10) > 0 { lines.add("after {name} family: {later} family\n") }
    }
  }

  history = List.filled_by(1 + rng.below(3), _ => names[rng.below(names.size)][..1])
  lettered_farm(families, "{lines}field North: {history.join(", ")}")
}

fn suits_field(farm: Farm, max_years: Int) -> Bool {
  wishes = Wishes { missing_crops: [], welcome_crops: [], drawn_steps: [] }
  best_rotation.find(farm, farm.fields[0], wishes, max_years, effort: 0) is not none
}

type Listed { length: Int }

fn shortest_listed(farm: Farm, max_years: Int) -> Int? {
  listing.each_rotation(farm, max_years, rotation => fail Listed {
    length: rotation.crops.size,
  }) catch found {
    return found.length
  }

  none
}

// A search that tried each crop of each family in a dead end would never finish this test.
test "more crops in each family don't change the answer, or hold it up" (seed: u32) {
  (few, many) = (tight_farm(seed, 1), tight_farm(seed, 7))
  expect suits_field(many, 18) == suits_field(few, 18)
  expect shortest_listed(many, 18) == shortest_listed(few, 18)
}

const winter_seasons = ["Jun-Mar", "Oct-Jul", "Dec-Oct", "Feb-Jan", "Apr-Sep"]

// Makes up four families with three kinds of crop each, whose seasons often make a wait longer. The
// seed decides everything but how many crops there are of each kind. The farm has one field.
fn wintry_farm(seed: u32, crops_each: Int) -> Farm {
  var rng = random.new(seed), lines = "", kinds = List<Text>()
  for family in 0..4 {
    lines.add("family f{family}: wait {2 + rng.below(2)}\n")
    for _ in 0..3 {
      season = winter_seasons[rng.below(winter_seasons.size)]
      names = List.filled_by(crops_each, index => "{kinds.size}.{index}")
      for name in names { lines.add("crop {name}: f{family}, {season}\n") }
      kinds.push(names.join(", "))
    }
  }

  for earlier in kinds {
    for later in kinds {
      if rng.below(3) == 0 { lines.add("after {earlier}: {later}\n") }
    }
  }

  lettered_farm("", "{lines}field North: {rng.below(kinds.size)}.0")
}

test "a dead end that's only in the months isn't tried with each crop either" (seed: u32) {
  (few, many) = (wintry_farm(seed, 1), wintry_farm(seed, 6))
  expect suits_field(many, 12) == suits_field(few, 12)
  expect shortest_listed(many, 12) == shortest_listed(few, 12)
}

// Tries every crop in each year that's left, and only uses the rules that are proved.
fn can_go_round(farm: Farm, grown: [Crop], length: Int) -> Bool {
  last = grown[grown.size - 1]
  for year, crop in grown[..grown.size - 1] {
    years_apart = grown.size - 1 - year
    if crop.keeps_out(last, years_apart) or last.keeps_out(crop, length - years_apart) {
      return false
    }
  }

  if last.keeps_out(last, length) { return false }
  if grown.size == length { return farm.may_follow(last, grown[0]) }
  farm.crops.any(crop => farm.may_follow(last, crop) and can_go_round(farm, grown + [crop], length))
}

// If a draft were wrongly thought open, the search would go on to try all its crops.
test "a draft can be finished just if some crops fill it" (seed: u32) {
  farm = wintry_farm(seed, 1)
  successions = Successions.new(farm)
  var failures = FailureCounts()
  for length in 1..=12 {
    for crop in farm.crops {
      started = Draft.new(farm, successions, length).with_crop(0, crop)
      expect (started is some(draft) and is_possible(draft, edit failures))
        == can_go_round(farm, [crop], length)
    }
  }
}

// After a stretch with billions of choices, there are two ways back to the start. One has Garlic
// too soon after Leeks, and the other has Beans too soon after Vetch. No one year shows that.
test "two ways that each break a different wait by its months are seen to be a dead end" {
  var lines = """
    family Alliums: wait 1
    family Legumes: wait 1
    crop Leeks: Alliums, Jun-Mar
    crop Peas: Legumes, Apr-Jul
    crop Garlic: Alliums, Oct-Jul
    crop Lentils: Legumes, Apr-Jul
    crop Onions: Alliums, Apr-Aug
    crop Vetch: Legumes, Jun-Mar
    crop Chives: Alliums, Apr-Aug
    crop Beans: Legumes, Oct-Jul
    after Leeks: Peas
    after Peas: Garlic
    after Garlic: Lentils
    after Onions: Vetch
    after Vetch: Chives
    after Chives: Beans
    after Lentils, Beans: A
    after A: stage 0
    after stage 11: Leeks, Onions

    """
  for stage in 0..12 {
    lines.add("family stage {stage}: wait 1\n")
    for index in 0..8 { lines.add("crop {stage}.{index}: stage {stage}, May-Sep\n") }
    if stage > 0 { lines.add("after stage {stage - 1}: stage {stage}\n") }
  }

  expect shortest_listed(lettered_farm("A:1", lines), 17) is none
  expect shortest_listed(lettered_farm("A:1", lines + "after Chives: Lentils"), 17) == 17
}

// Makes up a farm where the only way to X is through a few years of their own on each side of it.
// Each of those years has one or two kinds of crop, with many crops of each kind. The rest of the
// farm is free, and has a crop whose wait makes its rotations long. Also returns, for X's year and
// those round it, the name of one crop of each kind.
fn farm_with_a_passage(seed: u32) -> (Farm, List<List<Text>>) {
  var rng = random.new(seed), lines = "", passage = List<List<Text>>()
  for family in 0..3 { lines.add("family f{family}: wait {1 + rng.below(4)}\n") }

  free = "A, B, C, D, E, L"
  var leaders = "E"
  years_before = 1 + rng.below(3)
  for year in 0..=years_before + 1 + rng.below(3) {
    var kinds = List<Text>(), names = List<Text>()
    if year == years_before {
      kinds.push("X")
      names.push("X")
    } else {
      for kind in 0..=rng.below(2) {
        traits = "f{rng.below(3)}, {winter_seasons[rng.below(winter_seasons.size)]}"
        of_kind = List.filled_by(6 + rng.below(4), index => "{year}.{kind}.{index}")
        for name in of_kind { lines.add("crop {name}: {traits}\n") }
        kinds.push(of_kind[0])
        names.append(of_kind)
      }
    }

    lines.add("after {leaders}: {names.join(", ")}\n")
    leaders = names.join(", ")
    passage.push(kinds)
  }

  lines.add("after {leaders}, {free}: {free}\n")
  (lettered_farm("A:1 B:1 C:2 D:2 E:1 L:23 X:1", lines), passage)
}

fn named(farm: Farm, name: Str) -> Crop {
  farm.crops.first_where(crop => crop.name == name) else panic("no such crop")
}

// Tries each of these crops in each year, and only uses the rules that are proved.
fn can_get_through(farm: Farm, grown: [Crop], years: [List<Text>]) -> Bool {
  years.is_empty() or years[0].any(name => {
    next = named(farm, name)
    for year, crop in grown {
      if crop.keeps_out(next, grown.size - year) { return false }
    }

    farm.may_follow(grown[grown.size - 1], next)
      and can_get_through(farm, grown + [next], years[1..])
  })
}

// A search that filled the free years in every way before it gave up would never finish this test.
test "a crop that the years round it rule out holds up no search, however long" (seed: u32) {
  (farm, passage) = farm_with_a_passage(seed)
  wishes = Wishes { missing_crops: [named(farm, "X").id], welcome_crops: [], drawn_steps: [] }
  is_found = ["X", "L"].map(name => {
    field = Field { name, past: [], present: named(farm, name) }
    best_rotation.find(farm, field, wishes, 30, effort: 0) is not none
  })

  expect is_found == [can_get_through(farm, [named(farm, "E")], passage), true]
}
