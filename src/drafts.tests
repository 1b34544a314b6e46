import random
import ./best_rotation { Wishes }
import ./farms { Farm }
import ./listing
import ./samples { lettered_farm }

const family_letters: List<Text> = ["ABCDEFG", "HIJKLMN", "OPQRSTU", "VWXYZ12", "3456789"]

// Makes up five families whose waits only just fit into a rotation, or just fail to. The seed
// decides everything but how many crops each family has. The farm has one field.
fn tight_farm(seed: u32, crops_each: Int) -> Farm {
  var rng = random.new(seed), families = "", lines = ""
  names = family_letters.map(letters => letters[..crops_each])
  for index, name in names {
    families.add("{name}:{2 + index / 2 + rng.below(3)} ")
    for later in names {
      if rng.below(10) > 0 { lines.add("after {name} family: {later} family\n") }
    }
  }

  history = List.filled_by(1 + rng.below(3), _ => names[rng.below(names.size)][..1])
  lettered_farm(families, "{lines}field North: {history.join(", ")}")
}

fn suits_field(farm: Farm, max_years: Int) -> Bool {
  wishes = Wishes { missing_crops: [], welcome_crops: [], drawn_steps: [] }
  best_rotation.find(farm, farm.fields[0], wishes, max_years, effort: 0) is not none
}

type Found { length: Int }

fn shortest_listed(farm: Farm, max_years: Int) -> Int? {
  listing.each_rotation(farm, max_years, rotation => fail Found {
    length: rotation.crops.size,
  }) catch found {
    return found.length
  }

  none
}

// A search that tried each crop of each family in a dead end would never finish this test.
test "more crops in each family don't change the answer, or hold it up" (seed: u32) {
  (few, many) = (tight_farm(seed, 1), tight_farm(seed, 7))
  expect suits_field(many, 18) == suits_field(few, 18)
  expect shortest_listed(many, 18) == shortest_listed(few, 18)
}
