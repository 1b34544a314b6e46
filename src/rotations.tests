import ./samples { any_order, lettered_farm, spell, spelling }

fn is_accepted(farm: Farm, letters: Str) -> Bool {
  Rotation.of(farm, spell(farm, letters)) is not none
}

test "a family stays away for its whole wait, across the join too" {
  farm = lettered_farm("AB:2 C:0 D:0", any_order("ABCD"))
  expect is_accepted(farm, each("ACD", "ACDBCD", "C"))
  expect not is_accepted(farm, each("", "A", "AC", "ACBCD", "ACDBC", "ACDCB"))
}

test "the first crop has to be allowed after the last" {
  expect not is_accepted(lettered_farm("A:0 B:0", "after A: B"), "AB")
  expect is_accepted(lettered_farm("A:0 B:0", "after A: B\nafter B: A"), "AB")
}

test "a rotation has one spelling, and a repeat has none" {
  farm = lettered_farm("A:0 B:0 C:0", any_order("ABC"))
  expect is_accepted(farm, each("ABAC", "ACB", "AAB"))
  expect not is_accepted(farm, each("ACAB", "BACA", "ABA", "ABAB", "AA"))

  found = Rotation.from_any_start(farm, spell(farm, each("ABAC", "BACA", "ACAB", "CABA")))
  expect found.map(rotation => spelling(rotation.crops)) == "ABAC"
  expect Rotation.from_any_start(farm, spell(farm, "BABA")) is none
}
