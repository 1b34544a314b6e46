import ./model
import ./samples { any_order, lettered_farm, spelling }

fn chosen_words(farm: Farm, max_years: Int) -> List<Text> {
  choose(farm, max_years).map(rotation => spelling(rotation.crops))
}

test "one rotation is enough if it can hold every wanted crop" {
  farm = lettered_farm("AB:2 C:2 D:2", any_order("ABCD"))
  expect chosen_words(farm, 6) == ["ACDBCD"]
  expect chosen_words(farm, 5) == ["ACD", "BCD"]
}

test "a rotation that later ones make needless is dropped" {
  steps = "after A: B\nafter B: C, E\nafter C: D\nafter D: A, F\nafter E: A\nafter F: C"
  expect chosen_words(lettered_farm("A:1 B:1 C:1 D:1 E:1 F:1", steps), 4) == ["ABE", "CDF"]
}

test "an unwanted crop that's on a loop already is preferred to a new one" {
  steps = "after A: X\nafter X: Z, B\nafter Z: A, X\nafter B: Y, Z\nafter Y: B\nwant: A, B"
  expect chosen_words(lettered_farm("A:1 B:1 X:1 Y:1 Z:1", steps), 3) == ["AXZ", "BZX"]
}

test "a later loop runs along an earlier one, even if that makes it longer" {
  steps = "after A, B: C\nafter C: B, D\nafter D: A, B"
  expect chosen_words(lettered_farm("A:1 B:1 C:1 D:1", steps), 3) == ["ACD", "BCD"]
}

test "a field only gets a rotation of its own if no other suits it" {
  families = "A:0 B:2 C:0 D:0"
  lines = "after A: B, D\nafter B: C\nafter C, D: A\nwant: B\n"
  expect chosen_words(lettered_farm(families, lines + "field 1: B, C, A"), 3) == ["ABC"]
  expect chosen_words(lettered_farm(families, lines + "field 1: D"), 3) == ["ABC", "AD"]
  expect chosen_words(lettered_farm(families, lines + "field 1: B, A"), 3) == ["ABC", "AD"]
}

test "whatever can be covered is, by rotations that are all needed" (seed: u32) {
  made_up = model.made_up(seed)
  histories = made_up.histories(seed)
  possible = made_up.rotations(4)
  for_crops = chosen_words(made_up.farm(), 4)
  chosen = chosen_words(made_up.farm(model.field_lines(histories)), 4)
  expect chosen.first_items(for_crops.size) == for_crops
  expect chosen.all(word => possible.has(word)) and Set.of(chosen).size == chosen.size

  wanted = made_up.wanted()
  for letter in wanted.bytes {
    expect for_crops.any(word => word.bytes.has(letter))
      == possible.any(word => word.bytes.has(letter))
  }

  for word in for_crops {
    expect wanted.bytes.any(letter => for_crops.filter(other => other.bytes.has(letter)) == [word])
  }

  for word in chosen[for_crops.size..] {
    expect histories.any(
      history => chosen.filter(other => made_up.can_continue(history, other)) == [word]
    )
  }

  for history in histories {
    expect chosen.any(word => made_up.can_continue(history, word))
      == possible.any(word => made_up.can_continue(history, word))
  }
}

// Higher is better: more wanted crops, then fewer years of unwanted ones, then fewer years.
fn merit(word: Str, wanted: Str) -> (Int, Int, Int) {
  wanted_crops = wanted.bytes.count(letter => word.bytes.has(letter))
  unwanted_years = word.bytes.count(letter => not wanted.bytes.has(letter))
  (wanted_crops, -unwanted_years, -word.size)
}

test "if one rotation can hold every wanted crop, the best such is the only loop" (seed: u32) {
  made_up = model.made_up(seed)
  wanted = made_up.wanted()
  best = made_up.rotations(4).map(word => merit(word, wanted)).max() else return
  if best.0 == wanted.size {
    expect chosen_words(made_up.farm(), 4).map(word => merit(word, wanted)) == [best]
  }
}
