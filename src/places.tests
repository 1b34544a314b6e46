import ./model
import ./samples { any_order, lettered_farm, spell_rotations, spelling }
import ./wheels as joining

// Returns the wheel, and the crops of the path, of a field with this history.
fn placed(families: Str, words: Str, history: Text) -> (Size, Text)? {
  farm = lettered_farm(families, any_order("ABCDE") + model.field_lines([history]))
  joined = joining.join(spell_rotations(farm, words))
  place = try find(joined, farm.fields[0])
  (place.wheel, spelling(place.path.map(at => joined[place.wheel].network.years[at].crop)))
}

test "a crop that's drawn twice is told apart by the field's past" {
  expect placed("AB:2 C:0 D:0 E:0", "ACD CBE", "AC") == (0, "C")
  expect placed("AB:2 C:0 D:0 E:0", "ACD CBE", "EC") == (1, "C")
  expect placed("AB:2 C:0 D:0 E:0", "ACD CBE", "AEEC") == (1, "C")  // The latest years count.
}

test "if the past matches neither drawing of a crop, the one that needs no hold is used" {
  families = "AB:2 C:0 D:2 E:0"
  expect placed(families, "ACD ACE CBE", "C") == (0, "C")
  expect placed(families, "ACD ACE CBE", "DC") == (1, "C")
}

test "a field that came another way keeps to one loop until its past has worn off" {
  families = "A:0 B:0 C:2 D:2 E:0"
  expect placed(families, "ABC ABD", "A") == (0, "A")
  expect placed(families, "ABC ABD", "CB") == (0, "BD")
  expect placed("A:0 B:0 C:3 D:0 E:0", "ABCE ABDE", "CA") == (0, "ABD")
}

test "a field has no place if its crop isn't drawn, or every loop is too soon for it" {
  expect placed("A:0 B:0 C:2 D:0 E:0", "ABC", each("D", "CB")) is none
}

test "a very long wait doesn't matter if its family is on no loop" {
  expect placed("A:0 B:0 C:0 D:0 E:1000000000000", "ABC", "EA") == (0, "A")
}

test "a field has a place if a loop suits it, and is safe from there" (seed: u32) {
  made_up = model.made_up(seed)
  words = made_up.some_rotations(seed, 4)
  histories = made_up.histories(seed)
  farm = made_up.farm(model.field_lines(histories))
  joined = joining.join(spell_rotations(farm, words.join(" ")))

  for index, history in histories {
    found = find(joined, farm.fields[index])
    expect (found is not none) == words.any(word => made_up.can_continue(history, word))
    place = found else continue
    wheel = joined[place.wheel]
    years = wheel.network.years
    held = spelling(place.path[1..].map(at => years[at].crop))
    expect history.ends_with(years[place.year()].crop.name) and made_up.can_grow(history, held)
    expect made_up.can_take_any_route(years, history + held, place.path[held.size])
    for step in 1..place.path.size {
      expect wheel.loops_between(place.path[step - 1], place.path[step]).has(place.loop_number)
    }
  }
}

// README.md asks for one year more than the longest wait. This shows that it's needed, and enough.
test "the crop of as many years ago as its wait can hold a field, and an older one can't" {
  leeks = "family Alliums: wait 4\ncrop L: Alliums, May-Feb\ncrop G: Alliums, Oct-Jul\n"
  fields = model.field_lines(["LAAAA", "LAAAAA"])
  farm = lettered_farm("A:0", leeks + any_order("AG") + fields)
  years = joining.join(spell_rotations(farm, "AAAAG"))[0].network.years
  expect years[4].crop.name == "G"
  expect farm.fields.map(field => is_safe_path(years, field, [3, 4])) == [false, true]
}
