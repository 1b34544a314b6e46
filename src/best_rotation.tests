import ./model
import ./samples { any_order, lettered_farm, spell, spelling }

fn ids(farm: Farm, letters: Str) -> List<Size> { spell(farm, letters).map(crop => crop.id) }

// `history` ends with the crop that the rotation has to hold.
fn best(farm: Farm, history: Str, wishes: Wishes, max_years: Int) -> Text? {
  var past = spell(farm, history)
  present = past.pop() else panic("no history")
  find(farm, Field { name: "", past, present }, wishes, max_years)
    .map(found => spelling(found.crops))
}

fn wishes_for(farm: Farm, letters: Str) -> Wishes {
  Wishes { missing_crops: ids(farm, letters), welcome_crops: ids(farm, letters), drawn_steps: [] }
}

test "prefers more missing crops, then fewer unwelcome ones, then fewer years" {
  farm = lettered_farm("A:1 B:1 C:1 D:1", "after A: B, D\nafter B: C, A\nafter C, D: A")
  expect best(farm, "A", wishes_for(farm, "ABCD"), 8) == "ABCAD"
  expect best(farm, "A", wishes_for(farm, "ABCD"), 4) == "ABC"
  expect best(farm, "A", Wishes { ..wishes_for(farm, "A"), welcome_crops: ids(farm, "ABC") }, 8)
    == "AB"
  expect best(farm, "A", Wishes { ..wishes_for(farm, "A"), welcome_crops: ids(farm, "AD") }, 8)
    == "AD"
}

test "prefers a rotation that runs along a loop that's already drawn" {
  farm = lettered_farm("A:1 B:1 C:1 D:1", any_order("ABCD"))
  wishes = Wishes { missing_crops: [3], welcome_crops: [0, 1, 2, 3], drawn_steps: [(2, 1)] }
  expect best(farm, "D", wishes, 8) == "BDC"
}

test "a field's past rules out the rotations that would bring a family back too soon" {
  farm = lettered_farm("A:0 B:2 C:0", "after A: B, C\nafter B: C\nafter C: A")
  expect best(farm, "A", wishes_for(farm, "ABC"), 3) == "ABC"
  expect best(farm, "BA", wishes_for(farm, "ABC"), 3) == "AC"
}

test "a dead end just before the crop is seen without trying all the years before it" {
  // X needs Y before it, and Y needs Z, which is too close to X.
  others = "ABCDEFGHIJKLMNOP"
  families = others.char_list().map(letter => "{letter}:1").join(" ")
  farm = lettered_farm(
    "{families} XZ:2 Y:0",
    any_order(others) + "after X: A\nafter A: Z\nafter Z: Y\nafter Y: X",
  )
  expect best(farm, "X", wishes_for(farm, "X"), 20) is none
}

test "on a large farm, the search doesn't spend its effort on repeating a crop" {
  letters = "ABCDEFGHIJKLMNOPQRSTUVWXYZ"
  families = letters.char_list().map(letter => "{letter}:3").join(" ")
  farm = lettered_farm(families, any_order(letters))
  found = best(farm, "A", wishes_for(farm, letters), 10)
  expect found.map(word => Set.of(word.bytes).size) == 10
}

test "on a small farm, no rotation has more of the missing crops" (seed: u32) {
  made_up = model.made_up(seed)
  farm = made_up.farm()
  crop_counts =
    made_up.rotations(4).filter(word => word.has('B')).map(word => Set.of(word.bytes).size)
  found = best(farm, "B", wishes_for(farm, made_up.letters), 4)
  expect found.map(word => Set.of(word.bytes).size) == crop_counts.max()
}

// A grower is told that nothing suits a crop or a field when this search finds nothing.
test "with no effort to spare, a rotation is still found if there is one" (seed: u32) {
  made_up = model.made_up(seed)
  histories = made_up.histories(seed)
  farm = made_up.farm(model.field_lines(histories))
  for index, history in histories {
    suitable = made_up.rotations(4).filter(word => made_up.can_continue(history, word))
    found = find(farm, farm.fields[index], wishes_for(farm, made_up.letters), 4, effort: 0)
    expect (found is none) == suitable.is_empty()
    if found is some(rotation) { expect suitable.has(spelling(rotation.crops)) }
  }
}
