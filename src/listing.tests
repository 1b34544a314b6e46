import ./model
import ./samples { any_order, lettered_farm, spelling }

fn listed(farm: Farm, max_years: Int) -> List<Text> {
  var found = List<Text>()
  each_rotation(farm, max_years, rotation => found.push(spelling(rotation.crops)))
  found
}

test "lists short rotations first, and each only once" {
  farm = lettered_farm("A:1 B:1 C:1", any_order("ABC"))
  expect listed(farm, 4) == ["AB", "AC", "BC", "ABC", "ACB", "ABAC", "ABCB", "ACBC"]
}

// These are the well-known counts of Lyndon words over two letters.
test "with no rules, there's a rotation for each necklace that doesn't repeat" {
  found = listed(lettered_farm("A:0 B:0", any_order("AB")), 10)
  counts = List.filled_by(10, index => found.count(word => word.size == index + 1))
  expect counts == [2, 1, 2, 3, 6, 9, 18, 30, 56, 99]
}

test "a farm with no crops, or too few families for its waits, has no rotation" {
  expect listed(lettered_farm("", ""), 5).is_empty()

  families = "ABCD:7 EFGH:7 IJKL:7 MNOP:7 QRST:7 UVWX:7 YZ12:7"
  expect listed(lettered_farm(families, any_order("ABCDEFGHIJKLMNOPQRSTUVWXYZ12")), 12).is_empty()
}

test "the list is exactly the model's" (seed: u32) {
  made_up = model.made_up(seed)
  max_years = if made_up.letters.size <= 4 { 6 } else { 4 }
  expect listed(made_up.farm(), max_years) == made_up.rotations(max_years)
}
