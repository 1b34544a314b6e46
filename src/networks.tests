import ./samples { lettered_farm, spell }

// Builds a year for each letter, with the arrows of these loops, such as "ABC ABD".
fn linked(families: Str, letters: Str, loops: Str) -> Network? {
  var years = spell(lettered_farm(families, ""), letters).map(crop => Year { crop, next: [] })
  for word in loops.words() {
    stops = word.bytes.map(letter => letters.bytes.find(letter) else panic("no such year"))
    for index, at in stops { years[at].next.push_unique(stops[(index + 1) % stops.size]) }
  }

  Network.of(years)
}

test "two safe loops can't always share a junction" {
  // Switching at C would go from A to its relative B with only C in between.
  families = "AB:2 C:0 D:0 E:0"
  expect linked(families, "ABCDE", each("ACD", "CBE")) is not none
  expect linked(families, "ABCDE", "ACD CBE") is none
  expect linked(families, "ABCDE", "ACD BCD") is not none
}

test "two switches that are each safe can't make a shortcut together" {
  // A crew could go A, C, D, B by taking a step of each of the three loops.
  families = "AB:3 C:0 D:0 E:0 F:0 G:0 H:0"
  expect linked(families, "ABCDEFGH", each("ACEF CD", "CD DBGH", "ACEF DBGH")) is not none
  expect linked(families, "ABCDEFGH", "ACEF CD DBGH") is none
}
