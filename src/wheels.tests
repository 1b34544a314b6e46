import ./model
import ./samples { any_order, lettered_farm, spell_rotations, spelling }

fn joined(families: Str, words: Str) -> List<Wheel> {
  letters = families.char_list().filter(c => c is 'A'..='Z').map(c => "{c}").join("")
  join(spell_rotations(lettered_farm(families, any_order(letters)), words))
}

// Spells each wheel as its years' crops, in the order in which they were added.
fn drawn_years(families: Str, words: Str) -> List<Text> {
  joined(families, words).map(wheel => spelling(wheel.network.years.map(year => year.crop)))
}

test "loops share their common years, and branch where they differ" {
  expect drawn_years("A:3 B:3 C:3 D:3 E:3 F:3 X:3 Y:3", "ABCDEF AXCDYF") == ["ABCDEFXY"]
}

test "a common crop is drawn twice if switching there would be too soon" {
  expect drawn_years("AB:2 C:0 D:0 E:0", "ACD CBE") == ["ACD", "BEC"]
  expect drawn_years("AB:1 C:0 D:0 E:0", "ACD CBE") == ["ACDBE"]
}

test "a loop is joined in the way that shares the most years" {
  // Sharing both A and E would leave out B, C and D. Either one can be shared along with those.
  expect drawn_years("A:1 B:1 C:1 D:1 E:1", "ABCDE AEBCD").map(years => years.size) == [6]
}

test "a later loop can link two that have nothing in common" {
  expect drawn_years("A:1 B:1 C:1 D:1", "AB CD BC") == ["ABCD"]
}

test "a wheel gets more sectors for a longer branch, and centers a shorter one" {
  families = "A:1 B:1 C:1 D:1 E:1 X:1 Y:1"
  expect joined(families, "ABC AXYC")[0].sectors == [0, 2, 3, 1, 2]
  expect joined(families, "ABCDE AXE")[0].sectors == [0, 1, 2, 3, 4, 2]
}

test "loops are named by letters" {
  expect [0, 25, 26, 27, 702].map(number => loop_name(Size(number)))
    == ["A", "Z", "AA", "AB", "AAA"]
}

test "any rotations are joined whole and once round, and every route is safe" (seed: u32) {
  made_up = model.made_up(seed)
  words = made_up.some_rotations(seed, 5)

  var seen = List<Size>()
  for wheel in join(spell_rotations(made_up.farm(), words.join(" "))) {
    years = wheel.network.years
    for drawn in wheel.loops {
      seen.push(drawn.number)
      expect spelling(drawn.years.map(at => years[at].crop)) == words[drawn.number]
      steps = drawn.years.map(at => (at, drawn.year_after(at) else panic("it's on the loop")))
      expect steps.all(((from, to)) => years[from].next.has(to))
      expect steps.sum(((from, to)) => wheel.distance(from, to)) == wheel.sector_count
    }

    for at, year in years {
      expect year.next.all(to => not wheel.loops_between(at, to).is_empty())
      expect made_up.can_take_any_route(years, year.crop.name, at)
    }
  }

  expect seen.sorted() == List<Size>.filled_by(words.size, number => number)
}
