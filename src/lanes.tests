import ./model
import ./samples { any_order, lettered_farm, spell_rotations }
import ./wheels as joining

test "branches share a lane unless they overlap" {
  farm = lettered_farm("A:1 B:1 C:1 D:1 X:1 Y:1 Z:1", any_order("ABCDXYZ"))
  lanes = Lanes(joining.join(spell_rotations(farm, "ABCD AXCY AZCD"))[0])
  expect List.filled_by(7, at => lanes.of_year(at)) == [0, 0, 0, 0, 1, 1, 2]
  expect lanes.count == 3
}

test "no two years or arrows are in the same lane of the same sector" (seed: u32) {
  made_up = model.made_up(seed)
  words = made_up.some_rotations(seed, 6)

  for wheel in joining.join(spell_rotations(made_up.farm(), words.join(" "))) {
    lanes = Lanes(wheel)
    var cells = List<(Int, Int)>()
    for from, year in wheel.network.years {
      cells.push((wheel.sectors[from], lanes.of_year(from)))
      for to in year.next {
        for step in 1..wheel.distance(from, to) {
          cells.push(((wheel.sectors[from] + step) % wheel.sector_count, lanes.of_link(from, to)))
        }
      }
    }

    expect Set.of(cells).size == cells.size and cells.all(((_, lane)) => 0 <= lane < lanes.count)
  }
}
