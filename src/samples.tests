// Farms that the tests share.
import ./crops { Crop }
import ./farm_file
import ./farms { Farm }
import ./rotations { Rotation }

pub const market_garden_file: [u8] = embed "../examples/market-garden.farm"

// Returns the example farm, with these lines added.
pub fn market_garden(lines: Str = "") -> Farm {
  farm_file.parse(market_garden_file.utf8_lossy() + lines) catch mistake {
    panic("{mistake.message}")
  }
}

// Builds a farm whose crops have one-letter names. `families` is like "AB:2 C:0", where A and B are
// one family that waits two years. `lines` are added to the file as they are.
pub fn lettered_farm(families: Str, lines: Str) -> Farm {
  var text = ""
  for family in families.words() {
    (letters, some(wait)) = family.cut(':') else panic("expected LETTERS:WAIT")
    text.add("family {letters} family: wait {wait}\n")
    for letter in letters.chars { text.add("crop {letter}: {letters} family, May-Sep\n") }
  }

  farm_file.parse(text + lines) catch mistake { panic("{mistake.message}") }
}

// Returns a line that lets each of these crops follow any of them.
pub fn any_order(letters: Str) -> Text {
  listed = letters.char_list().map(letter => "{letter}").join(", ")
  "after {listed}: {listed}\n"
}

pub fn spell(farm: Farm, letters: Str) -> List<Crop> {
  letters.char_list().map(
    letter => farm.crops.first_where(crop => crop.name == "{letter}") else panic("no such crop")
  )
}

pub fn spelling(listed: [Crop]) -> Text { listed.map(crop => crop.name).join("") }

pub fn spelling_of_ids(farm: Farm, ids: [Size]) -> Text {
  ids.map(id => farm.crops[id].name).join("")
}

// Turns words such as "ABC ABD" into rotations.
pub fn spell_rotations(farm: Farm, words: Str) -> List<Rotation> {
  words.words()
    .map(word => Rotation.from_any_start(farm, spell(farm, word)) else panic("not a rotation"))
}
