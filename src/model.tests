// A slow and obvious model of the spec. It works on strings of letters, and shares nothing with the
// program but the reading of a farm file.
import random
import ./farms { Farm }
import ./networks { Year }
import ./samples

pub data Model {
  letters: Text,         // Each crop is a letter.
  families: List<Text>,  // The letters of each family.
  waits: List<Int>,
  pairs: List<Text>,  // "AB" says that B may follow A.
}

// Makes up a farm of 2 to 6 crops, whose pairs may be few or many.
pub fn made_up(seed: u32) -> Model {
  var rng = random.new(seed)
  letters = "ABCDEF"[..2 + rng.below(5)]
  var families = List<Text>.filled(6, ""), pairs = List<Text>()
  percent = 30 + rng.below(71)
  for earlier in letters.chars {
    families[rng.below(6)].push_char(earlier)
    for later in letters.chars {
      if rng.below(100) < percent { pairs.push("{earlier}{later}") }
    }
  }

  families.retain(family => not family.is_empty())
  var waits = List<Int>()
  for _ in families { waits.push(rng.below(4)) }
  Model { letters, families, waits, pairs }
}

pub fn Model.farm(self, extra_lines: Str = "") -> Farm {
  var text = ""
  for index, wait in @waits { text.add("family f{index}: wait {wait}\n") }
  for letter in @letters.bytes {
    text.add("crop {Char(letter)}: f{@family_of(letter)}, May-Sep\n")
  }

  for pair in @pairs { text.add("after {pair[..1]}: {pair[1..]}\n") }
  samples.lettered_farm("", text + extra_lines)
}

fn Model.family_of(self, letter: u8) -> Int {
  @families.find_where(family => family.bytes.has(letter)) else panic("not a crop")
}

// Whether the last crop of `grown` was planted while its family should have stayed away.
pub fn Model.ends_too_soon(self, grown: Str) -> Bool {
  family = @family_of(grown.bytes[grown.size - 1])
  grown.bytes[..grown.size - 1].last_items(@waits[family])
    .any(letter => @family_of(letter) == family)
}

// Whether a field could grow `future` after `past`, whatever the past itself got wrong.
pub fn Model.can_grow(self, past: Str, future: Str) -> Bool {
  var grown: Text = past
  for letter in future.chars {
    grown.push_char(letter)
    if @ends_too_soon(grown) or not @pairs.has(grown.last_bytes(2)) { return false }
  }

  true
}

// Returns each rotation once, spelled from the start that comes first in the alphabet.
pub fn Model.rotations(self, max_years: Int) -> List<Text> {
  var found = List<Text>(), words = @letters.char_list().map(letter => "{letter}")
  for _ in 0..max_years {
    var longer = List<Text>()
    for word in words {
      // Two cycles are the same if a field would grow the same crops on each, from some start.
      is_known = found.any(known => known.repeat(word.size + 1).contains(word.repeat(known.size)))
      if @can_grow(word, word.repeat(4)) and not is_known { found.push(word) }
      for letter in @letters.chars {
        if @can_grow(word, "{letter}") { longer.push("{word}{letter}") }
      }
    }

    words = longer
  }

  found
}

// Makes up the histories of three fields. They needn't keep the rules, as a real past may not have.
pub fn Model.histories(self, seed: u32) -> List<Text> {
  var rng = random.new(seed), histories = List<Text>.filled(3, "")
  for edit history in histories {
    for _ in 0..=rng.below(4) { history.add(@letters[rng.below(@letters.size)..][..1]) }
  }

  histories
}

pub fn field_lines(histories: [Text]) -> Text {
  var lines = ""
  for index, history in histories {
    lines.add("field {index}: {history.char_list().map(letter => "{letter}").join(", ")}\n")
  }

  lines
}

// Whether a field with this history could carry on round the rotation.
pub fn Model.can_continue(self, history: Str, rotation: Str) -> Bool {
  for start, letter in rotation.bytes {
    future = rotation.repeat(5)[start + 1..]
    if history.bytes.last() == letter and @can_grow(history, future) { return true }
  }

  false
}

// Follows every route from the year at `at`, for `steps` more years.
pub fn Model.can_take_any_route(self, years: [Year], grown: Str, at: Size, steps: Int) -> Bool {
  steps == 0 or years[at].next.all(to => {
    name = years[to].crop.name
    @can_grow(grown, name) and @can_take_any_route(years, grown + name, to, steps - 1)
  })
}
