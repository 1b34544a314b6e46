// A slow and obvious model of the spec. It works on strings of letters, and shares nothing with the
// program but the reading of a farm file.
import random
import ./farms { Farm }
import ./networks { Year }
import ./samples

pub data Model {
  letters: Text,         // Each crop is a letter.
  families: List<Text>,  // The letters of each family.
  waits: List<Int>,
  pairs: List<Text>,          // "AB" says that the grower lets B follow A.
  seasons: List<(Int, Int)>,  // Each crop's months of sowing and clearing, where January is 0.
  want_line: Text,            // This is empty if the farm has no such line.
  year_begins: Int = 0,       // If this is January, the farm has no such line.
}

const months = ["Jan", "Feb", "Mar", "Apr", "May", "Jun", "Jul", "Aug", "Sep", "Oct", "Nov", "Dec"]

// Makes up a farm of 2 to 6 crops, which is small enough to list every rotation of.
pub fn made_up(seed: u32) -> Model { made_up_from(seed, "ABCDEF", 2, 3) }

// Makes up a farm of 8 to 10 crops, whose plan has more loops, junctions and held fields.
pub fn made_up_large(seed: u32) -> Model { made_up_from(seed, "ABCDEFGHIJ", 8, 4) }

// The pairs may be few or many. Random seasons rule some out, so on some farms only a few crops get
// one, or none does.
fn made_up_from(seed: u32, alphabet: Str, fewest_crops: Int, longest_wait: Int) -> Model {
  var rng = random.new(seed)
  letters = alphabet[..fewest_crops + rng.below(alphabet.size - fewest_crops + 1)]
  var families = List<Text>.filled(alphabet.size, ""), pairs = List<Text>()
  percent = 30 + rng.below(71)
  for earlier in letters.chars {
    families[rng.below(families.size)].push_char(earlier)
    for later in letters.chars {
      if rng.below(100) < percent { pairs.push("{earlier}{later}") }
    }
  }

  families.retain(family => not family.is_empty())
  var waits = List<Int>()
  for _ in families { waits.push(rng.below(longest_wait + 1)) }

  var seasons = List<(Int, Int)>(), want_line = ""
  thirds_random = rng.below(4)
  has_want_line = rng.below(3) > 0
  for letter in letters.chars {
    seasons.push(if rng.below(3) < thirds_random { (rng.below(12), rng.below(12)) } else { (4, 8) })
    if has_want_line and rng.below(3) > 0 { want_line.push_char(letter) }
  }

  var farm = Model { letters, families, waits, pairs, seasons, want_line }
  if rng.below(2) > 0 { farm = farm.made_wintry(longest_wait, edit rng) }
  if rng.below(2) > 0 { farm.moved(rng.below(12)) } else { farm }
}

// Returns the farm with every season and the year's beginning some months later.
pub fn Model.moved(self, later: Int) -> Model {
  Model {
    ..self,
    seasons: @seasons.map(((sown, cleared)) => ((sown + later) % 12, (cleared + later) % 12)),
    year_begins: (@year_begins + later) % 12,
  }
}

// Random seasons seldom make a wait's months matter. So this puts the crops in families of two,
// where one is cleared and the other sown at about the same time in winter.
fn Model.made_wintry(self, longest_wait: Int, edit rng: random.Rng) -> Model {
  var farm = Model { ..self, families: [], waits: [], seasons: [] }
  for first in 0..@letters.size by 2 {
    farm.families.push(@letters[first..].first_bytes(2))
    farm.waits.push(1 + rng.below(1 + rng.below(longest_wait)))
    cleared = 11 + rng.below(4)
    sown = cleared + 1 - rng.below(4)
    both = [(5, cleared % 12), (sown % 12, 7)]
    late_one = rng.below(2)
    farm.seasons.extend([both[late_one], both[1 - late_one]])
  }

  farm.seasons.truncate(@letters.size)
  farm
}

pub fn Model.farm(self, extra_lines: Str = "") -> Farm {
  var text = ""
  for index, wait in @waits { text.add("family f{index}: wait {wait}\n") }
  for letter in @letters.bytes {
    text.add("crop {Char(letter)}: f{@family_of(letter)}, {@season_label(letter)}\n")
  }

  for pair in @pairs { text.add("after {pair[..1]}: {pair[1..]}\n") }
  for letter in @want_line.chars { text.add("want: {letter}\n") }
  if @year_begins != 0 { text.add("year begins: {months[@year_begins]}\n") }
  samples.lettered_farm("", text + extra_lines)
}

pub fn Model.family_of(self, letter: u8) -> Int {
  @families.find_where(family => family.bytes.has(letter)) else panic("not a crop")
}

pub fn Model.wanted(self) -> Text {
  if @want_line.is_empty() { @letters } else { @want_line }
}

fn Model.season_of(self, letter: u8) -> (Int, Int) { @seasons[Int(letter) - 'A'] }

pub fn Model.season_label(self, letter: u8) -> Text {
  (sown, cleared) = @season_of(letter)
  if sown == cleared { "{months[sown]}" } else { "{months[sown]}-{months[cleared]}" }
}

// Returns each month in which the crop is in the ground, counted from the beginning of its own
// year.
pub fn Model.months_in_ground(self, letter: u8) -> List<Int> {
  (sown, cleared) = @season_of(letter)
  var in_ground: List<Int> = [sown]
  while (sown + in_ground.size - 1) % 12 != cleared { in_ground.push(sown + in_ground.size) }

  // Of years that tie, this picks the first.
  own_year = [@year_begins - 12, @year_begins, @year_begins + 12].min_by(
    start => in_ground.count(month => not start <= month < start + 12)
  ) else panic("there are three")
  in_ground.map(month => month - own_year)
}

// Whether the first crop of a pair is still in the ground after a month of next year's crop.
pub fn Model.seasons_overlap(self, pair: Str) -> Bool {
  next_year = @months_in_ground(pair.bytes[1]).map(month => month + 12)
  @months_in_ground(pair.bytes[0]).any(month => next_year.any(other => other < month))
}

// Whether the last crop of `grown` was planted while its family should have stayed away.
pub fn Model.ends_too_soon(self, grown: Str) -> Bool {
  family = @family_of(grown.bytes[grown.size - 1])
  sown = 12 * (grown.size - 1) + @months_in_ground(grown.bytes[grown.size - 1])[0]
  for year, letter in grown.bytes[..grown.size - 1] {
    if @family_of(letter) != family { continue }
    others_between = grown.bytes[year + 1..].count(other => @family_of(other) != family)
    cleared = 12 * year + (@months_in_ground(letter).last() else panic("a season has a month"))
    if others_between < @waits[family] or sown - cleared < 12 * @waits[family] { return true }
  }

  false
}

// Whether a field could grow `future` after `past`, whatever the past itself got wrong.
pub fn Model.can_grow(self, past: Str, future: Str) -> Bool {
  var grown: Text = past
  for letter in future.chars {
    grown.push_char(letter)
    pair = grown.last_bytes(2)
    if @ends_too_soon(grown) or not @pairs.has(pair) or @seasons_overlap(pair) { return false }
  }

  true
}

// Returns each rotation once, spelled from the start that comes first in the alphabet.
pub fn Model.rotations(self, max_years: Int) -> List<Text> {
  var found = List<Text>(), words = @letters.char_list().map(letter => "{letter}")
  for _ in 0..max_years {
    var longer = List<Text>()
    for word in words {
      // Two cycles are the same if a field would grow the same crops on each, from some start.
      is_known = found.any(known => known.repeat(word.size + 1).contains(word.repeat(known.size)))
      if @can_grow(word, word.repeat(4)) and not is_known { found.push(word) }
      for letter in @letters.chars {
        if @can_grow(word, "{letter}") { longer.push("{word}{letter}") }
      }
    }

    words = longer
  }

  found
}

// Picks up to this many of the rotations of at most four years, in any order.
pub fn Model.some_rotations(self, seed: u32, count: Size) -> List<Text> {
  var words = @rotations(4), rng = random.new(seed)
  rng.shuffle(edit words)
  words.truncate(count)
  words
}

// Makes up the histories of some fields. They needn't keep the rules, as a real past may not have.
pub fn Model.histories(self, seed: u32, count: Size = 3) -> List<Text> {
  var rng = random.new(seed), histories = List<Text>.filled(count, "")
  for edit history in histories {
    for _ in 0..=rng.below(5) { history.add(@letters[rng.below(@letters.size)..][..1]) }
  }

  histories
}

pub fn field_lines(histories: [Text]) -> Text {
  var lines = ""
  for index, history in histories {
    lines.add("field {index}: {history.char_list().map(letter => "{letter}").join(", ")}\n")
  }

  lines
}

// A field's bookings are written like "..A.B", with a dot for each year that has none.
pub fn book_lines(field: Int, booked: Str) -> Text {
  var lines = ""
  for year, letter in booked.bytes {
    if letter != '.' { lines.add("book {field}: {Char(letter)}, +{year + 1}\n") }
  }

  lines
}

// Makes up a field's bookings, for a year more than the table has. Random crops seldom fit, so many
// are taken from these rows.
pub fn Model.bookings(self, rows: [Text], years: Int, edit rng: random.Rng) -> Text {
  var booked = ""
  quarters_free = rng.below(4)
  for year in 0..=years {
    if rng.below(4) < quarters_free {
      booked.add(".")
    } else if year < years and not rows.is_empty() and rng.below(6) > 0 {
      booked.add(rows[rng.below(rows.size)][year..][..1])
    } else {
      booked.add(@letters[rng.below(@letters.size)..][..1])
    }
  }

  booked
}

pub fn bookings_kept(booked: Str, row: Str) -> Int {
  List.filled_by(min(booked.size, row.size), year => year).count(year => booked[year] == row[year])
}

// Returns the rows that no other beats on the bookings.
pub fn keeping_most(booked: Str, rows: [Text]) -> List<Text> {
  most = rows.map(row => bookings_kept(booked, row)).max()
  rows.filter(row => bookings_kept(booked, row) == most)
}

// Whether a field with this history could carry on round the rotation.
pub fn Model.can_continue(self, history: Str, rotation: Str) -> Bool {
  for start, letter in rotation.bytes {
    future = rotation.repeat(5)[start + 1..]
    if history.bytes.last() == letter and @can_grow(history, future) { return true }
  }

  false
}

// Returns every row of this many years that a field could grow, and then stay on one of the loops.
pub fn Model.rows(self, history: Str, loops: [Text], years: Int) -> List<Text> {
  var rows: List<Text> = [""]
  for _ in 0..years {
    rows = rows.flat_map(row => {
      @letters.char_list()
        .filter(letter => @can_grow(history + row, "{letter}"))
        .map(letter => "{row}{letter}")
    })
  }

  rows.filter(row => loops.any(word => @can_continue(history + row, word)))
}

// Returns the row of a field that carries on round one loop, or none if no year of one is safe.
pub fn Model.carried_on(self, history: Str, loops: [Text], years: Int) -> Text? {
  // For each ending of the history, longest first, this tries every year of every loop in order.
  for left_off in 0..history.size {
    for word in loops {
      for year in 0..word.size {
        behind = word.repeat(history.size) + word[..year + 1]
        ahead = word.repeat(max(years, 5) + 1)[year + 1..]
        if behind.ends_with(history[left_off..]) and @can_grow(history, ahead) {
          return ahead[..years]
        }
      }
    }
  }

  none
}

pub fn is_detour(pair: Str, loops: [Text]) -> Bool {
  not loops.any(word => word.repeat(2).contains(pair))
}

pub fn detours(history: Str, row: Str, loops: [Text]) -> Int {
  grown = history.last_bytes(1) + row
  List.filled_by(row.size, year => year).count(year => is_detour(grown[year..][..2], loops))
}

// Follows every route from the year at `at`, for `steps` more years. No made-up wait is over 4
// years, and its months can keep a family away for one more.
pub fn Model.can_take_any_route(self, years: [Year], grown: Str, at: Size, steps: Int = 5) -> Bool {
  steps == 0 or years[at].next.all(to => {
    name = years[to].crop.name
    @can_grow(grown, name) and @can_take_any_route(years, grown + name, to, steps - 1)
  })
}

// The tests that use these farms would pass with little to do if the farms were mostly empty.
test "the made-up farms often have seasons and want lines that matter" {
  var with_rotations = 0, narrowed_by_seasons = 0, with_unwanted_crop = 0
  for seed in 0..100 {
    farm = made_up(u32(seed))
    words = farm.rotations(3)
    all_summer = Model { ..farm, seasons: farm.seasons.map(_ => (4, 8)), year_begins: 0 }
    if words.size > 1 { with_rotations += 1 }
    if not words.is_empty() and words != all_summer.rotations(3) { narrowed_by_seasons += 1 }
    if words.join("").bytes.any(letter => not farm.wanted().bytes.has(letter)) {
      with_unwanted_crop += 1
    }
  }

  expect with_rotations >= 30 and narrowed_by_seasons >= 8 and with_unwanted_crop >= 15
}

test "some made-up farms lose a rotation to the months of a wait alone" {
  var count = 0
  for seed in 0..100 {
    farm = made_up(u32(seed))
    all_summer = Model { ..farm, seasons: farm.seasons.map(_ => (4, 8)), year_begins: 0 }
    is_just_too_soon = all_summer.rotations(4).any(word => {
      steps = List.filled_by(word.size, year => "{word.repeat(2)[year..][..2]}")
      not steps.any(pair => farm.seasons_overlap(pair)) and not farm.can_grow(word, word)
    })

    if is_just_too_soon { count += 1 }
  }

  expect count >= 5
}
