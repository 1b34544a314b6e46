// A draft is a rotation that's partly decided. It keeps the crops that are still possible in each
// year, so that a search can drop a dead end long before it has filled every year.
import ./crops { Crop, Family }
import ./farms { Farm }
import ./successions { Delay, Successions }

pub type Draft {
  pub readonly farm: read Farm,
  pub readonly successions: read Successions,
  possible: List<Bool>,  // A row for each year, with a cell for each crop.
  pub readonly settled: List<Size?>,  // The id of each year's crop, once it's decided.
  has_changed: List<Bool>,  // Whether each year has lost a crop since `narrow` last looked at it.
}

pub fn Draft.new(farm: Farm, successions: Successions, length: Size) -> Draft {
  var possible = List<Bool>()
  for _ in 0..length {
    for crop in farm.crops { possible.push(crop.family.wait < length) }
  }

  settled = List<Size?>.filled(length, none)
  Draft { farm, successions, possible, settled, has_changed: List.filled(length, true) }
}

pub fn Draft.length(self) -> Size { @settled.size }

pub fn Draft.allows(self, year: Int, crop_id: Size) -> Bool {
  @possible[year * @farm.crops.size + crop_id]
}

pub fn Draft.allows_any(self, year: Int, crop_ids: [Size]) -> Bool {
  crop_ids.any(id => @allows(year, id))
}

pub fn Draft.allows_somewhere(self, crop_id: Size) -> Bool {
  for year in 0..@length() {
    if @allows(year, crop_id) { return true }
  }

  false
}

// Whether the two crops are still possible in some two years in a row.
pub fn Draft.allows_step(self, earlier_id: Size, later_id: Size) -> Bool {
  for year in 0..@length() {
    if @allows(year, earlier_id) and @allows((year + 1) % @length(), later_id) { return true }
  }

  false
}

pub fn Draft.choice_count(self, year: Int) -> Int {
  @possible[year * @farm.crops.size..][..@farm.crops.size].count(is_possible => is_possible)
}

// How many years of the draft one family can fill.
pub fn Draft.room_for(self, family_id: Size) -> Int {
  @length() / (@farm.families[family_id].wait + 1)
}

// Returns the year that the delay's relatives can't have, if its crop has this one.
pub fn Draft.year_of_relatives(self, year: Int, delay: Delay) -> Int {
  (year + delay.years_later).floor_mod(@length())
}

pub fn Draft.undecided_years(self) -> List<Int> {
  List.filled_by(@length(), year => year).filter(year => @settled[year] is none)
}

// Returns the undecided year with the fewest choices, where a dead end will show soonest.
pub fn Draft.tightest_year(self) -> Int {
  @undecided_years().min_by(year => @choice_count(year)) else panic("the draft is finished")
}

// Returns none until every year is decided.
pub fn Draft.cycle(self) -> List<Crop>? {
  if @settled.has(none) { return none }
  @settled.filter_map(settled => settled.map(id => @farm.crops[id]))
}

pub fn Draft.rule_out(edit self, year: Int, crop_id: Size) {
  if @allows(year, crop_id) { @has_changed[year] = true }
  @possible[year * @farm.crops.size + crop_id] = false
}

// Returns the draft with one more year decided, or none if that's seen to be a dead end.
pub fn Draft.with_crop(self, year: Int, crop: Crop) -> Draft? {
  if not @allows(year, crop.id) { return none }
  var draft = copy self
  draft.settled[year] = crop.id
  for other in @farm.crops {
    if other.id != crop.id { draft.rule_out(year, other.id) }
  }

  if draft.give_to_family(year, crop.family) { draft } else { none }
}

// Keeps a year for one family, and the years around it for others. Returns false at a dead end.
pub fn Draft.give_to_family(edit self, year: Int, family: Family) -> Bool {
  for crop in @farm.crops {
    if crop.family.id != family.id {
      @rule_out(year, crop.id)
      continue
    }

    for distance in 1..=family.wait {
      @rule_out((year + distance) % @length(), crop.id)
      @rule_out((year - distance).floor_mod(@length()), crop.id)
    }
  }

  @narrow() and @has_enough_families()
}

// Keeps a year for a delay's relatives, or else for other crops. Returns false at a dead end.
pub fn Draft.decide_relatives(edit self, year: Int, delay: Delay, has_relative: Bool) -> Bool {
  for crop in @farm.crops {
    if delay.relatives.has(crop.id) != has_relative { @rule_out(year, crop.id) }
  }

  @narrow()
}

// Rules out each crop that nothing can come before or after, or that can't keep a delay. Returns
// false if a year has none left.
fn Draft.narrow(edit self) -> Bool {
  while @has_changed.find(true) is some(year) {
    @has_changed[year] = false
    if @choice_count(year) == 0 { return false }

    before = (year - 1).floor_mod(@length())
    after = (year + 1) % @length()
    for crop in @farm.crops {
      if @allows(before, crop.id) and not @allows_any(year, @successions.followers[crop.id]) {
        @rule_out(before, crop.id)
      }

      if @allows(after, crop.id) and not @allows_any(year, @successions.leaders[crop.id]) {
        @rule_out(after, crop.id)
      }
    }

    for delay in @successions.delays {
      own_year = (year - delay.years_later).floor_mod(@length())
      if @allows(own_year, delay.crop_id) and @leaves_only_relatives(own_year, delay) {
        @rule_out(own_year, delay.crop_id)
      }
    }
  }

  true
}

fn Draft.leaves_only_relatives(self, year: Int, delay: Delay) -> Bool {
  other_year = @year_of_relatives(year, delay)
  delay.relatives.count(id => @allows(other_year, id)) == @choice_count(other_year)
}

// Without this test, a farm with too few families for its waits is only refused after a search has
// tried its crops in every order.
fn Draft.has_enough_families(self) -> Bool {
  var room = List.filled(@farm.families.size, 0)
  for crop in @farm.crops {
    if @allows_somewhere(crop.id) { room[crop.family.id] = @room_for(crop.family.id) }
  }

  room.sum() >= @length()
}
