// A draft is a rotation that's partly decided. It keeps the crops that are still possible in each
// year, so that a search can drop a dead end long before it has filled every year.
import ./crops { Crop, Family }
import ./farms { Farm }

// The pairs that a rotation can use, by crop id and in both directions.
pub type Successions { followers: List<List<Size>>, leaders: List<List<Size>>, delays: List<Delay> }

// A crop has to be a year further from some of its `relatives` than their wait alone asks, because
// of their months. They mustn't be exactly `years_later`, which is negative if they come first.
data Delay { crop_id: Size, relatives: List<Size>, years_later: Int }

fn delays_of(farm: Farm, crop: Crop) -> List<Delay> {
  if crop.family.wait == 0 { return [] }  // `followers` already keeps these apart.
  years = crop.family.wait + 1
  later = farm.crops.filter(other => crop.keeps_out(other, years))
  earlier = farm.crops.filter(other => other.keeps_out(crop, years))
  [
    Delay { crop_id: crop.id, relatives: later.map(other => other.id), years_later: years },
    Delay { crop_id: crop.id, relatives: earlier.map(other => other.id), years_later: -years },
  ].filter(delay => not delay.relatives.is_empty())
}

pub fn Successions.new(farm: Farm) -> Successions {
  var followers = List.filled(farm.crops.size, List<Size>())
  var leaders = List.filled(farm.crops.size, List<Size>())
  for earlier in farm.crops {
    for id in farm.listed_followers[earlier.id] {
      later = farm.crops[id]
      is_too_soon = earlier.family.id == later.family.id and earlier.family.wait > 0
      if farm.may_follow(earlier, later) and not is_too_soon {
        followers[earlier.id].push(later.id)
        leaders[later.id].push(earlier.id)
      }
    }
  }

  Successions { followers, leaders, delays: farm.crops.flat_map(crop => delays_of(farm, crop)) }
}

pub type Draft {
  farm: read Farm,
  successions: read Successions,
  possible: List<Bool>,               // A row for each year, with a cell for each crop.
  pub readonly settled: List<Size?>,  // The id of each year's crop, once it's decided.
}

pub fn Draft.new(farm: Farm, successions: Successions, length: Size) -> Draft {
  var possible = List<Bool>()
  for _ in 0..length {
    for crop in farm.crops { possible.push(crop.family.wait < length) }
  }

  Draft { farm, successions, possible, settled: List<Size?>.filled(length, none) }
}

pub fn Draft.length(self) -> Size { @settled.size }

pub fn Draft.allows(self, year: Int, crop_id: Size) -> Bool {
  @possible[year * @farm.crops.size + crop_id]
}

pub fn Draft.allows_somewhere(self, crop_id: Size) -> Bool {
  for year in 0..@length() {
    if @allows(year, crop_id) { return true }
  }

  false
}

pub fn Draft.rule_out(edit self, year: Int, crop_id: Size) {
  @possible[year * @farm.crops.size + crop_id] = false
}

pub fn Draft.choice_count(self, year: Int) -> Int {
  @possible[year * @farm.crops.size..][..@farm.crops.size].count(is_possible => is_possible)
}

// How many years of the draft one family can fill.
pub fn Draft.room_for(self, family_id: Size) -> Int {
  @length() / (@farm.families[family_id].wait + 1)
}

// Returns the draft with one more year decided, or none if that's seen to be a dead end.
pub fn Draft.with_crop(self, year: Int, crop: Crop) -> Draft? {
  if not @allows(year, crop.id) { return none }
  var draft = copy self
  draft.settled[year] = crop.id
  for other in @farm.crops {
    if other.id != crop.id { draft.rule_out(year, other.id) }
  }

  if draft.give_to_family(year, crop.family) { draft } else { none }
}

// Keeps a year for one family, and the years around it for others. Returns false at a dead end.
fn Draft.give_to_family(edit self, year: Int, family: Family) -> Bool {
  for crop in @farm.crops {
    if crop.family.id != family.id {
      @rule_out(year, crop.id)
      continue
    }

    for distance in 1..=family.wait {
      @rule_out((year + distance) % @length(), crop.id)
      @rule_out((year - distance).floor_mod(@length()), crop.id)
    }
  }

  @narrow() and @has_enough_families()
}

// Whether there's a way to fill the other years, once one is decided. This only has to try
// families, which are far fewer than crops, and then the two sides of each delay. After that the
// waits are kept, and `narrow` has left just the crops that link up all the way round.
pub fn Draft.can_be_finished(self) -> Bool { @can_give_families_to(@undecided_years()) }

fn Draft.can_give_families_to(self, years: [Int]) -> Bool {
  year = years.min_by(each => @choice_count(each)) else return @can_keep_delays()
  others = years.filter(other => other != year)
  for family in @farm.families {
    if not @farm.crops.any(crop => crop.family.id == family.id and @allows(year, crop.id)) {
      continue
    }

    var draft = copy self
    if draft.give_to_family(year, family) and draft.can_give_families_to(others) { return true }
  }

  false
}

// Where a crop and its relatives could still be too close, this tries the relatives' year without
// them, and then with only them.
fn Draft.can_keep_delays(self) -> Bool {
  for delay in @successions.delays {
    for year in 0..@length() {
      other_year = @year_of_relatives(year, delay)
      if @allows(year, delay.crop_id) and delay.relatives.any(id => @allows(other_year, id)) {
        return [false, true].any(has_relative => {
          var draft = copy self
          for crop in @farm.crops {
            if delay.relatives.has(crop.id) != has_relative { draft.rule_out(other_year, crop.id) }
          }

          draft.narrow() and draft.can_keep_delays()
        })
      }
    }
  }

  true
}

// Rules out each crop that nothing can come before or after, or that can't keep a delay. Returns
// false if a year has none left.
fn Draft.narrow(edit self) -> Bool {
  loop {
    var has_changed = false
    for year in 0..@length() {
      before = (year - 1).floor_mod(@length())
      after = (year + 1) % @length()
      for crop in @farm.crops {
        if not @allows(year, crop.id) { continue }
        is_connected = @successions.leaders[crop.id].any(id => @allows(before, id))
          and @successions.followers[crop.id].any(id => @allows(after, id))
        if not is_connected {
          @rule_out(year, crop.id)
          has_changed = true
        }
      }

      for delay in @successions.delays {
        if @allows(year, delay.crop_id) and @leaves_only_relatives(year, delay) {
          @rule_out(year, delay.crop_id)
          has_changed = true
        }
      }

      if @choice_count(year) == 0 { return false }
    }

    if not has_changed { return true }
  }
}

fn Draft.year_of_relatives(self, year: Int, delay: Delay) -> Int {
  (year + delay.years_later).floor_mod(@length())
}

fn Draft.leaves_only_relatives(self, year: Int, delay: Delay) -> Bool {
  other_year = @year_of_relatives(year, delay)
  delay.relatives.count(id => @allows(other_year, id)) == @choice_count(other_year)
}

// Without this test, a farm with too few families for its waits is only refused after a search has
// tried its crops in every order.
fn Draft.has_enough_families(self) -> Bool {
  var room = List.filled(@farm.families.size, 0)
  for crop in @farm.crops {
    if @allows_somewhere(crop.id) { room[crop.family.id] = @room_for(crop.family.id) }
  }

  room.sum() >= @length()
}

// Returns none until every year is decided.
pub fn Draft.cycle(self) -> List<Crop>? {
  if @settled.has(none) { return none }
  @settled.filter_map(settled => settled.map(id => @farm.crops[id]))
}

// Whether the two crops are still possible in some two years in a row.
pub fn Draft.allows_step(self, earlier_id: Size, later_id: Size) -> Bool {
  for year in 0..@length() {
    if @allows(year, earlier_id) and @allows((year + 1) % @length(), later_id) { return true }
  }

  false
}

fn Draft.undecided_years(self) -> List<Int> {
  List.filled_by(@length(), year => year).filter(year => @settled[year] is none)
}

// Returns the undecided year with the fewest choices, where a dead end will show soonest.
pub fn Draft.tightest_year(self) -> Int {
  @undecided_years().min_by(year => @choice_count(year)) else panic("the draft is finished")
}
