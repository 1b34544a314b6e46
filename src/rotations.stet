// What makes a sequence of crops a rotation. Only this module can create one, so whatever a search
// proposes, every Rotation keeps these rules.
import ./crops { Crop, is_too_soon }
import ./farms { Farm }

// One crop for each year. After the last year, the first comes again.
pub type Rotation { pub readonly crops: List<Crop> }
  claim @crops.size > 0 and waits_hold(@crops) and is_standard(@crops)

// How many years after position `from` position `to` next comes round.
pub spec fn years_until(from: Int, to: Int, length: Int) -> Int {
  if to > from { to - from } else { to - from + length }
}

// This compares each year with itself too, since it comes back after one lap.
pub spec fn waits_hold(cycle: [Crop]) -> Bool {
  every from in 0..cycle.size {
    every to in 0..cycle.size {
      not is_too_soon(cycle[from], cycle[to], years_until(from, to, cycle.size))
    }
  }
}

pub spec fn steps_are_allowed(farm: Farm, cycle: [Crop]) -> Bool {
  every year in 0..cycle.size { farm.may_follow(cycle[year], cycle[(year + 1) % cycle.size]) }
}

// The crop's id in one year of the cycle, if it's started `shift` years later.
pub spec fn shifted_id(cycle: [Crop], shift: Int, year: Int) -> Int {
  at = if year + shift < cycle.size { year + shift } else { year + shift - cycle.size }
  if 0 <= at < cycle.size { cycle[at].id } else { -1 }
}

// Whether the cycle comes strictly before its shifted self, in dictionary order.
pub spec fn precedes_shift(cycle: [Crop], shift: Int) -> Bool {
  any year in 0..cycle.size {
    cycle[year].id < shifted_id(cycle, shift, year)
      and every earlier in 0..year { cycle[earlier].id == shifted_id(cycle, shift, earlier) }
  }
}

// Of all the years in which a cycle could start, the standard one puts it first in dictionary
// order. A cycle that only repeats a shorter one has no standard start, since two starts tie.
pub spec fn is_standard(cycle: [Crop]) -> Bool {
  every shift in 1..cycle.size { precedes_shift(cycle, shift) }
}

fn keeps_waits(cycle: [Crop]) -> Bool {
  claim result == waits_hold(cycle)

  for from, earlier in cycle {
    for to, later in cycle {
      years = if to > from { to - from } else { to - from + cycle.size }
      if earlier.keeps_out(later, years) { return false }
    }
  }

  true
}

fn beats_later_start(cycle: [Crop], shift: Size) -> Bool {
  require shift < cycle.size

  claim result == precedes_shift(cycle, shift)

  for year, crop in cycle {
    invariant every earlier in 0..year { cycle[earlier].id == shifted_id(cycle, shift, earlier) }

    other = cycle[if year + shift < cycle.size { year + shift } else { year + shift - cycle.size }]
    if crop.id != other.id { return crop.id < other.id }
  }

  false
}

// Returns none if the cycle breaks a rule, or isn't written from its standard start.
pub fn Rotation.of(farm: Farm, cycle: [Crop]) -> Rotation? {
  claim (result is not none)
    == (cycle.size > 0
      and waits_hold(cycle)
      and steps_are_allowed(farm, cycle)
      and is_standard(cycle))
  claim if result is some(rotation) { rotation.crops == cycle }

  if cycle.is_empty() { return none }
  for shift in 1..cycle.size {
    if not beats_later_start(cycle, shift) { return none }
  }

  for year, crop in cycle {
    if not farm.may_follow(crop, cycle[(year + 1) % cycle.size]) { return none }
  }

  if not keeps_waits(cycle) { return none }
  Rotation { crops: copy cycle }
}

// Like `of`, for a cycle that may be written from any of its years.
pub fn Rotation.from_any_start(farm: Farm, cycle: [Crop]) -> Rotation? {
  claim if result is some(rotation) { steps_are_allowed(farm, rotation.crops) }

  for start in 0..cycle.size {
    if Rotation.of(farm, cycle[start..] + cycle[..start]) is some(rotation) { return rotation }
  }

  none
}

pub fn Rotation.label(self) -> Text { @crops.map(crop => crop.name).join(" > ") }

// However long a field stays on a rotation, no family returns to it before its wait is over.
pub proof fn no_family_returns_early(rotation: Rotation, first_year: Size, later_year: Size) {
  require first_year < later_year

  spec first = rotation.crops[first_year % rotation.crops.size]
  spec later = rotation.crops[later_year % rotation.crops.size]
  claim not is_too_soon(first, later, later_year - first_year)
}

// No rotation is another one, or itself, started in a different year.
pub proof fn no_rotation_has_two_starts(one: Rotation, other: Rotation, shift: Size) {
  require 0 < shift < one.crops.size

  claim other.crops != one.crops[shift..] + one.crops[..shift]

  // Each would have to come before the other in dictionary order.
  if other.crops == one.crops[shift..] + one.crops[..shift] {
    length = one.crops.size
    prove every year in 0..length { shifted_id(one.crops, shift, year) == other.crops[year].id }
    prove every year in 0..length {
      shifted_id(other.crops, length - shift, year) == one.crops[year].id
    }

    prove precedes_shift(one.crops, shift) and precedes_shift(other.crops, length - shift)
  }
}
