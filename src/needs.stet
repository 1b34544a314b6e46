// How many fields of a crop or a family the grower needs each year.

pub type FieldCount = Int where it >= 0

// A field counts for the need if it grows any of the crops with these ids.
pub data Need { name: Text, crop_ids: List<Size>, fewest: FieldCount, most: FieldCount? = none }
  where fewest <= (most else fewest)

pub fn Need.label(self) -> Text {
  if @most is some(most) { "{@fewest}-{most}" } else { "{@fewest}" }
}

// How many fields too few or too many this is.
pub fn Need.missed_by(self, has: FieldCount) -> Int {
  if has < @fewest { return @fewest - has }
  if @most is some(most) and has > most { has - most } else { 0 }
}

// Returns a slope that the misses never fall below, whichever way the count goes from `has`. If the
// need is only just met there are two, and `is_precious` picks the one that rewards its fields.
pub fn Need.rate_at(self, has: FieldCount, is_precious: Bool) -> Int {
  claim every other: FieldCount {
    @missed_by(other) >= @missed_by(has) + result * (other - has)
  }

  if has < @fewest or (has == @fewest and is_precious) { return -1 }
  Int(@missed_by(has) > 0)
}
