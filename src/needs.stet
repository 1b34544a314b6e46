// How many fields of a crop or a family the grower needs each year.

pub type FieldCount = Int where it >= 0

// A field counts for the need if it grows any of the crops with these ids.
pub data Need { name: Text, crop_ids: List<Size>, fewest: FieldCount, most: FieldCount? = none }

pub fn Need.label(self) -> Text {
  if @most is some(most) { "{@fewest}-{most}" } else { "{@fewest}" }
}

// How many fields too few or too many this is.
pub fn Need.missed_by(self, has: FieldCount) -> Int {
  if has < @fewest { return @fewest - has }
  if @most is some(most) and has > most { has - most } else { 0 }
}
