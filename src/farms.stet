// Everything that the grower has said about her farm.
import ./bookings { Booking }
import ./crops { Crop, Family, Month }
import ./needs { Need }

// `past` has the crops of the years just before this one, with the oldest first.
pub data Field { name: Text, past: List<Crop>, present: Crop, bookings: List<Booking> = [] }

pub data Farm {
  year_begins: Month = 0,
  families: List<Family>,
  crops: List<Crop>,
  listed_followers: List<List<Size>>,  // For each crop, the ids of those that may follow it.
  wanted: List<Crop>,
  needs: List<Need>,
  fields: List<Field>,
}

// Whether this is one of the farm's crops, under its own id.
pub fn Farm.declares(self, crop: Crop) -> Bool { crop.id < @crops.size and @crops[crop.id] == crop }

pub spec fn Farm.declares_all(self, crops: [Crop]) -> Bool {
  every crop in crops { @declares(crop) }
}

// A pair is usable if the grower listed it, and the first crop is out of the ground in time.
pub fn Farm.may_follow(self, earlier: Crop, later: Crop) -> Bool {
  claim result
    == (earlier.id < @listed_followers.size
      and @listed_followers[earlier.id].has(later.id)
      and not earlier.season.overlaps(later.season))

  listed = @listed_followers.get(earlier.id) else return false
  listed.has(later.id) and earlier.season.is_over_before(later.season)
}

// Returns the pairs that the grower listed, but whose seasons overlap.
pub fn Farm.season_clashes(self) -> List<(Crop, Crop)> {
  var clashes = List<(Crop, Crop)>()
  for earlier in @crops {
    for id in @listed_followers[earlier.id] {
      if not @may_follow(earlier, @crops[id]) { clashes.push((earlier, @crops[id])) }
    }
  }

  clashes
}

// Whether something that the field grew before this year still keeps a crop out, `years_ahead`
// years from now.
pub fn Field.must_avoid(self, crop: Crop, years_ahead: Int) -> Bool {
  for index, earlier in @past {
    years_ago = @past.size - index
    if earlier.keeps_out(crop, years_ago + years_ahead) { return true }
  }

  false
}
