// The pairs that a rotation can use, and the places where months make a wait longer. These are
// worked out once for a farm, so that a draft can look them up by id.
import ./crops { Crop }
import ./farms { Farm }

pub type Successions {
  pub readonly followers: List<List<Size>>,  // For each crop, the ids of those that may come next.
  pub readonly leaders: List<List<Size>>,  // For each crop, the ids of those that may come before.
  pub readonly delays: List<Delay>,
  pub readonly members: List<List<Size>>,  // The ids of each family's crops.
}

// A crop has to be a year further from some of its `relatives` than their wait alone asks, because
// of their months. They mustn't be exactly `years_later`, which is negative if they come first.
pub data Delay { crop_id: Size, relatives: List<Size>, years_later: Int }

fn delays_of(farm: Farm, crop: Crop) -> List<Delay> {
  if crop.family.wait == 0 { return [] }  // `followers` already keeps these apart.
  years = crop.family.wait + 1
  later = farm.crops.filter(other => crop.keeps_out(other, years))
  earlier = farm.crops.filter(other => other.keeps_out(crop, years))
  [
    Delay { crop_id: crop.id, relatives: later.map(other => other.id), years_later: years },
    Delay { crop_id: crop.id, relatives: earlier.map(other => other.id), years_later: -years },
  ].filter(delay => not delay.relatives.is_empty())
}

pub fn Successions.new(farm: Farm) -> Successions {
  var followers = List.filled(farm.crops.size, List<Size>())
  var leaders = List.filled(farm.crops.size, List<Size>())
  for earlier in farm.crops {
    for id in farm.listed_followers[earlier.id] {
      later = farm.crops[id]
      needs_a_year_between = earlier.family.id == later.family.id and earlier.family.wait > 0
      if farm.may_follow(earlier, later) and not needs_a_year_between {
        followers[earlier.id].push(later.id)
        leaders[later.id].push(earlier.id)
      }
    }
  }

  var members = List.filled(farm.families.size, List<Size>())
  for crop in farm.crops { members[crop.family.id].push(crop.id) }
  delays = farm.crops.flat_map(crop => delays_of(farm, crop))
  Successions { followers, leaders, delays, members }
}
