// Selects a few rotations that cover the wanted crops, and give each field somewhere to be.
import ./best_rotation { Wishes }
import ./crops { Crop }
import ./farms { Farm, Field }
import ./rotations { Rotation, steps_are_allowed }
import ./rows { can_go_round_any }

pub spec fn all_allowed(farm: Farm, rotations: [Rotation]) -> Bool {
  every rotation in rotations { steps_are_allowed(farm, rotation.crops) }
}

// The wanted crops are covered first, without a look at the fields. So those loops stay the same
// from one year to the next, as the grower updates her fields.
pub fn choose(farm: Farm, max_years: Int) -> List<Rotation> {
  claim all_allowed(farm, result)

  var chosen = List<Rotation>()
  cover(farm, farm.wanted.map(crop => field_standing_for(crop)), max_years, edit chosen)
  cover(farm, farm.fields, max_years, edit chosen)
  chosen
}

// With no past to wait for, a field can go round just the rotations that have its crop, since each
// keeps its own waits. So finding a loop for this field is the same as finding one for the crop.
fn field_standing_for(crop: Crop) -> Field {
  claim every rotation: Rotation {
    rows.ends_on_any(result.past + [result.present], [rotation]) == rotation.crops.has(crop)
  }

  Field { name: crop.name, past: [], present: crop }
}

// Adds rotations until each field has one that it could carry on round, if there's any such.
fn cover(farm: Farm, fields: [Field], max_years: Int, edit chosen: List<Rotation>) {
  claim if all_allowed(farm, old chosen) { all_allowed(farm, chosen) }

  first_added = chosen.size
  histories = fields.map(field => field.past + [field.present])
  for index, field in fields {
    if can_go_round_any(histories[index], chosen) { continue }
    wishes = wishes_after(farm, chosen, fields[index..])
    if best_rotation.find(farm, field, wishes, max_years) is some(found) { chosen.push(found) }
  }

  // Later rotations may together do all that an earlier one was chosen for.
  served = histories.filter(grown => can_go_round_any(grown, chosen))
  for index in reverse first_added..chosen.size {
    others = chosen[..index] + chosen[index + 1..]
    if served.all(grown => can_go_round_any(grown, others)) { chosen = others }
  }
}

fn wishes_after(farm: Farm, chosen: [Rotation], waiting: [Field]) -> Wishes {
  var drawn_crops = Set<Size>(), drawn_steps = Set<(Size, Size)>()
  for rotation in chosen {
    for year, crop in rotation.crops {
      drawn_crops.add(crop.id)
      drawn_steps.add((crop.id, rotation.crops[(year + 1) % rotation.crops.size].id))
    }
  }

  waiting_crops = Set.of(waiting.map(field => field.present.id))
  wanted_crops = Set.of(farm.wanted.map(crop => crop.id))
  Wishes {
    missing_crops: waiting_crops.difference(drawn_crops).keys(),
    welcome_crops: wanted_crops.union(waiting_crops).union(drawn_crops).keys(),
    drawn_steps: drawn_steps.keys(),
  }
}
