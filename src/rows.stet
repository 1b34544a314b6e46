// What makes some years of crops a good row of a schedule, whatever search proposes them.
import ./crops { Crop, is_too_soon }
import ./farms { Farm, Field }
import ./rotations { Rotation, steps_are_allowed }

// In this module, `grown` is all of a field's crops, with the oldest first: its past, this year's
// crop and then its row. The past may break the rules, so they only apply from the year `first` on.
pub spec fn keeps_rules(farm: Farm, grown: [Crop], first: Int) -> Bool {
  every later in max(first, 1)..grown.size {
    farm.may_follow(grown[later - 1], grown[later]) and every earlier in 0..later {
      not is_too_soon(grown[earlier], grown[later], later - earlier)
    }
  }
}

// Whether the field ends at this position of the cycle, and could go once round it from there.
pub spec fn ends_on(grown: [Crop], cycle: [Crop], position: Int) -> Bool {
  grown.size > 0
    and 0 <= position < cycle.size
    and cycle[position] == grown[grown.size - 1]
    and every year, earlier in grown {
      every ahead in 1..cycle.size + 1 {
        not is_too_soon(
          earlier,
          cycle[(position + ahead) % cycle.size],
          grown.size - 1 - year + ahead,
        )
      }
    }
}

pub spec fn ends_on_any(grown: [Crop], loops: [Rotation]) -> Bool {
  any rotation in loops {
    any position in 0..rotation.crops.size { ends_on(grown, rotation.crops, position) }
  }
}

pub spec fn is_good_row(farm: Farm, loops: [Rotation], field: Field, row: [Crop]) -> Bool {
  grown = field.past + [field.present] + row
  keeps_rules(farm, grown, field.past.size + 1) and ends_on_any(grown, loops)
}

fn breaks_no_rule(farm: Farm, grown: [Crop], first: Int) -> Bool {
  claim result == keeps_rules(farm, grown, first)

  for later in max(first, 1)..grown.size {
    if not farm.may_follow(grown[later - 1], grown[later]) { return false }
    for earlier in 0..later {
      if grown[earlier].keeps_out(grown[later], later - earlier) { return false }
    }
  }

  true
}

pub fn can_go_round(grown: [Crop], cycle: [Crop], position: Size) -> Bool {
  require grown.size > 0, position < cycle.size

  claim result == ends_on(grown, cycle, position)

  if cycle[position] != grown[grown.size - 1] { return false }
  for year, earlier in grown {
    for ahead in 1..cycle.size + 1 {
      later = cycle[(position + ahead) % cycle.size]
      if earlier.keeps_out(later, grown.size - 1 - year + ahead) { return false }
    }
  }

  true
}

// Whether the field could carry on from some year of one of these loops.
pub fn can_go_round_any(grown: [Crop], loops: [Rotation]) -> Bool {
  require grown.size > 0

  claim result == ends_on_any(grown, loops)

  for rotation in loops {
    for position in 0..rotation.crops.size {
      if can_go_round(grown, rotation.crops, position) { return true }
    }
  }

  false
}

pub fn is_good(farm: Farm, loops: [Rotation], field: Field, row: [Crop]) -> Bool {
  claim result == is_good_row(farm, loops, field, row)

  grown = field.past + [field.present] + row
  breaks_no_rule(farm, grown, field.past.size + 1) and can_go_round_any(grown, loops)
}

// A step is a detour if no loop has `later` straight after `earlier`.
pub fn is_detour(loops: [Rotation], earlier: Crop, later: Crop) -> Bool {
  for rotation in loops {
    for year, crop in rotation.crops {
      next = rotation.crops[(year + 1) % rotation.crops.size]
      if crop.id == earlier.id and next.id == later.id { return false }
    }
  }

  true
}

// What a field has in any year, if it stays on a cycle once it has ended at `position`.
spec fn crop_in(year: Size, grown: [Crop], cycle: [Crop], position: Size) -> Crop {
  if year < grown.size {
    grown[year]
  } else {
    cycle[(position + year - grown.size + 1) % cycle.size]
  }
}

// A field that can go round a loop once can stay on it for ever. In any year of its row or after
// it, the crop may follow the one before.
pub proof fn every_step_is_allowed(
  farm: Farm,
  grown: [Crop],
  first: Size,
  cycle: [Crop],
  position: Size,
  year: Size,
) {
  require keeps_rules(farm, grown, first), ends_on(grown, cycle, position)
  require steps_are_allowed(farm, cycle), 0 < first <= year

  claim farm.may_follow(
    crop_in(year - 1, grown, cycle, position),
    crop_in(year, grown, cycle, position),
  )
}

// Nor is that crop too soon after any earlier one, in the field's past, its row or the loop.
pub proof fn no_family_ever_returns_early(
  farm: Farm,
  grown: [Crop],
  first: Size,
  rotation: Rotation,
  position: Size,
  earlier: Size,
  later: Size,
) {
  require keeps_rules(farm, grown, first), ends_on(grown, rotation.crops, position)
  require earlier < later, first <= later

  spec crop = crop_in(later, grown, rotation.crops, position)
  claim not is_too_soon(crop_in(earlier, grown, rotation.crops, position), crop, later - earlier)

  length = rotation.crops.size
  ahead = later - grown.size + 1
  if earlier < grown.size and ahead > 0 {
    // The same crop comes on the first lap, which is closer.
    on_first_lap = (ahead - 1) % length + 1
    prove (position + on_first_lap) % length == (position + ahead) % length
  }
}
