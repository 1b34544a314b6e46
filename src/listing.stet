// Finds every rotation, without keeping them, since there can be millions.
import ./drafts { Draft }
import ./farms { Farm }
import ./finishing { FailureCounts }
import ./rotations { Rotation }
import ./successions { Successions }

// Visits the shorter rotations first, and those of one length in the order of the farm's crops.
pub fn each_rotation<E>(farm: Farm, max_years: Int, visit: fn(Rotation) fails E) {
  successions = Successions.new(farm)
  var failures = FailureCounts()
  for length in 1..=max_years {
    var draft = Draft.new(farm, successions, length)
    for first in farm.crops {
      if draft.with_crop(0, first) is some(started) {
        each_completion(farm, started, 1, edit failures, visit)
      }

      // A rotation starts at its lowest crop, so all those with this one have now been found.
      for year in 0..length { draft.rule_out(year, first.id) }
    }
  }
}

fn each_completion<E>(
  farm: Farm,
  draft: Draft,
  year: Int,
  edit failures: FailureCounts,
  visit: fn(Rotation) fails E,
) {
  if draft.cycle() is some(cycle) {
    // A cycle that has its lowest crop twice is reached from both. Only one start is the standard.
    if Rotation.of(farm, cycle) is some(rotation) { visit(rotation) }
    return
  }

  if not finishing.is_possible(draft, edit failures) { return }
  for crop in farm.crops {
    if draft.with_crop(year, crop) is some(next) {
      each_completion(farm, next, year + 1, edit failures, visit)
    }
  }
}
