// Searches for the most useful rotation to add to those already chosen.
import ./drafts { Draft }
import ./farms { Farm, Field }
import ./finishing { FailureCounts }
import ./rotations { Rotation, steps_are_allowed }
import ./successions { Successions }

// What makes a rotation useful. Crops are given by their ids.
pub data Wishes {
  missing_crops: List<Size>,        // These still need a loop.
  welcome_crops: List<Size>,        // These are wanted, or on a loop already.
  drawn_steps: List<(Size, Size)>,  // Each pair is two years in a row on some loop.
}

// Higher is better, and each field only breaks a tie in those above it.
type Score { missing_crops: Int, minus_unwelcome_years: Int, shared_steps: Int, minus_length: Int }

Score is Ordered

// Once there's an answer, the search for a better one tries `effort / length^2` drafts of each
// length, so that a large farm takes seconds. The search for the first answer has no limit.
const usual_effort = 1_000_000

type Search {
  farm: read Farm,
  wishes: read Wishes,
  enough_shared_steps: Int,
  best: (Score, Rotation)? = none,
  tries_left: Int = 0,
  failures: FailureCounts = FailureCounts(),
}
  claim if @best is some((_, rotation)) { steps_are_allowed(@farm, rotation.crops) }

// Returns a rotation that the field could start on this year, or none if there isn't one.
pub fn find(
  farm: Farm,
  field: Field,
  wishes: Wishes,
  max_years: Int,
  effort: Int = usual_effort,
) -> Rotation? {
  claim if result is some(rotation) { steps_are_allowed(farm, rotation.crops) }

  // Two loops can be joined along a stretch as long as the longest wait, unless its months add a
  // year. So sharing more than that would seldom do anything but make the new loop longer.
  usable_waits = farm.crops.map(crop => crop.family.wait).filter(wait => wait < max_years)
  longest_wait = usable_waits.max() else return none
  var search = Search { farm, wishes, enough_shared_steps: max(longest_wait - 1, 1) }
  successions = Successions.new(farm)
  for length in 1..=max_years {
    invariant search.farm == farm

    search.tries_left = effort / length / length
    if search.best is not none and search.tries_left < length { break }

    var draft = Draft.new(farm, successions, length)
    for year in 1..length {
      for crop in farm.crops {
        if field.must_avoid(crop, year) { draft.rule_out(year, crop.id) }
      }
    }

    if draft.with_crop(0, field.present) is some(started) { search.explore(started) }
  }

  search.best.map(((_, rotation)) => rotation)
}

// Returns a score that no rotation from this draft can beat. For a finished draft, it's exact.
fn Search.promise(self, draft: Draft) -> Score {
  var missing_by_family = List.filled(@farm.families.size, 0)
  for id in @wishes.missing_crops {
    if draft.allows_somewhere(id) { missing_by_family[@farm.crops[id].family.id] += 1 }
  }

  // A missing crop only counts once, so a year that repeats one is no use.
  unplaced = @wishes.missing_crops.filter(id => not draft.settled.has(id))
  var useful_years = @wishes.missing_crops.size - unplaced.size, unwelcome_years = 0
  for year in 0..draft.length() {
    if unplaced.any(id => draft.allows(year, id)) { useful_years += 1 }
    if not @wishes.welcome_crops.any(id => draft.allows(year, id)) { unwelcome_years += 1 }
  }

  that_fit =
    @farm.families.sum(family => min(missing_by_family[family.id], draft.room_for(family.id)))
  shared_steps = @wishes.drawn_steps.count(((earlier, later)) => draft.allows_step(earlier, later))
  Score {
    missing_crops: min(that_fit, useful_years),
    minus_unwelcome_years: -unwelcome_years,
    shared_steps: min(shared_steps, @enough_shared_steps),
    minus_length: -draft.length(),
  }
}

fn Search.is_worth_trying(self, promise: Score) -> Bool {
  (best_score, _) = @best else return true
  promise > best_score and @tries_left > 0
}

fn Search.explore(edit self, draft: Draft) {
  claim @farm == old @farm

  if not @is_worth_trying(@promise(draft)) { return }

  // Until there's an answer, no limit on effort would get the search out of a dead end.
  if @best is none and not finishing.is_possible(draft, edit @failures) { return }
  if draft.cycle() is some(cycle) {
    // This is none for a repeat of a shorter rotation, which has been tried already.
    if Rotation.from_any_start(@farm, cycle) is some(rotation) {
      @best = (@promise(draft), rotation)
    }

    return
  }

  year = draft.tightest_year()
  var options = List<(Score, Draft)>()
  for crop in @farm.crops {
    if draft.with_crop(year, crop) is some(next) { options.push((@promise(next), next)) }
  }

  options.sort_with((a, b) => a.0 > b.0)
  for (_, next) in options { @explore(next) }
  @tries_left -= draft.choice_count(year)
}
