// Years that are linked by arrows, in such a way that every route along them is safe.
//
// It isn't enough to test each junction by itself. Two switches that are each safe can make a
// shortcut when a crew takes both, so the rule here is about all routes.
import ./crops { Crop, is_too_soon }

// `next` has the positions of the years that this one's arrows lead to.
pub data Year { crop: Crop, next: List<Size> }

pub type Network { pub readonly years: List<Year> }
  claim no_early_return(@years)

// Whether some route from the year at `from` gets to a crop that's too soon after `earlier`, which
// was grown `years_ago` years before that year.
pub spec fn meets(years: [Year], from: Int, earlier: Crop, years_ago: Int) -> Bool {
  claim if result {
    any year in years { year.crop.family.id == earlier.family.id }
  }

  decreases earlier.family.wait + 1 - years_ago

  if years_ago > earlier.family.wait or not 0 <= from < years.size { return false }
  any to in years[from].next {
    to < years.size
      and (is_too_soon(earlier, years[to].crop, years_ago + 1)
        or meets(years, to, earlier, years_ago + 1))
  }
}

pub spec fn no_early_return(years: [Year]) -> Bool {
  every at, year in years { not meets(years, at, year.crop, 0) }
}

// Returns, for each year, whether some route from it gets to a crop that `earlier` still keeps out.
pub fn within_reach(years: [Year], earlier: Crop, years_ago: Int) -> List<Bool> {
  claim result.size == years.size
  claim every from in 0..years.size { result[from] == meets(years, from, earlier, years_ago) }

  var is_near = List.filled(years.size, false)
  if years_ago > earlier.family.wait { return is_near }

  // A family that's on no loop may have any wait, such as a million years.
  if not years.any(year => year.crop.family.id == earlier.family.id) { return is_near }
  for ago in reverse years_ago..earlier.family.wait + 1 {
    invariant every from in 0..years.size { is_near[from] == meets(years, from, earlier, ago) }

    is_near = years.map(
      year => year.next.any(to => earlier.keeps_out(years[to].crop, ago + 1) or is_near[to])
    )
  }

  is_near
}

fn are_alike(one: Crop, other: Crop) -> Bool {
  one.season == other.season and one.family == other.family
}

// Returns none if some route would bring a family back too soon.
pub fn Network.of(take years: List<Year>) -> Network? {
  claim (result is not none) == no_early_return(old years)
  claim if result is some(network) { network.years == old years }

  // One crop can stand for all that are like it, of which a large plan has many.
  var kinds = List<Crop>()
  for at, year in years {
    invariant every done in 0..at { kinds.any(kind => are_alike(kind, years[done].crop)) }

    if not kinds.any(kind => are_alike(kind, year.crop)) { kinds.push(year.crop) }
  }

  for done, kind in kinds {
    invariant every at, year in years {
      if kinds[..done].any(other => are_alike(other, year.crop)) {
        not meets(years, at, year.crop, 0)
      }
    }

    is_near = within_reach(years, kind, 0)
    prove every at, year in years {
      if are_alike(kind, year.crop) { is_near[at] == meets(years, at, year.crop, 0) }
    }

    for at, year in years {
      if is_near[at] and are_alike(kind, year.crop) { return none }
    }
  }

  Network { years }
}

// A route is the positions of the years that a field goes through, following the arrows.
pub spec fn is_route(years: [Year], route: [Size]) -> Bool {
  (every at in route { at < years.size })
    and every step in 1..route.size { years[route[step - 1]].next.has(route[step]) }
}

pub proof fn route_meets(
  years: [Year],
  route: [Size],
  from: Int,
  to: Int,
  earlier: Crop,
  years_ago: Int,
) {
  require is_route(years, route), 0 <= from < to < route.size
  require is_too_soon(earlier, years[route[to]].crop, years_ago + to - from)

  claim meets(years, route[from], earlier, years_ago)

  decreases to - from

  if from + 1 < to {
    route_meets(years, route, from + 1, to, earlier, years_ago + 1)
  }
}

// Whichever arrows a crew follows, no family returns to the field before its wait is over.
pub proof fn every_route_waits(network: Network, route: [Size], first: Size, later: Size) {
  require is_route(network.years, route), first < later < route.size

  spec earlier = network.years[route[first]].crop
  spec is_early = is_too_soon(earlier, network.years[route[later]].crop, later - first)
  claim not is_early

  if is_early { route_meets(network.years, route, first, later, earlier, 0) }
}
