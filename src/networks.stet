// Years that are linked by arrows, in such a way that every route along them is safe.
//
// It isn't enough to test each junction by itself. Two switches that are each safe can make a
// shortcut when a crew takes both, so the rule here is about all routes.
import ./crops { Crop, Family, is_too_soon }

// `next` has the positions of the years that this one's arrows lead to.
pub data Year { crop: Crop, next: List<Size> }

pub type Network { pub readonly years: List<Year> }
  claim no_early_return(@years)

// Whether some route from the year at `from` gets to the family in `steps` years or fewer.
pub spec fn meets(years: [Year], from: Int, family_id: Int, steps: Int) -> Bool {
  claim if result {
    any year in years { year.crop.family.id == family_id }
  }

  decreases steps

  if steps <= 0 or not 0 <= from < years.size { return false }
  any to in years[from].next {
    to < years.size
      and (years[to].crop.family.id == family_id or meets(years, to, family_id, steps - 1))
  }
}

pub spec fn no_early_return(years: [Year]) -> Bool {
  every at, year in years {
    not meets(years, at, year.crop.family.id, year.crop.family.wait)
  }
}

// Returns, for each year, whether some route from it gets to the family within `steps` years.
pub fn within_reach(years: [Year], family_id: Size, steps: Size) -> List<Bool> {
  claim result.size == years.size
  claim every from in 0..years.size { result[from] == meets(years, from, family_id, steps) }

  var is_near = List.filled(years.size, false)

  // A family that's on no loop may have any wait, such as a million years.
  if not years.any(year => year.crop.family.id == family_id) { return is_near }
  for done in 0..steps {
    invariant every from in 0..years.size { is_near[from] == meets(years, from, family_id, done) }

    is_near =
      years.map(year => year.next.any(to => years[to].crop.family.id == family_id or is_near[to]))
  }

  is_near
}

// Returns none if some route would bring a family back too soon.
pub fn Network.of(take years: List<Year>) -> Network? {
  claim (result is not none) == no_early_return(old years)
  claim if result is some(network) { network.years == old years }

  var families = List<Family>()
  for at, year in years {
    invariant every earlier in 0..at { families.has(years[earlier].crop.family) }

    families.push_unique(year.crop.family)
  }

  for done, family in families {
    invariant every at, year in years {
      if families[..done].has(year.crop.family) {
        not meets(years, at, year.crop.family.id, year.crop.family.wait)
      }
    }

    is_near = within_reach(years, family.id, family.wait)
    for at, year in years {
      if is_near[at] and year.crop.family == family { return none }
    }
  }

  Network { years }
}

// A route is the positions of the years that a field goes through, following the arrows.
pub spec fn is_route(years: [Year], route: [Size]) -> Bool {
  (every at in route { at < years.size })
    and every step in 1..route.size { years[route[step - 1]].next.has(route[step]) }
}

pub proof fn route_meets(years: [Year], route: [Size], from: Int, to: Int, steps: Int) {
  require is_route(years, route), 0 <= from < to < route.size, to - from <= steps

  claim meets(years, route[from], years[route[to]].crop.family.id, steps)

  decreases to - from

  if from + 1 < to { route_meets(years, route, from + 1, to, steps - 1) }
}

// Whichever arrows a crew follows, no family returns to the field before its wait is over.
pub proof fn every_route_waits(network: Network, route: [Size], first: Size, later: Size) {
  require is_route(network.years, route), first < later < route.size

  spec family = network.years[route[first]].crop.family
  claim not is_too_soon(
    network.years[route[first]].crop,
    network.years[route[later]].crop,
    later - first,
  )

  if later - first <= family.wait { route_meets(network.years, route, first, later, family.wait) }
}
