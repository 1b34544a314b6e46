// Finds each field's present place on the wheels.
//
// A network is safe for a field that has always followed it. A real field may have come some other
// way, so it may have to keep to one loop for a while before every arrow is safe for it.
import ./crops { Crop, is_too_soon }
import ./farms { Field }
import ./networks { Network, Year, is_route, meets, route_meets, within_reach }
import ./wheels { Loop, Wheel, follows_arrows }

// `path` begins with the year that the field is in now. Any others are the years that it has to go
// through next, which are all on the loop with this number.
pub data Place { wheel: Size, loop_number: Size, path: List<Size> } where path.size > 0

pub fn Place.year(self) -> Size { @path[0] }

// For how many years the field has to keep to its loop.
pub fn Place.years_held(self) -> Size { @path.size - 1 }

// Whether the path goes round the loop in order, from one of its years.
pub spec fn keeps_to(along: Loop, path: [Size]) -> Bool {
  any start in 0..along.years.size {
    every step, at in path { at == along.years[(start + step) % along.years.size] }
  }
}

// Whether nothing that's too soon after `earlier`, which was grown `years_ago` years before the
// path begins, is met along the path or on any route from its end.
pub spec fn stays_away(years: [Year], path: [Size], earlier: Crop, years_ago: Int) -> Bool {
  path.size > 0
    and (every step in 1..path.size {
      path[step] < years.size and not is_too_soon(earlier, years[path[step]].crop, years_ago + step)
    })
    and not meets(years, path[path.size - 1], earlier, years_ago + path.size - 1)
}

pub spec fn respects_past(years: [Year], field: Field, path: [Size]) -> Bool {
  every index, crop in field.past { stays_away(years, path, crop, field.past.size - index) }
}

fn keeps_away(years: [Year], path: [Size], earlier: Crop, years_ago: Size) -> Bool {
  require path.size > 0, every at in path { at < years.size }

  claim result == stays_away(years, path, earlier, years_ago)

  for step in 1..path.size {
    if earlier.keeps_out(years[path[step]].crop, years_ago + step) { return false }
  }

  not within_reach(years, earlier, years_ago + path.size - 1)[path[path.size - 1]]
}

fn is_safe_path(years: [Year], field: Field, path: [Size]) -> Bool {
  require path.size > 0, every at in path { at < years.size }

  claim result == respects_past(years, field, path)

  for index, crop in field.past {
    if not keeps_away(years, path, crop, field.past.size - index) { return false }
  }

  true
}

// Returns the fewest years of the loop, from `position` on, after which any route is safe.
fn shortest_safe_path(years: [Year], field: Field, along: Loop, position: Size) -> List<Size>? {
  claim if result is some(path) {
    path.size > 0 and path[0] == along.years[position] and respects_past(years, field, path)
  }

  claim if result is some(path) { keeps_to(along, path) }
  claim if result is some(path) and follows_arrows(years, along.years) { is_route(years, path) }

  // Every wait in a network is shorter than some loop, so a longer path than this wouldn't help.
  var path: List<Size> = [along.years[position]]
  for step in 1..=years.size {
    invariant every done, at in path { at == along.years[(position + done) % along.years.size] }

    if is_safe_path(years, field, path) { return path }
    path.push(along.years[(position + step) % along.years.size])
  }

  none
}

// How many of the field's past years can be traced back along the arrows from this one.
fn years_traced(years: [Year], field: Field, from: Size) -> Int {
  var reached: List<Size> = [from], count = 0
  for crop in reverse field.past {
    reached = List<Size>
      .filled_by(years.size, at => at)
      .filter(at => years[at].crop.id == crop.id and years[at].next.any(to => reached.has(to)))
    if reached.is_empty() { break }
    count += 1
  }

  count
}

pub spec fn is_right_place(wheels: [Wheel], field: Field, place: Place) -> Bool {
  opaque

  if place.wheel >= wheels.size { return false }
  years = wheels[place.wheel].network.years
  is_route(years, place.path)
    and years[place.path[0]].crop == field.present
    and respects_past(years, field, place.path)
    and any along in wheels[place.wheel].loops {
      along.number == place.loop_number and keeps_to(along, place.path)
    }
}

// If the field's crop is drawn more than once, this picks the year that best matches its past, and
// then the one that leaves it free soonest. Returns none if the field can't follow any loop.
pub fn find(wheels: [Wheel], field: Field) -> Place? {
  claim if result is some(place) { is_right_place(wheels, field, place) }

  var places = List<Place>()
  for index, wheel in wheels {
    invariant every place in places { is_right_place(wheels, field, place) }

    for along in wheel.loops {
      for position, at in along.years {
        if wheel.network.years[at].crop != field.present { continue }
        path = shortest_safe_path(wheel.network.years, field, along, position) else continue
        places.push(Place { wheel: index, loop_number: along.number, path })
      }
    }
  }

  places.min_by(place => {
    (-years_traced(wheels[place.wheel].network.years, field, place.year()), place.years_held())
  })
}

// If a crew keeps to the place's path and then follows any arrows, no family that the field grew in
// the past returns before its wait is over. The path is itself a route, so there always is one.
pub proof fn past_crops_stay_away(
  wheels: [Wheel],
  field: Field,
  place: Place,
  route: [Size],
  index: Size,
  years_ahead: Size,
) {
  require is_right_place(wheels, field, place)
  require is_route(wheels[place.wheel].network.years, route), place.path.is_prefix_of(route)
  require index < field.past.size, 0 < years_ahead < route.size

  spec years = wheels[place.wheel].network.years
  spec earlier = field.past[index]
  spec years_ago = field.past.size - index
  spec is_early = is_too_soon(earlier, years[route[years_ahead]].crop, years_ago + years_ahead)
  claim not is_early

  held = place.path.size - 1
  if is_early and held < years_ahead {
    route_meets(years, route, held, years_ahead, earlier, years_ago + held)
  }
}
