// Joins rotations into wheels. A wheel is a group of loops that share years, around one center.
import ./networks { Network, Year }
import ./rotations { Rotation }

// `number` is the rotation's position among those chosen, and `years` are positions in the network.
pub data Loop { number: Size, years: List<Size> }

// A wheel is divided into sectors, like a clock's face, and each year is in one. Every loop goes
// round exactly once, so loops only share years that they have in the same order.
pub type Wheel {
  pub readonly network: Network,
  pub readonly loops: List<Loop>,
  pub readonly sectors: List<Int>,  // The sector of each year.
  pub readonly sector_count: Int,
}
  // The picture draws the loops, and the waits are proved of the arrows, so they have to agree.
  claim every along in @loops { follows_arrows(@network.years, along.years) }
  claim every from, year in @network.years {
    every to in year.next {
      any along in @loops { has_step(along.years, from, to) }
    }
  }

// Whether each stop has an arrow to the next, and the last to the first.
pub spec fn follows_arrows(years: [Year], stops: [Size]) -> Bool {
  every position, at in stops {
    at < years.size and years[at].next.has(stops[(position + 1) % stops.size])
  }
}

pub spec fn has_step(stops: [Size], from: Int, to: Int) -> Bool {
  any position in 0..stops.size {
    stops[position] == from and stops[(position + 1) % stops.size] == to
  }
}

// For each year of a new rotation, the wheel's year that it shares, if any.
type Sharing = List<Size?>

// Whether the stops have the rotation's crops, in its order.
pub spec fn shows_rotation(years: [Year], stops: [Size], rotation: Rotation) -> Bool {
  stops.size == rotation.crops.size and every position, at in stops {
    at < years.size and years[at].crop == rotation.crops[position]
  }
}

// Whether each of the wheel's loops shows the rotation that has its number.
pub spec fn shows_only(wheel: Wheel, rotations: [Rotation]) -> Bool {
  every along in wheel.loops {
    along.number < rotations.size
      and shows_rotation(wheel.network.years, along.years, rotations[along.number])
  }
}

pub spec fn has_loop(wheel: Wheel, number: Int) -> Bool {
  any along in wheel.loops { along.number == number }
}

spec fn shares_same_crops(years: [Year], rotation: Rotation, sharing: [Size?]) -> Bool {
  sharing.size == rotation.crops.size and every position, shared in sharing {
    if shared is some(at) {
      at < years.size and years[at].crop == rotation.crops[position]
    }
  }
}

// Returns wheels that together have each rotation once.
pub fn join(rotations: [Rotation]) -> List<Wheel> {
  claim every wheel in result { shows_only(wheel, rotations) }
  claim every number in 0..rotations.size {
    any wheel in result { has_loop(wheel, number) }
  }

  var wheels = List<Wheel>(), waiting = List<Size>.filled_by(rotations.size, number => number)
  while not waiting.is_empty() {
    invariant every number in 0..rotations.size {
      waiting.has(number) or any wheel in wheels { has_loop(wheel, number) }
    }

    first = waiting.remove(0)
    var wheel = Wheel.new(first, rotations[first]), index = 0
    while index < waiting.size {
      invariant shows_only(wheel, rotations)
      invariant every other in 0..rotations.size {
        waiting.has(other) or has_loop(wheel, other) or any done in wheels { has_loop(done, other) }
      }

      number = waiting[index]
      if wheel.best_sharing(rotations[number]) is some(sharing) {
        wheel.add(number, rotations[number], sharing)
        _ = waiting.remove(index)
        index = 0  // One that couldn't join before may be able to share the new years.
      } else {
        index += 1
      }
    }

    wheels.push(wheel)
  }

  wheels
}

fn Wheel.new(number: Size, rotation: Rotation) -> Wheel {
  claim result.loops.size == 1 and result.loops[0].number == number
  claim shows_rotation(result.network.years, result.loops[0].years, rotation)

  length = rotation.crops.size
  (network, years) = linked([], rotation, List<Size?>.filled(length, none))
    else panic("a rotation by itself keeps its waits")
  Wheel {
    network,
    loops: [Loop { number, years }],
    sectors: List.filled_by(length, year => year),
    sector_count: length,
  }
}

// Whether `after` has the years and arrows of `before`, those of a loop, and no other arrow.
spec fn adds_loop(before: [Year], stops: [Size], after: [Year]) -> Bool {
  before.size <= after.size
    and follows_arrows(after, stops)
    and (every at, year in before {
      after[at].crop == year.crop and every to in year.next { after[at].next.has(to) }
    })
    and every from, year in after {
      every to in year.next {
        (from < before.size and before[from].next.has(to)) or has_step(stops, from, to)
      }
    }
}

// Returns the network with the rotation added, and the rotation's years in it, if that's safe.
fn linked(existing: [Year], rotation: Rotation, sharing: Sharing) -> (Network, List<Size>)? {
  proved require shares_same_crops(existing, rotation, sharing)

  claim if result is some((network, stops)) { adds_loop(existing, stops, network.years) }
  claim if result is some((network, stops)) { shows_rotation(network.years, stops, rotation) }

  var years = copy existing, stops = List<Size>()
  for position, crop in rotation.crops {
    invariant every at in existing.size..years.size { years[at].next.is_empty() }

    stops.push(sharing[position] else years.size)
    if sharing[position] is none { years.push(Year { crop, next: [] }) }
  }

  spec unlinked = years
  for position, at in stops {
    invariant every done in 0..position {
      stops[done] < years.size and years[stops[done]].next.has(stops[(done + 1) % stops.size])
    }

    invariant every from, year in years {
      every to in year.next { unlinked[from].next.has(to) or has_step(stops, from, to) }
    }

    years[at].next.push_unique(stops[(position + 1) % stops.size])
  }

  (try Network.of(years), stops)
}

// How many sectors lie clockwise from one year to another. From a year to itself is a whole turn.
pub fn Wheel.distance(self, from: Size, to: Size) -> Int {
  (@sectors[to] - @sectors[from] - 1).floor_mod(@sector_count) + 1
}

// Returns none if the rotation can't safely share any of the wheel's years.
fn Wheel.best_sharing(self, rotation: Rotation) -> Sharing? {
  claim if result is some(sharing) { shares_same_crops(@network.years, rotation, sharing) }

  var candidates = List<Sharing>()
  for position, crop in rotation.crops {
    for at, year in @network.years {
      if year.crop == crop and @sharing_from(rotation, position, at) is some(sharing) {
        candidates.push(sharing)
      }
    }
  }

  candidates.min_by(sharing => sharing.count(shared => shared is none))
}

// Starts with one shared year, and goes round once, sharing each further year that's safe. Sharing
// only ever adds routes, so a year that's unsafe now wouldn't become safe later.
fn Wheel.sharing_from(self, rotation: Rotation, start: Size, anchor: Size) -> Sharing? {
  require @network.years[anchor].crop == rotation.crops[start]

  claim if result is some(sharing) { shares_same_crops(@network.years, rotation, sharing) }

  var sharing = List<Size?>.filled(rotation.crops.size, none), reached = 0
  sharing[start] = anchor
  _ = try linked(@network.years, rotation, sharing)

  clockwise = List<Size>.filled_by(@sectors.size, at => at).sorted_by(at => @distance(anchor, at))
  for offset in 1..rotation.crops.size {
    invariant shares_same_crops(@network.years, rotation, sharing)

    position = (start + offset) % rotation.crops.size
    for at in clockwise {
      is_ahead = reached < @distance(anchor, at) < @sector_count
      if not is_ahead or @network.years[at].crop != rotation.crops[position] { continue }
      sharing[position] = at
      if linked(@network.years, rotation, sharing) is not none {
        reached = @distance(anchor, at)
        break
      }

      sharing[position] = none
    }
  }

  sharing
}

fn Wheel.add(edit self, number: Size, rotation: Rotation, sharing: Sharing) {
  proved require shares_same_crops(@network.years, rotation, sharing)

  claim @loops.size == (old @loops).size + 1 and (old @loops).is_prefix_of(@loops)
  claim @loops[@loops.size - 1].number == number
  claim shows_rotation(@network.years, @loops[@loops.size - 1].years, rotation)
  claim every at, year in old @network.years {
    at < @network.years.size and @network.years[at].crop == year.crop
  }

  (network, years) = linked(@network.years, rotation, sharing) else panic("the sharing was tested")
  @sectors.grow_to(network.years.size, 0)
  for position, shared in sharing {
    from = shared else continue
    var branch = List<Size>(), next = (position + 1) % years.size
    while sharing[next] is none {
      branch.push(years[next])
      next = (next + 1) % years.size
    }

    @assign_sectors(from, branch, years[next])
  }

  @network = network
  @loops.push(Loop { number, years })
}

// Puts a branch's years midway between the two that it joins, and adds sectors if it needs more.
fn Wheel.assign_sectors(edit self, from: Size, branch: [Size], to: Size) {
  spare = @distance(from, to) - 1 - branch.size
  start = @sectors[from]
  if spare < 0 {
    for edit sector in @sectors {
      if sector > start { sector -= spare }
    }

    @sector_count -= spare
  }

  for index, at in branch {
    @sectors[at] = (start + 1 + max(spare, 0) / 2 + index) % @sector_count
  }
}

// Loops are named A to Z, and then AA, AB and so on.
pub fn loop_name(number: Size) -> Text {
  letter = "{Char(u8(65 + number % 26))}"
  if number < 26 { letter } else { loop_name(number / 26 - 1) + letter }
}

// Returns the numbers of the loops that go straight from one year to the other.
pub fn Wheel.loops_between(self, from: Size, to: Size) -> List<Size> {
  @loops.filter(each => each.year_after(from) == to).map(each => each.number)
}

// Returns none if the year isn't on this loop.
pub fn Loop.year_after(self, at: Size) -> Size? { @years[(try @years.find(at) + 1) % @years.size] }

pub fn Loop.year_before(self, at: Size) -> Size? {
  @years[(try @years.find(at) - 1).floor_mod(@years.size)]
}
