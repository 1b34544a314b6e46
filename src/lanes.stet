// Gives each year and arrow of a wheel a lane, which is a ring around its center. The first loop
// has lane 0, and branches go outside it, so that no arrow runs through a year or along another.
import ./wheels { Loop, Wheel }

pub type Lanes {
  years: Map<Size, Int> = Map(),
  links: Map<(Size, Size), Int> = Map(),  // An arrow uses its lane in the sectors that it skips.
  taken: Set<(Int, Int)> = Set(),         // Each is a sector and a lane.
  pub readonly count: Int = 1,
}

pub fn Lanes.new(wheel: Wheel) -> Lanes {
  var lanes = Lanes {}
  ring = wheel.loops[0].years
  lanes.place(ring + [ring[0]], List.filled_by(wheel.sector_count, sector => sector), 0)
  for later in wheel.loops[1..] {
    for branch in lanes.new_branches(later) { lanes.place_branch(wheel, branch) }
  }

  lanes
}

pub fn Lanes.of_year(self, at: Size) -> Int { @years.get(at) else panic("every year is on a loop") }

pub fn Lanes.of_link(self, from: Size, to: Size) -> Int {
  @links.get((from, to)) else panic("every arrow is on a loop")
}

// Returns the parts of the loop that have no lane yet. Each begins and ends at a year that has one.
fn Lanes.new_branches(self, along: Loop) -> List<List<Size>> {
  var branches = List<List<Size>>()
  for position, from in along.years {
    if not @years.has(from) { continue }
    var branch: List<Size> = [from]
    while branch.size == 1 or not @years.has(branch[branch.size - 1]) {
      branch.push(along.years[(position + branch.size) % along.years.size])
    }

    if not @links.has((from, branch[1])) { branches.push(branch) }
  }

  branches
}

// Uses the free lane that's nearest to the branch's two ends.
fn Lanes.place_branch(edit self, wheel: Wheel, branch: [Size]) {
  (from, to) = (branch[0], branch[branch.size - 1])
  passed = List.filled_by(
    wheel.distance(from, to) - 1,
    step => (wheel.sectors[from] + 1 + step) % wheel.sector_count,
  )
  free = List
    .filled_by(@count + 1, lane => lane)
    .filter(lane => passed.all(sector => not @taken.has((sector, lane))))
  nearest = free.min_by(lane => (lane - @of_year(from)).abs() + (lane - @of_year(to)).abs())
    else panic("a new lane is always free")
  @place(branch, passed, nearest)
}

fn Lanes.place(edit self, route: [Size], sectors: [Int], lane: Int) {
  for step in 1..route.size {
    _ = @years.get_or_insert(route[step], lane)
    @links[(route[step - 1], route[step])] = lane
  }

  for sector in sectors { @taken.add((sector, lane)) }
  @count = max(@count, lane + 1)
}
