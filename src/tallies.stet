// Counts the fields for each need in one year, as a search adds crops and takes them away.
import ./farms { Farm }
import ./needs { FieldCount, Need }

pub type Tally {
  needs: read List<Need>,
  needs_of: List<List<Size>>,  // For each crop, the positions of the needs that it counts for.
  counts: List<FieldCount>,

  // This is counted from the misses of a year with no fields, since a need may be as large as an
  // Int.
  pub readonly misses: Int = 0,
}

pub fn Tally.new(farm: Farm) -> Tally {
  var needs_of = List.filled(farm.crops.size, List<Size>())
  for index, need in farm.needs {
    for id in need.crop_ids { needs_of[id].push(index) }
  }

  Tally { needs: farm.needs, needs_of, counts: List<FieldCount>.filled(farm.needs.size, 0) }
}

// How many more misses there would be with one more field of this crop.
pub fn Tally.cost_of(self, crop_id: Size) -> Int {
  @needs_of[crop_id].sum(index => {
    @needs[index].missed_by(@counts[index] + 1) - @needs[index].missed_by(@counts[index])
  })
}

// Returns a rate for this crop, such that any change of crops adds at least as many misses as the
// rates of those that come, less the rates of those that go.
pub fn Tally.rate_of(self, crop_id: Size, is_precious: Bool) -> Int {
  @needs_of[crop_id].sum(index => @needs[index].rate_at(@counts[index], is_precious))
}

pub fn Tally.add(edit self, crop_id: Size) {
  @misses += @cost_of(crop_id)
  for index in @needs_of[crop_id] { @counts[index] += 1 }
}

pub fn Tally.remove(edit self, crop_id: Size) {
  for index in @needs_of[crop_id] { @counts[index] -= 1 }
  @misses -= @cost_of(crop_id)
}

// One miss costs more than a detour in every cell of a table, where each detour costs 1.
pub fn miss_price(fields: Size, years: Size) -> Int { fields * years + 1 }
