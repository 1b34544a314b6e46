// Reads a finished table: where it misses the needs, and where it takes a detour. The report and
// the checks use this. The searches keep counts of their own, and mustn't use these.
import ./crops { Crop }
import ./farms { Field }
import ./needs { FieldCount, Need }
import ./rotations { Rotation }
import ./rows

// A crop for each year from next year on, or none if the field has no good row. A table has one of
// these for each of the farm's fields.
pub type Row = List<Crop>?

// A year is counted from 0, which is next year.
pub data Miss { year: Size, need: Need, has: FieldCount }

pub spec fn counts_for(found: Row, year: Int, need: Need) -> Bool {
  found is some(row) and 0 <= year < row.size and need.crop_ids.has(row[year].id)
}

pub spec fn is_miss(table: [Row], years: Size, needed: [Need], miss: Miss) -> Bool {
  miss.year < years
    and needed.has(miss.need)
    and miss.has == table.count(row => counts_for(row, miss.year, miss.need))
    and (miss.has < miss.need.fewest or (miss.need.most is some(most) and miss.has > most))
}

pub fn fields_for(table: [Row], year: Size, need: Need) -> FieldCount {
  claim result == table.count(row => counts_for(row, year, need))

  table.count(found => found is some(row) and year < row.size and need.crop_ids.has(row[year].id))
}

pub fn misses(table: [Row], years: Size, needed: [Need]) -> List<Miss> {
  claim every miss: Miss { result.has(miss) == is_miss(table, years, needed, miss) }

  var found = List<Miss>()
  for year in 0..years {
    for need in needed {
      has = fields_for(table, year, need)
      if need.missed_by(has) > 0 { found.push(Miss { year, need, has }) }
    }
  }

  found
}

// Whether the step into this year of the field's row is a detour.
pub fn is_detour(loops: [Rotation], field: Field, row: [Crop], year: Size) -> Bool {
  before = if year == 0 { field.present } else { row[year - 1] }
  rows.is_detour(loops, before, row[year])
}
