// What a field grows if it just carries on round one loop. No schedule may be worse than that.
import ./crops { Crop }
import ./farms { Field }
import ./rotations { Rotation }
import ./rows

// One year of the loop with this number.
data LoopYear { number: Size, position: Size }

// Whether the field had the same crop `ago` years ago as the cycle has that long before a position.
spec fn matches(past: [Crop], cycle: [Crop], position: Int, ago: Int) -> Bool {
  1 <= ago <= past.size
    and cycle.size > 0
    and past[past.size - ago] == cycle[(position - ago).floor_mod(cycle.size)]
}

// How many of the past's crops are the cycle's too, counting back from this position until they
// differ.
fn years_matched(past: [Crop], cycle: [Crop], position: Size) -> Int {
  require position < cycle.size

  claim 0 <= result <= past.size
    and every ago in 1..result + 1 { matches(past, cycle, position, ago) }
  claim not matches(past, cycle, position, result + 1)

  for ago in 1..past.size + 1 {
    if past[past.size - ago] != cycle[(position - ago).floor_mod(cycle.size)] { return ago - 1 }
  }

  past.size
}

// Lower is better: the year that matches most of the past, then the earlier loop, then the earlier
// year.
fn LoopYear.rank(self, loops: [Rotation], field: Field) -> (Int, Int, Int) {
  (-years_matched(field.past, loops[@number].crops, @position), @number, @position)
}

spec fn LoopYear.is_safe(self, loops: [Rotation], field: Field) -> Bool {
  @number < loops.size
    and rows.ends_on(field.past + [field.present], loops[@number].crops, @position)
}

fn safe_years(loops: [Rotation], field: Field) -> List<LoopYear> {
  claim every year: LoopYear { result.has(year) == year.is_safe(loops, field) }

  grown = field.past + [field.present]
  var safe = List<LoopYear>()
  for number, rotation in loops {
    for position in 0..rotation.crops.size {
      invariant every year: LoopYear {
        safe.has(year)
          == ((year.number, year.position) < (number, position) and year.is_safe(loops, field))
      }

      if rows.can_go_round(grown, rotation.crops, position) {
        safe.push(LoopYear { number, position })
      }
    }
  }

  safe
}

// Returns the best of the years that are safe for the field, or none if none is.
fn best_year(loops: [Rotation], field: Field) -> LoopYear? {
  claim if result is some(best) { best.is_safe(loops, field) }
  claim every year: LoopYear {
    if year.is_safe(loops, field) {
      result is some(best) and best.rank(loops, field) <= year.rank(loops, field)
    }
  }

  safe_years(loops, field).min_by(year => year.rank(loops, field))
}

// Returns a crop for each year from next year on, or none if no loop has a safe year for the field.
pub fn row(loops: [Rotation], field: Field, years: Size) -> List<Crop>? {
  start = try best_year(loops, field)
  cycle = loops[start.number].crops
  List.filled_by(years, year => cycle[(start.position + 1 + year) % cycle.size])
}
