// What a field grows if it just carries on round one loop. No schedule may be worse than that.
import ./crops { Crop }
import ./farms { Field }
import ./rotations { Rotation }
import ./rows

// One year of the loop with this number.
data LoopYear { number: Size, position: Size }

// How many of the past's crops are the cycle's too, counting back from this position until they
// differ.
fn years_matched(past: [Crop], cycle: [Crop], position: Size) -> Int {
  for ago in 1..past.size + 1 {
    if past[past.size - ago] != cycle[(position - ago).floor_mod(cycle.size)] { return ago - 1 }
  }

  past.size
}

// Of the years that are safe for the field, returns the first that matches most of its past.
fn best_year(loops: [Rotation], field: Field) -> LoopYear? {
  grown = field.past + [field.present]
  var best: LoopYear? = none, most_matched = -1
  for number, rotation in loops {
    for position in 0..rotation.crops.size {
      if not rows.can_go_round(grown, rotation.crops, position) { continue }
      matched = years_matched(field.past, rotation.crops, position)
      if matched > most_matched {
        best = LoopYear { number, position }
        most_matched = matched
      }
    }
  }

  best
}

// Returns a crop for each year from next year on, or none if no loop has a safe year for the field.
pub fn row(loops: [Rotation], field: Field, years: Size) -> List<Crop>? {
  start = try best_year(loops, field)
  cycle = loops[start.number].crops
  List.filled_by(years, year => cycle[(start.position + 1 + year) % cycle.size])
}
