// Narrows a field's good rows to those that keep the most of its bookings. The searches for a
// better table only see what's left, so no need or detour can cost a booking.
import ./bookings { Booking }
import ./farms { Field }
import ./first_row
import ./outlooks { Choices, Start }

// Every row from `start` keeps this many bookings, and `row` is one of them.
pub data Found { kept: Int, start: Start, row: List<Size> }

// Returns none if the field has no good row, even without its bookings.
pub fn find(choices: Choices, field: Field) -> Found? {
  start = choices.start(field)
  unbooked = Found { kept: 0, start, row: try first_row.find(choices, start.outlook) }
  var best = copy unbooked
  explore(choices, unbooked, field.bookings.filter(each => each.year < choices.years), edit best)
  best
}

// Tries to keep, and then to leave out, each of the bookings that are still undecided.
fn explore(choices: Choices, so_far: Found, undecided: [Booking], edit best: Found) {
  if so_far.kept + undecided.size <= best.kept { return }
  if undecided.is_empty() {
    best = copy so_far
    return
  }

  start = choices.with_booking(so_far.start, undecided[0])
  if first_row.find(choices, start.outlook) is some(row) {
    explore(choices, Found { kept: so_far.kept + 1, start, row }, undecided[1..], edit best)
  }

  explore(choices, so_far, undecided[1..], edit best)
}
