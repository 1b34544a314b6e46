// Narrows a field's good rows to those that keep the most of its bookings. The searches for a
// better table only see what's left, so no need or detour can cost a booking.
import ./bookings { Booking }
import ./farms { Field }
import ./first_row
import ./outlooks { Choices, Outlook, Start, is_open }

// Every row from `start` keeps this many bookings, and `row` has the crop ids of one of them.
pub data BookedRows { kept: Int, start: Start, row: List<Size> }

type Search { choices: read Choices, field: read Field, best: BookedRows }

// Returns none if the field has no good row, even without its bookings.
pub fn find(choices: Choices, field: Field) -> BookedRows? {
  claim if result is none { choices.none_suit(field) }
  claim if result is some(found) { choices.keep_at_most(field, found.kept) }

  outlook = choices.outlook_for(field)
  row = choices.row_of(try first_row.find(choices, outlook))
  best = BookedRows { kept: 0, start: Start { crop_id: field.present.id, outlooks: [] }, row }
  var search = Search { choices, field, best }
  search.explore(0, outlook, row, field.bookings.filter(booking => booking.year < choices.years))
  search.best
}

// Tries to keep, and then to leave out, each of the bookings that are still undecided. The outlook
// has this row, and keeps so many of the others.
fn Search.explore(edit self, kept: Int, outlook: Outlook, row: [Size], undecided: [Booking]) {
  require outlook.size == @choices.years

  claim @choices == old @choices and @field == old @field and @best.kept >= old @best.kept
  claim every way: List<Size> {
    if @choices.suit(@field, way) and is_open(outlook, way) {
      kept + @choices.count_kept(way, undecided) <= @best.kept
    }
  }

  if kept + undecided.size < @best.kept { return }
  if undecided.is_empty() {
    if kept > @best.kept {
      @best = BookedRows { kept, start: Start { ..@best.start, outlooks: [] }, row: copy row }
    }

    @best.start.outlooks.push(copy outlook)
    return
  }

  narrowed = @choices.with_booking(@field, outlook, undecided[0])
  if first_row.find(@choices, narrowed) is some(way) {
    @explore(kept + 1, narrowed, @choices.row_of(way), undecided[1..])
  }

  @explore(kept, outlook, row, undecided[1..])
}
