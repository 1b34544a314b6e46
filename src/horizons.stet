// How many years ahead a schedule looks, and how those years are written. A booking has the same
// limit as `--ahead`, so that some table can always reach it.
import ./farms { Farm }

pub const most_years_ahead = 10

const usual_years_ahead = 5  // The help for `--ahead`, in main.stet, gives this number too.

// How long a schedule is, if the grower doesn't say. One that stopped short of a booking could lead
// its field to where that can't be kept.
pub fn default_for(farm: Farm) -> Size {
  var years: Size = usual_years_ahead
  for field in farm.fields {
    for booking in field.bookings { years = max(years, booking.year + 1) }
  }

  years
}

// A year is counted from 0, which is next year.
pub fn year_label(year: Size) -> Text { "+{year + 1}" }

// Reads a year that's written just as in a schedule's heading.
pub fn parse_year(text: Str) -> Size? {
  for year in 0..most_years_ahead {
    if text == year_label(year) { return year }
  }

  none
}
