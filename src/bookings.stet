// A crop that the grower has settled on, for one field in one year.
import ./crops { Crop }

pub const most_years_ahead = 10

// A year is counted from 0, which is next year.
pub data Booking { crop: Crop, year: Size }

pub fn Booking.is_in(self, row: [Crop]) -> Bool { @year < row.size and row[@year].id == @crop.id }

// How many of these bookings a row has.
pub spec fn count_in(booked: [Booking], row: [Crop]) -> Int {
  booked.count(booking => booking.year < row.size and row[booking.year].id == booking.crop.id)
}

pub fn year_label(year: Size) -> Text { "+{year + 1}" }

// Reads a year that's written just as in a schedule's heading.
pub fn parse_year(text: Str) -> Size? {
  for year in 0..most_years_ahead {
    if text == year_label(year) { return year }
  }

  none
}
