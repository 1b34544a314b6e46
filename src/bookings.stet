// A crop that the grower has settled on, for one field in one year.
import ./crops { Crop }

// A year is counted from 0, which is next year.
pub data Booking { crop: Crop, year: Size }

pub fn Booking.is_in(self, row: [Crop]) -> Bool { @year < row.size and row[@year].id == @crop.id }

// How many of these bookings a row has.
pub spec fn count_in(booked: [Booking], row: [Crop]) -> Int {
  booked.count(booking => booking.year < row.size and row[booking.year].id == booking.crop.id)
}
