// The words in which a schedule is given: the table with its misses, and the warnings.
part of schedules

pub fn Schedule.report(self) -> Text {
  var lines: List<List<Text>> = [
    ["Field", "Now"] + List.filled_by(@years, year => year_label(year)),
  ]
  for index, field in @plan.farm.fields {
    lines.push([field.name, field.present.name] + @cells(field, @rows[index]))
  }

  misses: List<List<Text>> = @misses().map(miss => {
    [year_label(miss.year), miss.need.name, "has {miss.has}, needs {miss.need.label()}"]
  })

  section("Schedule", lines) + section("Misses", misses)
}

fn Schedule.cells(self, field: Field, found: Row) -> List<Text> {
  row = found else return List<Text>.filled(@years, "-")
  List.filled_by(row.size, year => {
    star = if tables.is_detour(@plan.rotations, field, row, year) { "*" } else { "" }
    "{row[year].name}{star}"
  })
}

// Returns what the grower should know besides the table.
pub fn Schedule.warnings(self) -> List<Text> {
  claim every index, field in @plan.farm.fields {
    every booking in field.bookings {
      has_booking(@rows[index], booking) or result.has(@left_out(index, booking))
    }
  }

  var warnings = List<Text>()
  for index, field in @plan.farm.fields {
    if @rows[index] is none {
      warnings.push("no row of {years_text(@years)} ends on a loop for {field_with_history(field)}")
    }

    for booking in field.bookings {
      if not @shows(index, booking) { warnings.push(@left_out(index, booking)) }
    }
  }

  if not @is_known_best {
    warnings.push("the search stopped unsure that this table is the best")
  }

  warnings
}

// Names a booking that the table doesn't show.
fn Schedule.left_out(self, index: Size, booking: Booking) -> Text {
  field = @plan.farm.fields[index]
  named = "{booking.crop.name} is booked for {field.name} in {year_label(booking.year)}"
  if booking.year >= @years { return "{named}, which is later than the table" }
  "{named}, but the table doesn't have it"
}
