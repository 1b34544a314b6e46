// The terms for the claims that a search of the choices misses no good row.
part of outlooks

spec fn Choice.has_waited(self, earlier: Crop, years_apart: Int) -> Bool {
  not is_too_soon(earlier, @crop, years_apart)
    and every index, later in @onward { not is_too_soon(earlier, later, years_apart + 1 + index) }
}

spec fn Choice.is_at(self, cycle: [Crop], position: Int) -> Bool {
  0 <= position < cycle.size
    and @crop == cycle[position]
    and @onward.size == cycle.size
    and every index, later in @onward { later == cycle[(position + 1 + index) % cycle.size] }
}

pub spec fn Choices.allows(self, crop_id: Int, between: Int, choice: Int) -> Bool {
  0 <= crop_id < @fitting.size
    and 0 <= between < @fitting[crop_id].size
    and 0 <= choice < @fitting[crop_id][between].size
    and @fitting[crop_id][between][choice]
}

// Whether each two of these choices fit. All but the last have to be crops.
pub spec fn Choices.fit_together(self, way: [Size]) -> Bool {
  every later in 0..way.size {
    every earlier in 0..later {
      way[earlier] < @all.size
        and @all[way[earlier]].crop.id == way[earlier]
        and @allows(way[earlier], later - earlier - 1, way[later])
    }
  }
}

// Whether the way's last choices are all still open in these years.
pub spec fn is_open(years: [List<Size>], way: [Size]) -> Bool {
  years.size <= way.size
    and every year in 0..years.size { years[year].has(way[way.size - years.size + year]) }
}

// Whether there's a choice for each crop and each position on a loop, and they fit wherever the
// rules let them.
pub spec fn Choices.are_for(self, farm: Farm, loops: [Rotation]) -> Bool {
  @fitting.size == farm.crops.size <= @all.size
    and (every id, crop in farm.crops { @all[id].crop == crop and @all[id].onward.is_empty() })
    and (every rotation in loops {
      every position in 0..rotation.crops.size {
        any number in farm.crops.size..@all.size { @all[number].is_at(rotation.crops, position) }
      }
    })
    and every id, earlier in farm.crops {
      every between in 0..@years {
        every number, choice in @all {
          if (between > 0 or farm.may_follow(earlier, choice.crop))
              and choice.has_waited(earlier, between + 1) {
            @allows(id, between, number)
          }
        }
      }
    }
}

// Whether the field could take these choices, one in each year, with the last on a loop.
pub spec fn Choices.suit(self, field: Field, way: [Size]) -> Bool {
  way.size == @years and @fit_together(way) and every year, number in way {
    @is_left_by(field.past, year, number) and @allows(field.present.id, year, number)
  }
}

pub spec fn Choices.none_suit(self, field: Field) -> Bool {
  every way: List<Size> { not @suit(field, way) }
}

pub spec fn Choices.keep(self, way: [Size], booking: Booking) -> Bool {
  booking.year < way.size
    and way[booking.year] < @all.size
    and @all[way[booking.year]].crop.id == booking.crop.id
}

pub spec fn Choices.count_kept(self, way: [Size], booked: [Booking]) -> Int {
  booked.count(booking => @keep(way, booking))
}

pub spec fn Choices.keep_at_most(self, field: Field, most: Int) -> Bool {
  every way: List<Size> {
    if @suit(field, way) { @count_kept(way, field.bookings) <= most }
  }
}

spec fn Choices.is_left_by(self, past: [Crop], year: Int, number: Int) -> Bool {
  0 <= number < @all.size
    and (number >= @fitting.size) == (year + 1 == @years)
    and every index, earlier in past {
      @all[number].has_waited(earlier, past.size - index + year + 1)
    }
}

// Whether the way is open in these years, and also fits this crop in the year before them.
spec fn Choices.can_follow(self, crop_id: Size, years: [List<Size>], way: [Size]) -> Bool {
  @fit_together(way)
    and is_open(years, way)
    and every year in 0..years.size { @allows(crop_id, year, way[way.size - years.size + year]) }
}

// The choices leave out no good row.
pub proof fn good_row_suits(
  choices: Choices,
  farm: Farm,
  loops: [Rotation],
  field: Field,
  row: [Crop],
) {
  require choices.are_for(farm, loops), row.size == choices.years > 0
  require farm.declares(field.present), farm.declares_all(row)
  require is_good_row(farm, loops, field, row)

  claim any way: List<Size> {
    choices.suit(field, way)
      and choices.count_kept(way, field.bookings) == bookings.count_in(field.bookings, row)
  }

  grown = field.past + [field.present] + row
  prove every rotation in loops {
    every position in 0..rotation.crops.size {
      every number in farm.crops.size..choices.all.size {
        if ends_on(grown, rotation.crops, position)
            and choices.all[number].is_at(rotation.crops, position) {
          choices.suit(field, way_of(row, number))
            and choices.count_kept(way_of(row, number), field.bookings)
              == bookings.count_in(field.bookings, row)
        }
      }
    }
  } by {
    ending_suits(choices, farm, loops, field, row, rotation.crops, position, number)
  }
}

spec fn way_of(row: [Crop], ending: Size) -> [Size] {
  row[..row.size - 1].map(crop => crop.id) + [ending]
}

proof fn ending_suits(
  choices: Choices,
  farm: Farm,
  loops: [Rotation],
  field: Field,
  row: [Crop],
  cycle: [Crop],
  position: Int,
  ending: Size,
) {
  require choices.are_for(farm, loops), row.size == choices.years > 0
  require farm.declares(field.present), farm.declares_all(row)
  require farm.crops.size <= ending < choices.all.size

  spec grown = field.past + [field.present] + row
  spec first = field.past.size + 1

  require rows.keeps_rules(farm, grown, first), ends_on(grown, cycle, position)
  require choices.all[ending].is_at(cycle, position)

  claim choices.suit(field, way_of(row, ending))
  claim choices.count_kept(way_of(row, ending), field.bookings)
    == bookings.count_in(field.bookings, row)

  // Each choice has waited after every earlier crop, so the table of what fits allows it.
  way = way_of(row, ending)
  prove every year, number in way {
    every earlier in 0..first + year {
      choices.all[number].has_waited(grown[earlier], first + year - earlier)
    }
  }

  prove every year, number in way {
    every earlier in first - 1..first + year {
      choices.allows(grown[earlier].id, first + year - earlier - 1, number)
    }
  }
}
