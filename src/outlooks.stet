// What a field could still grow in each year of its row. The searches for rows all work on these.
//
// A search tries choices, which it knows by their numbers, and a "way" is one of those for each
// year. A "row" has the ids of their crops. `Choices.crop` and `Choices.row_of` convert.
part outlook_claims

import ./bookings { Booking }
import ./crops { Crop, is_too_soon }
import ./farms { Farm, Field }
import ./rotations { Rotation }
import ./rows { ends_on, is_good_row }

// One way to fill a year. In the last year it's a position on a loop, so it also commits the field
// to the lap in `onward`.
data Choice { crop: Crop, onward: List<Crop> }

// Whether `earlier` keeps out neither the choice, `years_apart` years later, nor its lap.
fn Choice.can_come_after(self, earlier: Crop, years_apart: Int) -> Bool {
  claim result == @has_waited(earlier, years_apart)

  for index, later in @onward {
    if earlier.keeps_out(later, years_apart + 1 + index) { return false }
  }

  not earlier.keeps_out(@crop, years_apart)
}

fn Choice.fits(self, farm: Farm, earlier: Crop, years_apart: Int) -> Bool {
  (years_apart > 1 or farm.may_follow(earlier, @crop)) and @can_come_after(earlier, years_apart)
}

// The numbers of the choices that are still open, for each year that's left.
pub type Outlook = List<List<Size>>

// The searches limit their effort and not their time, so that a farm always gets the same table. A
// unit is about as much work as looking at one pair of choices.
pub fn effort_of_a_step(outlook: Outlook) -> Int { 100 + outlook.sum(open => 100 + 10 * open.size) }

// A field before any of its row is decided, with the id of the crop that it has now. Its row may
// come from any of the outlooks. There's just one, unless some of its bookings clash.
pub data Start { crop_id: Size, outlooks: List<Outlook> }

// Every rule for a row is about two of its years, so a row is good if each two of its choices fit.
pub type Choices {
  pub readonly years: Size,
  all: List<Choice>,  // The farm's crops in order, and then the loops' positions.

  // By the earlier crop, the years in between and the later choice.
  fitting: List<List<List<Bool>>>,
  detours: List<List<Bool>>,  // By the earlier crop and the next.

  // By the earlier choice and the next, so that a search's inner loops needn't look up a crop. A
  // position on a loop is always in the last year, so it's never the earlier one.
  following_choices: List<List<Bool>>,
  detour_choices: List<List<Bool>>,
}
  claim every choice, following in @following_choices {
    choice < @all.size and every next in 0..following.size {
      following[next] == @allows(@all[choice].crop.id, 0, next)
    }
  }

pub fn Choices.new(farm: Farm, loops: [Rotation], years: Size) -> Choices {
  require years > 0

  claim result.years == years and result.are_for(farm, loops)

  var all = farm.crops.map(crop => Choice { crop, onward: [] })
  for rotation in loops {
    for position, crop in rotation.crops {
      length = rotation.crops.size
      onward = List.filled_by(length, index => rotation.crops[(position + 1 + index) % length])
      all.push(Choice { crop, onward })
    }
  }

  fitting = farm.crops.map(earlier => {
    List.filled_by(years, between => all.map(choice => choice.fits(farm, earlier, between + 1)))
  })

  detours =
    farm.crops.map(earlier => farm.crops.map(later => rows.is_detour(loops, earlier, later)))
  earlier_ids = all[..farm.crops.size].map(choice => choice.crop.id)
  following_choices = earlier_ids.map(id => copy fitting[id][0])
  detour_choices = earlier_ids.map(id => all.map(choice => detours[id][choice.crop.id]))
  Choices { years, all, fitting, detours, following_choices, detour_choices }
}

pub fn Choices.crop(self, choice: Size) -> read Crop { @all[choice].crop }

pub fn Choices.row_of(self, way: [Size]) -> List<Size> { way.map(choice => @crop(choice).id) }

// Returns, by each choice's number, whether it may come in the year after this one.
pub fn Choices.that_may_follow(self, choice: Size) -> [Bool] { @following_choices[choice] }

// Returns, by each choice's number, whether the step to it from this one is a detour.
pub fn Choices.that_are_detours(self, choice: Size) -> [Bool] { @detour_choices[choice] }

pub fn Choices.is_detour(self, earlier_id: Size, later_id: Size) -> Bool {
  @detours[earlier_id][later_id]
}

// Returns the outlook for all of a field's good rows, whatever it has booked.
pub fn Choices.outlook_for(self, field: Field) -> Outlook {
  claim result.size == @years
  claim every way: List<Size> {
    if @suit(field, way) { @fit_together(way) and is_open(result, way) }
  }

  years = List.filled_by(@years, year => @left_by(field.past, year))
  @after(field.present.id, years)
}

// Returns the choices for one year of the row that a field's past doesn't keep out.
fn Choices.left_by(self, past: [Crop], year: Size) -> List<Size> {
  claim every number in 0..@all.size {
    if @is_left_by(past, year, number) { result.has(number) }
  }

  var open = List<Size>()
  for number in 0..@all.size {
    is_on_loop = number >= @fitting.size
    if is_on_loop == (year + 1 == @years) and @suits_past(number, past, year + 1) {
      open.push(number)
    }
  }

  open
}

fn Choices.suits_past(self, choice: Size, past: [Crop], years_ahead: Int) -> Bool {
  for index, earlier in past {
    if not @all[choice].can_come_after(earlier, past.size - index + years_ahead) { return false }
  }

  true
}

// Returns what's left of some years, if the field has this crop in the year before them. A choice
// that nothing can follow is left out too, so a dead end usually shows as an empty first year.
pub fn Choices.after(self, crop_id: Size, years: [List<Size>]) -> Outlook {
  claim result.size == years.size
  claim every way: List<Size> {
    if @can_follow(crop_id, years, way) { is_open(result, way) }
  }

  var outlook = List.filled(years.size, List<Size>())
  for year in reverse 0..years.size {
    invariant every way: List<Size> {
      if @can_follow(crop_id, years, way) {
        every done in year..years.size { outlook[done].has(way[way.size - years.size + done]) }
      }
    }

    fits = @fitting[crop_id][year]
    open = years[year].filter(choice => {
      fits[choice] and (year + 1 == years.size or @leads_to_any(choice, outlook[year + 1]))
    })

    outlook[year] = open
  }

  outlook
}

fn Choices.leads_to_any(self, choice: Size, next_year: [Size]) -> Bool {
  may_follow = @that_may_follow(choice)
  next_year.any(next => may_follow[next])
}

// Returns the outlook once a choice is made for the first of these years.
pub fn Choices.with_first(self, choice: Size, years: [List<Size>]) -> Outlook {
  claim result.size == years.size - 1
  claim every way: List<Size> {
    if @fit_together(way) and is_open(years, way) and way[way.size - years.size] == choice {
      is_open(result, way)
    }
  }

  @after(@crop(choice).id, years[1..])
}

// Returns what's left of a field's outlook, if its row has to have this booking. The other years
// lose the choices that clash with it, so that a search doesn't find that out again on every path.
pub fn Choices.with_booking(self, field: Field, outlook: Outlook, booking: Booking) -> Outlook {
  require booking.year < outlook.size == @years

  claim result.size == @years
  claim every way: List<Size> {
    if @suit(field, way) and is_open(outlook, way) and @keep(way, booking) { is_open(result, way) }
  }

  booked = outlook[booking.year].filter(choice => @crop(choice).id == booking.crop.id)
  years = List.filled_by(outlook.size, year => {
    outlook[year].filter(choice => {
      if year < booking.year {
        booked.any(later => @fitting[@crop(choice).id][booking.year - year - 1][later])
      } else if year > booking.year {
        @fitting[booking.crop.id][year - booking.year - 1][choice]
      } else {
        booked.has(choice)
      }
    })
  })

  @after(field.present.id, years)
}
