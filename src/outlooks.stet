// What a field could still grow in each year of its row. The searches for rows all work on these.
import ./crops { Crop }
import ./farms { Farm, Field }
import ./rotations { Rotation }
import ./rows

// One way to fill a year. In the last year it's a position on a loop, so it also commits the field
// to the lap in `onward`.
data Choice { crop: Crop, onward: List<Crop> }

// Whether `earlier` keeps out neither the choice, `years_apart` years later, nor what that leads
// to.
fn Choice.can_come_after(self, earlier: Crop, years_apart: Int) -> Bool {
  for index, later in @onward {
    if earlier.keeps_out(later, years_apart + 1 + index) { return false }
  }

  not earlier.keeps_out(@crop, years_apart)
}

fn Choice.fits(self, farm: Farm, earlier: Crop, years_apart: Int) -> Bool {
  (years_apart > 1 or farm.may_follow(earlier, @crop)) and @can_come_after(earlier, years_apart)
}

// The numbers of the choices that are still open, for each year that's left.
pub type Outlook = List<List<Size>>

// The searches limit their effort and not their time, so that a farm always gets the same table. A
// unit is about as much work as looking at one pair of choices.
pub fn effort_of_a_step(outlook: Outlook) -> Int { 100 + outlook.sum(open => 100 + 10 * open.size) }

// A field before any of its row is decided, with the id of the crop that it has now.
pub data Start { crop_id: Size, outlook: Outlook }

// Every rule for a row is about two of its years, so a row is good if each two of its choices fit.
pub type Choices {
  pub readonly years: Size,
  all: List<Choice>,  // Each crop's number is its id. The loops' positions come after.
  // By the earlier crop, the years in between and the later choice.
  fitting: List<List<List<Bool>>>,
  detours: List<List<Bool>>,  // By the earlier crop and the next choice.
}

pub fn Choices.new(farm: Farm, loops: [Rotation], years: Size) -> Choices {
  require years > 0

  var all = farm.crops.map(crop => Choice { crop, onward: [] })
  for rotation in loops {
    for position, crop in rotation.crops {
      onward = rotation.crops[position + 1..] + rotation.crops[..position + 1]
      all.push(Choice { crop, onward })
    }
  }

  fitting = farm.crops.map(earlier => {
    List.filled_by(years, between => all.map(choice => choice.fits(farm, earlier, between + 1)))
  })

  detours =
    farm.crops.map(earlier => all.map(choice => rows.is_detour(loops, earlier, choice.crop)))
  Choices { years, all, fitting, detours }
}

pub spec fn Choices.allows(self, crop_id: Int, between: Int, choice: Int) -> Bool {
  0 <= crop_id < @fitting.size
    and 0 <= between < @fitting[crop_id].size
    and 0 <= choice < @fitting[crop_id][between].size
    and @fitting[crop_id][between][choice]
}

// Whether each two of these choices fit. All but the last have to be crops.
pub spec fn Choices.fit_together(self, way: [Size]) -> Bool {
  every later in 0..way.size {
    every earlier in 0..later {
      way[earlier] < @all.size
        and @all[way[earlier]].crop.id == way[earlier]
        and @allows(way[earlier], later - earlier - 1, way[later])
    }
  }
}

// Whether the way's last choices are all still open in these years.
pub spec fn is_open(years: [List<Size>], way: [Size]) -> Bool {
  years.size <= way.size
    and every year in 0..years.size { years[year].has(way[way.size - years.size + year]) }
}

pub fn Choices.crop(self, choice: Size) -> read Crop { @all[choice].crop }

pub fn Choices.may_follow(self, crop_id: Size, choice: Size) -> Bool {
  @fitting[crop_id][0][choice]
}

pub fn Choices.is_detour(self, crop_id: Size, choice: Size) -> Bool { @detours[crop_id][choice] }

pub fn Choices.start(self, field: Field) -> Start {
  crop_count = @fitting.size
  outlook = List.filled_by(@years, year => {
    List<Size>.filled_by(@all.size, number => number).filter(number => {
      is_on_loop = number >= crop_count
      is_on_loop == (year + 1 == @years) and @suits_past(number, field.past, year + 1)
    })
  })

  Start { crop_id: field.present.id, outlook: @after(field.present.id, outlook) }
}

fn Choices.suits_past(self, choice: Size, past: [Crop], years_ahead: Int) -> Bool {
  for index, earlier in past {
    if not @all[choice].can_come_after(earlier, past.size - index + years_ahead) { return false }
  }

  true
}

spec fn Choices.can_follow(self, crop_id: Size, years: [List<Size>], way: [Size]) -> Bool {
  @fit_together(way)
    and is_open(years, way)
    and every year in 0..years.size { @allows(crop_id, year, way[way.size - years.size + year]) }
}

// Returns what's left of some years, if the field has this crop in the year before them. A choice
// that nothing can follow is left out too, so a dead end usually shows as an empty first year.
pub fn Choices.after(self, crop_id: Size, years: [List<Size>]) -> Outlook {
  claim result.size == years.size
  claim every way: List<Size> {
    if @can_follow(crop_id, years, way) { is_open(result, way) }
  }

  var outlook = List.filled(years.size, List<Size>())
  for year in reverse 0..years.size {
    invariant outlook.size == years.size
    invariant every way: List<Size> {
      if @can_follow(crop_id, years, way) {
        every done in year..years.size { outlook[done].has(way[way.size - years.size + done]) }
      }
    }

    fits = @fitting[crop_id][year]
    open = years[year].filter(choice => {
      fits[choice]
        and (year + 1 == years.size or outlook[year + 1].any(next => @may_follow(choice, next)))
    })

    outlook[year] = open
  }

  outlook
}

// Returns the outlook once a choice is made for the first of these years.
pub fn Choices.with_first(self, choice: Size, years: [List<Size>]) -> Outlook {
  claim result.size == years.size - 1
  claim every way: List<Size> {
    if @fit_together(way) and is_open(years, way) and way[way.size - years.size] == choice {
      is_open(result, way)
    }
  }

  @after(@crop(choice).id, years[1..])
}
