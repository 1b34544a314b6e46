// The whole answer for a farm, and the words in which both the report and the picture give it.
import ./choosing { all_allowed }
import ./farms { Farm }
import ./places { Place, is_right_place }
import ./rotations { Rotation }
import ./wheels { Wheel, has_loop, loop_name, shows_only }
import ./wording { field_with_history, section, years_text }

// The report and the picture are both made from a Plan, so these claims are about what they show.
pub type Plan {
  pub readonly farm: read Farm,
  pub readonly max_years: Int,
  pub readonly rotations: List<Rotation>,  // A loop's number is its position here.
  pub readonly wheels: List<Wheel>,
  pub readonly places: List<Place?>,  // One for each of the farm's fields.
}
  claim all_allowed(@farm, @rotations)
  claim every wheel in @wheels { shows_only(wheel, @rotations) }
  claim every number in 0..@rotations.size {
    any wheel in @wheels { has_loop(wheel, number) }
  }
  claim @places.size == @farm.fields.size and every index, found in @places {
    if found is some(place) { is_right_place(@wheels, @farm.fields[index], place) }
  }

pub fn Plan.new(farm: Farm, max_years: Int) -> Plan {
  claim result.farm == farm

  rotations = choosing.choose(farm, max_years)
  joined = wheels.join(rotations)
  found = farm.fields.map(field => places.find(joined, field))
  Plan { farm, max_years, rotations, wheels: joined, places: found }
}

// Whichever arrow a crew follows, the farm lets the crop at its head follow the one at its tail.
pub proof fn every_arrow_is_allowed(plan: Plan, wheel: Wheel, from: Size, to: Size) {
  require plan.wheels.has(wheel), from < wheel.network.years.size
  require wheel.network.years[from].next.has(to)

  spec years = wheel.network.years
  claim to < years.size and plan.farm.may_follow(years[from].crop, years[to].crop)
}

pub spec fn Plan.leaves_nothing_out(self) -> Bool {
  (every crop in @farm.wanted {
    any rotation in @rotations { rotation.crops.has(crop) }
  }) and not @places.has(none)
}

// Returns a sentence for each wanted crop that's on no loop, and each field that has no place.
pub fn Plan.gaps(self) -> List<Text> {
  claim result.is_empty() == @leaves_nothing_out()

  no_rotation = "no rotation of up to {years_text(@max_years)}"
  var gaps = List<Text>()
  for crop in @farm.wanted {
    if not @rotations.any(rotation => rotation.crops.has(crop)) {
      gaps.push("{no_rotation} has {crop.name}")
    }
  }

  for index, field in @farm.fields {
    if @places[index] is none { gaps.push("{no_rotation} suits {field_with_history(field)}") }
  }

  gaps
}

fn loop_names(numbers: [Size]) -> Text {
  numbers.sorted().map(number => loop_name(number)).join(", ")
}

// Returns a year's crop, such as "Clover" or "Clover (on A, year 3 of B)". If the plan has that
// crop twice, a switch that's safe at one may be too soon at the other, so the text says which it
// means.
fn Plan.year_name(self, wheel: Wheel, at: Size) -> Text {
  crop = wheel.network.years[at].crop
  times_drawn = @wheels.sum(each => each.network.years.count(year => year.crop == crop))
  if times_drawn == 1 { return crop.name }

  var with_it_once = List<Size>(), notes = List<Text>()
  for along in wheel.loops.sorted_by(each => each.number) {
    position = along.years.find(at) else continue
    if @rotations[along.number].crops.count(other => other == crop) == 1 {
      with_it_once.push(along.number)
    } else {
      notes.push("year {position + 1} of {loop_name(along.number)}")
    }
  }

  if not with_it_once.is_empty() { notes.insert(0, "on {loop_names(with_it_once)}") }
  "{crop.name} ({notes.join(", ")})"
}

// Returns where a year's arrows lead, such as "Garlic (A, C) or Leeks (B)".
fn ways_on(wheel: Wheel, from: Size) -> Text {
  years = wheel.network.years
  years[from].next
    .map(to => "{years[to].crop.name} ({loop_names(wheel.loops_between(from, to))})")
    .join(" or ")
}

// Says what the field with this index grows next.
pub fn Plan.advice(self, field_index: Size) -> Text {
  place = @places[field_index] else return "on no loop"
  wheel = @wheels[place.wheel]
  if place.years_held() == 0 { return "next {ways_on(wheel, place.year())}" }
  next = wheel.network.years[place.path[1]].crop.name
  "next {next}, keeping to loop {loop_name(place.loop_number)} for {years_text(place.years_held())}"
}

pub fn Plan.report(self) -> Text {
  var loops = List<List<Text>>(), junctions = List<List<Text>>(), fields = List<List<Text>>()
  for number, rotation in @rotations {
    loops.push([loop_name(number), years_text(rotation.crops.size), rotation.label()])
  }

  for wheel in @wheels {
    for at, year in wheel.network.years {
      if year.next.size > 1 {
        junctions.push(["after {@year_name(wheel, at)}", ways_on(wheel, at)])
      }
    }
  }

  for index, field in @farm.fields {
    present = @places[index].map(place => @year_name(@wheels[place.wheel], place.year()))
    fields.push([field.name, "now {present else field.present.name}", @advice(index)])
  }

  section("Loops", loops) + section("Junctions", junctions) + section("Fields", fields)
}
