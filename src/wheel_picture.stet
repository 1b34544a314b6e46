// Draws a wheel around (0, 0): a card for each year, and a colored line for each loop.
import markup
import math { tau }
import ./cards { Card, CurvedText, Marker }
import ./lanes { Lanes }
import ./palette
import ./plans { Plan }
import ./shapes { Arc, Font }
import ./wheels { Loop, Wheel, loop_name }

const card_share = 0.68  // The rest of each sector is room for the lines to change lanes.
const max_card_angle = 1.0
const lane_gap = 22.0
const line_pitch = 12.0
const arrow_length = 11.0
const min_curve_steps = 20

pub type WheelPicture {
  wheel: read Wheel,
  lanes: Lanes,
  cards: List<Card>,  // One for each of the wheel's years.
  card_length: F64,   // All the cards are the same size, since each is one year.
  lane_radii: List<F64>,
  pub readonly radius: F64,  // Everything is drawn within this.
}

fn card_for(plan: Plan, wheel_index: Int, at: Size) -> Card {
  wheel = plan.wheels[wheel_index]
  var markers = List<Marker>()
  for index, field in plan.farm.fields {
    place = plan.places[index] else continue
    if place.wheel != wheel_index or place.year() != at { continue }
    is_held = place.years_held() > 0
    label = if is_held {
      "{field.name}: keep to {loop_name(place.loop_number)}"
    } else {
      field.name
    }

    markers.push(Marker { label, is_held })
  }

  loop_numbers = wheel.loops.filter(each => each.years.has(at)).map(each => each.number).sorted()
  Card {
    crop: wheel.network.years[at].crop,
    year_begins: plan.farm.year_begins,
    loop_numbers,
    markers,
  }
}

pub fn WheelPicture.new(plan: Plan, wheel_index: Int) -> WheelPicture {
  wheel = plan.wheels[wheel_index]
  assigned = Lanes(wheel)
  year_cards = List.filled_by(wheel.sectors.size, at => card_for(plan, wheel_index, at))
  needed = year_cards.map(card => card.needed_length()).max() else panic("a wheel has a year")

  // The inner lane is large enough for the cards' text to fit, even along their inner edges.
  inner_angle = min(card_share * tau / F64(wheel.sector_count), max_card_angle)
  inner_radius = needed / inner_angle + cards.height / 4.0
  var lane_radii = List<F64>(), edge = 0.0
  for lane in 0..assigned.count {
    radius = if lane == 0 { inner_radius } else { edge + lane_gap + cards.height / 2.0 }
    lane_radii.push(radius)
    edge = radius + cards.height / 2.0
    for at, card in year_cards {
      if assigned.of_year(at) == lane { edge = max(edge, radius + card.reach()) }
    }
  }

  card_length = inner_radius * inner_angle
  WheelPicture { wheel, lanes: assigned, cards: year_cards, card_length, lane_radii, radius: edge }
}

// Where a card would be in this lane and sector. The sector may be counted on past a whole turn.
fn WheelPicture.slot(self, lane: Int, sector: Int) -> Arc {
  middle = F64(sector) * tau / F64(@wheel.sector_count)
  Arc { radius: @lane_radii[lane], from: middle, to: middle }.centered(@card_length)
}

fn WheelPicture.card_arc(self, at: Size) -> Arc { @slot(@lanes.of_year(at), @wheel.sectors[at]) }

// Spreads lines side by side, and returns how far outward the one for this loop lies. Each line is
// given as the lane that it's heading for and its loop's number, so that they needn't cross.
fn line_offset(lines: [(Int, Size)], number: Size) -> F64 {
  rank = lines.sorted().find_where(line => line.1 == number) else panic("the loop is among them")
  pitch = min(line_pitch, (cards.height - 20.0) / F64(lines.size))
  (F64(rank) - F64(lines.size - 1) / 2.0) * pitch
}

// The radius at which a loop's line leaves a card.
fn WheelPicture.exit_radius(self, at: Size, number: Size) -> F64 {
  lines = @wheel.loops.filter_map(
    each => each.year_after(at).map(to => (@lane_beyond(at, to, to), each.number))
  )
  @card_arc(at).radius + line_offset(lines, number)
}

// The radius at which a loop's line arrives at a card.
fn WheelPicture.entry_radius(self, at: Size, number: Size) -> F64 {
  lines = @wheel.loops.filter_map(
    each => each.year_before(at).map(from => (@lane_beyond(from, at, from), each.number))
  )
  @card_arc(at).radius + line_offset(lines, number)
}

// The lane that an arrow has in the sector beside one of its ends. `far_end` is its other end.
fn WheelPicture.lane_beyond(self, from: Size, to: Size, far_end: Size) -> Int {
  if @wheel.distance(from, to) == 1 { @lanes.of_year(far_end) } else { @lanes.of_link(from, to) }
}

// Returns a smooth curve that starts at the arc's radius and ends at another.
fn lane_change(start: Arc, end_radius: F64) -> Text {
  degrees = (start.to - start.from).to_degrees().to_int() else panic("an angle is finite")
  steps = max(degrees / 2, min_curve_steps)
  List
    .filled_by(steps + 1, index => {
      along = F64(index) / F64(steps)
      eased = along * along * (3.0 - 2.0 * along)
      shapes.point(start.radius + (end_radius - start.radius) * eased, start.at(along))
    })
    .join(" L")
}

fn WheelPicture.arrow(self, from: Size, to: Size, number: Size) -> Html {
  (exit, entry) = (@exit_radius(from, number), @entry_radius(to, number))
  first_sector = @wheel.sectors[from]
  last_sector = first_sector + @wheel.distance(from, to)
  start = @card_arc(from).to
  tip = @slot(@lanes.of_year(to), last_sector).from
  end = tip - arrow_length / entry
  path = if last_sector == first_sector + 1 {
    lane_change(Arc { radius: exit, from: start, to: end }, entry)
  } else {
    lane = @lanes.of_link(from, to)
    beside = @wheel.loops_between(from, to).map(other => (0, other))
    bypass = Arc {
      radius: @lane_radii[lane] + line_offset(beside, number),
      from: @slot(lane, first_sector + 1).from,
      to: @slot(lane, last_sector - 1).to,
    }

    onto = lane_change(Arc { radius: exit, from: start, to: bypass.from }, bypass.radius)
    off = lane_change(Arc { radius: bypass.radius, from: bypass.to, to: end }, entry)
    "{onto} L{bypass.path()} L{off}"
  }

  // The wider line underneath makes a crossing look like a bridge, and not like a junction.
  corners = [
    shapes.point(entry - 5.5, end),
    shapes.point(entry + 5.5, end),
    shapes.point(entry, tip),
  ]
  parts = [
    shapes.stroke(path, palette.paper, cards.line_width + 4.0),
    cards.loop_line(path, number),
    shapes.polygon(corners, palette.of_loop(number)),
  ]
  "<g class='arrow'>{parts}</g>\n"
}

fn WheelPicture.arrows_of(self, along: Loop) -> List<Html> {
  List.filled_by(
    along.years.size,
    position => @arrow(
      along.years[position],
      along.years[(position + 1) % along.years.size],
      along.number,
    ),
  )
}

fn WheelPicture.hub(self) -> Html {
  font = Font { size: 13.0, color: palette.faint_ink }
  lines = [
    shapes.text_at((0.0, -9.0), "middle", font, "One card is one year."),
    shapes.text_at((0.0, 9.0), "middle", font, "Go clockwise."),
  ]
  "{lines}"
}

pub fn WheelPicture.draw(self, edit curved: CurvedText) -> Html {
  var parts = @wheel.loops.flat_map(each => @arrows_of(each))
  for at, card in @cards { parts.push(card.draw(@card_arc(at), edit curved)) }
  "{parts}{@hub()}"
}
