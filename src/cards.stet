// Draws one year as a curved card, with its crop, its season, its loops and its fields' markers.
import markup
import ./crops { Crop, Month, calendar_month, farm_month, month_names }
import ./palette
import ./shapes { Arc, Font }
import ./wheels { loop_name }

// `is_held` is true for a field that has to keep to one loop for now.
pub data Marker { label: Text, is_held: Bool }

pub data Card { crop: Crop, year_begins: Month, loop_numbers: List<Size>, markers: List<Marker> }

pub const height = 72.0
pub const badge_radius = 9.0
pub const line_width = 4.0
const calendar_height = 15.0
const tick_length = 5.0  // How far a season's tick sticks out of the card.
const marker_height = 21.0
const marker_pitch = 24.0
const pointer_length = 11.0
const badge_pitch = 21.0
const min_length = 140.0  // Twelve months need this much to be legible.

const name_font = Font { size: 17.0, color: palette.ink, weight: "bold" }
const detail_font = Font { size: 10.5, color: palette.faint_ink }
const marker_font = Font { size: 12.0, color: "white", weight: "bold" }

fn Card.detail(self) -> Text { "{@crop.family.name} · {@crop.season.label(@year_begins)}" }

// How long the card has to be to hold all that's on it.
pub fn Card.needed_length(self) -> F64 {
  var lengths = @markers.map(marker => marker_font.width_of(marker.label) + marker_height)
  lengths.push(name_font.width_of(@crop.name) + 12.0)
  lengths.push(detail_font.width_of(@detail()) + 12.0)
  lengths.push(F64(@loop_numbers.size) * badge_pitch)
  max(lengths.max() else min_length, min_length)
}

// How far the card and its markers reach outward from its arc.
pub fn Card.reach(self) -> F64 {
  above = if @markers.is_empty() {
    tick_length
  } else {
    pointer_length + F64(@markers.size) * marker_pitch
  }

  height / 2.0 + above
}

// Hands out the ids that text along an arc needs.
pub type CurvedText { count: Int = 0 }

pub fn CurvedText.new() -> CurvedText { CurvedText {} }

fn CurvedText.write(edit self, arc: Arc, font: Font, text: Str) -> Html {
  @count += 1
  arc.text(@count, font, text)
}

pub fn Card.draw(self, arc: Arc, edit curved: CurvedText) -> Html {
  shades = palette.of_family(@crop.family)
  face = arc.moved_out(-4.0)
  var parts: List<Html> = [
    arc.band(height, shades.pale, shades.strong),
    calendar(@crop, @year_begins, arc.moved_out((height - calendar_height) / 2.0)),
    curved.write(face.moved_out(7.0 * arc.upward()), name_font, @crop.name),
    curved.write(face.moved_out(-10.5 * arc.upward()), detail_font, @detail()),
  ]

  badges = arc.moved_out(-height / 2.0 - 2.0).centered(F64(@loop_numbers.size) * badge_pitch)
  for index, number in @loop_numbers {
    // Letters read from left to right, which is counterclockwise in the lower half.
    slot = if arc.upward() > 0.0 { index } else { @loop_numbers.size - 1 - index }
    angle = badges.at((F64(slot) + 0.5) / F64(@loop_numbers.size))
    parts.push(loop_badge(shapes.position(badges.radius, angle), number))
  }

  for index, marker in @markers {
    parts.push(draw_marker(marker, arc.moved_out(height / 2.0), index, edit curved))
  }

  "<g class='year'><title>{@crop.name}</title>{parts}</g>\n"
}

pub fn loop_badge(at: (F64, F64), number: Size) -> Html {
  letter = shapes.text_at(
    at,
    "middle",
    Font { size: 11.0, color: "white", weight: "bold" },
    loop_name(number),
  )
  "<circle cx='{shapes.number(at.0)}' cy='{shapes.number(at.1)}' r='{badge_radius}' fill='{palette.of_loop(number)}'/>{letter}"
}

// Draws a line as the loop's arrows and its entry in the key have it. `path` starts with a point.
pub fn loop_line(path: Str, number: Size) -> Html {
  "<path d='M{path}' fill='none' stroke='{palette.of_loop(number)}' stroke-width='{line_width}' stroke-dasharray='{palette.dashes_of_loop(number)}' stroke-linejoin='round'/>"
}

// Draws the farm's year clockwise, and fills the months in which the crop is in the ground.
fn calendar(crop: Crop, year_begins: Month, strip: Arc) -> Html {
  color = palette.of_family(crop.family).strong
  (first, last) = crop.season.span()
  growing = strip.part(F64(max(first, 0)) / 12.0, F64(min(last, 11) + 1) / 12.0)
  var parts: List<Html> = [
    strip.band(calendar_height, "white", color),
    growing.band(calendar_height, color),
  ]
  if first < 0 { parts.push(overhang(strip, strip.from, -1.0, color)) }
  if last > 11 { parts.push(overhang(strip, strip.to, 1.0, color)) }

  for month in 0..12 {
    name = month_names[calendar_month(month, year_begins)]
    font = Font {
      size: 8.5,
      color: if first <= month <= last { "white" } else { palette.faint_ink },
    }

    center = shapes.position(strip.radius, strip.at((F64(month) + 0.5) / 12.0))
    parts.push(shapes.text_at(center, "middle", font, name[..1]))
  }

  // The four seasons begin in March, June, September and December, in either hemisphere.
  for month in 2..12 by 3 {
    angle = strip.at(F64(farm_month(month, year_begins)) / 12.0)
    inner = shapes.point(strip.radius - calendar_height / 2.0, angle)
    outer = shapes.point(strip.radius + calendar_height / 2.0 + tick_length, angle)
    parts.push(shapes.stroke("{inner} L{outer}", palette.ink, 1.2))
  }

  "<g class='seasons'>{parts}</g>"
}

// A point on the end of the calendar shows that the season runs over the turn of the farm's year.
fn overhang(strip: Arc, edge: F64, direction: F64, color: Str) -> Html {
  corners = [
    shapes.point(strip.radius + calendar_height / 2.0, edge),
    shapes.point(strip.radius - calendar_height / 2.0, edge),
    shapes.point(strip.radius, edge + direction * 10.0 / strip.radius),
  ]
  shapes.polygon(corners, color)
}

// Markers are stacked outside the card's edge, and the nearest one points at it.
fn draw_marker(marker: Marker, edge: Arc, index: Int, edit curved: CurvedText) -> Html {
  row = edge.moved_out(pointer_length + marker_height / 2.0 + F64(index) * marker_pitch)
  color = if marker.is_held { palette.warning } else { palette.ink }
  var parts = List<Html>()
  if index == 0 {
    base = edge.moved_out(pointer_length + 2.0).centered(14.0)
    tip = shapes.point(edge.radius + 1.0, edge.middle())
    parts.push(
      shapes.polygon(
        [shapes.point(base.radius, base.from), shapes.point(base.radius, base.to), tip],
        color,
      )
    )
  }

  parts.push(
    shapes.stroke(
      row.centered(marker_font.width_of(marker.label)).path(),
      color,
      marker_height,
      "round",
    )
  )
  parts.push(curved.write(row, marker_font, marker.label))
  "<g class='field'>{parts}</g>"
}
