// Reads an SVG back as a crew would see it, from where its shapes are. It shares no geometry with
// the program.
import math { pi, tau }

// Coordinates are written to a tenth of a pixel.
const tolerance = 0.3

// A point is relative to its wheel's center, unless it's said to be on the page.
pub data Point { x: F64, y: F64 }

pub fn Point.radius(self) -> F64 { (@x * @x + @y * @y).sqrt() }

fn Point.angle(self) -> F64 { @x.atan2(-@y) }

pub fn Point.distance(self, other: Point) -> F64 {
  Point { x: @x - other.x, y: @y - other.y }.radius()
}

pub fn Point.is_at(self, other: Point) -> Bool { @distance(other) < tolerance }

// Returns the same direction as an angle from 0 to a whole turn.
fn within_turn(angle: F64) -> F64 { angle - tau * (angle / tau).floor() }

// Part of a ring, which runs clockwise from the angle `from`.
pub data Band { inner: F64, outer: F64, from: F64, turn: F64 }

// How far a point is along the band, from 0 at its start to 1 at its end.
pub fn Band.fraction(self, point: Point) -> F64 {
  (within_turn(point.angle() - @from - @turn / 2.0 + pi) - pi) / @turn + 0.5
}

// Whether the point is on the line across the band, this fraction of the way along.
pub fn Band.is_crossed_at(self, fraction: F64, point: Point) -> Bool {
  (@fraction(point) - fraction).abs() * @turn * point.radius() < tolerance
    and @inner - tolerance < point.radius() < @outer + tolerance
}

// Whether the point is inside the band, and not just on its edge.
pub fn Band.covers(self, point: Point) -> Bool {
  margin = tolerance / @inner / @turn
  @inner + tolerance < point.radius() < @outer - tolerance
    and margin < @fraction(point) < 1.0 - margin
}

pub data Badge { letter: Text, color: Text, at: Point }

// `curve` is the path that the text runs along, and is empty for upright text.
pub data Label { text: Text, color: Text, font_size: F64, middle: Point, curve: List<Point> = [] }

pub fn length_of(line: [Point]) -> F64 {
  var length = 0.0
  for index in 1..line.size { length += line[index - 1].distance(line[index]) }
  length
}

// `overhangs` are the tips of the points that show a season running over New Year.
pub data Calendar {
  filled: Band,
  months: List<Label>,
  ticks: List<List<Point>>,
  overhangs: List<Point>,
}

// Only the marker that's nearest to its card has a `pointer`, which is the tip that touches it.
pub data DrawnMarker { label: Label, color: Text, line: List<Point>, pointer: Point? }

pub data DrawnCard {
  tooltip: Text,
  name: Label,
  detail: Label,
  body: Band,
  outline: List<Point>,
  badges: List<Badge>,
  calendar: Calendar,
  markers: List<DrawnMarker>,
}

// All that tells one line from another. A solid line's `dashes` are "none".
pub data Look { color: Text, dashes: Text }

Look is Ordered

// `head` has the two corners of the arrowhead's base, and then its tip.
pub data DrawnArrow { look: Look, line: List<Point>, head: List<Point> }

// `center` is on the page.
pub data DrawnWheel { center: Point, cards: List<DrawnCard>, arrows: List<DrawnArrow> }

pub data Drawing {
  wheels: List<DrawnWheel>,
  key: List<(Badge, Look)>,  // Each loop's letter, and the line that's shown after it.
  panel_lines: List<Label>,  // Each begins at its `middle`, which is relative to the panel.
  panel_left: F64,
  far_corner: Point,  // The page's bottom right.
}

// Returns the text from each `start` to the one after it.
fn pieces(svg: Str, start: Str) -> List<Str> { svg.split_text(start).list()[1..] }

fn between(text: Str, before: Str, after: Str) -> Text {
  rest = text.cut_text(before).1 else panic("there's no {before}")
  rest.cut_text(after).0
}

fn attribute(element: Str, name: Str) -> Text { between(element, " {name}='", "'") }

fn read_number(text: Str) -> F64 { text.to_float() else panic("{text} isn't a number") }

fn read_point(text: Str) -> Point {
  (x, some(y)) = text.cut(',') else panic("{text} isn't a point")
  Point { x: read_number(x), y: read_number(y) }
}

// Returns points along an arc. A browser finds its center from the radius and the flags, so this
// expects those to put it at the wheel's.
fn arc_points(
  start: Point,
  end: Point,
  radius: F64,
  is_large: Bool,
  clockwise: Bool,
) -> List<Point> {
  direction = if clockwise { 1.0 } else { -1.0 }
  turn = within_turn(direction * (end.angle() - start.angle()))
  expect (start.radius() - radius).abs() < tolerance and (end.radius() - radius).abs() < tolerance
  expect is_large == (turn > pi) or (turn - pi).abs() * radius < tolerance

  steps = 1 + (turn * radius / 20.0).to_int_clamped(0, 1000)
  List.filled_by(steps - 1, step => {
    angle = start.angle() + direction * turn * F64(step + 1) / F64(steps)
    Point { x: radius * angle.sin(), y: -radius * angle.cos() }
  }) + [end]
}

// Returns the points that a <path> goes through.
fn read_path(element: Str) -> List<Point> {
  words = attribute(element, "d").words().list()
  var points = List<Point>()
  for index, word in words {
    if word[0] is 'M' | 'L' { points.push(read_point(word[1..])) }
    if word[0] is 'A' {
      [_, large, sweep, end, ..] = words[index + 1..] else panic("an arc is cut short")
      (start, radius) = (points[points.size - 1], read_point(word[1..]).x)
      points.append(arc_points(start, read_point(end), radius, large == "1", sweep == "1"))
    }
  }

  points
}

fn read_polygon(element: Str) -> List<Point> {
  attribute(element, "points").words().map(word => read_point(word))
}

// A band's outline goes clockwise along its outer edge, and comes back along the inner one.
fn read_band(element: Str) -> Band {
  outline = read_path(element)
  (first, last) = (outline[0], outline[outline.size - 1])
  corner = outline.last_where(point => (point.radius() - first.radius()).abs() < tolerance)
    else panic("the first point is on that edge")
  turn = within_turn(corner.angle() - first.angle())
  Band { inner: last.radius(), outer: first.radius(), from: first.angle(), turn }
}

fn read_badges(svg: Str) -> List<Badge> {
  pieces(svg, "<circle").map(circle => Badge {
    letter: between(between(circle, "<text", "/text>"), ">", "<"),
    color: attribute(circle, "fill"),
    at: read_point("{attribute(circle, "cx")},{attribute(circle, "cy")}"),
  })
}

// The middle of a capital is about a third of the font's size above its baseline.
fn read_upright_labels(svg: Str) -> List<Label> {
  pieces(svg, "<text").map(text => {
    baseline = read_point("{attribute(text, "x")},{attribute(text, "y")}")
    font_size = read_number(attribute(text, "font-size"))
    Label {
      text: between(text, ">", "<"),
      color: attribute(text, "fill"),
      font_size,
      middle: Point { x: baseline.x, y: baseline.y - font_size / 3.0 },
    }
  })
}

// Text along a curve goes wherever the page's first path with that id is.
fn read_curved_labels(svg: Str, curves: Map<Text, Str>) -> List<Label> {
  pieces(svg, "<text ").filter(text => text.contains("<textPath")).map(text => {
    curve = read_path(curves[attribute(text, "xlink:href").trim_prefix("#")])
    Label {
      text: between(text, "startOffset='50%'>", "<"),
      color: attribute(text, "fill"),
      font_size: read_number(attribute(" {text}", "font-size")),
      middle: curve[curve.size / 2],
      curve,
    }
  })
}

fn read_calendar(svg: Str) -> Calendar {
  [_strip, filled, ..] = pieces(svg, "<path") else panic("a calendar has two bands")
  Calendar {
    filled: read_band(filled),
    months: read_upright_labels(svg),
    ticks: pieces(svg, "<path")[2..].map(tick => read_path(tick)),
    overhangs: pieces(svg, "<polygon").map(polygon => read_polygon(polygon)[2]),
  }
}

fn read_marker(svg: Str, curves: Map<Text, Str>) -> DrawnMarker {
  line = pieces(svg, "<path")[0]
  DrawnMarker {
    label: read_curved_labels(svg, curves)[0],
    color: attribute(line, "stroke"),
    line: read_path(line),
    pointer: pieces(svg, "<polygon").first().map(polygon => read_polygon(polygon)[2]),
  }
}

fn read_card(svg: Str, curves: Map<Text, Str>) -> DrawnCard {
  body = pieces(svg, "<path")[0]
  [name, detail, ..] = read_curved_labels(svg, curves) else panic("a card has two lines")
  DrawnCard {
    tooltip: between(svg, "<title>", "<"),
    name,
    detail,
    body: read_band(body),
    outline: read_path(body),
    badges: read_badges(svg),
    calendar: read_calendar(between(svg, "<g class='seasons'>", "</g>")),
    markers: pieces(svg, "<g class='field'>").map(marker => read_marker(marker, curves)),
  }
}

fn read_look(path: Str) -> Look {
  element = path.cut('>').0
  Look { color: attribute(element, "stroke"), dashes: attribute(element, "stroke-dasharray") }
}

fn read_arrow(svg: Str) -> DrawnArrow {
  [_underlay, line] = pieces(svg, "<path") else panic("an arrow has two paths")
  head = pieces(svg, "<polygon")[0]
  expect attribute(head, "fill") == attribute(line, "stroke")
  DrawnArrow { look: read_look(line), line: read_path(line), head: read_polygon(head) }
}

// `group` begins with the two numbers that it's moved by.
fn read_shift(group: Str) -> Point { read_point(group.cut(')').0.replace(" ", ",")) }

fn read_wheel(svg: Str, origin: Point, curves: Map<Text, Str>) -> DrawnWheel {
  shift = read_shift(svg)
  DrawnWheel {
    center: Point { x: origin.x + shift.x, y: origin.y + shift.y },
    cards: pieces(svg, "<g class='year'>").map(card => read_card(card, curves)),
    arrows: pieces(svg, "<g class='arrow'>").map(arrow => read_arrow(arrow.cut_text("</g>").0)),
  }
}

pub fn Drawing.new(svg: Str) -> Drawing {
  var curves = Map<Text, Str>()
  for curve in pieces(svg, "<path id='") { _ = curves.get_or_insert(curve.cut('\'').0, curve) }

  // The first group holds the wheels, and the last is the panel.
  groups = pieces(svg, "<g transform='translate(")
  panel = groups[groups.size - 1]
  Drawing {
    wheels: groups[1..groups.size - 1].map(
      group => read_wheel(group, read_shift(groups[0]), curves)
    ),
    key: pieces(panel, "<circle")
      .map(entry => (read_badges("<circle{entry}")[0], read_look(pieces(entry, "<path")[0]))),
    panel_lines: read_upright_labels(panel),
    panel_left: read_shift(panel).x,
    far_corner: read_point(attribute(svg, "viewBox").trim_prefix("0 0 ").replace(" ", ",")),
  }
}

// Returns the card whose end the arrow leaves, and the one whose start its tip touches.
pub fn DrawnWheel.ends_of(self, arrow: DrawnArrow) -> (Size, Size) {
  from = @cards.find_where(card => card.body.is_crossed_at(1.0, arrow.line[0]))
    else panic("an arrow starts at no card")
  to = @cards.find_where(card => card.body.is_crossed_at(0.0, arrow.head[2]))
    else panic("an arrow points at no card")
  (from, to)
}

// How far the wheel's cards, markers and arrows are from its center, at most.
pub fn DrawnWheel.reach(self) -> F64 {
  points = @cards.flat_map(card => card.outline + card.markers.flat_map(marker => marker.line))
    + @arrows.flat_map(arrow => arrow.line)
  points.map(point => point.radius()).max() else panic("a wheel has a card")
}

// Returns all the panel's lines, with a space between each two.
pub fn Drawing.panel_words(self) -> Text { @panel_lines.map(label => label.text).join(" ") }

// Returns the look that the panel gives for a loop.
pub fn Drawing.look_of(self, letter: Str) -> Look {
  (badge, look) =
    @key.first_where(entry => entry.0.letter == letter) else panic("{letter} isn't in the key")
  expect badge.color == look.color
  look
}
