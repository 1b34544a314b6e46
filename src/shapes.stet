// SVG shapes around a center at (0, 0). Angles are in radians, clockwise from the top.
import markup
import math { pi }

// The part of a circle between two angles, where `from` is less than `to`.
pub data Arc { radius: F64, from: F64, to: F64 }

pub data Font { size: F64, color: Str, weight: Str = "normal" }

// A little more than any letter of each kind takes in bold Helvetica or Arial, as a share of the
// font's size. It mustn't be too low, as a browser leaves out letters that don't fit on a curve.
table letter_width(letter: Char) -> F64 {
  'A'..='Z' or 'm' or 'w' or '%' or '&' or '@' => 1.02
  ' '..='~' or '·'                             => 0.63
  'ß'..='ÿ' or 'α'..='ω' or 'а'..='я'          => 0.9
  else                                         => 1.25
}

pub fn Font.width_of(self, text: Str) -> F64 {
  text.char_list().sum(letter => letter_width(letter)) * @size
}

pub fn number(value: F64) -> Text { value.to_fixed(1) }

pub fn position(radius: F64, angle: F64) -> (F64, F64) {
  (radius * angle.sin(), -radius * angle.cos())
}

pub fn point(radius: F64, angle: F64) -> Text {
  (x, y) = position(radius, angle)
  "{number(x)},{number(y)}"
}

// Returns the angle that's this fraction of the way along.
pub fn Arc.at(self, fraction: F64) -> F64 { @from + (@to - @from) * fraction }

pub fn Arc.middle(self) -> F64 { @at(0.5) }

// Returns the part between two fractions of the way along.
pub fn Arc.part(self, start: F64, end: F64) -> Arc {
  Arc { radius: @radius, from: @at(start), to: @at(end) }
}

// Returns an arc of this length around the middle.
pub fn Arc.centered(self, length: F64) -> Arc {
  half = length / @radius / 2.0
  Arc { radius: @radius, from: @middle() - half, to: @middle() + half }
}

pub fn Arc.moved_out(self, distance: F64) -> Arc { Arc { ..self, radius: @radius + distance } }

// Returns the commands of a path along the arc. They start with a point, to follow an M or an L.
pub fn Arc.path(self, clockwise: Bool = true) -> Text {
  (start, end) = if clockwise { (@from, @to) } else { (@to, @from) }
  flags = "{if @to - @from > pi { 1 } else { 0 }} {if clockwise { 1 } else { 0 }}"
  "{point(@radius, start)} A{number(@radius)},{number(@radius)} 0 {flags} {point(@radius, end)}"
}

pub fn Arc.band(self, thickness: F64, fill: Str, outline: Str = "none") -> Html {
  outer = @moved_out(thickness / 2.0).path()
  inner = @moved_out(-thickness / 2.0).path(clockwise: false)
  "<path d='M{outer} L{inner} Z' fill='{fill}' stroke='{outline}' stroke-width='1.5' stroke-linejoin='round'/>"
}

// Returns 1 if outward is up for text on this arc, and -1 in the lower half, where text is turned
// round so that it's not upside down.
pub fn Arc.upward(self) -> F64 {
  if @middle().cos() > -0.01 { 1.0 } else { -1.0 }
}

// Writes text along the arc, centered both ways. `id` has to be unique in the picture.
pub fn Arc.text(self, id: Int, font: Font, text: Str) -> Html {
  baseline = @moved_out(-0.35 * font.size * @upward()).path(clockwise: @upward() > 0.0)
  """
    <path id='curve{id}' d='M{baseline}' fill='none'/>
    <text font-size='{font.size}' font-weight='{font.weight}' fill='{font.color}' text-anchor='middle'><textPath xlink:href='#curve{id}' startOffset='50%'>{text}</textPath></text>
    """
}

// Writes upright text, with its middle at height `y`. `anchor` is "start" or "middle".
pub fn text_at(at: (F64, F64), anchor: Str, font: Font, text: Str) -> Html {
  (x, y) = at
  "<text x='{number(x)}' y='{number(y + 0.35 * font.size)}' font-size='{font.size}' font-weight='{font.weight}' fill='{font.color}' text-anchor='{anchor}'>{text}</text>"
}

pub fn polygon(points: [Text], fill: Str) -> Html {
  "<polygon points='{points.join(" ")}' fill='{fill}'/>"
}

pub fn stroke(path: Str, color: Str, width: F64, cap: Str = "butt") -> Html {
  "<path d='M{path}' fill='none' stroke='{color}' stroke-width='{width}' stroke-linecap='{cap}' stroke-linejoin='round'/>"
}
