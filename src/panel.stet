// The column of text beside the wheels: each field's next crop, the loops, and the key.
import markup
import ./cards
import ./crops { Month, calendar_month, month_names }
import ./palette
import ./plans { Plan }
import ./shapes { Font, number }
import ./wording { years_text }

const wrap_width = 440.0
const indent = 28.0
const sample_length = 52.0  // How much of a loop's line is shown beside its letter.
const line_spacing = 1.4

const title_font = Font { size: 26.0, color: palette.ink, weight: "bold" }
const heading_font = Font { size: 18.0, color: palette.ink, weight: "bold" }
const strong_font = Font { size: 14.0, color: palette.ink, weight: "bold" }
const plain_font = Font { size: 14.0, color: palette.ink }
const warning_font = Font { size: 14.0, color: palette.warning }
const key_font = Font { size: 12.5, color: palette.faint_ink }

fn key(year_begins: Month) -> List<Text> {
  (first, last) = (month_names[year_begins], month_names[calendar_month(11, year_begins)])
  (calendar, turn) = if year_begins == 0 {
    ("calendar", "New Year")
  } else {
    ("calendar from {first} to {last}", "the turn of the farm's year, from {last} into {first}")
  }

  [
    "Where arrows fork, either way keeps every family away for long enough. Lines that only cross don't join.",
    "A marker shows where a field is this year. A red one has to keep to one loop for now, because of what it grew before.",
    "The strip on a card is its {calendar}, with a tick for each season. The crop is in the ground in the filled months, and a point means that it stands over {turn}.",
  ]
}

pub type Panel {
  pub readonly parts: List<Html> = [],
  pub readonly width: F64 = 0.0,
  pub readonly height: F64 = 0.0,
}

pub fn Panel.new(plan: Plan) -> Panel {
  var panel = Panel {}
  panel.write(title_font, "Crop rotation loops")
  panel.write_fields(plan)
  panel.write_gaps(plan)
  panel.write_loops(plan)
  panel.write_families(plan)
  panel.heading("How to read this")
  for paragraph in key(plan.farm.year_begins) {
    panel.write(key_font, paragraph)
    panel.height += 6.0
  }

  panel
}

// Breaks text at spaces. A word that's wider than `width` gets a line to itself.
fn wrapped(font: Font, text: Str, width: F64) -> List<Text> {
  var lines = List<Text>()
  for word in text.words() {
    if lines.last() is some(last) and font.width_of("{last} {word}") <= width {
      lines[lines.size - 1].add(" {word}")
    } else {
      lines.push(word)
    }
  }

  lines
}

// The height of the middle of the next line.
fn Panel.next_middle(self, font: Font) -> F64 { @height + font.size * line_spacing / 2.0 }

fn Panel.write(edit self, font: Font, text: Str, left: F64 = 0.0) {
  for line in wrapped(font, text, wrap_width - left) {
    @parts.push(shapes.text_at((left, @next_middle(font)), "start", font, line))
    @width = max(@width, left + font.width_of(line))
    @height += font.size * line_spacing
  }
}

fn Panel.heading(edit self, text: Str) {
  @height += 16.0
  @write(heading_font, text)
  @parts.push(shapes.stroke("0,{number(@height)} H{number(wrap_width)}", palette.faint_ink, 0.6))
  @width = max(@width, wrap_width)
  @height += 8.0
}

fn Panel.write_fields(edit self, plan: Plan) {
  if not plan.farm.fields.is_empty() { @heading("Fields") }
  for index, field in plan.farm.fields {
    is_free = plan.places[index] is some(place) and place.years_held() == 0
    @write(strong_font, field.name)
    @write(
      if is_free { plain_font } else { warning_font },
      "now {field.present.name}, {plan.advice(index)}",
    )
    @height += 6.0
  }
}

fn Panel.write_gaps(edit self, plan: Plan) {
  gaps = plan.gaps()
  if not gaps.is_empty() { @heading("Left out") }
  for gap in gaps { @write(warning_font, gap) }
}

fn Panel.write_loops(edit self, plan: Plan) {
  if not plan.rotations.is_empty() { @heading("Loops") }
  for loop_number, rotation in plan.rotations {
    middle = @next_middle(plain_font)
    sample = "{number(indent)},{number(middle)} h{number(sample_length)}"
    @parts.push(cards.loop_badge((cards.badge_radius, middle), loop_number))
    @parts.push(cards.loop_line(sample, loop_number))
    names = rotation.crops.map(crop => crop.name).join(", ")
    @write(plain_font, "{years_text(rotation.crops.size)}: {names}", indent + sample_length + 10.0)
    @height += 6.0
  }
}

fn Panel.write_families(edit self, plan: Plan) {
  @heading("Years that each family stays away")
  for family in plan.farm.families {
    shades = palette.of_family(family)
    top = number(@next_middle(plain_font) - 7.0)
    @parts.push(
      "<rect y='{top}' width='18' height='14' fill='{shades.pale}' stroke='{shades.strong}' stroke-width='1.5'/>"
    )
    @write(plain_font, "{family.name}: {family.wait}", indent)
  }
}
