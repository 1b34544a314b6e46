import ./crops { Family }

fn card_for(season: Str, markers: [Marker]) -> Card {
  family = Family { id: 0, name: "Alliums", wait: 3 }
  months = crops.parse_season(season, 0) catch _ { panic("not a season") }
  Card {
    crop: Crop { id: 0, name: "Garlic", family, season: months },
    year_begins: 0,
    loop_numbers: [0, 2],
    markers: copy markers,
  }
}

fn drawn(card: Card) -> Text {
  var curved = CurvedText()
  card.draw(Arc { radius: 200.0, from: -0.4, to: 0.4 }, edit curved).xml()
}

// Returns the initials of the months that are drawn as growing months.
fn lit_months(svg: Str) -> Text {
  months = svg.split_text("<text ").filter(part => part.contains("font-size='8.5'"))
  expect months.size == 12
  months
    .filter(part => part.contains("fill='white'"))
    .map(part => (part.cut('>').1 else "")[..1])
    .join("")
}

test "a card lights the months of its own year, and points over New Year" {
  summer = drawn(card_for("Mar-Jun", []))
  expect lit_months(summer) == "MAMJ" and summer.count("<polygon") == 0
  sown_in_fall = drawn(card_for("Oct-Jul", []))
  expect lit_months(sown_in_fall) == "JFMAMJJ" and sown_in_fall.count("<polygon") == 1
  expect lit_months(drawn(card_for("Aug-Feb", []))) == "ASOND"
}

test "a card has four season ticks, its loops' letters and its markers" {
  svg = drawn(card_for("Mar-Jun", [
    Marker { label: "North", is_held: false },
    Marker { label: "South", is_held: true },
  ]))
  expect svg.count("stroke-width='1.2'") == 4
  expect svg.count("<circle") == 2 and svg.contains(">C</text>")
  expect svg.count("class='field'") == 2 and svg.contains(">North<") and svg.contains(">South<")
}

test "a card makes room for its markers" {
  bare = card_for("Mar-Jun", [])
  marked = card_for("Mar-Jun", [Marker { label: "The far end of the long meadow", is_held: false }])
  expect marked.needed_length() > bare.needed_length() and marked.reach() > bare.reach()
}

// Chromium drew this name 244.5 pixels wide. It leaves out the letters that don't fit on a curve.
test "a card is long enough for a name in Cyrillic capitals" {
  card = card_for("Mar-Jun", [])
  spinach = Card { ..card, crop: Crop { ..card.crop, name: "ШПИНАТ ШИРОКОЛИСТНЫЙ" } }
  expect spinach.needed_length() > 244.5
}
