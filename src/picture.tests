import ./drawings { Band, Drawing, DrawnCard, DrawnWheel, Label, Look, Point, length_of }
import ./farm_file
import ./farms { Farm }
import ./letter_widths
import ./model { Model }
import ./networks { Year }
import ./samples { any_order, lettered_farm, spell }
import ./wheels { loop_name }

test "shared years are drawn once, with each field's marker on its crop" {
  fields = "field North: A\nfield South: C, B\nfield West: D, A, B"
  steps = "after A: B\nafter B: C, D\nafter C, D: A\n"
  plan = Plan(lettered_farm("A:0 B:0 C:2 D:2", steps + fields), 3)
  [wheel] = Drawing(svg(plan)).wheels else panic("the loops aren't joined")
  expect wheel.cards.map(card => card.tooltip) == ["A", "B", "C", "D"]
  expect wheel.cards.map(card => card.markers.map(marker => marker.label.text).join("; "))
    == ["North", "South: keep to B; West", "", ""]
  expect wheel.arrows.size == 6
}

test "names can't break out of the markup" {
  drawn = svg(Plan(lettered_farm("A:0", any_order("A") + "field <b>'&: A"), 1))
  expect not drawn.contains("<b>") and drawn.contains("&lt;b&gt;")
}

test "any plan is drawn with a card for each year and an arrow for each step" (seed: u32) {
  made_up = model.made_up(seed)
  farm = made_up.farm(model.field_lines(made_up.histories(seed)))
  plan = Plan(farm, 4)
  drawn = svg(plan)
  expect Drawing(drawn).wheels.sum(wheel => wheel.cards.size)
    == plan.wheels.sum(wheel => wheel.network.years.size)
  expect drawn.count("class='arrow'") == plan.rotations.sum(rotation => rotation.crops.size)
  expect drawn.count("class='field'") == plan.places.count(place => place is not none)
  expect not drawn.contains("NaN") and not drawn.contains("inf")
}

// Expects a card for each year with its loops' letters, and an arrow for each step of each loop.
fn check_loops(plan: Plan, drawing: Drawing) {
  expect drawing.wheels.size == plan.wheels.size

  // An arrow has only its look to say which loop it's on.
  looks = drawing.wheels.flat_map(wheel => wheel.arrows.map(arrow => arrow.look))
  expect Set.of(looks).size == plan.rotations.size

  for index, wheel in plan.wheels {
    drawn = drawing.wheels[index]
    expect drawn.cards.map(card => card.name.text)
      == wheel.network.years.map(year => year.crop.name)

    var steps = List<((Size, Size), Look)>(), letters = List.filled(drawn.cards.size, List<Text>())
    for along in wheel.loops.sorted_by(each => each.number) {
      name = loop_name(along.number)
      for position, at in along.years {
        steps.push(((at, along.years[(position + 1) % along.years.size]), drawing.look_of(name)))
        letters[at].push(name)
      }
    }

    expect drawn.arrows.map(arrow => (drawn.ends_of(arrow), arrow.look)).sorted() == steps.sorted()
    expect drawn.cards.map(card => card.badges.map(badge => badge.letter)) == letters
    for card in drawn.cards {
      for badge in card.badges {
        expect badge.color == drawing.look_of(badge.letter).color
        expect 0.0 < card.body.fraction(badge.at) < 1.0
        expect (badge.at.radius() - card.body.inner).abs() < cards.badge_radius
      }
    }
  }
}

// Expects that each line can be followed to its own arrowhead, and that nothing is under a card.
fn check_lines(wheel: DrawnWheel) {
  for arrow in wheel.arrows {
    [left, right, _tip] = arrow.head else panic("an arrowhead is a triangle")
    base = Point { x: (left.x + right.x) / 2.0, y: (left.y + right.y) / 2.0 }
    expect arrow.line[arrow.line.size - 1].is_at(base)
    expect not wheel.cards.any(card => (arrow.line + arrow.head).any(at => card.body.covers(at)))
  }

  for card in wheel.cards {
    expect wheel.cards.count(other => other.outline[0].is_at(card.outline[0])) == 1
    expect not wheel.cards.any(other => other.outline.any(at => card.body.covers(at)))
  }
}

// Expects the card's words to be on it, and its calendar to show the model's season.
fn check_card(made_up: Model, card: DrawnCard) {
  letter = card.name.text.bytes[0]
  expect card.detail.text == "f{made_up.family_of(letter)} · {made_up.season_label(letter)}"
  expect card.body.covers(card.name.middle) and card.body.covers(card.detail.middle)

  calendar = card.calendar
  in_ground = made_up.months_in_ground(letter)
  expect calendar.months.map(month => month.text).join("")
    == "JFMAMJJASOND".repeat(2)[made_up.year_begins..][..12]
  for month, label in calendar.months {
    expect card.body.covers(label.middle)
    expect (card.body.fraction(label.middle) * 12.0).floor() == F64(month)
    expect calendar.filled.covers(label.middle) == in_ground.has(month)
    expect (label.color == "white") == in_ground.has(month)
  }

  expect calendar.overhangs.size == if in_ground.all(month => 0 <= month < 12) { 0 } else { 1 }
  for tip in calendar.overhangs {
    expect if in_ground.has(12) {
      card.body.fraction(tip) > 1.0
    } else {
      card.body.fraction(tip) < 0.0
    }
  }

  // The ticks come before March, June, September and December, and stick out of the card.
  expect calendar.ticks.size == 4
  for season, tick in calendar.ticks {
    fraction = F64((14 + 3 * season - made_up.year_begins) % 12) / 12.0
    [inside, outside] = tick else panic("a tick is one line")
    expect card.body.is_crossed_at(fraction, inside) and outside.radius() > card.body.outer
    expect Band { ..card.body, outer: outside.radius() }.is_crossed_at(fraction, outside)
  }
}

// Returns the years and arrows as they're drawn, with no look at the plan.
fn years_drawn(farm: Farm, wheel: DrawnWheel) -> List<Year> {
  var years = wheel.cards.map(card => Year { crop: spell(farm, card.name.text)[0], next: [] })
  for arrow in wheel.arrows {
    (from, to) = wheel.ends_of(arrow)
    years[from].next.push_unique(to)
  }

  years
}

// The example has an outer lane and an arrow that skips a sector. Grass is a wheel of one year.
test "arrows reach cards in other lanes, skip sectors, and go right round" {
  grass = "family Ley: wait 0\ncrop Grass: Ley, Jan-Dec\nafter Grass: Grass\nwant: Grass"
  farm = samples.market_garden(grass)
  plan = Plan(farm, 8)
  drawing = Drawing(svg(plan))
  expect drawing.wheels.map(wheel => wheel.arrows.size) == [13, 1]
  check_loops(plan, drawing)
  for wheel in drawing.wheels { check_lines(wheel) }
}

// Returns a farm whose plan has this many loops of two years, which all share the crop A.
fn farm_of_spokes(count: Size) -> Farm {
  spokes = "BCDEFGHIJKLMNOPQRSTUVWXYZ0123456789"[..count]
  lettered_farm("A:1 {spokes}:1", "after A: {spokes} family\nafter {spokes} family: A")
}

test "a card that more loops share than there are letters still has all their arrows" {
  plan = Plan(farm_of_spokes(28), 2)
  drawing = Drawing(svg(plan))
  expect drawing.wheels.map(wheel => wheel.cards[0].badges.size) == [28]
  check_loops(plan, drawing)
  check_lines(drawing.wheels[0])
}

test "each loop has a look of its own, however many there are" {
  count = each(1..=35)
  plan = Plan(farm_of_spokes(count), 2)
  expect plan.rotations.size == count
  check_loops(plan, Drawing(svg(plan)))
}

test "every season is drawn in its own months, between the same four ticks, whenever the year begins" {
  seasons: List<(Int, Int)> = [(each(0..12), each(0..12))]
  one_crop = Model {
    letters: "A",
    families: ["A"],
    waits: [0],
    pairs: ["AA"],
    seasons,
    want_line: "",
    year_begins: each(0..12),
  }

  check_card(one_crop, Drawing(svg(Plan(one_crop.farm(), 1))).wheels[0].cards[0])
}

test "the picture shows the plan's loops, and any route along its arrows is safe" (seed: u32) {
  made_up = model.made_up_large(seed)
  farm = made_up.farm(model.field_lines(made_up.histories(seed, 6)))
  plan = Plan(farm, each(3, 5))
  drawing = Drawing(svg(plan))
  check_loops(plan, drawing)
  for wheel in drawing.wheels {
    check_lines(wheel)
    for card in wheel.cards { check_card(made_up, card) }
    years = years_drawn(farm, wheel)
    for at, year in years {
      expect not year.next.is_empty() and made_up.can_take_any_route(years, year.crop.name, at)
    }
  }
}

// Expects the card's markers to be stacked just outside it, where nothing hides them.
fn check_stack(wheel: DrawnWheel, card: DrawnCard) {
  nearest = card.markers.first() else return
  tip = nearest.pointer else panic("no marker points at the card")
  expect (tip.radius() - card.body.outer).abs() < 2.0 and 0.0 < card.body.fraction(tip) < 1.0

  var below = card.body.outer
  for marker in card.markers {
    radius = marker.line[0].radius()
    expect below + 20.0 < radius < below + 30.0
    expect (marker.label.middle.radius() - radius).abs() < 10.0
    for point in marker.line + [marker.label.middle] {
      expect 0.0 < card.body.fraction(point) < 1.0
      expect not wheel.cards.any(other => other.body.covers(point))
    }

    below = radius
  }
}

test "each field's marker is on its place, and says if it's held" (seed: u32) {
  made_up = model.made_up_large(seed)
  histories = made_up.histories(seed, 12)
  farm = made_up.farm(model.field_lines(histories))
  plan = Plan(farm, 5)
  drawing = Drawing(svg(plan))
  var marked = List<Int>()
  for wheel_index, wheel in drawing.wheels {
    years = years_drawn(farm, wheel)
    for at, card in wheel.cards {
      check_stack(wheel, card)
      for marker in card.markers {
        (name, hold) = marker.label.text.cut_text(": keep to ")
        index = name.to_int() else panic("fields are numbered")
        marked.push(index)
        place = plan.places[index] else panic("a field with no place has a marker")
        is_free = made_up.can_take_any_route(years, histories[index], at)
        expect (place.wheel, place.year()) == (wheel_index, at)
        expect histories[index].ends_with(card.name.text)
        expect (hold is none) == is_free and (marker.color == palette.warning) != is_free
        if hold is some(letter) { expect letter == loop_name(place.loop_number) }
      }
    }
  }

  for index, field in farm.fields {
    expect marked.count(each => each == index) == if plan.places[index] is none { 0 } else { 1 }
    expect drawing.panel_words()
      .contains(" {index} now {field.present.name}, {plan.advice(index)} ")
  }
}

test "the wheels are apart and on the page, and the panel spells out each loop" (seed: u32) {
  made_up = model.made_up_large(seed)
  farm = made_up.farm(model.field_lines(made_up.histories(seed, 6)))
  plan = Plan(farm, each(2, 4))
  drawing = Drawing(svg(plan))
  expect drawing.panel_left < drawing.far_corner.x
  for index, wheel in drawing.wheels {
    reach = wheel.reach()
    expect reach < wheel.center.x < drawing.panel_left - reach
    expect reach < wheel.center.y < drawing.far_corner.y - reach
    for other in drawing.wheels[..index] {
      expect wheel.center.distance(other.center) > reach + other.reach()
    }
  }

  for number, rotation in plan.rotations {
    length = rotation.crops.size.with_noun("year", "years")
    names = rotation.crops.map(crop => crop.name).join(", ")
    expect drawing.panel_words().contains(" {loop_name(number)} {length}: {names} ")
  }

  // Colors are easier to tell apart than dashes, so none repeats before it has to.
  expect Set.of(drawing.key.first_items(8).map(entry => entry.0.color)).size
    == min(drawing.key.size, 8)
}

fn real_width(label: Label) -> F64 {
  letter_widths.of(label.text.replace("&amp;", "&"), label.font_size)
}

// One letter over and over is the worst case for it, since no narrower one makes up for it.
test "a long name of any letter fits its card, its marker and the page" {
  letters = letter_widths.letters()
  long_name = "{letters[each(0..letters.size)]}".repeat(60)
  var names: List<Text> = ["Roots", "Beet", "North"]
  names[each(0..3)] = long_name
  [family, crop, field] = names else panic("there are three")
  farm = farm_file.parse("""
    family {family}: wait 0
    crop {crop}: {family}, May-Sep
    after {crop}: {crop}
    field {field}: {crop}
    """)
  drawing = Drawing(svg(Plan(farm, 1)))
  card = drawing.wheels[0].cards[0]
  marker = card.markers[0]
  for label in [card.name, card.detail, marker.label] {
    expect real_width(label) <= length_of(label.curve)
  }

  expect real_width(marker.label) <= length_of(marker.line)
  for line in drawing.panel_lines {
    expect drawing.panel_left + line.middle.x + real_width(line) <= drawing.far_corner.x
  }
}
