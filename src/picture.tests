import ./model
import ./samples { any_order, lettered_farm }

// Returns the crop of each card, followed by the labels of its markers.
fn cards_in(drawn: Str) -> List<Text> {
  drawn.split_text("<g class='year'><title>").list()[1..].map(card => {
    markers = card.split_text("<g class='field'>").list()[1..]
    labels = markers.map(marker => " " + text_between(marker, "startOffset='50%'>", "<"))
    text_between(card, "", "<") + labels.join("")
  })
}

fn text_between(text: Str, before: Str, after: Str) -> Text {
  start = text.find_bytes(before) else panic("it's not there")
  text[start + before.size..].cut_text(after).0
}

test "shared years are drawn once, with each field's marker on its crop" {
  fields = "field North: A\nfield South: C, B\nfield West: D, A, B"
  steps = "after A: B\nafter B: C, D\nafter C, D: A\n"
  drawn = svg(Plan(lettered_farm("A:0 B:0 C:2 D:2", steps + fields), 3))
  expect cards_in(drawn) == ["A North", "B South: keep to B West", "C", "D"]
  expect drawn.count("class='arrow'") == 6
}

test "names can't break out of the markup" {
  drawn = svg(Plan(lettered_farm("A:0", any_order("A") + "field <b>'&: A"), 1))
  expect not drawn.contains("<b>") and drawn.contains("&lt;b&gt;")
}

test "any plan is drawn with a card for each year and an arrow for each step" (seed: u32) {
  made_up = model.made_up(seed)
  farm = made_up.farm(model.field_lines(made_up.histories(seed)))
  plan = Plan(farm, 4)
  drawn = svg(plan)
  expect cards_in(drawn).size == plan.wheels.sum(wheel => wheel.network.years.size)
  expect drawn.count("class='arrow'") == plan.rotations.sum(rotation => rotation.crops.size)
  expect drawn.count("class='field'") == plan.places.count(place => place is not none)
  expect not drawn.contains("NaN") and not drawn.contains("inf")
}
