import ./drawings { Drawing }
import ./picture
import ./samples { lettered_farm }

test "text wraps between words, and loses none" {
  font = Font { size: 10.0, color: "black" }
  expect wrapped(font, "one to the extraordinarily far field", 65.0)
    == ["one to the", "extraordinarily", "far field"]
}

test "the panel gives each field's next crop, the loops, and what's left out" {
  farm = lettered_farm("A:1 B:1 C:4", "after A: B\nafter B: A\nfield North: A\nfield South: C")
  shown = Html.join(Panel(Plan(farm, 3)).parts).xml()
  expect shown.contains(
    each(
      ">now A, next B (A)<",
      ">now C, on no loop<",
      ">no rotation of up to 3 years has C<",
      ">2 years: A, B<",
      ">C family: 4<",
    )
  )
}

test "the panel warns of a field that's held or on no loop, and of no other" {
  steps = "after A: B\nafter B: C, D\nafter C, D: A\nwant: C, D\n"
  fields = "field North: A\nfield South: C, B\nfield West: E"
  plan = Plan(lettered_farm("A:0 B:0 C:2 D:2 E:0", steps + fields), 3)
  advice = Panel(plan).parts.map(part => part.xml()).filter(part => part.contains(">now "))
  expect advice.map(line => line.contains(palette.warning)) == [false, true, true]
}

fn calendar_key(lines: Str) -> Text {
  words = Drawing(picture.svg(Plan(lettered_farm("A:0", "after A: A\n{lines}"), 1))).panel_words()
  (words.cut_text("The strip on a card is its ").1 else "").replace("&#39;", "'")
}

test "the panel says which months a calendar has, and what its point means" {
  middle = "with a tick for each season. The crop is in the ground in the filled months, and a point means that it stands over"
  expect calendar_key(each("", "year begins: Jan")) == "calendar, {middle} New Year."
  expect calendar_key("year begins: Jul")
    == "calendar from July to June, {middle} the turn of the farm's year, from June into July."
}
