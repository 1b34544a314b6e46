import ./choosing
import ./farms { Farm }
import ./model
import ./samples { any_order, lettered_farm, spell_rotations, spelling }

// Returns the crops of the first field's row.
fn row_for(farm: Farm, loops: Str, years: Size) -> Text? {
  choices = Choices(farm, spell_rotations(farm, loops), years)
  row = try find(choices, choices.outlook_for(farm.fields[0]))
  spelling(row.map(choice => choices.crop(choice)))
}

test "a field gets a good row just when the model finds one" (seed: u32) {
  made_up = model.made_up(seed)
  years = 1 + Int(seed) % 4
  words = choosing.choose(made_up.farm(), 4).map(rotation => spelling(rotation.crops))
  for history in made_up.histories(seed) {
    good_rows = made_up.rows(history, words, years)
    match row_for(made_up.farm(model.field_lines([history])), words.join(" "), years) {
      some(row) => expect good_rows.has(row)
      none => expect good_rows.is_empty()
    }
  }
}

// Returns a farm whose field starts among some crops that can be grown in any order, and only once.
fn maze(letters: Str, families: Str, lines: Str) -> Farm {
  own_families = letters.char_list().map(letter => "{letter}:20").join(" ")
  exits = letters.char_list().map(letter => "after {letter}: X\n").join("")
  lettered_farm("{own_families} {families}", any_order(letters) + exits + lines)
}

test "the only way to the loop is soon seen to be closed, however many lead up to it" {
  lines = "after X: Y\nafter Y: V\nafter V: W\nafter W: Z\nafter Z: Z\n"
  letters = "ABCDEFGHIJKLMNOPQRST"
  expect row_for(maze(letters, "X:0 Y:0 V:0 W:9 Z:0", lines + "field F: A"), "Z", 10) is not none
  expect row_for(maze(letters, "X:0 Y:0 V:0 W:10 Z:0", lines + "field F: W, A"), "Z", 10) is none
  expect row_for(maze(letters, "X:0 YW:2 V:0 Z:0", lines + "field F: A"), "Z", 10) is none
}

test "a field that has seven years to fill before its way opens needs seven other families" {
  lines = "after X: Y\nafter Y: Z\nafter Z: Z\nfield F: X, A"
  expect row_for(maze("ABCDEFGH", "X:8 Y:0 Z:0", lines), "Z", 10)?.ends_with("XYZ") == true
  expect row_for(maze("ABCDEFG", "X:8 Y:0 Z:0", lines), "Z", 10) is none
}
