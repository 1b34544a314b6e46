import random
import ./choosing
import ./model
import ./samples { any_order, lettered_farm, spell_rotations, spelling, spelling_of_ids }

// Returns how many bookings the first field keeps, and the row that shows it.
fn outcome(families: Str, lines: Str, loops: Str, years: Size) -> (Int, Text) {
  farm = lettered_farm(families, lines)
  choices = Choices(farm, spell_rotations(farm, loops), years)
  found = find(choices, farm.fields[0]) else panic("the field has a row")
  (found.kept, spelling_of_ids(farm, found.row))
}

// A has to stay away for two years, and the only loop is Z.
fn kept_of(booked: Str) -> (Int, Text) {
  lines = any_order("AZ") + "field 0: Z\n" + model.book_lines(0, booked)
  outcome("Z:0 A:2", lines, "Z", 5)
}

test kept_of {
  "....."  => (0, "ZZZZZ")
  "A..A."  => (2, "AZZAZ")
  "AA.A."  => (2, "AZZAZ")
  "A.AA."  => (2, "AZZAZ")
  "....A"  => (0, "ZZZZZ")  // The row has to end on the loop.
  "..A..A" => (1, "ZZAZZ")  // The second is later than the row.
}

test "a booking gives way, wherever its line is, if that saves two others" {
  lines = "book F: A, +3\nbook F: A, +1\nbook F: A, +4\nbook F: A, +7\nbook F: A, +5\n"
  expect outcome("Z:0 A:2", any_order("AZ") + "field F: Z\n" + lines, "Z", 8) == (3, "AZZAZZAZ")
}

test "no row of the model's keeps more bookings" (seed: u32) {
  made_up = model.made_up(seed)
  years = 1 + Int(seed) % 4
  loops = choosing.choose(made_up.farm(), 4)
  var rng = random.new(seed)
  for history in made_up.histories(seed) {
    good_rows = made_up.rows(history, loops.map(rotation => spelling(rotation.crops)), years)
    booked = made_up.bookings(good_rows, years, edit rng)
    farm = made_up.farm(model.field_lines([history]) + model.book_lines(0, booked))
    choices = Choices(farm, loops, years)
    match find(choices, farm.fields[0]) {
      some(found) => {
        row = spelling_of_ids(farm, found.row)
        expect model.keeping_most(booked, good_rows).has(row)
        expect found.kept == model.bookings_kept(booked, row)
      }
      none => expect good_rows.is_empty()
    }
  }
}
