import ./model
import ./samples { any_order, lettered_farm, spell_rotations, spelling }

fn three_years(families: Str, words: Str, history: Text) -> Text? {
  farm = lettered_farm(families, any_order("ABCDE") + model.field_lines([history]))
  row(spell_rotations(farm, words), farm.fields[0], 3).map(found => spelling(found))
}

const no_waits = "A:0 B:0 C:0 D:0 E:0"

test "the past is matched back from now until it differs, for more than a lap if need be" {
  expect three_years(no_waits, "ABC ADC", "DC") == "ADC"
  expect three_years(no_waits, "ABCD AECD", "AEBCD") == "ABC"
  expect three_years(no_waits, "ABCD ABCE", "EDBC") == "DAB"
  expect three_years(no_waits, "ABABC AB", "ABABAB") == "ABA"
}

test "ties go to the earlier loop, and then the earlier year" {
  expect three_years(no_waits, "ADC ABC", "EA") == "DCA"
  expect three_years(no_waits, "ABAC", "A") == "BAC"
}

test "a year that isn't safe is passed over, however well it matches" {
  families = "A:0 BE:3 C:0 D:0"
  expect three_years(families, "ABCD AC", "DA") == "BCD"
  expect three_years(families, "ABCD AC", "EDA") == "CAC"
  expect three_years(families, "ABCD", each("EDA", "E")) is none
}

test "the row is the model's" (seed: u32) {
  made_up = model.made_up(seed)
  words = made_up.some_rotations(seed, 4)
  histories = made_up.histories(seed, 8)
  farm = made_up.farm(model.field_lines(histories))
  loops = spell_rotations(farm, words.join(" "))
  for index, history in histories {
    expect row(loops, farm.fields[index], 10).map(found => spelling(found))
      == made_up.carried_on(history, words, 10)
  }
}
