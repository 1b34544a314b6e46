import ./samples { lettered_farm, spell, spell_rotations, spelling_of_ids }

// North can grow A or B, and South can grow A or C, each on a loop of its own.
fn two_field_farm(needs: Str) -> Farm {
  steps = "after N: A, B\nafter S: A, C\nafter A: N, S\nafter B: N\nafter C: S\n"
  lettered_farm("A:0 B:0 C:0 N:0 S:0", "{steps}field North: N\nfield South: S\n{needs}")
}

// Reads a table of one year such as "AC", which has a crop for each field.
fn rows_of(farm: Farm, table: Str) -> List<List<Size>> {
  spell(farm, table).map(crop => List.filled(1, crop.id))
}

fn with_search(farm: Farm, table: Str, scene: fn(edit TableSearch)) {
  choices = Choices(farm, spell_rotations(farm, "NA NB SA SC"), 1)
  starts = farm.fields.map(field => Start {
    crop_id: field.present.id,
    outlooks: [choices.outlook_for(field)],
  })

  var search = TableSearch(farm, choices, starts, rows_of(farm, table))
  scene(edit search)
}

fn TableSearch.table(self) -> Text { spelling_of_ids(@farm, @rows.map(row => row[0])) }

test "rows are changed together, where no change to one of them helps" {
  with_search(two_field_farm("need A: 1\nneed B: 1"), "AC", (edit search) => {
    search.settle(Int.max_value())
    expect search.table() == "AC"
    search.shake(100_000, each(0, 8))
    expect search.table() == "BA"
  })
}

fn is_plainly_best(needs: Str, table: Str, effort: Int = 100_000) -> Bool {
  var is_best = false
  with_search(two_field_farm(needs), table, (edit search) => {
    is_best = search.is_plainly_best(effort)
  })

  is_best
}

test "a table is known to be the best if it misses nothing, or nothing that any field could meet" {
  expect is_plainly_best("need A: 1\nneed B: 1", "BA")
  expect is_plainly_best("need A: 1\nneed N: 1", "AC")
  expect is_plainly_best("need A: 1\nneed B: 1\nneed C: 1", "AC")
  expect not is_plainly_best("need A: 1\nneed B: 1", "AC")
  expect not is_plainly_best("need A: 0-1", "AA")
  expect not is_plainly_best("need A: 1\nneed B: 1", "BA", effort: 0)
}

test "other rows are only taken if they make a better table" {
  farm = two_field_farm("need A: 1\nneed B: 1")
  with_search(farm, "AC", (edit search) => {
    for (table, kept) in [("BC", "AC"), ("BA", "BA"), ("AC", "BA")] {
      expect search.switch_if_cheaper(rows_of(farm, table)) == (table == kept)
      expect search.table() == kept
    }
  })
}
