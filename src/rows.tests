import ./model
import ./samples { any_order, lettered_farm, spell, spell_rotations }

// The only loop is ABC, and D is a relative of A.
fn is_good_after(history: Text, row: Str) -> Bool {
  farm = lettered_farm("AD:2 B:1 C:1 E:0", any_order("ABCDE") + model.field_lines([history]))
  is_good(farm, spell_rotations(farm, "ABC"), farm.fields[0], spell(farm, row))
}

test is_good_after {
  "A", "BC"   => true
  "A", "EEC"  => true
  "AAA", "BC" => true  // The past may break the rules.
  "B", "BC"   => false
  "DB", "AB"  => false
  "A", "BCE"  => false  // It could go on to A, but it isn't on the loop.
  "E", "DC"   => false  // A would come too soon after the row's D.
  "D", "C"    => false
  "E", "DB"   => true
}

test "a step is a detour unless a loop has it, in that order" {
  farm = lettered_farm("A:0 B:0 C:0 D:0", any_order("ABCD"))
  loops = spell_rotations(farm, "ABC AD")
  on_loops = ["AB", "BC", "CA", "AD", "DA"]
  for earlier in farm.crops {
    for later in farm.crops {
      expect is_detour(loops, earlier, later) == not on_loops.has(earlier.name + later.name)
    }
  }
}

test "a row is good just when the model says so" (seed: u32) {
  made_up = model.made_up(seed)
  histories = made_up.histories(seed)
  farm = made_up.farm(model.field_lines(histories))
  words = made_up.rotations(3).first_items(2).map(word => word)
  loops = spell_rotations(farm, words.join(" "))
  for index, history in histories {
    good_rows = made_up.rows(history, words, 2)
    for first in farm.crops {
      for second in farm.crops {
        expect is_good(farm, loops, farm.fields[index], [first, second])
          == good_rows.has(first.name + second.name)
      }
    }
  }
}
