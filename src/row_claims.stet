// The terms for a Schedule's claims about its rows, and the proof that the search overlooks no row.
import ./best_table { Proposal }
import ./bookings
import ./crops { Crop }
import ./farms { Field }
import ./outlooks { Choices }
import ./plans { Plan }
import ./rows { is_good_row }

pub spec fn is_right_row(plan: Plan, years: Int, field: Field, row: [Crop]) -> Bool {
  opaque

  row.size == years and is_good_row(plan.farm, plan.rotations, field, row)
}

pub spec fn has_no_row(plan: Plan, years: Int, field: Field) -> Bool {
  opaque

  every row: List<Crop> {
    not (plan.farm.declares_all(row) and is_right_row(plan, years, field, row))
  }
}

pub spec fn no_row_keeps_more(plan: Plan, years: Int, field: Field, kept: Int) -> Bool {
  opaque

  every row: List<Crop> {
    if plan.farm.declares_all(row) and is_right_row(plan, years, field, row) {
      bookings.count_in(field.bookings, row) <= kept
    }
  }
}

// Whether the proposal only gives up on fields that have no good row, and only on bookings that no
// good row could keep as well. No check of a finished table could show this.
pub spec fn overlooks_no_row(plan: Plan, years: Int, proposal: Proposal) -> Bool {
  proposal.rows.size == plan.farm.fields.size and every index, field in plan.farm.fields {
    match proposal.rows[index] {
      some(row) => no_row_keeps_more(plan, years, field, row.kept)
      none => has_no_row(plan, years, field)
    }
  }
}

// The search's claims are about its choices. They hold for rows too, since every good row is a way
// through those.
pub proof fn every_row_is_a_way(plan: Plan, choices: Choices, proposal: Proposal) {
  require choices.are_for(plan.farm, plan.rotations), choices.years > 0
  require every field in plan.farm.fields { plan.farm.declares(field.present) }
  require proposal.overlooks_no_way(plan.farm, choices)

  claim overlooks_no_row(plan, choices.years, proposal)

  prove every index, field in plan.farm.fields {
    if proposal.rows[index] is none { has_no_row(plan, choices.years, field) }
  } by {
    no_way_means_no_row(plan, choices, field)
  }

  prove every index, field in plan.farm.fields {
    if proposal.rows[index] is some(row) { no_row_keeps_more(plan, choices.years, field, row.kept) }
  } by {
    if proposal.rows[index] is some(row) {
      no_better_way_means_no_better_row(plan, choices, field, row.kept)
    }
  }
}

proof fn no_way_means_no_row(plan: Plan, choices: Choices, field: Field) {
  require choices.are_for(plan.farm, plan.rotations), choices.years > 0
  require plan.farm.declares(field.present), choices.none_suit(field)

  claim has_no_row(plan, choices.years, field)

  prove every row: List<Crop> {
    if plan.farm.declares_all(row) and is_right_row(plan, choices.years, field, row) {
      not choices.none_suit(field)
    }
  } by {
    outlooks.good_row_suits(choices, plan.farm, plan.rotations, field, row)
  }
}

proof fn no_better_way_means_no_better_row(plan: Plan, choices: Choices, field: Field, most: Int) {
  require choices.are_for(plan.farm, plan.rotations), choices.years > 0
  require plan.farm.declares(field.present), choices.keep_at_most(field, most)

  claim no_row_keeps_more(plan, choices.years, field, most)

  prove every row: List<Crop> {
    if plan.farm.declares_all(row) and is_right_row(plan, choices.years, field, row) {
      bookings.count_in(field.bookings, row) <= most
    }
  } by {
    outlooks.good_row_suits(choices, plan.farm, plan.rotations, field, row)
  }
}
