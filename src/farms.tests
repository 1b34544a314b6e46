import ./model

test "each listed pair is either usable or noted as a clash, as the model says" (seed: u32) {
  made_up = model.made_up(seed)
  farm = made_up.farm()
  var usable = List<Text>()
  for earlier in farm.crops {
    for later in farm.crops {
      if farm.may_follow(earlier, later) { usable.push(earlier.name + later.name) }
    }
  }

  expect usable == made_up.pairs.filter(pair => not made_up.seasons_overlap(pair))
  expect farm.season_clashes().map(((earlier, later)) => earlier.name + later.name)
    == made_up.pairs.filter(pair => made_up.seasons_overlap(pair))
}
