fn season(text: Str) -> Season { parse_season(text) else panic("not a season") }

test "a season is two months, by short or full names" {
  expect parse_season("Mar-Sep") == Season { sown: 2, cleared: 8 }
  expect parse_season("october - JULY") == Season { sown: 9, cleared: 6 }
  expect parse_season(each("", "Mar", "Mar-", "Ma-Sep", "3-9", "Mar-Sep-Oct", "Mär-Sep")) is none
}

test "a season's label reads back" (original: Season) {
  expect parse_season(original.label()) == original
}

test "a crop belongs to the year that holds most of its season" {
  expect season("Jan-Dec").span() == (0, 11)
  expect season("May-May").span() == (4, 4)
  expect season("Oct-Jul").span() == (-3, 6)
  expect season("Apr-Feb").span() == (3, 13)
  expect season("Oct-Mar").span() == (9, 14)  // A tie goes to the year of sowing.
}

test "the ground has to be clear by the month of the next sowing" {
  garlic = season("Oct-Jul")
  expect season("Mar-Oct").is_over_before(garlic)
  expect not season("Mar-Nov").is_over_before(garlic)
  expect garlic.is_over_before(garlic)

  leeks = season("Apr-Mar")
  expect leeks.is_over_before(season("Mar-Jul"))
  expect not leeks.is_over_before(season("Feb-Jul"))
}
