fn season(text: Str, year_begins: Month = 0) -> Season {
  parse_season(text, year_begins) catch _ { panic("not a season") }
}

test "a season is one month or two different ones, by short or full names" {
  expect parse_season("Mar-Sep", 0) == Season { sown: 2, cleared: 8 }
  expect parse_season("october - JULY", 0) == Season { sown: 9, cleared: 6 }
  expect parse_season("march", 0) == Season { sown: 2, cleared: 2 }
  expect parse_season(each("Mar-Mar", "march - MAR"), 0) fails :one_month_twice
  unreadable = each("", "-Mar", "Mar-", "Ma-Sep", "3-9", "Mar-Sep-Oct", "Mär-Sep")
  expect parse_season(unreadable, 0) fails :not_months
}

test "a season's label reads back" (original: Season, year_begins: Month) {
  expect parse_season(original.label(year_begins), year_begins) == original
}

test "a crop belongs to the year that holds most of its season" {
  expect season("Jan-Dec").span() == (0, 11)
  expect season("May").span() == (4, 4)
  expect season("Oct-Jul").span() == (-3, 6)
  expect season("Apr-Feb").span() == (3, 13)
  expect season("Oct-Mar").span() == (9, 14)  // A tie goes to the year of sowing.
}

test "those years are the farm's, whenever they begin" {
  july = 6
  expect season("Oct-Mar", july).span() == (3, 8)
  expect season("May-Sep", july).span() == (-2, 2)
  expect season("Mar-Aug", july).span() == (8, 13)
  expect season("May-Aug", july).span() == (10, 13)  // A tie goes to the year of sowing.
}

test "the ground has to be clear by the month of the next sowing" {
  garlic = season("Oct-Jul")
  expect season("Mar-Oct").is_over_before(garlic)
  expect not season("Mar-Nov").is_over_before(garlic)
  expect garlic.is_over_before(garlic)

  leeks = season("Apr-Mar")
  expect leeks.is_over_before(season("Mar-Jul"))
  expect not leeks.is_over_before(season("Feb-Jul"))
}
