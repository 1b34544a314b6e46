// Crops, their families and their growing seasons.

// A month of the calendar, where January is 0.
pub type Month = Int where 0 <= it < 12

// A month of the farm's year, where 0 is the one in which that begins.
pub type FarmMonth = Int where 0 <= it < 12

// A season runs from the month of sowing to the month of clearing, and may pass the turn of the
// farm's year. It's kept in the farm's months, so only reading and showing it need the calendar's.
pub data Season { sown: FarmMonth, cleared: FarmMonth }

// `wait` is how many years the family has to stay away from a field, as `is_too_soon` counts them.
pub data Family { id: Size, name: Text, wait: Size }

// The ids of crops and of families are their positions in the farm's lists.
pub data Crop { id: Size, name: Text, family: Family, season: Season }

pub const month_names: List<Text> = [
  "January", "February", "March", "April", "May", "June",
  "July", "August", "September", "October", "November", "December",
]

pub fn parse_month(text: Str) -> Month? {
  word = text.trim()
  number = try month_names.find_where(
    name => word.equals_no_case_ascii(name) or word.equals_no_case_ascii(name[..3])
  )
  Month.of(number)
}

pub fn farm_month(month: Month, year_begins: Month) -> FarmMonth {
  claim calendar_month(result, year_begins) == month

  (month - year_begins).floor_mod(12)
}

pub fn calendar_month(month: FarmMonth, year_begins: Month) -> Month { (year_begins + month) % 12 }

// A season is the same if its months and the year's beginning are all moved alike.
pub proof fn moving_changes_no_farm_month(month: Month, year_begins: Month, moved_by: Size) {
  claim farm_month((month + moved_by) % 12, (year_begins + moved_by) % 12)
    == farm_month(month, year_begins)
}

// "Apr-Apr" could mean one month or thirteen, so it isn't a season.
pub type BadSeason = not_months | one_month_twice

// Reads a season such as "Mar-Sep", "October - July" or "Apr".
pub fn parse_season(text: Str, year_begins: Month) -> Season {
  (first, second) = text.cut('-')
  sown = parse_month(first) else fail BadSeason.not_months
  cleared = parse_month(second else first) else fail BadSeason.not_months
  if second is not none and cleared == sown { fail BadSeason.one_month_twice }
  Season { sown: farm_month(sown, year_begins), cleared: farm_month(cleared, year_begins) }
}

pub fn Season.label(self, year_begins: Month) -> Text {
  sown = month_names[calendar_month(@sown, year_begins)]
  cleared = month_names[calendar_month(@cleared, year_begins)]
  if @sown == @cleared { sown[..3] } else { "{sown[..3]}-{cleared[..3]}" }
}

// Returns the season's first and last month, counted from the beginning of the crop's own year.
// That's the farm's year that holds most of it, so the first may be negative or the last above 11.
pub fn Season.span(self) -> (Int, Int) {
  spec length = result.1 - result.0 + 1
  spec in_own_year = min(result.1, 11) - max(result.0, 0) + 1
  claim result.0.floor_mod(12) == @sown and result.1.floor_mod(12) == @cleared
  claim 1 <= length <= 12
  claim 2 * in_own_year > length or (2 * in_own_year == length and result.0 == @sown)

  if @sown <= @cleared { return (@sown, @cleared) }
  months_before_turn = 12 - @sown
  months_after_turn = @cleared + 1
  if months_after_turn > months_before_turn {
    (@sown - 12, @cleared)
  } else {
    (@sown, @cleared + 12)
  }
}

// Whether this crop is still in the ground in a later month than some month of next year's crop.
pub spec fn Season.overlaps(self, next_year: Season) -> Bool {
  any month in @span().0..=@span().1 {
    any other in next_year.span().0..=next_year.span().1 { other + 12 < month }
  }
}

// One crop may be cleared in the month in which next year's is sown, but no later.
pub fn Season.is_over_before(self, next_year: Season) -> Bool {
  @span().1 <= next_year.span().0 + 12
}

// Whether `later` would bring back the family of `earlier` before its wait is over, if it's grown
// `years_apart` years afterwards. A wait counts the crops in between, and also the months from
// clearing to sowing.
pub spec fn is_too_soon(earlier: Crop, later: Crop, years_apart: Int) -> Bool {
  crops_between = years_apart - 1
  months_between = 12 * years_apart + later.season.span().0 - earlier.season.span().1
  earlier.family.id == later.family.id
    and (crops_between < earlier.family.wait or months_between < 12 * earlier.family.wait)
}

// No two seasons overlap by a whole year, so their months can add only one year to a wait.
pub fn Crop.keeps_out(self, later: Crop, years_apart: Int) -> Bool {
  claim result == is_too_soon(self, later, years_apart)

  if later.family.id != @family.id { return false }
  years_apart <= @family.wait
    or (years_apart == @family.wait + 1 and not @season.is_over_before(later.season))
}
