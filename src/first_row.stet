// Searches for any good row for a field. A field that has one must get one, so there's no limit on
// the effort. Instead, the search remembers its dead ends.
import ./outlooks { Choices, Outlook, is_open }

type Search {
  choices: read Choices,
  start: read Outlook,
  dead_ends: Set<Outlook> = Set(),

  // For a choice that has failed, with so many years left, whether it fails after any crops at all.
  is_hopeless: Map<(Size, Size), Bool> = Map(),
}

spec fn is_way(choices: Choices, start: [List<Size>], way: [Size]) -> Bool {
  choices.fit_together(way) and is_open(start, way)
}

// Whether nothing that the search remembers would keep it from this way.
spec fn Search.leaves_open(self, way: [Size]) -> Bool {
  (every outlook in @dead_ends { not is_open(outlook, way) })
    and every left in 1..way.size + 1 { @is_hopeless.get((left, way[way.size - left])) != true }
}

// Returns a choice for each year, or none if the field has no good row.
pub fn find(choices: Choices, start: Outlook) -> List<Size>? {
  claim if result is none {
    every way: List<Size> { not is_way(choices, start, way) }
  }

  var search = Search { choices, start }
  search.finish(start)
}

fn Search.finish(edit self, outlook: Outlook) -> List<Size>? {
  claim @choices == old @choices and @start == old @start
  claim every way: List<Size> {
    if is_way(@choices, @start, way) and (old self).leaves_open(way) {
      @leaves_open(way) and (result is not none or not is_open(outlook, way))
    }
  }

  if outlook.is_empty() { return some([]) }
  if @dead_ends.has(outlook) { return none }
  for tried, choice in outlook[0] {
    invariant every way: List<Size> {
      if is_way(@choices, @start, way) and (old self).leaves_open(way) {
        @leaves_open(way)
          and not (is_open(outlook, way) and outlook[0][..tried].has(way[way.size - outlook.size]))
      }
    }

    key = (outlook.size, choice)
    if @is_hopeless.get(key) == true { continue }
    if @finish(@choices.with_first(choice, outlook)) is some(rest) { return [choice] + rest }
    if not @is_hopeless.has(key) { @judge(choice, outlook.size) }
  }

  @dead_ends.add(outlook)
  none
}

// Without this, a dead end in the last years would be tried again after every way to fill the
// first.
fn Search.judge(edit self, choice: Size, years_left: Size) {
  require 0 < years_left <= @start.size

  claim @choices == old @choices and @start == old @start
  claim every way: List<Size> {
    if is_way(@choices, @start, way) and (old self).leaves_open(way) { @leaves_open(way) }
  }

  years = @start[@start.size - years_left..]
  is_hopeless = @finish(@choices.with_first(choice, years)) is none
  @is_hopeless[(years_left, choice)] = is_hopeless
}
