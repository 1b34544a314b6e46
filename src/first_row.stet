// Searches for any good row for a field. A field that has one must get one, so there's no limit on
// the effort. Instead, the search remembers its dead ends.
import ./outlooks { Choices, Outlook }

type Search {
  choices: read Choices,
  start: read Outlook,
  dead_ends: Set<Outlook> = Set(),

  // For a choice that has failed, with so many years left, whether it fails after any crops at all.
  is_hopeless: Map<(Size, Size), Bool> = Map(),
}

// Returns a choice for each year, or none if the field has no good row.
pub fn find(choices: Choices, start: Outlook) -> List<Size>? {
  var search = Search { choices, start }
  search.finish(start)
}

fn Search.finish(edit self, outlook: Outlook) -> List<Size>? {
  if outlook.is_empty() { return some([]) }
  if @dead_ends.has(outlook) { return none }
  for choice in outlook[0] {
    key = (outlook.size, choice)
    if @is_hopeless.get(key) == true { continue }
    if @finish(@choices.with_first(choice, outlook)) is some(rest) { return [choice] + rest }

    // Otherwise a dead end in the last years would be tried again after every way to fill the
    // first.
    if not @is_hopeless.has(key) {
      at_best = @choices.with_first(choice, @start.last_items(outlook.size))
      is_hopeless = @finish(at_best) is none
      @is_hopeless[key] = is_hopeless
    }
  }

  @dead_ends.add(outlook)
  none
}
