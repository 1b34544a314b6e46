// A draft is a rotation that's partly decided. It keeps the crops that are still possible in each
// year, so that a search can drop a dead end long before it has filled every year.
import ./crops { Crop, Family }
import ./farms { Farm }
import ./successions { Delay, Successions }

pub type Draft {
  farm: read Farm,
  successions: read Successions,
  possible: List<Bool>,  // A row for each year, with a cell for each crop.
  pub readonly settled: List<Size?>,  // The id of each year's crop, once it's decided.
  has_changed: List<Bool>,  // Whether each year has lost a crop since `narrow` last looked at it.
}

pub fn Draft.new(farm: Farm, successions: Successions, length: Size) -> Draft {
  var possible = List<Bool>()
  for _ in 0..length {
    for crop in farm.crops { possible.push(crop.family.wait < length) }
  }

  settled = List<Size?>.filled(length, none)
  Draft { farm, successions, possible, settled, has_changed: List.filled(length, true) }
}

pub fn Draft.length(self) -> Size { @settled.size }

pub fn Draft.allows(self, year: Int, crop_id: Size) -> Bool {
  @possible[year * @farm.crops.size + crop_id]
}

fn Draft.allows_any(self, year: Int, crop_ids: [Size]) -> Bool {
  crop_ids.any(id => @allows(year, id))
}

pub fn Draft.allows_somewhere(self, crop_id: Size) -> Bool {
  for year in 0..@length() {
    if @allows(year, crop_id) { return true }
  }

  false
}

pub fn Draft.rule_out(edit self, year: Int, crop_id: Size) {
  if @allows(year, crop_id) { @has_changed[year] = true }
  @possible[year * @farm.crops.size + crop_id] = false
}

pub fn Draft.choice_count(self, year: Int) -> Int {
  @possible[year * @farm.crops.size..][..@farm.crops.size].count(is_possible => is_possible)
}

// How many years of the draft one family can fill.
pub fn Draft.room_for(self, family_id: Size) -> Int {
  @length() / (@farm.families[family_id].wait + 1)
}

// Returns the draft with one more year decided, or none if that's seen to be a dead end.
pub fn Draft.with_crop(self, year: Int, crop: Crop) -> Draft? {
  if not @allows(year, crop.id) { return none }
  var draft = copy self
  draft.settled[year] = crop.id
  for other in @farm.crops {
    if other.id != crop.id { draft.rule_out(year, other.id) }
  }

  if draft.give_to_family(year, crop.family) { draft } else { none }
}

// Keeps a year for one family, and the years around it for others. Returns false at a dead end.
fn Draft.give_to_family(edit self, year: Int, family: Family) -> Bool {
  for crop in @farm.crops {
    if crop.family.id != family.id {
      @rule_out(year, crop.id)
      continue
    }

    for distance in 1..=family.wait {
      @rule_out((year + distance) % @length(), crop.id)
      @rule_out((year - distance).floor_mod(@length()), crop.id)
    }
  }

  @narrow() and @has_enough_families()
}

// Which family a year gets, or else whether it gets one of the relatives of the delay at this
// position.
data Question { year: Int, delay: Size? = none }

type Answer = family(id: Size) | relatives(delay: Size, has_relative: Bool)

// How often each question has led straight to a dead end. This only changes how long a search
// takes, and never what it finds.
pub type DeadEnds { counts: Map<Question, Int> }

pub fn DeadEnds.new() -> DeadEnds { DeadEnds { counts: Map() } }

// The second half of a draft is counted back from its end, so that what's learned about the years
// round the first holds for drafts of every length.
fn Question.at_any_length(self, length: Size) -> Question {
  Question { ..self, year: if 2 * @year > length { @year - length } else { @year } }
}

// Whether there's a way to fill the other years, once one is decided. This only has to try
// families, which are far fewer than crops, and the two sides of each delay. After that the waits
// are kept, and `narrow` has left just the crops that link up all the way round.
pub fn Draft.can_be_finished(self, edit dead_ends: DeadEnds) -> Bool {
  @can_answer(@undecided_years().map(year => Question { year }), edit dead_ends)
}

// `unasked` has a question for each year that has no family yet.
fn Draft.can_answer(self, unasked: [Question], edit dead_ends: DeadEnds) -> Bool {
  question = (unasked + @open_delays()).min_by(each => @leeway(each, dead_ends)) else return true
  others = unasked.filter(other => other != question)
  for answer in @answers(question) {
    var draft = copy self
    if not draft.apply(question.year, answer) {
      dead_ends.counts.increment(question.at_any_length(@length()))
    } else if draft.can_answer(others, edit dead_ends) {
      return true
    }
  }

  false
}

// The question with the least of this is asked first. So a year with one family goes before all
// others, and delays go last, unless they keep failing. If a few years rule each other out, they
// soon come to the front, and aren't tried again after every way to fill the rest.
fn Draft.leeway(self, question: Question, dead_ends: DeadEnds) -> F64 {
  spare = if question.delay is none {
    @successions.members.count(ids => @allows_any(question.year, ids)) - 1
  } else {
    @farm.families.size
  }

  failures = dead_ends.counts.get(question.at_any_length(@length())) else 0
  F64(spare) / F64(1 + failures)
}

fn Draft.answers(self, question: Question) -> List<Answer> {
  if question.delay is some(delay) { return [:relatives(delay, false), :relatives(delay, true)] }
  @farm.families
    .filter(family => @allows_any(question.year, @successions.members[family.id]))
    .map(family => Answer.family(family.id))
}

// Returns false at a dead end.
fn Draft.apply(edit self, year: Int, answer: Answer) -> Bool {
  match answer {
    :family(id) => @give_to_family(year, @farm.families[id])
    :relatives(delay, has_relative) => {
      relatives = @successions.delays[delay].relatives
      for crop in @farm.crops {
        if relatives.has(crop.id) != has_relative { @rule_out(year, crop.id) }
      }

      @narrow()
    }
  }
}

// Returns a question for each place where a crop and its relatives could still be too close.
fn Draft.open_delays(self) -> List<Question> {
  var open = List<Question>()
  for position, delay in @successions.delays {
    for year in 0..@length() {
      other_year = @year_of_relatives(year, delay)
      if @allows(year, delay.crop_id) and @allows_any(other_year, delay.relatives) {
        open.push(Question { year: other_year, delay: position })
      }
    }
  }

  open
}

// Rules out each crop that nothing can come before or after, or that can't keep a delay. Returns
// false if a year has none left.
fn Draft.narrow(edit self) -> Bool {
  while @has_changed.find(true) is some(year) {
    @has_changed[year] = false
    if @choice_count(year) == 0 { return false }

    before = (year - 1).floor_mod(@length())
    after = (year + 1) % @length()
    for crop in @farm.crops {
      if @allows(before, crop.id) and not @allows_any(year, @successions.followers[crop.id]) {
        @rule_out(before, crop.id)
      }

      if @allows(after, crop.id) and not @allows_any(year, @successions.leaders[crop.id]) {
        @rule_out(after, crop.id)
      }
    }

    for delay in @successions.delays {
      own_year = (year - delay.years_later).floor_mod(@length())
      if @allows(own_year, delay.crop_id) and @leaves_only_relatives(own_year, delay) {
        @rule_out(own_year, delay.crop_id)
      }
    }
  }

  true
}

fn Draft.year_of_relatives(self, year: Int, delay: Delay) -> Int {
  (year + delay.years_later).floor_mod(@length())
}

fn Draft.leaves_only_relatives(self, year: Int, delay: Delay) -> Bool {
  other_year = @year_of_relatives(year, delay)
  delay.relatives.count(id => @allows(other_year, id)) == @choice_count(other_year)
}

// Without this test, a farm with too few families for its waits is only refused after a search has
// tried its crops in every order.
fn Draft.has_enough_families(self) -> Bool {
  var room = List.filled(@farm.families.size, 0)
  for crop in @farm.crops {
    if @allows_somewhere(crop.id) { room[crop.family.id] = @room_for(crop.family.id) }
  }

  room.sum() >= @length()
}

// Returns none until every year is decided.
pub fn Draft.cycle(self) -> List<Crop>? {
  if @settled.has(none) { return none }
  @settled.filter_map(settled => settled.map(id => @farm.crops[id]))
}

// Whether the two crops are still possible in some two years in a row.
pub fn Draft.allows_step(self, earlier_id: Size, later_id: Size) -> Bool {
  for year in 0..@length() {
    if @allows(year, earlier_id) and @allows((year + 1) % @length(), later_id) { return true }
  }

  false
}

fn Draft.undecided_years(self) -> List<Int> {
  List.filled_by(@length(), year => year).filter(year => @settled[year] is none)
}

// Returns the undecided year with the fewest choices, where a dead end will show soonest.
pub fn Draft.tightest_year(self) -> Int {
  @undecided_years().min_by(year => @choice_count(year)) else panic("the draft is finished")
}
