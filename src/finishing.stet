// Searches for whether a draft can be finished, without finding the rotation itself.
//
// It only has to try families, which are far fewer than crops, and the two sides of each delay.
// After that the waits are kept, and the draft has narrowed to the crops that link up all the way
// round.
import ./drafts { Draft }

// A delay is given by its position in the draft's successions.
type Question =
  | which_family(year: Int)
  | has_relative(year: Int, delay: Size)  // Whether the year has one of the delay's relatives.

type Answer = family(year: Int, id: Size) | relative(year: Int, delay: Size, is_there: Bool)

// How often each question has led straight to a dead end. This only changes how long a search
// takes, and never what it finds.
pub type FailureCounts { by_question: Map<Question, Int> }

pub fn FailureCounts.new() -> FailureCounts { FailureCounts { by_question: Map() } }

// Whether there's a way to fill the draft's other years, once one is decided.
pub fn is_possible(draft: Draft, edit failures: FailureCounts) -> Bool {
  can_answer(draft, draft.undecided_years().map(year => Question.which_family(year)), edit failures)
}

// `unasked` has a question for each year that has no family yet.
fn can_answer(draft: Draft, unasked: [Question], edit failures: FailureCounts) -> Bool {
  question =
    (unasked + open_delays(draft)).min_by(each => each.leeway(draft, failures)) else return true
  others = unasked.filter(other => other != question)
  for answer in question.answers(draft) {
    var answered = copy draft
    if not answer.apply(edit answered) {
      failures.by_question.increment(question.at_any_length(draft.length()))
    } else if can_answer(answered, others, edit failures) {
      return true
    }
  }

  false
}

// Returns a question for each place where a crop and its relatives could still be too close.
fn open_delays(draft: Draft) -> List<Question> {
  var open = List<Question>()
  for position, delay in draft.successions.delays {
    for year in 0..draft.length() {
      other_year = draft.year_of_relatives(year, delay)
      if draft.allows(year, delay.crop_id) and draft.allows_any(other_year, delay.relatives) {
        open.push(:has_relative(other_year, position))
      }
    }
  }

  open
}

// The question with the least of this is asked first. So a year with one family goes before all
// others, and delays go last, unless they keep failing. If a few years rule each other out, they
// soon come to the front, and aren't tried again after every way to fill the rest.
fn Question.leeway(self, draft: Draft, failures: FailureCounts) -> F64 {
  spare = match self {
    :which_family(year) => draft.successions.members.count(ids => draft.allows_any(year, ids)) - 1
    :has_relative(_, _) => draft.farm.families.size
  }

  failure_count = failures.by_question.get(@at_any_length(draft.length())) else 0
  F64(spare) / F64(1 + failure_count)
}

fn Question.at_any_length(self, length: Size) -> Question {
  match self {
    :which_family(year) => :which_family(from_nearer_end(year, length))
    :has_relative(year, delay) => :has_relative(from_nearer_end(year, length), delay)
  }
}

// The second half of a draft is counted back from its end, so that what's learned about the years
// round the first holds for drafts of every length.
fn from_nearer_end(year: Int, length: Size) -> Int {
  if 2 * year > length { year - length } else { year }
}

fn Question.answers(self, draft: Draft) -> List<Answer> {
  match self {
    :which_family(year) => draft.farm.families
      .filter(family => draft.allows_any(year, draft.successions.members[family.id]))
      .map(family => Answer.family(year, family.id))
    :has_relative(year, delay) => [:relative(year, delay, false), :relative(year, delay, true)]
  }
}

// Returns false at a dead end.
fn Answer.apply(self, edit draft: Draft) -> Bool {
  match self {
    :family(year, id) => draft.give_to_family(year, draft.farm.families[id])
    :relative(year, delay, is_there) =>
      draft.decide_relatives(year, draft.successions.delays[delay], is_there)
  }
}
