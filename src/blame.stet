// Names the particular answers that make something impossible. That may be finishing the interview
// at all, or finishing it in a young band.
import ./answers { Answer }
import ./conditions { Condition }
import ./questionnaire { Question }
import ./search { Problem }

pub spec fn rules_out(group: [Answer], goal: Problem) -> Bool {
  every picks: List<Int> { not (goal.allows(picks) and answers.agrees(group, picks)) }
}

// Without any one of the answers, the rest of the group would allow the goal.
pub spec fn has_no_bystander(group: [Answer], goal: Problem) -> Bool {
  every answer in group { is_needed(answer, group, goal) }
}

pub spec fn is_needed(answer: Answer, group: [Answer], goal: Problem) -> Bool {
  any picks: List<Int> {
    goal.allows(picks) and answers.agrees_except(answer, group, picks)
  }
}

pub spec fn is_to_blame(group: [Answer], given: [Answer], goal: Problem) -> Bool {
  rules_out(group, goal)
    and has_no_bystander(group, goal)
    and every answer in group { given.has(answer) }
}

// If the lead is enough to rule out the goal, one of the groups is made of its answers.
pub spec fn is_followed(lead: [Answer], named: [List<Answer>], goal: Problem) -> Bool {
  if rules_out(lead, goal) {
    any group in named { answers.are_among(group, lead) }
  }
}

// Whether the answer is to a question that the groups name, or to a follow-up of one.
pub spec fn is_implicated(answer: Answer, named: [List<Answer>], questions: [Question]) -> Bool {
  any group in named {
    any culprit in group {
      questionnaire.descends(questions, answer.question, culprit.question)
    }
  }
}

pub spec fn keeps_the_rest(
  named: [List<Answer>],
  questions: [Question],
  given: [Answer],
  picks: [Int],
) -> Bool {
  every answer in given {
    answer.is_kept_by(picks) or is_implicated(answer, named, questions)
  }
}

// The answers to the questions that a condition tests, and to their parents at any remove.
pub fn behind(condition: Condition, questions: [Question], given: [Answer]) -> List<Answer> {
  proved require questionnaire.are_in_order(questions), answers.stay_within(given, questions.size)
  proved require search.stays_within(condition, questions.size)

  claim answers.are_among(result, given)
  claim every answer in given {
    result.has(answer) == any test in condition.tests {
      questionnaire.descends(questions, test.question, answer.question)
    }
  }

  involved = questionnaire.with_parents(questions, condition.tests.map(test => test.question))
  given.filter(answer => involved[answer.question])
}

// Every two answers that are enough to rule out the goal, and every one that is by itself.
pub fn pairs(given: [Answer], goal: Problem) -> List<List<Answer>> {
  proved require goal.is_over(goal.domains.size), answers.stay_within(given, goal.domains.size)

  claim every pair in result { answers.are_among(pair, given) }
  claim every first in given {
    every second in given { is_listed(first, second, result, goal) }
  }

  // One solution often keeps many pairs, as along a chain of follow-ups, which saves their
  // searches.
  var found = List<List<Answer>>(), solution: List<Int>? = none
  for index, last in given {
    invariant if solution is some(picks) { goal.allows(picks) }
    invariant every first in given[..index] {
      every second in given[..index] { is_listed(first, second, found, goal) }
    }

    for place, other in given[..index + 1] {
      invariant if solution is some(picks) { goal.allows(picks) }
      invariant every first in given[..index] {
        every second in given[..index] { is_listed(first, second, found, goal) }
      }

      invariant every done in given[..place] {
        is_listed(done, last, found, goal) and is_listed(last, done, found, goal)
      }

      pair = answers.in_order([other, last])
      wanted = answers.as_condition(pair)
      if solution is some(picks) and wanted.holds(picks) { continue }
      solution = goal.solve(wanted)
      if solution is none { found.push(pair) }
    }
  }

  found
}

pub spec fn is_listed(first: Answer, second: Answer, all: [List<Answer>], goal: Problem) -> Bool {
  if rules_out([first, second], goal) {
    any pair in all {
      rules_out(pair, goal) and every answer in pair { answer == first or answer == second }
    }
  }
}

// Groups of the given answers, each of which is enough to rule out the goal. There can be
// exponentially many, so this looks for one within each of `leads`. It then adds more until
// withdrawing all that it has named, with their follow-ups, would allow the goal. `given` and each
// lead have to be in the order of the questions, but the leads may come in any order.
pub fn groups(
  questions: [Question],
  given: [Answer],
  goal: Problem,
  leads: [List<Answer>],
) -> List<List<Answer>> {
  proved require questionnaire.are_in_order(questions), answers.stay_within(given, questions.size)
  proved require goal.is_over(questions.size),
    every lead in leads { answers.are_among(lead, given) }

  claim every group in result { is_to_blame(group, given, goal) }
  claim every lead in leads { is_followed(lead, result, goal) }
  claim result.is_empty() == not rules_out(given, goal)
  claim (any group in result { group.is_empty() }) or any picks: List<Int> {
    goal.allows(picks) and keeps_the_rest(result, questions, given, picks)
  }

  var found = List<List<Answer>>(), tried = Set<List<Answer>>()
  for index, lead in leads {
    invariant every group in found { is_to_blame(group, given, goal) }
    invariant every done in leads[..index] { tried.has(done) }
    invariant every done: List<Answer> {
      if tried.has(done) { is_followed(done, found, goal) }
    }

    if tried.has(lead) { continue }
    tried.add(lead)
    if narrow_down(lead, goal) is some(group) { found.push_unique(group) }
  }

  while not found.any(group => group.is_empty()) {
    decreases (
      count_left(given, found, questions),
      if found.any(group => group.is_empty()) { 0 } else { 1 },
    )

    invariant every lead in leads { is_followed(lead, found, goal) }

    group = narrow_down(rest_of(given, found, questions), goal) else break
    proof fewer_are_left(given, found, group, questions)
    found.push(group)
  }

  spec unsorted = found
  found.sort()
  prove every answer in given {
    if is_implicated(answer, unsorted, questions) { is_implicated(answer, found, questions) }
  }

  found
}

// How many answers `rest_of` leaves. Each new group lowers it, which is why `groups` ends.
spec fn count_left(given: [Answer], named: [List<Answer>], questions: [Question]) -> Int {
  claim result >= 0

  last = given.last() else return 0
  count_left(given[..given.size - 1], named, questions)
    + if is_implicated(last, named, questions) { 0 } else { 1 }
}

proof fn fewer_are_left(
  given: [Answer],
  named: [List<Answer>],
  group: List<Answer>,
  questions: [Question],
) {
  claim count_left(given, named + [group], questions) <= count_left(given, named, questions)
  claim if any answer in group {
    given.has(answer) and not is_implicated(answer, named, questions)
  } {
    count_left(given, named + [group], questions) < count_left(given, named, questions)
  }

  if given.last() is some(last) {
    fewer_are_left(given[..given.size - 1], named, group, questions)
  }
}

// The answers that are left once the named ones and their follow-ups are withdrawn.
fn rest_of(given: [Answer], named: [List<Answer>], questions: [Question]) -> List<Answer> {
  proved require questionnaire.are_in_order(questions), answers.stay_within(given, questions.size)
  proved require every group in named { answers.stay_within(group, questions.size) }

  claim every answer in result { given.has(answer) }
  claim every answer in given {
    result.has(answer) != is_implicated(answer, named, questions)
  }

  culprits = named.flat_map(group => group.map(answer => answer.question))
  withdrawn = questionnaire.with_follow_ups(questions, culprits)
  given.filter(answer => not withdrawn[answer.question])
}

// Drops every answer that isn't needed to rule out the goal, or returns none if they don't rule it
// out. Follow-ups are dropped first. If any violence at all is too much, that names "violence", and
// not a follow-up that only implies it.
pub fn narrow_down(given: [Answer], goal: Problem) -> List<Answer>? {
  proved require goal.is_over(goal.domains.size), answers.stay_within(given, goal.domains.size)

  claim (result is none) == not rules_out(given, goal)
  claim if result is some(group) { is_to_blame(group, given, goal) }

  :clash(blamed) = try_keeping(given, goal) else return none
  var group = copy given, enough = blamed
  for index, answer in reverse given {
    invariant every kept in group { given.has(kept) }
    invariant answers.are_among(enough, group), rules_out(enough, goal)
    invariant every done in given[index..] {
      if group.has(done) { is_needed(done, group, goal) }
    }

    // An answer that the last search didn't blame can be dropped without another.
    others = group.filter(other => other != answer)
    if enough.has(answer) {
      :clash(fewer) = try_keeping(others, goal) else continue
      enough = fewer
    }

    group = others
  }

  group
}

// A solution that keeps all the answers, or else some of them that are enough to rule out the goal.
pub type Trial = kept(List<Int>) | clash(List<Answer>)

pub fn try_keeping(given: [Answer], goal: Problem) -> Trial {
  proved require goal.is_over(goal.domains.size), answers.stay_within(given, goal.domains.size)

  claim match result {
    :kept(picks) => goal.allows(picks) and answers.agrees(given, picks)
    :clash(clash) => answers.are_among(clash, given) and rules_out(clash, goal)
  }

  match goal.attempt(answers.as_condition(given)) {
    :found(picks) => :kept(picks)
    :stuck(blamed) => :clash(given.filter(answer => blamed.has(answer.question)))
  }
}
