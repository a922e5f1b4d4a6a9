// Finds a solution that loses as few of a developer's answers as it can.
//
// A *clash* is a group of answers that rules out the goal, so every solution loses one of them.
// Clashes are learned as they're met, and the caller keeps them from one search to the next.
import ./answers { Answer }
import ./search { Problem }

pub type Clashes = List<List<Answer>>

// A solution that has all of `fixed`, or none if there isn't one. It gives up the loose answers a
// clash at a time, since a search is far quicker while most questions have an answer.
pub fn any_number(
  goal: Problem,
  fixed: [Answer],
  loose: [Answer],
  edit known: Clashes,
) -> List<Int>? {
  var rest = copy loose
  loop {
    match try_keeping(fixed + copy rest, goal) {
      :kept(picks) => return picks
      :clash(clash) => {
        known.push(clash)
        if not rest.any(answer => clash.has(answer)) { return none }
        rest.retain(answer => not clash.has(answer))
      }
    }
  }
}

// Of the solutions that have all of `fixed`, one that loses the fewest of `loose`. `example` is any
// of them.
pub fn fewest(
  goal: Problem,
  fixed: [Answer],
  loose: [Answer],
  example: List<Int>,
  edit known: Clashes,
) -> List<Int> {
  for budget in 0..count(loose, example) {
    if at_most(budget, goal, fixed, loose, edit known) is some(picks) { return picks }
  }

  example
}

// A solution that has all of `fixed`, and loses no more than `budget` of `loose`, if there is one.
pub fn at_most(
  budget: Int,
  goal: Problem,
  fixed: [Answer],
  loose: [Answer],
  edit known: Clashes,
) -> List<Int>? {
  if budget < 0 { return none }
  var open = unresolved(known, fixed, loose)
  if open.is_empty() {
    match try_keeping(fixed + loose, goal) {
      :kept(picks) => return picks
      :clash(clash) => {
        open.push(clash.filter(answer => not fixed.has(answer)))
        known.push(clash)
      }
    }
  }

  // Without this bound, every unrelated topic would multiply the time.
  open.sort_by_int(clash => clash.size)
  if count_apart(open) > budget { return none }

  answer = open[0].max_by(each => open.count(clash => clash.has(each))) else return none
  rest = loose.filter(other => other != answer)
  at_most(budget - 1, goal, fixed, rest, edit known)
    else at_most(budget, goal, fixed + [answer], rest, edit known)
}

// How many of the answers the picks don't keep.
pub fn count(given: [Answer], picks: [Int]) -> Size {
  given.count(answer => picks[answer.question] != answer.option)
}

type Trial = kept(List<Int>) | clash(List<Answer>)

fn try_keeping(given: [Answer], goal: Problem) -> Trial {
  match goal.attempt(answers.as_condition(given)) {
    :found(picks) => :kept(picks)
    :stuck(blamed) => :clash(given.filter(answer => blamed.has(answer.question)))
  }
}

// For each clash that hasn't lost an answer yet, those that it still could.
fn unresolved(known: Clashes, fixed: [Answer], loose: [Answer]) -> Clashes {
  fixed_set = Set.of(fixed)
  loose_set = Set.of(loose)
  known
    .filter(clash => clash.all(answer => loose_set.has(answer) or fixed_set.has(answer)))
    .map(clash => clash.filter(answer => not fixed_set.has(answer)))
}

// Counts some clashes that have no answer in common, and so each cost one.
fn count_apart(clashes: Clashes) -> Int {
  var used = Set<Answer>(), apart = 0
  for clash in clashes {
    if clash.any(answer => used.has(answer)) { continue }
    used.extend(clash)
    apart += 1
  }

  apart
}
