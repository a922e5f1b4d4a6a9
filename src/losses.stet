// Finds a solution that loses as few of a developer's answers as it can. Clashes are learned as
// they're met, and the caller keeps them from one search to the next.
import ./answers { Answer }
import ./clashes { Clashes }
import ./search { Problem }

// A solution that has all of `fixed`, or none if there isn't one. It gives up the loose answers a
// clash at a time, since a search is far quicker while most questions have an answer.
pub fn any_number(
  goal: Problem,
  fixed: [Answer],
  loose: [Answer],
  edit known: Clashes,
) -> List<Int>? {
  var rest = copy loose
  loop {
    match try_keeping(fixed + copy rest, goal) {
      :kept(picks) => return picks
      :clash(clash) => {
        known.push(clash)
        if not rest.any(answer => clash.has(answer)) { return none }
        rest.retain(answer => not clash.has(answer))
      }
    }
  }
}

// Of the solutions that have all of `fixed`, one that loses the fewest of `loose`. `example` is any
// of them.
pub fn fewest(
  goal: Problem,
  fixed: [Answer],
  loose: [Answer],
  example: List<Int>,
  edit known: Clashes,
) -> List<Int> {
  for budget in 0..count(loose, example) {
    if at_most(budget, goal, fixed, loose, edit known) is some(picks) { return picks }
  }

  example
}

// A solution that has all of `fixed`, and loses no more than `budget` of `loose`, if there is one.
pub fn at_most(
  budget: Int,
  goal: Problem,
  fixed: [Answer],
  loose: [Answer],
  edit known: Clashes,
) -> List<Int>? {
  if budget < 0 { return none }
  var open = unresolved(known, fixed, loose)
  if open.is_empty() {
    match try_keeping(fixed + loose, goal) {
      :kept(picks) => return picks
      :clash(clash) => {
        open.push(clash.filter(answer => not fixed.has(answer)))
        known.push(clash)
      }
    }
  }

  if clashes.cost(open, budget) > budget { return none }

  open.sort_by_int(clash => clash.size)
  answer = open[0].max_by(each => open.count(clash => clash.has(each))) else return none
  rest = loose.filter(other => other != answer)
  at_most(budget - 1, goal, fixed, rest, edit known)
    else at_most(budget, goal, fixed + [answer], rest, edit known)
}

// How many of the answers the picks don't keep.
pub fn count(given: [Answer], picks: [Int]) -> Size {
  given.count(answer => picks[answer.question] != answer.option)
}

type Trial = kept(List<Int>) | clash(List<Answer>)

fn try_keeping(given: [Answer], goal: Problem) -> Trial {
  match goal.attempt(answers.as_condition(given)) {
    :found(picks) => :kept(picks)
    :stuck(blamed) => :clash(given.filter(answer => blamed.has(answer.question)))
  }
}

// For each clash that hasn't lost an answer yet, those that it still could.
fn unresolved(known: Clashes, fixed: [Answer], loose: [Answer]) -> Clashes {
  fixed_set = Set.of(fixed)
  loose_set = Set.of(loose)
  known
    .filter(clash => clash.all(answer => loose_set.has(answer) or fixed_set.has(answer)))
    .map(clash => clash.filter(answer => not fixed_set.has(answer)))
}
