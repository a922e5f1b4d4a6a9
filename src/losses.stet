// Finds a solution that loses as few of a developer's answers as it can. Clashes are learned as
// they're met, and the caller keeps them from one search to the next.
import ./answers { Answer }
import ./blame
import ./clashes { Clashes }
import ./search { Problem }

// How many of the answers the picks don't keep.
pub spec fn of(given: [Answer], picks: [Int]) -> Int {
  given.count(answer => not answer.is_kept_by(picks))
}

pub spec fn solves(picks: [Int], goal: Problem, fixed: [Answer]) -> Bool {
  goal.allows(picks) and answers.agrees(fixed, picks)
}

pub spec fn is_cheapest(best: [Int], goal: Problem, fixed: [Answer], loose: [Answer]) -> Bool {
  solves(best, goal, fixed) and every picks: List<Int> {
    if solves(picks, goal, fixed) { of(loose, best) <= of(loose, picks) }
  }
}

pub spec fn are_clashes(known: [List<Answer>], goal: Problem) -> Bool {
  every clash in known { blame.rules_out(clash, goal) }
}

// The goal and the answers are only about questions that the goal has.
pub spec fn can_search(goal: Problem, fixed: [Answer], loose: [Answer]) -> Bool {
  goal.is_over(goal.domains.size)
    and answers.stay_within(fixed, goal.domains.size)
    and answers.stay_within(loose, goal.domains.size)
}

// A solution that has all of `fixed`, or none if there isn't one. It gives up the loose answers a
// clash at a time, since a search is far quicker while most questions have an answer.
pub fn any_number(
  goal: Problem,
  fixed: [Answer],
  loose: [Answer],
  edit known: Clashes,
) -> List<Int>? {
  proved require can_search(goal, fixed, loose), are_clashes(known, goal)

  claim are_clashes(known, goal)
  claim if result is some(picks) {
    solves(picks, goal, fixed)
  } else {
    blame.rules_out(fixed, goal)
  }

  var rest = copy loose
  loop {
    decreases rest.size

    match blame.try_keeping(fixed + copy rest, goal) {
      :kept(picks) => return picks
      :clash(clash) => {
        known.push(clash)
        if not rest.any(answer => clash.has(answer)) { return none }
        rest.retain(answer => not clash.has(answer))
      }
    }
  }
}

// Of the solutions that have all of `fixed`, one that loses the fewest of `loose`. `example` is any
// of them.
pub fn fewest(
  goal: Problem,
  fixed: [Answer],
  loose: [Answer],
  example: List<Int>,
  edit known: Clashes,
) -> List<Int> {
  proved require can_search(goal, fixed, loose), are_clashes(known, goal)
  proved require solves(example, goal, fixed)

  claim are_clashes(known, goal), is_cheapest(result, goal, fixed, loose)

  for budget in 0..count(loose, example) {
    // Every smaller budget has been tried, so the first solution that's found is the cheapest.
    invariant every picks: List<Int> {
      if solves(picks, goal, fixed) { of(loose, picks) >= budget }
    }

    if at_most(budget, goal, fixed, loose, edit known) is some(picks) { return picks }
  }

  example
}

// A solution that has all of `fixed`, and loses no more than `budget` of `loose`, if there is one.
pub fn at_most(
  budget: Int,
  goal: Problem,
  fixed: [Answer],
  loose: [Answer],
  edit known: Clashes,
) -> List<Int>? {
  proved require can_search(goal, fixed, loose), are_clashes(known, goal)
  decreases loose.size

  claim are_clashes(known, goal)
  claim if result is some(picks) { solves(picks, goal, fixed) and of(loose, picks) <= budget }
  claim if result is none {
    every picks: List<Int> {
      if solves(picks, goal, fixed) { of(loose, picks) > budget }
    }
  }

  if budget < 0 { return none }
  var open = unresolved(known, fixed, loose)
  if open.is_empty() {
    match blame.try_keeping(fixed + loose, goal) {
      :kept(picks) => return picks
      :clash(clash) => {
        open.push(clash.filter(answer => not fixed.has(answer)))
        known.push(clash)
      }
    }
  }

  prove each_cost_one(open, goal, fixed, loose)
  proof losses_resolve(open, goal, fixed, loose)
  if clashes.cost(open, budget) > budget { return none }

  open.sort_by_int(clash => clash.size)
  answer = open[0].max_by(each => open.count(clash => clash.has(each))) else return none
  rest = without(answer, loose)

  // allow(deep-input): it goes one level deeper for each answer, as `search` does for each pick.
  at_most(budget - 1, goal, fixed, rest, edit known)
    else at_most(budget, goal, fixed + [answer], rest, edit known)
}

pub fn count(given: [Answer], picks: [Int]) -> Size {
  proved require answers.stay_within(given, picks.size)

  claim result == of(given, picks)

  given.count(answer => picks[answer.question] != answer.option)
}

fn without(answer: Answer, given: [Answer]) -> List<Answer> {
  proved require given.has(answer)

  claim result.size < given.size and answers.are_among(result, given)
  claim every picks: List<Int> {
    of(given, picks) == of(result, picks) + if answer.is_kept_by(picks) { 0 } else { 1 }
  }

  place = given.find(answer) else panic("it's one of the given answers")
  given[..place] + given[place + 1..]
}

// For each clash that hasn't lost an answer yet, those that it still could.
fn unresolved(known: Clashes, fixed: [Answer], loose: [Answer]) -> Clashes {
  claim every goal: Problem {
    if are_clashes(known, goal) { each_cost_one(result, goal, fixed, loose) }
  }

  fixed_set = Set.of(fixed)
  loose_set = Set.of(loose)
  known
    .filter(clash => clash.all(answer => loose_set.has(answer) or fixed_set.has(answer)))
    .map(clash => clash.filter(answer => not fixed_set.has(answer)))
}

// Each group is of loose answers, and every solution loses one of them.
spec fn each_cost_one(
  groups: [List<Answer>],
  goal: Problem,
  fixed: [Answer],
  loose: [Answer],
) -> Bool {
  every group in groups {
    answers.are_among(group, loose) and every picks: List<Int> {
      if solves(picks, goal, fixed) { not answers.agrees(group, picks) }
    }
  }
}

proof fn losses_resolve(groups: Clashes, goal: Problem, fixed: [Answer], loose: [Answer]) {
  require each_cost_one(groups, goal, fixed, loose)

  claim every picks: List<Int> {
    if solves(picks, goal, fixed) {
      any lost: List<Answer> {
        clashes.resolves(lost, groups) and lost.size == of(loose, picks)
      }
    }
  } by {
    prove clashes.resolves(loose.filter(answer => not answer.is_kept_by(picks)), groups)
  }
}
