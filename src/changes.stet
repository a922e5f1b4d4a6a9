// Chooses which of a developer's answers to change, and to what.
import ./answers { Answer }
import ./blame
import ./clashes { Clashes }
import ./conditions { not_asked }
import ./losses { are_clashes, can_search, is_cheapest, solves }
import ./search { Problem }

// An answer that's lost. `to` is its new option, or none if its question stops applying.
pub data Change { answer: Answer, to: Size? }

// The option that an app has for the answer's question, or `not_asked` if it has none.
spec fn option_for(answer: Answer, app: [Int]) -> Int {
  if app.get(answer.question) is some(pick) and pick >= 0 { pick } else { not_asked }
}

// Leaving an answer is best, then the nearest option, the earlier if they're equally near, and last
// its not applying.
spec fn is_better(answer: Answer, pick: Int, other: Int) -> Bool {
  distance = max(pick - answer.option, answer.option - pick)
  other_distance = max(other - answer.option, answer.option - other)
  pick >= 0
    and (other < 0 or distance < other_distance or (distance == other_distance and pick < other))
}

// The two apps treat the first `count` of my answers alike.
spec fn are_tied(a: [Int], b: [Int], mine: [Answer], count: Int) -> Bool {
  every index, answer in mine {
    if index < count { option_for(answer, a) == option_for(answer, b) }
  }
}

// The first answer that they treat differently is among the first `count`, and `a` treats it
// better.
pub spec fn wins_tie(a: [Int], b: [Int], mine: [Answer], count: Int) -> Bool {
  any index, answer in mine {
    index < count
      and are_tied(a, b, mine, index)
      and is_better(answer, option_for(answer, a), option_for(answer, b))
  }
}

pub spec fn is_closest(best: [Int], goal: Problem, keep: [Answer], mine: [Answer]) -> Bool {
  is_cheapest(best, goal, keep, mine) and every app: List<Int> {
    if is_rival(app, best, goal, keep, mine) { not wins_tie(app, best, mine, mine.size) }
  }
}

spec fn is_rival(app: [Int], best: [Int], goal: Problem, fixed: [Answer], mine: [Answer]) -> Bool {
  solves(app, goal, fixed) and losses.of(mine, app) <= losses.of(mine, best)
}

// Of the goal's solutions that have all of `keep`, one that loses the fewest of my answers. A tie
// is broken at the first answer that two of them treat differently.
pub fn closest(goal: Problem, keep: [Answer], mine: [Answer]) -> List<Int>? {
  proved require can_search(goal, keep, mine)

  claim if result is some(best) { is_closest(best, goal, keep, mine) }
  claim if result is none { blame.rules_out(keep, goal) }

  var known = Clashes()
  example = try losses.any_number(goal, keep, mine, edit known)
  warm = (copy goal).starting_from(example)
  cheapest = losses.fewest(warm, keep, mine, example, edit known)
  break_ties(warm, keep, mine, cheapest, edit known)
}

// Settles my answers in turn, each as near as it can be without losing more in all.
fn break_ties(
  goal: Problem,
  keep: [Answer],
  mine: [Answer],
  cheapest: List<Int>,
  edit known: Clashes,
) -> List<Int> {
  proved require can_search(goal, keep, mine), are_clashes(known, goal)
  proved require is_cheapest(cheapest, goal, keep, mine)

  claim is_closest(result, goal, keep, mine)

  var best = cheapest, fixed = copy keep
  for index, answer in mine {
    // An answer that doesn't apply adds nothing to `fixed`, since no tied rival has an option for
    // it.
    invariant are_settled(index, best, fixed, goal, keep, mine)

    spec before = best
    spec fixed_before = fixed
    best = settle_first(mine[index..], goal, fixed, best, edit known)
    proof earlier_stay_settled(index, before, best, fixed, goal, keep, mine)
    option = best[answer.question]
    if option != not_asked { fixed.push(Answer { ..answer, option }) }
    proof one_more_is_settled(index, best, fixed_before, fixed, goal, keep, mine)
  }

  best
}

// No rival wins within the first `count` answers, and `fixed` picks out those that are still tied.
spec fn are_settled(
  count: Int,
  best: [Int],
  fixed: [Answer],
  goal: Problem,
  keep: [Answer],
  mine: [Answer],
) -> Bool {
  is_cheapest(best, goal, keep, mine)
    and answers.agrees(fixed, best)
    and answers.are_among(keep, fixed)
    and (every index, answer in mine {
      if index < count and answer.is_kept_by(best) { fixed.has(answer) }
    })
    and every app: List<Int> {
      if is_rival(app, best, goal, keep, mine) {
        not wins_tie(app, best, mine, count)
          and answers.agrees(fixed, app) == are_tied(app, best, mine, count)
      }
    }
}

proof fn earlier_stay_settled(
  count: Int,
  before: List<Int>,
  best: List<Int>,
  fixed: [Answer],
  goal: Problem,
  keep: [Answer],
  mine: [Answer],
) {
  require 0 <= count < mine.size, are_settled(count, before, fixed, goal, keep, mine)
  require is_rival(best, before, goal, fixed, mine[count..])

  claim are_settled(count, best, fixed, goal, keep, mine)

  prove is_rival(best, before, goal, keep, mine)
}

proof fn one_more_is_settled(
  count: Int,
  best: List<Int>,
  fixed: [Answer],
  more: [Answer],
  goal: Problem,
  keep: [Answer],
  mine: [Answer],
) {
  require 0 <= count < mine.size, are_settled(count, best, fixed, goal, keep, mine)
  require treats_first_best(best, goal, fixed, mine[count..])
  require every each: Answer {
    more.has(each)
      == (fixed.has(each) or (each.question == mine[count].question and each.is_kept_by(best)))
  }

  require option_for(mine[count], best) == not_asked
    or any each in more { each.question == mine[count].question }

  claim are_settled(count + 1, best, more, goal, keep, mine)

  prove every app: List<Int> {
    if is_rival(app, best, goal, keep, mine) and are_tied(app, best, mine, count) {
      not is_better(mine[count], option_for(mine[count], app), option_for(mine[count], best))
    }
  }
}

spec fn treats_first_best(best: [Int], goal: Problem, fixed: [Answer], rest: [Answer]) -> Bool {
  answer = rest.first() else return true
  every app: List<Int> {
    if is_rival(app, best, goal, fixed, rest) {
      not is_better(answer, option_for(answer, app), option_for(answer, best))
    }
  }
}

// Of the solutions that have all of `fixed`, and lose no more of `rest` than `example` does, one
// whose pick is nearest to the first of `rest`.
fn settle_first(
  rest: [Answer],
  goal: Problem,
  fixed: [Answer],
  take example: List<Int>,
  edit known: Clashes,
) -> List<Int> {
  proved require not rest.is_empty(), can_search(goal, fixed, rest), are_clashes(known, goal)
  proved require solves(example, goal, fixed)

  claim are_clashes(known, goal), is_rival(result, old example, goal, fixed, rest)
  claim treats_first_best(result, goal, fixed, rest)

  answer = rest[0]
  options = goal.domains[answer.question]
  budget = losses.count(rest, example)
  prove every app: List<Int> {
    losses.of(rest, app) == losses.of(rest[1..], app) + if answer.is_kept_by(app) { 0 } else { 1 }
  }

  var best = example
  for index, option in options {
    invariant every app: List<Int> {
      if solves(app, goal, fixed)
          and losses.of(rest, app) <= budget
          and options[..index].has(option_for(answer, app)) {
        not is_better(answer, option_for(answer, app), option_for(answer, best))
      }
    }

    if not is_nearer(answer, option, best[answer.question]) { continue }
    left = if option == answer.option { budget } else { budget - 1 }
    best = losses.at_most(left, goal, fixed + [Answer { ..answer, option }], rest[1..], edit known)
      else continue
  }

  best
}

fn is_nearer(answer: Answer, pick: Int, other: Int) -> Bool {
  claim result == is_better(answer, pick, other)

  if pick < 0 or other < 0 { return pick >= 0 }
  ((pick - answer.option).abs(), pick) < ((other - answer.option).abs(), other)
}

// There's a change for each answer that the app loses, to what the app has, and no other.
pub spec fn lead_to(app: [Int], all: [Change], mine: [Answer]) -> Bool {
  all.size == losses.of(mine, app)
    and (every change in all {
      mine.has(change.answer)
        and not change.answer.is_kept_by(app)
        and (change.to else not_asked) == option_for(change.answer, app)
    })
    and every answer in mine {
      answer.is_kept_by(app) or any change in all { change.answer == answer }
    }
}

// The answers that the app loses, in the same order.
pub fn of(mine: [Answer], app: [Int]) -> List<Change> {
  proved require answers.stay_within(mine, app.size)

  claim lead_to(app, result, mine)

  mine.filter(answer => app[answer.question] != answer.option).map(answer => {
    pick = app[answer.question]
    Change { answer, to: if pick == not_asked { none } else { Size(pick) } }
  })
}
