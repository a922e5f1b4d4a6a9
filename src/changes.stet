// Chooses which of a developer's answers to change, and to what.
import ./answers { Answer }
import ./clashes { Clashes }
import ./losses
import ./search { Problem }

// An answer that's lost. `to` is its new option, or none if its question stops applying.
pub data Change { answer: Answer, to: Size? }

// Of the goal's solutions that have all of `keep`, one that loses the fewest of my answers. A tie
// is broken at the first answer that two of them treat differently.
pub fn closest(goal: Problem, keep: [Answer], mine: [Answer]) -> List<Int>? {
  var known = Clashes()
  example = try losses.any_number(goal, keep, mine, edit known)
  warm = (copy goal).starting_from(example)
  cheapest = losses.fewest(warm, keep, mine, example, edit known)
  break_ties(warm, keep, mine, cheapest, edit known)
}

// Settles my answers in turn, each as near as it can be without losing more in all.
fn break_ties(
  goal: Problem,
  keep: [Answer],
  mine: [Answer],
  cheapest: List<Int>,
  edit known: Clashes,
) -> List<Int> {
  var best = cheapest, fixed = copy keep
  for index, answer in mine {
    best = settle(answer, goal, fixed, mine[index + 1..], best, edit known)
    if Size.of(best[answer.question]) is some(option) { fixed.push(Answer { ..answer, option }) }
  }

  best
}

// Of the solutions that have all of `fixed`, and lose no more of the answer and the later ones than
// `example` does, one whose pick is nearest to the answer.
fn settle(
  answer: Answer,
  goal: Problem,
  fixed: [Answer],
  later: [Answer],
  take example: List<Int>,
  edit known: Clashes,
) -> List<Int> {
  budget = losses.count([answer], example) + losses.count(later, example)
  var best = example
  for option in goal.domains[answer.question] {
    if not is_nearer(answer, option, best[answer.question]) { continue }
    left = if option == answer.option { budget } else { budget - 1 }
    best = losses.at_most(left, goal, fixed + [Answer { ..answer, option }], later, edit known)
      else continue
  }

  best
}

// Of two options that are equally near, the earlier wins. Not applying comes last.
fn is_nearer(answer: Answer, pick: Int, other: Int) -> Bool {
  if pick < 0 or other < 0 { return pick >= 0 }
  ((pick - answer.option).abs(), pick) < ((other - answer.option).abs(), other)
}

// The answers that the app loses, in the same order.
pub fn of(mine: [Answer], app: [Int]) -> List<Change> {
  mine
    .filter(answer => app[answer.question] != answer.option)
    .map(answer => Change { answer, to: Size.of(app[answer.question]) })
}
