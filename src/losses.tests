fn yes(questions: [Size]) -> List<Answer> {
  questions.map(question => Answer { question, option: 1 })
}

// Every answer is "yes", and no group may be all "yes". Returns the questions that have to change.
fn changed(size: Size, groups: [List<Size>], keep: [Size] = []) -> List<Size>? {
  goal = Problem {
    domains: List.filled(size, [0, 1]),
    forbidden: groups.map(group => answers.as_condition(yes(group))),
  }

  all: List<Size> = List.filled_by(size, question => question)
  var known = Clashes()
  example = try any_number(goal, yes(keep), yes(all), edit known)
  best = fewest(goal, yes(keep), yes(all), example, edit known)
  all.filter(question => best[question] == 0)
}

test "nothing is lost if nothing clashes" { expect changed(3, []) == [] }

test "one answer can resolve many clashes, unless it has to stay" {
  expect changed(4, [[0, 3], [1, 3], [2, 3]]) == [3]
  expect changed(4, [[0, 3], [1, 3], [2, 3]], keep: [3]) == [0, 1, 2]
  expect changed(4, [[0, 3], [1, 3], [2, 3]], keep: [2, 3]) is none
}

test "the answer that's in the most clashes isn't always one to lose" {
  expect changed(7, [[0, 1], [0, 2], [0, 3], [1, 4], [2, 5], [3, 6]]) == [1, 2, 3]
}

test "unrelated clashes don't multiply the time" {
  groups: List<List<Size>> = List.filled_by(30, topic => [3 * topic, 3 * topic + 1, 3 * topic + 2])
  expect changed(90, groups)?.size == 30
  expect changed(90, groups + [[]]) is none
}

test "nor do unrelated topics whose clashes overlap" {
  var groups = List<List<Size>>()
  for first in 0..60 by 3 {
    groups.append([[first, first + 1], [first + 1, first + 2], [first, first + 2]])
  }

  expect changed(60, groups)?.size == 40
}
