// A developer's answers.
import ./conditions { Condition, Test }

// The positions of a question, and of one of its options.
pub data Answer { question: Size, option: Size }

pub spec fn agrees(given: [Answer], picks: [Int]) -> Bool {
  every answer in given {
    answer.question < picks.size and picks[answer.question] == answer.option
  }
}

pub fn as_condition(given: [Answer]) -> Condition {
  claim every picks: List<Int> { result.holds(picks) == agrees(given, picks) }

  Condition {
    tests: given.map(answer => Test { question: answer.question, choices: [answer.option] }),
  }
}
