// A developer's answers.
import ./conditions { Condition, Test, not_asked }

// The positions of a question, and of one of its options.
pub data Answer { question: Size, option: Size }

pub Answer is Ordered

pub spec fn Answer.is_kept_by(self, picks: [Int]) -> Bool {
  @question < picks.size and picks[@question] == @option
}

pub spec fn agrees(given: [Answer], picks: [Int]) -> Bool {
  every answer in given { answer.is_kept_by(picks) }
}

// The picks keep each answer whose question they ask.
pub spec fn agrees_where_asked(given: [Answer], picks: [Int]) -> Bool {
  every answer in given {
    answer.is_kept_by(picks) or picks.get(answer.question) == not_asked
  }
}

pub spec fn agrees_except(dropped: Answer, given: [Answer], picks: [Int]) -> Bool {
  every answer in given { answer == dropped or answer.is_kept_by(picks) }
}

// Whether the answer is one of those that the condition asks for.
pub spec fn Answer.meets(self, condition: Condition) -> Bool {
  any test in condition.tests { test.question == @question and test.choices.has(@option) }
}

// The picks keep those of the answers that the condition asks for.
pub spec fn agrees_on(condition: Condition, given: [Answer], picks: [Int]) -> Bool {
  every answer in given {
    if answer.meets(condition) { answer.is_kept_by(picks) }
  }
}

pub spec fn are_among(group: [Answer], given: [Answer]) -> Bool {
  every answer in group { given.has(answer) }
}

// `rest` has just the given answers that aren't in the group.
pub spec fn are_the_rest(rest: [Answer], group: [Answer], given: [Answer]) -> Bool {
  every answer: Answer {
    rest.has(answer) == (given.has(answer) and not group.has(answer))
  }
}

// The answers are to the first `count` questions.
pub spec fn stay_within(given: [Answer], count: Int) -> Bool {
  every answer in given { answer.question < count }
}

// The answers that the condition asks for.
pub fn meeting(given: [Answer], condition: Condition) -> List<Answer> {
  claim every answer: Answer {
    result.has(answer) == (given.has(answer) and answer.meets(condition))
  }

  given.filter(answer => {
    condition.tests.any(
      test => test.question == answer.question and test.choices.has(answer.option)
    )
  })
}

// The answers without any to this question.
pub fn withdrawing(given: [Answer], question: Size) -> List<Answer> {
  claim every answer: Answer {
    result.has(answer) == (given.has(answer) and answer.question != question)
  }

  given.filter(answer => answer.question != question)
}

// The answers with `correction` as the only one to its question.
pub fn correcting(given: [Answer], correction: Answer) -> List<Answer> {
  claim every answer: Answer {
    result.has(answer)
      == if answer.question == correction.question {
        answer == correction
      } else {
        given.has(answer)
      }
  }

  withdrawing(given, correction.question) + [correction]
}

// The answers in the order of the questions, without repeats.
pub fn in_order(given: [Answer]) -> List<Answer> {
  claim every answer: Answer { result.has(answer) == given.has(answer) }

  var ordered = given.sorted()
  ordered.dedup()
  ordered
}

pub proof fn order_is_forgotten(a: [Answer], b: [Answer]) {
  require every answer: Answer { a.has(answer) == b.has(answer) }

  claim in_order(a) == in_order(b)

  same_members_sorted(in_order(a), in_order(b), (x, y) => x < y)
}

pub fn as_condition(given: [Answer]) -> Condition {
  claim every picks: List<Int> { result.holds(picks) == agrees(given, picks) }
  claim every test in result.tests {
    any answer in given { answer.question == test.question }
  }

  Condition {
    tests: given.map(answer => Test { question: answer.question, choices: [answer.option] }),
  }
}
