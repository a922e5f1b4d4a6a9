// Conditions on answers, which follow-ups, contradictions and rating tables are all made of.
//
// A way to finish the interview is a list of *picks*, with one for each question. A pick is the
// position of an option, or `not_asked` for a follow-up that doesn't apply.

pub const not_asked = -1

// Passes if the question's pick is one of `choices`.
pub data Test { question: Size, choices: List<Int> }

// Holds if all of its tests pass, so one with no tests always holds.
pub data Condition { tests: List<Test> }

pub const always = Condition { tests: [] }

// Holds if the question doesn't apply.
pub fn left_out(question: Size) -> Condition {
  Condition { tests: [Test { question, choices: [not_asked] }] }
}

// Every other claim rests on this function and the next, so each says what it has to mean.
pub fn Test.passes(self, picks: [Int]) -> Bool {
  claim result == any choice in @choices { picks.get(@question) == choice }

  @question < picks.size and @choices.has(picks[@question])
}

pub fn Condition.holds(self, picks: [Int]) -> Bool {
  claim result == every test in @tests { test.passes(picks) }

  @tests.all(each => each.passes(picks))
}
