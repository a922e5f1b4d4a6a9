// A *completion* is a way to finish the interview without a contradiction. This module states the
// search problem whose solutions are the completions.
import ./answers { Answer }
import ./conditions { Condition, Test, not_asked }
import ./questionnaire { Ban, Question, Questionnaire }
import ./search { Problem }

pub spec fn is_complete(form: Questionnaire, picks: [Int]) -> Bool {
  can_finish(form.questions, form.bans, picks)
}

// Every question that applies has one of its options, no other has any, and no ban is broken.
pub spec fn can_finish(questions: [Question], bans: [Ban], picks: [Int]) -> Bool {
  follows(questions, picks) and every ban in bans { not ban.when.holds(picks) }
}

pub spec fn follows(questions: [Question], picks: [Int]) -> Bool {
  picks.size == questions.size and every index, question in questions {
    if question.asked_if.holds(picks) {
      0 <= picks[index] < question.options.size
    } else {
      picks[index] == not_asked
    }
  }
}

pub spec fn completes(form: Questionnaire, given: [Answer], picks: [Int]) -> Bool {
  is_complete(form, picks) and answers.agrees(given, picks)
}

pub spec fn are_consistent(form: Questionnaire, given: [Answer]) -> Bool {
  any picks: List<Int> { completes(form, given, picks) }
}

// Some app meets the condition.
pub spec fn can_hold(condition: Condition, form: Questionnaire) -> Bool {
  any picks: List<Int> { is_complete(form, picks) and condition.holds(picks) }
}

// The problem's solutions are the ways in which the interview may still be finished.
pub spec fn is_what_is_left(open: Problem, form: Questionnaire, given: [Answer]) -> Bool {
  open.is_over(form.questions.size)
    and every picks: List<Int> { open.allows(picks) == completes(form, given, picks) }
}

// The completions that keep the given answers.
pub fn of(form: Questionnaire, given: [Answer]) -> Problem {
  proved require answers.stay_within(given, form.questions.size)

  claim every picks: List<Int> { result.allows(picks) == completes(form, given, picks) }
  claim result.is_over(form.questions.size)

  under_bans(form.questions, form.bans).requiring(answers.as_condition(given))
}

pub fn under_bans(questions: [Question], bans: [Ban]) -> Problem {
  proved require questionnaire.are_in_order(questions)
  proved require every ban in bans { questionnaire.is_about(ban.when, questions) }

  claim result.is_over(questions.size)
  claim every picks: List<Int> { result.allows(picks) == can_finish(questions, bans, picks) }

  ignoring_bans(questions).avoiding(bans.map(ban => ban.when))
}

pub fn ignoring_bans(questions: [Question]) -> Problem {
  proved require questionnaire.are_in_order(questions)

  claim every picks: List<Int> { result.allows(picks) == follows(questions, picks) }
  claim result.is_over(questions.size)

  domains = questions.map(picks_of)
  var forbidden = List<Condition>()
  for index, question in questions {
    invariant every picks: List<Int> {
      if search.fits(domains, picks) {
        search.avoids(forbidden, picks) == every done in 0..index {
          questions[done].asked_if.holds(picks) == (picks[done] != not_asked)
        }
      }
    }

    forbidden.extend(misplaced(index, question, domains))
  }

  Problem { domains, forbidden }
}

// The ways for a question to be left out although it applies, or answered although it doesn't.
fn misplaced(index: Size, question: Question, domains: [List<Int>]) -> List<Condition> {
  proved require index < domains.size, search.stays_within(question.asked_if, domains.size)

  claim search.stay_within(result, domains.size)
  claim every picks: List<Int> {
    if search.fits(domains, picks) and index < picks.size {
      search.avoids(result, picks)
        == (question.asked_if.holds(picks) == (picks[index] != not_asked))
    }
  }

  left_out = Test { question: index, choices: [not_asked] }
  answered = opposite(left_out, domains)
  [Condition { tests: [left_out] + question.asked_if.tests }]
    + question.asked_if.tests.map(test => Condition { tests: [answered, opposite(test, domains)] })
}

fn opposite(test: Test, domains: [List<Int>]) -> Test {
  proved require test.question < domains.size

  claim result.question == test.question
  claim every picks: List<Int> {
    if search.fits(domains, picks) { result.passes(picks) != test.passes(picks) }
  }

  Test { ..test, choices: domains[test.question].filter(pick => not test.choices.has(pick)) }
}

fn picks_of(question: Question) -> List<Int> {
  claim every pick: Int {
    result.has(pick) == (pick == not_asked or 0 <= pick < question.options.size)
  }

  var picks: List<Int> = [not_asked]
  for option in 0..question.options.size { picks.push(option) }
  picks
}
