// Which questions have to wait, because a developer has skipped them or their parents.
import ./answers { Answer }
import ./completions { completes, is_what_is_left }
import ./conditions { Condition, Test, left_out, not_asked }
import ./questionnaire { Questionnaire, descends }
import ./relevance
import ./search { Problem }

pub spec fn is_put_off(
  question: Size,
  form: Questionnaire,
  given: [Answer],
  skipped: [Size],
) -> Bool {
  skipped.has(question) or waits(question, form, given, skipped)
}

// It's a follow-up, at any remove, that the answer to a skipped question could rule out.
pub spec fn waits(question: Size, form: Questionnaire, given: [Answer], skipped: [Size]) -> Bool {
  any child: Size {
    is_held_up(child, form, given, skipped) and descends(form.questions, question, child)
  }
}

// One of its own parents is skipped, and can still get an answer that rules it out.
spec fn is_held_up(question: Size, form: Questionnaire, given: [Answer], skipped: [Size]) -> Bool {
  question < form.questions.size and any test in form.questions[question].asked_if.tests {
    skipped.has(test.question)
      and any picks: List<Int> { completes(form, given, picks) and is_refused(test, picks) }
  }
}

// The test's question is asked, and its answer doesn't pass.
spec fn is_refused(test: Test, picks: [Int]) -> Bool {
  picks.get(test.question) != not_asked and not test.passes(picks)
}

// Every informative question is skipped, and the outcome can't change unless the answer to one
// that's put off does.
pub spec fn nothing_else_is_left(form: Questionnaire, given: [Answer], skipped: [Size]) -> Bool {
  (every question: Size {
    if relevance.is_informative(question, form, given) { skipped.has(question) }
  })
    and every free: List<Size> {
      if every question in free { not is_put_off(question, form, given, skipped) } {
        not relevance.can_change(free, form, given)
      }
    }
}

pub proof fn the_rest_were_tried(
  tried: [Size],
  form: Questionnaire,
  given: [Answer],
  skipped: [Size],
) {
  require not relevance.can_change(tried, form, given)
  require every question: Size {
    if relevance.is_unsettled(question, form, given) {
      tried.has(question) or is_put_off(question, form, given, skipped)
    }
  }

  require every question: Size {
    if relevance.is_informative(question, form, given) { skipped.has(question) }
  }

  claim nothing_else_is_left(form, given, skipped)
}

// Skipping one question never puts off another that's sure to apply.
pub proof fn what_waits_may_not_apply(
  question: Size,
  form: Questionnaire,
  given: [Answer],
  skipped: [Size],
) {
  require waits(question, form, given, skipped)

  claim not relevance.is_sure_to_apply(question, form, given)

  prove every child in 0..form.questions.size {
    every picks: List<Int> {
      if completes(form, given, picks)
          and picks[child] == not_asked
          and descends(form.questions, question, child) {
        picks.get(question) == not_asked
      }
    }
  } by {
    follow_ups_are_left_out(question, child, form, picks)
  }
}

proof fn follow_ups_are_left_out(question: Int, ancestor: Int, form: Questionnaire, picks: [Int]) {
  decreases question
  require completions.follows(form.questions, picks), picks.get(ancestor) == not_asked
  require descends(form.questions, question, ancestor)

  claim picks.get(question) == not_asked

  if question != ancestor {
    prove every test in form.questions[question].asked_if.tests {
      if test.question < question and descends(form.questions, test.question, ancestor) {
        picks.get(test.question) == not_asked
      }
    } by {
      follow_ups_are_left_out(test.question, ancestor, form, picks)
    }
  }
}

// For each question, whether it's put off.
pub fn put_off(
  form: Questionnaire,
  _given: [Answer],
  open: Problem,
  skipped: [Size],
) -> List<Bool> {
  proved require is_what_is_left(open, form, _given)

  claim result.size == form.questions.size
  claim every question, is_marked in result {
    is_marked == is_put_off(question, form, _given, skipped)
  }

  var held_up = List<Size>()
  for index, question in form.questions {
    invariant every done: Size {
      held_up.has(done) == (done < index and is_held_up(done, form, _given, skipped))
    }

    if question.asked_if.tests.any(test => skipped.has(test.question) and can_fail(test, open)) {
      held_up.push(index)
    }
  }

  waiting = questionnaire.with_follow_ups(form.questions, held_up)
  List.filled_by(waiting.size, question => skipped.has(question) or waiting[question])
}

// Whether the test's question can still get an answer that doesn't pass.
fn can_fail(test: Test, open: Problem) -> Bool {
  proved require open.is_over(open.domains.size), test.question < open.domains.size

  claim result == any picks: List<Int> { open.allows(picks) and is_refused(test, picks) }

  open.solve(unwanted: [Condition { tests: [test] }, left_out(test.question)]) is not none
}
