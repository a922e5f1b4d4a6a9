// What it means for a question to be worth asking. This module has only definitions and lemmas.
import ./answers { Answer }
import ./completions { completes }
import ./conditions { Condition, not_asked }
import ./narrowing
import ./outlook
import ./questionnaire { Question, Questionnaire, Row, descends }
import ./twins { differ_only_in }

pub spec fn same_outcome(form: Questionnaire, a: [Int], b: [Int]) -> Bool {
  every region in form.regions { outlook.rates_alike(region.rows, a, b) }
}

// Two ways to finish differ in a band or a notice.
pub spec fn is_undecided(form: Questionnaire, given: [Answer]) -> Bool {
  any a: List<Int> {
    any b: List<Int> {
      completes(form, given, a) and completes(form, given, b) and not same_outcome(form, a, b)
    }
  }
}

// Answering just the free questions differently can change a band or a notice.
pub spec fn can_change(free: [Size], form: Questionnaire, given: [Answer]) -> Bool {
  any a: List<Int> {
    any b: List<Int> {
      completes(form, given, a)
        and completes(form, given, b)
        and differ_only_in(free, a, b)
        and not same_outcome(form, a, b)
    }
  }
}

// Some change to the outcome needs this question's answer to change. It needs no others, unless
// the editors' bans or shared follow-ups tie those to it.
pub spec fn matters(question: Size, form: Questionnaire, given: [Answer]) -> Bool {
  any others: List<Size> {
    can_change(others + [question], form, given) and not can_change(others, form, given)
  }
}

// The question is asked however the interview is finished.
pub spec fn is_sure_to_apply(question: Int, form: Questionnaire, given: [Answer]) -> Bool {
  0 <= question < form.questions.size and every picks: List<Int> {
    if completes(form, given, picks) { picks[question] != not_asked }
  }
}

// The question isn't answered, and the other answers don't decide it.
pub spec fn is_unsettled(question: Int, form: Questionnaire, given: [Answer]) -> Bool {
  any a: List<Int> {
    any b: List<Int> {
      completes(form, given, a) and completes(form, given, b) and twins.disagree(question, a, b)
    }
  }
}

// The outcome can't change unless the answer to a skipped question, or to a follow-up that may not
// apply, does.
pub spec fn only_detours_are_left(form: Questionnaire, given: [Answer], skipped: [Size]) -> Bool {
  every free: List<Size> {
    if every question in free {
      is_sure_to_apply(question, form, given) and not skipped.has(question)
    } {
      not can_change(free, form, given)
    }
  }
}

// The condition tests the question, or a follow-up of it at any remove.
pub spec fn bears_on(question: Int, condition: Condition, questions: [Question]) -> Bool {
  any test in condition.tests { descends(questions, test.question, question) }
}

pub spec fn is_a_row(when: Condition, form: Questionnaire) -> Bool {
  any region in form.regions {
    any row in region.rows { row.when == when }
  }
}

// A row that can still hold tests the question, or a follow-up of it.
pub spec fn is_rated(question: Int, form: Questionnaire, given: [Answer]) -> Bool {
  any when: Condition {
    is_a_row(when, form)
      and bears_on(question, when, form.questions)
      and any picks: List<Int> { completes(form, given, picks) and when.holds(picks) }
  }
}

// It's the condition of a row that can still hold, and would then raise its region's lowest band or
// give an undecided notice.
pub spec fn is_at_stake(
  when: Condition,
  rows: [Row],
  form: Questionnaire,
  given: [Answer],
) -> Bool {
  (any picks: List<Int> { completes(form, given, picks) and when.holds(picks) })
    and any row in rows {
      row.when == when
        and any picks: List<Int> { completes(form, given, picks) and adds_to(row, rows, picks) }
    }
}

// The row has an older band than the table gives these picks, or a notice that it doesn't.
pub spec fn adds_to(row: Row, rows: [Row], picks: [Int]) -> Bool {
  row.band > outlook.band_of(rows, picks)
    or (row.notice is some(notice) and not outlook.shows(rows, notice, picks))
}

// A row that's at stake tests the question, or a follow-up of it.
pub spec fn has_a_stake(question: Int, form: Questionnaire, given: [Answer]) -> Bool {
  any region in form.regions {
    any when: Condition {
      is_at_stake(when, region.rows, form, given) and bears_on(question, when, form.questions)
    }
  }
}

// After a skip, such a question is worth asking even if it can't change the outcome alone.
pub spec fn is_informative(question: Size, form: Questionnaire, given: [Answer]) -> Bool {
  is_sure_to_apply(question, form, given)
    and narrowing.can_narrow(question, form, given)
    and has_a_stake(question, form, given)
}

pub spec fn is_worth_asking(
  question: Size,
  form: Questionnaire,
  given: [Answer],
  skipped: [Size],
) -> Bool {
  is_sure_to_apply(question, form, given)
    and not skipped.has(question)
    and is_rated(question, form, given)
    and is_unsettled(question, form, given)
    and (matters(question, form, given)
      or (not skipped.is_empty() and is_informative(question, form, given))
      or is_way_to_one_that_matters(question, form, given, skipped))
}

pub spec fn is_way_to_one_that_matters(
  parent: Size,
  form: Questionnaire,
  given: [Answer],
  skipped: [Size],
) -> Bool {
  only_detours_are_left(form, given, skipped) and any follow_up: Size {
    descends(form.questions, follow_up, parent) and matters(follow_up, form, given)
  }
}

// A question's pick can only differ if it's free, or a follow-up of one that is.
pub proof fn the_rest_are_equal(
  questions: [Question],
  free: [Size],
  a: [Int],
  b: [Int],
  count: Int,
) {
  decreases count
  require questionnaire.are_in_order(questions), 0 <= count <= questions.size
  require completions.follows(questions, a), completions.follows(questions, b)
  require differ_only_in(free, a, b)

  claim every question in 0..count {
    a[question] == b[question] or any ancestor in free { descends(questions, question, ancestor) }
  }

  if count > 0 { the_rest_are_equal(questions, free, a, b, count - 1) }
}

pub proof fn worth_is_the_same(question: Size, form: Questionnaire, a: [Answer], b: [Answer]) {
  require is_worth_asking(question, form, a, [])
  require every picks: List<Int> { completes(form, a, picks) == completes(form, b, picks) }

  claim is_worth_asking(question, form, b, [])

  prove every free: List<Size> { can_change(free, form, a) == can_change(free, form, b) }
  prove every each: Size {
    if matters(each, form, a) { matters(each, form, b) }
  }
}

pub proof fn what_matters_is_unsettled(question: Size, form: Questionnaire, given: [Answer]) {
  require matters(question, form, given)

  claim is_unsettled(question, form, given)
}

pub proof fn the_informative_is_worth_asking(
  question: Size,
  form: Questionnaire,
  given: [Answer],
  skipped: [Size],
) {
  require is_informative(question, form, given), not skipped.is_empty(), not skipped.has(question)

  claim is_worth_asking(question, form, given, skipped)
}

pub proof fn some_question_decides(free: [Size], form: Questionnaire, given: [Answer]) {
  require is_undecided(form, given)
  require every question in 0..form.questions.size {
    if is_unsettled(question, form, given) { free.has(question) }
  }

  claim can_change(free, form, given)
}

pub proof fn detours_come_last(
  tried: [Size],
  form: Questionnaire,
  given: [Answer],
  skipped: [Size],
) {
  require not can_change(tried, form, given)
  require every question in 0..form.questions.size {
    if is_sure_to_apply(question, form, given) and is_unsettled(question, form, given) {
      tried.has(question) or skipped.has(question)
    }
  }

  claim only_detours_are_left(form, given, skipped)
}
