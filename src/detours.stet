// A follow-up that may not apply can't be asked yet, so the interview takes a *detour* through its
// parents.
import ./answers { Answer }
import ./completions { completes, is_what_is_left }
import ./conditions { Test, left_out, not_asked }
import ./questionnaire { Questionnaire }
import ./relevance { is_sure_to_apply, is_unsettled }
import ./search { Problem }
import ./skipping

// The question itself if it's sure to apply, or else the parent that has to be asked to find out.
pub fn leading_to(
  wanted: Size,
  form: Questionnaire,
  given: [Answer],
  open: Problem,
  _skipped: [Size],
) -> Size {
  proved require is_what_is_left(open, form, given), is_unsettled(wanted, form, given)

  claim is_sure_to_apply(result, form, given), is_unsettled(result, form, given)
  claim questionnaire.descends(form.questions, wanted, result)
  claim if is_sure_to_apply(wanted, form, given) { result == wanted }
  claim if _skipped.has(result) { skipping.is_put_off(wanted, form, given, _skipped) }
  claim never panics except ["deep recursion"]

  var without = open.solve(left_out(wanted)) else return wanted

  // Which of two parents is asked depends on the solution that leaves their follow-up out. That's
  // picked by a fixed rule, so that tuning the search doesn't change anyone's questions.
  var usual = completions.of(form, given)
  any_way = open.solve() else panic("one way to finish was just found")
  first = usual.first_solution(conditions.always, any_way)
  usual = usual.starting_from(first)

  var question = wanted
  loop {
    invariant may_be_asked_and_vary(question, form, given)
    invariant usual.allows(without), left_out(question).holds(without)

    without = usual.first_solution(left_out(question), without)
    parent = form.questions[question].asked_if.tests.first_where(test => not test.passes(without))
      else panic("a follow-up is only left out because of a parent")
    proof the_parent_varies(question, parent, without, form, given)
    proof questionnaire.descent_goes_on(form.questions, wanted, question, parent.question)
    question = parent.question

    // Along a chain of follow-ups, one way to finish leaves out many, which saves their searches.
    if without[question] == not_asked { continue }
    without = usual.solve(left_out(question)) else return question
  }
}

// One way to finish asks the question, and another has a different pick for it.
spec fn may_be_asked_and_vary(question: Size, form: Questionnaire, given: [Answer]) -> Bool {
  question < form.questions.size and any a: List<Int> {
    any b: List<Int> {
      completes(form, given, a)
        and completes(form, given, b)
        and a[question] != not_asked
        and a[question] != b[question]
    }
  }
}

// If a test leaves out a follow-up that could be asked, that test's question can go either way.
proof fn the_parent_varies(
  follow_up: Size,
  test: Test,
  without: List<Int>,
  form: Questionnaire,
  given: [Answer],
) {
  require may_be_asked_and_vary(follow_up, form, given), completes(form, given, without)
  require form.questions[follow_up].asked_if.tests.has(test), not test.passes(without)

  claim may_be_asked_and_vary(test.question, form, given)
}
