// Which questions have to wait, because a developer has skipped them or their parents.
import ./conditions { Condition, Test, left_out }
import ./questionnaire { Questionnaire }
import ./search { Problem }

// For each question, whether it's skipped, or is a follow-up that the answer to a skipped question
// could rule out.
pub fn put_off(form: Questionnaire, open: Problem, skipped: [Size]) -> List<Bool> {
  var held_up = List<Size>()
  for index, question in form.questions {
    if question.asked_if.tests.any(test => skipped.has(test.question) and can_fail(test, open)) {
      held_up.push(index)
    }
  }

  waiting = questionnaire.with_follow_ups(form.questions, held_up)
  List.filled_by(waiting.size, question => skipped.has(question) or waiting[question])
}

// Whether the test's question can still get an answer that doesn't pass.
fn can_fail(test: Test, open: Problem) -> Bool {
  open.solve(unwanted: [Condition { tests: [test] }, left_out(test.question)]) is not none
}
