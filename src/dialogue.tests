import ./fixtures { said }
import ./interview

// The answers after a line is typed at the prompt that follows `before`.
fn after(form: Questionnaire, before: Str, line: Str) -> List<Answer> {
  given = said(form, before)
  asked = interview.question_to_ask(form, given, [], interview.assess(form, given))
  answers.in_order(reply(form, Progress { given }, asked, line).given)
}

test "a line answers the question that was asked, or corrects or withdraws any answer" {
  form = fixtures.sample()
  expect after(form, "fear=no", " simulated ") == said(form, "fear=no gambling=simulated")
  expect after(form, "fear=no", "fear = very") == said(form, "fear=very")
  expect after(form, "fear=no fear=very chat=no", "fear=slightly")
    == said(form, "fear=slightly chat=no")
  expect after(form, "fear=no fear=very chat=no", "fear = ") == said(form, "chat=no")
}

test "a bare option means nothing while the answers contradict each other" {
  expect after(fixtures.sample(), "fear=no fear=very", "no") fails answer_lines.InvalidAnswer {
    message: "expected QUESTION = OPTION",
  }
}

test "an option may contain an equals sign" {
  form = questionnaire.parse(fixtures.sample_json.replace("real_money", "stake>=1"))
  expect after(form, "", "stake>=1") == said(form, "gambling=stake>=1")
}
