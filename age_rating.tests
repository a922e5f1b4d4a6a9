import ./src/fixtures

test "a caller can hold an interview, correct an answer and show the result" {
  form = parse_questionnaire(fixtures.sample_json)
  clashing = parse_answers(form, "online = no\nchat = open")
  expect describe(form, assess(form, clashing)).starts_with("No rating")

  online = clashing[0].question
  expect assess(form, withdrawing(clashing, online)) is :open(_, _)

  var given = correcting(clashing, Answer { question: online, option: 1 })
  while assess(form, given) is :open(_, question) { given.push(Answer { question, option: 0 }) }
  expect describe(form, assess(form, given)).starts_with("Northland: 12 (final)")
}
