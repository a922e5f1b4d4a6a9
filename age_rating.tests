import ./src/fixtures

test "a caller can hold an interview, correct an answer and show the result" {
  form = parse_questionnaire(fixtures.sample_json)
  clashing = parse_answers(form, "online = no\nchat = open")
  expect describe(form, assess(form, clashing)).starts_with("No rating")

  online = clashing[0].question
  expect assess(form, withdrawing(clashing, online)) is :open(_, _, _)

  var given = correcting(clashing, Answer { question: online, option: 1 })
  while assess(form, given) is :open(_, question, _) { given.push(Answer { question, option: 0 }) }
  expect describe(form, assess(form, given)).starts_with("Northland: 12 (final)")
}

test "a caller can tell which answers are set aside, until they're sure to apply" {
  form = parse_questionnaire(fixtures.sample_json)
  early = parse_answers(form, "loot_boxes = no")
  expect assess(form, early) is :open(_, _, set_aside) and set_aside == early
  expect assess(form, early + parse_answers(form, "purchases = yes")) is :open(_, _, [])
}

test "a caller can list the rows that can never hold, and still assess" {
  expect find_dead_rows(parse_questionnaire(fixtures.sample_json)).is_empty()

  form = parse_questionnaire(
    fixtures.sample_json.replace(`{"blood": ["yes"]}`, `{"blood": ["yes"], "violence": ["no"]}`)
  )
  expect find_dead_rows(form) == [DeadRow { region: 1, row: 4 }]
  expect assess(form, []) is :open(_, _, _)
}
