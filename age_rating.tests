import ./src/fixtures

test "a caller can hold an interview, correct an answer and show the result" {
  form = parse_questionnaire(fixtures.sample_json)
  clashing = parse_answers(form, "online = no\nchat = open")
  expect describe(form, assess(form, clashing)).starts_with("No rating")

  online = clashing[0].question
  expect assess(form, withdrawing(clashing, online)) is :open(_, _, _)

  var given = correcting(clashing, Answer { question: online, option: 1 })
  while assess(form, given) is :open(_, question, _) { given.push(Answer { question, option: 0 }) }
  expect describe(form, assess(form, given)).starts_with("Northland: 12 (final)")
}

test "a caller can skip questions until none is left" {
  form = parse_questionnaire(fixtures.sample_json)
  given = parse_answers(form, "violence = no\nlanguage = none\nnudity = no\nonline = no")
  var skipped = List<Size>()
  while next_question(form, given, skipped) is some(question) { skipped.push(question) }
  expect skipped == fixtures.named(form, "gambling fear purchases")
  expect assess(form, given) is :open(_, first, _) and first == skipped[0]
}

test "a caller gets no next question for answers that are blocked or final" {
  form = parse_questionnaire(fixtures.sample_json)
  harmless = "violence=no language=none nudity=no fear=no gambling=no online=no purchases=no"
  given = fixtures.said(form, each("online=no chat=open", harmless))
  expect next_question(form, given, fixtures.named(form, each("", "blood"))) is none
}

test "a caller can tell which answers are set aside, until they're sure to apply" {
  form = parse_questionnaire(fixtures.sample_json)
  early = parse_answers(form, "loot_boxes = no")
  expect assess(form, early) is :open(_, _, set_aside) and set_aside == early
  expect assess(form, early + parse_answers(form, "purchases = yes")) is :open(_, _, [])
}

test "a caller can list the rows that can never hold, and still assess" {
  expect find_dead_rows(parse_questionnaire(fixtures.sample_json)).is_empty()

  form = parse_questionnaire(
    fixtures.sample_json.replace(`{"blood": ["yes"]}`, `{"blood": ["yes"], "violence": ["no"]}`)
  )
  expect find_dead_rows(form) == [DeadRow { region: 1, row: 4 }]
  expect assess(form, []) is :open(_, _, _)
}

test "a caller can get a plan as data and in words, from goals that are parsed or built" {
  form = parse_questionnaire(fixtures.sample_json)
  given = parse_answers(form, "gambling = no\npurchases = yes")
  wanted = parse_goals(form, `{"without": {"Northland": ["In-app purchases"]}}`)
  unwanted = NoticeGoal { region: 0, notice: "In-app purchases" }
  expect wanted == Goals { at_most: [], without: [unwanted], keep: [] }

  advice = reach(form, given, wanted)
  expect advice is :plan(plan, []) and plan.changes == [Change { answer: given[1], to: 0 }]
  expect describe_advice(form, advice).starts_with("Change purchases from yes to no\nThen ")

  stubborn = Goals { ..wanted, keep: [given[1].question] }
  expect reach(form, given, stubborn) == :out_of_reach([given[1]], [])
  expect reach(form, [], stubborn) fails InvalidGoals { .. }
}

test "a caller can tell whether goals that it built are about the questionnaire" {
  form = parse_questionnaire(fixtures.sample_json)
  good = Goals { at_most: [BandGoal { region: 2, band: 0 }], without: [], keep: [16] }
  expect good.are_about(form)

  bad = each(
    Goals { ..good, at_most: [BandGoal { region: 3, band: 0 }] },
    Goals { ..good, at_most: [BandGoal { region: 0, band: 5 }] },
    Goals { ..good, without: [NoticeGoal { region: 1, notice: "Open chat" }] },
    Goals { ..good, keep: [17] },
  )
  expect not bad.are_about(form)
}
