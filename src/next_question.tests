import random
import ./fixtures
import ./model

// The next question, or none if every region is final.
fn next(form: Questionnaire, given: [Answer]) -> Size? {
  open = completions.of(form, given)
  example = open.solve() else panic("the answers contradict each other")
  outlooks = form.regions.map(region => outlook.of(region.rows, open, example))
  if outlooks.all(prospect => prospect.is_final()) {
    none
  } else {
    choose(form, given, open, outlooks)
  }
}

fn next_id(form: Questionnaire, words: Str) -> Text? {
  form.questions[try next(form, fixtures.said(form, words))].id
}

test "the weightiest question comes first, and an opened topic is finished before the next" {
  form = fixtures.sample()
  expect next_id(form, "") == "gambling"  // It bears on 15 stakes, and violence on 14.
  expect next_id(form, "gambling=no") == "violence"
  expect next_id(form, "language=strong") == "language_frequency"
}

test "a follow-up is skipped once every rating that it could raise is higher already" {
  form = fixtures.sample()
  rest = "violence=no nudity=no fear=no online=no loot_boxes=no language=strong"
  expect next_id(form, "{rest} gambling=no") == "language_frequency"
  expect next_id(form, "{rest} gambling=real_money") is none
}

const a_and_b: List<Text> = [`{"id": "a", "text": "?"}`, `{"id": "b", "text": "?"}`]

// A questionnaire with one region, whose older band is reached if any of `triggers` holds.
fn tiny(questions: [Text], bans: [Text], triggers: [Text]) -> Questionnaire {
  contradictions = bans.map(ban => "\{\"when\": {ban}, \"why\": \"no\"}").join(",")
  rows = triggers.map(trigger => "\{\"when\": {trigger}, \"band\": \"7\"}").join(",")
  questionnaire.parse("""
    \{"questions": [{questions.join(",")}], "contradictions": [{contradictions}],
    "regions": [\{"name": "r", "bands": ["3", "7"], "rows": [{rows}]}]}
    """)
}

test "a question is skipped if the table names it, but gives the same band either way" {
  form = tiny(a_and_b, [], [`{"a": ["no"], "b": ["yes"]}`, `{"a": ["yes"], "b": ["yes"]}`])
  expect next_id(form, "") == "b"
}

test "of two answers that can only change together, just one is asked for" {
  bans: List<Text> = [`{"a": ["no"], "b": ["yes"]}`, `{"a": ["yes"], "b": ["no"]}`]
  form = tiny(a_and_b, bans, [`{"a": ["yes"], "b": ["yes"]}`])
  expect next_id(form, "") == "b"
  expect next_id(form, "b=yes") is none
}

test "the question that the table tests is asked, and not the details that add up to it" {
  questions = ["purchases", "items", "tips"].map(id => "\{\"id\": \"{id}\", \"text\": \"?\"}")
  bans: List<Text> = [
    `{"purchases": ["no"], "items": ["yes"]}`,
    `{"purchases": ["no"], "tips": ["yes"]}`,
    `{"purchases": ["yes"], "items": ["no"], "tips": ["no"]}`,
  ]
  form = tiny(questions, bans, [`{"purchases": ["yes"]}`])
  expect next_id(form, "") == "purchases"
  expect next_id(form, "purchases=yes") is none
}

test "a question that applies is asked before the parent of one that may not" {
  questions: List<Text> = [
    `{"id": "a", "text": "?", "options": ["x", "y", "z"]}`,
    `{"id": "more", "text": "?", "asked_if": {"a": ["y", "z"]}}`,
    `{"id": "b", "text": "?"}`,
  ]
  form = tiny(questions, [`{"a": ["x", "y"], "b": ["yes"]}`], [`{"b": ["yes"], "more": ["yes"]}`])
  expect next_id(form, "") == "b"
}

test "a parent that changes nothing is still asked, if that's the only way to its follow-ups" {
  // Any answer to `a` opens two of the three follow-ups, and those two have to agree.
  questions: List<Text> = [
    `{"id": "a", "text": "?", "options": ["x", "y", "z"]}`,
    `{"id": "f", "text": "?", "asked_if": {"a": ["x", "y"]}}`,
    `{"id": "g", "text": "?", "asked_if": {"a": ["y", "z"]}}`,
    `{"id": "h", "text": "?", "asked_if": {"a": ["z", "x"]}}`,
  ]
  var bans = List<Text>()
  for pair in ["fg", "gf", "gh", "hg", "hf", "fh"] {
    bans.push("\{\"{pair[..1]}\": [\"yes\"], \"{pair[1..]}\": [\"no\"]}")
  }

  form = tiny(questions, bans, [`{"f": ["yes"]}`, `{"g": ["yes"]}`])
  expect next_id(form, "") == "a"
  expect next_id(form, "a=x") == "f"
  expect next_id(form, "a=x f=no") is none
  expect next_id(form, "a=x h=no") is none
}

test "an honest interview only gets questions that apply and matter, until the outcome is sure" (
  seed: u64,
  is_large: Bool,
) {
  var rng = random.new(seed)
  world = model.world(edit rng, is_large)
  form = questionnaire.parse(world.json())
  var replies = world.honest_replies(edit rng)
  truth = rng.choice(world.apps(replies)) else panic("honest replies fit some app")

  while next(form, fixtures.from_replies(replies)) is some(question) {
    apps = world.apps(replies)
    expect apps.all(app => app[question] >= 0)
    expect apps.any(app => app[question] != truth[question])
    expect world.is_worth_asking(question, apps)
    replies.push((question, truth[question]))
  }

  expect world.apps(replies).all(app => world.outcome(app) == world.outcome(truth))
}
