import random
import ./fixtures
import ./json_text { yes_or_no }
import ./model

// The next question, or none if there's nothing left to ask.
fn next(form: Questionnaire, given: [Answer], skipped: [Size] = []) -> Size? {
  open = completions.of(form, given)
  example = open.solve() else panic("the answers contradict each other")
  outlooks = form.regions.map(region => outlook.of(region.rows, open, example))
  if outlooks.all(prospect => prospect.is_final()) {
    none
  } else {
    choose(form, given, open, outlooks, skipped)
  }
}

fn next_id(form: Questionnaire, words: Str, skipped: Str = "") -> Text? {
  form.questions[try next(form, fixtures.said(form, words), fixtures.named(form, skipped))].id
}

test "the weightiest question comes first, and an opened topic is finished before the next" {
  form = fixtures.sample()
  expect next_id(form, "") == "gambling"  // It bears on 15 stakes, and violence on 14.
  expect next_id(form, "gambling=no") == "violence"
  expect next_id(form, "language=strong") == "language_frequency"
}

test "a follow-up is left out once every rating that it could raise is higher already" {
  form = fixtures.sample()
  rest = "violence=no nudity=no fear=no online=no loot_boxes=no language=strong"
  expect next_id(form, "{rest} gambling=no") == "language_frequency"
  expect next_id(form, "{rest} gambling=real_money") is none
}

const a_and_b: List<Text> = [`{"id": "a", "text": "?"}`, `{"id": "b", "text": "?"}`]

// A questionnaire with one region, whose older band is reached if any of `triggers` holds.
fn tiny(questions: [Text], bans: [Text], triggers: [Text]) -> Questionnaire {
  region = json_text.region("r", ["3", "7"], triggers.map(when => json_text.row(when, band: "7")))
  questionnaire.parse(json_text.form(questions, bans.map(when => json_text.ban(when, "no")), [
    region,
  ]))
}

test "a question is left out if the table names it, but gives the same band either way" {
  form = tiny(a_and_b, [], [`{"a": ["no"], "b": ["yes"]}`, `{"a": ["yes"], "b": ["yes"]}`])
  expect next_id(form, "") == "b"
}

test "of two answers that can only change together, just one is asked for" {
  bans: List<Text> = [`{"a": ["no"], "b": ["yes"]}`, `{"a": ["yes"], "b": ["no"]}`]
  form = tiny(a_and_b, bans, [`{"a": ["yes"], "b": ["yes"]}`])
  expect next_id(form, "") == "b"
  expect next_id(form, "b=yes") is none
}

test "the question that the table tests is asked, and not the details that add up to it" {
  questions = ["purchases", "items", "tips"].map(id => yes_or_no(id))
  bans: List<Text> = [
    `{"purchases": ["no"], "items": ["yes"]}`,
    `{"purchases": ["no"], "tips": ["yes"]}`,
    `{"purchases": ["yes"], "items": ["no"], "tips": ["no"]}`,
  ]
  form = tiny(questions, bans, [`{"purchases": ["yes"]}`])
  expect next_id(form, "") == "purchases"
  expect next_id(form, "purchases=yes") is none
}

test "a question that applies is asked before the parent of one that may not" {
  questions: List<Text> = [
    `{"id": "a", "text": "?", "options": ["x", "y", "z"]}`,
    `{"id": "more", "text": "?", "asked_if": {"a": ["y", "z"]}}`,
    `{"id": "b", "text": "?"}`,
  ]
  form = tiny(questions, [`{"a": ["x", "y"], "b": ["yes"]}`], [`{"b": ["yes"], "more": ["yes"]}`])
  expect next_id(form, "") == "b"
}

// The parents end with `a`. Any answer to it opens two of three follow-ups, which have to agree.
fn with_a_detour(parents: List<Text>, triggers: List<Text>) -> Questionnaire {
  follow_ups: List<Text> = [
    `{"id": "f", "text": "?", "asked_if": {"a": ["x", "y"]}}`,
    `{"id": "g", "text": "?", "asked_if": {"a": ["y", "z"]}}`,
    `{"id": "h", "text": "?", "asked_if": {"a": ["z", "x"]}}`,
  ]
  bans: List<Text> = [
    `{"f": ["yes"], "g": ["no"]}`,
    `{"g": ["yes"], "f": ["no"]}`,
    `{"g": ["yes"], "h": ["no"]}`,
    `{"h": ["yes"], "g": ["no"]}`,
    `{"h": ["yes"], "f": ["no"]}`,
    `{"f": ["yes"], "h": ["no"]}`,
  ]

  tiny(parents + follow_ups, bans, triggers + [`{"f": ["yes"]}`, `{"g": ["yes"]}`])
}

test "a parent that changes nothing is still asked, if that's the only way to its follow-ups" {
  form = with_a_detour([`{"id": "a", "text": "?", "options": ["x", "y", "z"]}`], [])
  expect next_id(form, "") == "a"
  expect next_id(form, "a=x") == "f"
  expect next_id(form, "a=x f=no") is none
  expect next_id(form, "a=x h=no") is none
}

// Either parent could be asked to find out whether `f` applies. With the last four bans, a search
// that learns finds a solution in which `b` rules it out, and one that doesn't finds one where `a`
// does.
test "which of two parents is asked doesn't depend on what a search learns from its dead ends" {
  form = questionnaire.parse(`
    {"questions": [
      {"id": "b", "text": "?"},
      {"id": "c", "text": "?"},
      {"id": "d", "text": "?"},
      {"id": "a", "text": "?", "options": ["x", "y", "z"]},
      {"id": "f", "text": "?", "asked_if": {"b": ["yes"], "a": ["y", "z"]}},
      {"id": "g", "text": "?", "asked_if": {"a": ["x", "y"]}},
      {"id": "h", "text": "?", "asked_if": {"a": ["z", "x"]}}
    ], "contradictions": [
      {"when": {"g": ["yes"], "f": ["no"]}, "why": "no"},
      {"when": {"f": ["yes"], "g": ["no"]}, "why": "no"},
      {"when": {"f": ["yes"], "h": ["no"]}, "why": "no"},
      {"when": {"h": ["yes"], "f": ["no"]}, "why": "no"},
      {"when": {"h": ["yes"], "g": ["no"]}, "why": "no"},
      {"when": {"g": ["yes"], "h": ["no"]}, "why": "no"},
      {"when": {"b": ["no"], "a": ["y", "z"]}, "why": "no"},
      {"when": {"b": ["yes"], "d": ["no"]}, "why": "no"},
      {"when": {"d": ["no"], "b": ["no"], "c": ["yes"]}, "why": "no"},
      {"when": {"d": ["yes"], "c": ["yes"]}, "why": "no"},
      {"when": {"c": ["no"], "b": ["no"], "d": ["no"]}, "why": "no"}
    ], "regions": [{"name": "r", "bands": ["3", "7"], "rows": [
      {"when": {"f": ["yes"]}, "band": "7"},
      {"when": {"g": ["yes"]}, "band": "7"},
      {"when": {"h": ["yes"]}, "band": "7"}
    ]}]}
    `)
  expect next_id(form, "") == "a"
}

test "a skipped question gives way to the most useful of the others" {
  form = fixtures.sample()
  expect next_id(form, "", skipped: "gambling") == "violence"
  expect next_id(form, "violence=yes") == "violence_intensity"
  expect next_id(form, "violence=yes", skipped: "violence_intensity") == "violence_frequency"
}

test "a skipped parent's follow-ups wait, until other answers make them sure to apply" {
  form = fixtures.sample()
  rest = "violence=no language=none nudity=no fear=no online=no"
  expect next_id(form, "{rest} gambling=no", skipped: "purchases") is none
  expect next_id(form, "{rest} gambling=real_money", skipped: "purchases") == "loot_boxes"
}

test "a question that makes no difference isn't asked in place of a skipped one" {
  form = tiny(a_and_b, [], [`{"a": ["no"], "b": ["yes"]}`, `{"a": ["yes"], "b": ["yes"]}`])
  expect next_id(form, "", skipped: "b") is none
}

test "a question is still asked if it shares a row or a follow-up with a skipped one" {
  both = `{"id": "both", "text": "?", "asked_if": {"a": ["yes"], "b": ["yes"]}}`
  form = tiny(a_and_b + [both], [], [each(`{"a": ["yes"], "b": ["yes"]}`, `{"both": ["yes"]}`)])
  expect next_id(form, "", skipped: "a") == "b"
  expect next_id(form, "", skipped: "b") == "a"
  expect next_id(form, "b=yes", skipped: "a") is none
}

test "a question that's tied to a skipped one is asked, but only if a table tests it" {
  bans: List<Text> = [`{"a": ["no"], "b": ["yes"]}`, `{"a": ["yes"], "b": ["no"]}`]
  form = tiny(a_and_b, bans, [`{"a": ["yes"]}`, `{"b": ["yes"]}`])
  expect next_id(form, "", skipped: "a") == "b"
  expect next_id(form, "", skipped: "b") == "a"
  expect next_id(form, "", skipped: "a b") is none
  expect next_id(tiny(a_and_b, bans, [`{"b": ["yes"]}`]), "", skipped: "b") is none
}

test "an informative question takes its usual place among the others" {
  questions = each("abc", "acb").char_list().map(id => yes_or_no("{id}"))
  triggers: List<Text> = [`{"a": ["yes"]}`, `{"b": ["yes"]}`, `{"c": ["yes"]}`]
  form = tiny(questions, [`{"a": ["no"], "b": ["yes"]}`], triggers)
  expect next_id(form, "") == "a"
  expect next_id(form, "", skipped: "a") == form.questions[1].id
}

test "a parent that changes nothing is asked, unless its follow-ups wait for a skipped question" {
  parents: List<Text> = [
    `{"id": "b", "text": "?"}`,
    `{"id": "a", "text": "?", "options": ["x", "y", "z"], "asked_if": {"b": ["no", "yes"]}}`,
  ]
  form = with_a_detour(parents, [`{"b": ["yes"]}`])
  expect next_id(form, "") == "b"
  expect next_id(form, "", skipped: "b") == "a"
  expect next_id(form, "", skipped: "a b") is none
}

// Holds an interview about an app that has the replies, and checks each question against the model.
// Returns the apps that are left at the end, and all that's skipped by then.
fn hold_interview(
  edit rng: random.Rng,
  world: model.World,
  take replies: List<model.Reply>,
  take skipped: List<Size>,
  skip_chance: F64,
) -> (List<model.App>, List<Size>) {
  form = questionnaire.parse(world.json())
  truth = rng.choice(world.apps(replies)) else panic("honest replies fit some app")
  while next(form, fixtures.from_replies(replies), skipped) is some(question) {
    apps = world.apps(replies)
    expect apps.all(app => app[question] >= 0)
    expect apps.any(app => app[question] != truth[question])
    expect world.is_worth_asking(question, apps, skipped)
    if rng.chance(skip_chance) {
      skipped.push(question)
    } else {
      replies.push((question, truth[question]))
    }
  }

  left = world.apps(replies)
  expect left.has(truth)
  (left, skipped)
}

test "an honest interview only gets questions that apply and matter, until the outcome is sure" (
  seed: u64,
  is_large: Bool,
) {
  var rng = random.new(seed)
  world = model.world(edit rng, is_large)
  replies = world.honest_replies(edit rng)
  (left, _) = hold_interview(edit rng, world, replies, skipped: [], skip_chance: 0.0)
  expect left.all(app => world.outcome(app) == world.outcome(left[0]))
}

test "an interview with skips only gets questions that matter, until the rest are put off" (
  seed: u64,
  is_large: Bool,
) {
  var rng = random.new(seed)
  world = model.world(edit rng, is_large)
  replies = if rng.chance(0.5) { [] } else { world.honest_replies(edit rng) }

  // A caller may skip any question, even one that's answered or doesn't apply.
  var skipped = List<Size>()
  for _ in 0..rng.below(3) { skipped.push(rng.below(world.topics.size)) }

  (left, all_skipped) = hold_interview(edit rng, world, replies, skipped, skip_chance: 0.5)
  expect world.may_end(left, all_skipped)
}

// Few questionnaires tie two useful questions together, so this tries many in each run.
test "whichever one question isn't skipped, it's asked if it's informative" (seed: u64) {
  var rng = random.new(seed)
  for _ in 0..10 {
    world = model.world(edit rng)
    form = questionnaire.parse(world.json())
    apps = world.apps([])
    questions = List.filled_by(world.topics.size, question => Size(question))
    for left in questions {
      skipped = questions.filter(question => question != left)
      match next(form, [], skipped) {
        some(question) => expect world.is_worth_asking(question, apps, skipped)
        none => expect world.may_end(apps, skipped)
      }
    }
  }
}
