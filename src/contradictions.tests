import random
import ./fixtures { said }
import ./model

test "each contradiction is named with its cause, and the innocent answers aren't" {
  form = fixtures.sample()
  given = said(
    form,
    "violence=no violence_intensity=mild fear=no fear=very online=no chat=open nudity=no",
  )
  expect among(form, given) == [
    Contradiction {
      answers: said(form, "violence=no violence_intensity=mild"),
      cause: :follow_up_does_not_apply,
    },
    Contradiction { answers: said(form, "fear=no fear=very"), cause: :answered_twice },
    Contradiction {
      answers: said(form, "online=no chat=open"),
      cause: :banned(["Chat needs an internet connection."]),
    },
  ]
}

test "answers can contradict each other through questions that are still unanswered" {
  form = fixtures.sample()
  expect among(form, said(form, "violence=no blood=no")).map(found => found.cause)
    == [:follow_up_does_not_apply]
  expect among(form, said(form, "online=no chat_moderated=yes")) == [
    Contradiction {
      answers: said(form, "online=no chat_moderated=yes"),
      cause: :banned(["Chat needs an internet connection."]),
    },
  ]
}

fn groups_in(form: Questionnaire, words: Str) -> List<List<Answer>> {
  among(form, said(form, words)).map(found => found.answers)
}

test "a contradiction is named though it shares a question with another" {
  form = fixtures.sample()
  expect groups_in(form, "violence=no violence_intensity=strong blood=yes")
    == [said(form, "violence=no violence_intensity=strong"), said(form, "violence=no blood=yes")]
  expect groups_in(form, "violence=no violence_intensity=mild blood=yes")
    .has(said(form, "violence_intensity=mild blood=yes"))
  expect groups_in(form, "online=no online=yes chat=open")
    == [said(form, "online=no online=yes"), said(form, "online=no chat=open")]
  expect groups_in(form, "fear=no fear=slightly fear=very") == [
    said(form, "fear=no fear=slightly"),
    said(form, "fear=no fear=very"),
    said(form, "fear=slightly fear=very"),
  ]
}

test "one of the editors' contradictions is named though its answers are in another too" {
  form = questionnaire.parse(
    fixtures.sample_json.replace(`{"online": ["no"],`, `{"online": ["no"], "fear": ["no"],`)
  )
  expect groups_in(form, "fear=no fear=very online=no chat=open")
    == [said(form, "fear=no fear=very"), said(form, "fear=no online=no chat=open")]
}

test "the answers to a ban that isn't broken can give a contradiction that overlaps another" {
  form = questionnaire.parse(`
    {"questions": [
      {"id": "children", "text": "Is the app for children?"},
      {"id": "ads", "text": "Does it show ads?"},
      {"id": "targeted", "text": "Is anything targeted?"},
      {"id": "tracking", "text": "Does it track people?"}
    ], "contradictions": [
      {"when": {"children": ["yes"], "ads": ["yes"], "tracking": ["yes"]}, "why": "Ads for children can't track them."},
      {"when": {"ads": ["yes"], "targeted": ["yes"], "tracking": ["no"]}, "why": "Targeted ads need tracking."},
      {"when": {"children": ["no"], "ads": ["yes"], "targeted": ["no"]}, "why": "Ads for adults are always targeted."}
    ], "regions": [{"name": "North", "bands": ["3", "12"], "rows": [
      {"when": {"tracking": ["yes"]}, "band": "12"}
    ]}]}
    `)
  expect among(form, said(form, "children=yes ads=yes targeted=yes tracking=yes")) == [
    Contradiction {
      answers: said(form, "children=yes ads=yes targeted=yes"),
      cause: :banned(["Ads for children can't track them.", "Targeted ads need tracking."]),
    },
    Contradiction {
      answers: said(form, "children=yes ads=yes tracking=yes"),
      cause: :banned(["Ads for children can't track them."]),
    },
  ]
}

test "contradictions agree with the model" (seed: u64, is_large: Bool) {
  var rng = random.new(seed)
  world = model.world(edit rng, is_large)
  replies = world.careless_replies(edit rng)
  found = among(questionnaire.parse(world.json()), answers.in_order(fixtures.from_replies(replies)))
  expect found.is_empty() == not world.apps(replies).is_empty()

  var named = List<List<model.Reply>>()
  for contradiction in found {
    group = fixtures.to_replies(contradiction.answers)
    named.push(group)
    whys: List<Text> = if contradiction.cause is :banned(quoted) { quoted } else { [] }
    expect whys.is_empty() == (contradiction.cause is not :banned(_))
    world.check_contradiction(group, whys, replies)
  }

  world.check_all_are_named(named, replies)
}
