import random
import ./fixtures { said }
import ./model

test "each contradiction is named with its cause, and the innocent answers aren't" {
  form = fixtures.sample()
  given = said(
    form,
    "violence=no violence_intensity=mild fear=no fear=very online=no chat=open nudity=no",
  )
  expect among(form, given) == [
    Contradiction {
      answers: said(form, "violence=no violence_intensity=mild"),
      cause: :follow_up_does_not_apply,
    },
    Contradiction { answers: said(form, "fear=no fear=very"), cause: :answered_twice },
    Contradiction {
      answers: said(form, "online=no chat=open"),
      cause: :banned(["Chat needs an internet connection."]),
    },
  ]
}

test "answers can clash through questions that are still unanswered" {
  form = fixtures.sample()
  expect among(form, said(form, "violence=no blood=no")).map(found => found.cause)
    == [:follow_up_does_not_apply]
  expect among(form, said(form, "online=no chat_moderated=yes")) == [
    Contradiction {
      answers: said(form, "online=no chat_moderated=yes"),
      cause: :banned(["Chat needs an internet connection."]),
    },
  ]
}

test "contradictions agree with the model" (seed: u64, is_large: Bool) {
  var rng = random.new(seed)
  world = model.world(edit rng, is_large)
  replies = world.careless_replies(edit rng)
  found = among(questionnaire.parse(world.json()), answers.in_order(fixtures.from_replies(replies)))
  expect found.is_empty() == not world.apps(replies).is_empty()

  var named = List<model.Reply>()
  for contradiction in found {
    group = fixtures.to_replies(contradiction.answers)
    named.extend(group)
    whys: List<Text> = if contradiction.cause is :banned(quoted) { quoted } else { [] }
    expect whys.is_empty() == (contradiction.cause is not :banned(_))
    world.check_contradiction(group, whys, replies)
  }

  expect not world.apps(world.withdrawing(named, replies)).is_empty()
}
