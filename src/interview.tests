import random
import ./fixtures { said }
import ./model

const harmless = "language=none nudity=no fear=no gambling=no online=no purchases=no"

test "a harmless app gets the youngest bands, with nothing to explain" {
  form = fixtures.sample()
  youngest = Rating { band: 0, notices: [], barriers: [] }
  expect assess(form, said(form, "{harmless} violence=no"))
    == :final([youngest, youngest, youngest], [])
}

test "a rating isn't final while a notice is undecided, though every band is" {
  form = fixtures.sample()
  details = "violence_intensity=graphic violence_frequency=often violence_context=cartoon"
  words = "{harmless} violence=yes {details}"
  :open(outlooks, next, _) = assess(form, said(form, words)) else panic("it should be open")
  expect outlooks.all(prospect => prospect.lowest == prospect.highest)
  expect outlooks[1].undecided_notices == ["Blood"] and form.questions[next].id == "blood"
}

test "each younger band has the answers that keep the app out of it" {
  form = fixtures.sample()
  words =
    "violence=yes violence_intensity=strong violence_context=realistic violence_frequency=often"
  rest = "blood=no language=mild nudity=no fear=no gambling=no online=no purchases=no"
  :final(ratings, _) = assess(form, said(form, "{words} {rest}")) else panic("it should be final")
  expect ratings[0].band == 3 and ratings[0].notices == ["Bad language", "Violence"]
  expect ratings[0].barriers.map(barrier => barrier.reasons) == [
    [said(form, "violence=yes"), said(form, "language=mild")],
    [
      said(form, "violence_intensity=strong"),
      said(form, "violence_frequency=often violence_context=realistic"),  // even if it were mild
      said(form, "language=mild"),
    ],
    [said(form, "violence_intensity=strong violence_context=realistic")],
  ]
}

test "a follow-up that has its own row is a reason, though its parent's answer is one too" {
  form = questionnaire.parse(`
    {"questions": [
      {"id": "violence", "text": "?"},
      {"id": "intensity", "text": "?", "options": ["mild", "graphic"], "asked_if": {"violence": ["yes"]}},
      {"id": "to_children", "text": "?", "asked_if": {"intensity": ["mild", "graphic"]}}
    ], "regions": [{"name": "North", "bands": ["3", "12", "18"], "rows": [
      {"when": {"violence": ["yes"]}, "band": "12"},
      {"when": {"intensity": ["graphic"]}, "band": "18"},
      {"when": {"to_children": ["yes"]}, "band": "18"}
    ]}]}
    `)
  :final(ratings, _) = assess(form, said(form, "violence=yes intensity=graphic to_children=yes"))
    else panic("it should be final")
  expect ratings[0].barriers.map(barrier => barrier.reasons) == [
    [said(form, "violence=yes")],  // Neither follow-up can be given without this.
    [said(form, "intensity=graphic"), said(form, "to_children=yes")],
  ]
}

test "the answers to a row that doesn't hold can give a reason that overlaps another" {
  form = questionnaire.parse(`
    {"questions": [
      {"id": "children", "text": "Is the app for children?"},
      {"id": "ads", "text": "Does it show ads?"},
      {"id": "online", "text": "Does it connect to the internet?"},
      {"id": "chat", "text": "Does it have chat?"}
    ], "contradictions": [
      {"when": {"online": ["no"], "chat": ["yes"]}, "why": "Chat needs an internet connection."}
    ], "regions": [{"name": "North", "bands": ["3", "12"], "rows": [
      {"when": {"children": ["yes"], "online": ["yes"]}, "band": "12"},
      {"when": {"children": ["yes"], "ads": ["yes"], "chat": ["yes"]}, "band": "12"}
    ]}]}
    `)
  both: List<List<Answer>> = [
    said(form, "children=yes online=yes"),
    said(form, "children=yes chat=yes"),
  ]
  expect assess(form, said(form, "children=yes ads=no online=yes chat=yes"))
    == :final([Rating { band: 1, notices: [], barriers: [Barrier { reasons: both }] }], [])
}

test "the order of the answers, and repeating one, change nothing" (seed: u64, is_honest: Bool) {
  var rng = random.new(seed)
  world = model.world(edit rng)
  form = questionnaire.parse(world.json())
  replies = if is_honest {
    world.honest_replies(edit rng)
  } else {
    world.careless_replies(edit rng)
  }

  var shuffled = replies + replies.first_items(rng.below(3))
  rng.shuffle(edit shuffled)
  expect assess(form, fixtures.from_replies(shuffled))
    == assess(form, fixtures.from_replies(replies))
}

fn check_final(form: Questionnaire, world: model.World, replies: [model.Reply], truth: [Int]) {
  :final(ratings, _) =
    assess(form, fixtures.from_replies(replies)) else panic("honest, but blocked")
  expect ratings.map(rating => (Int(rating.band), rating.notices)) == world.outcome(truth)
  for index, rating in ratings {
    expect rating.barriers.size == rating.band
    for band, barrier in rating.barriers {
      reasons = barrier.reasons.map(reason => fixtures.to_replies(reason))
      world.check_reasons(reasons, band, world.regions[index].rules, world.counted(replies))
    }
  }
}

test "an interview ends with the app's true ratings, and with reasons that hold up" (
  seed: u64,
  is_large: Bool,
) {
  var rng = random.new(seed)
  world = model.world(edit rng, is_large)
  form = questionnaire.parse(world.json())
  var replies = world.honest_replies(edit rng)
  truth = rng.choice(world.apps(replies)) else panic("honest replies fit some app")
  while assess(form, fixtures.from_replies(replies)) is :open(_, question, _) {
    replies.push((question, truth[question]))
  }

  check_final(form, world, replies, truth)
}

test "the reasons hold up when contradictions decide parts of the rows" (seed: u64) {
  var rng = random.new(seed)
  for _ in 0..5 {
    var world = model.world(edit rng, is_large: true)
    truth = rng.choice(world.apps([])) else panic("a world has some app")
    world.tighten_around(edit rng, truth)
    var replies = List<model.Reply>()
    for question, option in truth {
      is_decided = world.apps(replies).all(app => app[question] == option)
      if option >= 0 and (not is_decided or rng.chance(0.3)) { replies.push((question, option)) }
    }

    check_final(questionnaire.parse(world.json()), world, replies, truth)
  }
}

test "answers to follow-ups that don't apply never change an app's ratings or notices" (
  seed: u64,
  is_large: Bool,
) {
  var rng = random.new(seed)
  world = model.world(edit rng, is_large)
  form = questionnaire.parse(world.json())
  truth = rng.choice(world.apps([])) else panic("a world has some app")
  var replies = world.eager_replies(edit rng, truth)
  loop {
    match assess(form, fixtures.from_replies(replies)) {
      :blocked(_) => {
        stray = replies.find_where(reply => truth[reply.0] < 0) else panic("honest, but blocked")
        _ = replies.remove(stray)
      }
      :open(_, question, _) => {
        expect truth[question] >= 0 and not replies.any(reply => reply.0 == question)
        replies.push((question, truth[question]))
      }
      :final(ratings, _) => {
        expect ratings.map(rating => (Int(rating.band), rating.notices)) == world.outcome(truth)
        break
      }
    }
  }
}

test "the assessment is just what it would be without the answers that are set aside" (
  seed: u64,
  is_large: Bool,
) {
  var rng = random.new(seed)
  world = model.world(edit rng, is_large)
  form = questionnaire.parse(world.json())
  replies = world.honest_replies(edit rng)
  set_aside = fixtures.from_replies(world.set_aside(replies))
  found = assess(form, fixtures.from_replies(replies))
  match assess(form, fixtures.from_replies(world.counted(replies))) {
    :open(outlooks, next, []) => expect found == :open(outlooks, next, set_aside)
    :final(ratings, []) => expect found == :final(ratings, set_aside)
    else => panic("the answers that count should all count by themselves")
  }
}

test "the question after skips ignores order, repeats and the answers that are set aside" (
  seed: u64,
  is_large: Bool,
) {
  var rng = random.new(seed)
  world = model.world(edit rng, is_large)
  form = questionnaire.parse(world.json())
  replies = world.honest_replies(edit rng)
  given = fixtures.from_replies(replies)
  counted = fixtures.from_replies(world.counted(replies).reversed())

  var skipped = List<Size>()
  loop {
    next = question_to_ask(form, given, skipped, assess(form, given))
    expect next
      == question_to_ask(form, counted, skipped.reversed() + skipped, assess(form, counted))
    question = next else break
    expect not skipped.has(question) and not replies.any(reply => reply.0 == question)
    skipped.push(question)
  }
}
