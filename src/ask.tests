// Tests of the ask command. The examples of skipping are in ask_skips.tests.
import random
import server/scenarios { CommandResult }
import ./ask_model { Typed, how_to_correct, how_to_skip }
import ./fixtures { brawler, brawler_rating, sample_json, spending_json }
import ./main { run_ask, run_rate, with_tool }
import ./model
import ./reader
import ./writer

test "ask holds a whole interview, and asks again after a typo" with scenarios {
  with_tool(() => {
    typed = "no yes strong no realistic no none open no no no"
    finished = run_ask(sample_json, "maybe\n" + typed.replace(" ", "\n"))
    expect finished.exit_code == 0
    expect finished.stderr == "gambling takes no / simulated / real_money, and not \"maybe\"\n"
    expect finished.stdout.starts_with("""
      Type QUESTION = OPTION to correct an answer, or QUESTION = to withdraw it.
      Type skip to put a question off.
      [Northland: 3 to 18, Westmark: Everyone to Adults, Southport: G to R18]
      Can people gamble in the app? (gambling = no / simulated / real_money)
      """)
    expect finished.stdout.ends_with(brawler_rating)
  })
}

test "ask takes a detour through a parent that changes nothing by itself" with scenarios {
  with_tool(() => {
    form_json = `
      {"questions": [
        {"id": "device", "text": "What does it run on?", "options": ["phone", "desktop", "console"]},
        {"id": "text_chat", "text": "Can people chat by text?", "asked_if": {"device": ["phone", "desktop"]}},
        {"id": "voice_chat", "text": "Can people chat by voice?", "asked_if": {"device": ["desktop", "console"]}},
        {"id": "party_chat", "text": "Can people chat in a party?", "asked_if": {"device": ["console", "phone"]}}
      ], "contradictions": [
        {"when": {"text_chat": ["yes"], "voice_chat": ["no"]}, "why": "An app has every kind of chat, or none."},
        {"when": {"text_chat": ["yes"], "party_chat": ["no"]}, "why": "An app has every kind of chat, or none."},
        {"when": {"voice_chat": ["yes"], "text_chat": ["no"]}, "why": "An app has every kind of chat, or none."},
        {"when": {"voice_chat": ["yes"], "party_chat": ["no"]}, "why": "An app has every kind of chat, or none."},
        {"when": {"party_chat": ["yes"], "text_chat": ["no"]}, "why": "An app has every kind of chat, or none."},
        {"when": {"party_chat": ["yes"], "voice_chat": ["no"]}, "why": "An app has every kind of chat, or none."}
      ], "regions": [{"name": "North", "bands": ["3", "12"], "rows": [
        {"when": {"text_chat": ["yes"]}, "band": "12"},
        {"when": {"voice_chat": ["yes"]}, "band": "12"}
      ]}]}
      `
    expect run_ask(form_json, "phone\nno\n") == CommandResult {
      stdout: """
        {how_to_correct}
        {how_to_skip}
        [North: 3 to 12]
        What does it run on? (device = phone / desktop / console)
        [North: 3 to 12]
        Can people chat by text? (text_chat = no / yes)

        # Your answers
        device = phone
        text_chat = no

        North: 3 (final)

        """,
    }
  })
}

test "a contradiction blocks ask until an answer is corrected" with scenarios {
  with_tool(() => {
    start = "{brawler}online = no"
    expect run_ask(sample_json, "fear = no\n", start).exit_code == 1

    corrected = run_ask(sample_json, "online = yes\n", start)
    expect corrected.exit_code == 0 and corrected.stdout.ends_with(brawler_rating)
    expect corrected.stdout.starts_with("No rating, because these answers contradict each other:")
  })
}

test "ask asks about a parent once the answer that decided it is corrected" with scenarios {
  with_tool(() => {
    start = "gambling = yes\nloot_boxes = no\n"
    typed = "gambling = no\nno\nloot_boxes =\n"
    expect run_ask(spending_json, typed, start) == CommandResult {
      stdout: """
        {how_to_correct}
        {how_to_skip}
        [North: 18]
        How high are the stakes? (stakes = low / high)
        [North: 3 to 12]
        Can people spend real money? (purchases = no / yes)
        No rating, because these answers contradict each other:
          purchases = no and loot_boxes = no
            A follow-up is answered, though it doesn't apply.
        {how_to_correct}

        # Your answers
        gambling = no
        purchases = no

        North: 3 (final)

        """,
    }
  })
}

test "ask reads no line if the ratings are already final" with scenarios {
  with_tool(() => {
    expect run_ask(fixtures.chat_json, "chat = no\n", start: "chat = yes\n") == CommandResult {
      stdout: """

        # Your answers
        chat = yes

        North: 12 (final)
          Kept out of 3 by:
            chat = yes

        """,
    }
  })
}

test "ask prints the answers so far if the input ends early" with scenarios {
  with_tool(() => {
    stopped = run_ask(sample_json, "no\nfear = very\n")
    expect stopped.exit_code == 3
    expect stopped.stdout.contains(
      "\n# Your answers\nfear = very\ngambling = no\n\nNorthland: 12 to 18"
    )
  })
}

test "the answers that ask prints can be saved, and carried on from" with scenarios {
  with_tool(() => {
    stopped = run_ask(sample_json, "no\nfear = very\nchat = open\nfear =\n").stdout
    (_, some(ending)) = stopped.cut_text("# Your answers\n") else panic("no answers were printed")
    (saved, some(verdict)) = ending.cut_text("\n\n") else panic("no report was printed")
    expect saved == "gambling = no\nchat = open"
    expect run_rate(sample_json, "# Your answers\n{saved}\n")
      == CommandResult { exit_code: 3, stdout: verdict }
  })
}

test "with nothing skipped, ask has the questions and the report that rate gives" (seed: u64)
    with scenarios {
  with_tool(() => {
    var rng = random.new(seed)
    world = model.world(edit rng)
    replies = world.honest_replies(edit rng)
    for count in 0..=replies.size {
      typed = replies[..count].map(reply => "{reader.written(world, reply)}\n").join("")
      rated = run_rate(world.json(), typed)
      expect run_ask(world.json(), typed).stdout.ends_with("\n\n{rated.stdout}")
      if rated.exit_code == 0 { break }
    }
  })
}

test "ask agrees with the model through answers, corrections, withdrawals, skips and slips" (
  seed: u64,
  has_skips: Bool,
) with scenarios {
  with_tool(() => {
    var rng = random.new(seed)
    for _ in 0..5 {
      world = model.world(edit rng)
      start = if rng.chance(0.4) { [] } else { world.any_replies(edit rng) }
      saved = writer.answers_file(edit rng, world, start)
      var input = List<Typed>()
      for _ in 0..rng.below(16) {
        while has_skips and rng.chance(0.4) { input.push(Typed { line: "skip", intent: :skip }) }
        input.push(ask_model.type_something(edit rng, world))
      }

      text = input.map(typed => "{typed.line}\n").join("")
      ask_model.check_session(run_ask(world.json(), text, saved), input, world, start)
    }
  })
}
