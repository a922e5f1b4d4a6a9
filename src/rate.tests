// Tests of the rate command: its reports, answers that are set aside, texts and bad input.
import random
import server/scenarios { CommandResult }
import ./fixtures {
  brawler, brawler_rating, north_with_a_slip, sample_json, spending_json, with_regions,
}
import ./json_text
import ./main { refused, run_rate, with_tool }
import ./model
import ./reader
import ./writer

test "rate gives ratings, notices and reasons once nothing could change them" with scenarios {
  with_tool(() => {
    expect run_rate(sample_json, brawler) == CommandResult { stdout: brawler_rating }
  })
}

test "rate gives ranges and the next question until then" with scenarios {
  with_tool(() => {
    partial =
      "violence = no\nnudity = no\nfear = no\ngambling = simulated\nchat = no\nloot_boxes = no"
    expect run_rate(sample_json, "{partial}\npurchases = yes") == CommandResult {
      exit_code: 3,
      stdout: """
        Northland: 18 (not final)
          Notices: Gambling, In-app purchases
          Possible notices: Bad language
        Westmark: Teen to Mature (not final)
          Notices: Simulated gambling
          Possible notices: Shares location, Strong language
        Southport: R18 (final)
          Notices: Gambling
        Next question: What is the strongest language in the app? (language = none / mild / strong)

        """,
    }
  })
}

test "rate names contradictory answers together, and gives no rating" with scenarios {
  with_tool(() => {
    expect run_rate(
      sample_json,
      "chat = open\nfear = no\nblood = yes\nonline = no\nviolence = no\nfear = very",
    )
      == CommandResult {
        exit_code: 1,
        stdout: """
          No rating, because these answers contradict each other:
            violence = no and blood = yes
              A follow-up is answered, though it doesn't apply.
            fear = no and fear = very
              A question can only have one answer.
            online = no and chat = open
              Chat needs an internet connection.

          """,
      }
  })
}

test "a row gets a reason even if a contradiction decides part of it" with scenarios {
  with_tool(() => {
    form_json = `
      {"questions": [
        {"id": "children", "text": "Is the app for children?"},
        {"id": "ads", "text": "Does it show ads?"},
        {"id": "chat", "text": "Does it have chat?"},
        {"id": "online", "text": "Does it connect to the internet?"}
      ], "contradictions": [
        {"when": {"online": ["no"], "chat": ["yes"]}, "why": "Chat needs an internet connection."}
      ], "regions": [{"name": "North", "bands": ["3", "12"], "rows": [
        {"when": {"children": ["yes"], "ads": ["yes"]}, "band": "12"},
        {"when": {"children": ["yes"], "online": ["yes"]}, "band": "12"},
        {"when": {"chat": ["yes"]}, "notice": "Chat"}
      ]}]}
      `
    expect run_rate(form_json, "children = yes\nads = yes\nchat = yes\n") == CommandResult {
      stdout: """
        North: 12 (final)
          Notices: Chat
          Kept out of 3 by:
            children = yes and ads = yes
            children = yes and chat = yes

        """,
    }
  })
}

test "a band that no app can get is blamed on the table" with scenarios {
  with_tool(() => {
    region = `{"name": "Strict", "bands": ["3", "7"], "rows": [{"when": {}, "band": "7"}]}`
    form_json = json_text.form([json_text.yes_or_no("a")], [], [region])
    expect run_rate(form_json, "a = no").stdout
      == "Strict: 7 (final)\n  Kept out of 3 by:\n    the region's table, whatever the answers\n"
  })
}

test "an answer to a follow-up doesn't earn its parent's notice" with scenarios {
  with_tool(() => {
    rated = run_rate(sample_json, """
      violence = no
      language = none
      nudity = no
      fear = no
      gambling = no
      online = no
      chat = no
      loot_boxes = no
      """)
    expect rated == CommandResult {
      exit_code: 3,
      stdout: """
        Set aside, as it may not apply: loot_boxes = no
        Northland: 3 (not final)
          Possible notices: In-app purchases
        Westmark: Everyone (final)
        Southport: G to M (not final)
          Possible notices: Paid random items
        Next question: Can people spend real money in the app? (purchases = no / yes)

        """,
    }
  })
}

test "a follow-up's answer counts only while a contradiction decides its parent" with scenarios {
  with_tool(() => {
    expect run_rate(spending_json, "gambling = no\nloot_boxes = no\n") == CommandResult {
      exit_code: 3,
      stdout: """
        Set aside, as it may not apply: loot_boxes = no
        North: 3 to 12 (not final)
          Possible notices: In-app purchases
        Next question: Can people spend real money? (purchases = no / yes)

        """,
    }

    expect run_rate(spending_json, "loot_boxes = no\nstakes = low\ngambling = yes\n")
      == CommandResult {
        stdout: """
          North: 18 (final)
            Notices: In-app purchases
            Kept out of 3 by:
              gambling = yes
            Kept out of 12 by:
              gambling = yes

          """,
      }
  })
}

test "answers that are set aside are listed in order, and can still contradict" with scenarios {
  with_tool(() => {
    form_json = with_regions(`
      {"name": "North", "bands": ["3", "7", "16"], "rows": [
        {"when": {"violence": ["yes"]}, "band": "7"},
        {"when": {"blood": ["yes"]}, "band": "16"}
      ]}
      `)
    expect run_rate(form_json, "blood = yes\nintensity = strong\nblood = yes\n") == CommandResult {
      exit_code: 3,
      stdout: """
        Set aside, as it may not apply: intensity = strong
        Set aside, as it may not apply: blood = yes
        North: 3 to 16 (not final)
        Next question: Is there violence? (violence = no / yes)

        """,
    }

    expect run_rate(form_json, "blood = no\nintensity = mild\n") == CommandResult {
      exit_code: 1,
      stdout: """
        No rating, because these answers contradict each other:
          intensity = mild and blood = no
            A follow-up is answered, though it doesn't apply.

        """,
    }
  })
}

test "a rating can be final with an answer set aside, which is never a reason" with scenarios {
  with_tool(() => {
    form_json = with_regions(north_with_a_slip)
    expect run_rate(form_json, "blood = yes\nchat = open\n") == CommandResult {
      stdout: """
        Set aside, as it may not apply: blood = yes
        North: 16 (final)
          Kept out of 3 by:
            chat = open

        """,
    }
  })
}

// A questionnaire that gives each of the notices for `content = yes`.
fn with_notices(notices: [Text]) -> Text {
  rows = notices.map(notice => json_text.row(`{"content": ["yes"]}`, notice: notice))
  region = json_text.region("North", ["3"], rows)
  json_text.form([json_text.yes_or_no("content")], [], [region])
}

test "notices are in the order of their characters' codes" with scenarios {
  with_tool(() => {
    form_json = with_notices(["Violence", "Échanges en ligne", "eSports betting", "Fear"])
    expect run_rate(form_json, "content = yes\n") == CommandResult {
      stdout: "North: 3 (final)\n  Notices: Fear, Violence, eSports betting, Échanges en ligne\n",
    }
  })
}

test "words and emoji keep the invisible characters that they need" with scenarios {
  with_tool(() => {
    notices: List<Text> = [
      "Romance ❤\u{fe0f}",
      "خرید درون\u{200c}برنامه\u{200c}ای",
      "ഓണ്\u{200d}ലൈന്\u{200d}",
      "ความ\u{200b}รุนแรง",
    ]
    expect run_rate(with_notices(notices), "content = yes\n")
      == CommandResult { stdout: "North: 3 (final)\n  Notices: {notices.join(", ")}\n" }
  })
}

test "an invisible character can't turn one notice into two" with scenarios {
  with_tool(() => {
    rated = run_rate(with_notices(["Violence", "Violence\u{200b}"]), "content = yes\n")
    expect rated.exit_code == 2 and rated.stdout == ""
    expect rated.stderr.contains(`region "North", row 2`) and rated.stderr.contains("U+200B")
  })
}

test "a right-to-left mark inside a text is refused" with scenarios {
  with_tool(() => {
    rated = run_rate(with_notices(["אלימות\u{200f} קשה"]), "content = yes\n")
    expect rated.exit_code == 2 and rated.stderr.contains("has to be one line of text")
  })
}

test "a null band is refused, and isn't taken for the youngest" with scenarios {
  with_tool(() => {
    form_json = `
      {"questions": [{"id": "gambling", "text": "Can people gamble?"}],
       "regions": [{"name": "North", "bands": ["3", "18"], "rows": [
        {"when": {"gambling": ["yes"]}, "band": null, "notice": "Gambling"}
      ]}]}
      `
    expect run_rate(form_json, "gambling = yes\n")
      == refused(`form.json: "regions[0].rows[0].band": is null`)
  })
}

test "rate refuses a line that isn't an answer" with scenarios {
  with_tool(() => {
    expect run_rate(sample_json, "\ndread = no")
      == refused(`answers.txt: line 2: there's no question "dread"`)
  })
}

test "a bare CR doesn't end a comment" with scenarios {
  with_tool(() => {
    expect run_rate(fixtures.chat_json, "# My app\rchat = yes\r") == CommandResult {
      exit_code: 3,
      stdout: """
        North: 3 to 12 (not final)
        Next question: Does it have open chat? (chat = no / yes)

        """,
    }
  })
}

test "rate's report and exit code agree with the model" (seed: u64) with scenarios {
  with_tool(() => {
    var rng = random.new(seed)
    for _ in 0..5 {
      world = model.world(edit rng)
      replies = world.any_replies(edit rng)
      rated = run_rate(world.json(), writer.answers_file(edit rng, world, replies))
      expect rated.exit_code == reader.exit_code(world, replies) and rated.stderr == ""
      reader.check_report(world, replies, rated.stdout.lines())
    }
  })
}
