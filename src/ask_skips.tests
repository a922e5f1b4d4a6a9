// Tests of skipping questions in the ask command.
import server/scenarios { CommandResult }
import ./ask_model { how_to_correct, how_to_skip }
import ./main { run_ask, with_tool }

const either_json = `
  {"questions": [
    {"id": "violence", "text": "Does the app show violence?"},
    {"id": "gambling", "text": "Can people gamble?"}
  ], "regions": [{"name": "North", "bands": ["3", "18"], "rows": [
    {"when": {"violence": ["yes"]}, "band": "18"},
    {"when": {"gambling": ["yes"]}, "band": "18"}
  ]}]}
  `

const about_violence = "[North: 3 to 18]\nDoes the app show violence? (violence = no / yes)"

const about_gambling = "[North: 3 to 18]\nCan people gamble? (gambling = no / yes)"

test "a skipped question is listed, even if it no longer matters" with scenarios {
  with_tool(() => {
    expect run_ask(either_json, "skip\nyes\n") == CommandResult {
      stdout: """
        {how_to_correct}
        {how_to_skip}
        {about_violence}
        {about_gambling}

        # Your answers
        gambling = yes
        # Skipped: violence

        North: 18 (final)
          Kept out of 3 by:
            gambling = yes

        """,
    }
  })
}

test "a skipped question can still be answered" with scenarios {
  with_tool(() => {
    expect run_ask(either_json, "skip\nviolence = no\nno\n") == CommandResult {
      stdout: """
        {how_to_correct}
        {how_to_skip}
        {about_violence}
        {about_gambling}
        {about_gambling}

        # Your answers
        violence = no
        gambling = no

        North: 3 (final)

        """,
    }
  })
}

test "a skip can be taken back" with scenarios {
  with_tool(() => {
    expect run_ask(either_json, "skip\nviolence =\nyes\n") == CommandResult {
      stdout: """
        {how_to_correct}
        {how_to_skip}
        {about_violence}
        {about_gambling}
        {about_violence}

        # Your answers
        violence = yes

        North: 18 (final)
          Kept out of 3 by:
            violence = yes

        """,
    }
  })
}

test "skips are listed in order, and the report names the waiting question" with scenarios {
  with_tool(() => {
    form_json = `
      {"questions": [
        {"id": "chat", "text": "Does it have open chat?"},
        {"id": "language", "text": "Is there bad language?"},
        {"id": "violence", "text": "Does the app show violence?"},
        {"id": "gambling", "text": "Can people gamble?"}
      ], "regions": [{"name": "North", "bands": ["3", "7", "12", "16", "18"], "rows": [
        {"when": {"chat": ["yes"]}, "band": "7"},
        {"when": {"language": ["yes"]}, "band": "12"},
        {"when": {"violence": ["yes"]}, "band": "16"},
        {"when": {"gambling": ["yes"]}, "band": "18"}
      ]}]}
      `
    expect run_ask(form_json, "skip\nno\nskip\n") == CommandResult {
      exit_code: 3,
      stdout: """
        {how_to_correct}
        {how_to_skip}
        {about_gambling}
        {about_violence}
        [North: 3 to 18]
        Is there bad language? (language = no / yes)
        [North: 3 to 18]
        Does it have open chat? (chat = no / yes)

        # Your answers
        violence = no
        # Skipped: language
        # Skipped: gambling

        North: 3 to 18 (not final)
        Next question: Does it have open chat? (chat = no / yes)

        """,
    }
  })
}

test "a skipped follow-up is listed, even if it no longer applies" with scenarios {
  with_tool(() => {
    form_json = `
      {"questions": [
        {"id": "violence", "text": "Does the app show violence?"},
        {"id": "intensity", "text": "How intense is it?", "options": ["mild", "strong"], "asked_if": {"violence": ["yes"]}},
        {"id": "gambling", "text": "Can people gamble?"}
      ], "regions": [{"name": "North", "bands": ["3", "12", "18"], "rows": [
        {"when": {"intensity": ["strong"]}, "band": "18"},
        {"when": {"gambling": ["yes"]}, "band": "12"}
      ]}]}
      `
    expect run_ask(form_json, "yes\nskip\nviolence = no\nno\n") == CommandResult {
      stdout: """
        {how_to_correct}
        {how_to_skip}
        {about_violence}
        [North: 3 to 18]
        How intense is it? (intensity = mild / strong)
        {about_gambling}
        [North: 3 to 12]
        Can people gamble? (gambling = no / yes)

        # Your answers
        violence = no
        gambling = no
        # Skipped: intensity

        North: 3 (final)

        """,
    }
  })
}

test "skip is an answer if it's an option of the question asked" with scenarios {
  with_tool(() => {
    form_json = `
      {"questions": [
        {"id": "ads", "text": "What can people do about an advert?", "options": ["skip", "wait"]}
      ], "regions": [{"name": "North", "bands": ["3", "7"], "rows": [
        {"when": {"ads": ["wait"]}, "band": "7"}
      ]}]}
      `
    expect run_ask(form_json, "skip\n") == CommandResult {
      stdout: """
        {how_to_correct}
        {how_to_skip}
        [North: 3 to 7]
        What can people do about an advert? (ads = skip / wait)

        # Your answers
        ads = skip

        North: 3 (final)

        """,
    }
  })
}

test "skip is refused while answers contradict, and a saved skip is a comment" with scenarios {
  with_tool(() => {
    start = "gambling = yes\ngambling = no\n# Skipped: violence\n"
    typed = "skip\ngambling = no\nno\n"
    expect run_ask(either_json, typed, start) == CommandResult {
      stderr: "expected QUESTION = OPTION\n",
      stdout: """
        No rating, because these answers contradict each other:
          gambling = no and gambling = yes
            A question can only have one answer.
        {how_to_correct}
        No rating, because these answers contradict each other:
          gambling = no and gambling = yes
            A question can only have one answer.
        {how_to_correct}
        {how_to_skip}
        {about_violence}

        # Your answers
        violence = no
        gambling = no

        North: 3 (final)

        """,
    }
  })
}

test "the interview ends with no next question once only skipped ones are left" with scenarios {
  with_tool(() => {
    expect run_ask(either_json, " skip \nno\nviolence = no\n") == CommandResult {
      exit_code: 3,
      stdout: """
        {how_to_correct}
        {how_to_skip}
        {about_violence}
        {about_gambling}

        # Your answers
        gambling = no
        # Skipped: violence

        North: 3 to 18 (not final)

        """,
    }
  })
}

test "a question that's tied to a skipped one is asked if it can narrow the outcome"
    with scenarios {
  with_tool(() => {
    form_json = `
      {"questions": [
        {"id": "spending", "text": "How much can people spend?", "options": ["none", "capped", "unlimited"]},
        {"id": "purchases", "text": "Are there in-app purchases?"}
      ], "contradictions": [
        {"when": {"spending": ["none"], "purchases": ["yes"]}, "why": "Purchases are spending."},
        {"when": {"spending": ["capped", "unlimited"], "purchases": ["no"]}, "why": "Spending takes purchases."}
      ], "regions": [{"name": "North", "bands": ["3", "12", "18"], "rows": [
        {"when": {"spending": ["unlimited"]}, "band": "18"},
        {"when": {"purchases": ["yes"]}, "notice": "In-app purchases"}
      ]}]}
      `
    prompts = """
      {how_to_correct}
      {how_to_skip}
      [North: 3 to 18]
      How much can people spend? (spending = none / capped / unlimited)
      [North: 3 to 18]
      Are there in-app purchases? (purchases = no / yes)
      """
    expect run_ask(form_json, "skip\nno\n") == CommandResult {
      stdout: """
        {prompts}

        # Your answers
        purchases = no
        # Skipped: spending

        North: 3 (final)

        """,
    }

    expect run_ask(form_json, "skip\nyes\n") == CommandResult {
      exit_code: 3,
      stdout: """
        {prompts}

        # Your answers
        purchases = yes
        # Skipped: spending

        North: 3 to 18 (not final)
          Notices: In-app purchases

        """,
    }
  })
}

test "one contradiction is enough to make such a question worth asking" with scenarios {
  with_tool(() => {
    form_json = `
      {"questions": [
        {"id": "violence", "text": "Does the app show violence?"},
        {"id": "gore", "text": "Does it show gore?"}
      ], "contradictions": [
        {"when": {"violence": ["no"], "gore": ["yes"]}, "why": "Gore is violence."}
      ], "regions": [{"name": "North", "bands": ["3", "18"], "rows": [
        {"when": {"violence": ["yes"]}, "band": "18"},
        {"when": {"gore": ["yes"]}, "band": "18"}
      ]}]}
      `
    expect run_ask(form_json, "skip\nyes\n") == CommandResult {
      stdout: """
        {how_to_correct}
        {how_to_skip}
        {about_violence}
        [North: 3 to 18]
        Does it show gore? (gore = no / yes)

        # Your answers
        gore = yes
        # Skipped: violence

        North: 18 (final)
          Kept out of 3 by:
            gore = yes

        """,
    }
  })
}
