// Tests of the reach command.
import random
import server/scenarios { CommandResult, run_command }
import ./main { refused, run_rate, run_reach, with_tool }
import ./model
import ./plan_model
import ./reader
import ./writer

const two_regions_json = `
  {"questions": [
    {"id": "violence", "text": "Does the app show violence?"},
    {"id": "intensity", "text": "How intense is it?", "options": ["mild", "strong", "graphic"], "asked_if": {"violence": ["yes"]}},
    {"id": "context", "text": "In what setting?", "options": ["cartoon", "realistic", "educational"], "asked_if": {"violence": ["yes"]}},
    {"id": "blood", "text": "Is blood shown?", "asked_if": {"intensity": ["strong", "graphic"]}},
    {"id": "language", "text": "What is the strongest language?", "options": ["none", "mild", "strong"]},
    {"id": "gambling", "text": "Can people gamble for real money?"},
    {"id": "purchases", "text": "Can people spend real money?"},
    {"id": "loot_boxes", "text": "Can they pay for random items?", "asked_if": {"purchases": ["yes"]}}
  ], "contradictions": [
    {"when": {"gambling": ["yes"], "purchases": ["no"]}, "why": "Gambling is spending."}
  ], "regions": [{"name": "North", "bands": ["3", "7", "12", "18"], "rows": [
    {"when": {"violence": ["yes"]}, "band": "7"},
    {"when": {"intensity": ["strong"]}, "band": "12"},
    {"when": {"intensity": ["strong"], "context": ["realistic"]}, "band": "18"},
    {"when": {"intensity": ["graphic"]}, "band": "18"},
    {"when": {"language": ["strong"]}, "band": "18"},
    {"when": {"gambling": ["yes"]}, "band": "18"},
    {"when": {"purchases": ["yes"]}, "notice": "Purchases"}
  ]}, {"name": "South", "bands": ["G", "PG", "M"], "rows": [
    {"when": {"intensity": ["graphic"]}, "band": "M"},
    {"when": {"blood": ["yes"]}, "band": "PG", "notice": "Blood"},
    {"when": {"language": ["mild", "strong"]}, "band": "PG"},
    {"when": {"loot_boxes": ["yes"]}, "band": "M"}
  ]}]}
  `

const gory_answers = """
  violence = yes
  intensity = strong
  context = realistic
  blood = yes
  language = strong
  gambling = no
  purchases = no
  """

test "reach changes the fewest answers, each to the nearest option that will do" with scenarios {
  with_tool(() => {
    expect run_reach(two_regions_json, gory_answers, `{"at_most": {"North": "12"}}`)
      == CommandResult {
        stdout: """
          Change context from realistic to cartoon
          Change language from strong to mild
          Then North: 12, South: PG

          """,
      }
  })
}

test "reach works around an answer that has to stay, and withdraws a follow-up" with scenarios {
  with_tool(() => {
    reached =
      run_reach(two_regions_json, gory_answers, `{"at_most": {"North": "12"}, "keep": ["context"]}`)
    expect reached == CommandResult {
      stdout: """
        Change intensity from strong to mild
        Withdraw blood, which won't apply
        Change language from strong to mild
        Then North: 7, South: PG

        """,
    }
  })
}

test "reach says what to avoid in the questions that have no answer" with scenarios {
  with_tool(() => {
    reached = run_reach(
      two_regions_json,
      "violence = yes\nintensity = graphic\nblood = yes\npurchases = no\n",
      `{"at_most": {"North": "12"}, "without": {"South": ["Blood"]}}`,
    )
    expect reached == CommandResult {
      exit_code: 3,
      stdout: """
        Change intensity from graphic to strong
        Change blood from yes to no
        Avoid context = realistic
        Avoid language = strong
        Then North: 12, South: G to PG

        """,
    }
  })
}

test "reach changes a follow-up whose parent a contradiction decided" with scenarios {
  with_tool(() => {
    reached = run_reach(
      two_regions_json,
      "loot_boxes = yes\ngambling = yes\nviolence = no\n",
      `{"at_most": {"South": "G", "North": "7"}}`,
    )
    expect reached == CommandResult {
      exit_code: 3,
      stdout: """
        Change gambling from yes to no
        Change loot_boxes from yes to no
        Avoid language = mild or strong
        Then North: 3, South: G

        """,
    }
  })
}

test "reach lists an answer that's set aside, and leaves it out of the plan" with scenarios {
  with_tool(() => {
    reached = run_reach(
      two_regions_json,
      "violence = no\ngambling = no\nloot_boxes = yes\n",
      `{"without": {"North": ["Purchases"]}}`,
    )
    expect reached == CommandResult {
      exit_code: 3,
      stdout: """
        Set aside, as it may not apply: loot_boxes = yes
        Change nothing
        Avoid purchases = yes
        Then North: 3 to 18, South: G to PG

        """,
    }
  })
}

test "reach names the kept answers that prevent the goals" with scenarios {
  with_tool(() => {
    reached = run_reach(
      two_regions_json,
      gory_answers,
      `{"at_most": {"North": "12"}, "keep": ["purchases", "context", "violence", "intensity"]}`,
    )
    expect reached == CommandResult {
      exit_code: 4,
      stdout: "Out of reach while keeping intensity = strong and context = realistic\n",
    }
  })
}

test "reach blames no kept answer if no app at all meets the goals" with scenarios {
  with_tool(() => {
    form_json = `
      {"questions": [{"id": "chat", "text": "Does it have open chat?"}],
       "regions": [{"name": "North", "bands": ["3", "7", "12"], "rows": [
        {"when": {}, "band": "7"},
        {"when": {"chat": ["yes"]}, "band": "12"}
      ]}]}
      `
    expect run_reach(form_json, "chat = yes\n", `{"at_most": {"North": "3"}, "keep": ["chat"]}`)
      == CommandResult { exit_code: 4, stdout: "Out of reach, whatever the answers\n" }
  })
}

test "reach refuses bad goals, then contradictions, then keeping what doesn't count"
    with scenarios {
  with_tool(() => {
    clashing = "gambling = yes\npurchases = no\n"
    misplaced = `{"without": {"North": ["Blood"]}}`
    never_given = refused(`goals.json: without: "North" never gives the notice "Blood"`)
    expect run_reach(two_regions_json, gory_answers, misplaced) == never_given
    expect run_reach(two_regions_json, clashing, misplaced) == never_given

    keeping = `{"at_most": {"North": "12"}, "keep": ["loot_boxes"]}`
    blocked = CommandResult {
      exit_code: 1,
      stdout: """
        No rating, because these answers contradict each other:
          gambling = yes and purchases = no
            Gambling is spending.

        """,
    }

    expect run_reach(two_regions_json, clashing, `{"at_most": {"North": "12"}}`) == blocked
    expect run_reach(two_regions_json, clashing, keeping) == blocked

    expect run_reach(two_regions_json, each("", "loot_boxes = no"), keeping)
      == refused(`goals.json: keep: "loot_boxes" has no answer that counts`)
    expect run_command("reach form.json answers.txt x") == refused(`"x": no such file or folder`)
  })
}

// The replies don't contradict each other.
fn check_reach(
  reached: CommandResult,
  world: model.World,
  replies: [model.Reply],
  wish: plan_model.Wish,
) {
  if wish.unanswered(world, replies) is some(question) {
    id = world.topics[question].id
    expect reached == refused("goals.json: keep: \"{id}\" has no answer that counts")
    return
  }

  expect reached.stderr == ""
  printed = reached.stdout.lines()
  lines = reader.after_set_aside(world, replies, printed)
  if wish.route(world, replies) is some(route) {
    expect lines.join("\n") == reader.route_lines(world, route).join("\n")
    expect reached.exit_code == if route.warnings.is_empty() { 0 } else { 3 }
  } else {
    expect reached.exit_code == 4 and lines.size == 1
    wish.check_obstacle(world, replies, reader.read_obstacle(world, lines[0]))
  }
}

test "reach's report and exit code agree with the model, in any order" (seed: u64) with scenarios {
  with_tool(() => {
    var rng = random.new(seed)
    for _ in 0..5 {
      world = model.world(edit rng, is_large: rng.chance(0.3))
      var replies = plan_model.draw_replies(edit rng, world)
      var wish = plan_model.draw_wish(edit rng, world, replies)
      saved = writer.answers_file(edit rng, world, replies)
      reached = run_reach(world.json(), saved, wish.json(world))
      if world.apps(replies).is_empty() {
        expect reached == run_rate(world.json(), saved)
      } else {
        check_reach(reached, world, replies, wish)
      }

      rng.shuffle(edit replies)
      wish.shuffle(edit rng)
      reordered = writer.answers_file(edit rng, world, replies + replies.first_items(1))
      expect run_reach(world.json(), reordered, wish.json(world)) == reached
    }
  })
}
