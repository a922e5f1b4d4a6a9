// Tests of the check command.
import random
import server/scenarios { CommandResult, run_command }
import ./fixtures { north_with_a_slip, sample_json, with_regions }
import ./main { refused, run_check, run_rate, with_tool }
import ./model
import ./reader

test "check accepts the sample, and says what's wrong with a bad file" with scenarios {
  with_tool(() => {
    expect run_check(sample_json) == CommandResult { stdout: "OK: 17 questions, 3 regions\n" }
    expect run_check(`{"questions": [], "regions": []}`)
      == refused("form.json: questions: the list is empty")
    expect run_command("check x") == refused(`"x": no such file or folder`)
  })
}

test "check names a row that can never hold" with scenarios {
  with_tool(() => {
    form_json = with_regions(north_with_a_slip)
    expect run_check(form_json) == CommandResult {
      exit_code: 1,
      stdout: """
        North, row 3 can never hold: violence = no and intensity = mild or strong
        Not OK: 1 row can never hold

        """,
    }
  })
}

test "check names such rows by region and row, whatever the cause, and no others" with scenarios {
  with_tool(() => {
    form_json = with_regions(`
      {"name": "North", "bands": ["3", "7", "16"], "rows": [
        {"when": {"violence": ["yes"]}, "band": "7"},
        {"when": {"intensity": ["strong", "mild"], "violence": ["no"]}, "band": "16"},
        {"when": {"intensity": ["mild"]}, "band": "7"},
        {"when": {"blood": ["yes"], "violence": ["no"]}, "notice": "Blood"}
      ]}, {"name": "South", "bands": ["G", "M"], "rows": [
        {"when": {"chat": ["open", "friends"], "online": ["no"]}, "band": "M"},
        {"when": {"chat": ["no", "open"], "online": ["no"]}, "band": "M"}
      ]}
      `)
    expect run_check(form_json) == CommandResult {
      exit_code: 1,
      stdout: """
        North, row 2 can never hold: violence = no and intensity = mild or strong
        North, row 4 can never hold: violence = no and blood = yes
        South, row 1 can never hold: online = no and chat = friends or open
        Not OK: 3 rows can never hold

        """,
    }
  })
}

test "check names neither a contradiction that can never hold nor a gap in a table" with scenarios {
  with_tool(() => {
    form_json = `
      {"questions": [
        {"id": "violence", "text": "Is there violence?"},
        {"id": "intensity", "text": "How intense is it?", "options": ["mild", "strong"], "asked_if": {"violence": ["yes"]}}
      ], "contradictions": [
        {"when": {"violence": ["no"], "intensity": ["strong"]}, "why": "That is violence."}
      ], "regions": [{"name": "North", "bands": ["3", "12"], "rows": [
        {"when": {"intensity": ["mild"]}, "band": "12"}
      ]}]}
      `
    expect run_check(form_json) == CommandResult { stdout: "OK: 2 questions, 1 region\n" }
    expect run_rate(form_json, "violence = yes\nintensity = strong\n").stdout
      == "North: 3 (final)\n"
  })
}

test "check names a row just when no app could set it off" (seed: u64, is_large: Bool)
    with scenarios {
  with_tool(() => {
    var rng = random.new(seed)
    world = model.world(edit rng, is_large)
    checked = run_check(world.json())
    named = reader.dead_row_lines(world)
    if named.is_empty() {
      expect checked.exit_code == 0 and checked.stderr == ""
      expect checked.stdout.lines() is [line] and line.starts_with("OK: ")
    } else {
      rows = if named.size == 1 { "row" } else { "rows" }
      expect checked == CommandResult {
        exit_code: 1,
        stdout: "{named.join("\n")}\nNot OK: {named.size} {rows} can never hold\n",
      }
    }
  })
}
