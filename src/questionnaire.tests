const small = `
  {
    "questions": [
      {"id": "fights", "text": "Fights?"},
      {"id": "force", "text": "How hard?", "options": ["mild", "hard"], "asked_if": {"fights": ["yes"]}},
      {"id": "calm", "text": "Calm?"}
    ],
    "contradictions": [{"when": {"calm": ["yes"], "force": ["hard"]}, "why": "That isn't calm."}],
    "regions": [{"name": "North", "bands": ["3", "12"], "rows": [
      {"when": {"force": ["hard", "mild"]}, "band": "12"},
      {"when": {}, "notice": "Fun"}
    ]}]
  }
  `

test "names become positions" {
  read = parse(small)
  expect read.questions.map(question => question.options[1]) == ["yes", "hard", "yes"]
  expect read.questions[1].asked_if.tests == [Test { question: 0, choices: [1] }]
  expect read.bans[0].when.tests.map(each => each.question) == [2, 1]
  expect read.regions[0].rows == [
    Row {
      when: Condition { tests: [Test { question: 1, choices: [1, 0] }] },
      band: 1,
      notice: none,
    },
    Row { when: Condition { tests: [] }, band: 0, notice: "Fun" },
  ]
}

// Why the small questionnaire is refused once `right` is replaced by `wrong`.
fn refusal(right: Str, wrong: Str) -> Text {
  _ = parse(small.replace(right, wrong)) catch e { return e.message }
  "accepted"
}

test "a slip in a question is refused" {
  expect refusal(`"id": "calm"`, `"id": "fights"`) == `questions: "fights" is listed twice`
  expect refusal(`"id": "calm"`, `"id": "a=b"`)
    == `question "a=b": an id can't contain = or start with #`
  expect refusal(`["mild", "hard"]`, `[]`) == `question "force", options: the list is empty`
  expect refusal(`Calm?`, `Calm?\n`)
    == `question "calm": "Calm?\n" has to be one line of text, with no space around it`
}

test "a follow-up can only follow an earlier question" {
  parent = each("calm", "force", "nothing")
  expect refusal(`{"fights":`, "\{\"{parent}\":")
    == "question \"force\": there's no earlier question \"{parent}\""
}

test "a slip in a table or a contradiction is refused" {
  expect refusal(`"band": "12"`, `"band": "13"`) == `region "North", row 1: there's no band "13"`
  expect refusal(`, "band": "12"`, "") == `region "North", row 1: needs a band or a notice`
  expect refusal(`["hard", "mild"]`, `[]`) == `region "North", row 1, "force": the list is empty`
  expect refusal(`["3", "12"]`, `["12", "12"]`) == `region "North", bands: "12" is listed twice`
  expect refusal(`["hard"]`, `["soft"]`) == `contradiction 1: "force" has no option "soft"`
}

test "a misspelled or repeated field is refused" {
  expect refusal(`"asked_if"`, `"ask_if"`)
    == `"questions[1]": line 4: the name at column 71 isn't allowed here`
  expect refusal(`{"calm": ["yes"],`, `{"calm": ["yes"], "calm": ["no"],`)
    == `"contradictions[0].when.*, line 7": appears twice`
}

// The path to every value inside the tree, at any depth.
fn paths_in(tree: json.Tree) -> List<List<Text>> {
  members: List<(Text, json.Tree)> = match tree {
    :list(items) => List.filled_by(items.size, at => ("{at}", items[at]))
    :object(fields) =>
      List.filled_by(fields.names.size, at => (fields.names[at], fields.values[at]))
    else => []
  }

  var paths = List<List<Text>>()
  for (step, inner) in members {
    paths.push([step])
    for rest in paths_in(inner) { paths.push([step] + rest) }
  }

  paths
}

test "a null is refused in place of any value" {
  whole = json.parse(small).tree()
  for path in paths_in(whole) {
    var damaged = copy whole
    expect damaged.put_at(path.map(step => step[..]), :null)
    expect refusal(small, damaged.json()).ends_with(": is null")
  }
}

test "a questionnaire that nobody could finish is refused" {
  expect refusal(`{"calm": ["yes"], "force": ["hard"]}`, `{"calm": ["yes", "no"]}`)
    == "contradictions: they rule out every way to answer"
}

test "a name that couldn't be told apart, or read back from a file of answers, is refused" {
  expect refusal(`"id": "calm"`, `"id": "#calm"`)
    == `question "#calm": an id can't contain = or start with #`
  expect refusal(`["mild", "hard"]`, `["hard", "hard"]`)
    == `question "force", options: "hard" is listed twice`
  expect refusal(`"regions": [`, `"regions": [{"name": "North", "bands": ["3"], "rows": []},`)
    == `regions: "North" is listed twice`
}

test "of a repeated name and a bad one, the first is named" {
  expect refusal(`["mild", "hard"]`, `["hard", "hard", ""]`)
    == `question "force", options: "hard" is listed twice`
  expect refusal(`["mild", "hard"]`, `["hard", "", "hard"]`)
    == `question "force", options: "" has to be one line of text, with no space around it`
}

test "every text has to be one line, so that none can pass for another line of a report" {
  field = each(`"calm"`, `"Calm?"`, `"mild"`, `"That isn't calm."`, `"North"`, `"3"`, `"Fun"`)
  text = each(`""`, `" a"`, `"a "`, `"a\nb"`, `"a\u001b[2Kb"`)
  expect refusal(field, text).ends_with(" has to be one line of text, with no space around it")
}

test "a text can't be invisible, or hide a space or a byte-order mark at either end" {
  field = each(`"calm"`, `"Calm?"`, `"mild"`, `"That isn't calm."`, `"North"`, `"3"`, `"Fun"`)
  text = each(`"\u00a0"`, `"\u200b"`, `"a\u00a0"`, `"\u3000a"`, `"\ufeffa"`, `"a\ufeff"`)
  expect refusal(field, text).ends_with(" has to be one line of text, with no space around it")
}

// Unicode's default-ignorable characters, as inclusive ranges. The joiners, variation selectors and
// tags may end a text.
const may_end: List<(u32, u32)> = [
  (0x180b, 0x180d),
  (0x180f, 0x180f),
  (0x200c, 0x200d),
  (0xfe00, 0xfe0f),
  (0xe0001, 0xe0001),
  (0xe0020, 0xe007f),
  (0xe0100, 0xe01ef),
]

const may_not_end: List<(u32, u32)> = [
  (0xad, 0xad),
  (0x34f, 0x34f),
  (0x61c, 0x61c),
  (0x115f, 0x1160),
  (0x17b4, 0x17b5),
  (0x180e, 0x180e),
  (0x200b, 0x200b),
  (0x200e, 0x200f),
  (0x202a, 0x202e),
  (0x2060, 0x206f),
  (0x3164, 0x3164),
  (0xfeff, 0xfeff),
  (0xffa0, 0xffa0),
  (0xfff0, 0xfff8),
  (0x1bca0, 0x1bca3),
  (0x1d173, 0x1d17a),
  (0xe0000, 0xe0000),
  (0xe0002, 0xe001f),
  (0xe0080, 0xe00ff),
  (0xe01f0, 0xe0fff),
]

test "no invisible character begins a text, and only those that words need can end one" {
  for range in may_end + may_not_end {
    for code in range.0..=range.1 {
      c = Char.of(code) else panic("it isn't a surrogate")
      name = "U+{Int(code).hex(4).upper_ascii()}"
      expect refusal("Fun", "{c}").contains(name) and refusal("Fun", "{c}Fun").contains(name)
      at_the_end = refusal("Fun", "Fun{c}")
      expect if may_end.has(range) { at_the_end == "accepted" } else { at_the_end.contains(name) }
    }
  }
}

test "an invisible character is named, at either end of any text" {
  whole = json.parse(small).tree()
  for path in paths_in(whole) {
    var damaged = copy whole
    steps = path.map(step => step[..])
    if damaged.edit_at(steps, value => value is :text(_)) != true { continue }
    for text in ["\u{ad}a", "a\u{ad}"] {
      expect damaged.put_at(steps, :text(text))
      expect refusal(small, damaged.json()).contains("U+00AD")
    }
  }
}

test "a text may have such a space or a joiner inside it" {
  expect refusal(`"Calm?"`, each(`"Calme\u00a0?"`, `"a\u200cb"`)) == "accepted"
}
