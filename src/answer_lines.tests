import ./fixtures

test "comments, blank lines, spaces and Windows line ends are ignored" {
  form = fixtures.sample()
  given = parse(form, "\u{feff}# My app\r\n\r\n  fear=very \r\nviolence = no\nfear = no")
  expect given.map(answer => show(form, answer)) == ["fear = very", "violence = no", "fear = no"]
}

fn refusal(text: Str) -> Text {
  form = fixtures.sample()
  _ = parse(form, text) catch e { return e.message }
  "accepted"
}

test "a line that isn't an answer is refused" {
  expect refusal("fear = no\nfear") == "line 2: expected QUESTION = OPTION"
  expect refusal("dread = no") == `line 1: there's no question "dread"`
  expect refusal("fear = No") == `line 1: fear takes no / slightly / very, and not "No"`
}
