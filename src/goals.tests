import ./fixtures

fn complaint(source: Str) -> Text {
  _ = parse(fixtures.sample(), source) catch InvalidGoals(e) { return e.message }
  "accepted"
}

test "names become positions" {
  source = `
    {"keep": ["blood", "violence"], "without": {"Southport": ["Violence", "Gambling"]},
     "at_most": {"Westmark": "Teen", "Northland": "3"}}
    `
  expect parse(fixtures.sample(), source) == Goals {
    at_most: [BandGoal { region: 1, band: 2 }, BandGoal { region: 0, band: 0 }],
    without: [
      NoticeGoal { region: 2, notice: "Violence" },
      NoticeGoal { region: 2, notice: "Gambling" },
    ],
    keep: [4, 0],
  }
}

test "any part may be missing or empty, so long as there's a band or a notice" {
  expect complaint(`{"without": {"Northland": ["Violence"]}}`) == "accepted"
  expect complaint(`{"at_most": {"Northland": "18"}, "without": {"Westmark": []}, "keep": []}`)
    == "accepted"
  expect complaint(each(`{}`, `{"keep": ["fear"]}`, `{"at_most": {}, "without": {"Westmark": []}}`))
    == "the goals need a band in at_most, or a notice in without"
}

test "an unknown name is refused" {
  expect complaint(`{"at_most": {"northland": "3"}}`) == `at_most: there's no region "northland"`
  expect complaint(`{"at_most": {"Northland": "PG"}}`) == `at_most: "Northland" has no band "PG"`
  expect complaint(`{"without": {"East": []}}`) == `without: there's no region "East"`
  expect complaint(`{"keep": ["dread"]}`) == `keep: there's no question "dread"`
  expect complaint(`{"without": {"Westmark": ["Open chat"]}}`)
    == `without: "Westmark" never gives the notice "Open chat"`
}

test "a repeated name is refused" {
  expect complaint(`{"keep": ["fear", "chat", "fear"]}`) == `keep: "fear" is listed twice`
  expect complaint(`{"without": {"Westmark": ["Violence", "Violence"]}}`)
    == `without, "Westmark": "Violence" is listed twice`
  expect complaint(`{"at_most": {"Northland": "3", "Northland": "3"}}`)
    == `"at_most.Northland": appears twice`
  expect complaint(`{"without": {"Westmark": [], "Westmark": ["Violence"]}}`)
    == `"without.Westmark": appears twice`
  expect complaint(`{"keep": ["fear"], "keep": []}`) == `"keep": appears twice`
}

test "malformed goals are refused, with the place of the mistake" {
  expect complaint(`{`) == "must be JSON, but ends too soon"
  expect complaint(`[]`) == "must be an object"
  expect complaint(`{"at_most": {"Northland": 3}}`) == `"at_most.Northland": must be a string`
  expect complaint(`{"without": {"Westmark": "Violence"}}`) == `"without.Westmark": must be a list`
  expect complaint(`{"keep": null}`) == `"keep": is null`
  expect complaint(`{"at least": {}}`).starts_with(`"at least": `)
}
