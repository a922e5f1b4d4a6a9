import ./completions
import ./fixtures { said }

// The changes that avoid each group of answers in the sample, as in "fear=a_little blood=".
fn changed(mine_words: Str, unwanted: [Str], keep: Str = "") -> Text? {
  form = fixtures.sample()
  mine = said(form, mine_words)
  goal = completions.of(form, [])
    .avoiding(unwanted.map(words => answers.as_condition(said(form, words))))
  app = try closest(goal, said(form, keep), mine)
  words = of(mine, app).map(change => {
    question = form.questions[change.answer.question]
    "{question.id}={change.to.map(option => question.options[option]) else ""}"
  })

  words.join(" ")
}

test "of two answers that would do, the earlier is left alone, unless the later has to stay" {
  both = "language=strong purchases=yes"
  expect changed(both, [both]) == "purchases=no"
  expect changed(both, [both], keep: "purchases=yes") == "language=mild"
  expect changed(both, [both], keep: both) is none
}

test "the nearest option is taken, and the earlier of two that are equally near" {
  expect changed("language=strong", ["language=strong"]) == "language=mild"
  expect changed("language=none", ["language=none"]) == "language=mild"
  expect changed("language=mild", ["language=mild"]) == "language=none"
  expect changed("language=mild", ["language=mild", "language=none"]) == "language=strong"
}

test "an answer whose question stops applying is lost too" {
  mine = "language=strong purchases=yes loot_boxes=no"
  expect changed(mine, ["purchases=yes"]) == "purchases=no loot_boxes="
  expect changed(mine, ["language=strong purchases=yes"]) == "language=mild"
}

test "changing an answer is better than its not applying" {
  expect changed("loot_boxes=yes", ["loot_boxes=yes"]) == "loot_boxes=no"
}
