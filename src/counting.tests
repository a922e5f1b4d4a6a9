import ./fixtures { said }

// Each follow-up's "yes" decides the other's parent.
const crossed_json = `
  {"questions": [
    {"id": "a", "text": "?"},
    {"id": "a_more", "text": "?", "asked_if": {"a": ["yes"]}},
    {"id": "b", "text": "?"},
    {"id": "b_more", "text": "?", "asked_if": {"b": ["yes"]}}
  ], "contradictions": [
    {"when": {"a_more": ["yes"], "b": ["no"]}, "why": "no"},
    {"when": {"b_more": ["yes"], "a": ["no"]}, "why": "no"}
  ], "regions": [{"name": "r", "bands": ["3"], "rows": []}]}
  `

test "two answers can't make each other count" {
  form = questionnaire.parse(crossed_json)
  given = said(form, "a_more=yes b_more=yes")
  expect split(form, given) == Split { counted: [], set_aside: given }
}

test "an answer that comes to count can make an earlier one count" {
  form = questionnaire.parse(crossed_json)
  given = said(form, "a_more=yes b=yes b_more=yes")
  expect split(form, given) == Split { counted: given, set_aside: [] }
}

test "an answer counts if every option that's left to its parent leads to it" {
  form = questionnaire.parse(`
    {"questions": [
      {"id": "a", "text": "?", "options": ["x", "y", "z"]},
      {"id": "more", "text": "?", "asked_if": {"a": ["y", "z"]}}
    ], "contradictions": [{"when": {"a": ["x"]}, "why": "no"}],
    "regions": [{"name": "r", "bands": ["3"], "rows": []}]}
    `)
  given = said(form, "more=no")
  expect split(form, given) == Split { counted: given, set_aside: [] }
}
