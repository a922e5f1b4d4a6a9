import ./answers
import ./completions
import ./fixtures { said }

fn all_of(words: Str) -> Condition { answers.as_condition(said(fixtures.sample(), words)) }

// Each pitfall's row and condition, for the sample's apps that have the given answers.
fn left_of(rows: [Str], given: Str = "") -> List<(Size, Condition)> {
  form = fixtures.sample()
  var all = List<Pitfall>()
  for row, words in rows { all.push(Pitfall { region: 0, row, when: all_of(words) }) }
  among(all, completions.of(form, said(form, given))).map(pitfall => (pitfall.row, pitfall.when))
}

test "a row that no app sets off is left out" {
  expect left_of(["blood=yes", "fear=very"], given: "violence=no") == [(1, all_of("fear=very"))]
}

test "a row is left out if a wider one covers it, whichever comes first" {
  expect left_of(["blood=yes", "violence=yes"]) == [(1, all_of("violence=yes"))]
  expect left_of(["online=yes", "chat=open"]) == [(0, all_of("online=yes"))]
}

test "of rows that the same apps set off, just the first is kept" {
  expect left_of(["online=yes chat=open", "chat=open", "chat=open"])
    == [(0, all_of("online=yes chat=open"))]
}

test "a part that holds of every app is left out, even if it was never answered" {
  expect left_of(["online=yes chat=open fear=very"], given: "chat=open")
    == [(0, all_of("fear=very"))]
}
