// What a changed app could still do that would break a goal.
import ./conditions { Condition }
import ./search { Problem }

// The positions of a region and of one of its rows, and what sets that row off.
pub data Pitfall { region: Size, row: Size, when: Condition }

// The rows that some app sets off, less those that another covers, in the same order. Each is left
// with only the tests that an app could fail.
pub fn among(rows: [Pitfall], apps: Problem) -> List<Pitfall> {
  var found = List<Pitfall>()
  for index, row in rows {
    example = apps.solve(row.when) else continue
    if is_covered(index, rows, apps, example) { continue }
    found.push(Pitfall { ..row, when: in_doubt(row.when, apps) })
  }

  found
}

// Whether avoiding another row avoids this one. Of rows that are alike, the first covers the rest.
// `example` is an app that sets it off.
fn is_covered(index: Size, rows: [Pitfall], apps: Problem, example: List<Int>) -> Bool {
  when = rows[index].when

  // A few apps that set this row off rule out nearly all of the others, which saves their searches.
  var examples: List<List<Int>> = [example]
  for place, other in rows {
    if place == index or not examples.all(app => other.when.holds(app)) { continue }
    if apps.solve(when, unwanted: [other.when]) is some(app) {
      examples.push(app)
    } else if place < index or apps.solve(other.when, unwanted: [copy when]) is not none {
      return true
    }
  }

  false
}

// The condition without the tests that every app passes.
fn in_doubt(when: Condition, apps: Problem) -> Condition {
  Condition {
    tests: when.tests.filter(
      test => apps.solve(unwanted: [Condition { tests: [test] }]) is not none
    ),
  }
}
