// What a changed app could still do that would break a goal.
import ./conditions { Condition, Test }
import ./search { Problem }

// The positions of a region and of one of its rows, and what sets that row off.
pub data Pitfall { region: Size, row: Size, when: Condition }

pub spec fn can_search(rows: [Pitfall], apps: Problem) -> Bool {
  apps.is_over(apps.domains.size)
    and every row in rows { search.stays_within(row.when, apps.domains.size) }
}

// Every app that meets the first condition meets the second.
spec fn implies(first: Condition, second: Condition, apps: Problem) -> Bool {
  every app: List<Int> {
    if apps.allows(app) and first.holds(app) { second.holds(app) }
  }
}

// Avoiding the row at `place` avoids the one at `index`. Of rows that are alike, the earlier covers
// the later.
spec fn covers(place: Int, index: Int, rows: [Pitfall], apps: Problem) -> Bool {
  0 <= place < rows.size
    and 0 <= index < rows.size
    and implies(rows[index].when, rows[place].when, apps)
    and (place < index or not implies(rows[place].when, rows[index].when, apps))
}

// Some app sets off the row, and no other row covers it.
spec fn is_worth_listing(index: Int, rows: [Pitfall], apps: Problem) -> Bool {
  0 <= index < rows.size
    and (any app: List<Int> { apps.allows(app) and rows[index].when.holds(app) })
    and every place in 0..rows.size { not covers(place, index, rows, apps) }
}

// It names the same row, and just the same apps set it off.
spec fn stands_for(pitfall: Pitfall, row: Pitfall, apps: Problem) -> Bool {
  pitfall.region == row.region and pitfall.row == row.row and every app: List<Int> {
    if apps.allows(app) { pitfall.when.holds(app) == row.when.holds(app) }
  }
}

pub spec fn are_avoided(all: [Pitfall], app: [Int]) -> Bool {
  every pitfall in all { not pitfall.when.holds(app) }
}

// `found` stands for just those of the first `count` rows that are worth listing.
spec fn list_rows(found: [Pitfall], count: Int, rows: [Pitfall], apps: Problem) -> Bool {
  (every pitfall in found {
    any index, row in rows {
      is_worth_listing(index, rows, apps) and stands_for(pitfall, row, apps)
    }
  })
    and every index, row in rows {
      if index < count and is_worth_listing(index, rows, apps) {
        any pitfall in found { stands_for(pitfall, row, apps) }
      }
    }
}

// The rows that some app sets off, less those that another covers, in the same order. Each is left
// with only the tests that an app could fail.
pub fn among(rows: [Pitfall], apps: Problem) -> List<Pitfall> {
  proved require can_search(rows, apps)

  claim can_search(result, apps), list_rows(result, rows.size, rows, apps)

  // Nothing that matters is left out, as it would be if rows covered each other in a circle.
  claim every app: List<Int> {
    if apps.allows(app) { are_avoided(result, app) == are_avoided(rows, app) }
  }

  var found = List<Pitfall>()
  for index, row in rows {
    example = apps.solve(row.when) else continue
    if is_covered(index, rows, apps, example) { continue }
    found.push(Pitfall { ..row, when: in_doubt(row.when, apps) })
  }

  proof the_list_is_enough(found, rows, apps)
  found
}

proof fn the_list_is_enough(found: [Pitfall], rows: [Pitfall], apps: Problem) {
  require list_rows(found, rows.size, rows, apps)

  claim every app: List<Int> {
    if apps.allows(app) { are_avoided(found, app) == are_avoided(rows, app) }
  }

  prove every app: List<Int> {
    every index, row in rows {
      if apps.allows(app) and row.when.holds(app) { not are_avoided(found, app) }
    }
  } by {
    spec top = widest(index, rows.size, rows, apps)
    prove rows[top].when.holds(app)
  }
}

// A row that's at least as wide as the one at `index`, and that none of the first `count` covers.
spec fn widest(index: Int, count: Int, rows: [Pitfall], apps: Problem) -> Int {
  decreases count

  claim result == index or covers(result, index, rows, apps)
  claim every place in 0..count { not covers(place, result, rows, apps) }

  if count <= 0 { return index }
  so_far = widest(index, count - 1, rows, apps)
  if covers(count - 1, so_far, rows, apps) { count - 1 } else { so_far }
}

// `example` is an app that sets off the row.
fn is_covered(index: Size, rows: [Pitfall], apps: Problem, example: List<Int>) -> Bool {
  proved require can_search(rows, apps), index < rows.size
  proved require apps.allows(example), rows[index].when.holds(example)

  claim result == any place in 0..rows.size { covers(place, index, rows, apps) }

  when = rows[index].when

  // A few apps that set this row off rule out nearly all of the others, which saves their searches.
  var examples: List<List<Int>> = [example]
  for place, other in rows {
    invariant every app in examples { apps.allows(app) and when.holds(app) }

    if place == index or not examples.all(app => other.when.holds(app)) { continue }
    if apps.solve(when, unwanted: [other.when]) is some(app) {
      examples.push(app)
    } else if place < index or apps.solve(other.when, unwanted: [copy when]) is not none {
      return true
    }
  }

  false
}

// The condition without the tests that every app passes.
fn in_doubt(when: Condition, apps: Problem) -> Condition {
  proved require apps.is_over(apps.domains.size), search.stays_within(when, apps.domains.size)

  claim every test: Test {
    result.tests.has(test)
      == (when.tests.has(test) and any app: List<Int> { apps.allows(app) and not test.passes(app) })
  }

  claim every app: List<Int> {
    if apps.allows(app) { result.holds(app) == when.holds(app) }
  }

  Condition {
    tests: when.tests.filter(
      test => apps.solve(unwanted: [Condition { tests: [test] }]) is not none
    ),
  }
}
