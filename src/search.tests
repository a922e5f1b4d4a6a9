fn all_of(tests: [(Size, Int)]) -> Condition {
  Condition { tests: tests.map(((question, pick)) => Test { question, choices: [pick] }) }
}

fn coins(count: Size) -> Problem {
  Problem { domains: List.filled(count, [0, 1]), forbidden: [] }
}

test "the first picks are kept unless a condition forbids them" {
  expect coins(3).solve() == [0, 0, 0]
  expect coins(3).avoiding([all_of([(1, 0)]), all_of([(1, 1), (2, 0)])]).solve() == [0, 1, 1]
  expect coins(3).requiring(all_of([(2, 1)])).solve() == [0, 0, 1]
}

test "an empty condition or an empty domain leaves no solution" {
  expect coins(1).avoiding([Condition { tests: [] }]).solve() is none
  expect coins(1).requiring(all_of([(0, 0), (0, 1)])).solve() is none
}

test "unrelated choices aren't retried on the way out of a dead end" {
  var forbidden = List<Condition>()
  for pair in 0..100 { forbidden.push(all_of([(2 * pair, 0), (2 * pair + 1, 0)])) }
  for a in 0..2 {
    for b in 0..2 { forbidden.push(all_of([(200, a), (201, b)])) }
  }

  expect coins(202).avoiding(forbidden).solve() is none
  expect coins(202).avoiding(forbidden[..103]).solve() is not none
}

test "a wide condition that can't be avoided isn't retried for every choice that comes before it" {
  var forbidden = List<Condition>()
  for pair in 0..40 {
    forbidden.push(all_of([(2 * pair + 1, 0), (2 * pair, 0)]))
    for pick in 0..2 {
      forbidden.push(all_of([(2 * pair + 1, pick), (2 * pair, 2)]))
    }
  }

  wide = Condition {
    tests: List.filled_by(40, pair => Test { question: 2 * pair, choices: [0, 1] }),
  }

  first = each(0..3)
  domains: List<List<Int>> = List.filled_by(80, question => {
    if question % 2 == 0 { List.filled_by(3, at => (first + at) % 3) } else { [0, 1] }
  })

  expect Problem { domains, forbidden }.solve(unwanted: [wide]) is none
}

test "the picks that the fewest conditions ask for can be tried first" {
  problem = coins(3).avoiding([all_of([(0, 0), (1, 1)])])
  expect problem.solve() == [0, 0, 0]
  expect problem.safest_first().solve() == [1, 0, 0]
  expect problem.safest_first(risky: [all_of([(2, 0)])]).solve() == [1, 0, 1]
}
