import random

fn all_of(tests: [(Size, Int)]) -> Condition {
  Condition { tests: tests.map(((question, pick)) => Test { question, choices: [pick] }) }
}

fn coins(count: Size) -> Problem {
  Problem { domains: List.filled(count, [0, 1]), forbidden: [] }
}

test "the first picks are kept unless a condition forbids them" {
  expect coins(3).solve() == [0, 0, 0]
  expect coins(3).avoiding([all_of([(1, 0)]), all_of([(1, 1), (2, 0)])]).solve() == [0, 1, 1]
  expect coins(3).requiring(all_of([(2, 1)])).solve() == [0, 0, 1]
}

test "an empty condition or an empty domain leaves no solution" {
  expect coins(1).avoiding([Condition { tests: [] }]).solve() is none
  expect coins(1).requiring(all_of([(0, 0), (0, 1)])).solve() is none
}

test "unrelated choices aren't retried on the way out of a dead end" {
  var forbidden = List<Condition>()
  for pair in 0..100 { forbidden.push(all_of([(2 * pair, 0), (2 * pair + 1, 0)])) }
  for a in 0..2 {
    for b in 0..2 { forbidden.push(all_of([(200, a), (201, b)])) }
  }

  expect coins(202).avoiding(forbidden).solve() is none
  expect coins(202).avoiding(forbidden[..103]).solve() is not none
}

test "a wide condition that can't be avoided isn't retried for every choice that comes before it" {
  var forbidden = List<Condition>()
  for pair in 0..40 {
    forbidden.push(all_of([(2 * pair + 1, 0), (2 * pair, 0)]))
    for pick in 0..2 {
      forbidden.push(all_of([(2 * pair + 1, pick), (2 * pair, 2)]))
    }
  }

  wide = Condition {
    tests: List.filled_by(40, pair => Test { question: 2 * pair, choices: [0, 1] }),
  }

  first = each(0..3)
  domains: List<List<Int>> = List.filled_by(80, question => {
    if question % 2 == 0 { List.filled_by(3, at => (first + at) % 3) } else { [0, 1] }
  })

  expect Problem { domains, forbidden }.solve(unwanted: [wide]) is none
}

test "the picks that the fewest conditions ask for can be tried first" {
  problem = coins(3).avoiding([all_of([(0, 0), (1, 1)])])
  expect problem.solve() == [0, 0, 0]
  expect problem.safest_first().solve() == [1, 0, 0]
  expect problem.safest_first(risky: [all_of([(2, 0)])]).solve() == [1, 0, 1]
}

// The rule of `first_solution`, by trying each way out and backing up if it leads nowhere.
fn first_by_trial(problem: Problem) -> List<Int>? {
  guess = problem.domains.map(domain => domain[0])
  exits = problem.forbidden.filter(condition => condition.holds(guess)).map(condition => {
    condition.tests.filter(
      test => not problem.domains[test.question].all(pick => test.choices.has(pick))
    )
  })

  fewest = exits.sorted_by(tests => tests.size).first() else return guess
  exit = try fewest.first()
  var leaving = copy problem, staying = copy problem
  leaving.domains[exit.question].retain(pick => not exit.choices.has(pick))
  staying.domains[exit.question].retain(pick => exit.choices.has(pick))
  first_by_trial(leaving) else first_by_trial(staying)
}

test "the first solution follows its rule, whichever example it's given" (seed: u64) {
  var rng = random.new(seed)
  var problem = Problem { domains: List.filled(6, [0, 1, 2]), forbidden: [] }
  for _ in 0..20 {
    tests = rng.sample([0, 1, 2, 3, 4, 5], rng.between(2, 3)).map(question => {
      Test { question, choices: rng.sample([0, 1, 2], rng.between(1, 2)) }
    })

    problem.forbidden.push(Condition { tests })
    wanted = all_of([(rng.below(6), rng.below(3))])
    var shuffled = copy problem
    for edit domain in shuffled.domains { rng.shuffle(edit domain) }
    expect shuffled.solve(wanted).map(example => problem.first_solution(wanted, example))
      == first_by_trial((copy problem).requiring(wanted))
  }
}
