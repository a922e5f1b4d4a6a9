// Finds a pick for each question that avoids a list of forbidden conditions. Every question that
// the library asks itself, such as "could this app still be rated 12?", is put in that form.
import ./conditions { Condition, Test }

// `domains` has the picks that each question may take. Earlier ones are tried first.
pub data Problem { domains: List<List<Int>>, forbidden: List<Condition> }

pub spec fn Problem.allows(self, picks: [Int]) -> Bool {
  fits(@domains, picks) and avoids(@forbidden, picks)
}

pub spec fn fits(domains: [List<Int>], picks: [Int]) -> Bool {
  picks.size == domains.size and every question, domain in domains { domain.has(picks[question]) }
}

pub spec fn avoids(forbidden: [Condition], picks: [Int]) -> Bool {
  every condition in forbidden { not condition.holds(picks) }
}

// The conditions test only the first `count` questions.
pub spec fn stay_within(all: [Condition], count: Int) -> Bool {
  every condition in all { stays_within(condition, count) }
}

pub spec fn stays_within(condition: Condition, count: Int) -> Bool {
  every test in condition.tests { test.question < count }
}

pub spec fn Problem.is_over(self, question_count: Int) -> Bool {
  @domains.size == question_count and stay_within(@forbidden, question_count)
}

// The same problem, with only the solutions in which `condition` holds.
pub fn Problem.requiring(take self, condition: Condition) -> Problem {
  proved require stays_within(condition, @domains.size)

  claim result.domains.size == old @domains.size and result.forbidden == old @forbidden
  claim every picks: List<Int> {
    result.allows(picks) == ((old self).allows(picks) and condition.holds(picks))
  }

  narrow(edit @domains, condition)
  self
}

// The same problem, with only the solutions in which none of `unwanted` holds.
pub fn Problem.avoiding(take self, unwanted: [Condition]) -> Problem {
  claim result.domains == old @domains and result.forbidden == old @forbidden + unwanted
  claim every picks: List<Int> {
    result.allows(picks) == ((old self).allows(picks) and avoids(unwanted, picks))
  }

  @forbidden.extend(unwanted)
  self
}

// The same problem, with the picks of one solution put first. Later searches then only have to mend
// what their own conditions break, which is many times quicker than starting afresh.
pub fn Problem.warmed_up(take self) -> Problem {
  proved require stay_within(@forbidden, @domains.size)

  claim every picks: List<Int> { result.allows(picks) == (old self).allows(picks) }
  claim result.domains.size == old @domains.size and result.forbidden == old @forbidden

  example = @solve() else return self
  @starting_from(example)
}

// The same problem, with the example's picks put first.
pub fn Problem.starting_from(take self, example: [Int]) -> Problem {
  proved require example.size == @domains.size

  claim every picks: List<Int> { result.allows(picks) == (old self).allows(picks) }
  claim result.domains.size == old @domains.size and result.forbidden == old @forbidden

  for question, pick in example {
    if @domains[question].find(pick) is some(place) { @domains[question].swap(0, place) }
  }

  self
}

// The same problem, with the picks that the fewest forbidden conditions ask for put first. If much
// is forbidden, that saves the search from backing out of one topic after another. `risky` has more
// conditions to count, which stay allowed.
pub fn Problem.safest_first(take self, risky: [Condition] = []) -> Problem {
  claim every picks: List<Int> { result.allows(picks) == (old self).allows(picks) }
  claim result.domains.size == old @domains.size and result.forbidden == old @forbidden

  var risks = Map<(Size, Int), Int>()
  for condition in @forbidden + risky {
    for test in condition.tests {
      for pick in test.choices { risks.increment((test.question, pick)) }
    }
  }

  for question in 0..@domains.size {
    @domains[question].sort_by_int(pick => risks.get((Size(question), pick)) else 0)
  }

  self
}

// A solution in which `wanted` holds and none of `unwanted` does, if there is one. Which one
// it is depends on how the search is tuned, so it mustn't decide anything that a user sees.
pub fn Problem.solve(
  self,
  wanted: Condition = conditions.always,
  unwanted: [Condition] = [],
) -> List<Int>? {
  proved require stay_within(@forbidden, @domains.size), stay_within(unwanted, @domains.size)
  proved require stays_within(wanted, @domains.size)

  claim if result is some(picks) {
    @allows(picks) and wanted.holds(picks) and avoids(unwanted, picks)
  }

  claim if result is none {
    every picks: List<Int> {
      not (@allows(picks) and wanted.holds(picks) and avoids(unwanted, picks))
    }
  }

  match @attempt(wanted, unwanted) {
    :found(picks) => picks
    :stuck(_) => none
  }
}

// Like `solve`, but if there's no solution, it says which of `wanted`'s questions are to blame.
pub fn Problem.attempt(self, wanted: Condition, unwanted: [Condition] = []) -> Outcome {
  proved require stay_within(@forbidden, @domains.size), stay_within(unwanted, @domains.size)
  proved require stays_within(wanted, @domains.size)

  claim if result is :found(picks) {
    @allows(picks) and wanted.holds(picks) and avoids(unwanted, picks)
  }

  claim if result is :stuck(blamed) {
    every picks: List<Int> {
      if @allows(picks) and avoids(unwanted, picks) {
        any test in wanted.tests { blamed.has(test.question) and not test.passes(picks) }
      }
    }
  }

  var domains = copy @domains
  narrow(edit domains, wanted)
  if domains.find_where(domain => domain.is_empty()) is some(question) { return :stuck([question]) }
  var failures = Failures {}
  search(edit domains, @forbidden, unwanted, edit failures)
}

// The solution in which `wanted` holds that a fixed rule picks, however the search is tuned. It
// starts from the first pick of every domain, and takes the broken condition with the fewest ways
// out. It leaves by the first of those if any solution does, and otherwise rules that way out.
// `example` is any solution in which `wanted` holds, and doesn't affect the result.
pub fn Problem.first_solution(self, wanted: Condition, take example: List<Int>) -> List<Int> {
  proved require stay_within(@forbidden, @domains.size), stays_within(wanted, @domains.size)
  proved require @allows(example), wanted.holds(example)

  claim @allows(result), wanted.holds(result)
  claim terminates
  claim never panics except ["deep recursion"]

  var domains = copy @domains, known = example
  narrow(edit domains, wanted)
  loop {
    decreases domains.sum(domain => domain.size)

    invariant domains.size == @domains.size, fits(domains, known), avoids(@forbidden, known)
    invariant every picks: List<Int> {
      if fits(domains, picks) { fits(@domains, picks) and wanted.holds(picks) }
    }

    prove every domain in domains { not domain.is_empty() }
    guess = domains.map(domain => domain[0])
    broken = holding(@forbidden, guess).min_by(each => ways_out(each, domains)) else return guess
    prove @forbidden.has(broken) and broken.holds(guess) and not broken.holds(known)
    test = broken.tests.first_where(each => can_fail(each, domains))
      else panic("the known solution avoids the condition")

    if test.passes(known) {
      var failures = Failures {}
      escaping = search(edit domains, @forbidden, [Condition { tests: [test] }], edit failures)
      if escaping is :found(picks) { known = picks }
    }

    has_to_pass = test.passes(known)
    half = domains[test.question].filter(pick => test.choices.has(pick) == has_to_pass)
    prove half.size < domains[test.question].size
    domains[test.question] = half
  }
}

fn narrow(edit domains: List<List<Int>>, condition: Condition) {
  proved require stays_within(condition, domains.size)

  claim domains.size == old domains.size
  claim every picks: List<Int> {
    fits(domains, picks) == (fits(old domains, picks) and condition.holds(picks))
  }

  claim every question in 0..domains.size {
    every pick in (old domains)[question] {
      domains[question].has(pick)
        or any test in condition.tests { test.question == question and not test.choices.has(pick) }
    }
  }

  for test in condition.tests {
    domains[test.question].retain(pick => test.choices.has(pick))
  }
}

// `blamed` lists questions whose domains alone leave no solution, whatever the others pick.
pub type Outcome = found(List<Int>) | stuck(blamed: List<Size>)

// How often a search has found no way to avoid each condition.
data Failures { counts: Map<Condition, Int> = Map() }

spec fn Failures.are_among(self, forbidden: [Condition], unwanted: [Condition]) -> Bool {
  every condition, _ in @counts { forbidden.has(condition) or unwanted.has(condition) }
}

spec fn explains(
  blamed: [Size],
  domains: [List<Int>],
  forbidden: [Condition],
  unwanted: [Condition],
) -> Bool {
  every picks: List<Int> {
    if picks.size == domains.size and avoids(forbidden, picks) and avoids(unwanted, picks) {
      any question in blamed {
        question < domains.size and not domains[question].has(picks[question])
      }
    }
  }
}

// Guesses the first pick of every domain. If that breaks a condition, it splits one question's
// domain into the picks that escape the most urgent condition and the rest, and tries each half.
// The second half is skipped if the question had no part in the first one's failure. Without that,
// every unrelated topic would double the time.
fn search(
  edit domains: List<List<Int>>,
  forbidden: [Condition],
  unwanted: [Condition],
  edit failures: Failures,
) -> Outcome {
  proved require every domain in domains { not domain.is_empty() }
  proved require stay_within(forbidden, domains.size), stay_within(unwanted, domains.size)
  proved require failures.are_among(forbidden, unwanted)
  decreases domains.sum(domain => domain.size)

  claim domains == old domains, failures.are_among(forbidden, unwanted)
  claim if result is :found(picks) {
    fits(domains, picks) and avoids(forbidden, picks) and avoids(unwanted, picks)
  }

  claim if result is :stuck(blamed) { explains(blamed, domains, forbidden, unwanted) }

  guess = domains.map(domain => domain[0])
  threat = most_urgent(guess, domains, forbidden, unwanted, failures) else return :found(guess)
  test = threat.tests.first_where(each => can_fail(each, domains)) else {
    failures.counts.increment(threat)
    return :stuck(threat.tests.map(each => each.question))
  }

  whole = copy domains[test.question]
  domains[test.question] = whole.filter(pick => not test.choices.has(pick))
  escaping = search(edit domains, forbidden, unwanted, edit failures)
  domains[test.question] = whole
  :stuck(first_blamed) = escaping else return escaping
  if not first_blamed.has(test.question) { return escaping }

  domains[test.question] = whole.filter(pick => test.choices.has(pick))
  staying = search(edit domains, forbidden, unwanted, edit failures)
  domains[test.question] = whole
  :stuck(second_blamed) = staying else return staying
  if not second_blamed.has(test.question) { return staying }

  failures.counts.increment(threat)
  :stuck(first_blamed + second_blamed.filter(question => not first_blamed.has(question)))
}

// The condition to split on, or none if the guess breaks none. One that has failed before may be
// chosen even if the guess avoids it for now.
fn most_urgent(
  guess: [Int],
  domains: [List<Int>],
  forbidden: [Condition],
  unwanted: [Condition],
  failures: Failures,
) -> Condition? {
  proved require stay_within(forbidden, domains.size), stay_within(unwanted, domains.size)
  proved require fits(domains, guess), failures.are_among(forbidden, unwanted)

  claim if result is some(threat) {
    (forbidden.has(threat) or unwanted.has(threat))
      and every test in threat.tests { can_pass(test, domains) }
  } else {
    avoids(forbidden, guess) and avoids(unwanted, guess)
  }

  var threats = holding(forbidden, guess) + holding(unwanted, guess)
  if threats.is_empty() { return none }
  for failed, _ in failures.counts {
    if failed.tests.all(test => can_pass(test, domains)) { threats.push(failed) }
  }

  threats.max_by(threat => urgency(threat, domains, failures))
}

// Dead ends and forced moves are the most urgent, then the conditions that have failed most, and
// then those with the fewest ways out. Without the failures, a wide condition that can't be avoided
// would wait behind all the narrow ones, and fail again for every combination of their picks.
fn urgency(threat: Condition, domains: [List<Int>], failures: Failures) -> (Int, Int, Int) {
  proved require stays_within(threat, domains.size)

  ways = ways_out(threat, domains)
  (-min(ways, 2), failures.counts.get(threat) else 0, -ways)
}

fn ways_out(condition: Condition, domains: [List<Int>]) -> Size {
  proved require stays_within(condition, domains.size)

  condition.tests.count(test => can_fail(test, domains))
}

fn holding(all: [Condition], picks: [Int]) -> List<Condition> {
  all.filter(condition => condition.holds(picks))
}

fn can_fail(test: Test, domains: [List<Int>]) -> Bool {
  domains[test.question].any(pick => not test.choices.has(pick))
}

fn can_pass(test: Test, domains: [List<Int>]) -> Bool {
  proved require test.question < domains.size

  domains[test.question].any(pick => test.choices.has(pick))
}
