// Finds a pick for each question that avoids a list of forbidden conditions. Every question that
// the library asks itself, such as "could this app still be rated 12?", is put in that form.
import ./conditions { Condition, Test }

// `domains` has the picks that each question may take. Earlier ones are tried first.
pub data Problem { domains: List<List<Int>>, forbidden: List<Condition> }

pub spec fn Problem.allows(self, picks: [Int]) -> Bool {
  fits(@domains, picks) and avoids(@forbidden, picks)
}

pub spec fn fits(domains: [List<Int>], picks: [Int]) -> Bool {
  picks.size == domains.size and every question, domain in domains { domain.has(picks[question]) }
}

pub spec fn avoids(forbidden: [Condition], picks: [Int]) -> Bool {
  every condition in forbidden { not condition.holds(picks) }
}

// The same problem, with only the solutions in which `condition` holds.
pub fn Problem.requiring(take self, condition: Condition) -> Problem {
  claim every picks: List<Int> {
    result.allows(picks) == ((old self).allows(picks) and condition.holds(picks))
  }

  for test in condition.tests {
    @domains[test.question].retain(pick => test.choices.has(pick))
  }

  self
}

// The same problem, with only the solutions in which none of `conditions` holds.
pub fn Problem.avoiding(take self, conditions: [Condition]) -> Problem {
  claim every picks: List<Int> {
    result.allows(picks) == ((old self).allows(picks) and avoids(conditions, picks))
  }

  @forbidden.extend(conditions)
  self
}

pub fn Problem.solve(self) -> List<Int>? {
  claim if result is some(picks) { @allows(picks) }
  claim if result is none {
    every picks: List<Int> { not @allows(picks) }
  }

  if @domains.any(domain => domain.is_empty()) { return none }
  var domains = copy @domains
  match search(edit domains, @forbidden) {
    :found(picks) => picks
    :stuck(_) => none
  }
}

// `blamed` lists questions whose domains alone leave no solution, whatever the others pick.
type Outcome = found(List<Int>) | stuck(blamed: List<Size>)

spec fn explains(blamed: [Size], domains: [List<Int>], forbidden: [Condition]) -> Bool {
  every picks: List<Int> {
    if picks.size == domains.size and avoids(forbidden, picks) {
      any question in blamed {
        question < domains.size and not domains[question].has(picks[question])
      }
    }
  }
}

// Guesses the first pick of every domain. If that breaks a condition, it splits one question's
// domain into the picks that escape the condition and the rest, and tries each half. The second
// half is skipped if the question had no part in the first one's failure. Without that, every
// unrelated topic would double the time.
fn search(edit domains: List<List<Int>>, forbidden: [Condition]) -> Outcome {
  claim domains == old domains
  claim if result is :found(picks) { fits(domains, picks) and avoids(forbidden, picks) }
  claim if result is :stuck(blamed) { explains(blamed, domains, forbidden) }

  guess = domains.map(domain => domain[0])
  broken = tightest_broken(forbidden, domains, guess) else return :found(guess)
  test = broken.tests.first_where(each => can_fail(each, domains))
    else return :stuck(broken.tests.map(each => each.question))

  whole = copy domains[test.question]
  domains[test.question] = whole.filter(pick => not test.choices.has(pick))
  escaping = search(edit domains, forbidden)
  domains[test.question] = whole
  :stuck(first_blamed) = escaping else return escaping
  if not first_blamed.has(test.question) { return escaping }

  domains[test.question] = whole.filter(pick => test.choices.has(pick))
  staying = search(edit domains, forbidden)
  domains[test.question] = whole
  :stuck(second_blamed) = staying else return staying
  if not second_blamed.has(test.question) { return staying }

  :stuck(first_blamed + second_blamed.filter(question => not first_blamed.has(question)))
}

// Of the conditions that hold for `guess`, the one with the fewest ways out, so that dead ends and
// forced moves come first.
fn tightest_broken(forbidden: [Condition], domains: [List<Int>], guess: [Int]) -> Condition? {
  claim (result is none) == avoids(forbidden, guess)
  claim if result is some(broken) { forbidden.has(broken) }

  forbidden
    .filter(condition => condition.holds(guess))
    .min_by(condition => condition.tests.count(each => can_fail(each, domains)))
}

fn can_fail(test: Test, domains: [List<Int>]) -> Bool {
  domains[test.question].any(pick => not test.choices.has(pick))
}
