// Searches for two solutions of a problem at once, as one solution of a problem that has two copies
// of each question. Its picks are those of the first twin, and then those of the second.
import ./conditions { Condition, Test, not_asked }
import ./search { Problem, avoids, stay_within }

// Apart from the free questions, the two agree on every question that both of them ask.
pub spec fn differ_only_in(free: [Size], a: [Int], b: [Int]) -> Bool {
  a.size == b.size
    and every question in 0..a.size { free.has(question) or not disagree(question, a, b) }
}

pub spec fn disagree(question: Int, a: [Int], b: [Int]) -> Bool {
  0 <= question < min(a.size, b.size)
    and a[question] != not_asked
    and b[question] != not_asked
    and a[question] != b[question]
}

pub spec fn is_pair_of(open: Problem, both: [Int]) -> Bool {
  count = open.domains.size
  both.size == 2 * count and open.allows(both[..count]) and open.allows(both[count..])
}

// Each solution is two solutions of `open`, one after the other.
pub fn of(open: Problem) -> Problem {
  proved require open.is_over(open.domains.size)

  claim result.is_over(2 * open.domains.size)
  claim every both: List<Int> { result.allows(both) == is_pair_of(open, both) }

  Problem {
    domains: open.domains + open.domains,
    forbidden: open.forbidden + for_second_twin(open.forbidden, open.domains.size),
  }
}

// The ways for the twins to give different answers to a question that isn't free.
pub fn disagreements(open: Problem, free: [Size]) -> List<Condition> {
  spec count = open.domains.size

  claim stay_within(result, 2 * count)
  claim every both: List<Int> {
    if is_pair_of(open, both) {
      avoids(result, both) == differ_only_in(free, both[..count], both[count..])
    }
  }

  var found = List<Condition>()
  for question, domain in open.domains {
    invariant every both: List<Int> {
      if is_pair_of(open, both) {
        avoids(found, both) == every done in 0..question {
          free.has(done) or not disagree(done, both[..count], both[count..])
        }
      }
    }

    if free.has(question) { continue }
    found.append(mismatches(question, question + open.domains.size, domain))
  }

  found
}

// The ways for two questions with this domain both to be asked, and to get different answers.
fn mismatches(first: Size, second: Size, domain: [Int]) -> List<Condition> {
  claim stay_within(result, max(first, second) + 1)
  claim every both: List<Int> {
    if max(first, second) < both.size and domain.has(both[first]) and domain.has(both[second]) {
      avoids(result, both)
        == (both[first] == not_asked or both[second] == not_asked or both[first] == both[second])
    }
  }

  options = domain.filter(pick => pick != not_asked)
  if options.size == 1 { return [] }
  options.map(option => Condition {
    tests: [
      Test { question: first, choices: [option] },
      Test { question: second, choices: options.filter(other => other != option) },
    ],
  })
}

// Whether one of the triggers can hold for the first twin while none holds for the second. Only a
// trigger that tests a question whose pick is `changing` between them can do that.
pub fn can_split(triggers: [Condition], pair: Problem, changing: [Bool]) -> Bool {
  spec count = changing.size

  proved require pair.is_over(2 * count) and stay_within(triggers, count)
  proved require every both: List<Int> {
    if pair.allows(both) {
      every question in 0..count {
        changing[question] or both[question] == both[question + count]
      }
    }
  }

  claim result == any both: List<Int> {
    pair.allows(both) and not avoids(triggers, both[..count]) and avoids(triggers, both[count..])
  }

  able = triggers.filter(trigger => trigger.tests.any(test => changing[test.question]))
  if able.is_empty() { return false }
  unwanted = for_second_twin(triggers, changing.size)
  for trigger in able {
    if pair.solve(trigger, unwanted) is not none { return true }
  }

  false
}

fn for_second_twin(all: [Condition], count: Size) -> List<Condition> {
  proved require stay_within(all, count), count <= 1 << 48

  claim stay_within(result, 2 * count)
  claim every both: List<Int> {
    if count <= both.size { avoids(result, both) == avoids(all, both[count..]) }
  }

  all.map(condition => shifted(condition, count))
}

fn shifted(condition: Condition, count: Size) -> Condition {
  proved require search.stays_within(condition, count), count <= 1 << 48

  claim search.stays_within(result, 2 * count)
  claim every both: List<Int> {
    if count <= both.size { result.holds(both) == condition.holds(both[count..]) }
  }

  Condition { tests: condition.tests.map(test => Test { ..test, question: test.question + count }) }
}
