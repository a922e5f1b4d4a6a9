// A *clash* is a group of answers that rules out a goal, so every solution loses one of them. This
// module says how many answers some clashes must cost between them.
import ./answers { Answer }

pub type Clashes = List<List<Answer>>

pub spec fn resolves(lost: [Answer], all: [List<Answer>]) -> Bool {
  every clash in all {
    any answer in clash { lost.has(answer) }
  }
}

pub spec fn cost_at_least(all: [List<Answer>], least: Int) -> Bool {
  every lost: List<Answer> {
    if resolves(lost, all) { lost.size >= least }
  }
}

// The fewest answers that include one of each clash. If that's more than `limit`, it may stop at
// any lower number that's still over the limit.
pub fn cost(all: Clashes, limit: Int) -> Int {
  decreases (all.size, all.sum(clash => clash.size))

  claim cost_at_least(all, result)

  smallest = all.min_by(clash => clash.size) else return 0
  apart = count_apart(all)
  if apart > limit { return apart }
  answer = smallest.max_by(each => all.count(clash => clash.has(each))) else return limit + 1

  // Without this, every unrelated topic would multiply the time.
  topic = linked_to(smallest, all)
  others = all.filter(clash => not clash.any(each => topic.has(each)))
  if not others.is_empty() {
    linked = all.filter(clash => clash.all(each => topic.has(each)))
    prove not others[0].is_empty() and not topic.has(others[0][0])
    first = cost(linked, limit - count_apart(others))
    rest = cost(others, limit - first)
    proof topics_add_up(all, topic, linked, first, others, rest)
    return first + rest
  }

  fewer = all.filter(clash => not clash.has(answer))
  if_lost = 1 + cost(fewer, limit - 1)
  narrower = all.map(clash => clash.filter(each => each != answer))
  if_kept = cost(narrower, min(limit, if_lost - 1))
  proof lost_or_kept(all, answer, fewer, narrower, min(if_lost, if_kept))
  min(if_lost, if_kept)
}

proof fn topics_add_up(
  all: Clashes,
  topic: Set<Answer>,
  linked: Clashes,
  first: Int,
  others: Clashes,
  rest: Int,
) {
  require every clash in linked {
    all.has(clash) and every each in clash { topic.has(each) }
  }

  require every clash in others {
    all.has(clash) and every each in clash { not topic.has(each) }
  }

  require cost_at_least(linked, first), cost_at_least(others, rest)

  claim cost_at_least(all, first + rest)

  prove every lost: List<Answer> {
    if resolves(lost, all) { lost.size >= first + rest }
  } by {
    prove resolves(lost.filter(each => topic.has(each)), linked)
    prove resolves(lost.filter(each => not topic.has(each)), others)
  }
}

proof fn lost_or_kept(all: Clashes, answer: Answer, fewer: Clashes, narrower: Clashes, least: Int) {
  require every clash in fewer { all.has(clash) and not clash.has(answer) }
  require narrower == all.map(clash => clash.filter(each => each != answer))
  require cost_at_least(fewer, least - 1), cost_at_least(narrower, least)

  claim cost_at_least(all, least)

  prove every lost: List<Answer> {
    if resolves(lost, all) { lost.size >= least }
  } by {
    prove resolves(lost.filter(each => each != answer), fewer)
  }
}

// Counts some clashes that have no answer in common, and so each cost one.
fn count_apart(all: Clashes) -> Int {
  claim cost_at_least(all, result)

  var used = Set<Answer>(), apart = 0
  for clash in all.sorted_by(each => each.size) {
    invariant every lost: List<Answer> {
      if resolves(lost, all) { lost.count(answer => used.has(answer)) >= apart }
    }

    if clash.any(answer => used.has(answer)) { continue }
    used.extend(clash)
    apart += 1
  }

  apart
}

// The answers that a chain of overlapping clashes leads to from `start`.
fn linked_to(start: [Answer], all: Clashes) -> Set<Answer> {
  claim every answer in start { result.has(answer) }

  // Each pass adds at least one clash, or is the last.
  var linked = Set.of(start)
  for _ in 0..all.size {
    size_before = linked.size
    for clash in all {
      if clash.any(answer => linked.has(answer)) { linked.extend(clash) }
    }

    if linked.size == size_before { break }
  }

  linked
}
