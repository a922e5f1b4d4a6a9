// A *clash* is a group of answers that rules out a goal, so every solution loses one of them. This
// module says how many answers some clashes must cost between them.
import ./answers { Answer }

pub type Clashes = List<List<Answer>>

// The fewest answers that include one of each clash. If that's more than `limit`, it may stop at
// any lower number that's still over the limit.
pub fn cost(all: Clashes, limit: Int) -> Int {
  smallest = all.min_by(clash => clash.size) else return 0
  apart = count_apart(all)
  if apart > limit { return apart }
  answer = smallest.max_by(each => all.count(clash => clash.has(each))) else return limit + 1

  // Without this, every unrelated topic would multiply the time.
  topic = linked_to(smallest, all)
  others = all.filter(clash => not clash.any(each => topic.has(each)))
  if not others.is_empty() {
    linked = all.filter(clash => clash.all(each => topic.has(each)))
    first = cost(linked, limit - count_apart(others))
    return first + cost(others, limit - first)
  }

  if_lost = 1 + cost(all.filter(clash => not clash.has(answer)), limit - 1)
  narrower = all.map(clash => clash.filter(each => each != answer))
  min(if_lost, cost(narrower, min(limit, if_lost - 1)))
}

// Counts some clashes that have no answer in common, and so each cost one.
fn count_apart(all: Clashes) -> Int {
  var used = Set<Answer>(), apart = 0
  for clash in all.sorted_by(each => each.size) {
    if clash.any(answer => used.has(answer)) { continue }
    used.extend(clash)
    apart += 1
  }

  apart
}

// The answers that a chain of overlapping clashes leads to from `start`.
fn linked_to(start: [Answer], all: Clashes) -> Set<Answer> {
  var linked = Set.of(start), size_before = 0
  while linked.size > size_before {
    size_before = linked.size
    for clash in all {
      if clash.any(answer => linked.has(answer)) { linked.extend(clash) }
    }
  }

  linked
}
