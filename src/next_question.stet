// Chooses what to ask next.
//
// A question is worth asking if there are two ways to finish the interview that differ in a rating
// or a notice, and agree on every other question that both of them ask. The search finds such a
// pair as one solution of a problem that has two copies of each question.
import ./conditions { Condition, Test, not_asked }
import ./outlook { Outlook }
import ./questionnaire { Question, Questionnaire }
import ./search { Problem }

// Something that could still go either way: that a region reaches some band, or shows some notice.
// It happens if any of the triggers holds.
data Stake { triggers: List<Condition> }

// `open` allows the ways in which the interview may still be finished. `outlooks` has one for each
// region, and they can't all be final.
pub fn choose(form: Questionnaire, open: Problem, outlooks: [Outlook]) -> Size {
  claim every picks: List<Int> {
    if open.allows(picks) { applies(result, picks) }
  }

  stakes = stakes_of(form, open, outlooks)
  pair = twins(open)

  // A question that makes no difference stays free to differ while the later ones are tried.
  // Otherwise two answers that the bans tie together would each look unable to change.
  var free = List<Size>()
  for question in candidates(form.questions, open, stakes) {
    free.push(question)
    changing = questionnaire.with_follow_ups(form.questions, free)
    close_pair = (copy pair).avoiding(disagreements(open.domains, free))
    if stakes.any(stake => can_split(stake, close_pair, changing)) {
      return leading_to(question, form.questions, open)
    }
  }

  panic("an outcome that isn't final depends on some question")
}

pub spec fn applies(question: Size, picks: [Int]) -> Bool {
  question < picks.size and picks[question] != not_asked
}

fn stakes_of(form: Questionnaire, open: Problem, outlooks: [Outlook]) -> List<Stake> {
  var stakes = List<Stake>()
  for index, prospect in outlooks {
    if prospect.is_final() { continue }
    rows = form.regions[index].rows.filter(row => open.solve(row.when) is not none)
    for band in prospect.lowest + 1..=prospect.highest {
      stakes.push(Stake { triggers: outlook.reaching(rows, band) })
    }

    for notice in prospect.undecided_notices {
      stakes.push(Stake { triggers: outlook.showing(rows, notice) })
    }
  }

  stakes
}

// The questions that still have a choice, with the most useful first. A topic that has been opened
// is finished before another starts. After that, a question is better the more stakes it bears on,
// itself or through its follow-ups, so those that could reach the oldest bands come early.
// Follow-ups that may not apply come last, since asking one takes a detour through its parents.
fn candidates(questions: [Question], open: Problem, stakes: [Stake]) -> List<Size> {
  var weights = List.filled(questions.size, 0)
  for stake in stakes {
    tested = stake.triggers.flat_map(trigger => trigger.tests.map(test => test.question))
    for index, is_involved in questionnaire.with_parents(questions, tested) {
      if is_involved { weights[index] += 1 }
    }
  }

  var ready = List<Size>(), waiting = List<Size>()
  for index, domain in open.domains {
    if domain.count(pick => pick != not_asked) < 2 { continue }
    if open.solve(left_out(index)) is none { ready.push(index) } else { waiting.push(index) }
  }

  ready.sort_by(
    index => (weights[index] == 0, not is_opened(questions[index], open), -weights[index])
  )
  ready + waiting
}

fn left_out(question: Size) -> Condition {
  Condition { tests: [Test { question, choices: [not_asked] }] }
}

// Whether it's a follow-up whose parents have all been answered.
fn is_opened(question: Question, open: Problem) -> Bool {
  parents = question.asked_if.tests
  not parents.is_empty() and parents.all(test => open.domains[test.question].size == 1)
}

// Each solution is two solutions of `open`, one after the other.
fn twins(open: Problem) -> Problem {
  Problem {
    domains: open.domains + open.domains,
    forbidden: open.forbidden + for_second_twin(open.forbidden, open.domains.size),
  }
}

fn for_second_twin(all: [Condition], question_count: Size) -> List<Condition> {
  all.map(condition => Condition {
    tests: condition.tests.map(test => Test { ..test, question: test.question + question_count }),
  })
}

// The ways for the twins to give different answers to a question that isn't free.
fn disagreements(domains: [List<Int>], free: [Size]) -> List<Condition> {
  var found = List<Condition>()
  for question, domain in domains {
    options = domain.filter(pick => pick != not_asked)
    if free.has(question) or options.size == 1 { continue }
    for option in options {
      first = Test { question, choices: [option] }
      second = Test {
        question: question + domains.size,
        choices: options.filter(other => other != option),
      }

      found.push(Condition { tests: [first, second] })
    }
  }

  found
}

// Whether the stake can happen for the first twin and not for the second. Only a trigger that tests
// a question whose pick is `changing` between them can do that.
fn can_split(stake: Stake, pair: Problem, changing: [Bool]) -> Bool {
  able = stake.triggers.filter(trigger => trigger.tests.any(test => changing[test.question]))
  if able.is_empty() { return false }
  unwanted = for_second_twin(stake.triggers, changing.size)
  able.any(trigger => pair.solve(trigger, unwanted) is not none)
}

// The question itself if it's sure to apply, or else the parent that has to be asked to find out.
fn leading_to(wanted: Size, questions: [Question], open: Problem) -> Size {
  claim every picks: List<Int> {
    if open.allows(picks) { applies(result, picks) }
  }

  var question = wanted
  loop {
    picks = open.solve(left_out(question)) else return question
    parent = questions[question].asked_if.tests.first_where(test => not test.passes(picks))
      else panic("a follow-up is only left out because of a parent")
    question = parent.question
  }
}
