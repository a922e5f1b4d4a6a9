// Chooses what to ask next.
//
// A question is worth asking if there are two ways to finish the interview that differ in a rating
// or a notice, and agree on every other question that both of them ask. If the bans tie it to
// others, those may differ too. After a skip, it's enough that one of its answers would narrow a
// range or settle a notice.
//
// To find one, the questions are *freed* in turn, which lets two ways to finish differ in them.
// One that makes no difference stays free while the later ones are tried. Otherwise two answers
// that the bans tie together would each look unable to change.
import ./answers { Answer }
import ./completions { is_what_is_left }
import ./conditions { left_out, not_asked }
import ./detours
import ./narrowing
import ./outlook { Outlook }
import ./questionnaire { Question, Questionnaire }
import ./relevance { can_change, has_a_stake, is_informative, is_sure_to_apply, is_unsettled }
import ./search { Problem }
import ./skipping { is_put_off }
import ./stakes { Stakes }

// `outlooks` has one for each region, and they can't all be final. It only returns none if the
// questions that aren't put off can't change the outcome by themselves, and none is informative.
pub fn choose(
  form: Questionnaire,
  given: [Answer],
  open: Problem,
  outlooks: [Outlook],
  skipped: [Size],
) -> Size? {
  proved require is_what_is_left(open, form, given), outlook.are_exact(outlooks, form, given)
  proved require relevance.is_undecided(form, given)

  claim if result is some(next) { relevance.is_worth_asking(next, form, given, skipped) }
  claim if result is none {
    not skipped.is_empty() and skipping.nothing_else_is_left(form, given, skipped)
  }

  at_stake = stakes.of(form, given, open, outlooks)
  put_off = skipping.put_off(form, given, open, skipped)
  ranked = candidates(at_stake.weights, put_off, form, given, open, skipped)

  // Those that bear on no stake are free from the start, so they're never asked in place of one
  // that does.
  var idle = at_stake.weightless(form, given, open)
  if not skipped.is_empty() and ranked.first() is some(best) {
    idle = freeing_the_put_off(idle, best, put_off, at_stake, form, given, open)
  }

  wanted = try first_useful(ranked, idle, at_stake, form, given, open, outlooks, skipped)
  next = detours.leading_to(wanted, form, given, open, skipped)
  proof stakes.what_leads_to_a_stake_is_rated(next, wanted, at_stake, form, given, open)
  next
}

spec fn is_a_candidate(
  question: Size,
  form: Questionnaire,
  given: [Answer],
  skipped: [Size],
) -> Bool {
  question < form.questions.size
    and has_a_stake(question, form, given)
    and not is_put_off(question, form, given, skipped)
}

// They're all candidates. None that's unsettled is missing, or comes after one that may not apply
// if it's sure to.
spec fn is_a_ranking(
  ranked: [Size],
  form: Questionnaire,
  given: [Answer],
  skipped: [Size],
) -> Bool {
  (every question in ranked { is_a_candidate(question, form, given, skipped) })
    and (every question: Size {
      if is_a_candidate(question, form, given, skipped) and is_unsettled(question, form, given) {
        ranked.has(question)
      }
    })
    and every place, other in ranked {
      every question in ranked[place..] {
        is_sure_to_apply(other, form, given) or not is_sure_to_apply(question, form, given)
      }
    }
}

// The questions that have some weight, still have a choice and aren't put off, with the most useful
// first. A topic that has been opened is finished before another starts. After that, a heavier
// question is better, so those that could reach the oldest bands come early. Follow-ups that may
// not apply come last, since asking one takes a detour through its parents.
fn candidates(
  weights: [Size],
  put_off: [Bool],
  form: Questionnaire,
  _given: [Answer],
  open: Problem,
  _skipped: [Size],
) -> List<Size> {
  proved require is_what_is_left(open, form, _given)
  proved require weights.size == form.questions.size, put_off.size == form.questions.size
  proved require every question, weight in weights {
    (weight != 0 and not put_off[question]) == is_a_candidate(question, form, _given, _skipped)
  }

  claim is_a_ranking(result, form, _given, _skipped)

  var ready = List<Size>(), waiting = List<Size>()
  for index, domain in open.domains {
    invariant every done in ready {
      is_a_candidate(done, form, _given, _skipped) and is_sure_to_apply(done, form, _given)
    }

    invariant every done in waiting {
      is_a_candidate(done, form, _given, _skipped) and not is_sure_to_apply(done, form, _given)
    }

    invariant every done in 0..index {
      if is_a_candidate(done, form, _given, _skipped) and is_unsettled(done, form, _given) {
        ready.has(done) or waiting.has(done)
      }
    }

    // This step keeps the search for the invariants short.
    prove if is_unsettled(index, form, _given) {
      any a in domain {
        any b in domain { a != b and a != not_asked and b != not_asked }
      }
    }

    if put_off[index] { continue }
    if weights[index] == 0 or domain.count(pick => pick != not_asked) < 2 { continue }
    if open.solve(left_out(index)) is none { ready.push(index) } else { waiting.push(index) }
  }

  ready.sort_by(index => (not is_opened(form.questions[index], open), -weights[index]))
  ready + waiting
}

// Whether it's a follow-up whose parents have all been answered.
fn is_opened(question: Question, open: Problem) -> Bool {
  parents = question.asked_if.tests
  not parents.is_empty() and parents.all(test => open.domains[test.question].size == 1)
}

// The questions can't change the outcome, and include all those that bear on no stake.
spec fn are_idle(free: [Size], form: Questionnaire, given: [Answer]) -> Bool {
  not can_change(free, form, given)
    and (every question in free { question < form.questions.size })
    and every question in 0..form.questions.size {
      free.has(question) or has_a_stake(question, form, given)
    }
}

// Frees the questions that are put off too, so that they don't hold back one that the bans tie to
// them. That's slow, so it's left out if the best candidate makes a difference anyway.
fn freeing_the_put_off(
  idle: [Size],
  best: Size,
  put_off: [Bool],
  at_stake: Stakes,
  form: Questionnaire,
  given: [Answer],
  open: Problem,
) -> List<Size> {
  proved require at_stake.are_left(form, given, open), are_idle(idle, form, given)
  proved require best < form.questions.size, put_off.size == form.questions.size

  claim are_idle(result, form, given)

  var free = copy idle
  if at_stake.can_turn_on(free + [best], form, given, open) { return free }

  for question, may_be_tied in stakes.involved_in(form.bans.map(ban => ban.when), form.questions) {
    invariant are_idle(free, form, given)

    if not may_be_tied or not put_off[question] or at_stake.weights[question] == 0 { continue }

    // One that makes a difference can't stay free, or every later question would seem to.
    free.push(question)
    if at_stake.can_turn_on(free, form, given, open) { _ = free.pop() }
  }

  free
}

// The question can change the outcome, and is either sure to apply or worth a detour. After a skip,
// it may be informative instead.
spec fn is_useful(question: Size, form: Questionnaire, given: [Answer], skipped: [Size]) -> Bool {
  is_a_candidate(question, form, given, skipped)
    and is_unsettled(question, form, given)
    and (is_sure_to_apply(question, form, given)
      or relevance.only_detours_are_left(form, given, skipped))
    and (relevance.matters(question, form, given)
      or (not skipped.is_empty() and is_informative(question, form, given)))
}

// Frees the ranked questions in turn, until one makes a difference.
fn first_useful(
  ranked: [Size],
  idle: [Size],
  at_stake: Stakes,
  form: Questionnaire,
  given: [Answer],
  open: Problem,
  outlooks: [Outlook],
  skipped: [Size],
) -> Size? {
  proved require is_a_ranking(ranked, form, given, skipped), are_idle(idle, form, given)
  proved require at_stake.are_left(form, given, open), outlook.are_exact(outlooks, form, given)
  proved require relevance.is_undecided(form, given)

  claim if result is some(question) {
    is_useful(question, form, given, skipped)
  } else {
    not skipped.is_empty() and skipping.nothing_else_is_left(form, given, skipped)
  }

  var free = copy idle
  for place, question in ranked {
    // None of those that were tried so far is useful.
    invariant free == idle + ranked[..place] and not can_change(free, form, given)
    invariant skipped.is_empty()
      or every done in ranked[..place] { not is_informative(done, form, given) }

    free.push(question)
    if at_stake.can_turn_on(free, form, given, open) {
      // The outcome can change with this question free, and couldn't with just the others.
      prove relevance.matters(question, form, given)
      proof the_first_that_matters_is_useful(place, ranked, idle, form, given, skipped)
      return question
    }

    // The bans may only let it change along with a skipped question, and so let it decide that one.
    if not skipped.is_empty() and narrows_if_asked(question, form, given, open, outlooks) {
      proof relevance.the_informative_is_worth_asking(question, form, given, skipped)
      return question
    }
  }

  proof nothing_was_missed(ranked, idle, form, given, skipped)
  none
}

// Whether it can be asked now, and has an answer that would narrow a range or settle a notice.
fn narrows_if_asked(
  question: Size,
  form: Questionnaire,
  given: [Answer],
  open: Problem,
  outlooks: [Outlook],
) -> Bool {
  proved require question < form.questions.size, has_a_stake(question, form, given)
  proved require is_what_is_left(open, form, given), outlook.are_exact(outlooks, form, given)

  claim result == is_informative(question, form, given)

  open.solve(left_out(question)) is none
    and narrowing.some_answer_narrows(question, form, given, open, outlooks)
}

proof fn the_first_that_matters_is_useful(
  place: Int,
  ranked: [Size],
  idle: [Size],
  form: Questionnaire,
  given: [Answer],
  skipped: [Size],
) {
  require is_a_ranking(ranked, form, given, skipped), are_idle(idle, form, given)
  require 0 <= place < ranked.size, not can_change(idle + ranked[..place], form, given)
  require relevance.matters(ranked[place], form, given)

  claim is_useful(ranked[place], form, given, skipped)

  relevance.what_matters_is_unsettled(ranked[place], form, given)
  if not is_sure_to_apply(ranked[place], form, given) {
    prove every question: Size {
      if is_sure_to_apply(question, form, given) {
        not skipping.waits(question, form, given, skipped)
      }
    } by {
      if skipping.waits(question, form, given, skipped) {
        skipping.what_waits_may_not_apply(question, form, given, skipped)
      }
    }

    relevance.detours_come_last(idle + ranked[..place], form, given, skipped)
  }
}

proof fn nothing_was_missed(
  ranked: [Size],
  idle: [Size],
  form: Questionnaire,
  given: [Answer],
  skipped: [Size],
) {
  require is_a_ranking(ranked, form, given, skipped), are_idle(idle, form, given)
  require relevance.is_undecided(form, given), not can_change(idle + ranked, form, given)
  require skipped.is_empty()
    or every question in ranked { not is_informative(question, form, given) }

  claim not skipped.is_empty() and skipping.nothing_else_is_left(form, given, skipped)

  if skipped.is_empty() { relevance.some_question_decides(idle + ranked, form, given) }

  prove every question: Size {
    if is_informative(question, form, given) { skipped.has(question) }
  } by {
    if not skipped.has(question) {
      relevance.the_informative_is_worth_asking(question, form, given, skipped)
      if skipping.waits(question, form, given, skipped) {
        skipping.what_waits_may_not_apply(question, form, given, skipped)
      }
    }
  }

  skipping.the_rest_were_tried(idle + ranked, form, given, skipped)
}
