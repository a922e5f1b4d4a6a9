// Chooses what to ask next.
//
// A question is worth asking if there are two ways to finish the interview that differ in a rating
// or a notice, and agree on every other question that both of them ask. If the bans tie it to
// others, those may differ too. After a skip, it's enough that one of its answers would narrow a
// range or settle a notice.
import ./answers { Answer }
import ./completions { is_what_is_left }
import ./conditions { left_out, not_asked }
import ./detours
import ./narrowing
import ./outlook { Outlook }
import ./questionnaire { Question, Questionnaire }
import ./relevance { can_change, is_informative, is_sure_to_apply, is_unsettled }
import ./search { Problem }
import ./skipping
import ./stakes
import ./twins

// `outlooks` has one for each region, and they can't all be final. It only returns none if the
// questions that aren't put off can't change the outcome by themselves, and none is informative.
pub fn choose(
  form: Questionnaire,
  given: [Answer],
  open: Problem,
  outlooks: [Outlook],
  skipped: [Size],
) -> Size? {
  proved require is_what_is_left(open, form, given), outlook.are_exact(outlooks, form, given)
  proved require relevance.is_undecided(form, given)

  claim if result is some(next) { relevance.is_worth_asking(next, form, given, skipped) }
  claim if result is none {
    not skipped.is_empty() and skipping.nothing_else_is_left(form, given, skipped)
  }

  at_stake = stakes.of(form, given, open, outlooks)
  weights = at_stake.weights
  put_off = skipping.put_off(form, given, open, skipped)

  // A question that makes no difference stays free to differ while the later ones are tried.
  // Otherwise two answers that the bans tie together would each look unable to change. Those that
  // bear on no stake are free from the start, so they're never asked in place of one that does.
  var free = at_stake.weightless(form, given, open)

  // Those that are put off are freed next, so that they don't hold back a question that the bans
  // tie to them. That's slow, so it's left out if the best candidate makes a difference anyway.
  ranked = candidates(form.questions, open, weights, put_off)
  if not skipped.is_empty()
      and ranked.first() is some(best)
      and not at_stake.can_turn_on(free + [best], form, given, open) {
    for question, may_be_tied in stakes.involved_in(
      form.bans.map(ban => ban.when),
      form.questions,
    ) {
      invariant every each in at_stake.weightless(form, given, open) { free.has(each) }

      if not may_be_tied or not put_off[question] or weights[question] == 0 { continue }

      // One that makes a difference can't stay free, or every later question would seem to.
      free.push(question)
      if at_stake.can_turn_on(free, form, given, open) { _ = free.pop() }
    }
  }

  spec idle = free
  prove every question in 0..form.questions.size {
    has_a_choice(question, open) == is_unsettled(question, form, given)
      and is_always_asked(question, open) == is_sure_to_apply(question, form, given)
  }

  prove every question, is_put_off in put_off {
    if is_put_off and not skipped.has(question) { not is_sure_to_apply(question, form, given) }
  } by {
    skipping.what_waits_may_not_apply(question, form, given, skipped)
  }

  for index, question in ranked {
    invariant free == idle + ranked[..index] and not can_change(free, form, given)
    invariant skipped.is_empty()
      or every done in ranked[..index] { not is_informative(done, form, given) }

    spec others = free
    free.push(question)
    if at_stake.can_turn_on(free, form, given, open) {
      // The outcome can change with this question free, and couldn't with just the others.
      prove relevance.matters(question, form, given)
      proof relevance.what_matters_is_unsettled(question, form, given)
      prove is_sure_to_apply(question, form, given)
          or relevance.only_detours_are_left(form, given, skipped) by {
        if not is_sure_to_apply(question, form, given) {
          prove every each in 0..form.questions.size {
            if is_always_asked(each, open) and has_a_choice(each, open) {
              others.has(each) or put_off[each]
            }
          }

          relevance.detours_come_last(others, form, given, skipped)
        }
      }

      next = detours.leading_to(question, form, given, open, skipped)
      proof stakes.what_leads_to_a_stake_is_rated(next, question, at_stake, form, given, open)
      return next
    }

    // The bans may only let it change along with a skipped question, and so let it decide that one.
    if not skipped.is_empty()
        and open.solve(left_out(question)) is none
        and narrowing.is_possible(question, form, given, open, outlooks) {
      proof relevance.the_informative_is_worth_asking(question, form, given, skipped)
      return question
    }
  }

  prove not skipped.is_empty() by {
    if skipped.is_empty() { relevance.some_question_decides(free, form, given) }
  }

  prove every question: Size {
    if is_informative(question, form, given) { skipped.has(question) }
  } by {
    if not skipped.has(question) {
      relevance.the_informative_is_worth_asking(question, form, given, skipped)
    }
  }

  proof skipping.the_rest_were_tried(free, form, given, skipped)

  none
}

// The questions that have some weight, still have a choice and aren't put off, with the most useful
// first. A topic that has been opened is finished before another starts. After that, a heavier
// question is better, so those that could reach the oldest bands come early. Follow-ups that may
// not apply come last, since asking one takes a detour through its parents.
fn candidates(
  questions: [Question],
  open: Problem,
  weights: [Size],
  put_off: [Bool],
) -> List<Size> {
  proved require questionnaire.are_in_order(questions), open.is_over(questions.size)
  proved require weights.size == questions.size, put_off.size == questions.size

  claim every question in result {
    question < questions.size and weights[question] != 0 and not put_off[question]
  }

  // None of those is missing, or comes after one that may not apply if it's sure to.
  claim every question in 0..open.domains.size {
    if weights[question] != 0 and not put_off[question] and has_a_choice(question, open) {
      result.has(question)
    }
  }

  claim every place in 0..=result.size {
    every question in 0..open.domains.size {
      if weights[question] != 0
          and not put_off[question]
          and has_a_choice(question, open)
          and not result[..place].has(question) {
        place < result.size
          and (is_always_asked(result[place], open) or not is_always_asked(question, open))
      }
    }
  }

  var ready = List<Size>(), waiting = List<Size>()
  for index, domain in open.domains {
    invariant every done in ready { is_always_asked(done, open) }
    invariant every done in 0..index {
      if weights[done] != 0 and not put_off[done] and has_a_choice(done, open) {
        ready.has(done) or (waiting.has(done) and not is_always_asked(done, open))
      }
    }

    if put_off[index] { continue }
    if weights[index] == 0 or domain.count(pick => pick != not_asked) < 2 { continue }
    if open.solve(left_out(index)) is none { ready.push(index) } else { waiting.push(index) }
  }

  ready.sort_by(index => (not is_opened(questions[index], open), -weights[index]))
  ready + waiting
}

spec fn has_a_choice(question: Int, open: Problem) -> Bool {
  any a: List<Int> {
    any b: List<Int> {
      open.allows(a) and open.allows(b) and twins.disagree(question, a, b)
    }
  }
}

spec fn is_always_asked(question: Int, open: Problem) -> Bool {
  0 <= question < open.domains.size and every picks: List<Int> {
    if open.allows(picks) { picks[question] != not_asked }
  }
}

// Whether it's a follow-up whose parents have all been answered.
fn is_opened(question: Question, open: Problem) -> Bool {
  parents = question.asked_if.tests
  not parents.is_empty() and parents.all(test => open.domains[test.question].size == 1)
}
