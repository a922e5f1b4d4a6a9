// Chooses what to ask next.
//
// A question is worth asking if there are two ways to finish the interview that differ in a rating
// or a notice, and agree on every other question that both of them ask. If the bans tie it to
// others, those may differ too. After a skip, it's enough that one of its answers would narrow a
// range or settle a notice.
import ./answers { Answer }
import ./completions { completes, is_what_is_left }
import ./conditions { Condition, left_out, not_asked }
import ./narrowing
import ./outlook { Outlook, rates_alike }
import ./questionnaire { Question, Questionnaire, Row }
import ./relevance { can_change, is_informative, is_sure_to_apply, is_unsettled, same_outcome }
import ./search { Problem, avoids, stay_within }
import ./skipping
import ./twins

// Something that could still go either way: that a region reaches some band, or shows some notice.
// It happens if any of the triggers holds.
data Stake { triggers: List<Condition> }

// `outlooks` has one for each region, and they can't all be final. It only returns none if the
// questions that aren't put off can't change the outcome by themselves, and none is informative.
pub fn choose(
  form: Questionnaire,
  given: [Answer],
  open: Problem,
  outlooks: [Outlook],
  skipped: [Size],
) -> Size? {
  proved require is_what_is_left(open, form, given), outlook.are_exact(outlooks, form, given)
  proved require relevance.is_undecided(form, given)

  claim if result is some(next) { relevance.is_worth_asking(next, form, given, skipped) }
  claim if result is none {
    not skipped.is_empty() and skipping.nothing_else_is_left(form, given, skipped)
  }

  stakes = stakes_of(form, given, open, outlooks)
  weights = weigh(form.questions, stakes)
  pair = twins.of(open)
  put_off = skipping.put_off(form, given, open, skipped)

  // A question that makes no difference stays free to differ while the later ones are tried.
  // Otherwise two answers that the bans tie together would each look unable to change. Those that
  // bear on no stake are free from the start, so they're never asked in place of one that does.
  var free = weightless(weights)
  proof the_weightless_change_nothing(free, stakes, form, given, open)

  // Those that are put off are freed next, so that they don't hold back a question that the bans
  // tie to them. That's slow, so it's left out if the best candidate makes a difference anyway.
  ranked = candidates(form.questions, open, weights, put_off)
  if not skipped.is_empty()
      and ranked.first() is some(best)
      and not frees_a_stake(free + [best], stakes, pair, form, given, open) {
    for question, may_be_tied in involved_in(form.bans.map(ban => ban.when), form.questions) {
      invariant every each in weightless(weights) { free.has(each) }

      if not may_be_tied or not put_off[question] or weights[question] == 0 { continue }

      // One that makes a difference can't stay free, or every later question would seem to.
      free.push(question)
      if frees_a_stake(free, stakes, pair, form, given, open) { _ = free.pop() }
    }
  }

  spec idle = free
  prove every question in 0..form.questions.size {
    has_a_choice(question, open) == is_unsettled(question, form, given)
      and is_always_asked(question, open) == is_sure_to_apply(question, form, given)
  }

  prove every question, is_put_off in put_off {
    if is_put_off and not skipped.has(question) { not is_sure_to_apply(question, form, given) }
  } by {
    skipping.what_waits_may_not_apply(question, form, given, skipped)
  }

  for index, question in ranked {
    invariant free == idle + ranked[..index] and not can_change(free, form, given)
    invariant skipped.is_empty()
      or every done in ranked[..index] { not is_informative(done, form, given) }

    spec others = free
    free.push(question)
    if frees_a_stake(free, stakes, pair, form, given, open) {
      // The outcome can change with this question free, and couldn't with just the others.
      prove relevance.matters(question, form, given)
      proof relevance.what_matters_is_unsettled(question, form, given)
      prove is_sure_to_apply(question, form, given)
          or relevance.only_detours_are_left(form, given, skipped) by {
        if not is_sure_to_apply(question, form, given) {
          prove every each in 0..form.questions.size {
            if is_always_asked(each, open) and has_a_choice(each, open) {
              others.has(each) or put_off[each]
            }
          }

          relevance.detours_come_last(others, form, given, skipped)
        }
      }

      next = leading_to(question, form, given, open, skipped)
      proof what_leads_to_a_stake_is_rated(next, question, stakes, form, given, open)
      return next
    }

    // The bans may only let it change along with a skipped question, and so let it decide that one.
    if not skipped.is_empty()
        and open.solve(left_out(question)) is none
        and narrowing.is_possible(question, form, given, open, outlooks) {
      proof relevance.the_informative_is_worth_asking(question, form, given, skipped)
      return question
    }
  }

  prove not skipped.is_empty() by {
    if skipped.is_empty() { relevance.some_question_decides(free, form, given) }
  }

  prove every question: Size {
    if is_informative(question, form, given) { skipped.has(question) }
  } by {
    if not skipped.has(question) {
      relevance.the_informative_is_worth_asking(question, form, given, skipped)
    }
  }

  proof skipping.the_rest_were_tried(free, form, given, skipped)

  none
}

spec fn go_the_same_way(stakes: [Stake], a: [Int], b: [Int]) -> Bool {
  every stake in stakes { avoids(stake.triggers, a) == avoids(stake.triggers, b) }
}

// Two ways to finish have the same outcome just when every stake goes the same way in both.
spec fn decide_the_outcome(stakes: [Stake], form: Questionnaire, open: Problem) -> Bool {
  (every stake in stakes { stay_within(stake.triggers, form.questions.size) })
    and every a: List<Int> {
      every b: List<Int> {
        if open.allows(a) and open.allows(b) {
          go_the_same_way(stakes, a, b) == same_outcome(form, a, b)
        }
      }
    }
}

// Every trigger is the condition of a row that can still hold.
spec fn are_live(stakes: [Stake], form: Questionnaire, open: Problem) -> Bool {
  every stake in stakes {
    every trigger in stake.triggers {
      relevance.is_a_row(trigger, form)
        and any picks: List<Int> { open.allows(picks) and trigger.holds(picks) }
    }
  }
}

spec fn is_a_trigger(when: Condition, stakes: [Stake]) -> Bool {
  any stake in stakes { stake.triggers.has(when) }
}

spec fn has_weight(question: Int, stakes: [Stake], questions: [Question]) -> Bool {
  any stake in stakes {
    any trigger in stake.triggers { relevance.bears_on(question, trigger, questions) }
  }
}

proof fn the_weightless_change_nothing(
  free: [Size],
  stakes: [Stake],
  form: Questionnaire,
  given: [Answer],
  open: Problem,
) {
  require is_what_is_left(open, form, given), decide_the_outcome(stakes, form, open)
  require every question in free { not has_weight(question, stakes, form.questions) }

  claim not can_change(free, form, given)

  prove every a: List<Int> {
    every b: List<Int> {
      if open.allows(a) and open.allows(b) and twins.differ_only_in(free, a, b) {
        go_the_same_way(stakes, a, b)
      }
    }
  } by {
    relevance.the_rest_are_equal(form.questions, free, a, b, form.questions.size)
    prove every stake in stakes {
      every trigger in stake.triggers {
        every test in trigger.tests { a[test.question] == b[test.question] }
      }
    }
  }
}

proof fn what_leads_to_a_stake_is_rated(
  parent: Size,
  question: Size,
  stakes: [Stake],
  form: Questionnaire,
  given: [Answer],
  open: Problem,
) {
  require is_what_is_left(open, form, given), are_live(stakes, form, open)
  require has_weight(question, stakes, form.questions)
  require questionnaire.descends(form.questions, question, parent)

  claim relevance.is_rated(parent, form, given)

  prove every tested: Int {
    if questionnaire.descends(form.questions, tested, question) {
      questionnaire.descends(form.questions, tested, parent)
    }
  } by {
    questionnaire.descent_goes_on(form.questions, tested, question, parent)
  }
}

fn stakes_of(
  form: Questionnaire,
  _given: [Answer],
  open: Problem,
  outlooks: [Outlook],
) -> List<Stake> {
  proved require is_what_is_left(open, form, _given), outlook.are_exact(outlooks, form, _given)

  claim decide_the_outcome(result, form, open), are_live(result, form, open)
  claim every question: Int {
    has_weight(question, result, form.questions) == relevance.has_a_stake(question, form, _given)
  }

  var stakes = List<Stake>()
  for index, prospect in outlooks {
    invariant every stake in stakes { stay_within(stake.triggers, form.questions.size) }
    invariant every a: List<Int> {
      every b: List<Int> {
        if open.allows(a) and open.allows(b) {
          go_the_same_way(stakes, a, b)
            == every done in 0..index { rates_alike(form.regions[done].rows, a, b) }
        }
      }
    }

    invariant every when: Condition {
      is_a_trigger(when, stakes) == any done in 0..index {
        relevance.is_at_stake(when, form.regions[done].rows, form, _given)
      }
    }

    rows = form.regions[index].rows
    proof the_outlook_shows_the_stakes(prospect, rows, form, _given)
    prove every when: Condition {
      if prospect.is_final() { not relevance.is_at_stake(when, rows, form, _given) }
    }

    if prospect.is_final() { continue }
    live = reachable(rows, open)
    prove every when: Condition {
      relevance.is_at_stake(when, rows, form, _given)
        == any row in live { row.when == when and is_in_doubt(row, prospect) }
    }

    more = stakes_in(live, prospect)
    prove every when: Condition {
      is_a_trigger(when, more) == relevance.is_at_stake(when, rows, form, _given)
    }

    prove every when: Condition {
      is_a_trigger(when, stakes + more) == (is_a_trigger(when, stakes) or is_a_trigger(when, more))
    }

    stakes.append(more)
  }

  stakes
}

// The row has a band that the outlook leaves in doubt, or an undecided notice.
spec fn is_in_doubt(row: Row, prospect: Outlook) -> Bool {
  prospect.lowest < min(row.band, prospect.highest)
    or any notice in prospect.undecided_notices { row.notice == notice }
}

proof fn the_outlook_shows_the_stakes(
  prospect: Outlook,
  rows: [Row],
  form: Questionnaire,
  given: [Answer],
) {
  require outlook.is_exact(prospect, rows, form, given)

  claim every when: Condition {
    relevance.is_at_stake(when, rows, form, given)
      == ((any picks: List<Int> { completes(form, given, picks) and when.holds(picks) })
        and any row in rows { row.when == when and is_in_doubt(row, prospect) })
  }

  prove every row in rows {
    every a: List<Int> {
      every b: List<Int> {
        if prospect.covers(rows, a)
            and prospect.covers(rows, b)
            and row.when.holds(a)
            and relevance.adds_to(row, rows, b) {
          is_in_doubt(row, prospect)
        }
      }
    }
  } by {
    if row.notice is some(notice) { prove outlook.shows(rows, notice, a) }
  }
}

// The rows that can still hold.
fn reachable(rows: [Row], open: Problem) -> List<Row> {
  proved require outlook.can_search(rows, open)

  claim every row in result {
    rows.has(row) and any picks: List<Int> { open.allows(picks) and row.when.holds(picks) }
  }

  claim every row in rows {
    if any picks: List<Int> { open.allows(picks) and row.when.holds(picks) } { result.has(row) }
  }

  claim every picks: List<Int> {
    if open.allows(picks) {
      outlook.band_of(result, picks) == outlook.band_of(rows, picks) and every notice: Text {
        outlook.shows(result, notice, picks) == outlook.shows(rows, notice, picks)
      }
    }
  }

  rows.filter(row => open.solve(row.when) is not none)
}

// A stake for each band above the lowest that's still possible, and for each undecided notice.
fn stakes_in(rows: [Row], prospect: Outlook) -> List<Stake> {
  claim every when: Condition {
    is_a_trigger(when, result)
      == any row in rows { row.when == when and is_in_doubt(row, prospect) }
  }

  claim every a: List<Int> {
    every b: List<Int> {
      if prospect.covers(rows, a) and prospect.covers(rows, b) {
        go_the_same_way(result, a, b) == rates_alike(rows, a, b)
      }
    }
  }

  var stakes = List<Stake>()
  for band in prospect.lowest..prospect.highest {
    invariant every a: List<Int> {
      every b: List<Int> {
        if prospect.covers(rows, a) and prospect.covers(rows, b) {
          go_the_same_way(stakes, a, b)
            == (min(outlook.band_of(rows, a), band) == min(outlook.band_of(rows, b), band))
        }
      }
    }

    stakes.push(Stake { triggers: outlook.reaching(rows, band + 1) })
  }

  for index, notice in prospect.undecided_notices {
    invariant every a: List<Int> {
      every b: List<Int> {
        if prospect.covers(rows, a) and prospect.covers(rows, b) {
          go_the_same_way(stakes, a, b)
            == (outlook.band_of(rows, a) == outlook.band_of(rows, b)
              and every done in prospect.undecided_notices[..index] {
                outlook.shows(rows, done, a) == outlook.shows(rows, done, b)
              })
        }
      }
    }

    stakes.push(Stake { triggers: outlook.showing(rows, notice) })
  }

  stakes
}

// Whether some stake can go either way when just the free questions are answered differently.
fn frees_a_stake(
  free: [Size],
  stakes: [Stake],
  pair: Problem,
  form: Questionnaire,
  _given: [Answer],
  open: Problem,
) -> Bool {
  spec count = form.questions.size

  proved require is_what_is_left(open, form, _given), decide_the_outcome(stakes, form, open)
  proved require pair.is_over(2 * count), every question in free { question < count }
  proved require every both: List<Int> { pair.allows(both) == twins.is_pair_of(open, both) }

  claim result == can_change(free, form, _given)

  changing = questionnaire.with_follow_ups(form.questions, free)
  close_pair = (copy pair).avoiding(twins.disagreements(open, free))
  prove every both: List<Int> {
    if close_pair.allows(both) {
      every question in 0..count {
        changing[question] or both[question] == both[question + count]
      }
    }
  } by {
    relevance.the_rest_are_equal(form.questions, free, both[..count], both[count..], count)
  }

  for index, stake in stakes {
    invariant every both: List<Int> {
      if close_pair.allows(both) {
        every done in stakes[..index] {
          avoids(done.triggers, both[..count]) or not avoids(done.triggers, both[count..])
        }
      }
    }

    if twins.can_split(stake.triggers, close_pair, changing) { return true }
  }

  prove every a: List<Int> {
    every b: List<Int> {
      if open.allows(a) and open.allows(b) and twins.differ_only_in(free, a, b) {
        go_the_same_way(stakes, a, b)
      }
    }
  } by {
    prove (a + b)[..count] == a and (a + b)[count..] == b and close_pair.allows(a + b)
    prove (b + a)[..count] == b and (b + a)[count..] == a and close_pair.allows(b + a)
  }

  false
}

// For each question, how many stakes it bears on, itself or through its follow-ups.
fn weigh(questions: [Question], stakes: [Stake]) -> List<Size> {
  proved require questionnaire.are_in_order(questions)
  proved require every stake in stakes { stay_within(stake.triggers, questions.size) }

  claim result.size == questions.size
  claim every question, weight in result {
    (weight != 0) == has_weight(question, stakes, questions)
  }

  involved = stakes.map(stake => involved_in(stake.triggers, questions))
  List.filled_by(questions.size, question => involved.count(marks => marks[question]))
}

fn involved_in(triggers: [Condition], questions: [Question]) -> List<Bool> {
  proved require questionnaire.are_in_order(questions), stay_within(triggers, questions.size)

  claim result.size == questions.size
  claim every question, is_involved in result {
    is_involved == any trigger in triggers { relevance.bears_on(question, trigger, questions) }
  }

  tested = triggers.flat_map(trigger => trigger.tests.map(test => test.question))
  questionnaire.with_parents(questions, tested)
}

fn weightless(weights: [Size]) -> List<Size> {
  claim every question: Size {
    result.has(question) == (question < weights.size and weights[question] == 0)
  }

  var found = List<Size>()
  for question, weight in weights {
    if weight == 0 { found.push(question) }
  }

  found
}

// The questions that have some weight, still have a choice and aren't put off, with the most useful
// first. A topic that has been opened is finished before another starts. After that, a heavier
// question is better, so those that could reach the oldest bands come early. Follow-ups that may
// not apply come last, since asking one takes a detour through its parents.
fn candidates(
  questions: [Question],
  open: Problem,
  weights: [Size],
  put_off: [Bool],
) -> List<Size> {
  proved require questionnaire.are_in_order(questions), open.is_over(questions.size)
  proved require weights.size == questions.size, put_off.size == questions.size

  claim every question in result {
    question < questions.size and weights[question] != 0 and not put_off[question]
  }

  // None of those is missing, or comes after one that may not apply if it's sure to.
  claim every question in 0..open.domains.size {
    if weights[question] != 0 and not put_off[question] and has_a_choice(question, open) {
      result.has(question)
    }
  }

  claim every place in 0..=result.size {
    every question in 0..open.domains.size {
      if weights[question] != 0
          and not put_off[question]
          and has_a_choice(question, open)
          and not result[..place].has(question) {
        place < result.size
          and (is_always_asked(result[place], open) or not is_always_asked(question, open))
      }
    }
  }

  var ready = List<Size>(), waiting = List<Size>()
  for index, domain in open.domains {
    invariant every done in ready { is_always_asked(done, open) }
    invariant every done in 0..index {
      if weights[done] != 0 and not put_off[done] and has_a_choice(done, open) {
        ready.has(done) or (waiting.has(done) and not is_always_asked(done, open))
      }
    }

    if put_off[index] { continue }
    if weights[index] == 0 or domain.count(pick => pick != not_asked) < 2 { continue }
    if open.solve(left_out(index)) is none { ready.push(index) } else { waiting.push(index) }
  }

  ready.sort_by(index => (not is_opened(questions[index], open), -weights[index]))
  ready + waiting
}

spec fn has_a_choice(question: Int, open: Problem) -> Bool {
  any a: List<Int> {
    any b: List<Int> {
      open.allows(a) and open.allows(b) and twins.disagree(question, a, b)
    }
  }
}

spec fn is_always_asked(question: Int, open: Problem) -> Bool {
  0 <= question < open.domains.size and every picks: List<Int> {
    if open.allows(picks) { picks[question] != not_asked }
  }
}

// Whether it's a follow-up whose parents have all been answered.
fn is_opened(question: Question, open: Problem) -> Bool {
  parents = question.asked_if.tests
  not parents.is_empty() and parents.all(test => open.domains[test.question].size == 1)
}

// The question itself if it's sure to apply, or else the parent that has to be asked to find out.
fn leading_to(
  wanted: Size,
  form: Questionnaire,
  given: [Answer],
  open: Problem,
  _skipped: [Size],
) -> Size {
  proved require is_what_is_left(open, form, given), is_unsettled(wanted, form, given)

  claim is_sure_to_apply(result, form, given), is_unsettled(result, form, given)
  claim questionnaire.descends(form.questions, wanted, result)
  claim if is_sure_to_apply(wanted, form, given) { result == wanted }
  claim if _skipped.has(result) { skipping.is_put_off(wanted, form, given, _skipped) }

  if open.solve(left_out(wanted)) is none { return wanted }

  // Which of two parents is asked depends on the solution that's put first. That comes from the
  // plain search, so that tuning the adaptive one doesn't change anyone's questions.
  plain = completions.of(form, given).warmed_up(is_adaptive: false)
  var question = wanted
  loop {
    invariant relevance.may_be_asked_and_vary(question, form, given)
    invariant if _skipped.has(question) and is_sure_to_apply(question, form, given) {
      skipping.is_put_off(wanted, form, given, _skipped)
    }

    :found(picks) = plain.attempt(left_out(question), is_adaptive: false) else return question
    parent = form.questions[question].asked_if.tests.first_where(test => not test.passes(picks))
      else panic("a follow-up is only left out because of a parent")
    proof relevance.the_parent_varies(question, parent, picks, form, given)
    proof questionnaire.descent_goes_on(form.questions, wanted, question, parent.question)
    question = parent.question
  }
}
