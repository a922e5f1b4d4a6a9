// What's still at stake in an interview, and which questions bear on it.
import ./answers { Answer }
import ./completions { completes, is_what_is_left }
import ./conditions { Condition }
import ./outlook { Outlook, rates_alike }
import ./questionnaire { Question, Questionnaire, Row }
import ./relevance { can_change, same_outcome }
import ./search { Problem, avoids, stay_within }
import ./twins

// Something that could still go either way: that a region reaches some band, or shows some notice.
// It happens if any of the triggers holds.
data Stake { triggers: List<Condition> }

// `weights` says how many stakes each question bears on, itself or through its follow-ups. Each
// solution of `pair` is two ways to finish.
pub type Stakes { all: List<Stake>, pub readonly weights: List<Size>, pair: Problem }

// These are the stakes that the answers leave, and `open` allows the ways to finish.
pub spec fn Stakes.are_left(self, form: Questionnaire, given: [Answer], open: Problem) -> Bool {
  is_what_is_left(open, form, given)
    and decide_the_outcome(@all, form, open)
    and are_live(@all, form, open)
    and @pair.is_over(2 * form.questions.size)
    and (every both: List<Int> { @pair.allows(both) == twins.is_pair_of(open, both) })
    and @weights.size == form.questions.size
    and every question, weight in @weights {
      (weight != 0) == has_weight(question, @all, form.questions)
        and (weight != 0) == relevance.has_a_stake(question, form, given)
    }
}

spec fn go_the_same_way(stakes: [Stake], a: [Int], b: [Int]) -> Bool {
  every stake in stakes { avoids(stake.triggers, a) == avoids(stake.triggers, b) }
}

// Two ways to finish have the same outcome just when every stake goes the same way in both.
spec fn decide_the_outcome(stakes: [Stake], form: Questionnaire, open: Problem) -> Bool {
  (every stake in stakes { stay_within(stake.triggers, form.questions.size) })
    and every a: List<Int> {
      every b: List<Int> {
        if open.allows(a) and open.allows(b) {
          go_the_same_way(stakes, a, b) == same_outcome(form, a, b)
        }
      }
    }
}

// Every trigger is the condition of a row that can still hold.
spec fn are_live(stakes: [Stake], form: Questionnaire, open: Problem) -> Bool {
  every stake in stakes {
    every trigger in stake.triggers {
      relevance.is_a_row(trigger, form)
        and any picks: List<Int> { open.allows(picks) and trigger.holds(picks) }
    }
  }
}

spec fn is_a_trigger(when: Condition, stakes: [Stake]) -> Bool {
  any stake in stakes { stake.triggers.has(when) }
}

spec fn has_weight(question: Int, stakes: [Stake], questions: [Question]) -> Bool {
  any stake in stakes {
    any trigger in stake.triggers { relevance.bears_on(question, trigger, questions) }
  }
}

pub fn of(form: Questionnaire, given: [Answer], open: Problem, outlooks: [Outlook]) -> Stakes {
  proved require is_what_is_left(open, form, given), outlook.are_exact(outlooks, form, given)

  claim result.are_left(form, given, open)

  all = stakes_in_every_region(form, given, open, outlooks)
  weights = weigh(form.questions, all)
  Stakes { all, weights, pair: twins.of(open) }
}

// The questions that bear on no stake.
pub fn Stakes.weightless(
  self,
  _form: Questionnaire,
  _given: [Answer],
  _open: Problem,
) -> List<Size> {
  proved require @are_left(_form, _given, _open)

  claim every question: Size {
    result.has(question) == (question < @weights.size and @weights[question] == 0)
  }

  claim not can_change(result, _form, _given)

  var found = List<Size>()
  for question, weight in @weights {
    if weight == 0 { found.push(question) }
  }

  proof the_weightless_change_nothing(found, @all, _form, _given, _open)
  found
}

// Whether some stake can go either way when just the free questions are answered differently.
pub fn Stakes.can_turn_on(
  self,
  free: [Size],
  form: Questionnaire,
  _given: [Answer],
  open: Problem,
) -> Bool {
  spec count = form.questions.size

  proved require @are_left(form, _given, open), every question in free { question < count }

  claim result == can_change(free, form, _given)

  changing = questionnaire.with_follow_ups(form.questions, free)
  close_pair = (copy @pair).avoiding(twins.disagreements(open, free))
  prove every both: List<Int> {
    if close_pair.allows(both) {
      every question in 0..count {
        changing[question] or both[question] == both[question + count]
      }
    }
  } by {
    relevance.the_rest_are_equal(form.questions, free, both[..count], both[count..], count)
  }

  for index, stake in @all {
    invariant every both: List<Int> {
      if close_pair.allows(both) {
        every done in @all[..index] {
          avoids(done.triggers, both[..count]) or not avoids(done.triggers, both[count..])
        }
      }
    }

    if twins.can_split(stake.triggers, close_pair, changing) { return true }
  }

  prove every a: List<Int> {
    every b: List<Int> {
      if open.allows(a) and open.allows(b) and twins.differ_only_in(free, a, b) {
        go_the_same_way(@all, a, b)
      }
    }
  } by {
    prove (a + b)[..count] == a and (a + b)[count..] == b and close_pair.allows(a + b)
    prove (b + a)[..count] == b and (b + a)[count..] == a and close_pair.allows(b + a)
  }

  false
}

fn stakes_in_every_region(
  form: Questionnaire,
  _given: [Answer],
  open: Problem,
  outlooks: [Outlook],
) -> List<Stake> {
  proved require is_what_is_left(open, form, _given), outlook.are_exact(outlooks, form, _given)

  claim decide_the_outcome(result, form, open), are_live(result, form, open)
  claim every question: Int {
    has_weight(question, result, form.questions) == relevance.has_a_stake(question, form, _given)
  }

  var stakes = List<Stake>()
  for index, prospect in outlooks {
    invariant every stake in stakes { stay_within(stake.triggers, form.questions.size) }
    invariant every a: List<Int> {
      every b: List<Int> {
        if open.allows(a) and open.allows(b) {
          go_the_same_way(stakes, a, b)
            == every done in 0..index { rates_alike(form.regions[done].rows, a, b) }
        }
      }
    }

    invariant every when: Condition {
      is_a_trigger(when, stakes) == any done in 0..index {
        relevance.is_at_stake(when, form.regions[done].rows, form, _given)
      }
    }

    rows = form.regions[index].rows
    proof the_outlook_shows_the_stakes(prospect, rows, form, _given)
    prove every when: Condition {
      if prospect.is_final() { not relevance.is_at_stake(when, rows, form, _given) }
    }

    if prospect.is_final() { continue }
    live = reachable(rows, open)
    prove every when: Condition {
      relevance.is_at_stake(when, rows, form, _given)
        == any row in live { row.when == when and is_in_doubt(row, prospect) }
    }

    more = stakes_in(live, prospect)
    prove every when: Condition {
      is_a_trigger(when, more) == relevance.is_at_stake(when, rows, form, _given)
    }

    prove every when: Condition {
      is_a_trigger(when, stakes + more) == (is_a_trigger(when, stakes) or is_a_trigger(when, more))
    }

    stakes.append(more)
  }

  stakes
}

// The row has a band that the outlook leaves in doubt, or an undecided notice.
spec fn is_in_doubt(row: Row, prospect: Outlook) -> Bool {
  prospect.lowest < min(row.band, prospect.highest)
    or any notice in prospect.undecided_notices { row.notice == notice }
}

proof fn the_outlook_shows_the_stakes(
  prospect: Outlook,
  rows: [Row],
  form: Questionnaire,
  given: [Answer],
) {
  require outlook.is_exact(prospect, rows, form, given)

  claim every when: Condition {
    relevance.is_at_stake(when, rows, form, given)
      == ((any picks: List<Int> { completes(form, given, picks) and when.holds(picks) })
        and any row in rows { row.when == when and is_in_doubt(row, prospect) })
  }

  prove every row in rows {
    every a: List<Int> {
      every b: List<Int> {
        if prospect.covers(rows, a)
            and prospect.covers(rows, b)
            and row.when.holds(a)
            and relevance.adds_to(row, rows, b) {
          is_in_doubt(row, prospect)
        }
      }
    }
  } by {
    if row.notice is some(notice) { prove outlook.shows(rows, notice, a) }
  }
}

// The rows that can still hold.
fn reachable(rows: [Row], open: Problem) -> List<Row> {
  proved require outlook.can_search(rows, open)

  claim every row in result {
    rows.has(row) and any picks: List<Int> { open.allows(picks) and row.when.holds(picks) }
  }

  claim every row in rows {
    if any picks: List<Int> { open.allows(picks) and row.when.holds(picks) } { result.has(row) }
  }

  claim every picks: List<Int> {
    if open.allows(picks) {
      outlook.band_of(result, picks) == outlook.band_of(rows, picks) and every notice: Text {
        outlook.shows(result, notice, picks) == outlook.shows(rows, notice, picks)
      }
    }
  }

  rows.filter(row => open.solve(row.when) is not none)
}

// A stake for each band above the lowest that's still possible, and for each undecided notice.
fn stakes_in(rows: [Row], prospect: Outlook) -> List<Stake> {
  claim every when: Condition {
    is_a_trigger(when, result)
      == any row in rows { row.when == when and is_in_doubt(row, prospect) }
  }

  claim every a: List<Int> {
    every b: List<Int> {
      if prospect.covers(rows, a) and prospect.covers(rows, b) {
        go_the_same_way(result, a, b) == rates_alike(rows, a, b)
      }
    }
  }

  var stakes = List<Stake>()
  for band in prospect.lowest..prospect.highest {
    invariant every a: List<Int> {
      every b: List<Int> {
        if prospect.covers(rows, a) and prospect.covers(rows, b) {
          go_the_same_way(stakes, a, b)
            == (min(outlook.band_of(rows, a), band) == min(outlook.band_of(rows, b), band))
        }
      }
    }

    stakes.push(Stake { triggers: outlook.reaching(rows, band + 1) })
  }

  for index, notice in prospect.undecided_notices {
    invariant every a: List<Int> {
      every b: List<Int> {
        if prospect.covers(rows, a) and prospect.covers(rows, b) {
          go_the_same_way(stakes, a, b)
            == (outlook.band_of(rows, a) == outlook.band_of(rows, b)
              and every done in prospect.undecided_notices[..index] {
                outlook.shows(rows, done, a) == outlook.shows(rows, done, b)
              })
        }
      }
    }

    stakes.push(Stake { triggers: outlook.showing(rows, notice) })
  }

  stakes
}

fn weigh(questions: [Question], stakes: [Stake]) -> List<Size> {
  proved require questionnaire.are_in_order(questions)
  proved require every stake in stakes { stay_within(stake.triggers, questions.size) }

  claim result.size == questions.size
  claim every question, weight in result {
    (weight != 0) == has_weight(question, stakes, questions)
  }

  involved = stakes.map(stake => involved_in(stake.triggers, questions))
  List.filled_by(questions.size, question => involved.count(marks => marks[question]))
}

// For each question, whether one of the conditions tests it or one of its follow-ups.
pub fn involved_in(triggers: [Condition], questions: [Question]) -> List<Bool> {
  proved require questionnaire.are_in_order(questions), stay_within(triggers, questions.size)

  claim result.size == questions.size
  claim every question, is_involved in result {
    is_involved == any trigger in triggers { relevance.bears_on(question, trigger, questions) }
  }

  tested = triggers.flat_map(trigger => trigger.tests.map(test => test.question))
  questionnaire.with_parents(questions, tested)
}

proof fn the_weightless_change_nothing(
  free: [Size],
  stakes: [Stake],
  form: Questionnaire,
  given: [Answer],
  open: Problem,
) {
  require is_what_is_left(open, form, given), decide_the_outcome(stakes, form, open)
  require every question in free { not has_weight(question, stakes, form.questions) }

  claim not can_change(free, form, given)

  prove every a: List<Int> {
    every b: List<Int> {
      if open.allows(a) and open.allows(b) and twins.differ_only_in(free, a, b) {
        go_the_same_way(stakes, a, b)
      }
    }
  } by {
    relevance.the_rest_are_equal(form.questions, free, a, b, form.questions.size)
    prove every stake in stakes {
      every trigger in stake.triggers {
        every test in trigger.tests { a[test.question] == b[test.question] }
      }
    }
  }
}

pub proof fn what_leads_to_a_stake_is_rated(
  parent: Size,
  question: Size,
  stakes: Stakes,
  form: Questionnaire,
  given: [Answer],
  open: Problem,
) {
  require stakes.are_left(form, given, open), question < form.questions.size
  require relevance.has_a_stake(question, form, given)
  require questionnaire.descends(form.questions, question, parent)

  claim relevance.is_rated(parent, form, given)

  prove every tested: Int {
    if questionnaire.descends(form.questions, tested, question) {
      questionnaire.descends(form.questions, tested, parent)
    }
  } by {
    questionnaire.descent_goes_on(form.questions, tested, question, parent)
  }
}
