// Names the answers that keep an app out of a younger band.
//
// Some answers are *enough* for a row if it holds for every app that has them. A row's *own*
// answers are the given ones that it asks for. A *lead* is a group of answers to look in for a
// reason.
import ./answers { Answer }
import ./blame
import ./completions { completes, is_what_is_left }
import ./conditions { Condition }
import ./outlook { band_of }
import ./questionnaire { Questionnaire, Row }
import ./search { Problem }

// Each reason is a group of answers that keeps the app out of a band, whatever the other answers
// are. An empty group means that no app can get that band.
pub data Barrier { reasons: List<List<Answer>> }

// The reason is made of given answers, and any app that has them is rated above the band. An app
// that had all but any one of them could get it.
pub spec fn keeps_out(
  reason: [Answer],
  band: Int,
  rows: [Row],
  form: Questionnaire,
  given: [Answer],
) -> Bool {
  (every answer in reason { given.has(answer) })
    and (every picks: List<Int> {
      if completes(form, reason, picks) { band_of(rows, picks) > band }
    })
    and every answer in reason {
      any picks: List<Int> {
        completions.is_complete(form, picks)
          and band_of(rows, picks) <= band
          and answers.agrees_except(answer, reason, picks)
      }
    }
}

// Once the reasons and their follow-ups are withdrawn, the app could get the band or a younger one.
// The exception is an empty reason, which says that no app can.
pub spec fn leave_the_band_open(
  reasons: [List<Answer>],
  band: Int,
  rows: [Row],
  form: Questionnaire,
  given: [Answer],
) -> Bool {
  (any reason in reasons { reason.is_empty() }) or any picks: List<Int> {
    completions.is_complete(form, picks)
      and band_of(rows, picks) <= band
      and blame.keeps_the_rest(reasons, form.questions, given, picks)
  }
}

// If a row holds however the interview is finished, one of the reasons stands for a group that's
// just enough for it. So no row hides behind a reason that could be changed without it. If the
// row's own answers are enough, they imply one of the reasons.
pub spec fn account_for(
  when: Condition,
  reasons: [List<Answer>],
  form: Questionnaire,
  given: [Answer],
) -> Bool {
  (if are_enough(given, when, form) {
    any reason in reasons { stands_for_just_enough(when, reason, form, given) }
  })
    and if own_answers_are_enough(when, form, given) {
      any reason in reasons { is_implied_by_own_answers(when, reason, form, given) }
    }
}

// Any app that has these answers meets the condition.
spec fn are_enough(group: [Answer], when: Condition, form: Questionnaire) -> Bool {
  every picks: List<Int> {
    if completes(form, group, picks) { when.holds(picks) }
  }
}

// The answers are enough for the row, and wouldn't be without any one of them.
spec fn are_just_enough(group: [Answer], when: Condition, form: Questionnaire) -> Bool {
  are_enough(group, when, form) and every answer in group {
    any picks: List<Int> {
      completions.is_complete(form, picks)
        and answers.agrees_except(answer, group, picks)
        and not when.holds(picks)
    }
  }
}

// Some of the given answers are just enough for the row, and all of the reason's stand for those.
spec fn stands_for_just_enough(
  when: Condition,
  reason: [Answer],
  form: Questionnaire,
  given: [Answer],
) -> Bool {
  any group: List<Answer> {
    answers.are_among(group, given)
      and are_just_enough(group, when, form)
      and every answer in reason { stands_for(answer, group, form) }
  }
}

// The answer is in the group, or is a parent's that the group can't be given without.
spec fn stands_for(answer: Answer, group: [Answer], form: Questionnaire) -> Bool {
  (any member in group {
    questionnaire.descends(form.questions, member.question, answer.question)
  })
    and every picks: List<Int> {
      if completes(form, group, picks) { answer.is_kept_by(picks) }
    }
}

// Any app that has the answers that the condition asks for meets all of it.
spec fn own_answers_are_enough(when: Condition, form: Questionnaire, given: [Answer]) -> Bool {
  every picks: List<Int> {
    if completions.is_complete(form, picks) and answers.agrees_on(when, given, picks) {
      when.holds(picks)
    }
  }
}

// Any app that has the answers that the condition asks for has the whole group too.
spec fn is_implied_by_own_answers(
  when: Condition,
  group: [Answer],
  form: Questionnaire,
  given: [Answer],
) -> Bool {
  every picks: List<Int> {
    if completions.is_complete(form, picks) and answers.agrees_on(when, given, picks) {
      answers.agrees(group, picks)
    }
  }
}

pub spec fn is_about(form: Questionnaire, rows: [Row], given: [Answer]) -> Bool {
  answers.stay_within(given, form.questions.size)
    and every row in rows { questionnaire.is_about(row.when, form.questions) }
}

pub fn barrier_to(
  band: Size,
  rows: [Row],
  form: Questionnaire,
  given: [Answer],
  example: List<Int>,
) -> Barrier {
  proved require is_about(form, rows, given), completes(form, given, example)
  proved require every picks: List<Int> {
    if completes(form, given, picks) { band_of(rows, picks) > band }
  }

  claim not result.reasons.is_empty()
  claim every reason in result.reasons { keeps_out(reason, band, rows, form, given) }
  claim leave_the_band_open(result.reasons, band, rows, form, given)
  claim every row in rows {
    if row.band > band { account_for(row.when, result.reasons, form, given) }
  }

  too_old = outlook.reaching(rows, band + 1)
  any_app = completions.of(form, []).warmed_up()
  young_enough = (copy any_app).avoiding(too_old).safest_first().warmed_up()

  // This step keeps the search for the claims short.
  prove every picks: List<Int> {
    young_enough.allows(picks)
      == (completions.is_complete(form, picks) and band_of(rows, picks) <= band)
  }

  row_leads = too_old.map(when => lead_for(when, form, given, any_app, example))

  // No claim needs these leads, but they show reasons that overlap a row's own. The answers to the
  // questions of one row, even one that doesn't hold, may set off another through a contradiction.
  nearby = too_old.map(when => blame.behind(when, form.questions, given))

  spec lead_of_row = row_leads
  reasons = blame.groups(form.questions, given, young_enough, row_leads + nearby)
  prove every lead in lead_of_row { blame.is_followed(lead, reasons, young_enough) }
  prove every row in rows {
    if row.band > band { account_for(row.when, reasons, form, given) }
  } by {
    if too_old.find(row.when) is some(index) {
      prove if are_enough(given, row.when, form) {
        blame.rules_out(lead_of_row[index], young_enough)
      }

      a_lead_accounts_for_its_row(lead_of_row[index], row.when, reasons, form, given)
    }
  }

  Barrier { reasons }
}

// If the given answers are enough for the row, so are these, and any reason among them accounts for
// it.
spec fn is_a_lead(lead: [Answer], when: Condition, form: Questionnaire, given: [Answer]) -> Bool {
  (if are_enough(given, when, form) {
    are_enough(lead, when, form) and stands_for_just_enough(when, lead, form, given)
  })
    and if own_answers_are_enough(when, form, given) {
      is_implied_by_own_answers(when, lead, form, given)
    }
}

proof fn a_lead_accounts_for_its_row(
  lead: [Answer],
  when: Condition,
  reasons: [List<Answer>],
  form: Questionnaire,
  given: [Answer],
) {
  require is_a_lead(lead, when, form, given)
  require if are_enough(given, when, form) {
    any reason in reasons { answers.are_among(reason, lead) }
  }

  claim account_for(when, reasons, form, given)
}

// Answers that are just enough to make a row hold, or none if it may not. They're taken from those
// that the row asks for, if that will do. The parents' answers that they imply are included, so
// that a reason can name "violence" and not a follow-up that only implies it.
fn lead_for(
  when: Condition,
  form: Questionnaire,
  given: [Answer],
  any_app: Problem,
  example: List<Int>,
) -> List<Answer> {
  proved require is_what_is_left(any_app, form, []), completes(form, given, example)
  proved require answers.stay_within(given, form.questions.size)
  proved require search.stays_within(when, form.questions.size)

  claim answers.are_among(result, given), is_a_lead(result, when, form, given)

  // This saves the searches for most rows.
  if not when.holds(example) { return [] }

  escaping = (copy any_app).avoiding([when])
  own = answers.meeting(given, when)

  // The steps here keep the search for the claim short.
  prove every picks: List<Int> {
    answers.agrees(own, picks) == answers.agrees_on(when, given, picks)
  }

  group = blame.narrow_down(own, escaping) else blame.narrow_down(given, escaping) else return []
  prove are_just_enough(group, when, form)
  prove if own_answers_are_enough(when, form, given) {
    is_implied_by_own_answers(when, group, form, given)
  }

  with_implied_parents(group, form, given, any_app)
}

fn with_implied_parents(
  group: [Answer],
  form: Questionnaire,
  given: [Answer],
  any_app: Problem,
) -> List<Answer> {
  proved require is_what_is_left(any_app, form, [])
  proved require answers.stay_within(given, form.questions.size), answers.are_among(group, given)

  claim answers.are_among(group, result), answers.are_among(result, given)
  claim every answer in result { stands_for(answer, group, form) }

  wanted = answers.as_condition(group)
  prove every index, member in group { wanted.tests[index].question == member.question }
  family = blame.behind(wanted, form.questions, given)
  implied = family.filter(answer => {
    group.has(answer) or any_app.solve(wanted, unwanted: [answers.as_condition([answer])]) is none
  })

  prove every answer in implied {
    every picks: List<Int> {
      if completes(form, group, picks) { answer.is_kept_by(picks) }
    }
  } by {
    prove any_app.allows(picks) and wanted.holds(picks)
  }

  answers.in_order(group + implied)
}
