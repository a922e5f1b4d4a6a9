// The library's entry point: where an interview stands after some answers.
import ./answers { Answer }
import ./completions { completes, is_what_is_left }
import ./conditions { Condition }
import ./contradictions { Contradiction }
import ./counting { what_counts }
import ./next_question
import ./outlook { Outlook, band_of, shows }
import ./questionnaire { Questionnaire, Row }
import ./reasons { Barrier }
import ./relevance
import ./search { Problem }
import ./skipping

// `outlooks` and `ratings` have one item for each region. `set_aside` has the answers to follow-ups
// that may not apply, in the order of the questions. The rest is as it would be without them.
pub type Assessment =
  | blocked(contradictions: List<Contradiction>)
  | open(outlooks: List<Outlook>, next_question: Size, set_aside: List<Answer>)
  | final(ratings: List<Rating>, set_aside: List<Answer>)

// `barriers` has one item for each younger band, from the youngest up.
pub data Rating { band: Size, notices: List<Text>, barriers: List<Barrier> }

// The answers may come in any order, and may answer questions that haven't been asked yet.
pub fn assess(form: Questionnaire, given: [Answer]) -> Assessment {
  require given.all(answer => form.offers(answer))

  claim is_right(result, form, given)
  claim terminates
  claim never panics except ["deep recursion"]

  ordered = answers.in_order(given)
  assessment = assess_in_order(form, ordered)
  proof is_right_in_any_order(assessment, form, ordered, given)
  assessment
}

// The most useful question that isn't skipped. It's none if the answers are blocked or final, or if
// no other question is left to ask. `assessment` is that of the given answers.
pub fn question_to_ask(
  form: Questionnaire,
  given: [Answer],
  skipped: [Size],
  assessment: Assessment,
) -> Size? {
  proved require answers.stay_within(given, form.questions.size), is_right(assessment, form, given)

  claim is_right_to_ask(result, form, given, skipped)
  claim if assessment is :open(_, next, _) {
    skipped.has(next) or result == next
  } else {
    result is none
  }

  claim terminates
  claim never panics except ["deep recursion"]

  spec counts = what_counts(form, given)
  prove every answer in given {
    if relevance.is_sure_to_apply(answer.question, form, counts) { counts.has(answer) }
  } by {
    counting.the_sure_count(answer, counts, form, given)
  }

  :open(outlooks, next, _) = assessment else return none
  if not skipped.has(next) { return next }

  counted = counting.split(form, given).counted
  next_question.choose(form, counted, completions.of(form, counted).warmed_up(), outlooks, skipped)
}

pub proof fn order_never_matters(form: Questionnaire, a: [Answer], b: [Answer]) {
  require a.all(answer => form.offers(answer)), b.all(answer => form.offers(answer))
  require every answer: Answer { a.has(answer) == b.has(answer) }

  claim if assess(form, a) returns first and assess(form, b) returns second { first == second }

  answers.order_is_forgotten(a, b)
}

// Nobody is told that a rating is final too early, and nobody is kept waiting for one.
pub proof fn final_just_when_nothing_can_change(form: Questionnaire, given: [Answer]) {
  require given.all(answer => form.offers(answer))

  claim if assess(form, given) returns assessment {
    (assessment is :open(_, _, _))
      == (completions.are_consistent(form, given)
        and relevance.is_undecided(form, what_counts(form, given)))
  }
}

// An interview makes progress: it never repeats a question, so it has at most one turn for each.
// A developer who tells the truth about a real app is never blocked, and always has an answer.
pub proof fn every_question_is_new_and_fair(form: Questionnaire, given: [Answer], app: List<Int>) {
  require given.all(answer => form.offers(answer)), completes(form, given, app)

  claim if assess(form, given) returns assessment {
    match assessment {
      :blocked(_) => false
      :open(_, next, _) => next < form.questions.size
        and 0 <= app[next] < form.questions[next].options.size
        and every answer in given { answer.question != next }
      :final(_, _) => true
    }
  }

  spec counted = what_counts(form, given)
  prove completes(form, counted, app)
  prove every answer in given {
    if relevance.is_sure_to_apply(answer.question, form, counted) { counted.has(answer) }
  } by {
    counting.the_sure_count(answer, counted, form, given)
  }
}

// Nobody gets a band or a notice that isn't their app's, or a question that doesn't apply to it,
// whatever they said to follow-ups that don't apply.
pub proof fn the_outcome_is_the_apps(form: Questionnaire, given: [Answer], app: List<Int>) {
  require given.all(answer => form.offers(answer))
  require completions.is_complete(form, app), answers.agrees_where_asked(given, app)

  claim if assess(form, given) returns :final(ratings, _) {
    ratings.size == form.regions.size and every index, region in form.regions {
      band_of(region.rows, app) == ratings[index].band and every notice: Text {
        shows(region.rows, notice, app) == ratings[index].notices.has(notice)
      }
    }
  }

  claim if assess(form, given) returns :open(outlooks, next, _) {
    next < app.size
      and app[next] != conditions.not_asked
      and outlooks.size == form.regions.size
      and every index, region in form.regions { outlooks[index].covers(region.rows, app) }
  }

  counting.what_counts_is_true(form, given, app)
}

// Nobody is asked a question that no row, ban or follow-up mentions.
pub proof fn unused_questions_are_skipped(form: Questionnaire, given: [Answer], unused: Size) {
  require given.all(answer => form.offers(answer)), relevance.is_unused(unused, form)

  claim if assess(form, given) returns :open(_, next, _) { next != unused }

  relevance.the_unused_is_not_worth_asking(unused, form, what_counts(form, given))
}

// A question is new, worth asking and not skipped. There's none only if the answers contradict each
// other, or the questions that aren't put off can neither change the outcome nor narrow it.
pub spec fn is_right_to_ask(
  asked: Size?,
  form: Questionnaire,
  given: [Answer],
  skipped: [Size],
) -> Bool {
  counted = what_counts(form, given)
  if not completions.are_consistent(form, given) { return asked is none }
  question = asked else return skipping.nothing_else_is_left(form, counted, skipped)
  relevance.is_worth_asking(question, form, counted, skipped)
    and every answer in given { answer.question != question }
}

// Contradictions are about all the answers, and everything else is about those that count.
pub spec fn is_right(assessment: Assessment, form: Questionnaire, given: [Answer]) -> Bool {
  counted = what_counts(form, given)
  match assessment {
    :blocked(found) => not found.is_empty()
      and (every picks: List<Int> { not completes(form, given, picks) })
      and (every contradiction in found {
        contradictions.clash(contradiction.answers, form, given)
          and contradictions.is_cause(contradiction.cause, form, contradiction.answers)
      })
      and contradictions.leave_no_other(found, form, given)
      and contradictions.name_every_pair(found, form, given)
      and contradictions.name_every_ban(found, form, given)
    :open(_, _, set_aside) | :final(_, set_aside) => completions.are_consistent(form, given)
      and answers.are_the_rest(set_aside, counted, given)
      and rests_on(counted, assessment, form)
  }
}

// The ranges and the next question, or the ratings and their reasons, are right for these answers.
spec fn rests_on(counted: [Answer], assessment: Assessment, form: Questionnaire) -> Bool {
  match assessment {
    :blocked(_) => false
    :open(outlooks, next, _) => outlook.are_exact(outlooks, form, counted)
      and (any prospect in outlooks { not prospect.is_final() })
      and relevance.is_worth_asking(next, form, counted, [])
    :final(ratings, _) => ratings.size == form.regions.size
      and every index, region in form.regions {
        is_certain(ratings[index], region.rows, form, counted)
          and is_explained(ratings[index], region.rows, form, counted)
      }
  }
}

// Every way to finish gives exactly this band and these notices.
pub spec fn is_certain(rating: Rating, rows: [Row], form: Questionnaire, given: [Answer]) -> Bool {
  every picks: List<Int> {
    if completes(form, given, picks) {
      band_of(rows, picks) == rating.band
        and every notice: Text { shows(rows, notice, picks) == rating.notices.has(notice) }
    }
  }
}

pub spec fn is_explained(
  rating: Rating,
  rows: [Row],
  form: Questionnaire,
  given: [Answer],
) -> Bool {
  rating.barriers.size == rating.band and every band, barrier in rating.barriers {
    not barrier.reasons.is_empty()
      and (every reason in barrier.reasons { reasons.keeps_out(reason, band, rows, form, given) })
      and reasons.leave_the_band_open(barrier.reasons, band, rows, form, given)
      and every row in rows {
        if row.band > band { reasons.account_for(row.when, barrier.reasons, form, given) }
      }
  }
}

proof fn is_right_in_any_order(
  assessment: Assessment,
  form: Questionnaire,
  a: [Answer],
  b: [Answer],
) {
  require is_right(assessment, form, a), every answer: Answer { a.has(answer) == b.has(answer) }

  claim is_right(assessment, form, b)

  spec counted_a = what_counts(form, a)
  spec counted_b = what_counts(form, b)
  counting.order_is_ignored(form, a, b)

  // Taking the definition a part at a time keeps the search short.
  prove every picks: List<Int> { completes(form, a, picks) == completes(form, b, picks) }
  prove every picks: List<Int> {
    completes(form, counted_a, picks) == completes(form, counted_b, picks)
  }

  match assessment {
    :blocked(found) => prove contradictions.leave_no_other(found, form, b)
    :open(_, next, _) => relevance.worth_is_the_same(next, form, counted_a, counted_b)
    :final(ratings, _) => {
      prove every when: Condition {
        every named: List<List<Answer>> {
          if reasons.account_for(when, named, form, counted_a) {
            reasons.account_for(when, named, form, counted_b)
          }
        }
      } by {
        prove every picks: List<Int> {
          answers.agrees_on(when, counted_a, picks) == answers.agrees_on(when, counted_b, picks)
        }
      }

      prove every index, region in form.regions {
        is_explained(ratings[index], region.rows, form, counted_b)
      }
    }
  }
}

fn assess_in_order(form: Questionnaire, given: [Answer]) -> Assessment {
  proved require answers.stay_within(given, form.questions.size)

  claim is_right(result, form, given)

  example =
    completions.of(form, given).solve() else return :blocked(contradictions.among(form, given))
  counting.Split { counted, set_aside } = counting.split(form, given)
  assess_counted(form, counted, set_aside, example)
}

// `example` is one way to finish.
fn assess_counted(
  form: Questionnaire,
  counted: [Answer],
  set_aside: List<Answer>,
  example: List<Int>,
) -> Assessment {
  proved require answers.stay_within(counted, form.questions.size),
    completes(form, counted, example)

  claim rests_on(counted, result, form)
  claim result is :open(_, _, kept) | :final(_, kept) and kept == set_aside

  open = completions.of(form, counted).warmed_up()
  outlooks = form.regions.map(region => outlook_in(region.rows, form, counted, open, example))
  if not outlooks.all(prospect => prospect.is_final()) {
    prove relevance.is_undecided(form, counted) by {
      if outlooks.find_where(prospect => not prospect.is_final()) is some(index) {
        an_open_outlook_can_change(outlooks[index], index, form, counted)
      }
    }

    next = next_question.choose(form, counted, open, outlooks, skipped: [])
      else panic("an outcome that isn't final depends on some question")
    return :open(outlooks, next, set_aside)
  }

  var ratings = List<Rating>()
  for index, region in form.regions {
    ratings.push(rating_of(outlooks[index], region.rows, form, counted, example))
  }

  :final(ratings, set_aside)
}

proof fn an_open_outlook_can_change(
  prospect: Outlook,
  region: Int,
  form: Questionnaire,
  given: [Answer],
) {
  require 0 <= region < form.regions.size,
    outlook.is_exact(prospect, form.regions[region].rows, form, given)
  require not prospect.is_final()

  claim relevance.is_undecided(form, given)
}

// `outlook.of`, with its claims put in terms of the interview.
fn outlook_in(
  rows: [Row],
  _form: Questionnaire,
  _given: [Answer],
  open: Problem,
  example: List<Int>,
) -> Outlook {
  proved require is_what_is_left(open, _form, _given), open.allows(example)
  proved require outlook.can_search(rows, open)

  claim outlook.is_exact(result, rows, _form, _given)

  outlook.of(rows, open, example)
}

fn rating_of(
  prospect: Outlook,
  rows: [Row],
  form: Questionnaire,
  given: [Answer],
  example: List<Int>,
) -> Rating {
  proved require reasons.is_about(form, rows, given), completes(form, given, example)
  proved require prospect.is_final(), outlook.is_exact(prospect, rows, form, given)

  claim is_certain(result, rows, form, given), is_explained(result, rows, form, given)

  var barriers = List<Barrier>()
  for band in 0..prospect.lowest {
    barriers.push(reasons.barrier_to(band, rows, form, given, example))
  }

  Rating { band: prospect.lowest, notices: prospect.certain_notices, barriers }
}
