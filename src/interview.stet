// The library's entry point: where an interview stands after some answers.
import ./answers { Answer }
import ./assessments { Assessment, Rating, is_right }
import ./completions { completes, is_what_is_left }
import ./conditions
import ./contradictions
import ./counting { what_counts }
import ./next_question
import ./outlook { Outlook, band_of, shows }
import ./questionnaire { Questionnaire, Row }
import ./reasons { Barrier }
import ./relevance
import ./search { Problem }

// The answers may come in any order, and may answer questions that haven't been asked yet.
pub fn assess(form: Questionnaire, given: [Answer]) -> Assessment {
  require given.all(answer => form.offers(answer))

  claim is_right(result, form, given)
  claim terminates
  claim never panics except ["deep recursion"]

  ordered = answers.in_order(given)
  assessment = assess_in_order(form, ordered)
  proof assessments.is_right_in_any_order(assessment, form, ordered, given)
  assessment
}

// The most useful question that isn't skipped. It's none if the answers are blocked or final, or if
// no other question is left to ask. `assessment` is that of the given answers.
pub fn question_to_ask(
  form: Questionnaire,
  given: [Answer],
  skipped: [Size],
  assessment: Assessment,
) -> Size? {
  proved require answers.stay_within(given, form.questions.size), is_right(assessment, form, given)

  claim assessments.is_right_to_ask(result, form, given, skipped)
  claim if assessment is :open(_, next, _) {
    skipped.has(next) or result == next
  } else {
    result is none
  }

  claim terminates
  claim never panics except ["deep recursion"]

  spec counts = what_counts(form, given)
  prove every answer in given {
    if relevance.is_sure_to_apply(answer.question, form, counts) { counts.has(answer) }
  } by {
    counting.the_sure_count(answer, counts, form, given)
  }

  :open(outlooks, next, _) = assessment else return none
  if not skipped.has(next) { return next }

  counted = counting.split(form, given).counted
  next_question.choose(form, counted, completions.of(form, counted).warmed_up(), outlooks, skipped)
}

pub proof fn order_never_matters(form: Questionnaire, a: [Answer], b: [Answer]) {
  require a.all(answer => form.offers(answer)), b.all(answer => form.offers(answer))
  require every answer: Answer { a.has(answer) == b.has(answer) }

  claim if assess(form, a) returns first and assess(form, b) returns second { first == second }

  answers.order_is_forgotten(a, b)
}

// Nobody is told that a rating is final too early, and nobody is kept waiting for one.
pub proof fn final_just_when_nothing_can_change(form: Questionnaire, given: [Answer]) {
  require given.all(answer => form.offers(answer))

  claim if assess(form, given) returns assessment {
    (assessment is :open(_, _, _))
      == (completions.are_consistent(form, given)
        and relevance.is_undecided(form, what_counts(form, given)))
  }
}

// An interview makes progress: it never repeats a question, so it has at most one turn for each.
// A developer who tells the truth about a real app is never blocked, and always has an answer.
pub proof fn every_question_is_new_and_fair(form: Questionnaire, given: [Answer], app: List<Int>) {
  require given.all(answer => form.offers(answer)), completes(form, given, app)

  claim if assess(form, given) returns assessment {
    match assessment {
      :blocked(_) => false
      :open(_, next, _) => next < form.questions.size
        and 0 <= app[next] < form.questions[next].options.size
        and every answer in given { answer.question != next }
      :final(_, _) => true
    }
  }

  spec counted = what_counts(form, given)
  prove completes(form, counted, app)
  prove every answer in given {
    if relevance.is_sure_to_apply(answer.question, form, counted) { counted.has(answer) }
  } by {
    counting.the_sure_count(answer, counted, form, given)
  }
}

// Nobody gets a band or a notice that isn't their app's, or a question that doesn't apply to it,
// whatever they said to follow-ups that don't apply.
pub proof fn the_outcome_is_the_apps(form: Questionnaire, given: [Answer], app: List<Int>) {
  require given.all(answer => form.offers(answer))
  require completions.is_complete(form, app), answers.agrees_where_asked(given, app)

  claim if assess(form, given) returns :final(ratings, _) {
    ratings.size == form.regions.size and every index, region in form.regions {
      band_of(region.rows, app) == ratings[index].band and every notice: Text {
        shows(region.rows, notice, app) == ratings[index].notices.has(notice)
      }
    }
  }

  claim if assess(form, given) returns :open(outlooks, next, _) {
    next < app.size
      and app[next] != conditions.not_asked
      and outlooks.size == form.regions.size
      and every index, region in form.regions { outlooks[index].covers(region.rows, app) }
  }

  counting.what_counts_is_true(form, given, app)
}

fn assess_in_order(form: Questionnaire, given: [Answer]) -> Assessment {
  proved require answers.stay_within(given, form.questions.size)

  claim is_right(result, form, given)

  example =
    completions.of(form, given).solve() else return :blocked(contradictions.among(form, given))
  counting.Split { counted, set_aside } = counting.split(form, given)
  assess_counted(form, counted, set_aside, example)
}

// `example` is one way to finish.
fn assess_counted(
  form: Questionnaire,
  counted: [Answer],
  set_aside: List<Answer>,
  example: List<Int>,
) -> Assessment {
  proved require answers.stay_within(counted, form.questions.size),
    completes(form, counted, example)

  claim assessments.rests_on(counted, result, form)
  claim result is :open(_, _, kept) | :final(_, kept) and kept == set_aside

  open = completions.of(form, counted).warmed_up()
  outlooks = form.regions.map(region => outlook_in(region.rows, form, counted, open, example))
  if not outlooks.all(prospect => prospect.is_final()) {
    prove relevance.is_undecided(form, counted) by {
      if outlooks.find_where(prospect => not prospect.is_final()) is some(index) {
        an_open_outlook_can_change(outlooks[index], index, form, counted)
      }
    }

    next = next_question.choose(form, counted, open, outlooks, skipped: [])
      else panic("an outcome that isn't final depends on some question")
    return :open(outlooks, next, set_aside)
  }

  var ratings = List<Rating>()
  for index, region in form.regions {
    ratings.push(rating_of(outlooks[index], region.rows, form, counted, example))
  }

  :final(ratings, set_aside)
}

proof fn an_open_outlook_can_change(
  prospect: Outlook,
  region: Int,
  form: Questionnaire,
  given: [Answer],
) {
  require 0 <= region < form.regions.size,
    outlook.is_exact(prospect, form.regions[region].rows, form, given)
  require not prospect.is_final()

  claim relevance.is_undecided(form, given)
}

// `outlook.of`, with its claims put in terms of the interview.
fn outlook_in(
  rows: [Row],
  _form: Questionnaire,
  _given: [Answer],
  open: Problem,
  example: List<Int>,
) -> Outlook {
  proved require is_what_is_left(open, _form, _given), open.allows(example)
  proved require outlook.can_search(rows, open)

  claim outlook.is_exact(result, rows, _form, _given)

  outlook.of(rows, open, example)
}

fn rating_of(
  prospect: Outlook,
  rows: [Row],
  form: Questionnaire,
  given: [Answer],
  example: List<Int>,
) -> Rating {
  proved require reasons.is_about(form, rows, given), completes(form, given, example)
  proved require prospect.is_final(), outlook.is_exact(prospect, rows, form, given)

  claim assessments.is_certain(result, rows, form, given),
    assessments.is_explained(result, rows, form, given)

  var barriers = List<Barrier>()
  for band in 0..prospect.lowest {
    barriers.push(reasons.barrier_to(band, rows, form, given, example))
  }

  Rating { band: prospect.lowest, notices: prospect.certain_notices, barriers }
}
