// What an assessment is, and what makes one right. interview.stet works them out.
import ./answers { Answer }
import ./completions { completes }
import ./conditions { Condition }
import ./contradictions { Contradiction }
import ./counting { what_counts }
import ./outlook { Outlook, band_of, shows }
import ./questionnaire { Questionnaire, Row }
import ./reasons { Barrier }
import ./relevance
import ./skipping

// `outlooks` and `ratings` have one item for each region. `set_aside` has the answers to follow-ups
// that may not apply, in the order of the questions. The rest is as it would be without them.
pub type Assessment =
  | blocked(contradictions: List<Contradiction>)
  | open(outlooks: List<Outlook>, next_question: Size, set_aside: List<Answer>)
  | final(ratings: List<Rating>, set_aside: List<Answer>)

// `barriers` has one item for each younger band, from the youngest up.
pub data Rating { band: Size, notices: List<Text>, barriers: List<Barrier> }

// Contradictions are about all the answers, and everything else is about those that count.
pub spec fn is_right(assessment: Assessment, form: Questionnaire, given: [Answer]) -> Bool {
  counted = what_counts(form, given)
  match assessment {
    :blocked(found) => not found.is_empty()
      and (every picks: List<Int> { not completes(form, given, picks) })
      and (every contradiction in found {
        contradictions.is_contradiction(contradiction.answers, form, given)
          and contradictions.is_cause(contradiction.cause, form, contradiction.answers)
      })
      and contradictions.leave_no_other(found, form, given)
      and contradictions.name_every_pair(found, form, given)
      and contradictions.name_every_ban(found, form, given)
    :open(_, _, set_aside) | :final(_, set_aside) => completions.are_consistent(form, given)
      and answers.are_the_rest(set_aside, counted, given)
      and rests_on(counted, assessment, form)
  }
}

// The ranges and the next question, or the ratings and their reasons, are right for these answers.
pub spec fn rests_on(counted: [Answer], assessment: Assessment, form: Questionnaire) -> Bool {
  match assessment {
    :blocked(_) => false
    :open(outlooks, next, _) => outlook.are_exact(outlooks, form, counted)
      and (any prospect in outlooks { not prospect.is_final() })
      and relevance.is_worth_asking(next, form, counted, [])
    :final(ratings, _) => ratings.size == form.regions.size
      and every index, region in form.regions {
        is_certain(ratings[index], region.rows, form, counted)
          and is_explained(ratings[index], region.rows, form, counted)
      }
  }
}

// Every way to finish gives exactly this band and these notices.
pub spec fn is_certain(rating: Rating, rows: [Row], form: Questionnaire, given: [Answer]) -> Bool {
  every picks: List<Int> {
    if completes(form, given, picks) {
      band_of(rows, picks) == rating.band
        and every notice: Text { shows(rows, notice, picks) == rating.notices.has(notice) }
    }
  }
}

pub spec fn is_explained(
  rating: Rating,
  rows: [Row],
  form: Questionnaire,
  given: [Answer],
) -> Bool {
  rating.barriers.size == rating.band and every band, barrier in rating.barriers {
    not barrier.reasons.is_empty()
      and (every reason in barrier.reasons { reasons.keeps_out(reason, band, rows, form, given) })
      and reasons.leave_the_band_open(barrier.reasons, band, rows, form, given)
      and every row in rows {
        if row.band > band { reasons.account_for(row.when, barrier.reasons, form, given) }
      }
  }
}

// A question is new, worth asking and not skipped. There's none only if the answers contradict each
// other, or the questions that aren't put off can neither change the outcome nor narrow it.
pub spec fn is_right_to_ask(
  asked: Size?,
  form: Questionnaire,
  given: [Answer],
  skipped: [Size],
) -> Bool {
  counted = what_counts(form, given)
  if not completions.are_consistent(form, given) { return asked is none }
  question = asked else return skipping.nothing_else_is_left(form, counted, skipped)
  relevance.is_worth_asking(question, form, counted, skipped)
    and every answer in given { answer.question != question }
}

pub proof fn is_right_in_any_order(
  assessment: Assessment,
  form: Questionnaire,
  a: [Answer],
  b: [Answer],
) {
  require is_right(assessment, form, a), every answer: Answer { a.has(answer) == b.has(answer) }

  claim is_right(assessment, form, b)

  spec counted_a = what_counts(form, a)
  spec counted_b = what_counts(form, b)
  counting.order_is_ignored(form, a, b)

  // Taking the definition a part at a time keeps the search short.
  prove every picks: List<Int> { completes(form, a, picks) == completes(form, b, picks) }
  prove every picks: List<Int> {
    completes(form, counted_a, picks) == completes(form, counted_b, picks)
  }

  match assessment {
    :blocked(found) => prove contradictions.leave_no_other(found, form, b)
    :open(_, next, _) => relevance.worth_is_the_same(next, form, counted_a, counted_b)
    :final(ratings, _) => {
      prove every when: Condition {
        every named: List<List<Answer>> {
          if reasons.account_for(when, named, form, counted_a) {
            reasons.account_for(when, named, form, counted_b)
          }
        }
      } by {
        prove every picks: List<Int> {
          answers.agrees_on(when, counted_a, picks) == answers.agrees_on(when, counted_b, picks)
        }
      }

      prove every index, region in form.regions {
        is_explained(ratings[index], region.rows, form, counted_b)
      }
    }
  }
}
