// Which answers count. One to a follow-up doesn't show that the follow-up applies, so it's set
// aside until the answers that count make sure of that.
import ./answers { Answer }
import ./completions { completes, is_what_is_left }
import ./conditions { left_out, not_asked }
import ./questionnaire { Questionnaire }
import ./relevance { is_sure_to_apply }

pub data Split { counted: List<Answer>, set_aside: List<Answer> }

// The group has every given answer whose question it makes sure to apply. That includes all those
// to questions that aren't follow-ups.
spec fn is_closed(group: [Answer], form: Questionnaire, given: [Answer]) -> Bool {
  every answer in given {
    if is_sure_to_apply(answer.question, form, group) { group.has(answer) }
  }
}

// Only the smallest such group counts, so answers can't vouch for each other in a circle.
pub spec fn counts(answer: Answer, form: Questionnaire, given: [Answer]) -> Bool {
  given.has(answer) and every group: List<Answer> {
    if is_closed(group, form, given) { group.has(answer) }
  }
}

pub spec fn what_counts(form: Questionnaire, given: [Answer]) -> [Answer] {
  opaque

  claim every answer: Answer { result.has(answer) == counts(answer, form, given) }

  given.filter(answer => counts(answer, form, given))
}

pub proof fn order_is_ignored(form: Questionnaire, a: [Answer], b: [Answer]) {
  require every answer: Answer { a.has(answer) == b.has(answer) }

  claim every answer: Answer {
    what_counts(form, a).has(answer) == what_counts(form, b).has(answer)
  }
}

// An answer counts as soon as some that count make it sure to apply.
pub proof fn the_sure_count(
  answer: Answer,
  counted: [Answer],
  form: Questionnaire,
  given: [Answer],
) {
  require every each in counted { counts(each, form, given) }
  require given.has(answer), is_sure_to_apply(answer.question, form, counted)

  claim counts(answer, form, given)
}

// An answer to a follow-up that doesn't apply to the app never counts.
pub proof fn what_counts_is_true(form: Questionnaire, given: [Answer], app: List<Int>) {
  require completions.is_complete(form, app), answers.agrees_where_asked(given, app)

  claim completes(form, what_counts(form, given), app)

  spec truthful = given.filter(answer => answer.is_kept_by(app))
  prove completes(form, truthful, app)
  prove is_closed(truthful, form, given)
}

// Both lists keep the order of `given`.
pub fn split(form: Questionnaire, given: [Answer]) -> Split {
  proved require answers.stay_within(given, form.questions.size)

  claim result.counted == what_counts(form, given)
  claim answers.are_the_rest(result.set_aside, result.counted, given)

  // Through a ban, an answer can decide the parent of an earlier one, so one pass isn't enough.
  var open = completions.of(form, []).warmed_up(), counted = List<Answer>(), waiting = copy given
  while not waiting.is_empty() {
    decreases waiting.size

    invariant is_what_is_left(open, form, counted), answers.are_among(waiting, given)

    // One way to finish often leaves out many follow-ups, which saves their searches.
    var unsure = List<Answer>(), without: List<Int>? = none
    for index, answer in waiting {
      invariant is_what_is_left(open, form, counted), answers.are_among(unsure, given)
      invariant every done in counted {
        counts(done, form, given) and is_sure_to_apply(done.question, form, counted)
      }

      invariant every each in given {
        counted.has(each) or unsure.has(each) or waiting[index..].has(each)
      }

      invariant if without is some(picks) { open.allows(picks) }
      invariant if unsure.size == index {
        every done in unsure { not is_sure_to_apply(done.question, form, counted) }
      }

      if without?.get(answer.question) != not_asked {
        without = open.solve(left_out(answer.question))
      }

      if without is none {
        proof the_sure_count(answer, counted, form, given)
        counted.push(answer)
        open = open.requiring(answers.as_condition([answer]))
      } else {
        unsure.push(answer)
      }
    }

    if unsure.size == waiting.size { break }
    waiting = unsure
  }

  prove is_closed(counted, form, given)
  prove every answer in waiting { not counted.has(answer) }
  prove every answer in given { counted.has(answer) == counts(answer, form, given) }

  Split { counted: given.filter(answer => counted.has(answer)), set_aside: waiting }
}
