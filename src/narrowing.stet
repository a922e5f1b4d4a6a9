// Finds out whether a question has an answer that would narrow a range or settle a notice. If the
// bans tie it to a skipped question, it may have one although it can't change the outcome alone.
import ./answers { Answer }
import ./completions { completes, is_what_is_left }
import ./outlook { Outlook, band_of, shows }
import ./questionnaire { Questionnaire, Row }
import ./search { Problem }

pub spec fn can_narrow(question: Size, form: Questionnaire, given: [Answer]) -> Bool {
  any answer: Answer { answer.question == question and narrows(answer, form, given) }
}

// The answer is possible, and would narrow some region's range or settle one of its notices.
spec fn narrows(answer: Answer, form: Questionnaire, given: [Answer]) -> Bool {
  (any picks: List<Int> { is_left(picks, answer, form, given) })
    and any region in form.regions { narrows_in(region.rows, answer, form, given) }
}

spec fn narrows_in(rows: [Row], answer: Answer, form: Questionnaire, given: [Answer]) -> Bool {
  narrows_the_range(rows, answer, form, given)
    or any notice: Text { settles(notice, rows, answer, form, given) }
}

// Some way to finish is rated younger than all those that the answer leaves, or older than all.
spec fn narrows_the_range(
  rows: [Row],
  answer: Answer,
  form: Questionnaire,
  given: [Answer],
) -> Bool {
  any lost: List<Int> {
    completes(form, given, lost)
      and ((every picks: List<Int> {
        if is_left(picks, answer, form, given) { band_of(rows, lost) < band_of(rows, picks) }
      })
        or every picks: List<Int> {
          if is_left(picks, answer, form, given) { band_of(rows, lost) > band_of(rows, picks) }
        })
  }
}

// Some way to finish differs in the notice from all those that the answer leaves.
spec fn settles(
  notice: Text,
  rows: [Row],
  answer: Answer,
  form: Questionnaire,
  given: [Answer],
) -> Bool {
  any lost: List<Int> {
    completes(form, given, lost) and every picks: List<Int> {
      if is_left(picks, answer, form, given) {
        shows(rows, notice, lost) != shows(rows, notice, picks)
      }
    }
  }
}

// The picks are still a way to finish once the answer is given too.
spec fn is_left(picks: [Int], answer: Answer, form: Questionnaire, given: [Answer]) -> Bool {
  completes(form, given, picks) and answer.is_kept_by(picks)
}

// Tries each option, and compares the outlooks that it would give with the present ones.
pub fn some_answer_narrows(
  question: Size,
  form: Questionnaire,
  _given: [Answer],
  open: Problem,
  outlooks: [Outlook],
) -> Bool {
  proved require question < form.questions.size, is_what_is_left(open, form, _given)
  proved require outlook.are_exact(outlooks, form, _given)

  claim result == can_narrow(question, form, _given)

  for option in 0..form.questions[question].options.size {
    invariant every done: Answer {
      if done.question == question and done.option < option { not narrows(done, form, _given) }
    }

    answer = Answer { question, option }
    left = (copy open).requiring(answers.as_condition([answer])).warmed_up()
    prove every picks: List<Int> { left.allows(picks) == is_left(picks, answer, form, _given) }
    example = left.solve() else continue
    for index, region in form.regions {
      invariant every done in form.regions[..index] {
        not narrows_in(done.rows, answer, form, _given)
      }

      later = outlook.of(region.rows, left, example)
      proof outlooks_show_it(later, outlooks[index], region.rows, answer, form, _given)
      if is_narrower(later, outlooks[index]) { return true }
    }
  }

  false
}

fn is_narrower(later: Outlook, now: Outlook) -> Bool {
  later.lowest > now.lowest
    or later.highest < now.highest
    or now.undecided_notices.any(notice => not later.undecided_notices.has(notice))
}

proof fn outlooks_show_it(
  later: Outlook,
  now: Outlook,
  rows: [Row],
  answer: Answer,
  form: Questionnaire,
  given: [Answer],
) {
  require outlook.is_exact(now, rows, form, given)
  require outlook.is_exact(later, rows, form, given + [answer])

  claim is_narrower(later, now) == narrows_in(rows, answer, form, given)

  prove every picks: List<Int> {
    completes(form, given + [answer], picks) == is_left(picks, answer, form, given)
  }

  prove narrows_the_range(rows, answer, form, given)
    == (later.lowest > now.lowest or later.highest < now.highest)
  prove every notice: Text {
    settles(notice, rows, answer, form, given)
      == (now.undecided_notices.has(notice) and not later.undecided_notices.has(notice))
  } by {
    if now.undecided_notices.has(notice) and not later.undecided_notices.has(notice) {
      spec is_shown = later.certain_notices.has(notice)
      prove every picks: List<Int> {
        if is_left(picks, answer, form, given) { shows(rows, notice, picks) == is_shown }
      }

      prove any lost: List<Int> {
        completes(form, given, lost) and shows(rows, notice, lost) != is_shown
      }
    }
  }
}
