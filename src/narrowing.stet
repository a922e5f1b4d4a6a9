// Finds out whether a question has an answer that would narrow a range or settle a notice. If the
// bans tie it to a skipped question, it may have one although it can't change the outcome alone.
import ./answers { Answer }
import ./completions { completes }
import ./outlook { band_of, shows }
import ./questionnaire { Questionnaire, Row }

pub spec fn can_narrow(question: Size, form: Questionnaire, given: [Answer]) -> Bool {
  any answer: Answer { answer.question == question and narrows(answer, form, given) }
}

// The answer is possible, and would narrow some region's range or settle one of its notices.
spec fn narrows(answer: Answer, form: Questionnaire, given: [Answer]) -> Bool {
  (any picks: List<Int> { is_left(picks, answer, form, given) })
    and any region in form.regions { narrows_in(region.rows, answer, form, given) }
}

// Compared with some way to finish that's open now, all those that the answer leaves are rated
// older, or all are rated younger, or all differ in the same notice.
spec fn narrows_in(rows: [Row], answer: Answer, form: Questionnaire, given: [Answer]) -> Bool {
  any now: List<Int> {
    completes(form, given, now)
      and ((every picks: List<Int> {
        if is_left(picks, answer, form, given) { band_of(rows, picks) > band_of(rows, now) }
      })
        or (every picks: List<Int> {
          if is_left(picks, answer, form, given) { band_of(rows, picks) < band_of(rows, now) }
        })
        or any notice: Text {
          every picks: List<Int> {
            if is_left(picks, answer, form, given) {
              shows(rows, notice, picks) != shows(rows, notice, now)
            }
          }
        })
  }
}

// The picks are still a way to finish once the answer is given too.
spec fn is_left(picks: [Int], answer: Answer, form: Questionnaire, given: [Answer]) -> Bool {
  completes(form, given, picks) and answer.is_kept_by(picks)
}
