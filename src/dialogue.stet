// An interview at a terminal: what to show, and what each typed line does.
import ./answer_lines
import ./answers { Answer }
import ./assessments { Assessment }
import ./questionnaire { Questionnaire }
import ./report

pub const how_to_correct =
  "Type QUESTION = OPTION to correct an answer, or QUESTION = to withdraw it."

pub const how_to_skip = "Type skip to put a question off."

// What the developer has said so far.
pub data Progress { given: List<Answer>, skipped: List<Size> = [] }

fn Progress.correcting(self, answer: Answer) -> Progress {
  Progress { given: answers.correcting(@given, answer), skipped: @skips_except(answer.question) }
}

fn Progress.withdrawing(self, question: Size) -> Progress {
  Progress { given: answers.withdrawing(@given, question), skipped: @skips_except(question) }
}

fn Progress.skips_except(self, question: Size) -> List<Size> {
  @skipped.filter(other => other != question)
}

// What to show before reading a line, or none if the interview is over.
pub fn prompt(form: Questionnaire, assessment: Assessment, asked: Size?) -> Text? {
  match assessment {
    :blocked(_) => "{report.describe(form, assessment)}\n{how_to_correct}"
    :open(outlooks, _, _) =>
      "[{report.ranges(form, outlooks)}]\n{report.prompt(form.questions[try asked])}"
    :final(_, _) => none
  }
}

// Whether the line is an option of the question that was asked. If so, it means nothing else.
spec fn is_bare_option(typed: [u8], form: Questionnaire, asked: Size?) -> Bool {
  asked is some(question)
    and question < form.questions.size
    and any option in form.questions[question].options { option.bytes == typed }
}

spec fn gives(typed: [u8], answer: Answer, form: Questionnaire, asked: Size?) -> Bool {
  if not is_bare_option(typed, form, asked) { return answer_lines.spells(typed, form, answer) }
  asked == answer.question
    and form.offers(answer)
    and form.questions[answer.question].options[answer.option].bytes == typed
}

spec fn withdraws(typed: [u8], question: Int, form: Questionnaire, asked: Size?) -> Bool {
  (id, rest) = typed.cut('=')
  not is_bare_option(typed, form, asked)
    and 0 <= question < form.questions.size
    and form.questions[question].id.bytes == id.trim()
    and rest is some(option)
    and option.size == 0
}

spec fn skips(typed: [u8], form: Questionnaire, asked: Size?) -> Bool {
  typed == "skip".bytes and asked is not none and not is_bare_option(typed, form, asked)
}

// The question isn't skipped any more, and the other skips are as they were.
spec fn unskips(question: Int, before: Progress, after: Progress) -> Bool {
  every other: Size {
    after.skipped.has(other) == (before.skipped.has(other) and other != question)
  }
}

// The progress after a line is typed. It may be an option of the question that was asked, `skip`,
// an answer to any question, which replaces the earlier one, or `QUESTION =`, which withdraws that
// answer or skip. No question is asked while the answers contradict each other.
pub fn reply(form: Questionnaire, before: Progress, asked: Size?, line: Str) -> Progress {
  // The interview's loop has to prove this of every question that it asks.
  proved require if asked is some(question) { not before.skipped.has(question) }

  claim every answer: Answer {
    if gives(line.trim(), answer, form, asked) {
      succeeds and unskips(answer.question, before, result) and every other: Answer {
        result.given.has(other)
          == if other.question == answer.question {
            other == answer
          } else {
            before.given.has(other)
          }
      }
    }
  }

  claim every question in 0..form.questions.size {
    if withdraws(line.trim(), question, form, asked) {
      succeeds and unskips(question, before, result) and every other: Answer {
        result.given.has(other) == (before.given.has(other) and other.question != question)
      }
    }
  }

  claim if skips(line.trim(), form, asked) {
    succeeds and result.given == before.given and every other: Size {
      result.skipped.has(other) == (before.skipped.has(other) or asked == other)
    }
  }

  claim if succeeds {
    skips(line.trim(), form, asked)
      or (any answer: Answer { gives(line.trim(), answer, form, asked) })
      or any question in 0..form.questions.size { withdraws(line.trim(), question, form, asked) }
  }

  typed = line.trim()
  (id, option) = typed.cut('=')
  if asked is some(question) {
    is_option = form.questions[question].options.any(each => each == typed)
    if typed == "skip" and not is_option {
      return Progress { ..before, skipped: before.skipped + [question] }
    }

    if is_option or option is none {
      return before.correcting(answer_lines.find_answer(form, question, typed))
    }
  }

  if option == "" {
    return before.withdrawing(answer_lines.find_question(form, id.trim()))
  }

  before.correcting(answer_lines.parse_line(form, typed))
}

// The answers in the form of an answers file, so that they can be kept. Skips are only comments.
pub fn transcript(form: Questionnaire, progress: Progress) -> Text {
  var text = "# Your answers\n"
  for answer in answers.in_order(progress.given) { text.add("{answer_lines.show(form, answer)}\n") }
  for index, question in form.questions {
    if progress.skipped.has(index) { text.add("# Skipped: {question.id}\n") }
  }

  text
}

// The closing report. Its next question is the one that was waiting, since the assessment's own may
// have been skipped.
pub fn ending(form: Questionnaire, assessment: Assessment, waiting: Size?) -> Text {
  :open(outlooks, _, set_aside) = assessment else return report.describe(form, assessment)
  report.open_lines(form, outlooks, waiting, set_aside).join("\n")
}
