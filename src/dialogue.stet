// An interview at a terminal: what to show, and what each typed line does.
import ./answer_lines
import ./answers { Answer }
import ./interview { Assessment }
import ./questionnaire { Questionnaire }
import ./report

pub const how_to_correct =
  "Type QUESTION = OPTION to correct an answer, or QUESTION = to withdraw it."

// What to show before reading a line, or none if the interview is over.
pub fn prompt(form: Questionnaire, assessment: Assessment) -> Text? {
  match assessment {
    :blocked(_) => "{report.describe(form, assessment)}\n{how_to_correct}"
    :open(outlooks, next, _) =>
      "[{report.ranges(form, outlooks)}]\n{report.prompt(form.questions[next])}"
    :final(_, _) => none
  }
}

// Whether the line is an option of the question that was asked. If so, it means nothing else.
spec fn is_bare_option(typed: [u8], form: Questionnaire, assessment: Assessment) -> Bool {
  assessment is :open(_, asked, _)
    and asked < form.questions.size
    and any option in form.questions[asked].options { option.bytes == typed }
}

spec fn gives(typed: [u8], answer: Answer, form: Questionnaire, assessment: Assessment) -> Bool {
  if not is_bare_option(typed, form, assessment) { return answer_lines.spells(typed, form, answer) }
  assessment is :open(_, asked, _)
    and answer.question == asked
    and form.offers(answer)
    and form.questions[asked].options[answer.option].bytes == typed
}

spec fn withdraws(typed: [u8], question: Int, form: Questionnaire, assessment: Assessment) -> Bool {
  (id, rest) = typed.cut('=')
  not is_bare_option(typed, form, assessment)
    and 0 <= question < form.questions.size
    and form.questions[question].id.bytes == id.trim()
    and rest is some(option)
    and option.size == 0
}

// The answers after a line is typed. It may be an option of the question that was asked, an answer
// to any question, which replaces the earlier one, or `QUESTION =`, which withdraws that answer.
pub fn reply(
  form: Questionnaire,
  given: [Answer],
  assessment: Assessment,
  line: Str,
) -> List<Answer> {
  claim every answer: Answer {
    if gives(line.trim(), answer, form, assessment) {
      succeeds and every other: Answer {
        result.has(other)
          == if other.question == answer.question { other == answer } else { given.has(other) }
      }
    }
  }

  claim every question in 0..form.questions.size {
    if withdraws(line.trim(), question, form, assessment) {
      succeeds and every other: Answer {
        result.has(other) == (given.has(other) and other.question != question)
      }
    }
  }

  claim if succeeds {
    (any answer: Answer { gives(line.trim(), answer, form, assessment) })
      or any question in 0..form.questions.size {
        withdraws(line.trim(), question, form, assessment)
      }
  }

  typed = line.trim()
  (id, option) = typed.cut('=')
  if assessment is :open(_, asked, _)
      and (option is none or form.questions[asked].options.any(each => each == typed)) {
    return answers.correcting(given, answer_lines.find_answer(form, asked, typed))
  }

  if option == "" {
    return answers.withdrawing(given, answer_lines.find_question(form, id.trim()))
  }

  answers.correcting(given, answer_lines.parse_line(form, typed))
}

// The answers in the form of an answers file, so that they can be kept.
pub fn transcript(form: Questionnaire, given: [Answer]) -> Text {
  var text = "# Your answers\n"
  for answer in answers.in_order(given) { text.add("{answer_lines.show(form, answer)}\n") }
  text
}
