// An interview at a terminal: what to show, and what each typed line does.
import ./answer_lines
import ./answers { Answer }
import ./interview { Assessment }
import ./questionnaire { Questionnaire }
import ./report

pub const how_to_correct =
  "Type QUESTION = OPTION to correct an answer, or QUESTION = to withdraw it."

// What to show before reading a line, or none if the interview is over.
pub fn prompt(form: Questionnaire, assessment: Assessment) -> Text? {
  match assessment {
    :blocked(_) => "{report.describe(form, assessment)}\n{how_to_correct}"
    :open(outlooks, next) =>
      "[{report.ranges(form, outlooks)}]\n{report.prompt(form.questions[next])}"
    :final(_) => none
  }
}

// The answers after a line is typed. It may be an option of the question that was asked, an answer
// to any question, which replaces the earlier one, or `QUESTION =`, which withdraws that answer.
pub fn reply(
  form: Questionnaire,
  given: [Answer],
  assessment: Assessment,
  line: Str,
) -> List<Answer> {
  typed = line.trim()
  (id, option) = typed.cut('=')
  if assessment is :open(_, asked)
      and (option is none or form.questions[asked].options.any(each => each == typed)) {
    return answers.correcting(given, answer_lines.find_answer(form, asked, typed))
  }

  if option == "" {
    return answers.withdrawing(given, answer_lines.find_question(form, id.trim()))
  }

  answers.correcting(given, answer_lines.parse_line(form, typed))
}

// The answers in the form of an answers file, so that they can be kept.
pub fn transcript(form: Questionnaire, given: [Answer]) -> Text {
  var text = "# Your answers\n"
  for answer in answers.in_order(given) { text.add("{answer_lines.show(form, answer)}\n") }
  text
}
