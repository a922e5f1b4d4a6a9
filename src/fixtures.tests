// Helpers that connect the tests' inputs to the library.
import ./answer_lines
import ./answers { Answer }
import ./model
import ./questionnaire { Questionnaire }

pub const sample_json: [u8] = embed "../sample/store.json"

pub fn sample() -> Questionnaire { questionnaire.parse(sample_json) }

// Reads answers that are written as in "violence=yes blood=no".
pub fn said(form: Questionnaire, words: Str) -> List<Answer> {
  answers.in_order(answer_lines.parse(form, words.replace(" ", "\n")))
}

// Reads questions that are written as in "violence blood".
pub fn named(form: Questionnaire, ids: Str) -> List<Size> {
  ids.words().map(id => answer_lines.find_question(form, id))
}

pub fn from_replies(replies: [model.Reply]) -> List<Answer> {
  replies.map(((question, option)) => Answer { question, option })
}

pub fn to_replies(given: [Answer]) -> List<model.Reply> {
  given.map(answer => (answer.question, answer.option))
}
