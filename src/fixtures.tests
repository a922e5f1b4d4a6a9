// Helpers that connect the tests' inputs to the library.
import ./answers { Answer }
import ./model
import ./questionnaire { Questionnaire }

pub const sample_json: [u8] = embed "../sample/store.json"

pub fn sample() -> Questionnaire { questionnaire.parse(sample_json) }

// Reads answers that are written as in "violence=yes blood=no".
pub fn said(form: Questionnaire, words: Str) -> List<Answer> {
  answers.in_order(words.words().map(word => {
    (id, some(name)) = word.cut('=') else panic("no = in {word}")
    question = form.questions.find_where(each => each.id == id) else panic("no question {id}")
    Answer { question, option: form.questions[question].options.find(name) else panic("no {name}") }
  }))
}

pub fn from_replies(replies: [model.Reply]) -> List<Answer> {
  replies.map(((question, option)) => Answer { question, option })
}

pub fn to_replies(given: [Answer]) -> List<model.Reply> {
  given.map(answer => (answer.question, answer.option))
}
