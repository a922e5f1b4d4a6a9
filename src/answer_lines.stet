// Answers as people write them, such as `violence = yes`.
import json
import ./answers { Answer }
import ./questionnaire { Questionnaire }

pub data InvalidAnswer { message: Text }

pub fn show(form: Questionnaire, answer: Answer) -> Text {
  question = form.questions[answer.question]
  "{question.id} = {question.options[answer.option]}"
}

// Reads one answer from each line, skipping blank lines and those that start with #. A second
// answer to a question doesn't replace the first, since the order of the lines would then matter.
pub fn parse(form: Questionnaire, text: Str) -> List<Answer> {
  var given = List<Answer>()
  for index, line in text.trim_prefix("\u{feff}").lines() {
    if line.is_blank() or line.trim().starts_with("#") { continue }
    answer = parse_line(form, line) catch e {
      fail InvalidAnswer { message: "line {index + 1}: {e.message}" }
    }

    given.push(answer)
  }

  given
}

pub fn parse_line(form: Questionnaire, line: Str) -> Answer {
  (id, some(option)) = line.cut('=')
    else fail InvalidAnswer { message: "expected QUESTION = OPTION" }
  find_answer(form, find_question(form, id.trim()), option.trim())
}

pub fn find_question(form: Questionnaire, id: Str) -> Size {
  form.questions.find_where(question => question.id == id)
    else fail InvalidAnswer { message: "there's no question {json.quote(id)}" }
}

pub fn find_answer(form: Questionnaire, question: Size, name: Str) -> Answer {
  asked = form.questions[question]
  option = asked.options.find_where(each => each == name) else fail InvalidAnswer {
    message: "{asked.id} takes {asked.options.join(" / ")}, and not {json.quote(name)}",
  }

  Answer { question, option }
}
