// Answers as people write them, such as `violence = yes`.
import json
import ./answers { Answer }
import ./questionnaire { Questionnaire }

pub data InvalidAnswer { message: Text }

// Whether the line is this answer's id, an equals sign and its option, with any space around them.
pub spec fn spells(line: [u8], form: Questionnaire, answer: Answer) -> Bool {
  (id, rest) = line.cut('=')
  option = rest else return false
  form.offers(answer)
    and form.questions[answer.question].id.bytes == id.trim()
    and form.questions[answer.question].options[answer.option].bytes == option.trim()
}

pub fn show(form: Questionnaire, answer: Answer) -> Text {
  question = form.questions[answer.question]
  "{question.id} = {question.options[answer.option]}"
}

// Reads one answer from each line, ignoring blank lines and those that start with #. A second
// answer to a question doesn't replace the first, since the order of the lines would then matter.
pub fn parse(form: Questionnaire, text: Str) -> List<Answer> {
  parse_lines(form, text.trim_prefix("\u{feff}").lines())
}

fn parse_lines(form: Questionnaire, lines: [Str]) -> List<Answer> {
  claim succeeds == every line in lines {
    is_blank_or_comment(line) or any answer: Answer { spells(line, form, answer) }
  }

  claim if succeeds {
    every answer: Answer {
      result.has(answer)
        == any line in lines { not is_blank_or_comment(line) and spells(line, form, answer) }
    }
  }

  var given = List<Answer>()
  for index, line in lines {
    invariant every done in lines[..index] {
      is_blank_or_comment(done) or any answer: Answer { spells(done, form, answer) }
    }

    invariant every answer: Answer {
      given.has(answer) == any done in lines[..index] {
        not is_blank_or_comment(done) and spells(done, form, answer)
      }
    }

    if line.is_blank() or line.trim().starts_with("#") { continue }
    answer = parse_line(form, line) catch e {
      fail InvalidAnswer { message: "line {index + 1}: {e.message}" }
    }

    given.push(answer)
  }

  given
}

spec fn is_blank_or_comment(line: Str) -> Bool { line.is_blank() or line.trim().starts_with("#") }

pub fn parse_line(form: Questionnaire, line: Str) -> Answer {
  claim every answer: Answer {
    spells(line, form, answer) == (succeeds and result == answer)
  }

  (id, some(option)) = line.cut('=')
    else fail InvalidAnswer { message: "expected QUESTION = OPTION" }
  find_answer(form, find_question(form, id.trim()), option.trim())
}

pub fn find_question(form: Questionnaire, id: Str) -> Size {
  claim if succeeds { result < form.questions.size }
  claim every index, question in form.questions {
    (question.id == id) == (succeeds and result == index)
  }

  form.questions.find_where(question => question.id == id)
    else fail InvalidAnswer { message: "there's no question {json.quote(id)}" }
}

pub fn find_answer(form: Questionnaire, question: Size, name: Str) -> Answer {
  claim if succeeds { result.question == question and form.offers(result) }
  claim every index, option in form.questions[question].options {
    (option == name) == (succeeds and result.option == index)
  }

  asked = form.questions[question]
  option = asked.options.find_where(each => each == name) else fail InvalidAnswer {
    message: "{asked.id} takes {asked.options.join(" / ")}, and not {json.quote(name)}",
  }

  Answer { question, option }
}
