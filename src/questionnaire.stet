// What the editors supply: the questions, the answers that can't go together, and each region's
// table. Everything refers to questions, options and bands by position.
part questionnaire_json

import ./answers { Answer }
import ./conditions { Condition, Test }

// Only `parse` makes one, so every position in it is in range.
pub type Questionnaire {
  pub readonly questions: List<Question>,
  pub readonly bans: List<Ban>,
  pub readonly regions: List<Region>,
}

// `asked_if` tests only earlier questions, which are this one's parents.
pub data Question { id: Text, text: Text, options: List<Text>, asked_if: Condition }

// Answers that the editors say can't all be true of one app.
pub data Ban { when: Condition, why: Text }

// The bands go from youngest to oldest. An app gets the oldest band of all the rows that hold, or
// the youngest if none does, and it gets the notices of all those rows.
pub data Region { name: Text, bands: List<Text>, rows: List<Row> }
pub data Row { when: Condition, band: Size, notice: Text? }

pub fn Questionnaire.offers(self, answer: Answer) -> Bool {
  answer.question < @questions.size and answer.option < @questions[answer.question].options.size
}

// For each question, whether it's one of `chosen`, or a parent of one at any remove.
pub fn with_parents(questions: [Question], chosen: [Size]) -> List<Bool> {
  var marked = marking(questions, chosen)
  for index, question in reverse questions {
    if not marked[index] { continue }
    for test in question.asked_if.tests { marked[test.question] = true }
  }

  marked
}

// For each question, whether it's one of `chosen`, or a follow-up of one at any remove.
pub fn with_follow_ups(questions: [Question], chosen: [Size]) -> List<Bool> {
  claim if chosen.is_empty() { not result.has(true) }

  var marked = marking(questions, chosen)
  for index, question in questions {
    if question.asked_if.tests.any(test => marked[test.question]) { marked[index] = true }
  }

  marked
}

fn marking(questions: [Question], chosen: [Size]) -> List<Bool> {
  var marked = List.filled(questions.size, false)
  for index in chosen { marked[index] = true }
  marked
}
