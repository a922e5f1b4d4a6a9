// What the editors supply: the questions, the answers that can't go together, and each region's
// table. Everything refers to questions, options and bands by position.
part questionnaire_json

import ./answers { Answer }
import ./completions
import ./conditions { Condition, Test }

// Every position in it is in range, a follow-up comes after its parents, an id or an option names
// just one thing, and there's some way to finish.
pub type Questionnaire {
  pub readonly questions: List<Question>,
  pub readonly bans: List<Ban>,
  pub readonly regions: List<Region>,
}
  claim are_in_order(@questions)
  claim every ban in @bans { is_about(ban.when, @questions) }
  claim every region in @regions { region.is_about(@questions) }
  claim are_distinct(@questions.map(question => question.id))
  claim every question in @questions {
    are_distinct(question.options) and not question.options.has("")
  }
  claim any picks: List<Int> { completions.can_finish(@questions, @bans, picks) }

// `asked_if` tests only earlier questions, which are this one's parents.
pub data Question { id: Text, text: Text, options: List<Text>, asked_if: Condition }

// Answers that the editors say can't all be true of one app.
pub data Ban { when: Condition, why: Text }

// The bands go from youngest to oldest. An app gets the oldest band of all the rows that hold, or
// the youngest if none does, and it gets the notices of all those rows.
pub data Region { name: Text, bands: List<Text>, rows: List<Row> }
pub data Row { when: Condition, band: Size, notice: Text? }

pub spec fn are_in_order(questions: [Question]) -> Bool {
  every index, question in questions {
    not question.options.is_empty()
      and is_about(question.asked_if, questions)
      and every test in question.asked_if.tests { test.question < index }
  }
}

// The condition tests only these questions, and only for options that they have.
pub spec fn is_about(condition: Condition, questions: [Question]) -> Bool {
  every test in condition.tests {
    test.question < questions.size
      and every choice in test.choices { 0 <= choice < questions[test.question].options.size }
  }
}

pub spec fn Region.is_about(self, questions: [Question]) -> Bool {
  not @bands.is_empty()
    and every row in @rows { row.band < @bands.size and is_about(row.when, questions) }
}

pub spec fn are_distinct(names: [Text]) -> Bool {
  every later in 0..names.size {
    every earlier in 0..later { names[earlier] != names[later] }
  }
}

pub fn Questionnaire.offers(self, answer: Answer) -> Bool {
  answer.question < @questions.size and answer.option < @questions[answer.question].options.size
}

// For each question, whether it's one of `chosen`, or a parent of one at any remove.
pub fn with_parents(questions: [Question], chosen: [Size]) -> List<Bool> {
  proved require are_in_order(questions), every index in chosen { index < questions.size }

  claim result.size == questions.size
  claim every index, is_marked in result {
    is_marked == any question in chosen { descends(questions, question, index) }
  }

  var marked = marking(questions, chosen)
  for index, question in reverse questions {
    // A parent comes before its follow-ups, so one pass from the end reaches them all.
    invariant are_parents(marked, questions, chosen), have_parents(marked, questions, index)

    if not marked[index] { continue }
    for place, test in question.asked_if.tests {
      invariant are_parents(marked, questions, chosen), have_parents(marked, questions, index + 1)
      invariant marked[index]
        and every done in question.asked_if.tests[..place] { marked[done.question] }

      prove every start in chosen {
        if descends(questions, start, index) { descends(questions, start, test.question) }
      } by {
        descent_goes_on(questions, start, index, test.question)
      }

      marked[test.question] = true
    }
  }

  prove every start in chosen {
    every index in 0..questions.size {
      if descends(questions, start, index) { marked[index] }
    }
  } by {
    marks_reach_ancestors(marked, questions, start, index)
  }

  marked
}

// The chosen questions are marked, and any other that's marked is a parent of one at some remove.
spec fn are_parents(marked: [Bool], questions: [Question], chosen: [Size]) -> Bool {
  marked.size == questions.size and every index, is_marked in marked {
    if is_marked {
      any question in chosen { descends(questions, question, index) }
    } else {
      not chosen.has(index)
    }
  }
}

// From `first` on, each marked question's parents are marked too.
spec fn have_parents(marked: [Bool], questions: [Question], first: Int) -> Bool {
  every index, question in questions {
    if index >= first and marked.get(index) == true {
      every test in question.asked_if.tests { marked.get(test.question) == true }
    }
  }
}

proof fn marks_reach_ancestors(
  marked: [Bool],
  questions: [Question],
  question: Int,
  ancestor: Int,
) {
  decreases question
  require have_parents(marked, questions, 0), marked.get(question) == true
  require descends(questions, question, ancestor)

  claim marked.get(ancestor) == true

  if question != ancestor {
    prove every test in questions[question].asked_if.tests {
      if test.question < question and descends(questions, test.question, ancestor) {
        marked.get(ancestor) == true
      }
    } by {
      marks_reach_ancestors(marked, questions, test.question, ancestor)
    }
  }
}

// Whether the question is `ancestor`, or a follow-up of it at any remove.
pub spec fn descends(questions: [Question], question: Int, ancestor: Int) -> Bool {
  decreases question

  if question == ancestor { return true }
  0 <= question < questions.size and any test in questions[question].asked_if.tests {
    test.question < question and descends(questions, test.question, ancestor)
  }
}

// For each question, whether it's one of `chosen`, or a follow-up of one at any remove.
pub fn with_follow_ups(questions: [Question], chosen: [Size]) -> List<Bool> {
  proved require are_in_order(questions), every index in chosen { index < questions.size }

  claim result.size == questions.size
  claim every index, is_marked in result {
    is_marked == any ancestor in chosen { descends(questions, index, ancestor) }
  }

  var marked = marking(questions, chosen)
  for index, question in questions {
    if question.asked_if.tests.any(test => marked[test.question]) { marked[index] = true }
  }

  marked
}

fn marking(questions: [Question], chosen: [Size]) -> List<Bool> {
  proved require every index in chosen { index < questions.size }

  claim result.size == questions.size
  claim every index, is_marked in result { is_marked == chosen.has(index) }

  var marked = List.filled(questions.size, false)
  for index in chosen { marked[index] = true }
  marked
}

pub proof fn descent_goes_on(questions: [Question], question: Int, child: Int, parent: Int) {
  decreases question
  require descends(questions, question, child), descends(questions, child, parent)

  claim descends(questions, question, parent)

  if question != child {
    prove every test in questions[question].asked_if.tests {
      if test.question < question and descends(questions, test.question, child) {
        descends(questions, test.question, parent)
      }
    } by {
      descent_goes_on(questions, test.question, child, parent)
    }
  }
}
