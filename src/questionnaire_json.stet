// Reads the editors' JSON. A slip there could rate an app too young, so anything that's misspelled,
// repeated or without effect is refused.
part of questionnaire

import json { Json }
import ./completions

pub data InvalidQuestionnaire { message: Text }

// For each question's id, the options that satisfy the condition.
type ConditionJson = Map<Text, List<Text>>

data QuestionnaireJson is Json {
  questions: List<QuestionJson>,
  contradictions: List<BanJson> = [],
  regions: List<RegionJson>,
}

data QuestionJson is Json {
  id: Text,
  text: Text,
  options: List<Text> = ["no", "yes"],
  asked_if: ConditionJson = Map(),
}

data BanJson is Json { when: ConditionJson, why: Text }
data RegionJson is Json { name: Text, bands: List<Text>, rows: List<RowJson> }
data RowJson is Json { when: ConditionJson, band: Text?, notice: Text? }

pub fn parse(source: [u8]) -> Questionnaire {
  file = json.decode_strict<QuestionnaireJson>(source) catch e {
    fail InvalidQuestionnaire { message: "{e}" }
  }

  check_names("questions", file.questions.map(question => question.id))
  check_names("regions", file.regions.map(region => region.name))

  var questions = List<Question>(), bans = List<Ban>(), regions = List<Region>()
  for question in file.questions { questions.push(read_question(question, questions)) }
  for index, ban in file.contradictions {
    place = "contradiction {index + 1}"
    check_line(place, ban.why)
    bans.push(Ban { when: read_condition(place, ban.when, questions), why: ban.why })
  }

  for region in file.regions { regions.push(read_region(region, questions)) }

  form = Questionnaire { questions, bans, regions }
  if completions.of(form, []).solve() is none {
    fail invalid("contradictions", "they rule out every way to answer")
  }

  form
}

fn read_question(question: QuestionJson, earlier: [Question]) -> Question {
  place = "question {json.quote(question.id)}"

  // An answer is written as `id = option`, and a comment starts with #.
  if question.id.has('=') or question.id.starts_with("#") {
    fail invalid(place, "an id can't contain = or start with #")
  }

  check_line(place, question.text)
  check_names("{place}, options", question.options)
  asked_if = read_condition(place, question.asked_if, earlier)
  Question { id: question.id, text: question.text, options: question.options, asked_if }
}

fn read_region(region: RegionJson, questions: [Question]) -> Region {
  check_names("region {json.quote(region.name)}, bands", region.bands)
  var rows = List<Row>()
  for index, row in region.rows {
    place = "region {json.quote(region.name)}, row {index + 1}"
    if row.band is none and row.notice is none { fail invalid(place, "needs a band or a notice") }
    if row.notice is some(notice) { check_line(place, notice) }
    band = if row.band is some(name) {
      region.bands.find(name) else fail invalid(place, "there's no band {json.quote(name)}")
    } else {
      0
    }

    rows.push(Row { when: read_condition(place, row.when, questions), band, notice: row.notice })
  }

  Region { name: region.name, bands: region.bands, rows }
}

fn read_condition(place: Str, condition: ConditionJson, earlier: [Question]) -> Condition {
  var tests = List<Test>()
  for id, options in condition {
    question = earlier.find_where(each => each.id == id)
      else fail invalid(place, "there's no earlier question {json.quote(id)}")
    check_names("{place}, {json.quote(id)}", options)

    var choices = List<Int>()
    for option in options {
      choice = earlier[question].options.find(option)
        else fail invalid(place, "{json.quote(id)} has no option {json.quote(option)}")
      choices.push(choice)
    }

    tests.push(Test { question, choices })
  }

  Condition { tests }
}

fn check_names(place: Str, names: [Text]) {
  if names.is_empty() { fail invalid(place, "the list is empty") }
  var seen = Set<Text>()
  for name in names {
    check_line(place, name)
    if seen.has(name) { fail invalid(place, "{json.quote(name)} is listed twice") }
    seen.add(name)
  }
}

// Every text is shown on one line, and a name has to read back from a line of answers.
fn check_line(place: Str, text: Str) {
  if text.is_empty() or text != text.trim() or text.char_list().any(c => c.is_unsafe_to_print()) {
    fail invalid(place, "{json.quote(text)} has to be one line of text, with no space around it")
  }
}

fn invalid(place: Str, problem: Str) -> InvalidQuestionnaire {
  InvalidQuestionnaire { message: "{place}: {problem}" }
}
