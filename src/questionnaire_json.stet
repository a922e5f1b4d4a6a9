// Reads the editors' JSON. A slip there could rate an app too young, so a name that's misspelled or
// repeated is refused. A row that can never hold is accepted, and left for dead_rows to find.
part of questionnaire

import json { Json }
import unicode
import ./repeats

pub data InvalidQuestionnaire { message: Text }

// For each question's id, the options that satisfy the condition.
type ConditionJson = Map<Text, List<Text>>

data QuestionnaireJson is Json {
  questions: List<QuestionJson>,
  contradictions: List<BanJson> = [],
  regions: List<RegionJson>,
}

data QuestionJson is Json {
  id: Text,
  text: Text,
  options: List<Text> = ["no", "yes"],
  asked_if: ConditionJson = Map(),
}

data BanJson is Json { when: ConditionJson, why: Text }
data RegionJson is Json { name: Text, bands: List<Text>, rows: List<RowJson> }
data RowJson { when: ConditionJson, band: Text?, notice: Text? }

// A null may be a cell that an export lost, so it can't pass for a band or a notice that's left
// out.
RowJson is Json { null_is_none = false }

// The questionnaire has what the editors wrote, in their order, with positions in place of names.
spec fn QuestionnaireJson.says(self, form: Questionnaire) -> Bool {
  form.questions.size == @questions.size
    and form.bans.size == @contradictions.size
    and form.regions.size == @regions.size
    and (every index, question in @questions {
      question.says(form.questions[index], form.questions)
    })
    and (every index, ban in @contradictions {
      form.bans[index].why == ban.why and spells(ban.when, form.bans[index].when, form.questions)
    })
    and every index, region in @regions { region.says(form.regions[index], form.questions) }
}

spec fn QuestionJson.says(self, question: Question, questions: [Question]) -> Bool {
  question.id == @id
    and question.text == @text
    and question.options == @options
    and spells(@asked_if, question.asked_if, questions)
}

spec fn RegionJson.says(self, region: Region, questions: [Question]) -> Bool {
  region.name == @name
    and region.bands == @bands
    and region.rows.size == @rows.size
    and every index, row in @rows { row.says(region.rows[index], @bands, questions) }
}

spec fn RowJson.says(self, row: Row, bands: [Text], questions: [Question]) -> Bool {
  row.notice == @notice
    and (if @band is some(name) { bands.get(row.band) == name } else { row.band == 0 })
    and spells(@when, row.when, questions)
}

spec fn spells(written: ConditionJson, condition: Condition, questions: [Question]) -> Bool {
  condition.tests.size == written.size and every index, entry in written.entry_list() {
    spells_test(entry.key, entry.value, condition.tests[index], questions)
  }
}

spec fn spells_test(id: Text, options: [Text], test: Test, questions: [Question]) -> Bool {
  question = questions.get(test.question) else return false
  question.id == id
    and test.choices.size == options.size
    and every index, choice in test.choices { question.options.get(choice) == options[index] }
}

pub fn parse(source: [u8]) -> Questionnaire {
  file = json.decode_strict<QuestionnaireJson>(source) catch e {
    fail InvalidQuestionnaire { message: "{e}" }
  }

  read(file)
}

fn read(file: QuestionnaireJson) -> Questionnaire {
  claim if succeeds { file.says(result) }

  check_names("questions", file.questions.map(question => question.id))
  check_names("regions", file.regions.map(region => region.name))

  var questions = List<Question>(), bans = List<Ban>(), regions = List<Region>()
  for index, question in file.questions {
    invariant questions.size == index
      and every done, made in questions { file.questions[done].says(made, questions) }

    questions.push(read_question(question, questions))
  }

  for index, ban in file.contradictions {
    invariant bans.size == index and every done, made in bans {
      made.why == file.contradictions[done].why
        and spells(file.contradictions[done].when, made.when, questions)
    }

    place = "contradiction {index + 1}"
    check_line(place, ban.why)
    bans.push(Ban { when: read_condition(place, ban.when, questions), why: ban.why })
  }

  for region in file.regions { regions.push(read_region(region, questions)) }

  if completions.under_bans(questions, bans).solve() is none {
    fail invalid("contradictions", "they rule out every way to answer")
  }

  Questionnaire { questions, bans, regions }
}

fn read_question(question: QuestionJson, earlier: [Question]) -> Question {
  claim if succeeds { question.says(result, earlier) }
  claim if succeeds {
    not result.options.is_empty()
      and are_distinct(result.options)
      and not result.options.has("")
      and is_about(result.asked_if, earlier)
  }

  place = "question {json.quote(question.id)}"

  // An answer is written as `id = option`, and a comment starts with #.
  if question.id.has('=') or question.id.starts_with("#") {
    fail invalid(place, "an id can't contain = or start with #")
  }

  check_line(place, question.text)
  check_names("{place}, options", question.options)
  asked_if = read_condition(place, question.asked_if, earlier)
  Question { id: question.id, text: question.text, options: question.options, asked_if }
}

fn read_region(region: RegionJson, questions: [Question]) -> Region {
  claim if succeeds {
    region.says(result, questions) and result.is_about(questions)
  }

  check_names("region {json.quote(region.name)}, bands", region.bands)
  var rows = List<Row>()
  for index, row in region.rows {
    place = "region {json.quote(region.name)}, row {index + 1}"
    if row.band is none and row.notice is none { fail invalid(place, "needs a band or a notice") }
    if row.notice is some(notice) { check_line(place, notice) }
    band = if row.band is some(name) {
      region.bands.find(name) else fail invalid(place, "there's no band {quoted(name)}")
    } else {
      0
    }

    rows.push(Row { when: read_condition(place, row.when, questions), band, notice: row.notice })
  }

  Region { name: region.name, bands: region.bands, rows }
}

fn read_condition(place: Str, condition: ConditionJson, earlier: [Question]) -> Condition {
  claim if succeeds {
    spells(condition, result, earlier) and is_about(result, earlier)
  }

  var tests = List<Test>()
  for id, options in condition {
    question = earlier.find_where(each => each.id == id)
      else fail invalid(place, "there's no earlier question {quoted(id)}")
    check_names("{place}, {json.quote(id)}", options)

    var choices = List<Int>()
    for option in options {
      choice = earlier[question].options.find(option)
        else fail invalid(place, "{json.quote(id)} has no option {json.quote(option)}")
      choices.push(choice)
    }

    tests.push(Test { question, choices })
  }

  Condition { tests }
}

fn check_names(place: Str, names: [Text]) {
  claim if succeeds {
    not names.is_empty() and are_distinct(names) and not names.has("")
  }

  if names.is_empty() { fail invalid(place, "the list is empty") }

  // Of a repeat and a bad text, the one that comes first is named.
  repeat = repeats.first_in(names)
  for name in names[..repeat else names.size] { check_line(place, name) }
  if repeat is some(at) { fail invalid(place, repeats.complaint(names[at])) }
}

// Every text is shown on one line, and a name has to read back from a line of answers.
fn check_line(place: Str, text: Str) {
  has_bad_char = text.char_list().any(c => c.is_unsafe_to_print() or c == '\u{feff}')
  if text.is_blank() or text != unicode.trim(text) or has_bad_char {
    fail invalid(place, "{quoted(text)} has to be one line of text, with no space around it")
  }

  if invisible_end(text) is not none {
    fail invalid(place, "{quoted(text)} can't begin or end with an invisible character")
  }
}

// Quotes a text for a message, and points out an end that the reader couldn't see.
fn quoted(text: Str) -> Text {
  end = invisible_end(text) else return json.quote(text)
  "{json.quote(text)} ({end})"
}

// Describes an invisible character at either end of the text, unless it may belong there.
fn invisible_end(text: Str) -> Text? {
  chars = text.char_list()
  first = try chars.first()
  last = try chars.last()
  if unicode.is_default_ignorable(first) { return "with {code_point(first)} at the start" }
  if unicode.is_default_ignorable(last) and not may_end_a_word(last) {
    return "with {code_point(last)} at the end"
  }

  none
}

// Some words and emoji need a joiner, a variation selector or a tag as their last character.
fn may_end_a_word(c: Char) -> Bool {
  is_joiner = c is '\u{200c}' | '\u{200d}'
  is_selector =
    c is '\u{180b}'..='\u{180d}' | '\u{180f}' | '\u{fe00}'..='\u{fe0f}' | '\u{e0100}'..='\u{e01ef}'
  is_tag = c is '\u{e0001}' | '\u{e0020}'..='\u{e007f}'
  is_joiner or is_selector or is_tag
}

fn code_point(c: Char) -> Text { "U+{Int(c).hex(4).upper_ascii()}" }

fn invalid(place: Str, problem: Str) -> InvalidQuestionnaire {
  InvalidQuestionnaire { message: "{place}: {problem}" }
}
