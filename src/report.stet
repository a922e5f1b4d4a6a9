// Puts an assessment, or a row that can never hold, into words.
import ./answer_lines
import ./answers { Answer }
import ./contradictions { Cause, Contradiction }
import ./dead_rows { DeadRow }
import ./interview { Assessment, Rating }
import ./outlook { Outlook }
import ./questionnaire { Question, Questionnaire, Region }

pub fn describe(form: Questionnaire, assessment: Assessment) -> Text {
  var lines = List<Text>()
  match assessment {
    :blocked(found) => {
      lines.push("No rating, because these answers contradict each other:")
      for contradiction in found { lines.append(contradiction_lines(form, contradiction)) }
    }
    :open(outlooks, next, set_aside) => {
      lines.append(set_aside_lines(form, set_aside))
      for index, region in form.regions { lines.append(outlook_lines(region, outlooks[index])) }
      lines.push("Next question: {prompt(form.questions[next])}")
    }
    :final(ratings, set_aside) => {
      lines.append(set_aside_lines(form, set_aside))
      for index, region in form.regions { lines.append(rating_lines(form, region, ratings[index])) }
    }
  }

  lines.join("\n")
}

// Every region's range, on one line.
pub fn ranges(form: Questionnaire, outlooks: [Outlook]) -> Text {
  var parts = List<Text>()
  for index, region in form.regions {
    parts.push("{region.name}: {range(region, outlooks[index])}")
  }

  parts.join(", ")
}

pub fn prompt(question: Question) -> Text {
  "{question.text} ({question.id} = {question.options.join(" / ")})"
}

pub fn dead_row(form: Questionnaire, place: DeadRow) -> Text {
  region = form.regions[place.region]
  tests = region.rows[place.row].when.tests.sorted_by(test => test.question).map(test => {
    question = form.questions[test.question]
    options = test.choices.sorted().map(choice => question.options[choice])
    "{question.id} = {options.join(" or ")}"
  })

  "{region.name}, row {place.row + 1} can never hold: {tests.join(" and ")}"
}

fn set_aside_lines(form: Questionnaire, set_aside: [Answer]) -> List<Text> {
  set_aside.map(answer => "Set aside, as it may not apply: {answer_lines.show(form, answer)}")
}

fn contradiction_lines(form: Questionnaire, contradiction: Contradiction) -> List<Text> {
  ["  {together(form, contradiction.answers)}"]
    + explanations(contradiction.cause).map(why => "    {why}")
}

fn explanations(cause: Cause) -> List<Text> {
  match cause {
    :answered_twice => ["A question can only have one answer."]
    :follow_up_does_not_apply => ["A follow-up is answered, though it doesn't apply."]
    :banned(whys) => whys
  }
}

fn outlook_lines(region: Region, prospect: Outlook) -> List<Text> {
  status = if prospect.is_final() { "final" } else { "not final" }
  ["{region.name}: {range(region, prospect)} ({status})"]
    + notice_lines("Notices", prospect.certain_notices)
    + notice_lines("Possible notices", prospect.undecided_notices)
}

fn range(region: Region, prospect: Outlook) -> Text {
  lowest = region.bands[prospect.lowest]
  if prospect.lowest == prospect.highest {
    lowest
  } else {
    "{lowest} to {region.bands[prospect.highest]}"
  }
}

fn rating_lines(form: Questionnaire, region: Region, rating: Rating) -> List<Text> {
  var lines =
    ["{region.name}: {region.bands[rating.band]} (final)"] + notice_lines("Notices", rating.notices)
  for band, barrier in rating.barriers {
    lines.push("  Kept out of {region.bands[band]} by:")
    for reason in barrier.reasons {
      cause = if reason.is_empty() {
        "the region's table, whatever the answers"
      } else {
        together(form, reason)
      }

      lines.push("    {cause}")
    }
  }

  lines
}

fn notice_lines(title: Str, notices: [Text]) -> List<Text> {
  if notices.is_empty() { [] } else { ["  {title}: {notices.join(", ")}"] }
}

fn together(form: Questionnaire, group: [Answer]) -> Text {
  group.map(answer => answer_lines.show(form, answer)).join(" and ")
}
