// Puts an assessment, some advice, or a row that can never hold, into words.
import ./answer_lines
import ./answers { Answer }
import ./assessments { Assessment, Rating }
import ./changes { Change }
import ./conditions { Condition }
import ./contradictions { Cause, Contradiction }
import ./dead_rows { DeadRow }
import ./outlook { Outlook }
import ./plans { Advice, Plan }
import ./questionnaire { Question, Questionnaire, Region }

pub fn describe(form: Questionnaire, assessment: Assessment) -> Text {
  var lines = List<Text>()
  match assessment {
    :blocked(found) => lines.append(blocked_lines(form, found))
    :open(outlooks, next, set_aside) => lines.append(open_lines(form, outlooks, next, set_aside))
    :final(ratings, set_aside) => {
      lines.append(set_aside_lines(form, set_aside))
      for index, region in form.regions { lines.append(rating_lines(form, region, ratings[index])) }
    }
  }

  lines.join("\n")
}

// The report on ratings that aren't all final.
pub fn open_lines(
  form: Questionnaire,
  outlooks: [Outlook],
  next: Size?,
  set_aside: [Answer],
) -> List<Text> {
  var lines = set_aside_lines(form, set_aside)
  for index, region in form.regions { lines.append(outlook_lines(region, outlooks[index])) }
  if next is some(question) {
    lines.push("Next question: {prompt(form.questions[question])}")
  }

  lines
}

pub fn describe_advice(form: Questionnaire, advice: Advice) -> Text {
  lines = match advice {
    :blocked(found) => blocked_lines(form, found)
    :out_of_reach(keeping, set_aside) =>
      set_aside_lines(form, set_aside) + [out_of_reach(form, keeping)]
    :plan(plan, set_aside) => set_aside_lines(form, set_aside) + plan_lines(form, plan)
  }

  lines.join("\n")
}

// Every region's range, on one line.
pub fn ranges(form: Questionnaire, outlooks: [Outlook]) -> Text {
  var parts = List<Text>()
  for index, region in form.regions {
    parts.push("{region.name}: {range(region, outlooks[index])}")
  }

  parts.join(", ")
}

pub fn prompt(question: Question) -> Text {
  "{question.text} ({question.id} = {question.options.join(" / ")})"
}

pub fn dead_row(form: Questionnaire, place: DeadRow) -> Text {
  region = form.regions[place.region]
  when = condition_text(form, region.rows[place.row].when)
  "{region.name}, row {place.row + 1} can never hold: {when}"
}

fn condition_text(form: Questionnaire, when: Condition) -> Text {
  tests = when.tests.sorted_by(test => test.question).map(test => {
    question = form.questions[test.question]
    options = test.choices.sorted().map(choice => question.options[choice])
    "{question.id} = {options.join(" or ")}"
  })

  tests.join(" and ")
}

fn plan_lines(form: Questionnaire, plan: Plan) -> List<Text> {
  var lines = plan.changes.map(change => change_line(form, change))
  if lines.is_empty() { lines.push("Change nothing") }
  for pitfall in plan.pitfalls { lines.push("Avoid {condition_text(form, pitfall.when)}") }
  lines.push("Then {ranges(form, plan.outlooks)}")
  lines
}

fn change_line(form: Questionnaire, change: Change) -> Text {
  question = form.questions[change.answer.question]
  to = change.to else return "Withdraw {question.id}, which won't apply"
  "Change {question.id} from {question.options[change.answer.option]} to {question.options[to]}"
}

fn out_of_reach(form: Questionnaire, keeping: [Answer]) -> Text {
  if keeping.is_empty() { return "Out of reach, whatever the answers" }
  "Out of reach while keeping {together(form, keeping)}"
}

fn set_aside_lines(form: Questionnaire, set_aside: [Answer]) -> List<Text> {
  set_aside.map(answer => "Set aside, as it may not apply: {answer_lines.show(form, answer)}")
}

fn blocked_lines(form: Questionnaire, found: [Contradiction]) -> List<Text> {
  var lines: List<Text> = ["No rating, because these answers contradict each other:"]
  for contradiction in found { lines.append(contradiction_lines(form, contradiction)) }
  lines
}

fn contradiction_lines(form: Questionnaire, contradiction: Contradiction) -> List<Text> {
  ["  {together(form, contradiction.answers)}"]
    + explanations(contradiction.cause).map(why => "    {why}")
}

fn explanations(cause: Cause) -> List<Text> {
  match cause {
    :answered_twice => ["A question can only have one answer."]
    :follow_up_does_not_apply => ["A follow-up is answered, though it doesn't apply."]
    :banned(whys) => whys
  }
}

fn outlook_lines(region: Region, prospect: Outlook) -> List<Text> {
  status = if prospect.is_final() { "final" } else { "not final" }
  ["{region.name}: {range(region, prospect)} ({status})"]
    + notice_lines("Notices", prospect.certain_notices)
    + notice_lines("Possible notices", prospect.undecided_notices)
}

fn range(region: Region, prospect: Outlook) -> Text {
  lowest = region.bands[prospect.lowest]
  if prospect.lowest == prospect.highest {
    lowest
  } else {
    "{lowest} to {region.bands[prospect.highest]}"
  }
}

fn rating_lines(form: Questionnaire, region: Region, rating: Rating) -> List<Text> {
  var lines =
    ["{region.name}: {region.bands[rating.band]} (final)"] + notice_lines("Notices", rating.notices)
  for band, barrier in rating.barriers {
    lines.push("  Kept out of {region.bands[band]} by:")
    for reason in barrier.reasons {
      cause = if reason.is_empty() {
        "the region's table, whatever the answers"
      } else {
        together(form, reason)
      }

      lines.push("    {cause}")
    }
  }

  lines
}

fn notice_lines(title: Str, notices: [Text]) -> List<Text> {
  if notices.is_empty() { [] } else { ["  {title}: {notices.join(", ")}"] }
}

fn together(form: Questionnaire, group: [Answer]) -> Text {
  group.map(answer => answer_lines.show(form, answer)).join(" and ")
}
