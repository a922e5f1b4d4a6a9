// Works out an app's age rating in several regions from one adaptive questionnaire.
//
// This is all that other projects can import. The work, and the claims about it, are in src/.

pub module

import ./src/answer_lines
import ./src/answers
import ./src/assessments
import ./src/changes
import ./src/conditions
import ./src/contradictions
import ./src/dead_rows
import ./src/goals
import ./src/interview
import ./src/outlook
import ./src/pitfalls
import ./src/plans
import ./src/questionnaire
import ./src/reasons
import ./src/report

// What the editors supply.
pub type Questionnaire = questionnaire.Questionnaire
pub type Question = questionnaire.Question
pub type Ban = questionnaire.Ban
pub type Region = questionnaire.Region
pub type Row = questionnaire.Row
pub type Condition = conditions.Condition
pub type Test = conditions.Test
pub type InvalidQuestionnaire = questionnaire.InvalidQuestionnaire
pub type DeadRow = dead_rows.DeadRow

// What a developer says.
pub type Answer = answers.Answer
pub type InvalidAnswer = answer_lines.InvalidAnswer

// Where the interview stands.
pub type Assessment = assessments.Assessment
pub type Contradiction = contradictions.Contradiction
pub type Cause = contradictions.Cause
pub type Outlook = outlook.Outlook
pub type Rating = assessments.Rating
pub type Barrier = reasons.Barrier

// What a developer wants, and how to get there.
pub type Goals = goals.Goals
pub type BandGoal = goals.BandGoal
pub type NoticeGoal = goals.NoticeGoal
pub type InvalidGoals = goals.InvalidGoals
pub type Advice = plans.Advice
pub type Plan = plans.Plan
pub type Change = changes.Change
pub type Pitfall = pitfalls.Pitfall

// Reads and checks the editors' JSON.
pub fn parse_questionnaire(source: [u8]) -> Questionnaire fails InvalidQuestionnaire {
  questionnaire.parse(source)
}

// The rows that no app could set off, by region and then by row.
pub fn find_dead_rows(form: Questionnaire) -> List<DeadRow> { dead_rows.of(form) }

// Reads a `QUESTION = OPTION` from each line that isn't blank or a comment.
pub fn parse_answers(form: Questionnaire, text: Str) -> List<Answer> fails InvalidAnswer {
  answer_lines.parse(form, text)
}

// The answers may come in any order, and may answer questions that haven't been asked yet. One to
// a follow-up that may not apply is set aside, and only matters if it's part of a contradiction.
pub fn assess(form: Questionnaire, given: [Answer]) -> Assessment {
  require given.all(answer => form.offers(answer))

  claim assessments.is_right(result, form, given)
  claim terminates
  claim never panics except ["deep recursion"]

  interview.assess(form, given)
}

// The most useful question that isn't skipped, or none if there's nothing to ask. Then `assess`
// says whether the answers are blocked, final, or still open because of the skipped questions.
pub fn next_question(form: Questionnaire, given: [Answer], skipped: [Size]) -> Size? {
  require given.all(answer => form.offers(answer))

  claim assessments.is_right_to_ask(result, form, given, skipped)
  claim if result is some(question) { not skipped.has(question) }
  claim terminates
  claim never panics except ["deep recursion"]

  interview.question_to_ask(form, given, skipped, interview.assess(form, given))
}

// The answers with `correction` as the only one to its question.
pub fn correcting(given: [Answer], correction: Answer) -> List<Answer> {
  answers.correcting(given, correction)
}

// The answers without any to this question.
pub fn withdrawing(given: [Answer], question: Size) -> List<Answer> {
  answers.withdrawing(given, question)
}

// Puts an assessment of this questionnaire into words.
pub fn describe(form: Questionnaire, assessment: Assessment) -> Text {
  report.describe(form, assessment)
}

// Reads and checks a developer's goals, which are JSON.
pub fn parse_goals(form: Questionnaire, source: [u8]) -> Goals fails InvalidGoals {
  goals.parse(form, source)
}

// Works out which answers to change, and what to avoid, to meet the goals. Unless the answers
// contradict each other, it fails if a `keep` question has no answer that counts.
pub fn reach(form: Questionnaire, given: [Answer], wanted: Goals) -> Advice fails InvalidGoals {
  require given.all(answer => form.offers(answer)), wanted.are_about(form)

  claim if succeeds {
    plans.is_right(result, form, answers.in_order(given), wanted)
  }

  plans.reach(form, given, wanted)
}

// Puts advice about this questionnaire into words.
pub fn describe_advice(form: Questionnaire, advice: Advice) -> Text {
  report.describe_advice(form, advice)
}
