// What a developer has to change, and then avoid, to meet their goals.
import json
import ./answers { Answer }
import ./blame
import ./changes { Change }
import ./completions
import ./conditions { Condition, Test, not_asked }
import ./contradictions { Contradiction }
import ./counting
import ./goals { Goals, InvalidGoals }
import ./outlook { Outlook }
import ./pitfalls { Pitfall }
import ./questionnaire { Questionnaire }
import ./search

// `keeping` is a group of the `keep` answers that prevents the goals. It's empty if no app at all
// meets them. Every list of answers is in the order of the questions.
pub type Advice =
  | blocked(contradictions: List<Contradiction>)
  | out_of_reach(keeping: List<Answer>, set_aside: List<Answer>)
  | plan(plan: Plan, set_aside: List<Answer>)

// `outlooks` has one item for each region, over the changed apps that avoid every pitfall.
pub data Plan { changes: List<Change>, pitfalls: List<Pitfall>, outlooks: List<Outlook> }

// Fails if the answers are consistent, but a `keep` question has none that counts.
pub fn reach(form: Questionnaire, given: [Answer], wanted: Goals) -> Advice {
  require given.all(answer => form.offers(answer)), wanted.are_about(form)

  var keep = wanted.keep.sorted()
  keep.dedup()
  reach_in_order(form, answers.in_order(given), keep, breaking(form, wanted))
}

// The rows that would break a goal, by region and then by row.
fn breaking(form: Questionnaire, wanted: Goals) -> List<Pitfall> {
  claim every pitfall in result { search.stays_within(pitfall.when, form.questions.size) }
  claim every app: List<Int> {
    pitfalls.are_avoided(result, app) == wanted.are_met_by(form, app)
  }

  var found = List<Pitfall>()
  for region_index, region in form.regions {
    for row_index, row in region.rows {
      if wanted.are_broken_by(region_index, row) {
        found.push(Pitfall { region: region_index, row: row_index, when: row.when })
      }
    }
  }

  found
}

spec fn are_about(form: Questionnaire, given: [Answer], rows: [Pitfall]) -> Bool {
  answers.stay_within(given, form.questions.size)
    and every row in rows { search.stays_within(row.when, form.questions.size) }
}

fn reach_in_order(form: Questionnaire, given: [Answer], keep: [Size], rows: [Pitfall]) -> Advice {
  proved require are_about(form, given, rows)

  if completions.of(form, given).solve() is none {
    return :blocked(contradictions.among(form, given))
  }

  counting.Split { counted, set_aside } = counting.split(form, given)
  kept = answers_to(keep, form, counted)
  goal = completions.of(form, []).avoiding(rows.map(row => row.when)).safest_first()
  app = changes.closest(goal, kept, counted) else {
    keeping = blame.narrow_down(kept, goal.warmed_up()) else panic("no app has the kept answers")
    return :out_of_reach(keeping, set_aside)
  }

  :plan(plan_for(app, form, counted, rows), set_aside)
}

fn answers_to(keep: [Size], form: Questionnaire, counted: [Answer]) -> List<Answer> {
  for question in keep {
    if not counted.any(answer => answer.question == question) {
      id = json.quote(form.questions[question].id)
      fail InvalidGoals { message: "keep: {id} has no answer that counts" }
    }
  }

  counted.filter(answer => keep.has(answer.question))
}

// The plan that turns my answers into those of an app that sets off none of the rows.
fn plan_for(app: List<Int>, form: Questionnaire, mine: [Answer], rows: [Pitfall]) -> Plan {
  proved require are_about(form, mine, rows)
  proved require completions.is_complete(form, app), pitfalls.are_avoided(rows, app)

  changed = completions.of(form, []).requiring(remaining(mine, app)).starting_from(app)
  to_avoid = pitfalls.among(rows, changed)
  careful = changed.avoiding(to_avoid.map(pitfall => pitfall.when))
  Plan {
    changes: changes.of(mine, app),
    pitfalls: to_avoid,
    outlooks: form.regions.map(region => outlook.of(region.rows, careful, app)),
  }
}

// Holds if each of my answers that the app doesn't withdraw is as the app has it, or doesn't apply.
fn remaining(mine: [Answer], app: [Int]) -> Condition {
  Condition {
    tests: mine.filter(answer => app[answer.question] != not_asked).map(answer => Test {
      question: answer.question,
      choices: [app[answer.question], not_asked],
    }),
  }
}
