// What a developer has to change, and then avoid, to meet their goals.
import json
import ./answers { Answer }
import ./blame
import ./changes { Change }
import ./completions { is_complete }
import ./conditions { Condition, Test, not_asked }
import ./contradictions { Contradiction }
import ./counting
import ./goals { Goals, InvalidGoals }
import ./losses
import ./outlook { Outlook, band_of }
import ./pitfalls { Pitfall, are_avoided }
import ./questionnaire { Questionnaire }
import ./search

// `keeping` is a group of the `keep` answers that prevents the goals. It's empty if no app at all
// meets them. Every list of answers is in the order of the questions.
pub type Advice =
  | blocked(contradictions: List<Contradiction>)
  | out_of_reach(keeping: List<Answer>, set_aside: List<Answer>)
  | plan(plan: Plan, set_aside: List<Answer>)

// `outlooks` has one item for each region, over the changed apps that avoid every pitfall.
pub data Plan { changes: List<Change>, pitfalls: List<Pitfall>, outlooks: List<Outlook> }

// Fails if the answers are consistent, but a `keep` question has none that counts.
pub fn reach(form: Questionnaire, given: [Answer], wanted: Goals) -> Advice {
  require given.all(answer => form.offers(answer)), wanted.are_about(form)

  claim if succeeds { is_right(result, form, answers.in_order(given), wanted) }
  claim fails == cannot_keep(form, answers.in_order(given), wanted)
  claim terminates

  ordered = answers.in_order(given)
  ordered_goals = wanted.in_order()
  advice = reach_in_order(form, ordered, ordered_goals)
  proof is_right_in_any_order(advice, form, ordered, ordered_goals, wanted)
  advice
}

pub proof fn order_never_matters(
  form: Questionnaire,
  a: [Answer],
  b: [Answer],
  a_goals: Goals,
  b_goals: Goals,
) {
  require a.all(answer => form.offers(answer)), b.all(answer => form.offers(answer))
  require a_goals.are_about(form), b_goals.are_about(form), a_goals.are_like(b_goals)
  require every answer: Answer { a.has(answer) == b.has(answer) }

  claim if reach(form, a, a_goals) returns first and reach(form, b, b_goals) returns second {
    first == second
  }

  answers.order_is_forgotten(a, b)
  goals.order_is_forgotten(a_goals, b_goals)
}

// `given` is in the order of the questions, without repeats.
pub spec fn is_right(advice: Advice, form: Questionnaire, given: [Answer], wanted: Goals) -> Bool {
  mine = counting.what_counts(form, given)
  match advice {
    :blocked(_) => not completions.are_consistent(form, given)
    :out_of_reach(keeping, set_aside) => completions.are_consistent(form, given)
      and answers.are_the_rest(set_aside, mine, given)
      and prevents(keeping, form, mine, wanted)
    :plan(plan, set_aside) => completions.are_consistent(form, given)
      and answers.are_the_rest(set_aside, mine, given)
      and plan.is_safe(form, mine, wanted)
      and plan.has_exact_ranges(form, mine)
      and any app: List<Int> {
        is_best(app, form, mine, wanted)
          and changes.lead_to(app, plan.changes, mine)
          and plan.is_followed_by(app, form, mine)
      }
  }
}

spec fn cannot_keep(form: Questionnaire, given: [Answer], wanted: Goals) -> Bool {
  completions.are_consistent(form, given) and any question in wanted.keep {
    every answer in counting.what_counts(form, given) { answer.question != question }
  }
}

// The group is made of `keep` answers, and no app that has them meets the goals. One that had all
// but any one of them could.
spec fn prevents(group: [Answer], form: Questionnaire, mine: [Answer], wanted: Goals) -> Bool {
  (every answer in group { mine.has(answer) and wanted.keep.has(answer.question) })
    and (every app: List<Int> {
      if completions.completes(form, group, app) { not wanted.are_met_by(form, app) }
    })
    and every answer in group {
      any app: List<Int> {
        is_complete(form, app)
          and wanted.are_met_by(form, app)
          and answers.agrees_except(answer, group, app)
      }
    }
}

// The app is possible, meets the goals and has the `keep` answers.
spec fn will_do(app: [Int], form: Questionnaire, mine: [Answer], wanted: Goals) -> Bool {
  is_complete(form, app) and wanted.are_met_by(form, app) and every answer in mine {
    if wanted.keep.has(answer.question) { answer.is_kept_by(app) }
  }
}

spec fn is_best(app: [Int], form: Questionnaire, mine: [Answer], wanted: Goals) -> Bool {
  will_do(app, form, mine, wanted) and every other: List<Int> {
    if will_do(other, form, mine, wanted) {
      losses.of(mine, app) < losses.of(mine, other)
        or (losses.of(mine, app) == losses.of(mine, other)
          and not changes.wins_tie(other, app, mine, mine.size))
    }
  }
}

// The app has my remaining answers, as changed, wherever their questions apply to it.
spec fn is_changed_app(app: [Int], all: [Change], form: Questionnaire, mine: [Answer]) -> Bool {
  is_complete(form, app) and every answer in mine {
    app.get(answer.question) == not_asked
      or if any change in all { change.answer == answer } {
        every change in all {
          if change.answer == answer and change.to is some(option) {
            app.get(answer.question) == option
          }
        }
      } else {
        answer.is_kept_by(app)
      }
  }
}

spec fn Plan.is_followed_by(self, app: [Int], form: Questionnaire, mine: [Answer]) -> Bool {
  is_changed_app(app, @changes, form, mine) and are_avoided(@pitfalls, app)
}

// Nobody who does as they're told loses a `keep` answer or misses a goal, and nobody is warned off
// a changed app that meets the goals.
spec fn Plan.is_safe(self, form: Questionnaire, mine: [Answer], wanted: Goals) -> Bool {
  (every change in @changes { not wanted.keep.has(change.answer.question) })
    and every app: List<Int> {
      if is_changed_app(app, @changes, form, mine) {
        are_avoided(@pitfalls, app) == wanted.are_met_by(form, app)
      }
    }
}

// Every app that follows the plan is within each outlook, and some reach each end of its range.
spec fn Plan.has_exact_ranges(self, form: Questionnaire, mine: [Answer]) -> Bool {
  @outlooks.size == form.regions.size and every index, region in form.regions {
    (every app: List<Int> {
      if @is_followed_by(app, form, mine) { @outlooks[index].covers(region.rows, app) }
    })
      and (any app: List<Int> {
        @is_followed_by(app, form, mine) and band_of(region.rows, app) == @outlooks[index].lowest
      })
      and any app: List<Int> {
        @is_followed_by(app, form, mine) and band_of(region.rows, app) == @outlooks[index].highest
      }
  }
}

proof fn is_right_in_any_order(
  advice: Advice,
  form: Questionnaire,
  given: [Answer],
  a: Goals,
  b: Goals,
) {
  require is_right(advice, form, given, a), a.are_like(b)

  claim is_right(advice, form, given, b)

  spec mine = counting.what_counts(form, given)
  prove every app: List<Int> { a.are_met_by(form, app) == b.are_met_by(form, app) }
  prove every app: List<Int> { will_do(app, form, mine, a) == will_do(app, form, mine, b) }
}

// The rows that would break a goal, by region and then by row.
fn breaking(form: Questionnaire, wanted: Goals) -> List<Pitfall> {
  claim every pitfall in result { search.stays_within(pitfall.when, form.questions.size) }
  claim every app: List<Int> { are_avoided(result, app) == wanted.are_met_by(form, app) }

  var found = List<Pitfall>()
  for region_index, region in form.regions {
    for row_index, row in region.rows {
      if wanted.are_broken_by(region_index, row) {
        found.push(Pitfall { region: region_index, row: row_index, when: row.when })
      }
    }
  }

  found
}

fn reach_in_order(form: Questionnaire, given: [Answer], wanted: Goals) -> Advice {
  proved require answers.stay_within(given, form.questions.size)

  claim if succeeds { is_right(result, form, given, wanted) }
  claim fails == cannot_keep(form, given, wanted)

  if completions.of(form, given).solve() is none {
    return :blocked(contradictions.among(form, given))
  }

  counting.Split { counted, set_aside } = counting.split(form, given)
  kept = answers_to(wanted.keep, form, counted)
  rows = breaking(form, wanted)
  goal = completions.of(form, []).avoiding(rows.map(row => row.when)).safest_first()
  prove every picks: List<Int> {
    goal.allows(picks) == (is_complete(form, picks) and wanted.are_met_by(form, picks))
  }

  prove every picks: List<Int> {
    losses.solves(picks, goal, kept) == will_do(picks, form, counted, wanted)
  }

  app = changes.closest(goal, kept, counted) else {
    keeping = blame.narrow_down(kept, goal.warmed_up()) else panic("no app has the kept answers")
    return :out_of_reach(keeping, set_aside)
  }

  prove is_best(app, form, counted, wanted)
  :plan(plan_for(app, form, counted, rows), set_aside)
}

fn answers_to(keep: [Size], form: Questionnaire, counted: [Answer]) -> List<Answer> {
  claim fails == any question in keep {
    every answer in counted { answer.question != question }
  }

  claim if succeeds {
    every answer: Answer {
      result.has(answer) == (counted.has(answer) and keep.has(answer.question))
    }
  }

  for question in keep {
    if not counted.any(answer => answer.question == question) {
      id = json.quote(form.questions[question].id)
      fail InvalidGoals { message: "keep: {id} has no answer that counts" }
    }
  }

  counted.filter(answer => keep.has(answer.question))
}

// The plan that turns my answers into those of an app that sets off none of the rows.
fn plan_for(app: List<Int>, form: Questionnaire, mine: [Answer], rows: [Pitfall]) -> Plan {
  proved require answers.stay_within(mine, form.questions.size)
  proved require every row in rows { search.stays_within(row.when, form.questions.size) }
  proved require is_complete(form, app), are_avoided(rows, app)

  claim changes.lead_to(app, result.changes, mine), result.is_followed_by(app, form, mine)
  claim result.has_exact_ranges(form, mine)
  claim every other: List<Int> {
    if is_changed_app(other, result.changes, form, mine) {
      are_avoided(result.pitfalls, other) == are_avoided(rows, other)
    }
  }

  changed = completions.of(form, [])
    .safest_first(rows.map(row => row.when))
    .requiring(remaining(mine, app))
    .starting_from(app)
  to_change = changes.of(mine, app)
  prove every other: List<Int> {
    changed.allows(other) == is_changed_app(other, to_change, form, mine)
  }

  to_avoid = pitfalls.among(rows, changed)
  careful = changed.avoiding(to_avoid.map(pitfall => pitfall.when))
  prove every other: List<Int> {
    careful.allows(other)
      == (is_changed_app(other, to_change, form, mine) and are_avoided(to_avoid, other))
  }

  Plan {
    changes: to_change,
    pitfalls: to_avoid,
    outlooks: form.regions.map(region => outlook.of(region.rows, careful, app)),
  }
}

// Holds if each of my answers that the app doesn't withdraw is as the app has it, or doesn't apply.
fn remaining(mine: [Answer], app: [Int]) -> Condition {
  Condition {
    tests: mine.filter(answer => app[answer.question] != not_asked).map(answer => Test {
      question: answer.question,
      choices: [app[answer.question], not_asked],
    }),
  }
}
