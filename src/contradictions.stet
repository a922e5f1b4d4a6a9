// Names the answers that can't all be true, and says why.
import ./answers { Answer }
import ./blame
import ./completions
import ./questionnaire { Ban, Questionnaire }
import ./search { Problem }

// No app has all of these answers, though one could have all but any one of them.
pub data Contradiction { answers: List<Answer>, cause: Cause }

pub type Cause =
  | answered_twice
  | follow_up_does_not_apply
  | banned(whys: List<Text>)  // in the editors' words

// `given` has to be in the order of the questions.
pub fn among(form: Questionnaire, given: [Answer]) -> List<Contradiction> {
  proved require answers.stay_within(given, form.questions.size)

  claim result.is_empty() == any picks: List<Int> { completions.completes(form, given, picks) }
  claim every each in result { is_contradiction(each.answers, form, given) }
  claim every each in result { is_cause(each.cause, form, each.answers) }
  claim leave_no_other(result, form, given)
  claim name_every_pair(result, form, given), name_every_ban(result, form, given)

  finishing = completions.of(form, []).warmed_up()
  prove every picks: List<Int> {
    finishing.allows(picks) == completions.is_complete(form, picks)
  }

  banned = form.bans.map(ban => answers.meeting(given, ban.when))
  pairs = blame.pairs(given, finishing)

  // No claim needs these leads, but they show more of the contradictions that overlap. The answers
  // to the questions of one ban or follow-up may contradict each other through other bans, even if
  // they don't break that one.
  nearby = finishing.forbidden.map(condition => blame.behind(condition, form.questions, given))

  spec ban_leads = banned
  spec pair_leads = pairs
  groups = blame.groups(form.questions, given, finishing, banned + pairs + nearby)
  prove every group in groups { is_contradiction(group, form, given) }
  found = groups.map(group => Contradiction { answers: group, cause: cause_of(form, group) })
  prove found.map(each => each.answers) == groups
  proof every_ban_is_named(ban_leads, found, finishing, form, given)
  proof every_pair_is_named(pair_leads, found, finishing, form, given)
  found
}

spec fn follow_all(leads: [List<Answer>], found: [Contradiction], goal: Problem) -> Bool {
  every lead in leads {
    blame.is_followed(lead, found.map(each => each.answers), goal)
  }
}

proof fn every_ban_is_named(
  leads: [List<Answer>],
  found: [Contradiction],
  finishing: Problem,
  form: Questionnaire,
  given: [Answer],
) {
  require every picks: List<Int> {
    finishing.allows(picks) == completions.is_complete(form, picks)
  }

  require follow_all(leads, found, finishing), leads.size == form.bans.size
  require every index, ban in form.bans {
    every answer: Answer {
      leads[index].has(answer) == (given.has(answer) and answer.meets(ban.when))
    }
  }

  claim name_every_ban(found, form, given)

  prove every index, ban in form.bans {
    if every picks: List<Int> {
      not (completions.is_complete(form, picks) and answers.agrees_on(ban.when, given, picks))
    } {
      any each in found { answers.are_among(each.answers, leads[index]) }
    }
  } by {
    prove blame.rules_out(leads[index], finishing)
  }
}

proof fn every_pair_is_named(
  leads: [List<Answer>],
  found: [Contradiction],
  finishing: Problem,
  form: Questionnaire,
  given: [Answer],
) {
  require every picks: List<Int> {
    finishing.allows(picks) == completions.is_complete(form, picks)
  }

  require follow_all(leads, found, finishing)
  require every first in given {
    every second in given { blame.is_listed(first, second, leads, finishing) }
  }

  claim name_every_pair(found, form, given)

  prove every first in given {
    every second in given {
      if every picks: List<Int> { not completions.completes(form, [first, second], picks) } {
        any each in found {
          every answer in each.answers { answer == first or answer == second }
        }
      }
    }
  }
}

// The group is made of given answers, and is a contradiction with no bystanders.
pub spec fn is_contradiction(group: [Answer], form: Questionnaire, given: [Answer]) -> Bool {
  (every answer in group { given.has(answer) })
    and (every picks: List<Int> { not completions.completes(form, group, picks) })
    and every answer in group {
      any picks: List<Int> {
        completions.is_complete(form, picks) and answers.agrees_except(answer, group, picks)
      }
    }
}

// Once the named answers and their follow-ups are withdrawn, the interview can be finished.
pub spec fn leave_no_other(found: [Contradiction], form: Questionnaire, given: [Answer]) -> Bool {
  any picks: List<Int> {
    completions.is_complete(form, picks)
      and blame.keeps_the_rest(found.map(each => each.answers), form.questions, given, picks)
  }
}

// Any two answers that can't both be true are named together, unless one is impossible by itself.
pub spec fn name_every_pair(found: [Contradiction], form: Questionnaire, given: [Answer]) -> Bool {
  every first in given {
    every second in given {
      if every picks: List<Int> { not completions.completes(form, [first, second], picks) } {
        any each in found {
          every answer in each.answers { answer == first or answer == second }
        }
      }
    }
  }
}

// If the answers that one of the editors' bans asks for can't all be true, a group is made of them.
pub spec fn name_every_ban(found: [Contradiction], form: Questionnaire, given: [Answer]) -> Bool {
  every ban in form.bans {
    if every picks: List<Int> {
      not (completions.is_complete(form, picks) and answers.agrees_on(ban.when, given, picks))
    } {
      any each in found {
        every answer in each.answers { answer.meets(ban.when) }
      }
    }
  }
}

// The editors' bans are only blamed if the group would be possible without them. Then any app with
// those answers breaks a ban that's quoted, and each quote is of a ban that such an app can break.
pub spec fn is_cause(cause: Cause, form: Questionnaire, group: [Answer]) -> Bool {
  is_pair = group.size == 2 and group[0].question == group[1].question
  match cause {
    :answered_twice => is_pair
    :follow_up_does_not_apply => not is_pair
      and every picks: List<Int> { not fits_but_for_bans(form, group, picks) }
    :banned(whys) => not is_pair
      and (any picks: List<Int> { fits_but_for_bans(form, group, picks) })
      and (every picks: List<Int> {
        if fits_but_for_bans(form, group, picks) {
          any ban in form.bans { whys.has(ban.why) and ban.when.holds(picks) }
        }
      })
      and every why in whys {
        any ban in form.bans {
          ban.why == why and any picks: List<Int> {
            fits_but_for_bans(form, group, picks) and ban.when.holds(picks)
          }
        }
      }
  }
}

pub spec fn fits_but_for_bans(form: Questionnaire, group: [Answer], picks: [Int]) -> Bool {
  completions.follows(form.questions, picks) and answers.agrees(group, picks)
}

fn cause_of(form: Questionnaire, group: [Answer]) -> Cause {
  proved require answers.stay_within(group, form.questions.size)
  proved require every picks: List<Int> { not completions.completes(form, group, picks) }

  claim is_cause(result, form, group)

  if group is [first, second] and first.question == second.question { return :answered_twice }

  unbanned = completions.ignoring_bans(form.questions).requiring(answers.as_condition(group))
  if unbanned.solve() is none { return :follow_up_does_not_apply }

  prove every picks: List<Int> {
    unbanned.allows(picks) == fits_but_for_bans(form, group, picks)
  }

  :banned(needed_of(form.bans, unbanned).map(ban => ban.why))
}

spec fn leave_nothing(bans: [Ban], problem: Problem) -> Bool {
  every picks: List<Int> {
    if problem.allows(picks) {
      any ban in bans { ban.when.holds(picks) }
    }
  }
}

spec fn can_break(ban: Ban, problem: Problem) -> Bool {
  any picks: List<Int> { problem.allows(picks) and ban.when.holds(picks) }
}

// Drops every ban that isn't needed to leave the problem without a solution.
fn needed_of(bans: [Ban], problem: Problem) -> List<Ban> {
  proved require leave_nothing(bans, problem), problem.is_over(problem.domains.size)
  proved require every ban in bans { search.stays_within(ban.when, problem.domains.size) }

  claim leave_nothing(result, problem)
  claim every ban in result { bans.has(ban) and can_break(ban, problem) }

  var needed = copy bans
  for index in reverse 0..bans.size {
    // A ban is only dropped if those that remain still leave no solution.
    invariant index <= needed.size and leave_nothing(needed, problem)
    invariant every ban in needed { bans.has(ban) }

    var others = needed.map(ban => ban.when)
    _ = others.remove(index)
    if problem.solve(unwanted: others) is none { _ = needed.remove(index) }
  }

  needed
}
