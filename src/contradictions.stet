// Names the answers that can't all be true, and says why.
import ./answers { Answer }
import ./blame
import ./completions
import ./questionnaire { Questionnaire }

// No app has all of these answers, though one could have all but any one of them.
pub data Contradiction { answers: List<Answer>, cause: Cause }

pub type Cause =
  | answered_twice
  | follow_up_does_not_apply
  | banned(whys: List<Text>)  // in the editors' words

// `given` has to be in the order of the questions.
pub fn among(form: Questionnaire, given: [Answer]) -> List<Contradiction> {
  claim result.is_empty() == any picks: List<Int> { completions.completes(form, given, picks) }
  claim every found in result { clash(found.answers, form, given) }
  claim leave_no_other(result, form, given)

  finishing = completions.of(form, [])
  blame.groups(form.questions, given, finishing, finishing.forbidden)
    .map(group => Contradiction { answers: group, cause: cause_of(form, group) })
}

// The group is made of given answers, and is a contradiction with no bystanders.
pub spec fn clash(group: [Answer], form: Questionnaire, given: [Answer]) -> Bool {
  (every answer in group { given.has(answer) })
    and (every picks: List<Int> { not completions.completes(form, group, picks) })
    and every answer in group {
      any picks: List<Int> {
        completions.is_complete(form, picks) and answers.agrees_except(answer, group, picks)
      }
    }
}

// Once the named answers and their follow-ups are withdrawn, the interview can be finished.
pub spec fn leave_no_other(found: [Contradiction], form: Questionnaire, given: [Answer]) -> Bool {
  any picks: List<Int> {
    completions.is_complete(form, picks)
      and blame.keeps_the_rest(found.map(each => each.answers), form.questions, given, picks)
  }
}

fn cause_of(form: Questionnaire, group: [Answer]) -> Cause {
  if group is [first, second] and first.question == second.question { return :answered_twice }

  unbanned = completions.ignoring_bans(form.questions).requiring(answers.as_condition(group))
  if unbanned.solve() is none { return :follow_up_does_not_apply }

  var needed = copy form.bans
  for index in reverse 0..form.bans.size {
    var others = needed.map(ban => ban.when)
    _ = others.remove(index)
    if unbanned.solve(unwanted: others) is none { _ = needed.remove(index) }
  }

  :banned(needed.map(ban => ban.why))
}
