// A model of a whole session of ask: lines that a developer might type, and what each has to do.
// It calls nothing of the library's.
import random
import server/scenarios { CommandResult }
import ./model
import ./reader
import ./writer

pub const how_to_correct =
  "Type QUESTION = OPTION to correct an answer, or QUESTION = to withdraw it."

pub const how_to_skip = "Type skip to put a question off."

// What a line is meant to do, unless it's an option of the question that was just asked.
pub type Intent = answer(model.Reply) | withdraw(Size) | skip | nothing

pub data Typed { line: Text, intent: Intent }

pub fn type_something(edit rng: random.Rng, world: model.World) -> Typed {
  question = rng.below(world.topics.size)
  topic = world.topics[question]
  option = rng.below(topic.options.size)
  match rng.below(8) {
    0 | 1 => Typed {
      line: writer.typed_loosely(edit rng, topic.id, topic.options[option]),
      intent: :answer((question, option)),
    }
    2 | 3 => Typed {
      line: writer.typed_loosely(edit rng, topic.id, ""),
      intent: :withdraw(question),
    }
    4 => {
      slips: List<Text> = ["", "=", "dread =", "dread = no", "{topic.id} = maybe", topic.id]
      Typed { line: slips[rng.below(slips.size)], intent: :nothing }
    }
    else => {
      name = topic.options[option]
      if name == "skip" { return Typed { line: " skip ", intent: :skip } }

      // One of the options is "fear =", which is also how that question's answer is withdrawn.
      lookalike = world.topics.find_where(each => "{each.id} =" == name)
      Typed {
        line: " {name} ",
        intent: if lookalike is some(other) { :withdraw(other) } else { :nothing },
      }
    }
  }
}

data Said { replies: List<model.Reply>, skipped: List<Size> }

// What has been said after a line is typed, or none if it has to be refused.
fn after_typing(typed: Typed, asked: Size?, world: model.World, said: Said) -> Said? {
  var intent = typed.intent
  if asked is some(question)
      and world.topics[question].options.find(typed.line.trim()) is some(option) {
    intent = :answer((question, option))
  }

  match intent {
    :answer(reply) => Said {
      replies: said.replies.filter(other => other.0 != reply.0) + [reply],
      skipped: said.skipped.filter(other => other != reply.0),
    }
    :withdraw(question) => Said {
      replies: said.replies.filter(other => other.0 != question),
      skipped: said.skipped.filter(other => other != question),
    }
    :skip => Said { ..said, skipped: said.skipped + [try asked] }
    :nothing => none
  }
}

// Follows ask's output from one prompt to the next, doing to the model what each line should do.
pub fn check_session(
  session: CommandResult,
  input: [Typed],
  world: model.World,
  start: [model.Reply],
) {
  lines = session.stdout.lines()
  var said = Said { replies: start, skipped: [] }, at = 0, refusals = 0, is_first_question = true
  if reader.exit_code(world, start) == 3 {
    expect lines[0] == how_to_correct
    at = 1
  }

  var waiting: Str? = none
  for turn in 0..=input.size {
    var asked: Size? = none
    waiting = none
    match reader.exit_code(world, said.replies) {
      0 => break
      1 => {
        length = lines[at..].find(how_to_correct) else panic("it should say how to correct")
        reader.check_report(world, said.replies, lines[at..at + length])
        at += length + 1
      }
      else => {
        counted = world.counted(said.replies)
        apps = world.apps(counted)
        if lines[at] == "" {
          expect world.may_end(apps, said.skipped)
          break
        }

        if is_first_question {
          expect lines[at] == how_to_skip
          at += 1
          is_first_question = false
        }

        expect lines[at] == "[{world.regions.map(land => reader.range(land, apps)).join(", ")}]"
        waiting = lines[at + 1]
        asked = reader.question_in(world, counted, lines[at + 1], said.skipped)
        expect not said.replies.any(reply => asked == reply.0)
        at += 2
      }
    }

    typed = input.get(turn) else break
    match after_typing(typed, asked, world, said) {
      some(changed) => said = changed
      none => refusals += 1
    }
  }

  check_ending(lines[at..], waiting, world, said)
  expect session.exit_code == reader.exit_code(world, said.replies)
  expect session.stderr.lines().size == refusals
}

// `waiting` is the prompt of a question at which the input ended.
fn check_ending(lines: [Str], waiting: Str?, world: model.World, said: Said) {
  kept = Set.of(said.replies).keys().sorted().map(reply => "{reader.written(world, reply)}\n")
    + said.skipped.sorted().map(question => "# Skipped: {world.topics[question].id}\n")
  report_at = kept.size + 3
  expect lines[..report_at].join("\n") == "\n# Your answers\n{kept.join("")}"
  if reader.exit_code(world, said.replies) != 3 {
    return reader.check_report(world, said.replies, lines[report_at..])
  }

  var expected = reader.summaries(world, world.counted(said.replies))
  if waiting is some(prompt) { expected.push("Next question: {prompt}") }
  expect reader.after_set_aside(world, said.replies, lines[report_at..]).join("\n")
    == expected.join("\n")
}
