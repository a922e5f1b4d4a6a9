// The command that drives the library. It's the only module that reads or prints anything.
import cli
import io
import system
import ./answer_lines
import ./answers { Answer }
import ./assessments { Assessment }
import ./completions
import ./counting
import ./dead_rows
import ./dialogue { Progress }
import ./goals
import ./interview
import ./plans { Advice }
import ./questionnaire { Questionnaire }
import ./relevance
import ./report

// Works out an app's age rating in several regions from one questionnaire.
type Command =
  | check(questionnaire: cli.File)  // look for mistakes in a questionnaire
  | rate(questionnaire: cli.File, answers: cli.File)  // show where some answers stand
  | ask(questionnaire: cli.File, Start)  // hold the interview on standard input
  | reach(questionnaire: cli.File, answers: cli.File, goals: cli.File)  // plan for a younger rating

data Start {
  answers: cli.File?,  // begin with these answers
}

Command is cli.Cli
Start is cli.Cli { answers as "--answers FILE" }

// A mistake in one of the files that the command was given.
data BadInput { message: Text }

fn load(file: cli.File) -> Questionnaire {
  questionnaire.parse(io.read(file.path())) catch questionnaire.InvalidQuestionnaire(e) {
    fail BadInput { message: "{file.text()}: {e.message}" }
  }
}

fn load_answers(form: Questionnaire, file: cli.File) -> List<Answer> {
  answer_lines.parse(form, io.read_text(file.path())) catch answer_lines.InvalidAnswer(e) {
    fail BadInput { message: "{file.text()}: {e.message}" }
  }
}

// 2 is left for bad input.
table exit_code(assessment: Assessment) -> u8 {
  :final(_, _)   => 0
  :blocked(_)    => 1
  :open(_, _, _) => 3
}

// A script can trust the exit code: it's 0 only for answers that leave exactly one outcome.
pub proof fn the_exit_code_is_true(form: Questionnaire, given: [Answer]) {
  require given.all(answer => form.offers(answer))

  spec can_finish = any picks: List<Int> { completions.completes(form, given, picks) }
  spec counted = counting.what_counts(form, given)

  claim if interview.assess(form, given) returns assessment {
    exit_code(assessment)
      == if not can_finish { 1 } else if relevance.is_undecided(form, counted) { 3 } else { 0 }
  }
}

fn conclude(form: Questionnaire, assessment: Assessment) -> u8 {
  Console.print(report.describe(form, assessment))
  exit_code(assessment)
}

fn check(form: Questionnaire) -> u8 {
  spec is_ok = every region in form.regions {
    every row in region.rows { completions.can_hold(row.when, form) }
  }

  claim result == if is_ok { 0 } else { 1 }

  dead = dead_rows.of(form)
  if not dead.is_empty() {
    for place in dead { Console.print(report.dead_row(form, place)) }
    Console.print("Not OK: {dead.size.with_noun("row", "rows")} can never hold")
    return 1
  }

  questions = form.questions.size.with_noun("question", "questions")
  Console.print("OK: {questions}, {form.regions.size.with_noun("region", "regions")}")
  0
}

fn advice_exit_code(advice: Advice) -> u8 {
  match advice {
    :blocked(_) => 1
    :out_of_reach(_, _) => 4
    :plan(plan, _) => if plan.pitfalls.is_empty() { 0 } else { 3 }
  }
}

fn reach(form: Questionnaire, given: [Answer], goals_file: cli.File) -> u8 {
  source = io.read(goals_file.path())
  advice = plans.reach(form, given, goals.parse(form, source)) catch goals.InvalidGoals(e) {
    fail BadInput { message: "{goals_file.text()}: {e.message}" }
  }

  Console.print(report.describe_advice(form, advice))
  advice_exit_code(advice)
}

// Asks until no question is left or the input ends.
fn ask(form: Questionnaire, take start: List<Answer>) -> u8 {
  // Nothing else keeps the answers, so they're printed even if it fails.
  claim print_answers called

  var input = io.stdin(), progress = Progress { given: start }, has_offered_skip = false
  var assessment = interview.assess(form, progress.given)
  var asked = interview.question_to_ask(form, progress.given, progress.skipped, assessment)
  if asked is not none { Console.print(dialogue.how_to_correct) }
  while dialogue.prompt(form, assessment, asked) is some(prompt) {
    if asked is not none and not has_offered_skip {
      Console.print(dialogue.how_to_skip)
      has_offered_skip = true
    }

    Console.print(prompt)
    typed = input.read_line() catch e {
      print_answers(form, progress)
      fail e
    }

    line = typed else break
    progress = dialogue.reply(form, progress, asked, line.utf8_lossy()) catch e {
      io.print_error(e.message)
      continue
    }

    assessment = interview.assess(form, progress.given)
    asked = interview.question_to_ask(form, progress.given, progress.skipped, assessment)
  }

  print_answers(form, progress)
  Console.print(dialogue.ending(form, assessment, asked))
  exit_code(assessment)
}

fn print_answers(form: Questionnaire, progress: Progress) {
  Console.print("\n{dialogue.transcript(form, progress)}")
}

fn run(command: Command) -> u8 {
  match command {
    :check(file) => check(load(file))
    :rate(file, answers_file) => {
      form = load(file)
      conclude(form, interview.assess(form, load_answers(form, answers_file)))
    }
    :ask(file, start) => {
      form = load(file)
      ask(
        form,
        if start.answers is some(answers_file) { load_answers(form, answers_file) } else { [] },
      )
    }
    :reach(file, answers_file, goals_file) => {
      form = load(file)
      reach(form, load_answers(form, answers_file), goals_file)
    }
  }
}

fn main() -> u8 {
  command = cli.read<Command>("age-rating") catch e { return cli.report(e) }
  run(command) catch e {
    message = match e {
      BadInput(bad) => bad.message
      io.Error(error) => "{error}"
    }

    io.report(2, "age-rating: {system.unquoted_line(message)}")
  }
}
