// The command that drives the library. It's the only module that reads or prints anything.
import cli
import io
import system
import ./answer_lines
import ./answers { Answer }
import ./interview { Assessment }
import ./questionnaire { Questionnaire }
import ./report

// Works out an app's age rating in several regions from one questionnaire.
type Command =
  | check(questionnaire: cli.File)                    // look for mistakes in a questionnaire
  | rate(questionnaire: cli.File, answers: cli.File)  // show where some answers stand

Command is cli.Cli

// A mistake in one of the files that the command was given.
data BadInput { message: Text }

fn load(file: cli.File) -> Questionnaire {
  questionnaire.parse(io.read(file.path())) catch questionnaire.InvalidQuestionnaire(e) {
    fail BadInput { message: "{file.text()}: {e.message}" }
  }
}

fn load_answers(form: Questionnaire, file: cli.File) -> List<Answer> {
  answer_lines.parse(form, io.read_text(file.path())) catch answer_lines.InvalidAnswer(e) {
    fail BadInput { message: "{file.text()}: {e.message}" }
  }
}

// 2 is left for bad input.
table exit_code(assessment: Assessment) -> u8 {
  :final(_)   => 0
  :blocked(_) => 1
  :open(_, _) => 3
}

fn conclude(form: Questionnaire, assessment: Assessment) -> u8 {
  Console.print(report.describe(form, assessment))
  exit_code(assessment)
}

fn check(form: Questionnaire) -> u8 {
  questions = form.questions.size.with_noun("question", "questions")
  Console.print("OK: {questions}, {form.regions.size.with_noun("region", "regions")}")
  0
}

fn run(command: Command) -> u8 {
  match command {
    :check(file) => check(load(file))
    :rate(file, answers_file) => {
      form = load(file)
      conclude(form, interview.assess(form, load_answers(form, answers_file)))
    }
  }
}

fn main() -> u8 {
  command = cli.read<Command>("age-rating") catch e { return cli.report(e) }
  run(command) catch e {
    message = match e {
      BadInput(bad) => bad.message
      io.Error(error) => "{error}"
    }

    io.report(2, "age-rating: {system.unquoted_line(message)}")
  }
}
