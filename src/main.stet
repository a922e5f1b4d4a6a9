// The command that drives the library. It's the only module that reads or prints anything.
import cli
import io
import system
import ./questionnaire { Questionnaire }

// Works out an app's age rating in several regions from one questionnaire.
type Command =
  | check(questionnaire: cli.File)  // look for mistakes in a questionnaire

Command is cli.Cli

// A mistake in one of the files that the command was given.
data BadInput { message: Text }

fn load(file: cli.File) -> Questionnaire {
  questionnaire.parse(io.read(file.path())) catch questionnaire.InvalidQuestionnaire(e) {
    fail BadInput { message: "{file.text()}: {e.message}" }
  }
}

fn check(form: Questionnaire) -> u8 {
  questions = form.questions.size.with_noun("question", "questions")
  Console.print("OK: {questions}, {form.regions.size.with_noun("region", "regions")}")
  0
}

fn run(command: Command) -> u8 {
  match command {
    :check(file) => check(load(file))
  }
}

fn main() -> u8 {
  command = cli.read<Command>("age-rating") catch e { return cli.report(e) }
  run(command) catch e {
    message = match e {
      BadInput(bad) => bad.message
      io.Error(error) => "{error}"
    }

    io.report(2, "age-rating: {system.unquoted_line(message)}")
  }
}
