// Runs the real main on a simulated machine. Each command has its own file of tests, such as
// rate.tests.
import server/scenarios { CommandResult, run_command, write_file }
import ./fixtures { brawler, sample_json }

// The machine starts with no files.
pub fn with_tool(scene: fn()) { scenarios.run(main, autostart: false, scene) }

// Each of these writes all the files that its command reads, and runs it.
pub fn run_check(form_json: [u8]) -> CommandResult {
  write_file("form.json", form_json)
  run_command("check form.json")
}

pub fn run_rate(form_json: [u8], answers_text: Str) -> CommandResult {
  write_file("form.json", form_json)
  write_file("answers.txt", answers_text)
  run_command("rate form.json answers.txt")
}

pub fn run_ask(form_json: [u8], input: Str, start: Str? = none) -> CommandResult {
  write_file("form.json", form_json)
  answers_text = start else return run_command("ask form.json", input: input)
  write_file("answers.txt", answers_text)
  run_command("ask form.json --answers answers.txt", input: input)
}

pub fn run_reach(form_json: [u8], answers_text: Str, goals_json: Str) -> CommandResult {
  write_file("form.json", form_json)
  write_file("answers.txt", answers_text)
  write_file("goals.json", goals_json)
  run_command("reach form.json answers.txt goals.json")
}

pub fn refused(message: Str) -> CommandResult {
  CommandResult { exit_code: 2, stderr: "age-rating: {message}\n" }
}

test "bad input of any kind exits with 2, and gives no rating" with scenarios {
  with_tool(() => {
    write_file("store.json", sample_json)
    write_file("brawler.txt", brawler)
    write_file("typo.txt", "fear = loads")
    write_file("binary.txt", [u8(0xff), 0xfe])
    failed = run_command(
      each(
        "",
        "judge store.json",
        "rate store.json",
        "rate store.json missing.txt",
        "rate store.json binary.txt",
        "rate brawler.txt brawler.txt",
        "ask missing.json",
        "ask store.json --answers missing.txt",
        "ask store.json --answers typo.txt",
      )
    )
    expect failed.exit_code == 2 and failed.stdout == "" and failed.stderr != ""
  })
}
