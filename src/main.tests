// These tests run the real main on a simulated machine.
import server/scenarios { CommandResult, run_command, write_file }

const sample: [u8] = embed "../sample/store.json"

fn with_tool(scene: fn()) {
  scenarios.run(main, autostart: false, () => {
    write_file("store.json", sample)
    scene()
  })
}

fn refused(message: Str) -> CommandResult {
  CommandResult { exit_code: 2, stderr: "age-rating: {message}\n" }
}

test "check accepts the sample, and says what's wrong with a bad file" with scenarios {
  with_tool(() => {
    expect run_command("check store.json")
      == CommandResult { stdout: "OK: 17 questions, 3 regions\n" }
    write_file("empty.json", `{"questions": [], "regions": []}`)
    expect run_command("check empty.json") == refused("empty.json: questions: the list is empty")
    expect run_command("check x") == refused(`"x": no such file or folder`)
  })
}
