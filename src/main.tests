// The helpers that run the real main on a simulated machine, and the tests of its input and its
// exit codes. Each rule of the course has its tests, and its refusals, in a file of its own.
import server/scenarios { CommandResult, run_command, start_command }
import ./samples { spur }

// The machine has one course file, called spur.
pub fn with_tool(scene: fn()) {
  scenarios.run(main, autostart: false, files: [("spur", spur("10:00", 5))], scene)
}

pub fn expect_report(course: Str, report: Str, options: Str = "") {
  expect_output("{options} -", course, report)
}

pub fn expect_table(course: Str, printed: Str, options: Str = "") {
  expect_output("--table {options} -", course, printed)
}

fn expect_output(arguments: Str, input: Str, output: Str) {
  with_tool(() => {
    expect run_command(arguments, input: input) == CommandResult { stdout: "{output}\n" }
  })
}

pub fn refusal(exit_code: u8, message: Str) -> CommandResult {
  CommandResult { exit_code, stderr: "score-course: {message}\n" }
}

test "what can't be read gets a message, an exit code and no route" with scenarios {
  with_tool(() => {
    expect run_command("x") == refusal(2, "\"x\": no such file or folder")
    expect run_command("").exit_code == 2
    expect run_command("-", input: "") == refusal(1, "there's no line 'limit TIME'")
    expect run_command("-", input: "\nlimit") == refusal(1, "line 2: expected 'limit TIME'")
    scenarios.write_file("binary", [u8(0xff)])
    expect run_command("binary") == refusal(1, "the course isn't UTF-8 text")
  })
}

test "a reader that goes away ends the tool with 141" with scenarios {
  with_tool(() => {
    process = start_command("spur")
    process.close_output()
    expect process.wait_for_exit(1m) == 141
  })
}
