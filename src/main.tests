// Helpers that run the real main on a simulated machine, and the tests that suit every command. The
// other tests that run it are in these files:
// - commands/sweep.tests, dive.tests, plan.tests and early.tests have examples of what's printed.
// - commands/compared.tests checks what's printed for random missions.
// - options.tests and blame.tests have the command lines that are refused.
// - input.tests and streams.tests have the loss files and records that are read or refused.
import server/scenarios { CommandResult, run_command, start_command }

pub fn with_tool(scene: fn()) { scenarios.run(main, autostart: false, scene) }

pub fn printed(text: Str) -> CommandResult { CommandResult { stdout: "{text}\n" } }

pub fn refused(message: Str) -> CommandResult {
  CommandResult { exit_code: 2, stderr: "gliders: {message}\n" }
}

// This is for a refusal whose exact words are std/cli's, or differ from case to case.
pub fn expect_refusal(command: Str, blamed: Str) {
  result = run_command(command)
  expect result.exit_code == 2 and result.stdout == "" and result.stderr.contains(blamed)
}

test "output that can't be written is reported, with exit code 3" with scenarios {
  command = each("sweep", "dive", "plan --goal 90")
  with_tool(() => {
    // It waits for its losses, so the reader has gone before anything is printed.
    tool = start_command("{command} -r 3 -f - stay stay")
    tool.close_output()
    tool.close_input()
    expect tool.wait_for_exit(1s) == 3
    expect tool.stderr().starts_with("gliders: the output is incomplete: ")
  })
}

test "help is printed, and isn't an error" with scenarios {
  with_tool(() => {
    help = run_command("--help")
    expect help.exit_code == 0 and help.stderr == ""
    expect help.stdout.starts_with("usage: gliders COMMAND\nSimulates underwater gliders ")
    expect run_command("dive --help").stdout.contains("--threshold N")
  })
}
