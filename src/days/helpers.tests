// What the tests of whole days share.
import server/scenarios { CommandResult, run_command }
import ../main

// Runs the real main, which has to succeed and print exactly this.
pub fn expect_output(options: Str, input: Str, stdout: Str) {
  scenarios.run(main.main, autostart: false, () => {
    expect run_command(options, input: input) == CommandResult { stdout }
  })
}
