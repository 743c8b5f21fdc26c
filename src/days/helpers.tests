// What the tests of whole days share.
import server/scenarios { CommandResult, run_command }
import ../club { Id }
import ../hours { format_time }
import ../main
import ../network { Day }

// Runs the real main, which has to succeed and print exactly this.
pub fn expect_output(options: Str, input: Str, stdout: Str) {
  scenarios.run(main.main, autostart: false, () => {
    expect run_command(options, input: input) == CommandResult { stdout }
  })
}

// Each call's time, caller, callee and outcome, as in "10:00 0>1 confirmed".
pub fn log_of(day: Day) -> List<Text> {
  day.exchange.calls.map(
    call => "{format_time(call.start)} {call.caller}>{call.callee} {call.outcome.name}"
  )
}

// Those whose confirmations the secretary has at the end of the day.
pub fn told_on(day: Day) -> List<Id> { day.exchange.phones[0].notes.confirmations.keys().sorted() }
