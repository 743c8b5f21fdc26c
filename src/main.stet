// phone-tree [OPTIONS] [FILE]
//
// Reads a club and its notices, simulates the day's calls, and prints the schedule and the account.
import cli
import io
import system
import ./account
import ./faults { Odds, Percent }
import ./network
import ./printout
import ./scenario { Mistake }

// Simulates a club's telephone tree, and prints the calls and who the secretary must still reach.
data Options {
  file: cli.File?,         // the club and its notices, or else standard input
  no_answer: Percent = 0,  // the chance that a call rings out
  cut_off: Percent = 0,    // the chance that an answered call is cut off
  go_silent: Percent = 0,  // the chance that someone who takes a list soon goes out for the day
  seed: Int = 1,           // the same seed gives the same day
}

Options is cli.Cli {
  file as "FILE",
  no_answer as "--no-answer PERCENT",
  cut_off as "--cut-off PERCENT",
  go_silent as "--go-silent PERCENT"
}

fn run(input: [u8], odds: Odds = Odds {}) -> Text {
  text = input.utf8() else fail Mistake { line_number: none, message: "the input isn't UTF-8" }
  given = scenario.parse(text)
  day = network.play(given, odds)
  printout.render(given.notices, day, account.draw_up(day.exchange, given.notices.size))
}

fn report_error(exit_code: u8, message: Str) -> u8 {
  io.report(exit_code, "phone-tree: {system.unquoted_line(message)}")
}

fn main() -> u8 {
  options = cli.read<Options>("phone-tree") catch e { return cli.report(e) }
  input = io.reader_or_stdin(options.file?.path()).read_all() catch e {
    return report_error(2, "{e}")
  }

  odds = Odds {
    no_answer: options.no_answer,
    cut_off: options.cut_off,
    go_silent: options.go_silent,
    seed: options.seed,
  }

  output = run(input, odds) catch mistake {
    place = if mistake.line_number is some(number) { "line {number}: " } else { "" }
    return report_error(1, place + mistake.message)
  }

  io.with_stdout(add => add(output)) catch e {
    return report_error(3, "the output is incomplete: {e}")
  }

  0
}
