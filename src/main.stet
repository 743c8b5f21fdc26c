// phone-tree [OPTIONS] [FILE]
//
// Reads a club and its notices, simulates the day's calls, and prints the schedule and the account.
import cli
import io
import system
import ./account
import ./exchange { was_carried, was_given }
import ./faults { Odds, Percent }
import ./network
import ./printout
import ./scenario { Mistake }

// Simulates a club's telephone tree, and prints the calls and who the secretary must still reach.
data Options {
  file: cli.File?,         // the club and its notices, or else standard input
  no_answer: Percent = 0,  // the chance that a call rings out
  cut_off: Percent = 0,    // the chance that an answered call is cut off
  go_silent: Percent = 0,  // the chance that someone who takes a list soon goes out for the day
  seed: Int = 1,           // the same seed gives the same day
  follow_up: Bool,         // follow up the reports that don't get through
}

Options is cli.Cli {
  file as "FILE",
  no_answer as "--no-answer PERCENT",
  cut_off as "--cut-off PERCENT",
  go_silent as "--go-silent PERCENT"
}

// The account that's printed is of the last notice in the file, and of the schedule printed with
// it.
claim before printout.render(notices, day, shown) {
  last scenario.parse returned given
    and notices == given.notices
    and identical(day.exchange.club, given.club)
    and notices.last() is some(latest)
    and every mark in shown.told {
      mark.notice == notices.size
        and mark.at >= latest.issued_at
        and was_given(mark, day.exchange.calls, day.exchange.in_person)
    }
}

// Everyone but the secretary is in it once, and is told just if their confirmation got back to her.
claim before printout.render(notices, day, shown) {
  every id in 0..day.exchange.club.members.size {
    (shown.told.count(mark => mark.member == id), shown.to_reach.count(other => other == id))
      == if id == day.exchange.club.secretary {
        (0, 0)
      } else if was_carried(
        id, notices.size, day.exchange.club.secretary, day.exchange.calls, day.exchange.in_person,
      ) {
        (1, 0)
      } else {
        (0, 1)
      }
  }
}

// It only says "in person" for a `told` line. Nobody whom she has told of the last notice in person
// is left on her list.
claim before printout.render(notices, _, shown) {
  last scenario.parse returned given
    and notices.last() is some(latest)
    and (every mark in shown.told {
      if mark.is_in_person {
        mark.caller == given.club.secretary and any meeting in given.meetings {
          meeting.member == mark.member and meeting.at == mark.at
        }
      }
    })
    and every meeting in given.meetings {
      if meeting.at >= latest.issued_at { not shown.to_reach.has(meeting.member) }
    }
}

fn run(input: [u8], odds: Odds = Odds {}, follows_up: Bool = false) -> Text {
  text = input.utf8() else fail Mistake { line_number: none, message: "the input isn't UTF-8" }
  given = scenario.parse(text)
  day = network.play(given, odds, follows_up)
  printout.render(given.notices, day, account.draw_up(day.exchange))
}

fn report_error(exit_code: u8, message: Str) -> u8 {
  io.report(exit_code, "phone-tree: {system.unquoted_line(message)}")
}

fn main() -> u8 {
  options = cli.read<Options>("phone-tree") catch e { return cli.report(e) }
  input = io.reader_or_stdin(options.file?.path()).read_all() catch e {
    return report_error(2, "{e}")
  }

  odds = Odds {
    no_answer: options.no_answer,
    cut_off: options.cut_off,
    go_silent: options.go_silent,
    seed: options.seed,
  }

  output = run(input, odds, options.follow_up) catch mistake {
    place = if mistake.line_number is some(number) { "line {number}: " } else { "" }
    return report_error(1, place + mistake.message)
  }

  io.with_stdout(add => add(output)) catch e {
    return report_error(3, "the output is incomplete: {e}")
  }

  0
}
