// These tests run the real main on a simulated machine.
import server/scenarios { CommandResult, run_command }
import ./plain_output { plain_output }
import ./samples { RandomDay, file_of }

const club = """
  secretary Ann
  member Ann 17:00-21:00 limit 4 knows Bob Eve
  member Bob 17:00-21:00 limit 3 knows Cat
  member Cat 18:30-21:00 limit 0
  member Dan 17:00-21:00 limit 3 knows Ann Dan
  member Eve 09:00-12:00 limit 3
  notice 18:00 The picnic has moved to the hall.
  """

const expected = """
  Notices
    1  18:00  The picnic has moved to the hall.

  Call schedule
    18:00  Ann -> Bob  notice 1  confirmed, to report by 19:03 on Cat
    18:30  Bob -> Cat  notice 1  confirmed
    18:33  Bob -> Ann  report 1  delivered

  Told of notice 1: 2 of 4
    Bob  confirmed to Ann at 18:00
    Cat  confirmed to Bob at 18:30

  Ann must still reach: 2
    Dan  17:00-21:00  nobody has their number
    Eve  09:00-12:00  wasn't called

  """

fn with_tool(scene: fn()) {
  scenarios.run(main, autostart: false, files: [("club", club)], scene)
}

test "prints the schedule and the account, from a file or standard input" with scenarios {
  with_tool(() => {
    expect run_command("club") == CommandResult { stdout: expected }
    expect run_command("", input: club) == CommandResult { stdout: expected }
  })
}

test "input that's wrong or missing is refused" with scenarios {
  with_tool(() => {
    expect run_command("", input: "secretary Zed")
      == CommandResult { exit_code: 1, stderr: "phone-tree: line 1: Zed isn't a member\n" }
    expect run_command("", input: "# Nothing yet.")
      == CommandResult { exit_code: 1, stderr: "phone-tree: there's no secretary\n" }
    expect run_command("x")
      == CommandResult { exit_code: 2, stderr: "phone-tree: \"x\": no such file or folder\n" }
  })

  expect run([0xff]) fails Mistake { line_number: none, message: "the input isn't UTF-8" }
}

test "two notices in one minute are refused" with scenarios {
  input = """
    secretary Ann
    member Ann 17:00-21:00 limit 9 knows Bob
    member Bob 17:00-21:00 limit 3 knows Cat
    member Cat 17:00-21:00 limit 0
    notice 18:00 The picnic has moved.
    notice 18:00 The picnic is off.
    """

  stderr = "phone-tree: line 6: a notice has to be later than the one before it\n"
  with_tool(() => {
    expect run_command("", input: input) == CommandResult { exit_code: 1, stderr }
  })
}

test "a chance over 100 is refused, with the name of its option" with scenarios {
  with_tool(() => {
    refusal = run_command("--no-answer 101", input: club)
    expect refusal.exit_code == 2 and refusal.stdout == "" and refusal.stderr.contains("no-answer")
  })
}

test "a told line that's too early, or names the secretary or a stranger, is refused"
    with scenarios {
  chain = """
    secretary Ann
    member Ann 17:00-21:00 limit 4 knows Bob
    member Bob 17:00-21:00 limit 3 knows Dev
    member Dev 17:00-21:00 limit 0
    notice 18:00 The picnic has moved.
    """

  (line, message) = each(
    ("told Dev 17:59", "nobody can be told before the first notice"),
    ("told Ann 18:10", "the secretary can't tell herself"),
    ("told Zed 18:10", "Zed isn't a member"),
  )

  stderr = "phone-tree: line 6: {message}\n"
  with_tool(() => {
    expect run_command("", input: "{chain}\n{line}\n") == CommandResult { exit_code: 1, stderr }
  })
}

test "those who only have an old notice are on the secretary's list" {
  output = run(club + "\nnotice 19:00 It's off.")
  expect output.contains("Told of notice 2: 1 of 4\n  Bob  confirmed to Ann at 19:00\n")
  expect output.contains(
    "  Cat  18:30-21:00  wasn't called with notice 2, and last confirmed notice 1\n"
  )
}

test "the notice that they last confirmed may be one that they were told in person" {
  corrected = club + "\nnotice 19:00 It's off.\nnotice 22:00 It's on."
  output = run(corrected + "\ntold Cat 19:30\ntold Dan 19:30\ntold Dan 18:10\ntold Bob 18:10")
  expect output.contains("Told of notice 3: 0 of 4\n")
  expect output.ends_with("""
      Bob  17:00-21:00  wasn't called with notice 3, and last confirmed notice 2
      Cat  18:30-21:00  wasn't called with notice 3, and last confirmed notice 2
      Dan  17:00-21:00  nobody has their number, and last confirmed notice 2
      Eve  09:00-12:00  wasn't called

    """)
}

test "a correction at midnight still voids every confirmation" {
  expect run(club + "\nnotice 24:00 It's off.").contains("Told of notice 2: 0 of 4\n")
}

test "a club of one needs no calls" {
  output = run("secretary A\nmember A 1:00-2:00 limit 1\nnotice 1:00 Hello")
  expect output.ends_with("Told of notice 1: 0 of 0\n  (none)\n\nA must still reach: 0\n  (none)\n")
}

test "a club of one is read from a file with comments and CR LF" with scenarios {
  lines = """
    # A club of one.
    secretary Ann
    member Ann 9:00-21:00 limit 1  # for now
    notice 9:05 Meet in room #2.

    """

  stdout = """
    Notices
      1  09:05  Meet in room #2.

    Call schedule
      (none)

    Told of notice 1: 0 of 0
      (none)

    Ann must still reach: 0
      (none)

    """

  scenarios.run(main, autostart: false, files: [("club.txt", lines.replace("\n", "\r\n"))], () => {
    expect run_command("club.txt") == CommandResult { stdout }
  })
}

test "control characters in the input don't reach the terminal" {
  expect not run(club.replace("Ann", "A\u{1b}n").replace("hall", "\u{1b}")).contains("\u{1b}")
}

test "each tab inside a notice prints as a space, and other control characters are replaced" {
  output = run(club.replace(" has moved to the hall.", "\thas moved:\t\tto the \u{1b}hall.\t"))
  expect output.lines()[1] == "  1  18:00  The picnic has moved:  to the \u{fffd}hall."
}

test "a confirmation that never gets back leaves the member on the list" {
  output = run(club + "\naway Bob 18:31-24:00")
  expect output.contains("  19:03  Ann         no report  takes back Cat from Bob\n")
  expect output.contains("  Cat  18:30-21:00  confirmed to Bob, but that never got back\n")
}

test "the options set the odds of each fault" with scenarios {
  with_tool(() => {
    expect run_command("club --no-answer 100").stdout.contains("no answer")
    expect run_command("club --cut-off 100").stdout.contains("cut off")
    expect run_command("club --go-silent 100").stdout.contains("no report")
    expect run_command("club --cut-off 101").exit_code == 2
    days = [1, 1, 2].map(seed => run_command("club --no-answer 50 --seed {seed}"))
    expect days[0] == days[1] and days[0] != days[2]
  })
}

test "every line that's printed agrees with the record of the day" (given: RandomDay) {
  described = given.scenario()
  for follows_up in [false, true] {
    output = run(file_of(described), given.odds(), follows_up)
    printed = output.lines().map(line => line.words().list().join(" "))
    expect printed == plain_output(described, network.play(described, given.odds(), follows_up))
  }
}
