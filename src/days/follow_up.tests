// Days on which reports go astray, and `--follow-up` brings direct reports and chases.
import server/scenarios
import ../hours { Minute, format_time }
import ../network { play }
import ../samples { club_of, scenario_of, with_absence, with_limits }
import ../scenario { Scenario }
import ./helpers { expect_output }

// The calls from this time on, on a day with follow-up.
fn followed_up(scenario: Scenario, from: Minute) -> List<Text> {
  play(scenario, follows_up: true).exchange.calls.filter(call => call.start >= from).map(call => {
    "{format_time(call.start)} {call.caller}>{call.callee} {call.purpose.name} {call.outcome.name}"
  })
}

// Member 1's report is due at 10:36, so the list is still out when the direct report comes.
test "a report to the secretary is retried until it's too late, and a direct one counts for it" {
  scenario = with_absence(scenario_of(club_of([[1], [2], []])), 0, 605, 633)
  expect followed_up(scenario, 606) == [
    "10:06 1>0 report no_answer",
    "10:21 1>0 report no_answer",
    "10:28 1>0 report no_answer",
    "10:32 1>0 report no_answer",
    "10:34 1>0 direct reported",
  ]
  expect play(scenario, follows_up: true).reclaims.is_empty()
}

test "a direct report has to fit both people's hours" {
  ends_at = each(702, 703)
  var scenario = with_absence(scenario_of(club_of([[1], [2], [3], []])), 2, 607, 700)
  scenario.club.members[each(0, 2)].hours.to = ends_at
  expect followed_up(scenario, 600).any(line => line.contains("direct")) == (ends_at == 703)
}

test "a direct report counts toward the caller's limit" {
  limit = each(2, 3)
  club = with_limits(club_of([[1], [2], [3], []]), [1, 9, limit, 0])
  expect followed_up(with_absence(scenario_of(club), 1, 606, 1440), 610)
    == if limit == 3 { ["10:10 2>0 direct reported"] } else { [] }
}

// Both heads spend their last call on a report that rings out.
test "chases go in the order that the lists were taken back, ahead of other calls" {
  var club = with_limits(club_of([[1, 2, 3], [4], [5], [], [], []]), [9, 2, 2, 0, 0, 0])
  club.members[3].hours.from = 650
  expect followed_up(with_absence(scenario_of(club), 0, 606, 650), 650)
    == ["10:50 0>1 chase collected", "10:53 0>2 chase collected", "10:56 0>3 news confirmed"]
}

// Member 2's report is due at 10:39, and 1's own at 10:49.
test "a chase spares the call and the last six minutes for the lender's own report" {
  (limit, back_at, is_chased) = each((3, 640, true), (3, 641, false), (2, 640, false))
  club = with_limits(club_of([[1], [2], [3], []]), [1, limit, 2, 0])
  expect followed_up(with_absence(scenario_of(club), 1, 606, back_at), back_at)
    == if is_chased {
      ["10:40 1>2 chase collected", "10:43 1>0 report reported"]
    } else {
      ["{format_time(back_at)} 1>0 report reported"]
    }
}

// Member 1's report is due at 10:36, when they'd ring the secretary if she hadn't rung first.
test "a head whose report is collected owes nothing more" {
  scenario = with_absence(scenario_of(club_of([[1], [2], []])), 1, 606, 636)
  expect followed_up(scenario, 606) == ["10:36 0>1 chase collected"]
}

// Member 1's report is due at 10:36. Waiting for that would count as a miss.
test "the secretary divides the names that a direct report brings back, at once" {
  scenario = with_absence(scenario_of(club_of([[1], [2], []])), 1, 603, 634)
  expect followed_up(scenario, 603) == [
    "10:34 1>0 direct reported",
    "10:37 0>1 list took_list",
    "10:40 1>2 news confirmed",
    "10:43 1>0 report reported",
  ]
}

// 1 and 2 both come back at 10:45, as 2's report to 3 falls due. 2 holds the more confirmations.
test "a member who is being chased doesn't keep the secretary's line from the next in turn" {
  var scenario = scenario_of(club_of([[3], [4], [5, 6], [1, 2], [], [], []]))
  for member in [1, 2] { scenario = with_absence(scenario, member, 612, 645) }
  expect followed_up(scenario, 645)[..2]
    == ["10:45 3>2 chase collected", "10:45 1>0 direct reported"]
}

test "a report that rings out goes straight to the secretary" with scenarios {
  input = """
    secretary Ann
    member Ann 17:00-21:00 limit 4 knows Bob
    member Bob 17:00-21:00 limit 3 knows Cat
    member Cat 17:00-21:00 limit 5 knows Dev Eve
    member Dev 17:00-21:00 limit 0
    member Eve 17:00-21:00 limit 0
    notice 18:00 The picnic has moved.
    away Bob 18:06-24:00
    """

  stdout = """
    Notices
      1  18:00  The picnic has moved.

    Call schedule
      18:00  Ann -> Bob  notice 1   confirmed, to report by 18:52 on Cat, Dev, Eve
      18:03  Bob -> Cat  notice 1   confirmed, to report by 18:42 on Dev, Eve
      18:06  Cat -> Dev  notice 1   confirmed
      18:09  Cat -> Eve  notice 1   confirmed
      18:12  Cat -> Bob  report 1   no answer
      18:13  Cat -> Ann  direct 1   delivered
      18:52  Ann         no report  takes back Cat, Dev, Eve from Bob

    Told of notice 1: 4 of 4
      Bob  confirmed to Ann at 18:00
      Cat  confirmed to Bob at 18:03
      Dev  confirmed to Cat at 18:06
      Eve  confirmed to Cat at 18:09

    Ann must still reach: 0
      (none)

    """

  expect_output("--follow-up", input, stdout)
}

test "without --follow-up, a report that rings out is tried on the lender again" with scenarios {
  input = """
    secretary Ann
    member Ann 17:00-21:00 limit 4 knows Bob
    member Bob 17:00-21:00 limit 3 knows Cat
    member Cat 17:00-21:00 limit 5 knows Dev Eve
    member Dev 17:00-21:00 limit 0
    member Eve 17:00-21:00 limit 0
    notice 18:00 The picnic has moved.
    away Bob 18:06-24:00
    """

  stdout = """
    Notices
      1  18:00  The picnic has moved.

    Call schedule
      18:00  Ann -> Bob  notice 1   confirmed, to report by 18:52 on Cat, Dev, Eve
      18:03  Bob -> Cat  notice 1   confirmed, to report by 18:42 on Dev, Eve
      18:06  Cat -> Dev  notice 1   confirmed
      18:09  Cat -> Eve  notice 1   confirmed
      18:12  Cat -> Bob  report 1   no answer
      18:27  Cat -> Bob  report 1   no answer
      18:34  Cat -> Bob  report 1   no answer
      18:52  Ann         no report  takes back Cat, Dev, Eve from Bob
      19:07  Ann -> Bob  notice 1   no answer
      19:52  Ann -> Bob  notice 1   no answer

    Told of notice 1: 1 of 4
      Bob  confirmed to Ann at 18:00

    Ann must still reach: 3
      Cat  17:00-21:00  confirmed to Bob, but that never got back
      Dev  17:00-21:00  confirmed to Cat, but that never got back
      Eve  17:00-21:00  confirmed to Cat, but that never got back

    """

  expect_output("", input, stdout)
}

test "a direct report has three tries" with scenarios {
  input = """
    secretary Ann
    member Ann 17:00-21:00 limit 1 knows Bob
    member Bob 17:00-21:00 limit 3 knows Cat
    member Cat 17:00-21:00 limit 9 knows Dev
    member Dev 17:00-21:00 limit 0
    notice 18:00 The picnic has moved.
    away Bob 18:06-24:00
    away Ann 18:03-20:00
    """

  stdout = """
    Notices
      1  18:00  The picnic has moved.

    Call schedule
      18:00  Ann -> Bob  notice 1   confirmed, to report by 18:49 on Cat, Dev
      18:03  Bob -> Cat  notice 1   confirmed, to report by 18:39 on Dev
      18:06  Cat -> Dev  notice 1   confirmed
      18:09  Cat -> Bob  report 1   no answer
      18:10  Cat -> Ann  direct 1   no answer
      18:25  Cat -> Ann  direct 1   no answer
      19:10  Cat -> Ann  direct 1   no answer
      20:00  Ann         no report  takes back Cat, Dev from Bob

    Told of notice 1: 1 of 3
      Bob  confirmed to Ann at 18:00

    Ann must still reach: 2
      Cat  17:00-21:00  confirmed to Bob, but that never got back
      Dev  17:00-21:00  confirmed to Cat, but that never got back

    """

  expect_output("--follow-up", input, stdout)
}

test "someone who comes back too late to report rings the secretary" with scenarios {
  input = """
    secretary Ann
    member Ann 17:00-21:00 limit 1 knows Bob
    member Bob 17:00-21:00 limit 2 knows Cat
    member Cat 17:00-21:00 limit 3 knows Dev
    member Dev 17:00-21:00 limit 0
    notice 18:00 The picnic has moved.
    away Cat 18:08-19:30
    """

  stdout = """
    Notices
      1  18:00  The picnic has moved.

    Call schedule
      18:00  Ann -> Bob  notice 1   confirmed, to report by 18:49 on Cat, Dev
      18:03  Bob -> Cat  notice 1   confirmed, to report by 18:39 on Dev
      18:06  Cat -> Dev  notice 1   confirmed
      18:39  Bob         no report  takes back Dev from Cat
      18:39  Bob -> Ann  report 1   delivered
      19:30  Cat -> Ann  direct 1   delivered

    Told of notice 1: 3 of 3
      Bob  confirmed to Ann at 18:00
      Cat  confirmed to Bob at 18:03
      Dev  confirmed to Cat at 18:06

    Ann must still reach: 0
      (none)

    """

  expect_output("--follow-up", input, stdout)
}

test "a direct report waits for the secretary's own calls, and learns of a newer notice"
    with scenarios {
  input = """
    secretary Ann
    member Ann 17:00-21:00 limit 4 knows Bob Dev
    member Bob 17:00-21:00 limit 3 knows Cat
    member Cat 17:00-21:00 limit 5 knows Eve
    member Dev 17:00-21:00 limit 0
    member Eve 17:00-21:00 limit 0
    notice 18:00 The picnic has moved.
    notice 18:10 The picnic is off.
    away Bob 18:06-24:00
    """

  stdout = """
    Notices
      1  18:00  The picnic has moved.
      2  18:10  The picnic is off.

    Call schedule
      18:00  Ann -> Bob  notice 1  confirmed, to report by 18:49 on Cat, Eve
      18:03  Ann -> Dev  notice 1  confirmed
      18:03  Bob -> Cat  notice 1  confirmed, to report by 18:39 on Eve
      18:06  Cat -> Eve  notice 1  confirmed
      18:09  Cat -> Bob  report 1  no answer
      18:10  Ann -> Bob  notice 2  no answer
      18:11  Ann -> Dev  notice 2  confirmed
      18:14  Cat -> Ann  direct 1  is told that there's a newer notice

    Told of notice 2: 1 of 4
      Dev  confirmed to Ann at 18:11

    Ann must still reach: 3
      Bob  17:00-21:00  no confirmation in 1 call, and last confirmed notice 1
      Cat  17:00-21:00  wasn't called with notice 2, and last confirmed notice 1
      Eve  17:00-21:00  wasn't called with notice 2, and last confirmed notice 1

    """

  expect_output("--follow-up", input, stdout)
}

test "whoever holds the most confirmations rings the secretary first" with scenarios {
  input = """
    secretary Ann
    member Ann 17:00-21:00 limit 1 knows Bob
    member Bob 17:00-21:00 limit 3 knows Cat Dev
    member Cat 17:00-21:00 limit 4 knows Eve
    member Dev 17:00-21:00 limit 5 knows Fay Gus
    member Eve 17:00-21:00 limit 0
    member Fay 17:00-21:00 limit 0
    member Gus 17:00-21:00 limit 0
    notice 18:00 The picnic has moved.
    away Bob 18:09-24:00
    away Cat 18:12-19:30
    away Dev 18:12-19:30
    """

  stdout = """
    Notices
      1  18:00  The picnic has moved.

    Call schedule
      18:00  Ann -> Bob  notice 1   confirmed, to report by 18:52 on Cat, Dev, Eve, Fay, Gus
      18:03  Bob -> Dev  notice 1   confirmed, to report by 18:42 on Fay, Gus
      18:06  Bob -> Cat  notice 1   confirmed, to report by 18:42 on Eve
      18:06  Dev -> Fay  notice 1   confirmed
      18:09  Cat -> Eve  notice 1   confirmed
      18:09  Dev -> Gus  notice 1   confirmed
      18:52  Ann         no report  takes back Cat, Dev, Eve, Fay, Gus from Bob
      19:30  Dev -> Ann  direct 1   delivered
      19:33  Cat -> Ann  direct 1   delivered

    Told of notice 1: 6 of 6
      Bob  confirmed to Ann at 18:00
      Cat  confirmed to Bob at 18:06
      Dev  confirmed to Bob at 18:03
      Eve  confirmed to Cat at 18:09
      Fay  confirmed to Dev at 18:06
      Gus  confirmed to Dev at 18:09

    Ann must still reach: 0
      (none)

    """

  expect_output("--follow-up", input, stdout)
}

test "a chase collects the report of someone who has run out of calls" with scenarios {
  input = """
    secretary Ann
    member Ann 17:00-21:00 limit 2 knows Bob
    member Bob 17:00-21:00 limit 2 knows Cat
    member Cat 17:00-21:00 limit 0
    notice 18:00 The picnic has moved.
    away Ann 18:05-18:10
    """

  stdout = """
    Notices
      1  18:00  The picnic has moved.

    Call schedule
      18:00  Ann -> Bob  notice 1   confirmed, to report by 18:36 on Cat
      18:03  Bob -> Cat  notice 1   confirmed
      18:06  Bob -> Ann  report 1   no answer
      18:36  Ann         no report  takes back Cat from Bob
      18:36  Ann -> Bob  chase 1    collected

    Told of notice 1: 2 of 2
      Bob  confirmed to Ann at 18:00
      Cat  confirmed to Bob at 18:03

    Ann must still reach: 0
      (none)

    """

  expect_output("--follow-up", input, stdout)
}

test "a chase that rings out isn't repeated, and is neither a miss nor a call in a reason"
    with scenarios {
  input = """
    secretary Ann
    member Ann 17:00-21:00 limit 5 knows Bob
    member Bob 17:00-21:00 limit 3 knows Cat
    member Cat 17:00-21:00 limit 0
    notice 18:00 The picnic has moved.
    away Bob 18:02-24:00
    """

  stdout = """
    Notices
      1  18:00  The picnic has moved.

    Call schedule
      18:00  Ann -> Bob  notice 1   confirmed, to report by 18:36 on Cat
      18:36  Ann         no report  takes back Cat from Bob
      18:36  Ann -> Bob  chase 1    no answer
      18:51  Ann -> Bob  notice 1   no answer
      19:36  Ann -> Bob  notice 1   no answer

    Told of notice 1: 1 of 2
      Bob  confirmed to Ann at 18:00

    Ann must still reach: 1
      Cat  17:00-21:00  wasn't called

    """

  expect_output("--follow-up", input, stdout)
}
