// Days on which a later notice replaces the first.
import server/scenarios
import ../hours { end_of_day }
import ../network { play }
import ../samples { club_of, scenario_of, with_limits, with_meeting }
import ./helpers { expect_output, log_of, told_on }

test "a correction is spread afresh, with the calls that are left" {
  club = club_of([[1], [2], []], limit: each(3, 4))
  day = play(scenario_of(club, [600, 700]))
  expect told_on(day) == if club.members[1].limit == 4 { [1, 2] } else { [1] }
  expect day.exchange.phones[0].notes.notice == 2
}

test "what's confirmed in person is the notice of that minute, and a correction voids it" {
  at = each(600, 699, 700, end_of_day)
  day = play(with_meeting(scenario_of(club_of([[], []]), [600, 700]), 1, at))
  expect told_on(day).has(1) == (at >= 700)
}

// The secretary has no call left for the correction at 10:02.
test "someone who is told of a correction in person stops spreading the old notice" {
  club = with_limits(club_of([[1], [2, 3], [], []]), [1])
  day = play(with_meeting(scenario_of(club, [600, 602]), 1, 606), follows_up: each(false, true))
  expect log_of(day) == ["10:00 0>1 took_list", "10:03 1>2 confirmed"] and told_on(day) == [1]
}

// The secretary has no call left for the correction at 10:02.
test "someone who is told of a correction in person doesn't confirm the old notice afterward" {
  club = with_limits(club_of([[1], [2, 3], [], []]), [1])
  day = play(with_meeting(scenario_of(club, [600, 602]), 2, 603))
  expect log_of(day) == ["10:00 0>1 took_list", "10:03 1>2 outdated"] and told_on(day) == [2]
}

test "a member who spent their calls on the old notice can't take the new list" with scenarios {
  input = """
    secretary Ann
    member Ann 17:00-21:00 limit 9 knows Bob
    member Bob 17:00-21:00 limit 2 knows Cat
    member Cat 17:00-21:00 limit 0
    notice 18:00 The picnic has moved.
    notice 18:05 The picnic is off.
    """

  stdout = """
    Notices
      1  18:00  The picnic has moved.
      2  18:05  The picnic is off.

    Call schedule
      18:00  Ann -> Bob  notice 1  confirmed, to report by 18:36 on Cat
      18:03  Bob -> Cat  notice 1  confirmed
      18:06  Ann -> Bob  notice 2  confirmed, but can't take a list

    Told of notice 2: 1 of 2
      Bob  confirmed to Ann at 18:06

    Ann must still reach: 1
      Cat  17:00-21:00  wasn't called with notice 2, and last confirmed notice 1

    """

  expect_output("", input, stdout)
}

test "a correction voids a told line from the minute before it" with scenarios {
  input = """
    secretary Ann
    member Ann 17:00-21:00 limit 4
    member Kim 17:00-21:00 limit 0
    member Lou 17:00-21:00 limit 0
    notice 18:00 The picnic has moved.
    notice 19:00 The picnic is off.
    told Kim 18:59
    told Lou 19:00
    """

  stdout = """
    Notices
      1  18:00  The picnic has moved.
      2  19:00  The picnic is off.

    Call schedule
      (none)

    Told of notice 2: 1 of 2
      Lou  confirmed to Ann in person at 19:00

    Ann must still reach: 1
      Kim  17:00-21:00  nobody has their number, and last confirmed notice 1

    """

  expect_output("", input, stdout)
}

test "a head who is told of a correction in person drops their list and its report" with scenarios {
  input = """
    secretary Ann
    member Ann 17:00-21:00 limit 1 knows Bob
    member Bob 17:00-21:00 limit 5 knows Cat Dev
    member Cat 17:00-21:00 limit 0
    member Dev 17:00-21:00 limit 0
    notice 18:00 The picnic has moved.
    notice 18:04 The picnic is off.
    told Bob 18:06
    """

  stdout = """
    Notices
      1  18:00  The picnic has moved.
      2  18:04  The picnic is off.

    Call schedule
      18:00  Ann -> Bob  notice 1  confirmed, to report by 18:39 on Cat, Dev
      18:03  Bob -> Cat  notice 1  confirmed

    Told of notice 2: 1 of 3
      Bob  confirmed to Ann in person at 18:06

    Ann must still reach: 2
      Cat  17:00-21:00  wasn't called with notice 2, and last confirmed notice 1
      Dev  17:00-21:00  wasn't called

    """

  expect_output("--follow-up", input, stdout)
}
