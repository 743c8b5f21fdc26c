// Days on which the secretary tells people in person.
import server/scenarios
import ../network { play }
import ../samples { club_of, scenario_of, with_absence, with_limits, with_meeting }
import ./helpers { expect_output, log_of, told_on }

// Her one call is kept for 2 and 3 at 10:30, when 1's hours are over.
test "telling someone in person frees the call that was kept for them, at once" {
  var club = with_limits(club_of([[1, 2], [], [3], []]), [1, 5, 2, 0])
  club.members[1].hours.to = 620
  club.members[2].hours.from = 630
  day = play(with_meeting(with_meeting(scenario_of(club), 2, 610), 3, 610))
  expect log_of(day) == ["10:10 0>1 confirmed"] and told_on(day) == [1, 2, 3]
}

// Member 2 confirms to 1 at 10:03, and 1's report starts at 10:06.
test "the secretary keeps the confirmation that she had first" {
  at = each(605, 606, 607)
  scenario = scenario_of(club_of([[1], [2], []]))
  day = play(with_meeting(scenario, 2, at))
  mark = day.exchange.phones[0].notes.confirmations[2]
  expect (mark.is_in_person, mark.at) == if at <= 606 { (true, at) } else { (false, 603) }
  expect log_of(day) == log_of(play(scenario))
}

test "meeting the head of a list doesn't stand for their report" {
  day = play(with_meeting(with_absence(scenario_of(club_of([[1], [2], []])), 1, 606, 1440), 1, 610))
  expect told_on(day) == [1] and day.reclaims.map(reclaim => reclaim.at) == [636]
}

test "someone who is told in person isn't rung, which leaves the call for another" with scenarios {
  input = """
    secretary Ann
    member Ann 17:00-21:00 limit 1 knows Bob Cat
    member Bob 17:00-21:00 limit 0
    member Cat 17:00-21:00 limit 0
    notice 18:00 The picnic has moved.
    told Bob 18:00  # at the door
    """

  stdout = """
    Notices
      1  18:00  The picnic has moved.

    Call schedule
      18:00  Ann -> Cat  notice 1  confirmed

    Told of notice 1: 2 of 2
      Bob  confirmed to Ann in person at 18:00
      Cat  confirmed to Ann at 18:00

    Ann must still reach: 0
      (none)

    """

  expect_output("", input, stdout)
}

test "hours, absences and numbers make no difference to a meeting, and the first of two counts"
    with scenarios {
  input = """
    secretary Ann
    told Lou 22:15
    member Ann 17:00-21:00 limit 4 knows Bob
    member Bob 17:00-21:00 limit 0
    member Kim 17:00-21:00 limit 0
    member Lou 17:00-21:00 limit 0
    notice 18:00 The picnic has moved.
    away Bob 17:00-24:00
    told Bob 19:30
    told Bob 18:15
    """

  stdout = """
    Notices
      1  18:00  The picnic has moved.

    Call schedule
      18:00  Ann -> Bob  notice 1  no answer

    Told of notice 1: 2 of 3
      Bob  confirmed to Ann in person at 18:15
      Lou  confirmed to Ann in person at 22:15

    Ann must still reach: 1
      Kim  17:00-21:00  nobody has their number

    """

  expect_output("", input, stdout)
}

test "the secretary may ring someone whom she told in person, to hand them a list" with scenarios {
  input = """
    secretary Ann
    member Ann 17:00-21:00 limit 4 knows Bob
    member Bob 17:00-21:00 limit 3 knows Dev
    member Dev 17:00-21:00 limit 0
    notice 18:00 The picnic has moved.
    told Bob 18:00
    """

  stdout = """
    Notices
      1  18:00  The picnic has moved.

    Call schedule
      18:00  Ann -> Bob  notice 1  confirmed, to report by 18:36 on Dev
      18:03  Bob -> Dev  notice 1  confirmed
      18:06  Bob -> Ann  report 1  delivered

    Told of notice 1: 2 of 2
      Bob  confirmed to Ann in person at 18:00
      Dev  confirmed to Bob at 18:03

    Ann must still reach: 0
      (none)

    """

  expect_output("", input, stdout)
}

test "a head still rings someone told in person, and the account shows the first confirmation back"
    with scenarios {
  input = """
    secretary Ann
    member Ann 17:00-21:00 limit 4 knows Bob
    member Bob 17:00-21:00 limit 3 knows Dev
    member Dev 17:00-21:00 limit 0
    notice 18:00 The picnic has moved.
    told Dev 18:01
    told Bob 18:30
    """

  stdout = """
    Notices
      1  18:00  The picnic has moved.

    Call schedule
      18:00  Ann -> Bob  notice 1  confirmed, to report by 18:36 on Dev
      18:03  Bob -> Dev  notice 1  confirmed
      18:06  Bob -> Ann  report 1  delivered

    Told of notice 1: 2 of 2
      Bob  confirmed to Ann at 18:00
      Dev  confirmed to Ann in person at 18:01

    Ann must still reach: 0
      (none)

    """

  expect_output("", input, stdout)
}

test "a list isn't chased if the rest of its confirmations were given in person" with scenarios {
  input = """
    secretary Ann
    member Ann 17:00-21:00 limit 4 knows Bob
    member Bob 17:00-21:00 limit 3 knows Dev
    member Dev 17:00-21:00 limit 0
    notice 18:00 The picnic has moved.
    away Bob 18:02-24:00
    told Dev 18:20
    """

  stdout = """
    Notices
      1  18:00  The picnic has moved.

    Call schedule
      18:00  Ann -> Bob  notice 1   confirmed, to report by 18:36 on Dev
      18:36  Ann         no report  takes back Dev from Bob

    Told of notice 1: 2 of 2
      Bob  confirmed to Ann at 18:00
      Dev  confirmed to Ann in person at 18:20

    Ann must still reach: 0
      (none)

    """

  expect_output("--follow-up", input, stdout)
}
