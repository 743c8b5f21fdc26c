// Days on which a dead end or a late starter would leave someone uncalled, but for the calls that a
// plan has left over. No report goes astray on the days that are printed, so
// `--follow-up` makes no difference to them.
import server/scenarios
import ../hours { Hours }
import ../network { play }
import ../samples { club_of, scenario_of, with_absence }
import ./helpers { expect_output, log_of, told_on }

// Member 1 looks like a way to 3, whose hours are over. Calling 1 again would be no use.
test "a helper who leads to nobody doesn't use up the call for a retry" {
  var club = club_of([[1, 2], [3], [], []], limit: 3)
  club.members[3].hours = Hours { from: 0, to: 60 }
  expect log_of(play(with_absence(scenario_of(club), 2, 600, 610)))
    == ["10:00 0>1 confirmed", "10:03 0>2 no_answer", "10:18 0>2 confirmed"]
}

test "waiting for someone whose hours start late doesn't use up the time for a retry" {
  var club = club_of([[1, 2], [], []])
  club.members[1].hours.to = 700
  club.members[2].hours.from = 900
  expect log_of(play(with_absence(scenario_of(club), 1, 600, 610)))
    == ["10:00 0>1 no_answer", "10:15 0>1 confirmed", "15:00 0>2 confirmed"]
}

// Member 1 goes out with 4's name. 2 looks like a way to 5, whose hours are over, and 3 knows 4.
test "a helper who leads to nobody doesn't stop a reclaimed name from going another way" {
  var club = club_of([[1, 2, 3], [4], [5], [4], [], []], limit: 4)
  club.members[5].hours = Hours { from: 0, to: 60 }
  expect told_on(play(with_absence(scenario_of(club), 1, 602, 1440))) == [1, 2, 3, 4]
}

// Both 1 and 2 know 3, but 1's hours are over before 3 could call 4.
test "a helper whose hours end too soon doesn't hide one who has the time" {
  var club = club_of([[1, 2], [3], [3], [4], []])
  club.members[1].limit = 20
  club.members[1].hours.to = 645
  club.members[4].hours.from = 660
  expect told_on(play(scenario_of(club))) == [1, 2, 3, 4]
}

test "a head who missed a call gets the whole branch, ahead of a late starter" with scenarios {
  input = """
    secretary Ann
    member Ann 17:00-21:00 limit 10 knows Bob Cat
    member Bob 20:50-21:00 limit 0
    member Cat 17:00-21:00 limit 4 knows Dev Eve Fay
    member Dev 17:00-21:00 limit 0
    member Eve 17:00-21:00 limit 0
    member Fay 17:00-21:00 limit 0
    notice 18:00 The picnic has moved.
    away Cat 18:00-18:01
    """

  stdout = """
    Notices
      1  18:00  The picnic has moved.

    Call schedule
      18:00  Ann -> Cat  notice 1  no answer
      18:15  Ann -> Cat  notice 1  confirmed, to report by 18:57 on Dev, Eve, Fay
      18:18  Cat -> Dev  notice 1  confirmed
      18:21  Cat -> Eve  notice 1  confirmed
      18:24  Cat -> Fay  notice 1  confirmed
      18:27  Cat -> Ann  report 1  delivered
      20:50  Ann -> Bob  notice 1  confirmed

    Told of notice 1: 5 of 5
      Bob  confirmed to Ann at 20:50
      Cat  confirmed to Ann at 18:15
      Dev  confirmed to Cat at 18:18
      Eve  confirmed to Cat at 18:21
      Fay  confirmed to Cat at 18:24

    Ann must still reach: 0
      (none)

    """

  expect_output(each("", "--follow-up"), input, stdout)
}

test "a head who was told in person gets the whole branch, ahead of a late starter" with scenarios {
  input = """
    secretary Ann
    member Ann 17:00-21:00 limit 4 knows Bob Cat
    member Bob 20:50-21:00 limit 0
    member Cat 17:00-21:00 limit 4 knows Dev Eve Fay
    member Dev 17:00-21:00 limit 0
    member Eve 17:00-21:00 limit 0
    member Fay 17:00-21:00 limit 0
    notice 18:00 The picnic has moved.
    told Cat 18:00
    """

  stdout = """
    Notices
      1  18:00  The picnic has moved.

    Call schedule
      18:00  Ann -> Cat  notice 1  confirmed, to report by 18:42 on Dev, Eve, Fay
      18:03  Cat -> Dev  notice 1  confirmed
      18:06  Cat -> Eve  notice 1  confirmed
      18:09  Cat -> Fay  notice 1  confirmed
      18:12  Cat -> Ann  report 1  delivered
      20:50  Ann -> Bob  notice 1  confirmed

    Told of notice 1: 5 of 5
      Bob  confirmed to Ann at 20:50
      Cat  confirmed to Ann in person at 18:00
      Dev  confirmed to Cat at 18:03
      Eve  confirmed to Cat at 18:06
      Fay  confirmed to Cat at 18:09

    Ann must still reach: 0
      (none)

    """

  expect_output(each("", "--follow-up"), input, stdout)
}

test "a told head further down the tree gets the whole branch, ahead of a late starter"
    with scenarios {
  input = """
    secretary Ann
    member Ann 17:00-21:00 limit 10 knows Bob
    member Bob 17:00-21:00 limit 6 knows Cat Lou
    member Cat 17:00-21:00 limit 4 knows Dev Eve
    member Dev 17:00-21:00 limit 0
    member Eve 17:00-21:00 limit 0
    member Lou 20:50-21:00 limit 0
    notice 18:00 The picnic has moved.
    told Cat 18:00
    """

  stdout = """
    Notices
      1  18:00  The picnic has moved.

    Call schedule
      18:00  Ann -> Bob  notice 1  confirmed, to report by 21:00 on Cat, Dev, Eve, Lou
      18:03  Bob -> Cat  notice 1  confirmed, to report by 18:42 on Dev, Eve
      18:06  Cat -> Dev  notice 1  confirmed
      18:09  Cat -> Eve  notice 1  confirmed
      18:12  Cat -> Bob  report 1  delivered
      20:50  Bob -> Lou  notice 1  confirmed
      20:53  Bob -> Ann  report 1  delivered

    Told of notice 1: 5 of 5
      Bob  confirmed to Ann at 18:00
      Cat  confirmed to Ann in person at 18:00
      Dev  confirmed to Cat at 18:06
      Eve  confirmed to Cat at 18:09
      Lou  confirmed to Bob at 20:50

    Ann must still reach: 0
      (none)

    """

  expect_output(each("", "--follow-up"), input, stdout)
}
