// Days on which calls are scarce, so that a call that tells one may be traded for one that tells
// two. No report goes astray on the days that are printed, so
// `--follow-up` makes no difference to them.
import server/scenarios
import ../calling_list { Branch }
import ../hours { Hours }
import ../network { play }
import ../samples { club_of, scenario_of, with_limits, with_meeting }
import ./helpers { expect_output, log_of, told_on }

test "a last call goes to someone who can pass the news on" {
  day = play(scenario_of(with_limits(club_of([[1, 2], [], [3, 4], [], []]), [1, 5, 4, 0, 0])))
  expect log_of(day)
    == ["10:00 0>2 took_list", "10:03 2>3 confirmed", "10:06 2>4 confirmed", "10:09 2>0 reported"]
  expect told_on(day) == [2, 3, 4]
}

test "the last call of someone further down goes to someone who can pass the news on" {
  day = play(scenario_of(with_limits(club_of([[1], [2, 3], [], [4], []]), [1, 2, 9, 2, 0])))
  expect day.exchange.calls[0].purpose
    == :list(Branch { head: 1, names: Set.of([1, 3, 4]), due: 649, is_from_trade: true })
  expect told_on(day) == [1, 3, 4]
}

test "a last call waits for someone who can pass the news on" {
  var club = with_limits(club_of([[1, 2], [], [3], []]), [1, 5, 2, 0])
  club.members[2].hours.from = 630
  expect log_of(play(scenario_of(club)))
    == ["10:30 0>2 took_list", "10:33 2>3 confirmed", "10:36 2>0 reported"]
}

test "nobody is passed over for someone who lacks the calls to pass the news on" {
  club = with_limits(club_of([[1, 2], [], [3, 4], [], []]), [1, 5, 1, 0, 0])
  expect log_of(play(scenario_of(club))) == ["10:00 0>1 confirmed"]
}

test "nobody is passed over for someone who only knows people whose hours are over" {
  var club = with_limits(club_of([[1, 2], [], [3], []]), [1, 5, 4, 0])
  club.members[3].hours = Hours { from: 60, to: 240 }
  expect log_of(play(scenario_of(club))) == ["10:00 0>1 confirmed"]
}

// Member 1 is handed 3 and 4 in place of 2. They know both, and 4 has the more calls.
test "whoever takes a list doesn't undo the trade that it was made for" {
  club = with_limits(club_of([[1], [2, 3, 4], [], [4], []]), [1, 2, 9, 2, 5])
  expect told_on(play(scenario_of(club))) == [1, 3, 4]
}

// Member 1 is handed 3, 4 and 5 in place of 2. They know 4 too, whose hours may be ending.
test "whoever takes a list doesn't undo a trade for someone who's already told" {
  var club = with_limits(club_of([[1], [2, 3, 4], [], [5, 4], [], []]), [1, 2, 9, 3, 0, 0])
  club.members[4].hours.to = each(609, 1200)
  expect told_on(play(with_meeting(scenario_of(club), 3, 600))) == [1, 3, 4, 5]
}

test "a last call goes to someone who's already told, if they could tell two" with scenarios {
  input = """
    secretary Ann
    member Ann 17:00-21:00 limit 1 knows Bob Cat
    member Bob 17:00-21:00 limit 0
    member Cat 17:00-21:00 limit 4 knows Dev Eve Fay
    member Dev 17:00-21:00 limit 0
    member Eve 17:00-21:00 limit 0
    member Fay 17:00-21:00 limit 0
    notice 18:00 The picnic has moved.
    told Cat 18:00
    """

  stdout = """
    Notices
      1  18:00  The picnic has moved.

    Call schedule
      18:00  Ann -> Cat  notice 1  confirmed, to report by 18:42 on Dev, Eve, Fay
      18:03  Cat -> Dev  notice 1  confirmed
      18:06  Cat -> Eve  notice 1  confirmed
      18:09  Cat -> Fay  notice 1  confirmed
      18:12  Cat -> Ann  report 1  delivered

    Told of notice 1: 4 of 5
      Cat  confirmed to Ann in person at 18:00
      Dev  confirmed to Cat at 18:03
      Eve  confirmed to Cat at 18:06
      Fay  confirmed to Cat at 18:09

    Ann must still reach: 1
      Bob  17:00-21:00  wasn't called

    """

  expect_output(each("", "--follow-up"), input, stdout)
}

test "a last call goes to a told member who could tell one who then tells another" with scenarios {
  input = """
    secretary Ann
    member Ann 17:00-21:00 limit 1 knows Bob Cat
    member Bob 17:00-21:00 limit 0
    member Cat 17:00-21:00 limit 2 knows Dev
    member Dev 17:00-21:00 limit 2 knows Eve
    member Eve 17:00-21:00 limit 0
    notice 18:00 The picnic has moved.
    told Cat 18:00
    """

  stdout = """
    Notices
      1  18:00  The picnic has moved.

    Call schedule
      18:00  Ann -> Cat  notice 1  confirmed, to report by 18:49 on Dev, Eve
      18:03  Cat -> Dev  notice 1  confirmed, to report by 18:39 on Eve
      18:06  Dev -> Eve  notice 1  confirmed
      18:09  Dev -> Cat  report 1  delivered
      18:12  Cat -> Ann  report 1  delivered

    Told of notice 1: 3 of 4
      Cat  confirmed to Ann in person at 18:00
      Dev  confirmed to Cat at 18:03
      Eve  confirmed to Dev at 18:06

    Ann must still reach: 1
      Bob  17:00-21:00  wasn't called

    """

  expect_output(each("", "--follow-up"), input, stdout)
}

test "the last call of someone further down goes to a told member who could tell two"
    with scenarios {
  input = """
    secretary Ann
    member Ann 17:00-21:00 limit 1 knows Bob
    member Bob 17:00-21:00 limit 2 knows Lou Cat
    member Cat 17:00-21:00 limit 4 knows Dev Eve
    member Dev 17:00-21:00 limit 0
    member Eve 17:00-21:00 limit 0
    member Lou 17:00-21:00 limit 0
    notice 18:00 The picnic has moved.
    told Cat 18:00
    """

  stdout = """
    Notices
      1  18:00  The picnic has moved.

    Call schedule
      18:00  Ann -> Bob  notice 1  confirmed, to report by 18:52 on Cat, Dev, Eve
      18:03  Bob -> Cat  notice 1  confirmed, to report by 18:42 on Dev, Eve
      18:06  Cat -> Dev  notice 1  confirmed
      18:09  Cat -> Eve  notice 1  confirmed
      18:12  Cat -> Bob  report 1  delivered
      18:15  Bob -> Ann  report 1  delivered

    Told of notice 1: 4 of 5
      Bob  confirmed to Ann at 18:00
      Cat  confirmed to Ann in person at 18:00
      Dev  confirmed to Cat at 18:06
      Eve  confirmed to Cat at 18:09

    Ann must still reach: 1
      Lou  17:00-21:00  wasn't called

    """

  expect_output(each("", "--follow-up"), input, stdout)
}

test "nobody is passed over for someone who's already told, and could only tell one"
    with scenarios {
  input = """
    secretary Ann
    member Ann 17:00-21:00 limit 1 knows Bob Cat
    member Bob 17:00-21:00 limit 0
    member Cat 17:00-21:00 limit 2 knows Dev Eve
    member Dev 17:00-21:00 limit 0
    member Eve 17:00-21:00 limit 0
    notice 18:00 The picnic has moved.
    told Cat 18:00
    """

  stdout = """
    Notices
      1  18:00  The picnic has moved.

    Call schedule
      18:00  Ann -> Bob  notice 1  confirmed

    Told of notice 1: 2 of 4
      Bob  confirmed to Ann at 18:00
      Cat  confirmed to Ann in person at 18:00

    Ann must still reach: 2
      Dev  17:00-21:00  wasn't called
      Eve  17:00-21:00  wasn't called

    """

  expect_output(each("", "--follow-up"), input, stdout)
}
