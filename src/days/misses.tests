// Days on which calls fail or reports don't come, so that callers try again or take over.
import server/scenarios
import ../faults { Odds }
import ../hours { end_of_day }
import ../network { play }
import ../samples { club_of, scenario_of, with_absence }
import ./helpers { expect_output, log_of, told_on }

test "another member takes over for one who doesn't answer, who is tried again later" {
  day = play(with_absence(scenario_of(club_of([[1, 2], [3], [3], []])), 1, 600, 630))
  expect log_of(day) == [
    "10:00 0>1 no_answer",
    "10:01 0>2 took_list",
    "10:04 2>3 confirmed",
    "10:07 2>0 reported",
    "10:15 0>1 no_answer",
    "11:00 0>1 confirmed",
  ]
  expect told_on(day) == [1, 2, 3]
}

test "a silent member's list is reclaimed, and the confirmations below them are rescued" {
  day = play(with_absence(scenario_of(club_of([[1, 2], [3], [3], [4], []])), 1, 606, 1440))
  expect day.reclaims.map(reclaim => (reclaim.by, reclaim.branch.head)) == [(0, 1)]
  expect told_on(day) == [1, 2, 3, 4]
  expect day.exchange.phones[0].notes.confirmations[3].caller == 1
}

// Member 3 is out all day. 1 misses them and goes out without reporting, and then 2 misses them.
// When 1 is handed the name again, at 10:52, they know of both misses.
test "misses that different callers have noted add up" {
  var club = club_of([[1, 2], [3], [3], []])
  club.members[2].limit = 2
  club.members[2].hours.from = 645
  scenario = with_absence(with_absence(scenario_of(club), 3, 0, 1440), 1, 604, 650)
  expect log_of(play(scenario)).filter(line => line.contains(">3"))
    == ["10:03 1>3 no_answer", "10:48 2>3 no_answer", "11:33 1>3 no_answer"]
}

test "a lender who is out until midnight doesn't come back to reclaim a list" {
  var club = club_of([[1], [2], [3], []])
  for edit member in club.members { member.hours.to = end_of_day }
  var scenario = scenario_of(club, [1410])
  for member in [1, 2] { scenario = with_absence(scenario, member, 1416, end_of_day) }
  expect play(scenario).reclaims.map(reclaim => (reclaim.at, reclaim.by)) == [(end_of_day, 0)]
}

test "nobody is told if every call rings out or is cut off" {
  day = play(
    scenario_of(club_of([[1], [2], []])),
    each(Odds { no_answer: 100 }, Odds { cut_off: 100 }),
  )
  expect told_on(day).is_empty() and day.exchange.calls.size == 3
}

test "the secretary hears of nobody beyond a member who goes silent" {
  club = club_of([[1], [2], [3], [4], []])
  expect told_on(play(scenario_of(club), Odds { go_silent: 100, seed: each(0..20) })) == [1]
}

test "a call that's cut off confirms nothing, and is tried again after 15 and 45 minutes"
    with scenarios {
  input = """
    secretary Ann
    member Ann 17:00-21:00 limit 9 knows Bob
    member Bob 17:00-21:00 limit 3 knows Cat
    member Cat 17:00-21:00 limit 0
    notice 18:00 The picnic has moved.
    """

  stdout = """
    Notices
      1  18:00  The picnic has moved.

    Call schedule
      18:00  Ann -> Bob  notice 1  cut off
      18:15  Ann -> Bob  notice 1  cut off
      19:00  Ann -> Bob  notice 1  cut off

    Told of notice 1: 0 of 2
      (none)

    Ann must still reach: 2
      Bob  17:00-21:00  no confirmation in 3 calls
      Cat  17:00-21:00  wasn't called

    """

  expect_output("--cut-off 100", input, stdout)
}
