// Days that show the order of a caller's calls, and how they fit people's hours.
import server/scenarios
import ../hours { end_of_day }
import ../network { play }
import ../samples { club_of, scenario_of }
import ./helpers { expect_output, log_of, told_on }

test "branches are called at the same time, and a report gets in between a caller's calls" {
  day = play(scenario_of(club_of([[1, 2, 3, 4], [5], [], [], [], []])))
  expect log_of(day) == [
    "10:00 0>1 took_list",
    "10:03 0>2 confirmed",
    "10:03 1>5 confirmed",
    "10:06 0>3 confirmed",
    "10:09 1>0 reported",
    "10:12 0>4 confirmed",
  ]
  expect told_on(day) == [1, 2, 3, 4, 5] and day.reclaims.is_empty()
}

test "someone whose hours are ending is called ahead of someone who can wait" {
  var club = club_of([[1, 2], [], []])
  club.members[2].hours.to = 604
  expect log_of(play(scenario_of(club))) == ["10:00 0>2 confirmed", "10:03 0>1 confirmed"]
}

test "a longer branch goes ahead of one whose head's hours end sooner" {
  var club = club_of([[2, 1], [3], [], []])
  club.members[2].hours.to = 660
  expect log_of(play(scenario_of(club)))
    == ["10:00 0>1 took_list", "10:03 0>2 confirmed", "10:03 1>3 confirmed", "10:06 1>0 reported"]
}

test "a notice after the secretary's hours leaves nobody told" {
  expect told_on(play(scenario_of(club_of([[1], []]), [600, 1198]))).is_empty()
}

test "the last call of the day may end at midnight" {
  var club = club_of([[1], []])
  for edit member in club.members { member.hours.to = end_of_day }
  expect log_of(play(scenario_of(club, [1437]))) == ["23:57 0>1 confirmed"]
}

test "calls go on until midnight, and whoever is left isn't called" with scenarios {
  input = """
    secretary Ann
    member Ann 17:00-24:00 limit 9 knows Bob Cat Dev
    member Bob 17:00-24:00 limit 0
    member Cat 17:00-24:00 limit 0
    member Dev 17:00-24:00 limit 0
    notice 23:54 The picnic has moved.
    """

  stdout = """
    Notices
      1  23:54  The picnic has moved.

    Call schedule
      23:54  Ann -> Bob  notice 1  confirmed
      23:57  Ann -> Cat  notice 1  confirmed

    Told of notice 1: 2 of 3
      Bob  confirmed to Ann at 23:54
      Cat  confirmed to Ann at 23:57

    Ann must still reach: 1
      Dev  17:00-24:00  wasn't called

    """

  expect_output("", input, stdout)
}
