import ./club { Club }
import ./hours { format_time }
import ./samples { club_of }
import ./scenario { Notice }

fn scenario_of(club: Club, notice_times: [Minute] = [600]) -> Scenario {
  Scenario { club, notices: notice_times.map(issued_at => Notice { issued_at, text: "Moved." }) }
}

fn Day.log(self) -> List<Text> {
  @exchange.calls.map(
    call => "{format_time(call.start)} {call.caller}>{call.callee} {call.outcome.name}"
  )
}

fn Day.told(self) -> List<Id> { @exchange.phones[0].notes.confirmations.keys().sorted() }

test "branches are called at the same time, and a report gets in between a caller's calls" {
  day = play(scenario_of(club_of([[1, 2, 3, 4], [5], [], [], [], []])))
  expect day.log() == [
    "10:00 0>1 took_list",
    "10:03 0>2 confirmed",
    "10:03 1>5 confirmed",
    "10:06 0>3 confirmed",
    "10:09 1>0 reported",
    "10:12 0>4 confirmed",
  ]
  expect day.told() == [1, 2, 3, 4, 5] and day.reclaims.is_empty()
}

test "a correction is spread afresh, with the calls that are left" {
  club = club_of([[1], [2], []], limit: each(3, 4))
  day = play(scenario_of(club, [600, 700]))
  expect day.told() == if club.members[1].limit == 4 { [1, 2] } else { [1] }
  expect day.exchange.phones[0].notes.notice == 2
}

test "a notice after the secretary's hours leaves nobody told" {
  expect play(scenario_of(club_of([[1], []]), [600, 1198])).told().is_empty()
}

test "the last call of the day may end at midnight" {
  var club = club_of([[1], []])
  for edit member in club.members { member.hours.to = end_of_day }
  expect play(scenario_of(club, [1437])).log() == ["23:57 0>1 confirmed"]
}
