import ./hours { Hours, format_time }
import ./samples { club_of, scenario_of, with_absence, with_limits, with_meeting }

fn Day.log(self) -> List<Text> {
  @exchange.calls.map(
    call => "{format_time(call.start)} {call.caller}>{call.callee} {call.outcome.name}"
  )
}

fn Day.told(self) -> List<Id> { @exchange.phones[0].notes.confirmations.keys().sorted() }

test "branches are called at the same time, and a report gets in between a caller's calls" {
  day = play(scenario_of(club_of([[1, 2, 3, 4], [5], [], [], [], []])))
  expect day.log() == [
    "10:00 0>1 took_list",
    "10:03 0>2 confirmed",
    "10:03 1>5 confirmed",
    "10:06 0>3 confirmed",
    "10:09 1>0 reported",
    "10:12 0>4 confirmed",
  ]
  expect day.told() == [1, 2, 3, 4, 5] and day.reclaims.is_empty()
}

test "someone whose hours are ending is called ahead of someone who can wait" {
  var club = club_of([[1, 2], [], []])
  club.members[2].hours.to = 604
  expect play(scenario_of(club)).log() == ["10:00 0>2 confirmed", "10:03 0>1 confirmed"]
}

test "a longer branch goes ahead of one whose head's hours end sooner" {
  var club = club_of([[2, 1], [3], [], []])
  club.members[2].hours.to = 660
  expect play(scenario_of(club)).log()
    == ["10:00 0>1 took_list", "10:03 0>2 confirmed", "10:03 1>3 confirmed", "10:06 1>0 reported"]
}

test "a last call goes to someone who can pass the news on" {
  day = play(scenario_of(with_limits(club_of([[1, 2], [], [3, 4], [], []]), [1, 5, 4, 0, 0])))
  expect day.log()
    == ["10:00 0>2 took_list", "10:03 2>3 confirmed", "10:06 2>4 confirmed", "10:09 2>0 reported"]
  expect day.told() == [2, 3, 4]
}

test "the last call of someone further down goes to someone who can pass the news on" {
  day = play(scenario_of(with_limits(club_of([[1], [2, 3], [], [4], []]), [1, 2, 9, 2, 0])))
  expect day.exchange.calls[0].purpose
    == :list(Branch { head: 1, names: Set.of([1, 3, 4]), due: 649, is_from_trade: true })
  expect day.told() == [1, 3, 4]
}

// Member 1 is handed 3 and 4 in place of 2. They know both, and 4 has the more calls.
test "whoever takes a list doesn't undo the trade that it was made for" {
  club = with_limits(club_of([[1], [2, 3, 4], [], [4], []]), [1, 2, 9, 2, 5])
  expect play(scenario_of(club)).told() == [1, 3, 4]
}

test "a last call waits for someone who can pass the news on" {
  var club = with_limits(club_of([[1, 2], [], [3], []]), [1, 5, 2, 0])
  club.members[2].hours.from = 630
  expect play(scenario_of(club)).log()
    == ["10:30 0>2 took_list", "10:33 2>3 confirmed", "10:36 2>0 reported"]
}

test "nobody is passed over for someone who lacks the calls to pass the news on" {
  club = with_limits(club_of([[1, 2], [], [3, 4], [], []]), [1, 5, 1, 0, 0])
  expect play(scenario_of(club)).log() == ["10:00 0>1 confirmed"]
}

test "nobody is passed over for someone who only knows people whose hours are over" {
  var club = with_limits(club_of([[1, 2], [], [3], []]), [1, 5, 4, 0])
  club.members[3].hours = Hours { from: 60, to: 240 }
  expect play(scenario_of(club)).log() == ["10:00 0>1 confirmed"]
}

test "a correction is spread afresh, with the calls that are left" {
  club = club_of([[1], [2], []], limit: each(3, 4))
  day = play(scenario_of(club, [600, 700]))
  expect day.told() == if club.members[1].limit == 4 { [1, 2] } else { [1] }
  expect day.exchange.phones[0].notes.notice == 2
}

test "a notice after the secretary's hours leaves nobody told" {
  expect play(scenario_of(club_of([[1], []]), [600, 1198])).told().is_empty()
}

test "the last call of the day may end at midnight" {
  var club = club_of([[1], []])
  for edit member in club.members { member.hours.to = end_of_day }
  expect play(scenario_of(club, [1437])).log() == ["23:57 0>1 confirmed"]
}

test "another member takes over for one who doesn't answer, who is tried again later" {
  day = play(with_absence(scenario_of(club_of([[1, 2], [3], [3], []])), 1, 600, 630))
  expect day.log() == [
    "10:00 0>1 no_answer",
    "10:01 0>2 took_list",
    "10:04 2>3 confirmed",
    "10:07 2>0 reported",
    "10:15 0>1 no_answer",
    "11:00 0>1 confirmed",
  ]
  expect day.told() == [1, 2, 3]
}

// Member 1 looks like a way to 3, whose hours are over. Calling 1 again would be no use.
test "a helper who leads to nobody doesn't use up the call for a retry" {
  var club = club_of([[1, 2], [3], [], []], limit: 3)
  club.members[3].hours = Hours { from: 0, to: 60 }
  expect play(with_absence(scenario_of(club), 2, 600, 610)).log()
    == ["10:00 0>1 confirmed", "10:03 0>2 no_answer", "10:18 0>2 confirmed"]
}

test "waiting for someone whose hours start late doesn't use up the time for a retry" {
  var club = club_of([[1, 2], [], []])
  club.members[1].hours.to = 700
  club.members[2].hours.from = 900
  expect play(with_absence(scenario_of(club), 1, 600, 610)).log()
    == ["10:00 0>1 no_answer", "10:15 0>1 confirmed", "15:00 0>2 confirmed"]
}

// Member 1 goes out with 4's name. 2 looks like a way to 5, whose hours are over, and 3 knows 4.
test "a helper who leads to nobody doesn't stop a reclaimed name from going another way" {
  var club = club_of([[1, 2, 3], [4], [5], [4], [], []], limit: 4)
  club.members[5].hours = Hours { from: 0, to: 60 }
  expect play(with_absence(scenario_of(club), 1, 602, 1440)).told() == [1, 2, 3, 4]
}

// Both 1 and 2 know 3, but 1's hours are over before 3 could call 4.
test "a helper whose hours end too soon doesn't hide one who has the time" {
  var club = club_of([[1, 2], [3], [3], [4], []])
  club.members[1].limit = 20
  club.members[1].hours.to = 645
  club.members[4].hours.from = 660
  expect play(scenario_of(club)).told() == [1, 2, 3, 4]
}

test "a silent member's list is reclaimed, and the confirmations below them are rescued" {
  day = play(with_absence(scenario_of(club_of([[1, 2], [3], [3], [4], []])), 1, 606, 1440))
  expect day.reclaims.map(reclaim => (reclaim.by, reclaim.branch.head)) == [(0, 1)]
  expect day.told() == [1, 2, 3, 4]
  expect day.exchange.phones[0].notes.confirmations[3].caller == 1
}

// Member 3 is out all day. 1 misses them and goes out without reporting, and then 2 misses them.
// When 1 is handed the name again, at 10:52, they know of both misses.
test "misses that different callers have noted add up" {
  var club = club_of([[1, 2], [3], [3], []])
  club.members[2].limit = 2
  club.members[2].hours.from = 645
  scenario = with_absence(with_absence(scenario_of(club), 3, 0, 1440), 1, 604, 650)
  expect play(scenario).log().filter(line => line.contains(">3"))
    == ["10:03 1>3 no_answer", "10:48 2>3 no_answer", "11:33 1>3 no_answer"]
}

test "a lender who is out until midnight doesn't come back to reclaim a list" {
  var club = club_of([[1], [2], [3], []])
  for edit member in club.members { member.hours.to = end_of_day }
  var scenario = scenario_of(club, [1410])
  for member in [1, 2] { scenario = with_absence(scenario, member, 1416, end_of_day) }
  expect play(scenario).reclaims.map(reclaim => (reclaim.at, reclaim.by)) == [(end_of_day, 0)]
}

test "nobody is told if every call rings out or is cut off" {
  day = play(
    scenario_of(club_of([[1], [2], []])),
    each(Odds { no_answer: 100 }, Odds { cut_off: 100 }),
  )
  expect day.told().is_empty() and day.exchange.calls.size == 3
}

test "the secretary hears of nobody beyond a member who goes silent" {
  club = club_of([[1], [2], [3], [4], []])
  expect play(scenario_of(club), Odds { go_silent: 100, seed: each(0..20) }).told() == [1]
}

// The calls from this time on, on a day with follow-up.
fn followed_up(scenario: Scenario, from: Minute) -> List<Text> {
  play(scenario, follows_up: true).exchange.calls.filter(call => call.start >= from).map(call => {
    "{format_time(call.start)} {call.caller}>{call.callee} {call.purpose.name} {call.outcome.name}"
  })
}

// Member 1's report is due at 10:36, so the list is still out when the direct report comes.
test "a report to the secretary is retried until it's too late, and a direct one counts for it" {
  scenario = with_absence(scenario_of(club_of([[1], [2], []])), 0, 605, 633)
  expect followed_up(scenario, 606) == [
    "10:06 1>0 report no_answer",
    "10:21 1>0 report no_answer",
    "10:28 1>0 report no_answer",
    "10:32 1>0 report no_answer",
    "10:34 1>0 direct reported",
  ]
  expect play(scenario, follows_up: true).reclaims.is_empty()
}

test "a direct report has to fit both people's hours" {
  ends_at = each(702, 703)
  var scenario = with_absence(scenario_of(club_of([[1], [2], [3], []])), 2, 607, 700)
  scenario.club.members[each(0, 2)].hours.to = ends_at
  expect followed_up(scenario, 600).any(line => line.contains("direct")) == (ends_at == 703)
}

test "a direct report counts toward the caller's limit" {
  limit = each(2, 3)
  club = with_limits(club_of([[1], [2], [3], []]), [1, 9, limit, 0])
  expect followed_up(with_absence(scenario_of(club), 1, 606, 1440), 610)
    == if limit == 3 { ["10:10 2>0 direct reported"] } else { [] }
}

// Both heads spend their last call on a report that rings out.
test "chases go in the order that the lists were taken back, ahead of other calls" {
  var club = with_limits(club_of([[1, 2, 3], [4], [5], [], [], []]), [9, 2, 2, 0, 0, 0])
  club.members[3].hours.from = 650
  expect followed_up(with_absence(scenario_of(club), 0, 606, 650), 650)
    == ["10:50 0>1 chase collected", "10:53 0>2 chase collected", "10:56 0>3 news confirmed"]
}

// Member 2's report is due at 10:39, and 1's own at 10:49.
test "a chase spares the call and the last six minutes for the lender's own report" {
  (limit, back_at, is_chased) = each((3, 640, true), (3, 641, false), (2, 640, false))
  club = with_limits(club_of([[1], [2], [3], []]), [1, limit, 2, 0])
  expect followed_up(with_absence(scenario_of(club), 1, 606, back_at), back_at)
    == if is_chased {
      ["10:40 1>2 chase collected", "10:43 1>0 report reported"]
    } else {
      ["{format_time(back_at)} 1>0 report reported"]
    }
}

// Member 1's report is due at 10:36, when they'd ring the secretary if she hadn't rung first.
test "a head whose report is collected owes nothing more" {
  scenario = with_absence(scenario_of(club_of([[1], [2], []])), 1, 606, 636)
  expect followed_up(scenario, 606) == ["10:36 0>1 chase collected"]
}

// Member 1's report is due at 10:36. Waiting for that would count as a miss.
test "the secretary divides the names that a direct report brings back, at once" {
  scenario = with_absence(scenario_of(club_of([[1], [2], []])), 1, 603, 634)
  expect followed_up(scenario, 603) == [
    "10:34 1>0 direct reported",
    "10:37 0>1 list took_list",
    "10:40 1>2 news confirmed",
    "10:43 1>0 report reported",
  ]
}

// 1 and 2 both come back at 10:45, as 2's report to 3 falls due. 2 holds the more confirmations.
test "a member who is being chased doesn't keep the secretary's line from the next in turn" {
  var scenario = scenario_of(club_of([[3], [4], [5, 6], [1, 2], [], [], []]))
  for member in [1, 2] { scenario = with_absence(scenario, member, 612, 645) }
  expect followed_up(scenario, 645)[..2]
    == ["10:45 3>2 chase collected", "10:45 1>0 direct reported"]
}

// Member 1 is handed 3, 4 and 5 in place of 2. They know 4 too, whose hours may be ending.
test "whoever takes a list doesn't undo a trade for someone who's already told" {
  var club = with_limits(club_of([[1], [2, 3, 4], [], [5, 4], [], []]), [1, 2, 9, 3, 0, 0])
  club.members[4].hours.to = each(609, 1200)
  expect play(with_meeting(scenario_of(club), 3, 600)).told() == [1, 3, 4, 5]
}

// Her one call is kept for 2 and 3 at 10:30, when 1's hours are over.
test "telling someone in person frees the call that was kept for them, at once" {
  var club = with_limits(club_of([[1, 2], [], [3], []]), [1, 5, 2, 0])
  club.members[1].hours.to = 620
  club.members[2].hours.from = 630
  day = play(with_meeting(with_meeting(scenario_of(club), 2, 610), 3, 610))
  expect day.log() == ["10:10 0>1 confirmed"] and day.told() == [1, 2, 3]
}

test "what's confirmed in person is the notice of that minute, and a correction voids it" {
  at = each(600, 699, 700, end_of_day)
  day = play(with_meeting(scenario_of(club_of([[], []]), [600, 700]), 1, at))
  expect day.told().has(1) == (at >= 700)
}

// The secretary has no call left for the correction at 10:02.
test "someone who is told of a correction in person stops spreading the old notice" {
  club = with_limits(club_of([[1], [2, 3], [], []]), [1])
  day = play(with_meeting(scenario_of(club, [600, 602]), 1, 606), follows_up: each(false, true))
  expect day.log() == ["10:00 0>1 took_list", "10:03 1>2 confirmed"] and day.told() == [1]
}

// The secretary has no call left for the correction at 10:02.
test "someone who is told of a correction in person doesn't confirm the old notice afterward" {
  club = with_limits(club_of([[1], [2, 3], [], []]), [1])
  day = play(with_meeting(scenario_of(club, [600, 602]), 2, 603))
  expect day.log() == ["10:00 0>1 took_list", "10:03 1>2 outdated"] and day.told() == [2]
}

// Member 2 confirms to 1 at 10:03, and 1's report starts at 10:06.
test "the secretary keeps the confirmation that she had first" {
  at = each(605, 606, 607)
  scenario = scenario_of(club_of([[1], [2], []]))
  day = play(with_meeting(scenario, 2, at))
  mark = day.exchange.phones[0].notes.confirmations[2]
  expect (mark.is_in_person, mark.at) == if at <= 606 { (true, at) } else { (false, 603) }
  expect day.log() == play(scenario).log()
}

test "meeting the head of a list doesn't stand for their report" {
  day = play(with_meeting(with_absence(scenario_of(club_of([[1], [2], []])), 1, 606, 1440), 1, 610))
  expect day.told() == [1] and day.reclaims.map(reclaim => reclaim.at) == [636]
}
