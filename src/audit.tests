// Plays out random days, and checks each schedule against the rules in NOTES.md. The checks read
// only the scenario, the record of calls and the account.
import ./account { draw_up }
import ./club { Id }
import ./faults { Odds }
import ./network { Day, play }
import ./samples { RandomDay, notice_at }
import ./scenario { Meeting, Scenario }

fn check_calls(scenario: Scenario, day: Day) {
  calls = day.exchange.calls
  for id, member in scenario.club.members {
    expect calls.count(call => call.caller == id) <= member.limit
    var free_at = member.hours.from
    for call in calls.filter(call => call.caller == id or call.callee == id) {
      expect free_at <= call.start < call.end <= member.hours.to
      free_at = call.end
    }
  }

  for at, call in calls {
    expect call.caller != call.callee
    expect scenario.notices[call.notice - 1].issued_at <= call.start
    if call.purpose is :report {
      lent = calls[..at].last_where(
        earlier => earlier.callee == call.caller and earlier.outcome is :took_list
      )
      expect lent?.caller == call.callee
    } else if call.purpose is :direct {
      expect call.callee == scenario.club.secretary
      expect calls[..at].any(
        earlier => earlier.callee == call.caller and earlier.outcome is :took_list
      )
    } else {
      expect scenario.club.members[call.caller].knows.has(call.callee)
    }
  }
}

// Someone who is away neither calls nor answers, and other faults follow the odds.
fn check_faults(scenario: Scenario, odds: Odds, day: Day) {
  calls = day.exchange.calls
  absences = scenario.absences + day.silences
  for call in calls {
    away = absences
      .filter(absence => absence.hours.from <= call.start < absence.hours.to)
      .map(absence => absence.member)
    expect not away.has(call.caller)
    if away.has(call.callee) {
      expect call.outcome is :no_answer
    } else if odds.no_answer == 0 {
      expect call.outcome is not :no_answer
    }

    if odds.cut_off == 0 { expect call.outcome is not :cut_off }
    expect call.end - call.start == if call.outcome is :no_answer { 1 } else { 3 }
  }

  for silence in day.silences {
    expect odds.go_silent > 0 and silence.hours.to == 1440
    expect calls.any(call => {
      call.callee == silence.member
        and call.outcome is :took_list
        and call.end <= silence.hours.from < call.end + 10
    })
  }
}

fn check_account(scenario: Scenario, day: Day) {
  account = draw_up(day.exchange)
  secretary = scenario.club.secretary
  listed = account.told.map(mark => mark.member) + account.to_reach + [secretary]
  expect listed.sorted() == List.filled_by(scenario.club.members.size, id => Id(id))

  // The confirmations of the latest notice that each member has collected, or had reported to them.
  var collected = List.filled(listed.size, Set<Id>())
  latest = day.exchange.calls.filter(call => call.notice == scenario.notices.size)
  for call in latest {
    if call.outcome is :confirmed | :took_list { collected[call.caller].add(call.callee) }
    if call.outcome is :reported { collected[call.callee].add_all(copy collected[call.caller]) }
    if call.outcome is :collected { collected[call.caller].add_all(copy collected[call.callee]) }
  }

  expect not account.to_reach.any(id => collected[secretary].has(id))
  meetings =
    scenario.meetings.filter(meeting => notice_at(scenario, meeting.at) == scenario.notices.size)
  for meeting in meetings {
    expect account.told.any(mark => mark.member == meeting.member and mark.at <= meeting.at)
  }

  for mark in account.told {
    if mark.is_in_person {
      expect mark.caller == secretary and meetings.has(Meeting { member: mark.member, at: mark.at })
      continue
    }

    expect latest.any(call => {
      (call.caller, call.callee, call.start) == (mark.caller, mark.member, mark.at)
        and call.outcome is :confirmed | :took_list
    })
  }
}

// The secretary doesn't ring someone just to give them a notice that she's told them in person.
fn check_meetings(scenario: Scenario, day: Day) {
  for meeting in scenario.meetings {
    expect not day.exchange.calls.any(call => {
      (call.caller, call.callee) == (scenario.club.secretary, meeting.member)
        and call.purpose is :news
        and call.start >= meeting.at
        and call.notice == notice_at(scenario, meeting.at)
    })
  }
}

// Until a list is reported on or falls due, only those who are on it call its names.
fn check_lists(scenario: Scenario, day: Day) {
  calls = day.exchange.calls.filter(call => call.notice == scenario.notices.size)
  for at, call in calls {
    if call.outcome is not :took_list { continue }
    :list(branch) = call.purpose else panic("a list was taken")

    // There's time to call someone and to report, before either person's hours end.
    expect call.end + 6 <= branch.due
    expect [call.caller, call.callee].all(id => branch.due <= scenario.club.members[id].hours.to)

    report = calls[at..].first_where(
      later => (later.caller, later.callee) == (call.callee, call.caller)
        and later.outcome is :reported
        and (later.end <= branch.due or (later.purpose is :direct and later.start < branch.due))
    )
    back_at = report?.start else branch.due
    for other in calls[at + 1..] {
      if other.start < back_at
          and other.purpose is not :report | :direct
          and branch.names.has(other.callee) {
        expect branch.names.has(other.caller)
      }
    }
  }
}

// Whoever ends the day with their last list unreported had run out of calls, tries or time. That
// is, in no minute from its due time on were they in and off the phone, with the secretary's line
// free.
fn check_nobody_gives_up(scenario: Scenario, day: Day) {
  (club, absences) = (scenario.club, scenario.absences + day.silences)
  for id, member in club.members {
    own = day.exchange.calls.filter(call => call.caller == id or call.callee == id)
    at = own.find_last_where(call => call.callee == id and call.outcome is :took_list) else continue
    :list(branch) = own[at].purpose else panic("a list was taken")
    made = own[at..].filter(call => call.caller == id)
    tries = made.filter(call => call.purpose is :direct)
    expect tries.size <= 3
    if tries.size == 3 or own.count(call => call.caller == id) == member.limit { continue }
    if made.any(call => call.outcome is :reported) { continue }
    if own[at..].any(call => call.callee == id and call.outcome is :collected) { continue }
    if day.exchange.phones[id].notes.notice > own[at].notice { continue }

    from = if tries.last() is some(latest) {
      latest.start + [15, 45][tries.size - 1]
    } else {
      branch.due
    }

    for now in from..min(member.hours.to, club.members[club.secretary].hours.to) - 2 {
      is_away = absences.any(away => away.member == id and away.hours.from <= now < away.hours.to)
      expect is_away or day.exchange.calls.any(call => {
        call.start <= now < call.end
          and [call.caller, call.callee].any(party => party == id or party == club.secretary)
      })
    }
  }
}

// A chase is of the last list that its callee took, by the lender, who has taken it back.
fn check_chases(day: Day) {
  for at, chase in day.exchange.calls {
    if chase.purpose is not :chase { continue }
    earlier = day.exchange.calls[..at].filter(
      call => (call.callee, call.notice) == (chase.callee, chase.notice)
    )
    lent = earlier.last_where(call => call.outcome is :took_list) else panic("nothing was lent")
    :list(branch) = lent.purpose else panic("a list was taken")
    expect lent.caller == chase.caller
    expect not earlier.any(call => call.purpose is :chase and call.start > lent.start)
    expect day.reclaims.any(reclaim => {
      reclaim.by == chase.caller
        and reclaim.branch == branch
        and branch.due <= reclaim.at <= chase.start
    })
  }
}

test "the rules hold whatever goes wrong" (given: RandomDay) {
  scenario = given.scenario()
  for follows_up in [false, true] {
    day = play(scenario, given.odds(), follows_up)
    check_calls(scenario, day)
    check_faults(scenario, given.odds(), day)
    check_account(scenario, day)
    check_meetings(scenario, day)
    check_lists(scenario, day)
    if follows_up {
      check_nobody_gives_up(scenario, day)
      check_chases(day)
    } else {
      expect not day.exchange.calls.any(call => call.purpose is :direct | :chase)
    }
  }
}

test "telling someone whose confirmation she has changes no call, and nothing in the account" (
  given: RandomDay,
) {
  scenario = given.scenario()
  for follows_up in [false, true] {
    day = play(scenario, given.odds(), follows_up)
    account = draw_up(day.exchange)
    var repeated = copy scenario
    for mark in account.told.filter(mark => mark.caller == scenario.club.secretary) {
      for delay in [1, 3, 20, 60] {
        repeated.meetings.push(Meeting { member: mark.member, at: min(mark.at + delay, 1440) })
      }
    }

    other = play(repeated, given.odds(), follows_up)
    expect other.exchange.calls == day.exchange.calls and other.reclaims == day.reclaims
    expect draw_up(other.exchange) == account
  }
}
