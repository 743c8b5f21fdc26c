// Plays out random days, and checks each schedule against the rules in NOTES.md. The checks read
// only the scenario, the record of calls and the account.
import random
import ./account { draw_up }
import ./club { Club, Id, Member }
import ./faults { Odds }
import ./hours { Hours }
import ./network { Day, play }
import ./samples {
  ClubSize, RandomDay, club_of, notice_at, random_numbers, random_tree, scenario_of,
}
import ./scenario { Absence, Meeting, Scenario }

fn check_calls(scenario: Scenario, day: Day) {
  calls = day.exchange.calls
  for id, member in scenario.club.members {
    expect calls.count(call => call.caller == id) <= member.limit
    var free_at = member.hours.from
    for call in calls.filter(call => call.caller == id or call.callee == id) {
      expect free_at <= call.start < call.end <= member.hours.to
      free_at = call.end
    }
  }

  for at, call in calls {
    expect call.caller != call.callee
    expect scenario.notices[call.notice - 1].issued_at <= call.start
    if call.purpose is :report {
      lent = calls[..at].last_where(
        earlier => earlier.callee == call.caller and earlier.outcome is :took_list
      )
      expect lent?.caller == call.callee
    } else if call.purpose is :direct {
      expect call.callee == scenario.club.secretary
      expect calls[..at].any(
        earlier => earlier.callee == call.caller and earlier.outcome is :took_list
      )
    } else {
      expect scenario.club.members[call.caller].knows.has(call.callee)
    }
  }
}

// Someone who is away neither calls nor answers, and other faults follow the odds.
fn check_faults(scenario: Scenario, odds: Odds, day: Day) {
  calls = day.exchange.calls
  absences = scenario.absences + day.silences
  for call in calls {
    away = absences
      .filter(absence => absence.hours.from <= call.start < absence.hours.to)
      .map(absence => absence.member)
    expect not away.has(call.caller)
    if away.has(call.callee) {
      expect call.outcome is :no_answer
    } else if odds.no_answer == 0 {
      expect call.outcome is not :no_answer
    }

    if odds.cut_off == 0 { expect call.outcome is not :cut_off }
    expect call.end - call.start == if call.outcome is :no_answer { 1 } else { 3 }
  }

  for silence in day.silences {
    expect odds.go_silent > 0 and silence.hours.to == 1440
    expect calls.any(call => {
      call.callee == silence.member
        and call.outcome is :took_list
        and call.end <= silence.hours.from < call.end + 10
    })
  }
}

fn check_account(scenario: Scenario, day: Day) {
  account = draw_up(day.exchange)
  secretary = scenario.club.secretary
  listed = account.told.map(mark => mark.member) + account.to_reach + [secretary]
  expect listed.sorted() == List.filled_by(scenario.club.members.size, id => Id(id))

  // The confirmations of the latest notice that each member has collected, or had reported to them.
  var collected = List.filled(listed.size, Set<Id>())
  latest = day.exchange.calls.filter(call => call.notice == scenario.notices.size)
  for call in latest {
    if call.outcome is :confirmed | :took_list { collected[call.caller].add(call.callee) }
    if call.outcome is :reported { collected[call.callee].add_all(copy collected[call.caller]) }
    if call.outcome is :collected { collected[call.caller].add_all(copy collected[call.callee]) }
  }

  expect not account.to_reach.any(id => collected[secretary].has(id))
  meetings =
    scenario.meetings.filter(meeting => notice_at(scenario, meeting.at) == scenario.notices.size)
  for meeting in meetings {
    expect account.told.any(mark => mark.member == meeting.member and mark.at <= meeting.at)
  }

  for mark in account.told {
    if mark.is_in_person {
      expect mark.caller == secretary and meetings.has(Meeting { member: mark.member, at: mark.at })
      continue
    }

    expect latest.any(call => {
      (call.caller, call.callee, call.start) == (mark.caller, mark.member, mark.at)
        and call.outcome is :confirmed | :took_list
    })
  }
}

// The secretary doesn't ring someone just to give them a notice that she's told them in person.
fn check_meetings(scenario: Scenario, day: Day) {
  for meeting in scenario.meetings {
    expect not day.exchange.calls.any(call => {
      (call.caller, call.callee) == (scenario.club.secretary, meeting.member)
        and call.purpose is :news
        and call.start >= meeting.at
        and call.notice == notice_at(scenario, meeting.at)
    })
  }
}

// Until a list is reported on or falls due, only those who are on it call its names.
fn check_lists(scenario: Scenario, day: Day) {
  calls = day.exchange.calls.filter(call => call.notice == scenario.notices.size)
  for at, call in calls {
    if call.outcome is not :took_list { continue }
    :list(branch) = call.purpose else panic("a list was taken")

    // There's time to call someone and to report, before either person's hours end.
    expect call.end + 6 <= branch.due
    expect [call.caller, call.callee].all(id => branch.due <= scenario.club.members[id].hours.to)

    report = calls[at..].first_where(
      later => (later.caller, later.callee) == (call.callee, call.caller)
        and later.outcome is :reported
        and (later.end <= branch.due or (later.purpose is :direct and later.start < branch.due))
    )
    back_at = report?.start else branch.due
    for other in calls[at + 1..] {
      if other.start < back_at
          and other.purpose is not :report | :direct
          and branch.names.has(other.callee) {
        expect branch.names.has(other.caller)
      }
    }
  }
}

// Whoever ends the day with their last list unreported had run out of calls, tries or time. That
// is, in no minute from its due time on were they in and off the phone, with the secretary's line
// free.
fn check_nobody_gives_up(scenario: Scenario, day: Day) {
  (club, absences) = (scenario.club, scenario.absences + day.silences)
  for id, member in club.members {
    own = day.exchange.calls.filter(call => call.caller == id or call.callee == id)
    at = own.find_last_where(call => call.callee == id and call.outcome is :took_list) else continue
    :list(branch) = own[at].purpose else panic("a list was taken")
    made = own[at..].filter(call => call.caller == id)
    tries = made.filter(call => call.purpose is :direct)
    expect tries.size <= 3
    if tries.size == 3 or own.count(call => call.caller == id) == member.limit { continue }
    if made.any(call => call.outcome is :reported) { continue }
    if own[at..].any(call => call.callee == id and call.outcome is :collected) { continue }
    if day.exchange.phones[id].notes.notice > own[at].notice { continue }

    from = if tries.last() is some(latest) {
      latest.start + [15, 45][tries.size - 1]
    } else {
      branch.due
    }

    for now in from..min(member.hours.to, club.members[club.secretary].hours.to) - 2 {
      is_away = absences.any(away => away.member == id and away.hours.from <= now < away.hours.to)
      expect is_away or day.exchange.calls.any(call => {
        call.start <= now < call.end
          and [call.caller, call.callee].any(party => party == id or party == club.secretary)
      })
    }
  }
}

// A chase is of the last list that its callee took, by the lender, who has taken it back.
fn check_chases(day: Day) {
  for at, chase in day.exchange.calls {
    if chase.purpose is not :chase { continue }
    earlier = day.exchange.calls[..at].filter(
      call => (call.callee, call.notice) == (chase.callee, chase.notice)
    )
    lent = earlier.last_where(call => call.outcome is :took_list) else panic("nothing was lent")
    :list(branch) = lent.purpose else panic("a list was taken")
    expect lent.caller == chase.caller
    expect not earlier.any(call => call.purpose is :chase and call.start > lent.start)
    expect day.reclaims.any(reclaim => {
      reclaim.by == chase.caller
        and reclaim.branch == branch
        and branch.due <= reclaim.at <= chase.start
    })
  }
}

test "the rules hold whatever goes wrong" (given: RandomDay) {
  scenario = given.scenario()
  for follows_up in [false, true] {
    day = play(scenario, given.odds(), follows_up)
    check_calls(scenario, day)
    check_faults(scenario, given.odds(), day)
    check_account(scenario, day)
    check_meetings(scenario, day)
    check_lists(scenario, day)
    if follows_up {
      check_nobody_gives_up(scenario, day)
      check_chases(day)
    } else {
      expect not day.exchange.calls.any(call => call.purpose is :direct | :chase)
    }
  }
}

test "telling someone whose confirmation she has changes no call, and nothing in the account" (
  given: RandomDay,
) {
  scenario = given.scenario()
  for follows_up in [false, true] {
    day = play(scenario, given.odds(), follows_up)
    account = draw_up(day.exchange)
    var repeated = copy scenario
    for mark in account.told.filter(mark => mark.caller == scenario.club.secretary) {
      for delay in [1, 3, 20, 60] {
        repeated.meetings.push(Meeting { member: mark.member, at: min(mark.at + delay, 1440) })
      }
    }

    other = play(repeated, given.odds(), follows_up)
    expect other.exchange.calls == day.exchange.calls and other.reclaims == day.reclaims
    expect draw_up(other.exchange) == account
  }
}

// The rules above would all hold if nobody made a call. This shows that the news does spread.
test "with time and calls to spare, all are told who can be reached through people who are in" (
  seed: Int,
  size: ClubSize,
) {
  var rng = random.new(seed)
  var club = club_of(random_numbers(edit rng, size), limit: 200)
  for edit member in club.members { member.hours = Hours { from: 0, to: 1440 } }
  out = List.filled_by(size, id => Id(id)).filter(id => id != 0 and rng.chance(0.15))
  absences = out.map(member => Absence { member, hours: Hours { from: 0, to: 1440 } })
  scenario = Scenario { ..scenario_of(club, [0]), absences }

  var reachable = Set<Id>.of([0])
  for _ in 0..size {
    for id in reachable.keys() {
      reachable.extend(club.members[id].knows.filter(other => not out.has(other)))
    }
  }

  told = draw_up(play(scenario).exchange).told.map(mark => mark.member)
  expect [Id(0)] + told == reachable.keys().sorted()
}

// Calls are scarce, and there's time for all but those whose hours are over. Each number is known
// to one member, so whatever a later caller does, they can't reach someone whom an earlier plan
// left out.
fn thin_club(seed: Int, size: ClubSize) -> Club {
  var rng = random.new(seed)
  var club = random_tree(edit rng, size)
  for edit member in club.members { member.limit = rng.between(1, 4) }
  for edit member in club.members[1..] {
    if rng.chance(0.3) { member.hours.from = rng.between(600, 700) }
    if rng.chance(0.1) { member.hours = Hours { from: 0, to: 60 } }
  }

  club
}

test "no call tells one person alone, where it could have told two who were never called" (
  seed: Int,
  size: ClubSize,
) {
  club = thin_club(seed, size)
  calls = play(scenario_of(club)).exchange.calls
  left_out = List
    .filled_by(size, id => Id(id))
    .filter(id => club.members[id].hours.to > 600 and not calls.any(call => call.callee == id))
  for call in calls.filter(call => call.outcome is :confirmed) {
    for other in club.members[call.caller].knows.filter(id => left_out.has(id)) {
      member = club.members[other]
      expect member.limit < 2 or not member.knows.any(id => left_out.has(id))
    }
  }
}

test "no call tells one person alone, where it could have told two through someone told in person" (
  seed: Int,
  size: ClubSize,
) {
  club = thin_club(seed, size)
  var rng = random.new(~seed)
  everyone = List.filled_by(size, id => Id(id))
  met = everyone.filter(id => id != 0 and rng.chance(0.3))
  meetings = met.map(member => Meeting { member, at: 600 })
  calls = play(Scenario { ..scenario_of(club), meetings }).exchange.calls
  uncalled = everyone.filter(
    id => club.members[id].hours.to > 600 and not calls.any(call => call.callee == id)
  )
  untold = uncalled.filter(id => not met.has(id))
  for call in calls.filter(call => call.outcome is :confirmed) {
    for id in club.members[call.caller].knows.filter(id => met.has(id) and uncalled.has(id)) {
      helper = club.members[id]
      behind = helper.knows.filter(next => untold.has(next)).map(next => club.members[next])
      expect helper.limit < 3 or behind.size < 2
      expect helper.limit < 2
        or not behind.any(next => next.limit >= 2 and next.knows.any(last => untold.has(last)))
    }
  }
}

// Each number is known to one member, who has just the calls to ring each once and report once. So
// a branch that goes out in pieces loses someone.
fn exact_tree(edit rng: random.Rng, size: ClubSize) -> Club {
  var club = random_tree(edit rng, size)
  for edit member in club.members { member.limit = member.knows.size + 1 }
  club
}

test "nobody goes uncalled for the sake of a late starter, a missed call or a meeting" (
  seed: Int,
  size: ClubSize,
) {
  var rng = random.new(seed)
  var club = exact_tree(edit rng, size)
  heads = copy club.members[0].knows
  absences = heads
    .filter(_ => rng.chance(0.5))
    .map(member => Absence { member, hours: Hours { from: 600, to: 610 } })
  meetings = List
    .filled_by(size, id => Meeting { member: id, at: 600 })
    .filter(meeting => meeting.member != 0 and rng.chance(0.3))

  // The secretary or a head has one more number, and only just the time to ring it.
  waiter: Id = if rng.chance(0.5) { 0 } else { rng.choice(heads) else 0 }
  hours = Hours { from: if waiter == 0 { 1197 } else { 1191 }, to: 1200 }
  club.members.push(Member { name: "late", hours, limit: 0, knows: [] })
  club.members[waiter].knows.push(size)
  club.members[waiter].limit += 1
  club.members[0].limit += absences.size

  for follows_up in [false, true] {
    day = play(Scenario { ..scenario_of(club), absences, meetings }, follows_up: follows_up)
    expect draw_up(day.exchange).to_reach == []
  }
}
