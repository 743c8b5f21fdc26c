// The rules that audit.tests checks would all hold if nobody made a call. These random clubs show
// that the news does spread.
import random
import ../account { draw_up }
import ../club { Club, Id, Member }
import ../hours { Hours }
import ../network { play }
import ../samples { ClubSize, club_of, random_numbers, random_tree, scenario_of }
import ../scenario { Absence, Meeting, Scenario }

test "with time and calls to spare, all are told who can be reached through people who are in" (
  seed: Int,
  size: ClubSize,
) {
  var rng = random.new(seed)
  var club = club_of(random_numbers(edit rng, size), limit: 200)
  for edit member in club.members { member.hours = Hours { from: 0, to: 1440 } }
  out = List.filled_by(size, id => Id(id)).filter(id => id != 0 and rng.chance(0.15))
  absences = out.map(member => Absence { member, hours: Hours { from: 0, to: 1440 } })
  scenario = Scenario { ..scenario_of(club, [0]), absences }

  var reachable = Set<Id>.of([0])
  for _ in 0..size {
    for id in reachable.keys() {
      reachable.extend(club.members[id].knows.filter(other => not out.has(other)))
    }
  }

  told = draw_up(play(scenario).exchange).told.map(mark => mark.member)
  expect [Id(0)] + told == reachable.keys().sorted()
}

// Calls are scarce, and there's time for all but those whose hours are over. Each number is known
// to one member, so whatever a later caller does, they can't reach someone whom an earlier plan
// left out.
fn thin_club(seed: Int, size: ClubSize) -> Club {
  var rng = random.new(seed)
  var club = random_tree(edit rng, size)
  for edit member in club.members { member.limit = rng.between(1, 4) }
  for edit member in club.members[1..] {
    if rng.chance(0.3) { member.hours.from = rng.between(600, 700) }
    if rng.chance(0.1) { member.hours = Hours { from: 0, to: 60 } }
  }

  club
}

test "no call tells one person alone, where it could have told two who were never called" (
  seed: Int,
  size: ClubSize,
) {
  club = thin_club(seed, size)
  calls = play(scenario_of(club)).exchange.calls
  left_out = List
    .filled_by(size, id => Id(id))
    .filter(id => club.members[id].hours.to > 600 and not calls.any(call => call.callee == id))
  for call in calls.filter(call => call.outcome is :confirmed) {
    for other in club.members[call.caller].knows.filter(id => left_out.has(id)) {
      member = club.members[other]
      expect member.limit < 2 or not member.knows.any(id => left_out.has(id))
    }
  }
}

test "no call tells one person alone, where it could have told two through someone told in person" (
  seed: Int,
  size: ClubSize,
) {
  club = thin_club(seed, size)
  var rng = random.new(~seed)
  everyone = List.filled_by(size, id => Id(id))
  met = everyone.filter(id => id != 0 and rng.chance(0.3))
  meetings = met.map(member => Meeting { member, at: 600 })
  calls = play(Scenario { ..scenario_of(club), meetings }).exchange.calls
  uncalled = everyone.filter(
    id => club.members[id].hours.to > 600 and not calls.any(call => call.callee == id)
  )
  untold = uncalled.filter(id => not met.has(id))
  for call in calls.filter(call => call.outcome is :confirmed) {
    for id in club.members[call.caller].knows.filter(id => met.has(id) and uncalled.has(id)) {
      helper = club.members[id]
      behind = helper.knows.filter(next => untold.has(next)).map(next => club.members[next])
      expect helper.limit < 3 or behind.size < 2
      expect helper.limit < 2
        or not behind.any(next => next.limit >= 2 and next.knows.any(last => untold.has(last)))
    }
  }
}

// Each number is known to one member, who has just the calls to ring each once and report once. So
// a branch that goes out in pieces loses someone.
fn exact_tree(edit rng: random.Rng, size: ClubSize) -> Club {
  var club = random_tree(edit rng, size)
  for edit member in club.members { member.limit = member.knows.size + 1 }
  club
}

test "nobody goes uncalled for the sake of a late starter, a missed call or a meeting" (
  seed: Int,
  size: ClubSize,
) {
  var rng = random.new(seed)
  var club = exact_tree(edit rng, size)
  heads = copy club.members[0].knows
  absences = heads
    .filter(_ => rng.chance(0.5))
    .map(member => Absence { member, hours: Hours { from: 600, to: 610 } })
  meetings = List
    .filled_by(size, id => Meeting { member: id, at: 600 })
    .filter(meeting => meeting.member != 0 and rng.chance(0.3))

  // The secretary or a head has one more number, and only just the time to ring it.
  waiter: Id = if rng.chance(0.5) { 0 } else { rng.choice(heads) else 0 }
  hours = Hours { from: if waiter == 0 { 1197 } else { 1191 }, to: 1200 }
  club.members.push(Member { name: "late", hours, limit: 0, knows: [] })
  club.members[waiter].knows.push(size)
  club.members[waiter].limit += 1
  club.members[0].limit += absences.size

  for follows_up in [false, true] {
    day = play(Scenario { ..scenario_of(club), absences, meetings }, follows_up: follows_up)
    expect draw_up(day.exchange).to_reach == []
  }
}
