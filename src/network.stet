// Plays out the day a minute at a time, giving each phone its turns.
import ./calling_list { Branch }
import ./club { Id }
import ./exchange { Call, Exchange, InPerson }
import ./faults { Faults, Odds }
import ./hours { Minute, end_of_day }
import ./scenario { Absence, Meeting, Notice, Scenario, are_in_order }

pub data Reclaim { at: Minute, by: Id, branch: Branch }

// How the day ended. The silences are the absences that bad luck added to the scenario's.
pub data Day { exchange: Exchange, reclaims: List<Reclaim>, silences: List<Absence> }

spec fn none_is_early(calls: [Call], notices: [Notice]) -> Bool {
  every call in calls {
    every at, notice in notices {
      if at < call.notice { notice.issued_at <= call.start }
    }
  }
}

// Whether each of these was given at one of the meetings, and is of the latest notice at that time.
spec fn are_from_meetings(in_person: [InPerson], scenario: Scenario) -> Bool {
  every met in in_person {
    (any meeting in scenario.meetings { is_from(met, meeting) })
      and every at, notice in scenario.notices {
        (at < met.mark.notice) == (notice.issued_at <= met.mark.at)
      }
  }
}

spec fn is_from(met: InPerson, meeting: Meeting) -> Bool {
  met.mark.member == meeting.member and met.mark.at == meeting.at
}

spec fn was_held(meeting: Meeting, in_person: [InPerson]) -> Bool {
  any met in in_person { is_from(met, meeting) }
}

type Network {
  notices: List<Notice>,
  exchange: Exchange,
  faults: Faults,
  wake_at: List<Minute>,
  holding: List<Id> = [],  // Those who found a line engaged.
  waiting: List<Id> = [],  // Those who have a direct report to make this minute.
  reclaims: List<Reclaim> = [],
  is_secretary_stuck: Bool = false,  // Whether her last plan could reach nobody.
}
  claim none_is_early(@exchange.calls, @notices)

const asleep = end_of_day + 1

// A direct report has to wait for the minute's last turn.
fn Network.take_turn(edit self, id: Id, now: Minute, is_last: Bool = false) {
  proved require every at, notice in @notices {
    if at < @exchange.latest { notice.issued_at <= now }
  }

  claim @exchange.latest == old @exchange.latest and identical(@notices, old @notices)

  if now < @wake_at[id] or not @exchange.is_free(id, now) or @faults.is_away(id, now) { return }
  for branch in @exchange.reclaim(id, now) { @reclaims.push(Reclaim { at: now, by: id, branch }) }
  step = @exchange.phones[id].next_step(@exchange.club, now)
  if id == @exchange.club.secretary { @is_secretary_stuck = step is :idle | :await_report(_) }
  match step {
    :idle => @wake_at[id] = asleep
    :wait_until(time) | :await_report(time) => @wake_at[id] = time
    :dial(dial) if dial.purpose is :direct and not is_last => @waiting.push(id)
    :dial(dial) => if @exchange.is_free(dial.to, now) {
      @exchange.connect(id, dial, @faults.connection_to(dial.to, now), now)
      if @exchange.calls.last() is some(call) and call.outcome is :took_list {
        @faults.after_taking_list(call.callee, call.end)
      }

      // More confirmations, misses and calls open no way to anyone, so a secretary who is stuck
      // needn't plan again. If a direct report brings names back, they're due before it ends.
      if not (dial.purpose is :direct and @is_secretary_stuck) { @wake_at[dial.to] = now }
    } else {
      @holding.push(id)
      @wake_at[id] = now + 1
    }
  }
}

// A confirmation that's new to the secretary may free a call that she had planned for later.
fn Network.meet(edit self, member: Id, now: Minute) {
  secretary = @exchange.club.secretary
  is_new = not @exchange.phones[secretary].notes.is_told(member)
  @exchange.tell_in_person(member, now)
  if is_new and not @is_secretary_stuck { @wake_at[secretary] = now }
}

// If no other call has taken the secretary's line, it goes to whoever holds the most confirmations.
fn Network.next_to_ring_secretary(self, now: Minute) -> Id? {
  if not @exchange.is_free(@exchange.club.secretary, now) { return none }
  @waiting
    .filter(id => @exchange.is_free(id, now))
    .min_by(id => (-@exchange.phones[id].notes.confirmations.size, id))
}

pub fn play(scenario: Scenario, odds: Odds = Odds {}, follows_up: Bool = false) -> Day {
  proved require are_in_order(scenario.notices)
  claim identical(result.exchange.club, scenario.club)

  // Every notice is issued, and none is passed on before its time.
  claim result.exchange.latest == scenario.notices.size
  claim none_is_early(result.exchange.calls, scenario.notices)

  // Those who are told in person are just those whom the scenario names, each at its time.
  claim are_from_meetings(result.exchange.in_person, scenario)
  claim every meeting in scenario.meetings {
    if 0 <= meeting.at <= end_of_day { was_held(meeting, result.exchange.in_person) }
  }

  club = scenario.club
  var network = Network {
    notices: scenario.notices,
    exchange: Exchange(club, follows_up),
    faults: Faults(scenario, odds),
    wake_at: List.filled(club.members.size, asleep),
  }

  for now in 0..end_of_day + 1 {
    invariant identical(network.notices, scenario.notices)
    invariant network.exchange.latest <= scenario.notices.size
    invariant every at, notice in scenario.notices {
      (at < network.exchange.latest) == (notice.issued_at < now)
    }

    invariant are_from_meetings(network.exchange.in_person, scenario)
    invariant every meeting in scenario.meetings {
      if 0 <= meeting.at < now { was_held(meeting, network.exchange.in_person) }
    }

    if scenario.notices.get(network.exchange.latest) is some(next) and next.issued_at == now {
      network.exchange.announce()
      network.wake_at[club.secretary] = now
    }

    for done, meeting in scenario.meetings {
      invariant are_from_meetings(network.exchange.in_person, scenario)
      invariant every at, other in scenario.meetings {
        if 0 <= other.at < now or (other.at == now and at < done) {
          was_held(other, network.exchange.in_person)
        }
      }

      if meeting.at == now { network.meet(meeting.member, now) }
    }

    // Those who are holding go first, or no report could reach a caller who dials without a pause.
    for id in replace(edit network.holding, []) { network.take_turn(id, now) }
    for id in 0..club.members.size { network.take_turn(id, now) }
    if network.next_to_ring_secretary(now) is some(id) { network.take_turn(id, now, is_last: true) }
    network.waiting.clear()
  }

  Day { exchange: network.exchange, reclaims: network.reclaims, silences: network.faults.silences }
}
