// Plays out the day a minute at a time, giving each phone its turns.
import ./calling_list { Branch }
import ./club { Id }
import ./exchange { Call, Exchange, InPerson }
import ./faults { Faults, Odds }
import ./hours { Minute, end_of_day }
import ./phone { Step }
import ./scenario { Absence, Meeting, Notice, Scenario, are_in_order }

pub data Reclaim { at: Minute, by: Id, branch: Branch }

// How the day ended. The silences are the absences that bad luck added to the scenario's.
pub data Day { exchange: Exchange, reclaims: List<Reclaim>, silences: List<Absence> }

spec fn none_is_early(calls: [Call], notices: [Notice]) -> Bool {
  every call in calls {
    every at, notice in notices {
      if at < call.notice { notice.issued_at <= call.start }
    }
  }
}

// Whether each of these was given at one of the meetings, and is of the latest notice at that time.
spec fn are_from_meetings(in_person: [InPerson], scenario: Scenario) -> Bool {
  every met in in_person {
    (any meeting in scenario.meetings { is_from(met, meeting) })
      and every at, notice in scenario.notices {
        (at < met.mark.notice) == (notice.issued_at <= met.mark.at)
      }
  }
}

spec fn is_from(met: InPerson, meeting: Meeting) -> Bool {
  met.mark.member == meeting.member and met.mark.at == meeting.at
}

spec fn was_held(meeting: Meeting, in_person: [InPerson]) -> Bool {
  any met in in_person { is_from(met, meeting) }
}

type Network {
  notices: List<Notice>,
  exchange: Exchange,
  faults: Faults,
  wake_at: List<Minute>,
  on_hold: List<Id> = [],       // Those who found a line engaged.
  direct_queue: List<Id> = [],  // Those who have a direct report to make this minute.
  reclaims: List<Reclaim> = [],
  is_secretary_stuck: Bool = false,  // Whether her last plan could reach nobody.
}
  claim none_is_early(@exchange.calls, @notices)

const asleep = end_of_day + 1

spec fn Network.has_no_notice_after(self, now: Minute) -> Bool {
  every at, notice in @notices {
    if at < @exchange.latest { notice.issued_at <= now }
  }
}

fn Network.can_act(self, id: Id, now: Minute) -> Bool {
  @wake_at[id] <= now and @exchange.is_free(id, now) and not @faults.is_away(id, now)
}

// The member takes back what's overdue, and then calls, holds, queues or sleeps.
fn Network.take_turn(edit self, id: Id, now: Minute) {
  proved require @has_no_notice_after(now) and @exchange.is_free(id, now)
  claim @exchange.latest == old @exchange.latest and identical(@notices, old @notices)

  for branch in @exchange.reclaim(id, now) { @reclaims.push(Reclaim { at: now, by: id, branch }) }
  step = @exchange.phones[id].next_step(@exchange.club, now)
  @note_if_stuck(id, step)
  match step {
    :idle => @wake_at[id] = asleep
    :wait_until(time) | :await_report(time) => @wake_at[id] = time
    :dial(dial) if dial.purpose is :direct => @direct_queue.push(id)
    :dial(dial) if @exchange.is_free(dial.to, now) => {
      @exchange.connect(id, dial, @faults.connection_to(dial.to, now), now)
      if @exchange.calls.last() is some(call) and call.outcome is :took_list {
        @faults.after_taking_list(call.callee, call.end)
      }

      @wake_at[dial.to] = now
    }
    :dial(_) => {
      @on_hold.push(id)
      @wake_at[id] = now + 1
    }
  }
}

// If no other call has taken the secretary's line this minute, it goes to whoever in the queue
// holds the most confirmations. The others queue again on their next turn.
fn Network.put_direct_report_through(edit self, now: Minute) {
  proved require @has_no_notice_after(now)
  claim @exchange.latest == old @exchange.latest and identical(@notices, old @notices)

  queue = replace(edit @direct_queue, [])
  if not @exchange.is_free(@exchange.club.secretary, now) { return }
  first = queue
    .filter(id => @exchange.is_free(id, now))
    .min_by(id => (-@exchange.phones[id].notes.confirmations.size, id))
  caller = first else return
  match @exchange.phones[caller].next_step(@exchange.club, now) {
    :dial(dial) if dial.purpose is :direct => {
      @exchange.connect(caller, dial, @faults.connection_to(dial.to, now), now)
      @wake_secretary_unless_stuck(now)
    }
    else => panic("only a call could have changed their step since they queued")
  }
}

// A confirmation that's new to the secretary may free a call that she had planned for later.
fn Network.meet(edit self, member: Id, now: Minute) {
  is_new = not @exchange.phones[@exchange.club.secretary].notes.is_told(member)
  @exchange.tell_in_person(member, now)
  if is_new { @wake_secretary_unless_stuck(now) }
}

// The next two are only a shortcut for speed, as the secretary's plans take longest. If her last
// one could reach nobody, more confirmations, misses and calls open no way to anyone, so she
// needn't plan again. If a direct report brings names back, they're due before it ends, which wakes
// her.
fn Network.note_if_stuck(edit self, id: Id, step: Step) {
  if id == @exchange.club.secretary { @is_secretary_stuck = step is :idle | :await_report(_) }
}

fn Network.wake_secretary_unless_stuck(edit self, now: Minute) {
  if not @is_secretary_stuck { @wake_at[@exchange.club.secretary] = now }
}

pub fn play(scenario: Scenario, odds: Odds = Odds {}, follows_up: Bool = false) -> Day {
  proved require are_in_order(scenario.notices)
  claim identical(result.exchange.club, scenario.club)

  // Every notice is issued, and none is passed on before its time.
  claim result.exchange.latest == scenario.notices.size
  claim none_is_early(result.exchange.calls, scenario.notices)

  // Those who are told in person are just those whom the scenario names, each at its time.
  claim are_from_meetings(result.exchange.in_person, scenario)
  claim every meeting in scenario.meetings {
    if 0 <= meeting.at <= end_of_day { was_held(meeting, result.exchange.in_person) }
  }

  club = scenario.club
  var network = Network {
    notices: scenario.notices,
    exchange: Exchange(club, follows_up),
    faults: Faults(scenario, odds),
    wake_at: List.filled(club.members.size, asleep),
  }

  for now in 0..end_of_day + 1 {
    invariant identical(network.notices, scenario.notices)
    invariant network.exchange.latest <= scenario.notices.size
    invariant every at, notice in scenario.notices {
      (at < network.exchange.latest) == (notice.issued_at < now)
    }

    invariant are_from_meetings(network.exchange.in_person, scenario)
    invariant every meeting in scenario.meetings {
      if 0 <= meeting.at < now { was_held(meeting, network.exchange.in_person) }
    }

    if scenario.notices.get(network.exchange.latest) is some(next) and next.issued_at == now {
      network.exchange.announce()
      network.wake_at[club.secretary] = now
    }

    for done, meeting in scenario.meetings {
      invariant are_from_meetings(network.exchange.in_person, scenario)
      invariant every at, other in scenario.meetings {
        if 0 <= other.at < now or (other.at == now and at < done) {
          was_held(other, network.exchange.in_person)
        }
      }

      if meeting.at == now { network.meet(meeting.member, now) }
    }

    // Those who are holding go first, or no report could reach a caller who dials without a pause.
    for id in replace(edit network.on_hold, []) {
      if network.can_act(id, now) { network.take_turn(id, now) }
    }

    for id in 0..club.members.size {
      if network.can_act(id, now) { network.take_turn(id, now) }
    }

    network.put_direct_report_through(now)
  }

  Day { exchange: network.exchange, reclaims: network.reclaims, silences: network.faults.silences }
}
