// The members' phones, the lines between them, and the record of every call. Phones affect each
// other only through `connect` and `tell_in_person`, so what's claimed here holds whoever drives
// it, in whatever order.
import ./calling_list { Branch }
import ./club { Club, Id, call_length }
import ./hours { Minute }
import ./notes { Confirmation, NoticeNumber }
import ./phone { Dial, Phone, Purpose, Reply }

// How long a caller lets it ring, in minutes.
const ring_length = 1

// What happens to a call. Both ends notice when one is cut off, and neither acts on it.
pub type Connection = clear | no_answer | cut_off

pub type Outcome = confirmed | took_list | reported | collected | outdated | no_answer | cut_off

pub data Call {
  caller: Id,
  callee: Id,
  start: Minute,
  end: Minute,
  notice: NoticeNumber,
  purpose: Purpose,
  outcome: Outcome,
}

// A confirmation that was given in person, and how many calls had begun by then.
pub data InPerson { mark: Confirmation, calls_before: Size }

spec fn Call.involves(self, id: Int) -> Bool { @caller == id or @callee == id }

spec fn may_dial(club: Club, caller: Id, callee: Id, purpose: Purpose) -> Bool {
  match purpose {
    :report => true
    :direct => callee == club.secretary
    else => club.knows(caller, callee)
  }
}

// Whether the member really gave this confirmation, in person or in one of these calls, as it says.
pub spec fn was_given(mark: Confirmation, calls: [Call], in_person: [InPerson]) -> Bool {
  if mark.is_in_person {
    return any met in in_person { met.mark == mark }
  }

  any call in calls {
    (call.callee, call.notice, call.caller, call.start)
        == (mark.member, mark.notice, mark.caller, mark.at)
      and call.outcome is :confirmed | :took_list
  }
}

// Whether these calls carried the member's confirmation of the notice to `holder`, by any number of
// steps. A call that gets through passes on what it's about, and whoever confirms or answers a
// chase tells all they know. One that's given in person starts with the two who were there.
pub spec fn was_carried(
  member: Id,
  notice: NoticeNumber,
  holder: Id,
  calls: [Call],
  in_person: [InPerson],
) -> Bool {
  was_there = any met in in_person {
    (met.mark.member, met.mark.notice) == (member, notice)
      and met.calls_before == calls.size
      and (holder == member or holder == met.mark.caller)
  }

  if was_there { return true }
  call = calls.last() else return false
  earlier = calls[..calls.size - 1]
  if was_carried(member, notice, holder, earlier, in_person) { return true }
  if call.notice != notice or call.outcome is :outdated | :no_answer | :cut_off { return false }
  is_confirmed = call.outcome is :confirmed | :took_list
  (is_confirmed and call.involves(holder) and member == call.callee)
    or ((is_confirmed or call.outcome is :collected)
      and holder == call.caller
      and was_carried(member, notice, call.callee, earlier, in_person))
    or (holder == call.callee
      and call.purpose.is_about(member)
      and was_carried(member, notice, call.caller, earlier, in_person))
}

// A meeting makes no difference to what the calls before it carried.
proof fn ignores_later_meeting(calls: [Call], in_person: [InPerson], met: InPerson) {
  require calls.size <= met.calls_before
  claim every member: Id {
    every notice: NoticeNumber {
      every holder: Id {
        was_carried(member, notice, holder, calls, in_person + [met])
          == (was_carried(member, notice, holder, calls, in_person)
            or ((met.mark.member, met.mark.notice) == (member, notice)
              and met.calls_before == calls.size
              and (holder == member or holder == met.mark.caller)))
      }
    }
  }

  if calls.size > 0 {
    ignores_later_meeting(calls[..calls.size - 1], in_person, met)
  }
}

pub type Exchange {
  pub readonly club: Club,
  pub readonly phones: List<Phone>,
  pub readonly free_at: List<Minute>,
  pub readonly calls: List<Call> = [],
  pub readonly in_person: List<InPerson> = [],
  pub readonly latest: NoticeNumber = 0,     // The number of notices that have been issued.
  clock: ProofOnly<Minute> = proof_only(0),  // The latest time that a phone has looked at its list.
}
  claim @phones.size == @club.members.size and @free_at.size == @club.members.size
  claim every id, phone in @phones { phone.id == id }
  claim every call in @calls {
    call.caller < @club.members.size and call.callee < @club.members.size
  }

  // Nobody is called, or has to call, outside their hours.
  claim every call in @calls {
    every id, member in @club.members {
      if call.involves(id) {
        member.hours.from <= call.start < call.end <= member.hours.to
      }
    }
  }

  // Nobody makes more calls than their limit.
  claim every id, phone in @phones { phone.calls_made == @calls.count(call => call.caller == id) }
  claim every id, member in @club.members {
    @calls.count(call => call.caller == id) <= member.limit
  }

  // Except to report, people dial only the numbers that they know. Only the secretary gets a direct
  // report.
  claim every call in @calls { may_dial(@club, call.caller, call.callee, call.purpose) }

  claim every phone in @phones { phone.knows_its_heads(@club) }

  // Nobody is on two calls at once.
  claim every call in @calls {
    call.end <= @free_at[call.caller] and call.end <= @free_at[call.callee]
  }
  claim every at, call in @calls {
    every earlier in @calls[..at] {
      if earlier.involves(call.caller) or earlier.involves(call.callee) {
        earlier.end <= call.start
      }
    }
  }

  // The secretary has the latest notice, and nobody has a later one.
  claim every phone in @phones {
    if phone.id == @club.secretary {
      phone.notes.notice == @latest
    } else {
      phone.notes.notice <= @latest
    }
  }
  claim every call in @calls { call.notice <= @latest }

  // From the first notice until her hours are over, the secretary's list is the whole club.
  claim every id, phone in @phones {
    if id == @club.secretary and @latest > 0 and @clock <= @club.members[id].hours.to {
      phone.reports_to_nobody()
        and phone.has_list_until(@club.members[id].hours.to)
        and every name: Id { phone.answers_for(name) == (name < @club.members.size) }
    }
  }

  // Only the secretary tells people in person.
  claim every met in @in_person {
    met.mark.is_in_person and met.mark.caller == @club.secretary and met.calls_before <= @calls.size
  }

  // She counts each of them as told, until there's a newer notice.
  claim every met in @in_person {
    met.mark.notice < @latest
      or (@phones.get(@club.secretary) is some(hers)
        and hers.notes.shows_told(met.mark.member, met.mark.notice))
  }

  // However far a confirmation has been passed on, it was really given.
  claim every phone in @phones {
    every mark: Confirmation {
      if phone.notes.holds(mark) { was_given(mark, @calls, @in_person) }
    }
  }

  // A phone has just the confirmations that it was given in person or that calls have carried to
  // it, until it hears a newer notice.
  claim every phone in @phones {
    every member: Id {
      every notice: NoticeNumber {
        if notice >= phone.notes.notice {
          phone.notes.shows_told(member, notice)
            == was_carried(member, notice, phone.id, @calls, @in_person)
        }
      }
    }
  }

pub fn Exchange.new(club: Club, follows_up: Bool) -> Exchange {
  size = club.members.size
  Exchange {
    club,
    phones: List.filled_by(size, id => Phone(id, follows_up)),
    free_at: List.filled(size, 0),
  }
}

pub fn Exchange.announce(edit self) {
  @latest += 1
  @phones[@club.secretary].announce(@club, @latest)
}

// The secretary gives a member the latest notice, and they confirm it.
pub fn Exchange.tell_in_person(edit self, member: Id, now: Minute) {
  // It uses none of anyone's calls or time.
  claim identical(@calls, old @calls) and identical(@free_at, old @free_at)
  claim every id, phone in @phones { phone.calls_made == (old @phones)[id].calls_made }

  secretary = @club.secretary
  mark = Confirmation { member, notice: @latest, caller: secretary, at: now, is_in_person: true }
  @phones[member].note_in_person(mark)
  @phones[secretary].note_in_person(mark)
  met = InPerson { mark, calls_before: @calls.size }
  proof ignores_later_meeting(@calls, @in_person, met)
  @in_person.push(met)
}

pub fn Exchange.reclaim(edit self, id: Id, now: Minute) -> List<Branch> {
  @clock = proof_only(max(@clock, now))
  @phones[id].reclaim(now)
}

pub fn Exchange.is_free(self, id: Id, now: Minute) -> Bool { @free_at[id] <= now }

fn outcome_of(dial: Dial, notice: NoticeNumber, reply: Reply) -> Outcome {
  if reply.notes.notice > notice { return :outdated }
  if dial.purpose is :report | :direct { return :reported }
  if dial.purpose is :chase { return :collected }
  if reply.takes_list { :took_list } else { :confirmed }
}

// The whole conversation takes effect as the call starts, and both lines are engaged until it ends.
pub fn Exchange.connect(edit self, caller: Id, dial: Dial, connection: Connection, now: Minute) {
  // The exchange blocks nothing. It's the phones' own rules that have to keep to limits and hours.
  proved require caller < @phones.size and dial.to < @phones.size
  proved require @phones[caller].calls_made < @club.members[caller].limit
  proved require @club.can_talk(caller, now) and @club.can_talk(dial.to, now)
  proved require @is_free(caller, now) and @is_free(dial.to, now)
  proved require @phones[caller].list_allows(dial)
  proved require may_dial(@club, caller, dial.to, dial.purpose)

  // The call is added to the record, and no other part of that changes.
  claim @calls.size == old @calls.size + 1 and identical(@calls[..old @calls.size], old @calls)
  claim @calls.last() is some(call)
    and (call.caller, call.callee, call.start) == (caller, dial.to, now)

  // A call that rings out or is cut off is recorded as that, so it can confirm nothing.
  claim @calls.last() is some(call)
    and (call.outcome is :no_answer) == (connection is :no_answer)
    and (call.outcome is :cut_off) == (connection is :cut_off)

  // A branch that the record shows as taken has arrived whole, and is still on the caller's list.
  claim if @calls.last() is some(call) and call.outcome is :took_list {
    call.purpose is :list(branch) and every id: Id {
      @phones[dial.to].answers_for(id) == branch.names.has(id)
        and if branch.names.has(id) { @phones[caller].answers_for(id) }
    }
  }

  // No call puts a list down for a chase, and a chase strikes its list off, whatever comes of it.
  claim every id, phone in @phones {
    every branch in phone.to_chase() {
      (old @phones)[id].to_chase().has(branch)
        and not (dial.purpose is :chase and id == caller and branch.head == dial.to)
    }
  }

  message = @phones[caller].place(dial)
  notice = message.notes.notice
  outcome: Outcome = match connection {
    :clear => {
      reply = @phones[dial.to].answer(@club, message, now)
      @phones[caller].hang_up(dial, reply)
      outcome_of(dial, notice, reply)
    }
    :no_answer | :cut_off => {
      @phones[caller].end_failed_call(@club, dial, now)
      if connection is :no_answer { :no_answer } else { :cut_off }
    }
  }

  end = now + if connection is :no_answer { ring_length } else { call_length }
  @free_at[caller] = end
  @free_at[dial.to] = end
  @calls.push(Call {
    caller,
    callee: dial.to,
    start: now,
    end,
    notice,
    purpose: dial.purpose,
    outcome,
  })
}
