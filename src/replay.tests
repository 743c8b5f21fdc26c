// Follows the record of a day a minute at a time, working out what each member has been told and
// handed. That says what they should do next, so it catches what's done late or never, as well as
// what's done wrong. It's written from README.md and NOTES.md, and shares no code with the phones.
import ./budget { Budget }
import ./calling_list { Branch }
import ./club { Club, Id }
import ./exchange { Call }
import ./faults { Odds }
import ./hours { Minute }
import ./network { Day, play }
import ./notes { Confirmation, Notes }
import ./phone { Dial, Step }
import ./plain_plan { plain_divide }
import ./planner { divide }
import ./samples { RandomDay, club_of, scenario_of, with_absence }
import ./scenario { Absence, Scenario }

// A list that a member answers for.
data Duty {
  lender: Id?,
  due: Minute,
  in_hand: Set<Id>,
  is_from_trade: Bool = false,
  lent: List<Branch> = [],
  unchased: List<Branch> = [],
  report_missed_at: Minute? = none,
}

// With follow-up, a report that hasn't been delivered, even if its list's time is up.
data Debt { lender: Id, due: Minute, is_lender_missed: Bool = false, tries: List<Minute> = [] }

// What one member has heard about another.
data Hearsay {
  is_told: Bool = false,
  met_at: Minute? = none,  // When the secretary told them, if that's how she first had their word.
  missed_at: Set<Minute> = Set(),
  calls_made: Size = 0,
}

data Person {
  notice: Size = 0,
  heard: List<Hearsay>,
  duty: Duty? = none,
  debt: Debt? = none,
  calls_left: Int,
  free_at: Minute = 0,
  waits_until: Minute = 0,  // They keep to a plan until then, unless something happens to them.
  held_at: Minute? = none,  // When they last found a line engaged.
  rung_at: Minute? = none,
}

data Replay { club: Club, follows_up: Bool, absences: List<Absence>, people: List<Person> }

fn Duty.take_back(edit self, branch: Branch) {
  expect @lent.has(branch)
  @lent.retain(other => other != branch)
  @in_hand.add_all(branch.names)
}

fn Person.hear(edit self, notice: Size) {
  if notice <= @notice { return }
  @notice = notice
  @duty = none
  @debt = none
  for edit hearsay in @heard { hearsay = Hearsay { calls_made: hearsay.calls_made } }
}

fn Person.learn_from(edit self, speaker: Person, about: [Id]) {
  @hear(speaker.notice)
  for id in about {
    said = speaker.heard[id]
    edit known = @heard[id]
    known.calls_made = max(known.calls_made, said.calls_made)
    if speaker.notice < @notice { continue }
    if said.is_told { known.is_told = true }
    known.missed_at.add_all(said.missed_at)
  }
}

// What they've heard, in the form that the planner takes.
fn Person.notes(self) -> Notes {
  var notes = Notes()
  for id, hearsay in @heard {
    notes.note_calls_made(id, hearsay.calls_made)
    if hearsay.is_told {
      notes.mark_told(Confirmation { member: id, notice: 0, caller: 0, at: 0 })
    }

    for time in hearsay.missed_at { notes.note_miss(id, time) }
  }

  notes
}

fn Hearsay.next_try(self) -> Minute {
  latest = @missed_at.keys().max() else return 0
  expect @missed_at.size < 3
  latest + if @missed_at.size == 1 { 15 } else { 45 }
}

fn Replay.everyone(self) -> List<Id> { List.filled_by(@people.size, id => Id(id)) }

fn Replay.announce(edit self, notice: Size) {
  in_hand = Set.of(@everyone())
  edit secretary = @people[@club.secretary]
  secretary.hear(notice)
  secretary.waits_until = 0
  secretary.duty = Duty { lender: none, due: @club.members[@club.secretary].hours.to, in_hand }
}

fn Replay.meet(edit self, member: Id, now: Minute) {
  @people[member].hear(@people[@club.secretary].notice)
  @people[member].heard[member].is_told = true
  edit secretary = @people[@club.secretary]
  if secretary.heard[member].is_told { return }
  secretary.heard[member].is_told = true
  secretary.heard[member].met_at = now
  secretary.waits_until = 0
}

// Whether the member is in, and off the phone. Someone who is out until 24:00 doesn't come back.
fn Replay.can_act(self, id: Id, now: Minute) -> Bool {
  @people[id].free_at <= now and not @absences.any(away => {
    away.member == id and away.hours.from <= now and (now < away.hours.to or away.hours.to == 1440)
  })
}

// An overdue branch is taken back in the first minute that its lender can act, unless their own
// list's time is up by then. A call that comes in that minute may get to them first.
fn Replay.check_reclaims(edit self, id: Id, now: Minute, taken: [Branch], is_called: Bool) {
  if @people[id].duty is some(late) and late.due < now { @people[id].duty = none }
  if @people[id].duty is none or not @can_act(id, now) {
    expect taken.is_empty()
    return
  }

  if is_called and taken.is_empty() { return }
  edit duty = @people[id].duty else panic("they have a list")
  expect taken == duty.lent.filter(branch => branch.due <= now)
  for branch in taken { duty.take_back(branch) }
  if @follows_up { duty.unchased += taken }
  for branch in taken {
    @people[id].heard[branch.head].missed_at.add(now)
    @people[id].waits_until = 0
  }
}

fn Replay.fits_hours(self, id: Id, now: Minute) -> Bool {
  hours = @club.members[id].hours
  hours.from <= now and now + 3 <= hours.to
}

fn Replay.direct_step(self, id: Id, debt: Debt, now: Minute) -> Step {
  start = match debt.tries {
    [] => now
    [first] => first + 15
    [_, second] => second + 45
    else => return :idle
  }

  if now < start { return :wait_until(start) }
  has_time = @fits_hours(id, now) and @fits_hours(@club.secretary, now)
  if has_time and @people[id].calls_left > 0 {
    :dial(Dial { to: @club.secretary, purpose: :direct })
  } else {
    :idle
  }
}

// The place, among the lists that the member has taken back, of the one to chase now.
fn Replay.next_chase(self, id: Id, duty: Duty, now: Minute) -> Size? {
  person = @people[id]
  if person.calls_left == 0 or not @fits_hours(id, now) { return none }
  if duty.lender is not none and (person.calls_left == 1 or now + 3 > duty.due - 6) { return none }
  duty.unchased.find_where(branch => {
    @fits_hours(branch.head, now) and not branch.names.all(name => person.heard[name].is_told)
  })
}

// The member calls the longest branch whose head can be called, or of several the one whose head's
// hours end soonest. They report once there's nothing left to do or to wait for.
fn Replay.next_step(self, id: Id, now: Minute) -> Step {
  person = @people[id]
  if person.debt is some(debt) and (debt.is_lender_missed or now + 3 > debt.due) {
    return @direct_step(id, debt, now)
  }

  duty = person.duty else return :idle
  if @next_chase(id, duty, now) is some(at) {
    return :dial(Dial { to: duty.unchased[at].head, purpose: :chase })
  }

  from = max(now, @club.members[id].hours.from)
  budget = if duty.lender is none {
    Budget { caller: id, calls: person.calls_left, from, until: duty.due }
  } else {
    Budget { caller: id, calls: person.calls_left - 1, from, until: duty.due - 6 }
  }

  proposals = plain_divide(@club, person.notes(), duty.in_hand, budget, duty.is_from_trade)
  expect divide(@club, person.notes(), duty.in_hand, budget, duty.is_from_trade) == proposals
  choices = proposals.map(proposal => {
    head = proposal.branch.head
    (max(max(from, @club.members[head].hours.from), person.heard[head].next_try()), proposal.branch)
  })

  first = choices.min_by(((start, branch)) => {
    (start, -branch.names.size, @club.members[branch.head].hours.to)
  })

  if first is some((start, branch)) {
    if now < start { return :wait_until(start) }
    return :dial(Dial {
      to: branch.head,
      purpose: if branch.names.size > 1 { :list(branch) } else { :news },
    })
  }

  lender = duty.lender else return :idle
  if duty.lent.map(branch => branch.due).min() is some(due) { return :await_report(due) }
  if duty.report_missed_at is some(missed_at) and now < (missed_at + duty.due) / 2 {
    return :wait_until((missed_at + duty.due) / 2)
  }

  has_time = now + 3 <= duty.due and @fits_hours(id, now) and @fits_hours(lender, now)
  if has_time and person.calls_left > 0 {
    :dial(Dial { to: lender, purpose: :report })
  } else {
    :idle
  }
}

fn Replay.follow_miss(edit self, call: Call) {
  edit caller = @people[call.caller]
  match call.purpose {
    :news | :list(_) => caller.heard[call.callee].missed_at.add(call.start)
    :report => {
      if edit caller.duty is some(duty) { duty.report_missed_at = call.start }
      if edit caller.debt is some(debt) { debt.is_lender_missed = debt.lender != @club.secretary }
    }
    :direct => if edit caller.debt is some(debt) { debt.tries.push(call.start) }
    :chase => {}
  }
}

fn Replay.follow_report(edit self, call: Call) {
  expect call.outcome is :reported
  edit duty = @people[call.callee].duty else panic("a report went to someone with no list")
  branch = duty.lent.first_where(lent => lent.head == call.caller) else panic("nothing was lent")
  expect call.end <= branch.due
  duty.take_back(branch)
  @people[call.caller].duty = none
  @people[call.caller].debt = none
}

// It counts as the report on a list that the secretary lent herself, if that's still out.
fn Replay.follow_direct(edit self, call: Call) {
  expect call.outcome is :reported
  debt = @people[call.caller].debt.take() else panic("no report was owed")
  @people[call.caller].duty = none
  if debt.lender != call.callee { return }
  edit duty = @people[call.callee].duty else panic("the secretary has no list")
  if duty.lent.first_where(lent => (lent.head, lent.due) == (call.caller, debt.due))
      is some(branch) {
    duty.take_back(branch)
  }
}

fn Replay.follow_offer(edit self, call: Call, branch: Branch) {
  edit callee = @people[call.callee]
  is_working = callee.duty is some(other) and call.end <= other.due
  if is_working or callee.calls_left < 2 {
    expect call.outcome is :confirmed
    return
  }

  expect call.outcome is :took_list
  if @follows_up { callee.debt = Debt { lender: call.caller, due: branch.due } }
  callee.duty = Duty {
    lender: call.caller,
    due: branch.due,
    in_hand: branch.names,
    is_from_trade: branch.is_from_trade,
  }

  edit duty = @people[call.caller].duty else panic("a branch came from someone with no list")
  expect duty.in_hand.has_all(branch.names)
  duty.in_hand.remove_all(branch.names)
  duty.lent.push(branch)
}

fn Replay.follow_conversation(edit self, call: Call) {
  subjects: List<Id> = match call.purpose {
    :news | :chase => []
    :list(branch) => branch.names.keys()
    :report | :direct => @everyone()
  }

  @people[call.callee].learn_from(copy @people[call.caller], subjects)
  if call.notice < @people[call.callee].notice {
    expect call.outcome is :outdated
    @people[call.caller].hear(@people[call.callee].notice)
  } else if call.purpose is :report {
    @follow_report(call)
  } else if call.purpose is :direct {
    @follow_direct(call)
  } else if call.purpose is :chase {
    expect call.outcome is :collected
    @people[call.caller].learn_from(copy @people[call.callee], @everyone())
    @people[call.callee].debt = none
    @people[call.callee].duty = none
  } else {
    @people[call.callee].heard[call.callee].is_told = true
    @people[call.caller].learn_from(copy @people[call.callee], @everyone())
    if call.purpose is :list(branch) {
      @follow_offer(call, branch)
    } else {
      expect call.outcome is :confirmed
    }
  }
}

fn Replay.follow_call(edit self, call: Call) {
  expect @next_step(call.caller, call.start)
    == :dial(Dial { to: call.callee, purpose: call.purpose })
  if call.purpose is :chase and @people[call.caller].duty is some(duty) {
    at = @next_chase(call.caller, duty, call.start) else panic("there's nothing to chase")
    @people[call.caller].duty = Duty { ..duty, unchased: duty.unchased[at + 1..] }
  }

  for id in [call.caller, call.callee] {
    @people[id].free_at = call.end
    @people[id].waits_until = 0
  }

  @people[call.callee].rung_at = call.start
  edit caller = @people[call.caller]
  expect call.notice == caller.notice
  caller.calls_left -= 1
  caller.heard[call.caller].calls_made += 1
  if call.outcome is :no_answer | :cut_off {
    @follow_miss(call)
  } else {
    @follow_conversation(call)
  }
}

// The record doesn't show whether someone was holding when their own phone rang.
fn Person.may_have_held(self, at: Minute) -> Bool { @held_at == at or @rung_at == at }

// A direct report is the minute's last call, and nobody with a better claim to the line is waiting.
fn Replay.check_turn_of_direct(self, call: Call, later: [Call]) {
  expect later.is_empty()
  now = call.start
  var waiting = List<(Int, Id)>()
  for id, person in @people {
    if now < person.waits_until or not @can_act(id, now) { continue }
    :dial(dial) = @next_step(id, now) else continue
    if dial.purpose is :direct {
      waiting.push((-person.heard.count(hearsay => hearsay.is_told), id))
    } else {
      expect @people[dial.to].free_at > now
    }
  }

  expect waiting.min() is some((_, first)) and first == call.caller
}

// Someone who could act this minute, and didn't, had no call to make or found the line engaged.
// If they were already holding, no new call took the line ahead of them.
fn Replay.check_nobody_dawdles(edit self, now: Minute, calls: [Call]) {
  new_calls = calls.filter(call => not @people[call.caller].may_have_held(now - 1))
  for id in 0..@people.size {
    if now < @people[id].waits_until or not @can_act(id, now) { continue }
    match @next_step(id, now) {
      :dial(dial) => {
        expect @people[dial.to].free_at > now
        if dial.purpose is :direct { continue }
        if @people[id].held_at == now - 1 {
          expect not new_calls.any(call => call.caller == dial.to or call.callee == dial.to)
        }

        @people[id].held_at = now
      }
      :wait_until(time) | :await_report(time) => @people[id].waits_until = time
      :idle => @people[id].waits_until = Int.max_value()
    }
  }
}

fn check_day(scenario: Scenario, day: Day, follows_up: Bool = false) {
  club = scenario.club
  var replay = Replay {
    club,
    follows_up,
    absences: scenario.absences + day.silences,
    people: club.members.map(member => Person {
      heard: List.filled(club.members.size, Hearsay {}),
      calls_left: member.limit,
    }),
  }

  for now in 0..=1440 {
    for index, notice in scenario.notices {
      if notice.issued_at == now { replay.announce(index + 1) }
    }

    for meeting in scenario.meetings {
      if meeting.at == now { replay.meet(meeting.member, now) }
    }

    calls = day.exchange.calls.filter(call => call.start == now)
    reclaims = day.reclaims.filter(reclaim => reclaim.at == now)
    for id in 0..club.members.size {
      taken = reclaims.filter(reclaim => reclaim.by == id).map(reclaim => reclaim.branch)
      replay.check_reclaims(id, now, taken, is_called: calls.any(call => call.callee == id))
    }

    for at, call in calls {
      if call.purpose is :direct { replay.check_turn_of_direct(call, calls[at + 1..]) }
      replay.follow_call(call)
    }

    replay.check_nobody_dawdles(now, calls)
  }

  for id, hearsay in replay.people[club.secretary].heard {
    mark = day.exchange.phones[club.secretary].notes.confirmations.get(id)
    expect (mark is not none) == hearsay.is_told
    expect hearsay.met_at == if mark?.is_in_person == true { mark?.at } else { none }
  }
}

test "each member does what the rules say, in the first minute that they can" (given: RandomDay) {
  scenario = given.scenario()
  for follows_up in [false, true] {
    check_day(scenario, play(scenario, given.odds(), follows_up), follows_up)
  }
}

// Member 18 lends a branch, and is out until after their own list's time is up.
test "a lender who comes back too late to take a list back still rings the secretary" {
  given = RandomDay {
    seed: 1440,
    size: 28,
    no_answer: 28,
    cut_off: 0,
    go_silent: none,
    is_late: false,
  }

  day = play(given.scenario(), given.odds(), follows_up: true)
  expect day.exchange.calls.any(
    call => (call.caller, call.start, call.purpose) == (18, 799, :direct)
  )
  check_day(given.scenario(), day, follows_up: true)
}

// With calls to spare and much bad luck, many members compete for the secretary's line.
test "each member does what the rules say when many reports have to be followed up" (
  given: RandomDay,
) {
  var scenario = RandomDay { ..given, size: 30, is_late: false }.scenario()
  for edit member in scenario.club.members { member.limit += 8 }
  odds = Odds { no_answer: 25, cut_off: 10, go_silent: 5, seed: given.seed }
  check_day(scenario, play(scenario, odds, follows_up: true), follows_up: true)
}

// In this chain 2's report to 1 is due at 10:39, and 1's own at 10:49. 2 goes out without
// reporting.
test "a lender who is out when a report falls due takes the list back on their return" {
  (back_at, reclaimed_at) = each((639, some(639)), (640, some(640)), (649, some(649)), (650, none))
  chain = scenario_of(club_of([[1], [2], [3], []]))
  scenario = with_absence(with_absence(chain, 2, 606, 1440), 1, 610, back_at)
  day = play(scenario)
  expect day.reclaims.first_where(reclaim => reclaim.by == 1)?.at == reclaimed_at
  check_day(scenario, day)
}
