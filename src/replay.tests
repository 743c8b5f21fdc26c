// Follows the record of a day a minute at a time, working out what each member has been told and
// handed. That says what they should do next, so it catches what's done late or never, as well as
// what's done wrong. It's written from NOTES.md, and shares no code with the phones.
import ./calling_list { Branch }
import ./club { Club, Id }
import ./exchange { Call }
import ./hours { Hours, Minute }
import ./network { Day, play }
import ./samples { RandomDay, club_of }
import ./scenario { Absence, Notice, Scenario }

// A list that a member answers for.
data Duty { lender: Id?, due: Minute, in_hand: Set<Id>, lent: List<Branch> = [] }

data Person { notice: Size = 0, duty: Duty? = none, calls_left: Int, free_at: Minute = 0 }

data Replay { club: Club, absences: List<Absence>, people: List<Person> }

fn Duty.take_back(edit self, branch: Branch) {
  expect @lent.has(branch)
  @lent.retain(other => other != branch)
  @in_hand.add_all(branch.names)
}

fn Person.hear(edit self, notice: Size) {
  if notice <= @notice { return }
  @notice = notice
  @duty = none
}

fn Replay.announce(edit self, notice: Size) {
  edit secretary = @people[@club.secretary]
  secretary.hear(notice)
  secretary.duty = Duty {
    lender: none,
    due: @club.members[@club.secretary].hours.to,
    in_hand: Set.of(List.filled_by(@club.members.size, id => Id(id))),
  }
}

// Whether the member is in, and off the phone.
fn Replay.can_act(self, id: Id, now: Minute) -> Bool {
  @people[id].free_at <= now
    and not @absences.any(away => away.member == id and away.hours.from <= now < away.hours.to)
}

// An overdue branch is taken back in the first minute that its lender can act, unless their own
// list's time is up by then. A call that comes in that minute may get to them first.
fn Replay.check_reclaims(edit self, id: Id, now: Minute, taken: [Branch], is_called: Bool) {
  if @people[id].duty is some(late) and late.due < now { @people[id].duty = none }
  if @people[id].duty is none or not @can_act(id, now) {
    expect taken.is_empty()
    return
  }

  if is_called and taken.is_empty() { return }
  edit duty = @people[id].duty else panic("they have a list")
  expect taken == duty.lent.filter(branch => branch.due <= now)
  for branch in taken { duty.take_back(branch) }
}

fn Replay.follow_report(edit self, call: Call) {
  expect call.outcome is :reported
  edit duty = @people[call.callee].duty else panic("a report went to someone with no list")
  branch = duty.lent.first_where(lent => lent.head == call.caller) else panic("nothing was lent")
  expect call.end <= branch.due
  duty.take_back(branch)
  @people[call.caller].duty = none
}

fn Replay.follow_offer(edit self, call: Call, branch: Branch) {
  edit callee = @people[call.callee]
  is_working = callee.duty is some(other) and call.end <= other.due
  if is_working or callee.calls_left < 2 {
    expect call.outcome is :confirmed
    return
  }

  expect call.outcome is :took_list
  callee.duty = Duty { lender: call.caller, due: branch.due, in_hand: branch.names }
  edit duty = @people[call.caller].duty else panic("a branch came from someone with no list")
  expect duty.in_hand.has_all(branch.names)
  duty.in_hand.remove_all(branch.names)
  duty.lent.push(branch)
}

fn Replay.follow_call(edit self, call: Call) {
  expect call.notice == @people[call.caller].notice
  @people[call.caller].calls_left -= 1
  for id in [call.caller, call.callee] { @people[id].free_at = call.end }
  if call.outcome is :no_answer | :cut_off { return }
  @people[call.callee].hear(call.notice)
  if call.notice < @people[call.callee].notice {
    expect call.outcome is :outdated
    @people[call.caller].hear(@people[call.callee].notice)
    return
  }

  match call.purpose {
    :news => expect call.outcome is :confirmed
    :list(branch) => @follow_offer(call, branch)
    :report => @follow_report(call)
  }
}

fn check_day(scenario: Scenario, day: Day) {
  club = scenario.club
  var replay = Replay {
    club,
    absences: scenario.absences + day.silences,
    people: club.members.map(member => Person { calls_left: member.limit }),
  }

  for now in 0..=1440 {
    for index, notice in scenario.notices {
      if notice.issued_at == now { replay.announce(index + 1) }
    }

    calls = day.exchange.calls.filter(call => call.start == now)
    reclaims = day.reclaims.filter(reclaim => reclaim.at == now)
    for id in 0..club.members.size {
      taken = reclaims.filter(reclaim => reclaim.by == id).map(reclaim => reclaim.branch)
      replay.check_reclaims(id, now, taken, is_called: calls.any(call => call.callee == id))
    }

    for call in calls { replay.follow_call(call) }
  }
}

test "each member does what the rules say, in the first minute that they can" (given: RandomDay) {
  scenario = given.scenario()
  check_day(scenario, play(scenario, given.odds()))
}

// In this chain 2's report to 1 is due at 10:39, and 1's own at 10:49. 2 goes out without
// reporting.
test "a lender who is out when a report falls due takes the list back on their return" {
  (back_at, reclaimed_at) = each((639, some(639)), (640, some(640)), (649, some(649)), (650, none))
  scenario = Scenario {
    club: club_of([[1], [2], [3], []]),
    notices: [Notice { issued_at: 600, text: "Moved." }],
    absences: [
      Absence { member: 2, hours: Hours { from: 606, to: 1440 } },
      Absence { member: 1, hours: Hours { from: 610, to: back_at } },
    ],
  }

  day = play(scenario)
  expect day.reclaims.first_where(reclaim => reclaim.by == 1)?.at == reclaimed_at
  check_day(scenario, day)
}
