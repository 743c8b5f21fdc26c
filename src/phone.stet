// The rules that each member follows. A phone knows only the roster, the time and what it's been
// told, in calls or in person.
//
// A list is lent until a set time. Parts of it are lent on for less than that, so by the time a
// list is reclaimed everyone below has stopped, and no two callers ever work on the same name.
//
// This file has a phone's state and its choice of what to do next. Its parts have the calls
// themselves, and the rules on reports and chases.
part phone/calls, phone/reports, phone/chases

import ./budget { Budget, has_waited_for, report_time }
import ./calling_list { Branch, CallingList }
import ./club { Club, Id, call_length }
import ./hours { Minute }
import ./notes { Confirmation, Notes, NoticeNumber }
import ./planner

// A call gives just the news, or the news and a list, or reports on a list. A direct report goes to
// the secretary, in place of one that didn't get through, and a chase asks for one that's overdue.
pub type Purpose = news | list(Branch) | report | direct | chase

pub fn Purpose.gives_news(self) -> Bool { self is :news | :list(_) }

// Whether a call like this passes on what the caller knows about that member.
pub spec fn Purpose.is_about(self, id: Id) -> Bool {
  match self {
    :news | :chase => false
    :list(branch) => branch.names.has(id)
    :report | :direct => true
  }
}

pub data Dial { to: Id, purpose: Purpose }

pub type Step =
  | dial(Dial)
  | wait_until(Minute)
  | await_report(Minute)  // Nobody in hand can be reached, and a report is due then.
  | idle

// The notes say which notice the speaker has, and carry any confirmations.
pub data Message { from: Id, purpose: Purpose, notes: Notes }
pub data Reply { takes_list: Bool, notes: Notes }

// A list to work through. Only the secretary's has nobody to report to.
data Job {
  list: CallingList,
  report_to: Id?,
  due: Minute,
  is_from_trade: Bool = false,
  next_report_at: Minute = 0,
  to_chase: List<Branch> = [],  // In the order that they were taken back.
}

pub type Phone {
  pub readonly id: Id,
  follows_up: Bool = false,
  pub readonly calls_made: Size = 0,
  pub readonly notes: Notes = Notes(),
  job: Job? = none,
  direct: DirectReport? = none,  // This outlasts the job that it's about.
}
  claim every method { @notes.keeps_marks_of(old @notes) }
  claim if @reports_to_nobody() { @direct is none }
  claim @follows_up or (@direct is none and @to_chase().is_empty())

// Whether the name is on this member's list, in their own hands or in a branch that they've lent.
pub spec fn Phone.answers_for(self, id: Id) -> Bool { @job is some(job) and job.list.has(id) }

spec fn Phone.has_same_names_as(self, earlier: Phone) -> Bool {
  every id: Id { @answers_for(id) == earlier.answers_for(id) }
}

spec fn Phone.lent(self) -> [Branch] {
  if @job is some(job) { job.list.handed_out } else { [] }
}

pub spec fn Phone.to_chase(self) -> [Branch] {
  if @job is some(job) { job.to_chase } else { [] }
}

pub spec fn Phone.knows_its_heads(self, club: Club) -> Bool {
  (every branch in @lent() { club.knows(@id, branch.head) })
    and every branch in @to_chase() { club.knows(@id, branch.head) }
}

pub spec fn Phone.has_list_until(self, time: Int) -> Bool { @job is some(job) and time <= job.due }

pub spec fn Phone.reports_to_nobody(self) -> Bool { @job is some(job) and job.report_to is none }

// A report goes to the list's lender, and a branch goes to its head, out of the names in hand.
pub spec fn Phone.list_allows(self, dial: Dial) -> Bool {
  job = @job else return dial.purpose is :direct and @direct is not none
  match dial.purpose {
    :news => job.list.in_hand.has(dial.to)
    :list(branch) => branch.head == dial.to
      and every id in branch.names { job.list.in_hand.has(id) }
    :report => job.report_to == dial.to
    :chase => any branch in job.to_chase { branch.head == dial.to }
    :direct => @direct is not none
  }
}

pub fn Phone.new(id: Id, follows_up: Bool = false) -> Phone { Phone { id, follows_up } }

fn Phone.drop_list(edit self) {
  @job = none
  @direct = none
}

// Any list for an older notice is dropped, so that old news stops spreading.
fn Phone.hear(edit self, notice: NoticeNumber) {
  if notice > @notes.notice { @drop_list() }
  @notes.hear(notice)
}

// The secretary starts on a notice, with the whole club as her list.
pub fn Phone.announce(edit self, club: Club, notice: NoticeNumber) {
  claim every id: Id { @answers_for(id) == (id < club.members.size) }
  claim @lent().is_empty()

  @drop_list()
  @hear(notice)
  everyone = Set.of(List.filled_by(club.members.size, id => Id(id)))
  @job = Job { list: CallingList(everyone), report_to: none, due: club.members[@id].hours.to }
}

// The secretary and the member both note a confirmation that's given in person.
pub fn Phone.note_in_person(edit self, mark: Confirmation) {
  claim @notes.notice == max(old @notes.notice, mark.notice)
  claim every other: Confirmation {
    if @notes.holds(other) { (old @notes).holds(other) or other == mark }
  }

  // Only a newer notice takes away a list, or a report that's owed.
  claim if mark.notice > (old @notes).notice {
    @job is none and @direct is none
  } else {
    identical(@job, old @job) and identical(@direct, old @direct)
  }

  @hear(mark.notice)
  @notes.mark_told(mark)
}

// Takes back the branches whose reports are overdue, and returns them. A list whose own time is up
// is dropped, since whoever lent it has taken it back.
pub fn Phone.reclaim(edit self, now: Minute) -> List<Branch> {
  claim if (old self).has_list_until(now) {
    @has_same_names_as(old self)
      and identical(@lent(), (old self).lent().filter(branch => now < branch.due))
      and identical(result, (old self).lent().filter(branch => branch.due <= now))
  }

  claim every branch in result { @notes.has_miss(branch.head, now) }

  // A list is only put down for a chase as it's taken back. A report that's owed is still owed.
  claim every branch in @to_chase() { (old self).to_chase().has(branch) or result.has(branch) }
  claim identical(@direct, old @direct)

  if @job is some(late) and now > late.due { @job = none }
  edit job = @job else return []
  overdue = job.list.reclaim(now)
  for branch in overdue { @notes.note_miss(branch.head, now) }
  if @follows_up { job.to_chase.extend(overdue) }
  overdue
}

fn Phone.calls_left(self, club: Club) -> Int { club.members[@id].limit - @calls_made }

fn Phone.may_call(self, club: Club, to: Id, now: Minute) -> Bool {
  @calls_left(club) > 0 and club.can_talk(@id, now) and club.can_talk(to, now)
}

fn Phone.budget(self, club: Club, job: Job, now: Minute) -> Budget {
  from = max(now, club.members[@id].hours.from)
  if job.report_to is none {
    return Budget { caller: @id, calls: @calls_left(club), from, until: job.due }
  }

  Budget { caller: @id, calls: @calls_left(club) - 1, from, until: job.due - report_time }
}

// A member works through their job. When that has no step left, they may still owe a direct report.
pub fn Phone.next_step(self, club: Club, now: Minute) -> Step {
  claim if result is :dial(dial) {
    @calls_made < club.members[@id].limit
      and club.can_talk(@id, now)
      and club.can_talk(dial.to, now)
      and @list_allows(dial)
  }

  claim if result is :dial(dial) and dial.purpose.gives_news() {
    dial.to != @id and club.knows(@id, dial.to) and has_waited_for(dial.to, @notes, now)
  }

  claim if result is :dial(dial) and dial.purpose is :direct {
    dial.to == club.secretary and @direct is some(direct) and direct.is_ready(now)
  }

  // Nobody gives up on a report while they have a call, a try and the hours to ring the secretary.
  claim if result is :idle
      and @direct is some(direct)
      and club.members.get(@id) is some(own)
      and club.members.get(club.secretary) is some(hers)
      and max(own.hours.from, hers.hours.from) <= now
      and @calls_made < own.limit {
    every later in now..min(own.hours.to, hers.hours.to) - 2 { not direct.is_ready(later) }
  }

  // A chase is for a confirmation that's missing, and leaves a call and six minutes for the report.
  claim if result is :dial(dial) and dial.purpose is :chase {
    (@reports_to_nobody()
        or (@calls_made + 2 <= club.members[@id].limit and @has_list_until(now + 9)))
      and any branch in @to_chase() {
        branch.head == dial.to and any id in branch.names { not @notes.is_told(id) }
      }
  }

  // A report ends by the time that it's due, so it's never on a list that's been reclaimed.
  claim if result is :dial(dial) and dial.purpose is :report { @has_list_until(now + call_length) }

  // While a branch is out, its lender doesn't report, give up, or wait past the time that it's due.
  claim every branch in @lent() {
    match result {
      :dial(dial) => dial.purpose is not :report | :direct
      :wait_until(time) | :await_report(time) => time <= branch.due
      :idle => false
    }
  }

  @job_step(club, now) else @direct_step(club, now) else :idle
}

// Chases come first, then the list's own calls, and the report once there's nothing left to wait
// for.
fn Phone.job_step(self, club: Club, now: Minute) -> Step? {
  job = try @job
  if @has_turned_to_secretary(now) and job.list.handed_out.is_empty() { return none }
  @chase_step(club, job, now) else @list_step(club, job, now) else @report_step(club, job, now)
}

// The list is divided afresh before each call. That's all it takes to cover for someone who didn't
// answer or report, as the notes now count against them. Returns none if there's nobody left whom
// this member can reach in time, and no report to wait for.
fn Phone.list_step(self, club: Club, job: Job, now: Minute) -> Step? {
  proposals =
    planner.divide(club, @notes, job.list.in_hand, @budget(club, job, now), job.is_from_trade)
  for proposal in proposals {
    branch = proposal.branch
    if proposal.ready_at <= now and @may_call(club, branch.head, now) {
      return :dial(Dial {
        to: branch.head,
        purpose: if branch.names.size > 1 { :list(branch) } else { :news },
      })
    }
  }

  var waits = proposals.map(proposal => proposal.ready_at)
  if job.list.next_due() is some(due) { waits.push(due) }
  time = try waits.min()
  if proposals.is_empty() { :await_report(time) } else { :wait_until(time) }
}
