// The rules that each member follows. A phone knows only the roster, the time and what it's been
// told, in calls or in person.
//
// A list is lent until a set time. Parts of it are lent on for less than that, so by the time a
// list is reclaimed everyone below has stopped, and no two callers ever work on the same name.
part phone/reports, phone/chases

import ./budget { Budget, has_waited_for, report_time }
import ./calling_list { Branch, CallingList }
import ./club { Club, Id, call_length }
import ./hours { Minute }
import ./notes { Confirmation, Notes, NoticeNumber }
import ./planner

// A call gives just the news, or the news and a list, or reports on a list. A direct report goes to
// the secretary, in place of one that didn't get through, and a chase asks for one that's overdue.
pub type Purpose = news | list(Branch) | report | direct | chase

pub fn Purpose.gives_news(self) -> Bool { self is :news | :list(_) }

// Whether a call like this passes on what the caller knows about that member.
pub spec fn Purpose.is_about(self, id: Id) -> Bool {
  match self {
    :news | :chase => false
    :list(branch) => branch.names.has(id)
    :report | :direct => true
  }
}

pub data Dial { to: Id, purpose: Purpose }

pub type Step =
  | dial(Dial)
  | wait_until(Minute)
  | await_report(Minute)  // Nobody in hand can be reached, and a report is due then.
  | idle

// The notes say which notice the speaker has, and carry any confirmations.
pub data Message { from: Id, purpose: Purpose, notes: Notes }
pub data Reply { takes_list: Bool, notes: Notes }

// A list to work through. Only the secretary's has nobody to report to.
data Job {
  list: CallingList,
  report_to: Id?,
  due: Minute,
  is_from_trade: Bool = false,
  next_report_at: Minute = 0,
  to_chase: List<Branch> = [],  // In the order that they were taken back.
}

pub type Phone {
  pub readonly id: Id,
  follows_up: Bool = false,
  pub readonly calls_made: Size = 0,
  pub readonly notes: Notes = Notes(),
  job: Job? = none,
  direct: DirectReport? = none,  // This outlasts the job that it's about.
}
  claim every method { @notes.keeps_marks_of(old @notes) }
  claim if @reports_to_nobody() { @direct is none }
  claim @follows_up or (@direct is none and @to_chase().is_empty())

// Whether the name is on this member's list, in their own hands or in a branch that they've lent.
pub spec fn Phone.answers_for(self, id: Id) -> Bool { @job is some(job) and job.list.has(id) }

spec fn Phone.has_same_names_as(self, earlier: Phone) -> Bool {
  every id: Id { @answers_for(id) == earlier.answers_for(id) }
}

spec fn Phone.lent(self) -> [Branch] {
  if @job is some(job) { job.list.handed_out } else { [] }
}

pub spec fn Phone.to_chase(self) -> [Branch] {
  if @job is some(job) { job.to_chase } else { [] }
}

pub spec fn Phone.knows_its_heads(self, club: Club) -> Bool {
  (every branch in @lent() { club.knows(@id, branch.head) })
    and every branch in @to_chase() { club.knows(@id, branch.head) }
}

pub spec fn Phone.has_list_until(self, time: Int) -> Bool { @job is some(job) and time <= job.due }

pub spec fn Phone.reports_to_nobody(self) -> Bool { @job is some(job) and job.report_to is none }

// A report goes to the list's lender, and a branch goes to its head, out of the names in hand.
pub spec fn Phone.list_allows(self, dial: Dial) -> Bool {
  job = @job else return dial.purpose is :direct and @direct is not none
  match dial.purpose {
    :news => job.list.in_hand.has(dial.to)
    :list(branch) => branch.head == dial.to
      and every id in branch.names { job.list.in_hand.has(id) }
    :report => job.report_to == dial.to
    :chase => any branch in job.to_chase { branch.head == dial.to }
    :direct => @direct is not none
  }
}

pub fn Phone.new(id: Id, follows_up: Bool = false) -> Phone { Phone { id, follows_up } }

fn Phone.drop_list(edit self) {
  @job = none
  @direct = none
}

// Any list for an older notice is dropped, so that old news stops spreading.
fn Phone.hear(edit self, notice: NoticeNumber) {
  if notice > @notes.notice { @drop_list() }
  @notes.hear(notice)
}

// The secretary starts on a notice, with the whole club as her list.
pub fn Phone.announce(edit self, club: Club, notice: NoticeNumber) {
  claim every id: Id { @answers_for(id) == (id < club.members.size) }
  claim @lent().is_empty()

  @drop_list()
  @hear(notice)
  everyone = Set.of(List.filled_by(club.members.size, id => Id(id)))
  @job = Job { list: CallingList(everyone), report_to: none, due: club.members[@id].hours.to }
}

// The secretary and the member both note a confirmation that's given in person.
pub fn Phone.note_in_person(edit self, mark: Confirmation) {
  claim @notes.notice == max(old @notes.notice, mark.notice)
  claim every other: Confirmation {
    if @notes.holds(other) { (old @notes).holds(other) or other == mark }
  }

  // Only a newer notice takes away a list, or a report that's owed.
  claim if mark.notice > (old @notes).notice {
    @job is none and @direct is none
  } else {
    identical(@job, old @job) and identical(@direct, old @direct)
  }

  @hear(mark.notice)
  @notes.mark_told(mark)
}

// Takes back the branches whose reports are overdue, and returns them. A list whose own time is up
// is dropped, since whoever lent it has taken it back.
pub fn Phone.reclaim(edit self, now: Minute) -> List<Branch> {
  claim if (old self).has_list_until(now) {
    @has_same_names_as(old self)
      and identical(@lent(), (old self).lent().filter(branch => now < branch.due))
      and identical(result, (old self).lent().filter(branch => branch.due <= now))
  }

  claim every branch in result { @notes.has_miss(branch.head, now) }

  // A list is only put down for a chase as it's taken back. A report that's owed is still owed.
  claim every branch in @to_chase() { (old self).to_chase().has(branch) or result.has(branch) }
  claim identical(@direct, old @direct)

  if @job is some(late) and now > late.due { @job = none }
  edit job = @job else return []
  overdue = job.list.reclaim(now)
  for branch in overdue { @notes.note_miss(branch.head, now) }
  if @follows_up { job.to_chase.extend(overdue) }
  overdue
}

fn Phone.calls_left(self, club: Club) -> Int { club.members[@id].limit - @calls_made }

fn Phone.may_call(self, club: Club, to: Id, now: Minute) -> Bool {
  @calls_left(club) > 0 and club.can_talk(@id, now) and club.can_talk(to, now)
}

fn Phone.budget(self, club: Club, job: Job, now: Minute) -> Budget {
  from = max(now, club.members[@id].hours.from)
  if job.report_to is none {
    return Budget { caller: @id, calls: @calls_left(club), from, until: job.due }
  }

  Budget { caller: @id, calls: @calls_left(club) - 1, from, until: job.due - report_time }
}

// A member works through their job. When that has no step left, they may still owe a direct report.
pub fn Phone.next_step(self, club: Club, now: Minute) -> Step {
  claim if result is :dial(dial) {
    @calls_made < club.members[@id].limit
      and club.can_talk(@id, now)
      and club.can_talk(dial.to, now)
      and @list_allows(dial)
  }

  claim if result is :dial(dial) and dial.purpose.gives_news() {
    dial.to != @id and club.knows(@id, dial.to) and has_waited_for(dial.to, @notes, now)
  }

  claim if result is :dial(dial) and dial.purpose is :direct {
    dial.to == club.secretary and @direct is some(direct) and direct.is_ready(now)
  }

  // Nobody gives up on a report while they have a call, a try and the hours to ring the secretary.
  claim if result is :idle
      and @direct is some(direct)
      and club.members.get(@id) is some(own)
      and club.members.get(club.secretary) is some(hers)
      and max(own.hours.from, hers.hours.from) <= now
      and @calls_made < own.limit {
    every later in now..min(own.hours.to, hers.hours.to) - 2 { not direct.is_ready(later) }
  }

  // A chase is for a confirmation that's missing, and leaves a call and six minutes for the report.
  claim if result is :dial(dial) and dial.purpose is :chase {
    (@reports_to_nobody()
        or (@calls_made + 2 <= club.members[@id].limit and @has_list_until(now + 9)))
      and any branch in @to_chase() {
        branch.head == dial.to and any id in branch.names { not @notes.is_told(id) }
      }
  }

  // A report ends by the time that it's due, so it's never on a list that's been reclaimed.
  claim if result is :dial(dial) and dial.purpose is :report { @has_list_until(now + call_length) }

  // While a branch is out, its lender doesn't report, give up, or wait past the time that it's due.
  claim every branch in @lent() {
    match result {
      :dial(dial) => dial.purpose is not :report | :direct
      :wait_until(time) | :await_report(time) => time <= branch.due
      :idle => false
    }
  }

  @job_step(club, now) else @direct_step(club, now) else :idle
}

// Chases come first, then the list's own calls, and the report once there's nothing left to wait
// for.
fn Phone.job_step(self, club: Club, now: Minute) -> Step? {
  job = try @job
  if @has_turned_to_secretary(now) and job.list.handed_out.is_empty() { return none }
  @chase_step(club, job, now) else @list_step(club, job, now) else @report_step(club, job, now)
}

// The list is divided afresh before each call. That's all it takes to cover for someone who didn't
// answer or report, as the notes now count against them. Returns none if there's nobody left whom
// this member can reach in time, and no report to wait for.
fn Phone.list_step(self, club: Club, job: Job, now: Minute) -> Step? {
  proposals =
    planner.divide(club, @notes, job.list.in_hand, @budget(club, job, now), job.is_from_trade)
  for proposal in proposals {
    branch = proposal.branch
    if proposal.ready_at <= now and @may_call(club, branch.head, now) {
      return :dial(Dial {
        to: branch.head,
        purpose: if branch.names.size > 1 { :list(branch) } else { :news },
      })
    }
  }

  var waits = proposals.map(proposal => proposal.ready_at)
  if job.list.next_due() is some(due) { waits.push(due) }
  time = try waits.min()
  if proposals.is_empty() { :await_report(time) } else { :wait_until(time) }
}

// Counts a call against the limit, and returns what to say if it's answered.
pub fn Phone.place(edit self, dial: Dial) -> Message {
  claim identical(@job, old @job) and identical(@direct, old @direct)

  // A report carries every confirmation that the caller has, and a list those of its own names.
  claim result.notes.notice == @notes.notice
  claim every id: Id {
    result.notes.is_told(id) == (@notes.is_told(id) and dial.purpose.is_about(id))
  }

  @calls_made += 1
  @notes.note_calls_made(@id, @calls_made)
  notes = match dial.purpose {
    :news | :chase => @notes.about(Set())
    :list(branch) => @notes.about(branch.names)
    :report | :direct => @notes
  }

  Message { from: @id, purpose: dial.purpose, notes }
}

pub fn Phone.answer(edit self, club: Club, message: Message, now: Minute) -> Reply {
  // The only confirmation that a phone makes is its own, of the notice that it's just been given.
  claim every mark: Confirmation {
    if @notes.holds(mark) {
      (old @notes).holds(mark)
        or message.notes.holds(mark)
        or ((mark.member, mark.notice, mark.caller, mark.at)
            == (@id, message.notes.notice, message.from, now)
          and not mark.is_in_person
          and message.purpose.gives_news()
          and result.notes.notice == message.notes.notice)
    }
  }

  claim every mark: Confirmation {
    if result.notes.holds(mark) { @notes.holds(mark) }
  }

  // It keeps every confirmation that it had or is given, and gives its own to a caller with news.
  spec is_confirming = message.purpose.gives_news() and message.notes.notice >= (old @notes).notice
  claim @notes.notice == max(old @notes.notice, message.notes.notice)
  claim every id: Id {
    @notes.is_told(id)
      == ((old @notes).shows_told(id, @notes.notice)
        or message.notes.shows_told(id, @notes.notice)
        or (is_confirming and id == @id))
  }

  claim result.notes.notice == @notes.notice
  spec is_collected = message.purpose is :chase and message.notes.notice >= (old @notes).notice
  claim every id: Id {
    result.notes.is_told(id) == ((is_confirming or is_collected) and @notes.is_told(id))
  }

  // Whoever takes a list gets all of it and nothing else, and owes it to the caller when it's due.
  claim if result.takes_list {
    message.purpose is :list(branch)
      and @job is some(job)
      and job.report_to == message.from
      and job.due == branch.due
      and every id: Id { job.list.has(id) == branch.names.has(id) }
  }

  // Only a newer notice can take away a list that there's still time to report on.
  spec is_newer = message.notes.notice > (old @notes).notice
  claim if (old self).has_list_until(now + call_length) and not is_newer { not result.takes_list }
  claim is_newer or result.takes_list or @has_same_names_as(old self)

  // With follow-up, a report is owed from when a list is taken until it's collected or out of date.
  claim if result.takes_list {
    if @follows_up { @direct is some(direct) and direct.tried_at.is_empty() }
  } else if is_newer or is_collected {
    @direct is none
  } else {
    identical(@direct, old @direct)
  }

  // A report brings back its own branch, and no other.
  claim if message.purpose is :report | :direct and message.notes.notice == (old @notes).notice {
    @has_same_names_as(old self)
      and identical(@lent(), (old self).lent().filter(branch => branch.head != message.from))
  }

  claim every branch in @to_chase() { (old self).to_chase().has(branch) }

  @hear(message.notes.notice)
  @notes.merge(message.notes)

  // A caller with old news gets no confirmation, and learns from the reply that there's newer.
  if message.notes.notice < @notes.notice { return @brief_reply() }

  match message.purpose {
    :news => @confirm(message.from, now, takes_list: false)
    :list(branch) => {
      takes_list = @can_take_list(club, now)
      if takes_list { @take_list(branch, message.from) }
      @confirm(message.from, now, takes_list)
    }
    :report | :direct => @receive_report(message.from)
    :chase => @answer_chase()
  }
}

// This only says which notice the member has.
fn Phone.brief_reply(self) -> Reply { Reply { takes_list: false, notes: @notes.about(Set()) } }

// All the notes go back, which rescues any confirmations that an earlier report failed to deliver.
fn Phone.confirm(edit self, caller: Id, now: Minute, takes_list: Bool) -> Reply {
  @notes.mark_told(Confirmation { member: @id, notice: @notes.notice, caller, at: now })
  Reply { takes_list, notes: @notes }
}

// It takes one call to pass the news on, and one to report.
fn Phone.can_take_list(self, club: Club, now: Minute) -> Bool {
  is_working = @job is some(job) and now + call_length <= job.due
  @calls_left(club) >= 2 and not is_working
}

fn Phone.take_list(edit self, branch: Branch, lender: Id) {
  @job = Job {
    list: CallingList(branch.names),
    report_to: lender,
    due: branch.due,
    is_from_trade: branch.is_from_trade,
  }

  if @follows_up { @direct = DirectReport(branch.due) }
}

// Ends a call that was answered. A branch only leaves this phone's hands once it's been accepted.
pub fn Phone.hang_up(edit self, dial: Dial, reply: Reply) {
  proved require @list_allows(dial)
  claim @notes.notice == max(old @notes.notice, reply.notes.notice)
  claim every id: Id {
    @notes.is_told(id)
      == ((old @notes).shows_told(id, @notes.notice) or reply.notes.shows_told(id, @notes.notice))
  }

  // The list stays whole until it's reported on, or its notice is replaced.
  claim if dial.purpose is not :report | :direct and reply.notes.notice <= (old @notes).notice {
    @has_same_names_as(old self)
      and if dial.purpose is :list(branch) and reply.takes_list {
        identical(@lent(), (old self).lent() + [branch])
      } else {
        identical(@lent(), (old self).lent())
      }
  }

  claim if dial.purpose is not :report | :direct and reply.notes.notice <= (old @notes).notice {
    identical(@direct, old @direct)
  }

  claim every branch in @to_chase() {
    (old self).to_chase().has(branch) and not (dial.purpose is :chase and branch.head == dial.to)
  }

  @hear(reply.notes.notice)
  @notes.merge(reply.notes)
  match dial.purpose {
    :news => {}
    :list(branch) => if reply.takes_list and edit @job is some(job) { job.list.hand_over(branch) }
    :report | :direct => @drop_list()
    :chase => @end_chase(dial.to)
  }
}

// Ends a call that rang out or was cut off.
pub fn Phone.end_failed_call(edit self, club: Club, dial: Dial, now: Minute) {
  claim @has_same_names_as(old self) and identical(@lent(), (old self).lent())
  claim if dial.purpose.gives_news() {
    @notes.has_miss(dial.to, now)
  } else {
    identical(@notes, old @notes)
  }

  claim every branch in @to_chase() {
    (old self).to_chase().has(branch) and not (dial.purpose is :chase and branch.head == dial.to)
  }

  // The report is still owed, and only a direct one uses up a try.
  claim if old @direct is some(earlier) {
    @direct is some(direct)
      and direct.tried_at
        == if dial.purpose is :direct { earlier.tried_at + [now] } else { earlier.tried_at }
  }

  match dial.purpose {
    :news | :list(_) => @notes.note_miss(dial.to, now)
    :report => @report_failed(club, dial.to, now)
    :direct => @direct_report_failed(now)
    :chase => @end_chase(dial.to)
  }
}
