// When a member reports, and to whom. A report goes to the list's lender, by the time that it's
// due. With follow-up, one that doesn't get through goes to the secretary instead, as a direct
// report.
part of phone

// The waits from the start of one try of a direct report to the next. There's none after the third.
const direct_waits = [15, 45]

// A report that goes to the secretary `from` that time, unless it has been delivered.
data DirectReport { from: Minute, tried_at: List<Minute> = [] }

// It starts in the first minute in which a report to the lender would end after it's due.
fn DirectReport.new(due: Minute) -> DirectReport { DirectReport { from: due - call_length + 1 } }

fn DirectReport.next_try(self) -> Minute? {
  latest = @tried_at.last() else return @from
  latest + try direct_waits.get(@tried_at.size - 1)
}

spec fn DirectReport.is_ready(self, now: Minute) -> Bool {
  match @tried_at.size {
    0 => now >= @from
    1 => now >= @tried_at[0] + 15
    2 => now >= @tried_at[1] + 45
    else => false
  }
}

// Returns none if there's no lender, or no call or time left in which to ring them.
fn Phone.report_step(self, club: Club, job: Job, now: Minute) -> Step? {
  lender = try job.report_to
  if now < job.next_report_at { return :wait_until(job.next_report_at) }
  if now + call_length > job.due or not @may_call(club, lender, now) { return none }
  :dial(Dial { to: lender, purpose: :report })
}

// With follow-up, a member turns to the secretary at once, unless she's the lender. Otherwise they
// wait for half of the time that's left, which spends few calls on someone who has gone out.
fn Phone.report_failed(edit self, club: Club, lender: Id, now: Minute) {
  if lender != club.secretary and edit @direct is some(direct) {
    direct.from = now
  } else if edit @job is some(job) {
    job.next_report_at = now + (job.due - now) / 2
  }
}

fn Phone.has_turned_to_secretary(self, now: Minute) -> Bool {
  @direct is some(direct) and direct.from <= now
}

// Returns none if no report is owed, or the member has to give up for want of a call, a try or
// time.
fn Phone.direct_step(self, club: Club, now: Minute) -> Step? {
  direct = try @direct
  start = max(now, try direct.next_try())
  if not @may_call(club, club.secretary, start) { return none }
  if now < start { return :wait_until(start) }
  :dial(Dial { to: club.secretary, purpose: :direct })
}

fn Phone.direct_report_failed(edit self, now: Minute) {
  if edit @direct is some(direct) { direct.tried_at.push(now) }
}

// A direct report only brings a branch back if it's the secretary who has lent it.
fn Phone.receive_report(edit self, head: Id) -> Reply {
  if edit @job is some(job) { job.list.take_back(head) }
  @brief_reply()
}
