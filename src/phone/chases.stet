// With follow-up, a lender who takes back a list rings its head to ask for the report.
part of phone

// A chase comes out of the same calls and time as the list, so it spares those for the report.
fn Phone.chase_step(self, club: Club, job: Job, now: Minute) -> Step? {
  budget = @budget(club, job, now)
  if budget.calls <= 0 or now + call_length > budget.until { return none }
  overdue = try job.to_chase.first_where(branch => {
    @may_call(club, branch.head, now) and branch.names.any(id => not @notes.is_told(id))
  })

  :dial(Dial { to: overdue.head, purpose: :chase })
}

// A head who is chased hands over all that a report would carry, and owes nothing more.
fn Phone.answer_chase(edit self) -> Reply {
  @direct = none
  Reply { takes_list: false, notes: @notes }
}

// A list is chased once, whatever comes of it.
fn Phone.end_chase(edit self, head: Id) {
  if edit @job is some(job) { job.to_chase.retain(branch => branch.head != head) }
}
