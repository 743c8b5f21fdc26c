// What each end of a call says and notes, from placing it to hanging up.
part of phone

// Counts a call against the limit, and returns what to say if it's answered.
pub fn Phone.place(edit self, dial: Dial) -> Message {
  claim identical(@job, old @job) and identical(@direct, old @direct)

  // A report carries every confirmation that the caller has, and a list those of its own names.
  claim result.notes.notice == @notes.notice
  claim every id: Id {
    result.notes.is_told(id) == (@notes.is_told(id) and dial.purpose.is_about(id))
  }

  @calls_made += 1
  @notes.note_calls_made(@id, @calls_made)
  notes = match dial.purpose {
    :news | :chase => @notes.about(Set())
    :list(branch) => @notes.about(branch.names)
    :report | :direct => @notes
  }

  Message { from: @id, purpose: dial.purpose, notes }
}

pub fn Phone.answer(edit self, club: Club, message: Message, now: Minute) -> Reply {
  // The only confirmation that a phone makes is its own, of the notice that it's just been given.
  claim every mark: Confirmation {
    if @notes.holds(mark) {
      (old @notes).holds(mark)
        or message.notes.holds(mark)
        or ((mark.member, mark.notice, mark.caller, mark.at)
            == (@id, message.notes.notice, message.from, now)
          and not mark.is_in_person
          and message.purpose.gives_news()
          and result.notes.notice == message.notes.notice)
    }
  }

  claim every mark: Confirmation {
    if result.notes.holds(mark) { @notes.holds(mark) }
  }

  // It keeps every confirmation that it had or is given, and gives its own to a caller with news.
  spec is_confirming = message.purpose.gives_news() and message.notes.notice >= (old @notes).notice
  claim @notes.notice == max(old @notes.notice, message.notes.notice)
  claim every id: Id {
    @notes.is_told(id)
      == ((old @notes).shows_told(id, @notes.notice)
        or message.notes.shows_told(id, @notes.notice)
        or (is_confirming and id == @id))
  }

  claim result.notes.notice == @notes.notice
  spec is_collected = message.purpose is :chase and message.notes.notice >= (old @notes).notice
  claim every id: Id {
    result.notes.is_told(id) == ((is_confirming or is_collected) and @notes.is_told(id))
  }

  // Whoever takes a list gets all of it and nothing else, and owes it to the caller when it's due.
  claim if result.takes_list {
    message.purpose is :list(branch)
      and @job is some(job)
      and job.report_to == message.from
      and job.due == branch.due
      and every id: Id { job.list.has(id) == branch.names.has(id) }
  }

  // Only a newer notice can take away a list that there's still time to report on.
  spec is_newer = message.notes.notice > (old @notes).notice
  claim if (old self).has_list_until(now + call_length) and not is_newer { not result.takes_list }
  claim is_newer or result.takes_list or @has_same_names_as(old self)

  // With follow-up, a report is owed from when a list is taken until it's collected or out of date.
  claim if result.takes_list {
    if @follows_up { @direct is some(direct) and direct.tried_at.is_empty() }
  } else if is_newer or is_collected {
    @direct is none
  } else {
    identical(@direct, old @direct)
  }

  // A report brings back its own branch, and no other.
  claim if message.purpose is :report | :direct and message.notes.notice == (old @notes).notice {
    @has_same_names_as(old self)
      and identical(@lent(), (old self).lent().filter(branch => branch.head != message.from))
  }

  claim every branch in @to_chase() { (old self).to_chase().has(branch) }

  @hear(message.notes.notice)
  @notes.merge(message.notes)

  // A caller with old news gets no confirmation, and learns from the reply that there's newer.
  if message.notes.notice < @notes.notice { return @brief_reply() }

  match message.purpose {
    :news => @confirm(message.from, now, takes_list: false)
    :list(branch) => {
      takes_list = @can_take_list(club, now)
      if takes_list { @take_list(branch, message.from) }
      @confirm(message.from, now, takes_list)
    }
    :report | :direct => @receive_report(message.from)
    :chase => @answer_chase()
  }
}

// This only says which notice the member has.
fn Phone.brief_reply(self) -> Reply { Reply { takes_list: false, notes: @notes.about(Set()) } }

// All the notes go back, which rescues any confirmations that an earlier report failed to deliver.
fn Phone.confirm(edit self, caller: Id, now: Minute, takes_list: Bool) -> Reply {
  @notes.mark_told(Confirmation { member: @id, notice: @notes.notice, caller, at: now })
  Reply { takes_list, notes: @notes }
}

// It takes one call to pass the news on, and one to report.
fn Phone.can_take_list(self, club: Club, now: Minute) -> Bool {
  is_working = @job is some(job) and now + call_length <= job.due
  @calls_left(club) >= 2 and not is_working
}

fn Phone.take_list(edit self, branch: Branch, lender: Id) {
  @job = Job {
    list: CallingList(branch.names),
    report_to: lender,
    due: branch.due,
    is_from_trade: branch.is_from_trade,
  }

  if @follows_up { @direct = DirectReport(branch.due) }
}

// Ends a call that was answered. A branch only leaves this phone's hands once it's been accepted.
pub fn Phone.hang_up(edit self, dial: Dial, reply: Reply) {
  proved require @list_allows(dial)
  claim @notes.notice == max(old @notes.notice, reply.notes.notice)
  claim every id: Id {
    @notes.is_told(id)
      == ((old @notes).shows_told(id, @notes.notice) or reply.notes.shows_told(id, @notes.notice))
  }

  // The list stays whole until it's reported on, or its notice is replaced.
  claim if dial.purpose is not :report | :direct and reply.notes.notice <= (old @notes).notice {
    @has_same_names_as(old self)
      and if dial.purpose is :list(branch) and reply.takes_list {
        identical(@lent(), (old self).lent() + [branch])
      } else {
        identical(@lent(), (old self).lent())
      }
  }

  claim if dial.purpose is not :report | :direct and reply.notes.notice <= (old @notes).notice {
    identical(@direct, old @direct)
  }

  claim every branch in @to_chase() {
    (old self).to_chase().has(branch) and not (dial.purpose is :chase and branch.head == dial.to)
  }

  @hear(reply.notes.notice)
  @notes.merge(reply.notes)
  match dial.purpose {
    :news => {}
    :list(branch) => if reply.takes_list and edit @job is some(job) { job.list.hand_over(branch) }
    :report | :direct => @drop_list()
    :chase => @end_chase(dial.to)
  }
}

// Ends a call that rang out or was cut off.
pub fn Phone.end_failed_call(edit self, club: Club, dial: Dial, now: Minute) {
  claim @has_same_names_as(old self) and identical(@lent(), (old self).lent())
  claim if dial.purpose.gives_news() {
    @notes.has_miss(dial.to, now)
  } else {
    identical(@notes, old @notes)
  }

  claim every branch in @to_chase() {
    (old self).to_chase().has(branch) and not (dial.purpose is :chase and branch.head == dial.to)
  }

  // The report is still owed, and only a direct one uses up a try.
  claim if old @direct is some(earlier) {
    @direct is some(direct)
      and direct.tried_at
        == if dial.purpose is :direct { earlier.tried_at + [now] } else { earlier.tried_at }
  }

  match dial.purpose {
    :news | :list(_) => @notes.note_miss(dial.to, now)
    :report => @report_failed(club, dial.to, now)
    :direct => @direct_report_failed(now)
    :chase => @end_chase(dial.to)
  }
}
