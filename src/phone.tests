import ./samples { club_of }

// Member 0 knows 1 and 2. Both of them know 3, and 1 also knows 4.
fn small_club() -> Club { club_of([[1, 2], [3, 4], [3], [], []]) }

fn secretary(club: Club) -> Phone {
  var phone = Phone(0)
  phone.announce(club, 1)
  phone
}

fn Phone.next_dial(self, club: Club, now: Minute) -> Dial {
  :dial(dial) = @next_step(club, now) else panic("expected a call")
  dial
}

// Makes the caller's next call, which has to be to the callee.
fn talk(club: Club, edit caller: Phone, edit callee: Phone, now: Minute) -> Purpose {
  dial = caller.next_dial(club, now)
  expect dial.to == callee.id
  message = caller.place(dial)
  caller.hang_up(dial, callee.answer(club, message, now))
  dial.purpose
}

test "a list goes down, and its confirmations come back in the report" {
  club = club_of([[1], [2], []])
  var top = secretary(club), middle = Phone(1), last = Phone(2)
  expect top.next_step(club, 500) == :wait_until(600)
  expect talk(club, edit top, edit middle, 600) is :list(_)
  expect talk(club, edit middle, edit last, 603) == :news
  expect top.notes.is_told(1) and not top.notes.is_told(2)
  expect talk(club, edit middle, edit top, 606) == :report
  expect top.notes.confirmations[2] == Confirmation { member: 2, notice: 1, caller: 1, at: 603 }
  expect [top, middle, last].all(phone => phone.next_step(club, 609) == :idle)
}

test "the longest branch is first, and goes to another if its head doesn't answer" {
  club = small_club()
  var top = secretary(club)
  dial = top.next_dial(club, 600)
  expect dial.to == 1
  _ = top.place(dial)
  top.end_failed_call(club, dial, 600)
  expect top.next_dial(club, 601).purpose is :list(branch) and branch.names == Set.of([2, 3])
  expect top.notes.confirmations.is_empty()
}

test "a list is reclaimed when its report is overdue, and its holder stops" {
  club = small_club()
  var top = secretary(club), silent = Phone(1), other = Phone(2)
  :list(lent) = talk(club, edit top, edit silent, 600) else panic("expected a list")
  expect talk(club, edit top, edit other, 603) == :news
  expect top.next_step(club, 606) == :await_report(lent.due)
  expect top.reclaim(lent.due) == [lent]
  expect talk(club, edit top, edit other, lent.due) is :list(branch) and branch.names.has(3)
  expect silent.next_step(club, lent.due) == :idle
}

test "a member without the calls for a list confirms, and the caller keeps the list" {
  club = club_of([[1], [2], []], limit: 2)
  var top = secretary(club), spent = Phone { id: 1, calls_made: 1 }
  expect talk(club, edit top, edit spent, 600) is :list(_)
  expect top.notes.is_told(1) and top.job is some(job) and job.list.in_hand.size == 3
}

test "a report on an old notice marks nobody" {
  club = club_of([[1], [2], []])
  var top = secretary(club), middle = Phone(1), last = Phone(2)
  _ = talk(club, edit top, edit middle, 600)
  _ = talk(club, edit middle, edit last, 603)
  top.announce(club, 2)
  expect talk(club, edit middle, edit top, 606) == :report
  expect top.notes.confirmations.is_empty()
}

test "a caller with old news gets no confirmation, and drops their list" {
  club = small_club()
  var top = secretary(club), stale = Phone(1), fresh = Phone(3)
  _ = talk(club, edit top, edit stale, 600)
  fresh.hear(2)
  _ = talk(club, edit stale, edit fresh, 603)
  expect stale.notes.confirmations.is_empty() and stale.next_step(club, 606) == :idle
}

test "a report that isn't answered is tried again before it's due" {
  club = club_of([[1], [2], []])
  var top = secretary(club), middle = Phone(1), last = Phone(2)
  _ = talk(club, edit top, edit middle, 600)
  _ = talk(club, edit middle, edit last, 603)
  middle.end_failed_call(club, middle.next_dial(club, 606), 606)
  expect middle.next_step(club, 607) == :wait_until(621)
  expect talk(club, edit middle, edit top, 621) == :report
}
