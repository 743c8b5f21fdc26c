import random
import ./hours { Hours }
import ./notes { Confirmation }
import ./plain_plan { plain_divide }
import ./samples { club_of, random_numbers, with_limits }

// Member 0 divides the whole club at 10:00.
fn plan(club: Club, notes: Notes = Notes(), calls: Int = 9) -> List<Proposal> {
  everyone = Set.of(List.filled_by(club.members.size, id => Id(id)))
  divide(club, notes, everyone, Budget { caller: 0, calls, from: 600, until: 1200 })
}

fn shape(proposals: [Proposal]) -> Text {
  proposals
    .map(proposal => "{proposal.branch.head}:{proposal.branch.names.keys().sorted()}")
    .join(" ")
}

fn told(ids: [Id]) -> Notes {
  var notes = Notes()
  for member in ids {
    notes.mark_told(Confirmation { member, notice: 0, caller: 0, at: 600 })
  }

  notes
}

test "branches follow the numbers that people know, and the longest is first" {
  expect shape(plan(club_of([[1, 2], [], [3], [4], [], []]))) == "2:[2, 3, 4] 1:[1]"
}

test "a member with a list keeps one call for the report" {
  expect shape(plan(club_of([[1], [2, 3, 4], [], [], []], limit: 3))) == "1:[1, 2, 3]"
  expect plan(club_of([[1], []]), calls: 0).is_empty()
}

test "the branch of someone who didn't answer goes another way, if there is one" {
  var notes = Notes()
  notes.note_miss(1, 600)
  expect shape(plan(club_of([[1, 2], [3], [3], []]), notes)) == "2:[2, 3] 1:[1]"
  expect shape(plan(club_of([[1, 2], [3], [], []]), notes)) == "1:[1, 3] 2:[2]"
}

test "a member is tried again after 15 minutes, then after 45, and then no more" {
  var notes = Notes()
  for (missed_at, ready_at) in [(600, some(615)), (615, some(660)), (660, none)] {
    notes.note_miss(1, missed_at)
    expect plan(club_of([[1], []]), notes).first()?.ready_at == ready_at
  }
}

test "those who have been told are called again only to carry a list" {
  club = club_of([[1, 2], [], [3], [4], []])
  expect shape(plan(club, told([1, 2, 3]))) == "2:[2, 3, 4]"
  expect plan(club, told([1, 2, 3, 4])).is_empty()
}

test "a branch allows for someone whose hours start late" {
  var club = club_of([[1], [2], []])
  club.members[2].hours = Hours { from: 900, to: 1200 }
  expect plan(club)[0].branch.due == 903 + time_per_level + grace
}

test "nobody is given a name that they couldn't report on within their hours" {
  var club = club_of([[1], [2], []])
  club.members[1].hours.to = 612
  expect shape(plan(club)) == "1:[1, 2]" and plan(club)[0].branch.due == 612
  club.members[1].hours.to = 611
  expect shape(plan(club)) == "1:[1]"
}

// Member 1 knows nobody, and has the most calls, so the rehearsal rings them first.
fn with_dead_end(knows: [List<Size>]) -> Club {
  var club = club_of(knows, limit: 3)
  club.members[1].limit = 9
  club
}

test "someone who is passed over is reached another way, if there is one" {
  expect shape(plan(with_dead_end([[1, 2], [], [1, 3], []]), calls: 1)) == "2:[1, 2, 3]"
}

test "a call is only traded for two who are both left out" {
  expect shape(plan(with_dead_end([[1, 2], [], [1, 2]]), calls: 1)) == "1:[1]"
}

test "no call is traded for someone who has had a miss" {
  var notes = Notes()
  notes.note_miss(each(2, 3), 500)
  expect shape(plan(with_dead_end([[1, 2], [], [3], []]), notes, calls: 1)) == "1:[1]"
}

test "two calls that wait aren't put off to the same minute" {
  var club = with_dead_end([[1, 2, 3, 4], [], [], [5], [6], [], []])
  closes = each(644, 645)
  for id in [3, 4] { club.members[id].hours = Hours { from: 630, to: closes } }
  expect shape(plan(club, calls: 2))
    == if closes == 645 { "3:[3, 5] 4:[4, 6]" } else { "3:[3, 5] 1:[1]" }
}

test "a call that's kept for a late starter may be traded for one in an earlier minute" {
  var club = with_dead_end([[1, 2], [], [3, 4], [], []])
  club.members[1].hours.from = 1197
  proposals = plan(club, told([2]), calls: 1)
  expect shape(proposals) == "2:[2, 3, 4]" and proposals[0].branch.due == 639
}

test "a trade goes to someone untold ahead of a helper" {
  club = with_dead_end([[1, 2, 3], [], [4, 5], [6], [], [], []])
  expect shape(plan(club, told([2]), calls: 1)) == "3:[3, 6]"
}

// Each helper has one call, and knows a dead end whom a rehearsal would ring first.
test "two helpers aren't traded for each other without end" {
  club = club_of([[1, 2, 3], [], [1, 4], [1, 4], [5], []], limit: 2)
  expect shape(plan(club, told([2, 3]), calls: 1)) == "2:[2, 4, 5]"
}

// Member 1 is a dead end, so 7 is rung with a leftover call, and rings 2 with a spare one. That's
// traded for helper 3, who keeps their first minutes for 2, and so is due three minutes later.
test "a member who is displaced from a spare call keeps their place in a helper's numbers" {
  knows: List<List<Id>> = [[1, 7], [5], [], [2, 4, 6], [], [], [], [2, 3]]
  var club = with_limits(club_of(knows), [0, 9, 0, 3, 0, 0, 0, 2])
  club.members[5].hours.to = 601
  var notes = told([1, 3])
  notes.note_miss(7, 500)
  names = Set<Id>.of([1, 2, 3, 4, 5, 6, 7])
  budget = Budget { caller: 0, calls: 1, from: 600, until: 1200 }
  proposals = divide(club, notes, names, budget, is_from_trade: true)
  expect shape(proposals) == "7:[3, 4, 6, 7]" and proposals[0].branch.due == 655
  expect proposals == plain_divide(club, notes, names, budget, is_from_trade: true)
}

// What member 0 has to plan with.
data Situation {
  club: Club,
  notes: Notes,
  names: Set<Id>,
  budget: Budget,
  is_from_trade: Bool = false,
}

// Most have been told, and hours and calls are short.
fn random_endgame(edit rng: random.Rng) -> Situation {
  var club = club_of(random_numbers(edit rng, 9))
  for edit member in club.members[1..] {
    member.limit = rng.below(9)
    from = rng.between(560, 660)
    member.hours = Hours { from, to: from + rng.between(1, 200) }
  }

  everyone = List.filled_by(club.members.size, id => Id(id))
  var notes = told(everyone.filter(_ => rng.chance(0.7)))
  for id in everyone {
    notes.note_calls_made(id, rng.below(2))
    if rng.chance(0.2) {
      for miss in 0..rng.between(1, 3) { notes.note_miss(id, 590 + miss) }
    }
  }

  budget = Budget { caller: 0, calls: rng.below(4), from: 600, until: rng.between(610, 760) }
  Situation { club, notes, names: Set.of(everyone.filter(_ => rng.chance(0.9))), budget }
}

// The first minute at which the member could be rung, for a call that ends by `until`.
fn Situation.first_call(self, id: Id, from: Minute, until: Minute) -> Minute? {
  hours = @club.members[id].hours
  var start = max(from, hours.from)
  if @notes.misses_of(id) is some(misses) {
    if misses.count >= 3 { return none }
    start = max(start, misses.last_at + if misses.count == 1 { 15 } else { 45 })
  }

  if start + 3 <= min(until, hours.to) { start } else { none }
}

// Tries every chain of calls among these names that begins with the member.
fn Situation.leads_to_untold(self, id: Id, names: Set<Id>, from: Minute, until: Minute) -> Bool {
  if not names.has(id) { return false }
  start = @first_call(id, from, until) else return false
  if not @notes.is_told(id) { return true }
  member = @club.members[id]
  others = names.difference(Set.of([id]))
  member.limit - @notes.calls_made_by(id) >= 2 and member.knows.any(next => {
    @leads_to_untold(next, others, start + 3, min(until, member.hours.to) - 6)
  })
}

fn Situation.check_plan(self) {
  proposals = divide(@club, @notes, @names, @budget, @is_from_trade)
  expect proposals == plain_divide(@club, @notes, @names, @budget, @is_from_trade)
  expect proposals.size <= @budget.calls
  var left = @names.difference(Set.of([0]))
  for proposal in proposals {
    branch = proposal.branch
    expect @leads_to_untold(branch.head, branch.names, proposal.ready_at, branch.due)
    left.remove_all(branch.names)
  }

  if proposals.size == @budget.calls { return }
  for head in @club.members[0].knows {
    start = @first_call(head, @budget.from, @budget.until) else continue
    if @leads_to_untold(head, left, start, @budget.until) {
      expect proposals.any(proposal => proposal.ready_at <= start)
    }
  }
}

test "nobody with a call to spare waits or gives up while they have a way to someone untold" (
  seed: Int,
) {
  var rng = random.new(seed)
  for _ in 0..50 { random_endgame(edit rng).check_plan() }
}

// Many are still untold, and hours and calls are short.
fn random_midgame(edit rng: random.Rng) -> Situation {
  var club = club_of(random_numbers(edit rng, 12))
  everyone = List.filled_by(club.members.size, id => Id(id))
  for edit member in club.members {
    member.limit = rng.below(5)
    member.knows = rng.sample(everyone, rng.below(7))
    if rng.chance(0.4) { member.hours.from = rng.between(601, 620) }
    if rng.chance(0.4) { member.hours.to = member.hours.from + rng.between(1, 30) }
  }

  share_told = rng.float() * 0.6
  var notes = told(everyone.filter(_ => rng.chance(share_told)))
  for id in everyone.filter(_ => rng.chance(0.1)) { notes.note_miss(id, rng.between(580, 599)) }
  budget = Budget { caller: 0, calls: rng.between(1, 5), from: 600, until: rng.between(610, 700) }
  Situation { club, notes, names: Set.of(everyone), budget, is_from_trade: rng.chance(0.3) }
}

fn told_below(stops: [Stop], notes: Notes, at: Size) -> Int {
  var count = if notes.is_told(stops[at].member()) { 0 } else { 1 }
  for next in at + 1..stops.size {
    if stops[next].parent == at { count += told_below(stops, notes, next) }
  }

  count
}

fn Situation.stops_calling_at(self, stops: [Stop], at: Size) -> Minute {
  if at == 0 { return @budget.until }
  min(@stops_calling_at(stops, stops[at].parent), @club.members[stops[at].member()].hours.to) - 6
}

// Every minute at which the stop could start a call, without running into any of these.
fn Situation.free_minutes(self, stops: [Stop], at: Size, calls: [Stop]) -> List<Minute> {
  var minutes = List<Minute>()
  for start in stops[at].reached_at()..@stops_calling_at(stops, at) - 2 {
    if not calls.any(call => start < call.reached_at() < start + 6) { minutes.push(start) }
  }

  minutes
}

fn Situation.spare_calls_of(self, id: Id) -> Int {
  if id == 0 { @budget.calls } else { @club.members[id].limit - @notes.calls_made_by(id) - 1 }
}

// Whether a call to this member that starts then could tell so many of these names, up to two.
fn Situation.could_tell(
  self,
  count: Int,
  id: Id,
  names: [Id],
  start: Minute,
  until: Minute,
) -> Bool {
  if not names.has(id) or @first_call(id, start, until) != start { return false }
  more = if @notes.is_told(id) { count } else { count - 1 }
  if more == 0 { return true }
  if @spare_calls_of(id) < 1 { return false }
  member = @club.members[id]
  stops_at = min(until, member.hours.to) - 6
  untold = names.filter(name => name != id and not @notes.is_told(name))
  known = member.knows.filter(next => untold.has(next))
  for next in known {
    for time in start + 3..stops_at {
      if @first_call(next, time, stops_at) != time { continue }
      if @could_tell(more, next, untold, time, stops_at) { return true }
      has_second =
        known.any(other => other != next and @first_call(other, time + 3, stops_at) is not none)
      if has_second and @spare_calls_of(id) >= 2 { return true }
    }
  }

  false
}

// Every call in the plan can be made, and none that tells one person could tell two who are left
// out, at any minute that its caller would have free without it.
fn Situation.check_calls(self) {
  worth_calling = distances(@club, @notes, @names, 0)
  stops = make_plan(@club, @notes, worth_calling, @budget, @is_from_trade).stops
  left_out = @names.keys().filter(id => {
    @notes.misses_of(id) is none and not stops.any(stop => stop.member() == id)
  })

  for at in 1..stops.size {
    stop = stops[at]
    caller = @club.members[stops[stop.parent].member()]
    planned = stop.reached_at() - 3
    until = @stops_calling_at(stops, stop.parent)
    calls = stops[1..].filter(other => other.parent == stop.parent)
    expect caller.knows.has(stop.member()) and stops[stop.parent].reached_at() <= planned
    expect @first_call(stop.member(), planned, until) == planned
    expect calls.size <= if stop.parent == 0 { @budget.calls } else { caller.limit - 1 }

    // Only the first caller's leftover calls may share their minutes.
    overlapping = calls.count(other => planned < other.reached_at() < planned + 6)
    expect stop.parent == 0 or overlapping == 1
    expect told_below(stops, @notes, at) >= 1
    if told_below(stops, @notes, at) > 1 { continue }
    others = calls.filter(other => not planned < other.reached_at() < planned + 6)
    for start in @free_minutes(stops, stop.parent, others) {
      expect not caller.knows.any(head => @could_tell(2, head, left_out, start, until))
    }
  }
}

test "no plan spends a call on one person that could tell two whom it leaves out" (seed: Int) {
  var rng = random.new(seed)
  for _ in 0..50 {
    game = random_midgame(edit rng)
    game.check_calls()
    game.check_plan()
  }
}

// Nobody in the plan with a call to spare has a free minute in which to ring someone who is left
// out, and who is untold or could ring someone untold.
fn Situation.check_spare_calls(self) {
  worth_calling = distances(@club, @notes, @names, 0)
  stops = make_plan(@club, @notes, worth_calling, @budget, @is_from_trade).stops
  left_out = @names.difference(Set.of(stops.map(stop => stop.member())))
  for at, stop in stops {
    calls = stops[1..].filter(other => other.parent == at)
    if calls.size >= @spare_calls_of(stop.member()) { continue }
    until = @stops_calling_at(stops, at)
    for id in @club.members[stop.member()].knows.filter(id => left_out.has(id)) {
      member = @club.members[id]
      for start in @free_minutes(stops, at, calls) {
        if @first_call(id, start, until) != start { continue }
        expect @notes.is_told(id)
        if @spare_calls_of(id) < 1 { continue }
        for next in member.knows.filter(next => left_out.has(next) and not @notes.is_told(next)) {
          expect @first_call(next, start + 3, min(until, member.hours.to) - 6) is none
        }
      }
    }
  }
}

test "no plan leaves out someone whom its unused calls and minutes could tell" (seed: Int) {
  var rng = random.new(seed)
  for _ in 0..50 {
    random_midgame(edit rng).check_spare_calls()
    random_endgame(edit rng).check_spare_calls()
  }
}
