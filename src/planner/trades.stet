// How a plan trades a lone call, which tells just one person, for one that tells two whom it left
// out. The new call goes to one of two kinds of head:
//
// - Someone untold, who is one of the two and rings the other: `finds_two_by_untold`.
// - A helper, who rings both, or rings one who rings the other: `find_two_by_helper`.
//
// Each of those searches answers to the spec function in rules.stet whose name has the same ending.
part of planner

// No call is traded for the sake of someone who has had a miss.
fn Plan.is_worth_a_trade(self, id: Id) -> Bool {
  not @notes.is_told(id) and @notes.misses_of(id) is none
}

// Whether this member counts as one of the two, in a trade that takes the call from `displaced`.
//
// As a rule only those who are left out count. But a list from a plan with a trade lacks the name
// that the lender passed over, so the lone call here may be to one of the very two whom the lender
// traded for. On such a list the displaced member counts too, or that trade would be undone.
fn Plan.is_gain(self, id: Id, displaced: Id) -> Bool {
  (@unplaced.has(id) or (@is_from_trade and id == displaced)) and @is_worth_a_trade(id)
}

// Whether the caller could tell any of these names but `first`.
fn Plan.finds_second(self, caller: Budget, names: [Id], first: Id, displaced: Id) -> Bool {
  claim every id in names {
    if caller.calls > 0 and id != first and @can_tell(id, caller.from, caller.until) { result }
  }

  caller.calls > 0 and names.any(id => {
    id != first and @is_gain(id, displaced) and first_chance(@club, @notes, caller, id) is not none
  })
}

// Whether a call to an untold `head` that starts then would tell them, and someone else through
// them.
fn Plan.finds_two_by_untold(self, caller: Budget, head: Id, start: Minute, displaced: Id) -> Bool {
  claim if @can_tell_two_by_untold(head, start, caller.until) { result }

  if not @unplaced.has(head) or not @is_worth_a_trade(head) { return false }
  handed = caller.handed_to(@club, @notes, head, start + call_length)
  @finds_second(handed, @club.members[head].knows, head, displaced)
}

// Whom a helper should ring first, and when, so that either of them can then tell a second.
fn Plan.find_two_by_helper(self, helper: Budget, displaced: Id) -> (Id, Minute)? {
  claim if result is some((first, _)) { @is_gain(first, displaced) }
  claim if result is none and @club.members.get(helper.caller) is some(member) {
    every first in member.knows {
      not @can_tell_two_by_helper(first, member.knows, helper.calls, helper.from, helper.until)
    }
  }

  if helper.calls <= 0 or @leads_of(helper.caller).is_empty() { return none }
  var names = copy @leads_of(helper.caller)
  if @is_from_trade and @club.members[helper.caller].knows.has(displaced) { names.push(displaced) }
  var choices = List<(Id, Minute)>()
  for done, id in names {
    invariant every choice in choices { @is_gain(choice.0, displaced) }
    invariant if choices.is_empty() and @club.members.get(helper.caller) is some(member) {
      every tried in names[..done] {
        not @can_tell_two_by_helper(tried, member.knows, helper.calls, helper.from, helper.until)
      }
    }

    if not @is_gain(id, displaced) { continue }
    start = first_chance(@club, @notes, helper, id) else continue
    rest = Budget { ..helper, calls: helper.calls - 1, from: start + call_length }
    if @finds_second(rest, names, id, displaced)
        or @finds_two_by_untold(helper, id, start, displaced) {
      choices.push((id, start))
    }
  }

  // A tie goes to the earlier name. The displaced member is last, unless they only joined the plan
  // after the leads were found.
  choices.min_by(((id, start)) => (start, -spare_calls(@club, @notes, id)))
}

// If a call to `head` that starts then would tell two, writes it down with all that follows.
fn Plan.try_to_tell_two(edit self, caller: Size, head: Id, start: Minute, displaced: Id) -> Bool {
  proved require if caller == 0 { @club.knows(@budget.caller, head) }
  claim if not result { identical(self, old self) }
  claim if not result {
    every later: Minute {
      if later >= start { not @can_tell_two(@stops[caller].budget, head, later) }
    }
  }

  budget = @stops[caller].budget
  if not @unplaced.has(head) { return false }
  if not @notes.is_told(head) {
    if not @finds_two_by_untold(budget, head, start, displaced) { return false }
    @rehearse(@add_call(caller, head, start))
    return true
  }

  // A rehearsal might give the helper's one call to a dead end, and the trade would gain nothing.
  handed = budget.handed_to(@club, @notes, head, start + call_length)
  (first, time) = @find_two_by_helper(handed, displaced) else return false
  helper = @add_call(caller, head, start)
  if first == displaced {
    // They're still in the plan, so their minutes are kept until the next round.
    @stops[helper].diary.book(time)
  } else {
    _ = @add_call(helper, first, time)
  }

  @rehearse(helper)
  true
}

// Those whom the stop might ring in a trade: the untold first, then the soonest, then by calls.
fn Plan.prospects_of(self, stop: Stop) -> List<Id> {
  claim every id in result { @club.knows(stop.member(), id) }
  claim every head: Id {
    every start: Minute {
      if @can_tell_two(stop.budget, head, start) { result.has(head) }
    }
  }

  @club.members[stop.member()].knows
    .filter(id => {
      @unplaced.has(id) and @notes.misses_of(id) is none and not @club.members[id].knows.is_empty()
    })
    .sorted_by(id => {
      opens = max(stop.reached_at(), @club.members[id].hours.from)
      (@notes.is_told(id), opens, -spare_calls(@club, @notes, id))
    })
}

// The stops that each stop calls.
fn callees_of(stops: [Stop]) -> List<List<Size>> {
  claim result.size == stops.size
  claim every caller, called in result {
    every at: Size {
      called.has(at) == (1 <= at < stops.size and stops[at].parent == caller)
    }
  }

  var callees = List.filled(stops.size, List<Size>())
  for next in 1..stops.size { callees[stops[next].parent].push(next) }
  callees
}

// Whether none of these heads would tell two, in a call that replaces one that the stop has
// planned.
spec fn Plan.has_no_trade(self, stop: Stop, planned: Int, heads: [Id]) -> Bool {
  every head in heads {
    every start: Minute {
      if stop.diary.is_free_without(planned, start) { not @can_tell_two(stop.budget, head, start) }
    }
  }
}

// Trades what it can of the lone calls that a caller has planned for one minute, from the last to
// the first. Leftover calls can share a minute by the thousand, so they share one pass through the
// heads.
fn Plan.trade_minute(
  edit self,
  caller: Size,
  planned: Minute,
  lone: [Size],
  heads: [Id],
) -> List<Size> {
  proved require if caller == 0 {
    every head in heads { @club.knows(@budget.caller, head) }
  }

  claim if result.is_empty() { identical(self, old self) }
  claim if result.is_empty() and not lone.is_empty() {
    @has_no_trade(@stops[caller], planned, heads)
  }

  var passed_over = List<Size>()
  if lone.is_empty() { return passed_over }
  var diary = @stops[caller].diary.without(planned)
  for done, head in heads {
    // Until there's a trade, none of the heads that were tried tells two in a free minute.
    invariant if passed_over.is_empty() { @has_no_trade(@stops[caller], planned, heads[..done]) }
    invariant if passed_over.is_empty() {
      identical(self, old self) and every time: Minute {
        if @stops[caller].diary.is_free_without(planned, time) { diary.is_free(time) }
      }
    }

    if passed_over.size == lone.size { break }
    at = lone[lone.size - 1 - passed_over.size]
    start = diary.first_free(@club.members[head].hours.from)
    if not @try_to_tell_two(caller, head, start, displaced: @stops[at].member()) { continue }
    passed_over.push(at)
    diary = @stops[caller].diary.without(planned)
  }

  passed_over
}

spec fn Plan.are_called_by(self, called: [Size], caller: Size) -> Bool {
  every at in called { 1 <= at < @stops.size and @stops[at].parent == caller }
}

// Trades what it can of one caller's calls. The last go first, as the rehearsal wanted them least.
fn Plan.trade_calls_of(edit self, caller: Size, called: [Size], counts: [Int]) -> List<Size> {
  claim if result.is_empty() { identical(self, old self) }
  claim if result.is_empty() and @are_called_by(called, caller) and book_only_their_calls(@stops) {
    every at in called {
      if counts.get(at) == 1 { @has_no_better_call(at) }
    }
  }

  var passed_over = List<Size>()
  if not called.any(at => counts[at] == 1) { return passed_over }
  heads = @prospects_of(@stops[caller])
  if heads.is_empty() { return passed_over }
  minutes = Set.of(called.map(at => @stops[at].called_at())).keys().sorted()
  for index, planned in reverse minutes {
    invariant if passed_over.is_empty() { identical(self, old self) }
    invariant if passed_over.is_empty()
        and @are_called_by(called, caller)
        and book_only_their_calls(@stops) {
      every at in called {
        if counts.get(at) == 1 and minutes[index..].has(@stops[at].reached_at() - 3) {
          @has_no_better_call(at)
        }
      }
    }

    lone = called.filter(at => counts[at] == 1 and @stops[at].called_at() == planned)
    passed_over += @trade_minute(caller, planned, lone, heads)
  }

  passed_over
}

// Wherever a call tells one person alone, and could tell two who are left out, writes that call
// down beside it. Returns the stops that are to be passed over.
fn Plan.trade_calls(edit self) -> List<Size> {
  proved require book_only_their_calls(@stops)
  claim if result.is_empty() { identical(self, old self) and @wastes_no_call() }

  var passed_over = List<Size>()
  if @unplaced.is_empty() { return passed_over }
  counts = @told_through()
  callees = callees_of(@stops)
  for caller, called in callees {
    invariant if passed_over.is_empty() { identical(self, old self) }
    invariant if passed_over.is_empty() {
      every at in 1..@stops.size {
        if @stops[at].parent < caller and counts[at] == 1 { @has_no_better_call(at) }
      }
    }

    passed_over += @trade_calls_of(caller, called, counts)
  }

  passed_over
}
