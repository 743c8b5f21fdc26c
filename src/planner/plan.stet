// A plan on paper, and how calls are written into it and struck out.
part of planner

// Someone whom the rehearsal has reached, with the calls and the minutes that they have left.
data Stop { parent: Size, budget: Budget, diary: Diary }

fn Stop.new(parent: Size, budget: Budget) -> Stop {
  Stop { parent, budget, diary: Diary(budget.from) }
}

fn Stop.member(self) -> Id { @budget.caller }
fn Stop.reached_at(self) -> Minute { @budget.from }
fn Stop.called_at(self) -> Minute { @reached_at() - call_length }

spec fn reaches_nobody_twice(stops: [Stop]) -> Bool {
  every at in 1..stops.size {
    every earlier in 1..at { stops[earlier].member() != stops[at].member() }
  }
}

spec fn has_stop_for(stops: [Stop], id: Id) -> Bool {
  any at in 1..stops.size { stops[at].member() == id }
}

spec fn starts_with_known_numbers(stops: [Stop], club: Club, caller: Id) -> Bool {
  every at in 1..stops.size {
    if stops[at].parent == 0 { club.knows(caller, stops[at].member()) }
  }
}

// A tree of calls in which the caller is first, and every stop comes after its parent.
type Plan {
  club: read Club,
  notes: read Notes,
  budget: Budget,
  is_from_trade: Bool,               // Whether the caller's own list is from a plan with a trade.
  worth_calling: read Map<Id, Int>,  // How many calls each name is from someone untold.
  unplaced: Map<Id, Int>,            // Those of them whom the plan leaves out so far.
  stops: List<Stop>,
  leads: Map<Id, List<Id>> = Map(),  // A cache, which is read through `leads_of`.
  has_traded: Bool = false,          // Whether this plan has made a trade.
}
  claim @stops.size > 0 and @stops[0].member() == @budget.caller
  claim reaches_nobody_twice(@stops)
  claim starts_with_known_numbers(@stops, @club, @budget.caller)
  claim every at in 1..@stops.size { @stops[at].parent < at }
  claim every id, _ in @unplaced { @worth_calling.has(id) }
  claim every id, _ in @worth_calling { @unplaced.has(id) or has_stop_for(@stops, id) }
  claim every at in 1..@stops.size {
    @worth_calling.has(@stops[at].member()) and not @unplaced.has(@stops[at].member())
  }
  claim every helper, leads in @leads {
    every id: Id {
      if @club.knows(helper, id) and @unplaced.has(id) and not @notes.is_told(id) { leads.has(id) }
    }
  }
  claim every _, leads in @leads {
    every id in leads { not @notes.is_told(id) }
  }

fn Plan.new(
  club: Club,
  notes: Notes,
  worth_calling: Map<Id, Int>,
  budget: Budget,
  is_from_trade: Bool,
) -> Plan {
  var stops: List<Stop> = [Stop(0, budget)]
  stops.reserve(worth_calling.size)
  Plan { club, notes, budget, is_from_trade, worth_calling, unplaced: copy worth_calling, stops }
}

fn Plan.is_left_untold(self, id: Id) -> Bool { @unplaced.has(id) and not @notes.is_told(id) }

// Whether each stop's diary starts when it's reached, and has no calls in it but the stop's own.
// Such diaries lose no minutes.
spec fn book_only_their_calls(stops: [Stop]) -> Bool {
  every caller, stop in stops {
    stop.diary.from == stop.reached_at() and every start in stop.diary.booked {
      any at in 1..stops.size {
        stops[at].parent == caller and stops[at].reached_at() == start + 3
      }
    }
  }
}

// Writes down a call by the stop at `from`, and returns the stop that it reaches.
fn Plan.add_call(edit self, from: Size, to: Id, start: Minute) -> Size {
  proved require @unplaced.has(to)
  proved require if from == 0 { @club.knows(@budget.caller, to) }
  claim result == old @stops.size and @stops.size == result + 1
  claim if book_only_their_calls(old @stops) { book_only_their_calls(@stops) }
  claim every at, stop in old @stops {
    if (old self).can_do_no_more(stop) { @can_do_no_more(@stops[at]) }
  }

  @unplaced.swap_remove(to)
  edit caller = @stops[from]
  caller.budget.calls -= 1
  caller.diary.book(start)
  handed = caller.budget.handed_to(@club, @notes, to, start + call_length)
  @stops.push(Stop(from, handed))
  @stops.size - 1
}

// How many people are told through each stop, counting its own member.
fn Plan.told_through(self) -> List<Int> {
  claim result.size == @stops.size
  claim every at in 1..@stops.size {
    if @is_lone(at) { result[at] == 1 }
  }

  var counts = @stops.map(stop => if @notes.is_told(stop.member()) { 0 } else { 1 })
  for at in reverse 1..@stops.size { counts[@stops[at].parent] += counts[at] }
  counts
}

// Strikes out the calls to the stops that are marked, with all that follows from them. Their
// callers get the calls and the time back.
fn Plan.strike_out(edit self, is_marked: [Bool]) {
  claim book_only_their_calls(@stops)

  var kept = List<Stop>(), moved_to = List<Size?>()
  kept.reserve(@stops.size)
  moved_to.reserve(@stops.size)
  for at, stop in @stops {
    invariant moved_to.size == at and (kept.size == 0) == (at == 0)
    invariant book_only_their_calls(kept)
    invariant if at > 0 { kept[0].member() == @budget.caller }
    invariant every done in 1..at { moved_to[done] != 0 }
    invariant every moved in moved_to {
      if moved is some(index) { index < kept.size }
    }

    invariant reaches_nobody_twice(kept) and starts_with_known_numbers(kept, @club, @budget.caller)
    invariant every index in 1..kept.size { kept[index].parent < index }
    invariant every id, _ in @unplaced { @worth_calling.has(id) }
    invariant every id, _ in old @unplaced { @unplaced.has(id) }
    invariant every done in 1..at {
      @unplaced.has(@stops[done].member()) or has_stop_for(kept, @stops[done].member())
    }

    invariant every later in max(at, 1)..@stops.size { not @unplaced.has(@stops[later].member()) }
    invariant every index in 1..kept.size {
      @worth_calling.has(kept[index].member())
        and not @unplaced.has(kept[index].member())
        and every later in at..@stops.size { @stops[later].member() != kept[index].member() }
    }

    parent: Size? = if at == 0 { 0 } else { moved_to[stop.parent] }
    if parent is some(caller) and (at == 0 or not is_marked[at]) {
      moved_to.push(kept.size)
      kept.push(Stop(caller, stop.budget))
      if at > 0 { kept[caller].diary.book(stop.called_at()) }
    } else {
      moved_to.push(none)
      @unplaced[stop.member()] = @worth_calling[stop.member()]
      if parent is some(caller) { kept[caller].budget.calls += 1 }
    }
  }

  @stops = kept
  @leads.clear()
}

// Marks the helpers who turned out to lead to nobody.
fn Plan.mark_dead_ends(self) -> List<Bool> { @told_through().map(count => count == 0) }

fn Plan.drop_dead_ends(edit self) { @strike_out(@mark_dead_ends()) }

// Strikes out the calls that were traded, and any dead ends in what has replaced them.
fn Plan.pass_over(edit self, traded: [Size]) {
  var is_marked = @mark_dead_ends()
  for at in traded { is_marked[at] = true }
  @strike_out(is_marked)
}

// Notes the untold people whom each helper knows, among those who are left out. Many callers may
// ask what one helper could do, and this saves each from going through all the helper's numbers.
fn Plan.find_leads(edit self) {
  for helper, _ in @unplaced {
    if not @notes.is_told(helper) { continue }
    @leads[helper] = @club.members[helper].knows.filter(id => @is_left_untold(id))
  }
}

// The names to look through for someone whom a helper could tell. Those whose leads haven't been
// found since calls were last struck out have all their numbers to try.
fn Plan.leads_of(self, helper: Id) -> [Id] {
  claim every id: Id {
    if @club.knows(helper, id) and @unplaced.has(id) and not @notes.is_told(id) { result.has(id) }
  }

  if @leads.get(helper) is some(leads) { leads } else { @club.members[helper].knows }
}
