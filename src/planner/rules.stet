// What `make_plan` claims of every plan, as spec functions. They have their own numbers, and must
// stay apart from the code that they check.
part of planner

// The rule on spare calls: nobody in the plan could tell one more.

// Whether each stop's diary has every minute free that none of its own calls takes.
spec fn lose_no_minutes(stops: [Stop]) -> Bool {
  every caller, stop in stops {
    every start: Minute {
      start < stop.reached_at() or stop.diary.is_free(start) or any at in 1..stops.size {
        stops[at].parent == caller and start < stops[at].reached_at() < start + 6
      }
    }
  }
}

// Whether the member is left out, and could take a call that starts then and ends by `until`.
spec fn Plan.can_ring(self, id: Id, start: Minute, until: Int) -> Bool {
  member = @club.members.get(id) else return false
  @unplaced.has(id)
    and has_waited_for(id, @notes, start)
    and member.hours.from <= start
    and start + 3 <= min(until, member.hours.to)
}

// Whether such a call could tell them, or someone whom they'd then ring and report on.
spec fn Plan.is_of_use(self, id: Id, start: Minute, until: Minute) -> Bool {
  member = @club.members.get(id) else return false
  if not @can_ring(id, start, until) { return false }
  if not @notes.is_told(id) { return true }
  member.limit - @notes.calls_made_by(id) >= 2 and any next in member.knows {
    not @notes.is_told(next) and any time: Minute {
      start + 3 <= time and @can_ring(next, time, min(until, member.hours.to) - 6)
    }
  }
}

spec fn Plan.can_do_no_more(self, stop: Stop) -> Bool {
  stop.budget.calls <= 0 or every id: Id {
    every start: Minute {
      if @club.knows(stop.member(), id) and stop.diary.is_free(start) {
        not @is_of_use(id, start, stop.budget.until)
      }
    }
  }
}

// The rule on lone calls: none of them could tell two.

spec fn is_fresh(notes: Notes, id: Id) -> Bool {
  not notes.is_told(id) and notes.misses_of(id) is none
}

// Whether the member is untold, left out and without a miss, and could be rung between these times.
spec fn Plan.can_tell(self, id: Id, from: Int, until: Int) -> Bool {
  member = @club.members.get(id) else return false
  @unplaced.has(id)
    and is_fresh(@notes, id)
    and max(from, member.hours.from) + 3 <= min(until, member.hours.to)
}

// Whether an untold `head` can be told, and so can someone whom they could then ring and report on.
spec fn Plan.can_tell_two_by_untold(self, head: Id, from: Int, until: Int) -> Bool {
  first = @club.members.get(head) else return false
  @can_tell(head, from, until)
    and first.limit - @notes.calls_made_by(head) >= 2
    and any id in first.knows {
      id != head and @can_tell(id, max(from, first.hours.from) + 3, min(until, first.hours.to) - 6)
    }
}

// Whether a helper with these numbers and calls could tell `first`, and either of them a second.
spec fn Plan.can_tell_two_by_helper(
  self,
  first: Id,
  knows: [Id],
  calls: Int,
  from: Int,
  until: Int,
) -> Bool {
  member = @club.members.get(first) else return false
  (calls >= 1 and @can_tell_two_by_untold(first, from, until))
    or (calls >= 2 and @can_tell(first, from, until) and any id in knows {
      id != first and @can_tell(id, max(from, member.hours.from) + 3, until)
    })
}

// Whether a call to `head` that starts then could tell two whom the plan leaves out.
spec fn Plan.can_tell_two(self, caller: Budget, head: Id, start: Minute) -> Bool {
  member = @club.members.get(head) else return false
  calls = member.limit - @notes.calls_made_by(head) - 1
  until = min(caller.until, member.hours.to) - 6
  @club.knows(caller.caller, head)
    and @unplaced.has(head)
    and @notes.misses_of(head) is none
    and member.hours.from <= start
    and if @notes.is_told(head) {
      any first in member.knows {
        @can_tell_two_by_helper(first, member.knows, calls, start + 3, until)
      }
    } else {
      @can_tell_two_by_untold(head, start, caller.until)
    }
}

// Whether the call to this stop could be made then, without running into any more of its caller's.
spec fn Plan.can_move(self, stop: Stop, start: Minute) -> Bool {
  every at in 1..@stops.size {
    if @stops[at].parent == stop.parent and start < @stops[at].reached_at() < start + 6 {
      stop.reached_at() - 3 < @stops[at].reached_at() < stop.reached_at() + 3
    }
  }
}

spec fn Plan.has_no_better_call(self, at: Int) -> Bool {
  stop = @stops.get(at) else return true
  caller = @stops.get(stop.parent) else return true
  every head: Id {
    every start: Minute {
      if caller.reached_at() <= start and @can_move(stop, start) {
        not @can_tell_two(caller.budget, head, start)
      }
    }
  }
}

// Whether the call to this stop tells its member, who then calls nobody.
spec fn Plan.is_lone(self, at: Int) -> Bool {
  @stops.get(at) is some(stop)
    and not @notes.is_told(stop.member())
    and every other in 1..@stops.size { @stops[other].parent != at }
}

spec fn Plan.wastes_no_call(self) -> Bool {
  every at in 1..@stops.size {
    if @is_lone(at) { @has_no_better_call(at) }
  }
}
