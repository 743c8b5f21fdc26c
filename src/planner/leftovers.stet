// How a plan spends the calls that its rehearsal left over. A rehearsal can leave people out for no
// good reason, by giving calls to helpers who lead to nobody, and early minutes to those who could
// wait. Once the dead ends are dropped, their calls can be used again.
part of planner

// Each pass reaches people whom the others can't.
fn Plan.spend_leftover_calls(edit self) {
  claim if book_only_their_calls(old @stops) { book_only_their_calls(@stops) }
  claim every stop in @stops { @can_do_no_more(stop) }

  // This is first because it's the cheapest: each call tells someone, with no list or report.
  @ring_untold_directly()

  // Only this goes through more than one helper. It's for a caller who has nobody to ring at once,
  // which isn't known until the first pass is done.
  @add_way_through_helpers()

  // Only this spends the calls of everyone in the plan. It's last because those whom the other two
  // have added have calls too, and would otherwise be rung without their branches.
  @find_leads()
  @use_everyones_spare_calls()
}

// The plan's own caller rings those whom they know and have left out, even in a minute that's taken
// on paper. They plan afresh after each call, so those minutes don't bind them.
fn Plan.ring_untold_directly(edit self) {
  claim if book_only_their_calls(old @stops) { book_only_their_calls(@stops) }

  for id in @club.members[@budget.caller].knows {
    if @stops[0].budget.calls <= 0 { break }
    if not @is_left_untold(id) { continue }
    start = first_chance(@club, @notes, @budget, id) else continue
    _ = @add_call(0, id, start)
  }
}

fn Plan.has_call_ready(self) -> Bool {
  @stops[1..].any(stop => {
    stop.parent == 0 and first_chance(@club, @notes, @budget, stop.member()) == @budget.from
  })
}

// Before the plan's own caller waits or stops, they look for a chain of any length to someone
// untold.
fn Plan.add_way_through_helpers(edit self) {
  claim if book_only_their_calls(old @stops) { book_only_their_calls(@stops) }

  if @stops[0].budget.calls <= 0 or @has_call_ready() { return }
  way = soonest_way(@club, @notes, Set.of(@unplaced.keys()), @budget) else return
  var at: Size = 0
  for done, id in way.names {
    invariant every later in done..way.names.size { @unplaced.has(way.names[later]) }

    budget = @stops[at].budget
    start = first_chance(@club, @notes, budget, id) else panic("a way has time for each call")
    at = @add_call(at, id, start)
  }
}

// Whether the member is untold, or could go on from this call to tell someone who is left out.
fn Plan.tells_someone(self, caller: Budget, to: Id, start: Minute) -> Bool {
  claim every later: Minute {
    if later >= start and @is_of_use(to, later, caller.until) { result }
  }

  if not @notes.is_told(to) { return true }
  handed = caller.handed_to(@club, @notes, to, start + call_length)
  handed.calls > 0 and @leads_of(to).any(id => {
    @is_left_untold(id) and first_chance(@club, @notes, handed, id) is not none
  })
}

// A helper is only rung together with someone whom they tell, so the call won't be struck out.
fn Plan.add_sure_call(edit self, move: Move) {
  proved require if move.from == 0 { @club.knows(@budget.caller, move.to) }
  claim @stops.size >= old @stops.size
  claim if book_only_their_calls(old @stops) { book_only_their_calls(@stops) }
  claim every at, stop in old @stops {
    if (old self).can_do_no_more(stop) { @can_do_no_more(@stops[at]) }
  }

  // A better move may have reached the same people since this one was queued.
  if not @unplaced.has(move.to) { return }
  if not @tells_someone(@stops[move.from].budget, move.to, move.start) { return }
  head = @add_call(move.from, move.to, move.start)
  if @notes.is_told(move.to) {
    onward = @best_move(head, :to_untold) else panic("the helper has someone to tell")
    _ = @add_call(head, onward.to, onward.start)
  }
}

// Fills each caller's free minutes with calls that are sure to tell someone, directly or through
// one helper, the best first.
fn Plan.use_everyones_spare_calls(edit self) {
  claim if book_only_their_calls(old @stops) { book_only_their_calls(@stops) }
  claim every stop in @stops { @can_do_no_more(stop) }

  var moves = Heap<Move>(), asked: Size = 0
  loop {
    invariant asked <= @stops.size
    invariant every at in 0..asked { has_move_by(moves, at) or @can_do_no_more(@stops[at]) }
    invariant every queued in moves.items() {
      if queued.from == 0 { @club.knows(@budget.caller, queued.to) }
    }

    if asked < @stops.size {
      @queue_move(asked, edit moves, :sure)
      asked += 1
    } else {
      move = moves.pop(is_better) else return
      @add_sure_call(move)
      @queue_move(move.from, edit moves, :sure)
    }
  }
}
