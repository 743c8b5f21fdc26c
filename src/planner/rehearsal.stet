// How a plan spreads the news on paper, always writing down the best call that anyone reached so
// far could make next.
part of planner

// How willing the plan is to make a call, from most to least.
type Preference = ordinary | fallback | after_miss

// Which calls to choose from: all, those that are sure to tell someone, or those to the untold.
type Choice = all | sure | to_untold

// A call that the stop at `from` could make.
data Move {
  from: Size,
  to: Id,
  start: Minute,
  preference: Preference,
  distance: Int,  // How many calls the callee is from someone untold.
  calls: Int,     // How many calls the callee could make.
}

fn is_better(a: Move, b: Move) -> Bool {
  if a.preference != b.preference { return Int(a.preference) < Int(b.preference) }
  if a.distance != b.distance { return a.distance < b.distance }
  if a.start != b.start { return a.start < b.start }
  if a.calls != b.calls { return a.calls > b.calls }
  a.from < b.from
}

spec fn has_move_by(moves: Heap<Move>, from: Int) -> Bool {
  any move in moves.items() { move.from == from }
}

// When the stop could first ring this member, in between the calls that it has planned.
fn Plan.first_free_chance(self, stop: Stop, to: Id) -> Minute? {
  claim every start: Minute {
    if stop.diary.is_free(start) and @can_ring(to, start, stop.budget.until) {
      result is some(first) and first <= start
    }
  }

  from = stop.diary.first_free(try next_try(@club, @notes, to))
  first_chance(@club, @notes, Budget { ..stop.budget, from }, to)
}

// The best call that the stop could make next.
fn Plan.best_move(self, from: Size, choice: Choice) -> Move? {
  claim if result is some(move) {
    move.from == from and @club.knows(@stops[from].member(), move.to) and @unplaced.has(move.to)
  }

  claim if result is none and choice is :sure { @can_do_no_more(@stops[from]) }

  stop = @stops[from]
  if stop.budget.calls <= 0 { return none }
  caller = @club.members[stop.member()]

  // A third of each limit is held back if others can do the work, for retries and corrections.
  is_reserve = stop.budget.calls <= caller.limit / 3
  var best: Move? = none
  for done, to in caller.knows {
    invariant if best is none and choice is :sure {
      every id in caller.knows[..done] {
        every time: Minute {
          not (stop.diary.is_free(time) and @is_of_use(id, time, stop.budget.until))
        }
      }
    }

    distance = @unplaced.get(to) else continue
    start = @first_free_chance(stop, to) else continue
    preference: Preference = if @notes.misses_of(to) is not none {
      :after_miss
    } else if is_reserve or distance > 0 {
      :fallback
    } else {
      :ordinary
    }

    move = Move { from, to, start, preference, distance, calls: spare_calls(@club, @notes, to) }
    if best is some(rival) and not is_better(move, rival) { continue }
    is_wanted = match choice {
      :all => true
      :sure => @tells_someone(stop.budget, to, start)
      :to_untold => not @notes.is_told(to)
    }

    if is_wanted { best = move }
  }

  best
}

fn Plan.queue_move(self, at: Size, edit moves: Heap<Move>, choice: Choice = :all) {
  claim every from: Int {
    if has_move_by(old moves, from) { has_move_by(moves, from) }
  }

  claim if choice is :sure { has_move_by(moves, at) or @can_do_no_more(@stops[at]) }

  if @best_move(at, choice) is some(move) { moves.push(move, is_better) }
}

// Spreads the news as far as it will go, from the stop at `first` and those after it.
fn Plan.rehearse(edit self, first: Size) {
  var moves = Heap<Move>()
  for at in first..@stops.size { @queue_move(at, edit moves) }
  while moves.pop(is_better) is some(move) {
    invariant every queued in moves.items() {
      if queued.from == 0 { @club.knows(@budget.caller, queued.to) }
    }

    // A better move may have reached the same person since this one was queued.
    if @unplaced.has(move.to) {
      @queue_move(@add_call(move.from, move.to, move.start), edit moves)
    }

    @queue_move(move.from, edit moves)
  }
}
