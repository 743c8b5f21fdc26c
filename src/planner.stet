// How a caller divides the names in their hands into branches. They rehearse the spread of the news
// on paper, always writing down the best call that anyone reached so far could make next. Then they
// trade each call that tells one person alone for one that tells two, wherever they can.
//
// This is a heuristic, and it only proposes. The rules about hours and limits are in phone.stet.
part trades

import ./budget { Budget, first_chance, has_waited_for, next_try, report_time, spare_calls }
import ./calling_list { Branch }
import ./club { Club, Id, call_length }
import ./diary { Diary }
import ./hours { Minute }
import ./notes { Notes }
import ./planner/ways { soonest_way }

// A branch is given the time that it took on paper, some for each level of reports, and some grace.
const time_per_level = 10
const grace = 20

pub data Proposal { branch: Branch, ready_at: Minute }

pub spec fn share_no_names(proposals: [Proposal]) -> Bool {
  every id: Id {
    proposals.count(proposal => proposal.branch.names.has(id)) <= 1
  }
}

// How willing the plan is to make a call, from most to least.
type Preference = ordinary | fallback | missed_before

// Which calls to choose from: all, those that are sure to tell someone, or those to the untold.
type Choice = all | sure | to_untold

// Someone whom the rehearsal has reached, with the calls and the minutes that they have left.
data Stop { parent: Size, budget: Budget, diary: Diary }

fn Stop.new(parent: Size, budget: Budget) -> Stop {
  Stop { parent, budget, diary: Diary(budget.from) }
}

fn Stop.member(self) -> Id { @budget.caller }
fn Stop.reached_at(self) -> Minute { @budget.from }
fn Stop.called_at(self) -> Minute { @reached_at() - call_length }

spec fn reaches_nobody_twice(stops: [Stop]) -> Bool {
  every at in 1..stops.size {
    every earlier in 1..at { stops[earlier].member() != stops[at].member() }
  }
}

spec fn has_stop_for(stops: [Stop], id: Id) -> Bool {
  any at in 1..stops.size { stops[at].member() == id }
}

spec fn starts_with_known_numbers(stops: [Stop], club: Club, caller: Id) -> Bool {
  every at in 1..stops.size {
    if stops[at].parent == 0 { club.knows(caller, stops[at].member()) }
  }
}

// A call that the stop at `from` could make. The lowest rank is best.
data Move { from: Size, to: Id, start: Minute, rank: (Int, Int, Minute, Int) }

fn is_better(a: Move, b: Move) -> Bool { (a.rank, a.from) < (b.rank, b.from) }

spec fn has_move_by(moves: Heap<Move>, from: Int) -> Bool {
  any move in moves.items() { move.from == from }
}

spec fn is_fresh(notes: Notes, id: Id) -> Bool {
  not notes.is_told(id) and notes.misses_of(id) is none
}

// Finds who is worth calling, and how many calls each is from someone who hasn't been told. Those
// who have been told can still help, by carrying a list to people whom the caller doesn't know.
fn distances(club: Club, notes: Notes, names: Set<Id>, caller: Id) -> Map<Id, Int> {
  claim every id, _ in result { names.has(id) and id != caller }
  claim every id in names {
    if id != caller and is_fresh(notes, id) { result.has(id) }
  }

  var distance = Map<Id, Int>(), queue = Deque<Id>(), helpers_of = Map<Id, List<Id>>()
  for id in names {
    invariant every _, helpers in helpers_of {
      every helper in helpers { names.has(helper) and helper != caller }
    }

    invariant every done in names {
      if not _rest.has(done) and done != caller and is_fresh(notes, done) { distance.has(done) }
    }

    if id == caller or next_try(club, notes, id) is none { continue }
    if not notes.is_told(id) {
      distance[id] = 0
      queue.push_back(id)
    } else if spare_calls(club, notes, id) > 0 {
      for known in club.members[id].knows {
        invariant every _, helpers in helpers_of {
          every helper in helpers { names.has(helper) and helper != caller }
        }

        helpers_of.get_or_insert(known, []).push(id)
      }
    }
  }

  spec untold = distance
  while queue.pop_front() is some(id) {
    invariant every name, _ in untold { distance.has(name) }

    helpers = helpers_of.get(id) else continue
    for helper in helpers {
      invariant every name, _ in untold { distance.has(name) }

      if distance.has(helper) { continue }
      distance[helper] = distance[id] + 1
      queue.push_back(helper)
    }
  }

  distance
}

// A tree of calls in which the caller is first, and every stop comes after its parent.
type Plan {
  club: read Club,
  notes: read Notes,
  budget: Budget,
  is_list_traded: Bool,  // Whether the caller's own list is from a plan with a trade.
  worth_calling: read Map<Id, Int>,
  unplaced: Map<Id, Int>,
  stops: List<Stop>,
  leads: Map<Id, List<Id>> = Map(),  // These last from `find_leads` until a call is struck out.
  has_traded: Bool = false,
}
  claim @stops.size > 0 and @stops[0].member() == @budget.caller
  claim reaches_nobody_twice(@stops)
  claim starts_with_known_numbers(@stops, @club, @budget.caller)
  claim every at in 1..@stops.size { @stops[at].parent < at }
  claim every id, _ in @unplaced { @worth_calling.has(id) }
  claim every id, _ in @worth_calling { @unplaced.has(id) or has_stop_for(@stops, id) }
  claim every at in 1..@stops.size {
    @worth_calling.has(@stops[at].member()) and not @unplaced.has(@stops[at].member())
  }
  claim every helper, leads in @leads {
    every id: Id {
      if @club.knows(helper, id) and @unplaced.has(id) and not @notes.is_told(id) { leads.has(id) }
    }
  }
  claim every _, leads in @leads {
    every id in leads { not @notes.is_told(id) }
  }

fn Plan.new(
  club: Club,
  notes: Notes,
  worth_calling: Map<Id, Int>,
  budget: Budget,
  is_list_traded: Bool,
) -> Plan {
  stops: List<Stop> = [Stop(0, budget)]
  Plan { club, notes, budget, is_list_traded, worth_calling, unplaced: copy worth_calling, stops }
}

// Whether each stop's diary has every minute free that none of its own calls takes.
spec fn lose_no_minutes(stops: [Stop]) -> Bool {
  every caller, stop in stops {
    every start: Minute {
      start < stop.reached_at() or stop.diary.is_free(start) or any at in 1..stops.size {
        stops[at].parent == caller and start < stops[at].reached_at() < start + 6
      }
    }
  }
}

// Writes down a call by the stop at `from`, and returns the stop that it reaches.
fn Plan.add_call(edit self, from: Size, to: Id, start: Minute) -> Size {
  proved require @unplaced.has(to)
  proved require if from == 0 { @club.knows(@budget.caller, to) }
  claim result == old @stops.size and @stops.size == result + 1
  claim if lose_no_minutes(old @stops) { lose_no_minutes(@stops) }
  claim every at, stop in old @stops {
    if (old self).can_do_no_more(stop) { @can_do_no_more(@stops[at]) }
  }

  @unplaced.swap_remove(to)
  edit caller = @stops[from]
  caller.budget.calls -= 1
  caller.diary.book(start)
  handed = caller.budget.handed_to(@club, @notes, to, start + call_length)
  @stops.push(Stop(from, handed))
  @stops.size - 1
}

// When the stop could first ring this member, in between the calls that it has planned.
fn Plan.first_free_chance(self, stop: Stop, to: Id) -> Minute? {
  claim every start: Minute {
    if stop.diary.is_free(start) and @can_ring(to, start, stop.budget.until) {
      result is some(first) and first <= start
    }
  }

  from = stop.diary.first_free(try next_try(@club, @notes, to))
  first_chance(@club, @notes, Budget { ..stop.budget, from }, to)
}

// The best call that the stop could make next.
fn Plan.best_move(self, from: Size, choice: Choice) -> Move? {
  claim if result is some(move) {
    move.from == from and @club.knows(@stops[from].member(), move.to) and @unplaced.has(move.to)
  }

  claim if result is none and choice is :sure { @can_do_no_more(@stops[from]) }

  stop = @stops[from]
  if stop.budget.calls <= 0 { return none }
  caller = @club.members[stop.member()]

  // A third of each limit is held back if others can do the work, for retries and corrections.
  is_reserve = stop.budget.calls <= caller.limit / 3
  var best: Move? = none
  for done, to in caller.knows {
    invariant if best is none and choice is :sure {
      every id in caller.knows[..done] {
        every time: Minute {
          not (stop.diary.is_free(time) and @is_of_use(id, time, stop.budget.until))
        }
      }
    }

    distance = @unplaced.get(to) else continue
    start = @first_free_chance(stop, to) else continue
    preference: Preference = if @notes.misses_of(to) is not none {
      :missed_before
    } else if is_reserve or distance > 0 {
      :fallback
    } else {
      :ordinary
    }

    rank = (Int(preference), distance, start, -spare_calls(@club, @notes, to))
    move = Move { from, to, start, rank }
    if best is some(rival) and not is_better(move, rival) { continue }
    is_wanted = match choice {
      :all => true
      :sure => @tells_someone(stop.budget, to, start)
      :to_untold => not @notes.is_told(to)
    }

    if is_wanted { best = move }
  }

  best
}

fn Plan.queue_move(self, at: Size, edit moves: Heap<Move>, choice: Choice = :all) {
  claim every from: Int {
    if has_move_by(old moves, from) { has_move_by(moves, from) }
  }

  claim if choice is :sure { has_move_by(moves, at) or @can_do_no_more(@stops[at]) }

  if @best_move(at, choice) is some(move) { moves.push(move, is_better) }
}

// Spreads the news as far as it will go, from the stop at `first` and those after it.
fn Plan.rehearse(edit self, first: Size) {
  var moves = Heap<Move>()
  for at in first..@stops.size { @queue_move(at, edit moves) }
  while moves.pop(is_better) is some(move) {
    invariant every queued in moves.items() {
      if queued.from == 0 { @club.knows(@budget.caller, queued.to) }
    }

    // A better move may have reached the same person since this one was queued.
    if @unplaced.has(move.to) {
      @queue_move(@add_call(move.from, move.to, move.start), edit moves)
    }

    @queue_move(move.from, edit moves)
  }
}

// Whether the call to this stop tells its member, who then calls nobody.
spec fn Plan.is_lone(self, at: Int) -> Bool {
  @stops.get(at) is some(stop)
    and not @notes.is_told(stop.member())
    and every other in 1..@stops.size { @stops[other].parent != at }
}

// How many people are told through each stop, counting its own member.
fn Plan.told_through(self) -> List<Int> {
  claim result.size == @stops.size
  claim every at in 1..@stops.size {
    if @is_lone(at) { result[at] == 1 }
  }

  var counts = @stops.map(stop => if @notes.is_told(stop.member()) { 0 } else { 1 })
  for at in reverse 1..@stops.size { counts[@stops[at].parent] += counts[at] }
  counts
}

// Strikes out the calls to these stops, with all that follows from them, and the helpers who turned
// out to lead to nobody. Their callers get the calls and the time back.
fn Plan.strike_out(edit self, passed_over: Set<Size>) {
  claim lose_no_minutes(@stops)

  counts = @told_through()
  var kept = List<Stop>(), moved_to = List<Size?>()
  for at, stop in @stops {
    invariant moved_to.size == at and (kept.size == 0) == (at == 0)
    invariant lose_no_minutes(kept)
    invariant if at > 0 { kept[0].member() == @budget.caller }
    invariant every done in 1..at { moved_to[done] != 0 }
    invariant every moved in moved_to {
      if moved is some(index) { index < kept.size }
    }

    invariant reaches_nobody_twice(kept) and starts_with_known_numbers(kept, @club, @budget.caller)
    invariant every index in 1..kept.size { kept[index].parent < index }
    invariant every id, _ in @unplaced { @worth_calling.has(id) }
    invariant every id, _ in old @unplaced { @unplaced.has(id) }
    invariant every done in 1..at {
      @unplaced.has(@stops[done].member()) or has_stop_for(kept, @stops[done].member())
    }

    invariant every later in max(at, 1)..@stops.size { not @unplaced.has(@stops[later].member()) }
    invariant every index in 1..kept.size {
      @worth_calling.has(kept[index].member())
        and not @unplaced.has(kept[index].member())
        and every later in at..@stops.size { @stops[later].member() != kept[index].member() }
    }

    parent: Size? = if at == 0 { 0 } else { moved_to[stop.parent] }
    if parent is some(caller) and (at == 0 or (counts[at] > 0 and not passed_over.has(at))) {
      moved_to.push(kept.size)
      kept.push(Stop(caller, stop.budget))
      if at > 0 { kept[caller].diary.book(stop.called_at()) }
    } else {
      moved_to.push(none)
      @unplaced[stop.member()] = @worth_calling[stop.member()]
      if parent is some(caller) { kept[caller].budget.calls += 1 }
    }
  }

  @stops = kept
  @leads.clear()
}

// When each stop's part should be finished.
fn finish_times(stops: [Stop]) -> List<Minute> {
  var times = stops.map(stop => stop.reached_at())
  for at in reverse 1..stops.size {
    parent = stops[at].parent
    times[parent] = max(times[parent], times[at] + time_per_level)
  }

  times
}

// When the report on a branch is due, given when it should be finished and its head's budget.
fn due_time(finish: Minute, head: Budget) -> Minute {
  min(finish + grace, head.until + report_time)
}

// Makes a branch of each of the caller's own calls in the tree, and all that follows from it.
fn branches_of(
  club: Club,
  notes: Notes,
  stops: [Stop],
  budget: Budget,
  is_traded: Bool,
) -> List<Proposal> {
  proved require reaches_nobody_twice(stops)
  proved require starts_with_known_numbers(stops, club, budget.caller)
  claim share_no_names(result)
  claim every proposal in result { proposal.branch.names.has(proposal.branch.head) }
  claim every proposal in result {
    every id in proposal.branch.names {
      any at in 1..stops.size { stops[at].member() == id }
    }
  }

  claim every proposal in result {
    club.knows(budget.caller, proposal.branch.head)
      and has_waited_for(proposal.branch.head, notes, proposal.ready_at)
  }

  times = finish_times(stops)
  var proposals = List<Proposal>(), proposal_of = Map<Size, Size>()
  for at in 1..stops.size {
    invariant every name: Id {
      proposals.count(proposal => proposal.branch.names.has(name))
        <= if any done in 1..at { stops[done].member() == name } { 1 } else { 0 }
    }

    stop = stops[at]
    id = stop.member()
    if stop.parent == 0 {
      due = due_time(times[at], stop.budget)
      first_try = next_try(club, notes, id) else panic("everyone in the tree has a try left")
      proposal_of[at] = proposals.size
      proposals.push(Proposal {
        branch: Branch { head: id, names: Set(), due, is_traded },
        ready_at: max(budget.from, first_try),
      })
    } else {
      proposal_of[at] = proposal_of[stop.parent]
    }

    proposals[proposal_of[at]].branch.names.add(id)
  }

  proposals
}

// A rehearsal spends calls on helpers who lead to nobody, and early minutes on people who could
// wait. So the calls that are really left go to those whom it missed, even in a minute that's
// taken.
fn Plan.call_the_missed(edit self) {
  claim if lose_no_minutes(old @stops) { lose_no_minutes(@stops) }

  for id in @club.members[@budget.caller].knows {
    if @stops[0].budget.calls <= 0 { break }
    if not @unplaced.has(id) or @notes.is_told(id) { continue }
    start = first_chance(@club, @notes, @budget, id) else continue
    _ = @add_call(0, id, start)
  }
}

fn Plan.has_call_ready(self) -> Bool {
  @stops[1..].any(stop => {
    stop.parent == 0 and first_chance(@club, @notes, @budget, stop.member()) == @budget.from
  })
}

// It can crowd out a way through helpers too. So a caller looks for one before they wait or stop.
fn Plan.look_for_way(edit self) {
  claim if lose_no_minutes(old @stops) { lose_no_minutes(@stops) }

  if @stops[0].budget.calls <= 0 or @has_call_ready() { return }
  way = soonest_way(@club, @notes, Set.of(@unplaced.keys()), @budget) else return
  var at: Size = 0
  for done, id in way.names {
    invariant every later in done..way.names.size { @unplaced.has(way.names[later]) }

    budget = @stops[at].budget
    start = first_chance(@club, @notes, budget, id) else panic("a way has time for each call")
    at = @add_call(at, id, start)
  }
}

// Notes the untold people whom each helper knows, among those who are left out. Many callers may
// ask what one helper could do, and this saves each from going through all the helper's numbers.
fn Plan.find_leads(edit self) {
  for helper, _ in @unplaced {
    if not @notes.is_told(helper) { continue }
    @leads[helper] =
      @club.members[helper].knows.filter(id => @unplaced.has(id) and not @notes.is_told(id))
  }
}

// Whether the member is left out, and could take a call that starts then and ends by `until`.
spec fn Plan.can_ring(self, id: Id, start: Minute, until: Int) -> Bool {
  member = @club.members.get(id) else return false
  @unplaced.has(id)
    and has_waited_for(id, @notes, start)
    and member.hours.from <= start
    and start + 3 <= min(until, member.hours.to)
}

// Whether such a call could tell them, or someone whom they'd then ring and report on.
spec fn Plan.is_of_use(self, id: Id, start: Minute, until: Minute) -> Bool {
  member = @club.members.get(id) else return false
  if not @can_ring(id, start, until) { return false }
  if not @notes.is_told(id) { return true }
  member.limit - @notes.calls_made_by(id) >= 2 and any next in member.knows {
    not @notes.is_told(next) and any time: Minute {
      start + 3 <= time and @can_ring(next, time, min(until, member.hours.to) - 6)
    }
  }
}

spec fn Plan.can_do_no_more(self, stop: Stop) -> Bool {
  stop.budget.calls <= 0 or every id: Id {
    every start: Minute {
      if @club.knows(stop.member(), id) and stop.diary.is_free(start) {
        not @is_of_use(id, start, stop.budget.until)
      }
    }
  }
}

// Whether the member is untold, or could go on from this call to tell someone who is left out.
fn Plan.tells_someone(self, caller: Budget, to: Id, start: Minute) -> Bool {
  claim every later: Minute {
    if later >= start and @is_of_use(to, later, caller.until) { result }
  }

  if not @notes.is_told(to) { return true }
  handed = caller.handed_to(@club, @notes, to, start + call_length)
  handed.calls > 0 and @leads[to].any(id => {
    @unplaced.has(id) and first_chance(@club, @notes, handed, id) is not none
  })
}

// A helper is only rung together with someone whom they tell, so the call won't be struck out.
fn Plan.add_sure_call(edit self, move: Move) {
  proved require if move.from == 0 { @club.knows(@budget.caller, move.to) }
  claim @stops.size >= old @stops.size
  claim if lose_no_minutes(old @stops) { lose_no_minutes(@stops) }
  claim every at, stop in old @stops {
    if (old self).can_do_no_more(stop) { @can_do_no_more(@stops[at]) }
  }

  // A better move may have reached the same people since this one was queued.
  if not @unplaced.has(move.to) { return }
  if not @tells_someone(@stops[move.from].budget, move.to, move.start) { return }
  head = @add_call(move.from, move.to, move.start)
  if @notes.is_told(move.to) {
    onward = @best_move(head, :to_untold) else panic("the helper has someone to tell")
    _ = @add_call(head, onward.to, onward.start)
  }
}

// Spends the calls that anyone in the plan still has, the best first.
fn Plan.use_spare_calls(edit self) {
  claim if lose_no_minutes(old @stops) { lose_no_minutes(@stops) }
  claim every stop in @stops { @can_do_no_more(stop) }

  var moves = Heap<Move>(), asked: Size = 0
  loop {
    invariant asked <= @stops.size
    invariant every at in 0..asked { has_move_by(moves, at) or @can_do_no_more(@stops[at]) }
    invariant every queued in moves.items() {
      if queued.from == 0 { @club.knows(@budget.caller, queued.to) }
    }

    if asked < @stops.size {
      @queue_move(asked, edit moves, :sure)
      asked += 1
    } else {
      move = moves.pop(is_better) else return
      @add_sure_call(move)
      @queue_move(move.from, edit moves, :sure)
    }
  }
}

// Each round of trades tells more people than the last, so they come to an end.
fn make_plan(
  club: Club,
  notes: Notes,
  worth_calling: Map<Id, Int>,
  budget: Budget,
  is_traded: Bool,
) -> Plan {
  // No call is spent on one person that could tell two whom the plan leaves out.
  claim result.wastes_no_call()

  // Nobody is left out whom a spare call and free minutes could tell, directly or through a helper.
  claim every stop in result.stops { result.can_do_no_more(stop) }
  claim lose_no_minutes(result.stops)

  claim identical(result.club, club) and identical(result.notes, notes)
  claim identical(result.worth_calling, worth_calling) and result.budget == budget

  var plan = Plan(club, notes, worth_calling, budget, is_traded)
  loop {
    plan.rehearse(0)
    plan.strike_out(Set())
    plan.call_the_missed()
    plan.look_for_way()
    plan.find_leads()
    plan.use_spare_calls()
    passed_over = plan.trade_calls()
    if passed_over.is_empty() { return plan }

    // The next round may find another way to them.
    plan.strike_out(Set.of(passed_over))
    plan.has_traded = true
  }
}

// Returns branches that share no names, in the order to call those that are ready. A name that fits
// in none of them stays with the caller.
pub fn divide(
  club: Club,
  notes: Notes,
  names: Set<Id>,
  budget: Budget,
  is_traded: Bool = false,
) -> List<Proposal> {
  claim share_no_names(result)

  // Each branch has its head, and is made of names that the caller has, other than their own.
  claim every proposal in result { proposal.branch.names.has(proposal.branch.head) }
  claim every proposal in result {
    every id in proposal.branch.names { names.has(id) and id != budget.caller }
  }

  claim every at, proposal in result {
    every earlier in result[..at] { earlier.branch.names.size >= proposal.branch.names.size }
  }

  // Of two that are as long, the one whose head's hours end sooner is first.
  claim every at, proposal in result {
    every earlier in result[..at] {
      if earlier.branch.names.size == proposal.branch.names.size {
        club.members[earlier.branch.head].hours.to <= club.members[proposal.branch.head].hours.to
      }
    }
  }

  claim every proposal in result {
    club.knows(budget.caller, proposal.branch.head)
      and has_waited_for(proposal.branch.head, notes, proposal.ready_at)
  }

  worth_calling = distances(club, notes, names, budget.caller)
  plan = make_plan(club, notes, worth_calling, budget, is_traded)
  var proposals = branches_of(club, notes, plan.stops, budget, plan.has_traded)
  proposals.sort_by(proposal => {
    (-proposal.branch.names.size, club.members[proposal.branch.head].hours.to)
  })

  proposals
}
