// A slow, plain version of the planner, for the random days to compare it with. It shares none of
// the planner's code or constants.
import ./budget { Budget }
import ./calling_list { Branch }
import ./club { Club, Id }
import ./hours { Minute }
import ./notes { Notes }
import ./planner { Proposal }

data PaperCall { caller: Id, callee: Id, end: Minute }

data Paper {
  club: Club,
  notes: Notes,
  names: Set<Id>,
  budget: Budget,
  is_from_trade: Bool,
  calls: List<PaperCall> = [],
  held: List<PaperCall> = [],  // A call to someone who is being passed over only holds its minutes.
  first_spare: Size = 0,       // Where the calls of this round's last pass begin.
}

fn Paper.calls_by(self, id: Id) -> List<PaperCall> { @calls.filter(call => call.caller == id) }

fn Paper.calls_left(self, id: Id) -> Int {
  spare = @club.members[id].limit - @notes.calls_made_by(id) - 1
  (if id == @budget.caller { @budget.calls } else { spare }) - @calls_by(id).size
}

// Someone with a list stops 6 minutes before their lender does, or their own hours end.
fn Paper.stops_at(self, id: Id) -> Minute {
  lent = @calls.first_where(call => call.callee == id) else return @budget.until
  min(@stops_at(lent.caller), @club.members[id].hours.to) - 6
}

fn Paper.ready_at(self, id: Id) -> Minute? {
  if id == @budget.caller or not @names.has(id) { return none }
  opens = max(@budget.from, @club.members[id].hours.from)
  misses = @notes.misses_of(id) else return opens
  match misses.count {
    1 => max(opens, misses.last_at + 15)
    2 => max(opens, misses.last_at + 45)
    else => none
  }
}

// How many calls each useful name is from someone who hasn't been told.
fn Paper.distances(self) -> Map<Id, Int> {
  callable = @names.keys().filter(id => @ready_at(id) is not none)
  var distances = Map<Id, Int>(), distance = 0
  var ring = callable.filter(id => not @notes.is_told(id))
  while not ring.is_empty() {
    for id in ring { distances[id] = distance }
    distance += 1
    ring = callable.filter(id => {
      not distances.has(id)
        and @calls_left(id) > 0
        and @club.members[id].knows.any(known => ring.has(known))
    })
  }

  distances
}

fn Paper.reached(self) -> List<Id> { [@budget.caller] + @calls.map(call => call.callee) }

// Tries every minute for the end of the soonest call that overlaps none of the caller's others.
fn Paper.soonest_call(self, caller: Id, callee: Id) -> PaperCall? {
  reached_at = @calls.first_where(call => call.callee == caller)?.end else 0
  busy = @calls_by(caller) + @held.filter(call => call.caller == caller)
  last = min(@stops_at(caller), @club.members[callee].hours.to)
  for end in max(reached_at, try @ready_at(callee)) + 3..=last {
    if not busy.any(other => end - 3 < other.end < end + 3) {
      return PaperCall { caller, callee, end }
    }
  }

  none
}

// Whether the call's callee is untold, or could then ring someone untold who hasn't been reached.
fn Paper.is_sure(self, call: PaperCall) -> Bool {
  if not @notes.is_told(call.callee) { return true }
  helper = @club.members[call.callee]
  stops_at = min(@stops_at(call.caller), helper.hours.to) - 6
  helper.knows.any(id => {
    not @notes.is_told(id)
      and not @has_reached(id)
      and @ready_at(id) is some(ready_at)
      and max(call.end, ready_at) + 3 <= min(stops_at, @club.members[id].hours.to)
  })
}

// Tries every call that could be made by anyone reached so far, leaving out the first few.
fn Paper.best_call(
  self,
  distances: Map<Id, Int>,
  first: Size,
  is_allowed: fn(PaperCall) -> Bool,
) -> PaperCall? {
  var choices = List<((Int, Int, Minute, Int), PaperCall)>()
  reached = @reached()
  for caller in reached[first..].filter(id => @calls_left(id) > 0) {
    is_reserve = @calls_left(caller) <= @club.members[caller].limit / 3
    for callee in @club.members[caller].knows.filter(id => not reached.has(id)) {
      distance = distances.get(callee) else continue
      call = @soonest_call(caller, callee) else continue
      if not is_allowed(call) { continue }
      reluctance = if @notes.misses_of(callee) is not none {
        2
      } else if is_reserve or distance > 0 {
        1
      } else {
        0
      }

      choices.push(((reluctance, distance, call.end, -@calls_left(callee)), call))
    }
  }

  choices.min_by(choice => choice.0).map(choice => choice.1)
}

fn Paper.spread(edit self, distances: Map<Id, Int>, first: Size) {
  while @best_call(distances, first, _ => true) is some(call) { @calls.push(call) }
}

// The names that are worth reaching through this call, and when the last of their reports should be
// back with its callee, at 10 minutes for each level.
fn Paper.part_below(self, call: PaperCall) -> (List<Id>, Minute)? {
  parts = @calls_by(call.callee).filter_map(next => @part_below(next))
  if parts.is_empty() and @notes.is_told(call.callee) { return none }
  finish = parts.map(part => part.1 + 10).max() else call.end
  ([call.callee] + parts.flat_map(part => part.0), finish)
}

// Calls that each lead to the next. The last one's callee stops at `stops_at`.
data Chain { calls: List<PaperCall>, stops_at: Minute }

fn Paper.longer(self, chain: Chain, callee: Id, ruled_out: [Id]) -> Chain? {
  if chain.calls.any(call => call.callee == callee) or ruled_out.has(callee) { return none }
  last = chain.calls.last()
  end = max(last?.end else 0, try @ready_at(callee)) + 3
  closes = min(chain.stops_at, @club.members[callee].hours.to)
  if end > closes { return none }
  call = PaperCall { caller: last?.callee else @budget.caller, callee, end }
  Chain { calls: chain.calls + [call], stops_at: closes - 6 }
}

// Tries every chain that begins with `head`, shortest first, until one gets to someone untold.
fn Paper.chain_from(self, head: Id, ruled_out: [Id]) -> Chain? {
  var chains = Deque<Chain>()
  chains.push_back(try @longer(Chain { calls: [], stops_at: @budget.until }, head, ruled_out))
  while chains.pop_front() is some(chain) {
    last = chain.calls[chain.calls.size - 1].callee
    if not @notes.is_told(last) { return chain }
    if @calls_left(last) <= 0 { continue }
    for next in @club.members[last].knows {
      if @longer(chain, next, ruled_out) is some(longer) { chains.push_back(longer) }
    }
  }

  none
}

fn Paper.has_reached(self, id: Id) -> Bool { @calls.any(call => call.callee == id) }

fn Paper.drop_dead_ends(edit self) {
  @calls = @calls.filter(call => @part_below(call) is not none)
}

fn Paper.ring_untold_directly(edit self) {
  caller = @budget.caller
  for callee in copy @club.members[caller].knows {
    if @calls_left(caller) <= 0 or @notes.is_told(callee) or @has_reached(callee) { continue }
    end = (@ready_at(callee) else continue) + 3
    if end > min(@budget.until, @club.members[callee].hours.to) { continue }
    @calls.push(PaperCall { caller, callee, end })
  }
}

fn Paper.add_way_through_helpers(edit self, distances: Map<Id, Int>) {
  caller = @budget.caller
  is_ready = @calls_by(caller).any(call => @ready_at(call.callee) == @budget.from)
  if @calls_left(caller) <= 0 or is_ready { return }
  ruled_out = @names.keys().filter(id => @has_reached(id) or not distances.has(id))
  chains = @club.members[caller].knows.filter_map(head => @chain_from(head, ruled_out))
  if chains.min_by(chain => chain.calls[0].end) is some(soonest) { @calls.extend(soonest.calls) }
}

fn Paper.use_everyones_spare_calls(edit self, distances: Map<Id, Int>) {
  @first_spare = @calls.size
  while @best_call(distances, 0, choice => @is_sure(choice)) is some(call) {
    @calls.push(call)
    if not @notes.is_told(call.callee) { continue }
    onward = @best_call(distances, @calls.size, next => not @notes.is_told(next.callee))
    @calls.push(onward else panic("the call was sure to tell someone"))
  }
}

fn Paper.is_fresh(self, id: Id) -> Bool {
  @ready_at(id) is not none and not @notes.is_told(id) and @notes.misses_of(id) is none
}

fn Paper.is_left_out(self, id: Id) -> Bool { @is_fresh(id) and not @has_reached(id) }

// The calls that this member could make next, from then on, to those whom a trade would gain.
fn Paper.gains(self, caller: Id, from: Minute, stops_at: Minute, freed: Id?) -> List<PaperCall> {
  @club.members[caller].knows
    .filter(id => id != caller and (@is_left_out(id) or (freed == id and @is_fresh(id))))
    .map(id => PaperCall { caller, callee: id, end: max(from, @club.members[id].hours.from) + 3 })
    .filter(call => call.end <= min(stops_at, @club.members[call.callee].hours.to))
}

// Whether the call tells someone who is left out, and who could then tell another.
fn Paper.starts_pair(self, call: PaperCall, stops_at: Minute, freed: Id?) -> Bool {
  closes = min(stops_at, @club.members[call.callee].hours.to)
  @is_left_out(call.callee)
    and @calls_left(call.callee) >= 1
    and not @gains(call.callee, call.end, closes - 6, freed).is_empty()
}

// Tries every minute at which this call could go to `head` instead, and everyone they could tell.
// Returns that call, and the head's own first call if they're already told.
fn Paper.instead_of(self, call: PaperCall, head: Id) -> List<PaperCall>? {
  if @has_reached(head) or @notes.misses_of(head) is not none or @calls_left(head) < 1 {
    return none
  }

  freed: Id? = if @is_from_trade { call.callee } else { none }
  others = @calls_by(call.caller).filter(other => not call.end - 3 < other.end < call.end + 3)
  reached_at = @calls.first_where(lent => lent.callee == call.caller)?.end else 0
  stops_at = min(@stops_at(call.caller), @club.members[head].hours.to) - 6
  for end in max(reached_at, try @ready_at(head)) + 3..stops_at {
    if others.any(other => end - 3 < other.end < end + 3) { continue }
    traded = PaperCall { caller: call.caller, callee: head, end }
    if @starts_pair(traded, @stops_at(call.caller), freed) { return [traded] }
    if not @notes.is_told(head) { continue }
    firsts = @gains(head, end, stops_at, freed).filter(first => {
      seconds = @gains(head, first.end, stops_at, freed)
      @starts_pair(first, stops_at, freed)
        or (@calls_left(head) >= 2 and seconds.any(second => second.callee != first.callee))
    })

    // Whoever loses the call loses a tie too, unless it was one of the spare calls.
    loser: Id? = if @calls[@first_spare..].has(call) { none } else { freed }
    best = firsts.min_by(first => (first.end, -@calls_left(first.callee), loser == first.callee))
    if best is some(first) { return [traded, first] }
  }

  none
}

// Returns the names that are passed over. Each caller looks at their last call first.
fn Paper.trade(edit self, distances: Map<Id, Int>) -> List<Id> {
  lone = @calls.filter(call => {
    @part_below(call) is some((names, _)) and names.count(id => not @notes.is_told(id)) == 1
  })

  var traded = List<PaperCall>()
  for caller in @reached() {
    reached_at = @calls.first_where(call => call.callee == caller)?.end else @budget.from
    heads = @club.members[caller].knows.filter(id => distances.has(id)).sorted_by(id => {
      (@notes.is_told(id), max(reached_at, @club.members[id].hours.from), -@calls_left(id))
    })

    for end in Set.of(@calls_by(caller).map(call => call.end).sorted().reversed()) {
      for head in heads {
        call = lone.last_where(
          call => call.caller == caller and call.end == end and not traded.has(call)
        ) else break
        better = @instead_of(call, head) else continue
        first = @calls.size + 1
        @calls.extend(better.filter(other => other.callee != call.callee))
        @held = better.filter(other => other.callee == call.callee)
        @spread(distances, first)
        @held = []
        traded.push(call)
      }
    }
  }

  traded.map(call => call.callee)
}

fn Paper.pass_over(edit self, id: Id) {
  for call in @calls_by(id) { @pass_over(call.callee) }
  @calls.retain(call => call.callee != id)
}

pub fn plain_divide(
  club: Club,
  notes: Notes,
  names: Set<Id>,
  budget: Budget,
  is_from_trade: Bool,
) -> List<Proposal> {
  var paper = Paper { club, notes, names, budget, is_from_trade }, has_traded = false
  distances = paper.distances()
  loop {
    paper.spread(distances, 0)
    paper.drop_dead_ends()
    paper.ring_untold_directly()
    paper.add_way_through_helpers(distances)
    paper.use_everyones_spare_calls(distances)
    passed_over = paper.trade(distances)
    if passed_over.is_empty() { break }
    has_traded = true
    paper.drop_dead_ends()
    for id in passed_over { paper.pass_over(id) }
  }

  proposals = paper.calls_by(budget.caller).filter_map(call => {
    (below, finish) = try paper.part_below(call)
    due = min(finish + 20, min(budget.until, club.members[call.callee].hours.to))
    branch = Branch { head: call.callee, names: Set.of(below), due, is_from_trade: has_traded }
    Proposal { branch, ready_at: try paper.ready_at(call.callee) }
  })

  proposals
    .sorted_by(proposal => club.members[proposal.branch.head].hours.to)
    .sorted_by(proposal => -proposal.branch.names.size)
}
