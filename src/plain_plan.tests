// A slow, plain version of the planner, for the random days to compare it with. It shares none of
// the planner's code or constants.
import ./calling_list { Branch }
import ./club { Club, Id }
import ./hours { Minute }
import ./notes { Notes }
import ./planner { Budget, Proposal }

data PaperCall { caller: Id, callee: Id, end: Minute }

data Paper { club: Club, notes: Notes, names: Set<Id>, budget: Budget, calls: List<PaperCall> = [] }

fn Paper.calls_by(self, id: Id) -> List<PaperCall> { @calls.filter(call => call.caller == id) }

fn Paper.calls_left(self, id: Id) -> Int {
  spare = @club.members[id].limit - @notes.calls_made_by(id) - 1
  (if id == @budget.caller { @budget.calls } else { spare }) - @calls_by(id).size
}

// Someone with a list stops 6 minutes before their lender does, or their own hours end.
fn Paper.stops_at(self, id: Id) -> Minute {
  lent = @calls.first_where(call => call.callee == id) else return @budget.until
  min(@stops_at(lent.caller), @club.members[id].hours.to) - 6
}

fn Paper.ready_at(self, id: Id) -> Minute? {
  if id == @budget.caller or not @names.has(id) { return none }
  opens = max(@budget.from, @club.members[id].hours.from)
  misses = @notes.misses_of(id) else return opens
  match misses.count {
    1 => max(opens, misses.last_at + 15)
    2 => max(opens, misses.last_at + 45)
    else => none
  }
}

// How many calls each useful name is from someone who hasn't been told.
fn Paper.distances(self) -> Map<Id, Int> {
  callable = @names.keys().filter(id => @ready_at(id) is not none)
  var distances = Map<Id, Int>(), distance = 0
  var ring = callable.filter(id => not @notes.is_told(id))
  while not ring.is_empty() {
    for id in ring { distances[id] = distance }
    distance += 1
    ring = callable.filter(id => {
      not distances.has(id)
        and @calls_left(id) > 0
        and @club.members[id].knows.any(known => ring.has(known))
    })
  }

  distances
}

// Tries every call that anyone reached so far could make.
fn Paper.best_call(self, distances: Map<Id, Int>) -> PaperCall? {
  var choices = List<((Int, Int, Minute, Int), PaperCall)>()
  reached = [@budget.caller] + @calls.map(call => call.callee)
  for caller in reached.filter(id => @calls_left(id) > 0) {
    busy = @calls.last_where(call => call.caller == caller or call.callee == caller)
    is_reserve = @calls_left(caller) <= @club.members[caller].limit / 3
    for callee in @club.members[caller].knows.filter(id => not reached.has(id)) {
      distance = distances.get(callee) else continue
      end = max(busy?.end else 0, @ready_at(callee) else continue) + 3
      if end > @stops_at(caller) or end > @club.members[callee].hours.to { continue }
      reluctance = if @notes.misses_of(callee) is not none {
        2
      } else if is_reserve or distance > 0 {
        1
      } else {
        0
      }

      choices.push(
        ((reluctance, distance, end, -@calls_left(callee)), PaperCall { caller, callee, end })
      )
    }
  }

  choices.min_by(choice => choice.0).map(choice => choice.1)
}

// The names that are worth reaching through this call, and when the last of their reports should be
// back with its callee, at 10 minutes for each level.
fn Paper.part_below(self, call: PaperCall) -> (List<Id>, Minute)? {
  parts = @calls_by(call.callee).filter_map(next => @part_below(next))
  if parts.is_empty() and @notes.is_told(call.callee) { return none }
  finish = parts.map(part => part.1 + 10).max() else call.end
  ([call.callee] + parts.flat_map(part => part.0), finish)
}

// Members who each call the next. The last call ends at `end`, and its callee stops at `stops_at`.
data Chain { names: List<Id>, end: Minute, stops_at: Minute }

fn Paper.longer(self, chain: Chain, next: Id, ruled_out: [Id]) -> Chain? {
  if chain.names.has(next) or ruled_out.has(next) { return none }
  end = max(chain.end, try @ready_at(next)) + 3
  closes = min(chain.stops_at, @club.members[next].hours.to)
  if end > closes { return none }
  Chain { names: chain.names + [next], end, stops_at: closes - 6 }
}

// Tries every chain that begins with `head`, shortest first, until one gets to someone untold.
fn Paper.chain_from(self, head: Id, ruled_out: [Id]) -> Proposal? {
  first =
    try @longer(Chain { names: [], end: @budget.from, stops_at: @budget.until }, head, ruled_out)
  var chains = Deque<Chain>()
  chains.push_back(first)
  while chains.pop_front() is some(chain) {
    levels = chain.names.size - 1
    last = chain.names[levels]
    if not @notes.is_told(last) {
      due = min(chain.end + 10 * levels + 20, first.stops_at + 6)
      branch = Branch { head, names: Set.of(chain.names), due }
      return Proposal { branch, ready_at: first.end - 3 }
    }

    if @calls_left(last) <= 0 { continue }
    for next in @club.members[last].knows {
      if @longer(chain, next, ruled_out) is some(longer) { chains.push_back(longer) }
    }
  }

  none
}

pub fn plain_divide(club: Club, notes: Notes, names: Set<Id>, budget: Budget) -> List<Proposal> {
  var paper = Paper { club, notes, names, budget }
  distances = paper.distances()
  while paper.best_call(distances) is some(call) { paper.calls.push(call) }

  planned = paper.calls_by(budget.caller).filter_map(call => {
    (below, finish) = try paper.part_below(call)
    due = min(finish + 20, min(budget.until, club.members[call.callee].hours.to))
    branch = Branch { head: call.callee, names: Set.of(below), due }
    Proposal { branch, ready_at: try paper.ready_at(call.callee) }
  })

  missed = club.members[budget.caller].knows.filter_map(head => {
    if notes.is_told(head) or paper.calls.any(call => call.callee == head) { return none }
    ready_at = try paper.ready_at(head)
    if ready_at + 3 > min(budget.until, club.members[head].hours.to) { return none }
    Proposal { branch: Branch { head, names: Set.of([head]), due: ready_at + 3 }, ready_at }
  })

  var proposals = copy (planned + missed).first_items(max(budget.calls, 0))
  if proposals.size < budget.calls and not proposals.any(other => other.ready_at == budget.from) {
    paper.calls.clear()
    ruled_out = proposals.flat_map(other => other.branch.names.keys())
      + names.keys().filter(id => not distances.has(id))
    chains = club.members[budget.caller].knows.filter_map(head => paper.chain_from(head, ruled_out))
    if chains.min_by(chain => chain.ready_at) is some(soonest) { proposals.push(soonest) }
  }

  proposals
    .sorted_by(proposal => club.members[proposal.branch.head].hours.to)
    .sorted_by(proposal => -proposal.branch.names.size)
}
