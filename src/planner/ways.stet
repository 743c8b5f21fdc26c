// The search for a chain of calls to someone untold, through members who have already been told.
import ../budget { Budget, first_chance }
import ../club { Club, Id, call_length }
import ../notes { Notes }

// A chain of members who each call the next, and what the last of them has to work with.
pub data Way { names: List<Id>, last: Budget }

pub spec fn Way.runs_from(self, head: Id, through: Set<Id>) -> Bool {
  @names.first() == head
    and every at, id in @names { (id == head or through.has(id)) and not @names[..at].has(id) }
}

// Finds the shortest way on from `first`, through these names, to someone who hasn't been told.
// `tried` has how each has been reached before. Reaching them again only helps with other times.
fn shortest_way(
  club: Club,
  notes: Notes,
  names: Set<Id>,
  first: Budget,
  edit tried: Map<Id, List<Budget>>,
) -> Way? {
  claim if result is some(way) { way.runs_from(first.caller, names) }

  var queue = Deque<Way>()
  queue.push_back(Way { names: [first.caller], last: first })
  while queue.pop_front() is some(way) {
    invariant every queued in queue.items() { queued.runs_from(first.caller, names) }

    if not notes.is_told(way.last.caller) { return way }
    if way.last.calls <= 0 { continue }
    for id in club.members[way.last.caller].knows {
      if not names.has(id) or way.names.has(id) { continue }
      start = first_chance(club, notes, way.last, id) else continue
      last = way.last.handed_to(club, notes, id, start + call_length)
      edit earlier = tried.get_or_insert(id, [])
      if earlier.any(other => other.from <= last.from and last.until <= other.until) { continue }
      earlier.push(last)
      queue.push_back(Way { names: way.names + [id], last })
    }
  }

  none
}

// Finds the way that the caller can start on soonest, if there's one among these names.
pub fn soonest_way(club: Club, notes: Notes, names: Set<Id>, budget: Budget) -> Way? {
  claim if result is some(way) {
    way.names.first() is some(head)
      and club.knows(budget.caller, head)
      and names.has(head)
      and way.runs_from(head, names)
  }

  var tried = Map<Id, List<Budget>>()
  heads = club.members[budget.caller].knows.filter(id => names.has(id))
  for head in heads.sorted_by(id => first_chance(club, notes, budget, id) else budget.until) {
    ready_at = first_chance(club, notes, budget, head) else continue
    first = budget.handed_to(club, notes, head, ready_at + call_length)
    if shortest_way(club, notes, names, first, edit tried) is some(way) { return way }
  }

  none
}
