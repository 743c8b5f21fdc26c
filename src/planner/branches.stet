// How a finished plan is cut into branches, each with a time for its report.
part of planner

// A branch is given the time that it took on paper, some for each level of reports, and some grace.
const time_per_level = 10
const grace = 20

// When each stop's part should be finished.
fn finish_times(stops: [Stop]) -> List<Minute> {
  var times = stops.map(stop => stop.reached_at())
  for at in reverse 1..stops.size {
    parent = stops[at].parent
    times[parent] = max(times[parent], times[at] + time_per_level)
  }

  times
}

// When the report on a branch is due, given when it should be finished and its head's budget.
fn due_time(finish: Minute, head: Budget) -> Minute {
  min(finish + grace, head.until + report_time)
}

// Makes a branch of each of the caller's own calls in the tree, and all that follows from it.
fn branches_of(
  club: Club,
  notes: Notes,
  stops: [Stop],
  budget: Budget,
  has_traded: Bool,
) -> List<Proposal> {
  proved require reaches_nobody_twice(stops)
  proved require starts_with_known_numbers(stops, club, budget.caller)
  claim share_no_names(result)
  claim every proposal in result { proposal.branch.names.has(proposal.branch.head) }
  claim every proposal in result {
    every id in proposal.branch.names {
      any at in 1..stops.size { stops[at].member() == id }
    }
  }

  claim every proposal in result {
    club.knows(budget.caller, proposal.branch.head)
      and has_waited_for(proposal.branch.head, notes, proposal.ready_at)
  }

  times = finish_times(stops)
  var proposals = List<Proposal>(), proposal_of = Map<Size, Size>()
  for at in 1..stops.size {
    invariant every name: Id {
      proposals.count(proposal => proposal.branch.names.has(name))
        <= if any done in 1..at { stops[done].member() == name } { 1 } else { 0 }
    }

    stop = stops[at]
    id = stop.member()
    if stop.parent == 0 {
      due = due_time(times[at], stop.budget)
      first_try = next_try(club, notes, id) else panic("everyone in the tree has a try left")
      proposal_of[at] = proposals.size
      proposals.push(Proposal {
        branch: Branch { head: id, names: Set(), due, is_from_trade: has_traded },
        ready_at: max(budget.from, first_try),
      })
    } else {
      proposal_of[at] = proposal_of[stop.parent]
    }

    proposals[proposal_of[at]].branch.names.add(id)
  }

  proposals
}
