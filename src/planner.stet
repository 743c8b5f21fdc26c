// How a caller divides the names in their hands into branches. They work out on paper who could
// ring whom, in these stages, each of which has a file in planner/:
//
// 1. rehearsal.stet spreads the news greedily, the best call first.
// 2. leftovers.stet spends the calls that are left over, in three passes: the caller's own calls to
//    the untold, then a way through several helpers, and then everyone's spare calls.
// 3. trades.stet replaces calls that tell one person with calls that tell two. If it finds any, the
//    plan goes round again from the first stage.
// 4. branches.stet makes a branch of each of the caller's own calls.
//
// plan.stet has the Plan that they all work on, and rules.stet says what's claimed of it.
//
// A helper is a member who has already been told, and is only rung to carry a list to others.
//
// This is a heuristic, and it only proposes. The rules about hours and limits are in phone.stet.
part planner/plan, planner/rehearsal, planner/leftovers, planner/trades, planner/branches
part planner/rules

import ./budget { Budget, first_chance, has_waited_for, next_try, report_time, spare_calls }
import ./calling_list { Branch }
import ./club { Club, Id, call_length }
import ./hours { Minute }
import ./notes { Notes }
import ./planner/diary { Diary }
import ./planner/ways { soonest_way }

pub data Proposal { branch: Branch, ready_at: Minute }

pub spec fn share_no_names(proposals: [Proposal]) -> Bool {
  every id: Id {
    proposals.count(proposal => proposal.branch.names.has(id)) <= 1
  }
}

// Finds who is worth calling, and how many calls each is from someone who hasn't been told. Those
// who have been told can still help, by carrying a list to people whom the caller doesn't know.
fn distances(club: Club, notes: Notes, names: Set<Id>, caller: Id) -> Map<Id, Int> {
  claim every id, _ in result { names.has(id) and id != caller }
  claim every id in names {
    if id != caller and is_fresh(notes, id) { result.has(id) }
  }

  var distance = Map<Id, Int>(), queue = Deque<Id>(), helpers_of = Map<Id, List<Id>>()
  for id in names {
    invariant every _, helpers in helpers_of {
      every helper in helpers { names.has(helper) and helper != caller }
    }

    invariant every done in names {
      if not _rest.has(done) and done != caller and is_fresh(notes, done) { distance.has(done) }
    }

    if id == caller or next_try(club, notes, id) is none { continue }
    if not notes.is_told(id) {
      distance[id] = 0
      queue.push_back(id)
    } else if spare_calls(club, notes, id) > 0 {
      for known in club.members[id].knows {
        invariant every _, helpers in helpers_of {
          every helper in helpers { names.has(helper) and helper != caller }
        }

        helpers_of.get_or_insert(known, []).push(id)
      }
    }
  }

  spec untold = distance
  while queue.pop_front() is some(id) {
    invariant every name, _ in untold { distance.has(name) }

    helpers = helpers_of.get(id) else continue
    for helper in helpers {
      invariant every name, _ in untold { distance.has(name) }

      if distance.has(helper) { continue }
      distance[helper] = distance[id] + 1
      queue.push_back(helper)
    }
  }

  distance
}

// Each round of trades tells more people than the last, so they come to an end.
fn make_plan(
  club: Club,
  notes: Notes,
  worth_calling: Map<Id, Int>,
  budget: Budget,
  is_from_trade: Bool,
) -> Plan {
  // No call is spent on one person that could tell two whom the plan leaves out.
  claim result.wastes_no_call()

  // Nobody is left out whom a spare call and free minutes could tell, directly or through a helper.
  claim every stop in result.stops { result.can_do_no_more(stop) }
  claim lose_no_minutes(result.stops)

  claim identical(result.club, club) and identical(result.notes, notes)
  claim identical(result.worth_calling, worth_calling) and result.budget == budget

  var plan = Plan(club, notes, worth_calling, budget, is_from_trade)
  loop {
    plan.rehearse(0)
    plan.drop_dead_ends()
    plan.spend_leftover_calls()
    passed_over = plan.trade_calls()
    if passed_over.is_empty() { return plan }

    // The next round may find another way to them.
    plan.pass_over(passed_over)
    plan.has_traded = true
  }
}

// Returns branches that share no names, in the order to call those that are ready. A name that fits
// in none of them stays with the caller.
pub fn divide(
  club: Club,
  notes: Notes,
  names: Set<Id>,
  budget: Budget,
  is_from_trade: Bool = false,
) -> List<Proposal> {
  claim share_no_names(result)

  // Each branch has its head, and is made of names that the caller has, other than their own.
  claim every proposal in result { proposal.branch.names.has(proposal.branch.head) }
  claim every proposal in result {
    every id in proposal.branch.names { names.has(id) and id != budget.caller }
  }

  claim every at, proposal in result {
    every earlier in result[..at] { earlier.branch.names.size >= proposal.branch.names.size }
  }

  // Of two that are as long, the one whose head's hours end sooner is first.
  claim every at, proposal in result {
    every earlier in result[..at] {
      if earlier.branch.names.size == proposal.branch.names.size {
        club.members[earlier.branch.head].hours.to <= club.members[proposal.branch.head].hours.to
      }
    }
  }

  claim every proposal in result {
    club.knows(budget.caller, proposal.branch.head)
      and has_waited_for(proposal.branch.head, notes, proposal.ready_at)
  }

  worth_calling = distances(club, notes, names, budget.caller)
  plan = make_plan(club, notes, worth_calling, budget, is_from_trade)
  var proposals = branches_of(club, notes, plan.stops, budget, plan.has_traded)
  proposals.sort_by(proposal => {
    (-proposal.branch.names.size, club.members[proposal.branch.head].hours.to)
  })

  proposals
}
