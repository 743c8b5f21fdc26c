// The names that one caller answers for. Each is either still in their hands, or in a branch that
// they've handed to someone else. They keep a copy of each branch, so they can always take it back.
import ./club { Id }
import ./hours { Minute }

// Part of a list. Its head, who is one of the names, has to report on it by `due`.
pub data Branch {
  head: Id,
  names: Set<Id>,
  due: Minute,
  is_from_trade: Bool = false,  // Whether it's from a plan with a trade.
}

pub type CallingList { pub readonly in_hand: Set<Id>, pub readonly handed_out: List<Branch> = [] }
  // No name is in two places.
  claim every branch in @handed_out {
    every id in branch.names { not @in_hand.has(id) }
  }
  claim every at, branch in @handed_out {
    every earlier in @handed_out[..at] {
      every id in branch.names { not earlier.names.has(id) }
    }
  }

  // Nobody is ever left off, or added.
  claim every method {
    every id: Id { @has(id) == (old self).has(id) }
  }

pub spec fn CallingList.has(self, id: Id) -> Bool {
  @in_hand.has(id) or any branch in @handed_out { branch.names.has(id) }
}

pub fn CallingList.new(take names: Set<Id>) -> CallingList {
  claim every id: Id { result.has(id) == (old names).has(id) }

  CallingList { in_hand: names }
}

pub fn CallingList.hand_over(edit self, take branch: Branch) {
  proved require @in_hand.has_all(branch.names)

  // The branch's names change hands, and no others do.
  claim identical(@handed_out, old @handed_out + [old branch])
  claim every id: Id {
    @in_hand.has(id) == ((old @in_hand).has(id) and not (old branch).names.has(id))
  }

  @in_hand.remove_all(branch.names)
  @handed_out.push(branch)
}

// Takes back the branch that `head` has reported on, if there is one.
pub fn CallingList.take_back(edit self, head: Id) {
  claim identical(@handed_out, (old @handed_out).filter(branch => branch.head != head))
  claim every id: Id {
    @in_hand.has(id)
      == ((old @in_hand).has(id)
        or any branch in old @handed_out { branch.head == head and branch.names.has(id) })
  }

  for branch in @handed_out {
    if branch.head == head { @in_hand.add_all(branch.names) }
  }

  @handed_out.retain(branch => branch.head != head)
}

// Takes back the branches whose reports are overdue, and returns them.
pub fn CallingList.reclaim(edit self, now: Minute) -> List<Branch> {
  // A branch stays out for just as long as its report can still come.
  claim identical(@handed_out, (old @handed_out).filter(branch => now < branch.due))
  claim identical(result, (old @handed_out).filter(branch => branch.due <= now))
  claim every id: Id {
    @in_hand.has(id) == ((old @in_hand).has(id) or any branch in result { branch.names.has(id) })
  }

  overdue = @handed_out.filter(branch => branch.due <= now)
  prove every late in overdue {
    every branch in @handed_out {
      every id in late.names { branch.due <= now or not branch.names.has(id) }
    }
  }

  for late in overdue {
    invariant every branch in @handed_out {
      every id in branch.names { branch.due <= now or not @in_hand.has(id) }
    }

    @in_hand.add_all(late.names)
  }

  @handed_out.retain(branch => now < branch.due)
  overdue
}

pub fn CallingList.next_due(self) -> Minute? { @handed_out.map(branch => branch.due).min() }
