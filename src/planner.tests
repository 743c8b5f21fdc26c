import ./hours { Hours }
import ./notes { Confirmation }
import ./samples { club_of }

// Member 0 divides the whole club at 10:00.
fn plan(club: Club, notes: Notes = Notes(), calls: Int = 9) -> List<Proposal> {
  everyone = Set.of(List.filled_by(club.members.size, id => Id(id)))
  divide(club, notes, everyone, Budget { caller: 0, calls, from: 600, until: 1200 })
}

fn shape(proposals: [Proposal]) -> Text {
  proposals
    .map(proposal => "{proposal.branch.head}:{proposal.branch.names.keys().sorted()}")
    .join(" ")
}

fn told(ids: [Id]) -> Notes {
  var notes = Notes()
  for member in ids {
    notes.mark_told(Confirmation { member, notice: 0, caller: 0, at: 600 })
  }

  notes
}

test "branches follow the numbers that people know, and the longest is first" {
  expect shape(plan(club_of([[1, 2], [], [3], [4], [], []]))) == "2:[2, 3, 4] 1:[1]"
}

test "a member with a list keeps one call for the report" {
  expect shape(plan(club_of([[1], [2, 3, 4], [], [], []], limit: 3))) == "1:[1, 2, 3]"
  expect plan(club_of([[1], []]), calls: 0).is_empty()
}

test "the branch of someone who didn't answer goes another way, if there is one" {
  var notes = Notes()
  notes.note_miss(1, 600)
  expect shape(plan(club_of([[1, 2], [3], [3], []]), notes)) == "2:[2, 3] 1:[1]"
  expect shape(plan(club_of([[1, 2], [3], [], []]), notes)) == "1:[1, 3] 2:[2]"
}

test "a member is tried again after 15 minutes, then after 45, and then no more" {
  var notes = Notes()
  for ready_at in [some(615), some(645), none] {
    notes.note_miss(1, 600)
    expect plan(club_of([[1], []]), notes).first()?.ready_at == ready_at
  }
}

test "those who have been told are called again only to carry a list" {
  club = club_of([[1, 2], [], [3], [4], []])
  expect shape(plan(club, told([1, 2, 3]))) == "2:[2, 3, 4]"
  expect plan(club, told([1, 2, 3, 4])).is_empty()
}

test "a branch allows for someone whose hours start late" {
  var club = club_of([[1], [2], []])
  club.members[2].hours = Hours { from: 900, to: 1200 }
  expect plan(club)[0].branch.due == 903 + time_per_level + grace
}

test "nobody is given a name that they couldn't report on within their hours" {
  var club = club_of([[1], [2], []])
  club.members[1].hours.to = 612
  expect shape(plan(club)) == "1:[1, 2]" and plan(club)[0].branch.due == 612
  club.members[1].hours.to = 611
  expect shape(plan(club)) == "1:[1]"
}
