// The roster, which every member has a copy of.
import ./hours { Hours, Minute }

// A member's position in the roster.
pub type Id = Size

// How long a call that's answered takes, in minutes.
pub const call_length = 3

pub data Member {
  name: Text,
  hours: Hours,
  limit: Size,      // The most calls that they'll place in the day.
  knows: List<Id>,  // Whose numbers they have.
}

pub data Club { members: List<Member>, secretary: Id }

pub fn Club.name(self, id: Id) -> Str { @members[id].name }

// Whether a whole call that starts then is inside the member's hours.
pub fn Club.can_talk(self, id: Id, start: Minute) -> Bool {
  @members[id].hours.covers(start, start + call_length)
}

pub spec fn Club.knows(self, id: Id, other: Id) -> Bool {
  @members.get(id) is some(member) and member.knows.has(other)
}
