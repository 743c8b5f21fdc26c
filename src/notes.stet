// What one member has learned about the others. Notes are passed on in every call, down the tree
// with lists and back up it with reports.
import ./club { Id }
import ./hours { Minute }

// Notices are numbered from 1. 0 stands for having heard none.
pub type NoticeNumber = Size

// A member's word that they have a notice, given in a call from `caller` that began `at` that time.
// If it was given in person, there was no call, and `caller` is the secretary.
pub data Confirmation {
  member: Id,
  notice: NoticeNumber,
  caller: Id,
  at: Minute,
  is_in_person: Bool = false,
}

// The times that a member has failed to answer or to report.
pub data Misses { count: Size, last_at: Minute }

pub type Notes {
  pub readonly notice: NoticeNumber = 0,
  pub readonly confirmations: Map<Id, Confirmation> = Map(),
  // Each miss is known by its time, so it counts once however often it's passed on.
  missed_at: Map<Id, List<Minute>> = Map(),
  // Limits are for the whole day, so these counts outlast a notice. The true ones may be higher.
  calls_made: Map<Id, Size> = Map(),
}
  // A mark beside a name is that member's own confirmation, of the latest notice that's been heard.
  claim every id, confirmation in @confirmations {
    confirmation.member == id and confirmation.notice == @notice
  }

  claim every method { @keeps_marks_of(old self) }

pub spec fn Notes.holds(self, mark: Confirmation) -> Bool {
  @confirmations.get(mark.member) == mark
}

// Only a newer notice takes a mark away, and nothing replaces one.
pub spec fn Notes.keeps_marks_of(self, earlier: Notes) -> Bool {
  @notice > earlier.notice
    or (@notice == earlier.notice and every mark: Confirmation {
      if earlier.holds(mark) { @holds(mark) }
    })
}

pub spec fn Notes.shows_told(self, id: Id, notice: NoticeNumber) -> Bool {
  @notice == notice and @confirmations.has(id)
}

pub spec fn Notes.has_miss(self, id: Id, at: Minute) -> Bool {
  @missed_at.get(id) is some(times) and times.has(at)
}

pub fn Notes.new() -> Notes { Notes {} }

pub fn Notes.is_told(self, id: Id) -> Bool { @confirmations.has(id) }
pub fn Notes.calls_made_by(self, id: Id) -> Size { @calls_made.get(id) else 0 }

pub fn Notes.misses_of(self, id: Id) -> Misses? {
  claim every at: Minute {
    if @has_miss(id, at) { result is some(misses) and at <= misses.last_at }
  }

  times = try @missed_at.get(id)
  Misses { count: times.size, last_at: try times.max() }
}

// A newer notice means that everyone has to be told again.
pub fn Notes.hear(edit self, notice: NoticeNumber) {
  claim @notice == max(old @notice, notice)

  if notice > @notice { self = Notes { notice, calls_made: @calls_made } }
}

// A confirmation of any other notice is ignored, and so is a second one from the same member.
pub fn Notes.mark_told(edit self, confirmation: Confirmation) {
  claim @notice == old @notice
  claim every id: Id {
    @is_told(id)
      == ((old self).is_told(id) or (id == confirmation.member and confirmation.notice == @notice))
  }

  if confirmation.notice == @notice and not @is_told(confirmation.member) {
    @confirmations[confirmation.member] = confirmation
  }
}

pub fn Notes.note_miss(edit self, id: Id, at: Minute) {
  claim every other: Id {
    every time: Minute {
      @has_miss(other, time) == ((old self).has_miss(other, time) or (other, time) == (id, at))
    }
  }

  @missed_at.get_or_insert(id, []).push_unique(at)
}

fn Notes.note_misses(edit self, id: Id, times: [Minute]) {
  claim every other: Id {
    every at: Minute {
      @has_miss(other, at) == ((old self).has_miss(other, at) or (other == id and times.has(at)))
    }
  }

  for at in times { @note_miss(id, at) }
}

pub fn Notes.note_calls_made(edit self, id: Id, count: Size) {
  @calls_made[id] = max(@calls_made_by(id), count)
}

pub fn Notes.merge(edit self, other: Notes) {
  claim @notice == max(old @notice, other.notice)
  claim every mark: Confirmation {
    if @holds(mark) { (old self).holds(mark) or other.holds(mark) }
  }

  // Neither side's confirmations of the newer notice are lost.
  claim every id: Id {
    @is_told(id) == ((old self).shows_told(id, @notice) or other.shows_told(id, @notice))
  }

  // Nor are their misses.
  claim every id: Id {
    every at: Minute {
      @has_miss(id, at)
        == ((old @notice == @notice and (old self).has_miss(id, at))
          or (other.notice == @notice and other.has_miss(id, at)))
    }
  }

  @hear(other.notice)
  for id, count in other.calls_made { @note_calls_made(id, count) }
  if other.notice < @notice { return }
  for _, confirmation in other.confirmations { @mark_told(confirmation) }
  spec before = self
  for member, times in other.missed_at {
    invariant every id: Id {
      every at: Minute {
        @has_miss(id, at)
          == (before.has_miss(id, at) or (other.has_miss(id, at) and not _rest.has(id)))
      }
    }

    @note_misses(member, times)
  }
}

// The part of the notes that goes with a list of these names.
pub fn Notes.about(self, names: Set<Id>) -> Notes {
  claim result.notice == @notice
  claim every id: Id { result.is_told(id) == (@is_told(id) and names.has(id)) }
  claim every mark: Confirmation {
    if result.holds(mark) { @holds(mark) }
  }

  var part = Notes { notice: @notice }
  for id in names {
    if @confirmations.get(id) is some(confirmation) { part.mark_told(confirmation) }
    if @missed_at.get(id) is some(times) { part.missed_at[id] = times }
    if @calls_made.get(id) is some(count) { part.calls_made[id] = count }
  }

  part
}
