// The calls and the time that a caller has for a list, and when those let them ring someone.
import ./club { Club, Id, call_length }
import ./hours { Minute }
import ./notes { Notes }

// Callers stop this long before their report is due, as they may find the line engaged once.
pub const report_time = 2 * call_length

// The waits before a member's second and third tries. After three misses they're left alone.
const retry_waits = [15, 45]

// What a caller has to work with, not counting the call and the time for their own report.
pub data Budget { caller: Id, calls: Int, from: Minute, until: Minute }

// The calls that a member could make for a list, keeping one for the report.
pub fn spare_calls(club: Club, notes: Notes, id: Id) -> Int {
  club.members[id].limit - notes.calls_made_by(id) - 1
}

// What a member has to work with, once this caller has handed them a list in a call that ends then.
// Their report has to fit both people's hours, and arrive before the caller's own is made.
pub fn Budget.handed_to(self, club: Club, notes: Notes, id: Id, end: Minute) -> Budget {
  until = min(@until, club.members[id].hours.to) - report_time
  Budget { caller: id, calls: spare_calls(club, notes, id), from: end, until }
}

// A member is left for 15 minutes after a first miss, 45 after a second, and for good after a
// third.
pub spec fn has_waited_for(id: Id, notes: Notes, now: Minute) -> Bool {
  misses = notes.misses_of(id) else return true
  (misses.count == 1 and now >= misses.last_at + 15)
    or (misses.count == 2 and now >= misses.last_at + 45)
}

// When the member may next be tried, or none if they've had all their tries.
pub fn next_try(club: Club, notes: Notes, id: Id) -> Minute? {
  opens = club.members[id].hours.from
  misses = notes.misses_of(id) else return opens
  max(opens, misses.last_at + try retry_waits.get(misses.count - 1))
}

// When the caller could first ring this member, if there's still time for it.
pub fn first_chance(club: Club, notes: Notes, budget: Budget, to: Id) -> Minute? {
  start = max(budget.from, try next_try(club, notes, to))
  if start + call_length <= budget.until and club.can_talk(to, start) { start } else { none }
}
