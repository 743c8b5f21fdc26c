// Notes on a notice, in which `member` has confirmed it, made two calls and missed one.
fn notes_on(notice: NoticeNumber, member: Id) -> Notes {
  var notes = Notes()
  notes.hear(notice)
  notes.mark_told(Confirmation { member, notice, caller: 0, at: 600 })
  notes.note_calls_made(member, 2)
  notes.note_miss(member, 630)
  notes
}

test "notes on the same notice add up, however often they're merged" {
  var notes = notes_on(1, 5)
  for _ in 0..2 { notes.merge(notes_on(1, 6)) }
  expect notes.is_told(5) and notes.is_told(6)
  expect notes.misses_of(6) == Misses { count: 1, last_at: 630 }
}

test "only the count of calls survives from an older notice, whichever side has it" {
  (mine, theirs) = each((notes_on(1, 5), notes_on(2, 6)), (notes_on(2, 6), notes_on(1, 5)))
  var notes = mine
  notes.merge(theirs)
  expect notes.notice == 2 and notes.is_told(6)
  expect not notes.is_told(5) and notes.misses_of(5) is none and notes.calls_made_by(5) == 2
}

test "a confirmation of another notice marks nobody" {
  var notes = notes_on(2, 5)
  notes.mark_told(Confirmation { member: 6, notice: each(1, 3), caller: 0, at: 600 })
  expect not notes.is_told(6)
}

test "a list goes with the notes on its own names" {
  var notes = notes_on(1, 5)
  notes.merge(notes_on(1, 6))
  expect notes.about(Set.of([6, 7])) == notes_on(1, 6)
}

type Caller = Int where 0 <= it <= 2
type Event = misses(Caller) | reports(Caller, Caller) | hands_list(Caller, Caller)

test "a caller counts each miss that they've heard of once, however it got to them" (
  events: List<Event>,
) {
  var notes = List.filled(3, Notes()), heard_of = List.filled(3, Set<Minute>())
  for now, event in events {
    match event {
      :misses(caller) => {
        notes[caller].note_miss(5, now)
        heard_of[caller].add(now)
      }
      :reports(from, to) | :hands_list(from, to) => {
        said = if event is :reports(..) { copy notes[from] } else { notes[from].about(Set.of([5])) }
        notes[to].merge(said)
        heard_of[to].add_all(copy heard_of[from])
      }
    }

    for caller, times in heard_of {
      expect notes[caller].misses_of(5)
        == times.keys().max().map(last_at => Misses { count: times.size, last_at })
    }
  }
}
