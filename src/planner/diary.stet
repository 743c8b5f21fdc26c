// When a caller in a plan is free. A call takes its own three minutes, and not the time before it.
import ../club { call_length }
import ../hours { Hours, Minute }

// They're free in the gaps between their calls, and for good once they're `done_at` the last. The
// gaps follow from what's booked, and are kept because a busy caller has many calls and few gaps.
pub type Diary {
  pub readonly from: Minute,
  pub readonly booked: List<Minute> = [],  // The minutes at which calls start.
  gaps: List<Hours> = [],
  done_at: Minute,
}
  claim every time: Minute {
    @is_free(time) == (@from <= time and every start in @booked { not overlap(start, time) })
  }

// Whether calls that start at these times would run into each other.
pub spec fn overlap(start: Int, other: Int) -> Bool { start - 3 < other < start + 3 }

spec fn have_room(gaps: [Hours], start: Int) -> Bool {
  any gap in gaps { gap.from <= start and start + 3 <= gap.to }
}

// Whether a call could start then.
pub spec fn Diary.is_free(self, start: Int) -> Bool { @done_at <= start or have_room(@gaps, start) }

pub fn Diary.new(from: Minute) -> Diary {
  claim every time: Minute { result.is_free(time) == (from <= time) }

  Diary { from, done_at: from }
}

// The first minute, from this one on, at which a call could start.
pub fn Diary.first_free(self, from: Minute) -> Minute {
  claim from <= result and @is_free(result)
  claim every time: Minute {
    if from <= time and @is_free(time) { result <= time }
  }

  var first = max(from, @done_at)
  for gap in @gaps {
    start = max(from, gap.from)
    if start + call_length <= gap.to { first = min(first, start) }
  }

  first
}

fn add_gap(edit gaps: List<Hours>, from: Minute, to: Minute) {
  if from + call_length <= to { gaps.push(Hours { from, to }) }
}

// Leaves what each gap has before and after a call that starts then.
fn cut_out(edit gaps: List<Hours>, start: Minute) {
  claim every time: Minute {
    have_room(gaps, time) == (have_room(old gaps, time) and not overlap(start, time))
  }

  for gap in replace(edit gaps, []) {
    add_gap(edit gaps, gap.from, min(gap.to, start))
    add_gap(edit gaps, max(gap.from, start + call_length), gap.to)
  }
}

// Takes the minutes for a call that starts then.
pub fn Diary.book(edit self, start: Minute) {
  claim every time: Minute {
    @is_free(time) == ((old self).is_free(time) and not start - 3 < time < start + 3)
  }

  cut_out(edit @gaps, start)
  add_gap(edit @gaps, @done_at, start)
  @done_at = max(@done_at, start + call_length)
  @booked.push_unique(start)
}

pub spec fn Diary.is_free_without(self, start: Int, time: Int) -> Bool {
  @from <= time and every other in @booked { overlap(start, other) or not overlap(other, time) }
}

// The diary as it would be without the call that starts then, or any that shares its minutes.
pub fn Diary.without(self, start: Minute) -> Diary {
  claim every time: Minute { result.is_free(time) == @is_free_without(start, time) }

  var rest = Diary(@from)
  for other in @booked {
    if (other - start).abs() >= call_length { rest.book(other) }
  }

  rest
}

test "a call fits before or between later ones, if it has three minutes" {
  var diary = Diary(600)
  for start in [614, 603, 608] { diary.book(start) }
  expect [0, 600, 601, 611, 612, 700].map(from => diary.first_free(from))
    == [600, 600, 611, 611, 617, 700]
}

test "doing without a call frees the minutes of those that overlap it, and no others" {
  var diary = Diary(600)
  for start in [600, 603, 605, 608] { diary.book(start) }
  rest = diary.without(603)
  expect [600, 605, 606].map(from => rest.first_free(from)) == [603, 605, 611]
}
