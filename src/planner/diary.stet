// When a caller in a plan is free. A call takes its own three minutes, and not the time before it.
import ../club { call_length }
import ../hours { Hours, Minute }

// They're free in the gaps between their calls, and for good once they're `done_at` the last.
pub type Diary { gaps: List<Hours> = [], done_at: Minute }

// Whether a call could start then.
pub spec fn Diary.is_free(self, start: Int) -> Bool {
  @done_at <= start or any gap in @gaps { gap.from <= start and start + 3 <= gap.to }
}

pub fn Diary.new(from: Minute) -> Diary {
  claim every time: Minute { result.is_free(time) == (from <= time) }

  Diary { done_at: from }
}

// The first minute, from this one on, at which a call could start.
pub fn Diary.first_free(self, from: Minute) -> Minute {
  claim from <= result and @is_free(result)
  claim every time: Minute {
    if from <= time and @is_free(time) { result <= time }
  }

  var first = max(from, @done_at)
  for gap in @gaps {
    start = max(from, gap.from)
    if start + call_length <= gap.to { first = min(first, start) }
  }

  first
}

fn Diary.add_gap(edit self, from: Minute, to: Minute) {
  if from + call_length <= to { @gaps.push(Hours { from, to }) }
}

// Takes the minutes for a call that starts then.
pub fn Diary.book(edit self, start: Minute) {
  claim every time: Minute {
    @is_free(time) == ((old self).is_free(time) and not start - 3 < time < start + 3)
  }

  end = start + call_length
  for gap in replace(edit @gaps, []) {
    @add_gap(gap.from, min(gap.to, start))
    @add_gap(max(gap.from, end), gap.to)
  }

  @add_gap(@done_at, start)
  @done_at = max(@done_at, end)
}

test "a call fits before or between later ones, if it has three minutes" {
  var diary = Diary(600)
  for start in [614, 603, 608] { diary.book(start) }
  expect [0, 600, 601, 611, 612, 700].map(from => diary.first_free(from))
    == [600, 600, 611, 611, 617, 700]
}
