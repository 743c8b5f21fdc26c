// Reads the file that describes a club and its day. README.md gives the format.
import ./club { Club, Id, Member }
import ./hours { Hours, Minute, end_of_day, parse_hours, parse_time }

pub data Notice { issued_at: Minute, text: Text }

// A time when a member neither calls nor answers. The other members don't know of it.
pub data Absence { member: Id, hours: Hours }

// A time when the secretary tells a member in person, and they confirm.
pub data Meeting { member: Id, at: Minute }

// The notices are in order of time, and each replaces the one before it.
pub data Scenario {
  club: Club,
  notices: List<Notice>,
  absences: List<Absence> = [],
  meetings: List<Meeting> = [],
}

// Whether each notice is on the day, and later than those before it.
pub spec fn are_in_order(notices: [Notice]) -> Bool {
  every at, notice in notices {
    0 <= notice.issued_at <= end_of_day
      and every earlier in notices[..at] { earlier.issued_at < notice.issued_at }
  }
}

pub data Mistake { line_number: Int?, message: Text }

// A line without its comment, as its first word and the rest.
data Line { number: Int, keyword: Str, rest: Str }

fn Line.mistake(self, message: Str) -> Mistake { Mistake { line_number: @number, message } }

// Returns the first word, and what comes after it.
fn first_word(text: Str) -> (Str, Str) {
  word = text.words().first() else ""
  (word, text.trim().trim_prefix(word).trim())
}

// A notice's text runs to the end of its line, so it may hold a #.
fn read_lines(text: Str) -> List<Line> {
  var lines = List<Line>()
  for index, whole in text.trim_prefix("\u{feff}").lines() {
    (keyword, rest) =
      first_word(if first_word(whole).0 == "notice" { whole } else { whole.cut('#').0 })
    if keyword != "" { lines.push(Line { number: index + 1, keyword, rest }) }
  }

  lines
}

// A member line whose name was left out gives none. It's refused later, when it's read in its turn.
fn name_on(line: Line) -> Str? {
  (word, rest) = first_word(line.rest)
  starts_with_hours = parse_hours(word) is not none and first_word(rest).0 == "limit"
  if word == "" or starts_with_hours { none } else { word }
}

// Names are collected first, so that any line can mention a member who is listed further down.
type Names { ids: Map<Text, Id> }

fn Names.new(lines: [Line]) -> Names {
  var ids = Map<Text, Id>()
  for line in lines {
    if line.keyword != "member" { continue }
    name = name_on(line) else continue
    if ids.has(name) { fail line.mistake("{name} is listed twice") }
    id = ids.size
    ids[name] = id
  }

  Names { ids }
}

fn Names.find(self, name: Str, line: Line) -> Id {
  @ids.get(name) else fail line.mistake("{name} isn't a member")
}

const member_form = "expected: member NAME FROM-TO limit CALLS, and then perhaps: knows NAME..."
const hours_form = "expected hours such as 17:00-21:00, which end after they start"

fn read_member(line: Line, names: Names) -> Member {
  words = line.rest.words().list()
  [name, hours, "limit", limit, ..] = words else fail line.mistake(member_form)
  if words.size > 4 and words[4] != "knows" { fail line.mistake(member_form) }
  known = words[min(words.size, 5)..].map(other => names.find(other, line))
  Member {
    name,
    hours: parse_hours(hours) else fail line.mistake(hours_form),
    limit: parse_limit(limit) else fail line.mistake("expected a limit such as 0 or 6"),
    knows: Set.of(known).into_list(),
  }
}

fn parse_limit(text: Str) -> Size? { Size.of(try text.to_int()) }

fn read_notice(line: Line, previous: Notice?) -> Notice {
  (time, text) = first_word(line.rest)
  issued_at = parse_time(time) else fail line.mistake("expected: notice TIME TEXT")
  if text == "" { fail line.mistake("the notice has no text") }
  if previous is some(earlier) and issued_at <= earlier.issued_at {
    fail line.mistake("a notice has to be later than the one before it")
  }

  Notice { issued_at, text }
}

fn read_absence(line: Line, names: Names) -> Absence {
  [name, hours] = line.rest.words().list() else fail line.mistake("expected: away NAME FROM-TO")
  Absence {
    member: names.find(name, line),
    hours: parse_hours(hours) else fail line.mistake(hours_form),
  }
}

const meeting_form = "expected: told NAME TIME"

fn read_meeting(line: Line, names: Names) -> Meeting {
  [name, time] = line.rest.words().list() else fail line.mistake(meeting_form)
  at = parse_time(time) else fail line.mistake(meeting_form)
  Meeting { member: names.find(name, line), at }
}

pub fn parse(text: Str) -> Scenario {
  claim if succeeds { result.notices.size > 0 and are_in_order(result.notices) }
  claim if succeeds {
    every meeting in result.meetings { meeting.at <= end_of_day }
  }

  lines = read_lines(text)
  names = Names(lines)
  var members = List<Member>(), notices = List<Notice>(), absences = List<Absence>()
  var told = List<(Line, Meeting)>()
  var chosen: Id? = none
  for line in lines {
    match line.keyword {
      "member" => members.push(read_member(line, names))
      "notice" => notices.push(read_notice(line, notices.last()))
      "away" => absences.push(read_absence(line, names))
      "told" => told.push((line, read_meeting(line, names)))
      "secretary" => {
        [name] = line.rest.words().list() else fail line.mistake("expected: secretary NAME")
        if chosen is not none { fail line.mistake("there's already a secretary") }
        chosen = names.find(name, line)
      }
      else => fail line.mistake("a line can't begin with {line.keyword}")
    }
  }

  secretary = chosen else fail Mistake { line_number: none, message: "there's no secretary" }
  if notices.is_empty() {
    fail Mistake { line_number: none, message: "there's no notice" }
  }

  // These checks come last, as the secretary and the notices may be further down.
  var meetings = List<Meeting>()
  for (line, meeting) in told {
    if meeting.member == secretary { fail line.mistake("the secretary can't tell herself") }
    if meeting.at < notices[0].issued_at {
      fail line.mistake("nobody can be told before the first notice")
    }

    meetings.push(meeting)
  }

  Scenario { club: Club { members, secretary }, notices, absences, meetings }
}
