import ./hours { Hours }

const sample = """
  # A comment, and then a blank line.

  secretary Bob
  member Ann 17:00-21:00 limit 4 knows Bob Bob  # Bob is listed later.
  member  Bob\t9:00-24:00 limit 0
  notice 18:00 Meet in room #2.
  notice 18:30 Meet in room #3.
  """

test "reads a club and its notices" {
  scenario = parse(sample)
  expect scenario.club.secretary == 1
  expect scenario.club.members == [
    Member { name: "Ann", hours: Hours { from: 1020, to: 1260 }, limit: 4, knows: [1] },
    Member { name: "Bob", hours: Hours { from: 540, to: 1440 }, limit: 0, knows: [] },
  ]
  expect scenario.notices == [
    Notice { issued_at: 1080, text: "Meet in room #2." },
    Notice { issued_at: 1110, text: "Meet in room #3." },
  ]
}

test "reads when a member is away" {
  expect parse("{sample}\naway Bob 18:00-19:00").absences
    == [Absence { member: 1, hours: Hours { from: 1080, to: 1140 } }]
}

test "reads who was told in person, in any order" {
  expect parse("told Ann 24:00  # Again.\n{sample}\ntold Ann 18:00").meetings
    == [Meeting { member: 0, at: 1440 }, Meeting { member: 0, at: 1080 }]
}

table BadMeeting | text: Str                | message: Str {
  untimed        | "told Ann"               | meeting_form
  swapped        | "told 18:00 Ann"         | meeting_form
  wordy          | "told Ann 18:00 outside" | meeting_form
  span           | "told Ann 18:00-19:00"   | meeting_form
  tomorrow       | "told Ann 24:01"         | meeting_form
  stranger       | "told Di 18:00"          | "Di isn't a member"
  herself        | "told Bob 18:00"         | "the secretary can't tell herself"
  early          | "told Ann 17:59"         | "nobody can be told before the first notice"
}

test "a mistake in a told line is reported with its line, wherever that is" {
  bad = each(BadMeeting.all)
  expect parse("{bad.text}\n{sample}") fails Mistake { line_number: 1, message: bad.message }
  expect parse("{sample}\n{bad.text}") fails Mistake { line_number: 8, message: bad.message }
}

test "a byte-order mark and CR LF make no difference" {
  expect parse("\u{feff}" + sample.replace("\n", "\r\n")) == parse(sample)
}

table BadLine | text: Str                              | message: Str {
  twice       | "member Ann 1:00-2:00 limit 1"         | "Ann is listed twice"
  stranger    | "member Cy 1:00-2:00 limit 1 knows Di" | "Di isn't a member"
  no_limit    | "member Cy 1:00-2:00"                  | member_form
  no_knows    | "member Cy 1:00-2:00 limit 1 Ann"      | member_form
  overnight   | "member Cy 22:00-2:00 limit 1"         | hours_form
  negative    | "member Cy 1:00-2:00 limit -1"         | "expected a limit such as 0 or 6"
  rival       | "secretary Ann"                        | "there's already a secretary"
  untimed     | "notice Stay home."                    | "expected: notice TIME TEXT"
  wordless    | "notice 19:00"                         | "the notice has no text"
  tie         | "notice 18:30 Stay home."              | "a notice has to be later than the one before it"
  vague       | "away Ann"                             | "expected: away NAME FROM-TO"
  backward    | "away Ann 19:00-18:00"                 | hours_form
  unknown     | "treasurer Ann"                        | "a line can't begin with treasurer"
}

test "a mistake is reported with its line" {
  bad = each(BadLine.all)
  expect parse("{sample}\n{bad.text}") fails Mistake { line_number: 8, message: bad.message }
}

test "the first of two member lines with no name is refused for its form" {
  text = """
    secretary Ann
    member Ann 17:00-21:00 limit 1
    member
    member
    notice 18:00 The picnic has moved.
    """
  expect parse(text) fails Mistake { line_number: 3, message: member_form }
}

table Slip | text: Str                            | message: Str {
  bare     | "member"                             | member_form
  comment  | "member  # Cy"                       | member_form
  nameless | "member 1:00-2:00 limit 1"           | member_form
  friendly | "member 1:00-2:00 limit 1 knows Ann" | member_form
  vague    | "away"                               | "expected: away NAME FROM-TO"
  untold   | "told"                               | meeting_form
  vacant   | "secretary"                          | "expected: secretary NAME"
}

test "of any lines that lack a name, the first is refused for its form" (slips: List<Slip>) {
  first = slips.first() else return
  text = "{sample}\n{slips.map(slip => slip.text).join("\n")}"
  expect parse(text) fails Mistake { line_number: 8, message: first.message }
}

expect parse("") fails Mistake { line_number: none, message: "there's no secretary" }

expect parse("secretary A\nmember A 1:00-2:00 limit 1") fails Mistake {
  line_number: none,
  message: "there's no notice",
}

test "a damaged file is read or refused, and never panics" (position: u16, new_byte: u8?) {
  var input = copy sample.bytes
  index = Int(position) % input.size
  if new_byte is some(byte) { input[index] = byte } else { input.truncate(index) }
  _ = parse(input.utf8_lossy()) catch Mistake { .. } { return }
}
