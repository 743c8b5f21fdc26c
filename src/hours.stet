// Times on the day of the calls.

// Minutes since midnight. A planned time may lie past the end of the day.
pub type Minute = Int

pub const end_of_day = 24 * 60

pub data Hours { from: Minute, to: Minute }

// Whether everything from `start` to `end` is inside these hours.
pub fn Hours.covers(self, start: Minute, end: Minute) -> Bool { @from <= start and end <= @to }

// Reads a time such as 9:05 or 18:30, up to 24:00.
pub fn parse_time(text: Str) -> Minute? {
  (hour_digits, some(minute_digits)) = text.cut(':') else return none
  if hour_digits.size > 2 or minute_digits.size != 2 { return none }
  hour = Int(try hour_digits.parse_digits(10))
  minute = Int(try minute_digits.parse_digits(10))
  if minute < 60 and hour * 60 + minute <= end_of_day { hour * 60 + minute } else { none }
}

// Reads hours such as 17:00-21:00, which have to end after they start.
pub fn parse_hours(text: Str) -> Hours? {
  (first, some(second)) = text.cut('-') else return none
  hours = Hours { from: try parse_time(first), to: try parse_time(second) }
  if hours.from < hours.to { hours } else { none }
}

pub fn format_time(time: Minute) -> Text { "{(time / 60).zero_pad(2)}:{(time % 60).zero_pad(2)}" }

test "every time of the day reads back" {
  for time in 0..=end_of_day { expect parse_time(format_time(time)) == time }
}

test "what isn't a time is refused" {
  expect parse_time(each("", "18", "18:5", "18:60", "24:01", "-1:00", ":30", "018:00")) is none
}

expect parse_hours("9:05-24:00") == Hours { from: 545, to: 1440 }
expect parse_hours("21:00-17:00") is none
expect parse_hours("17:00-17:00") is none
