// Whole hours in UTC, and spans of them.
import time

// How far ahead values can be entered, which is a week.
pub const max_hours_ahead = 168

const seconds_per_hour = 3600
const weekdays = ["Mon", "Tue", "Wed", "Thu", "Fri", "Sat", "Sun"]

// An hour is counted from the start of 1970.
pub type Hour = Int

// The hours from `from` up to `until`, which isn't one of them.
pub data Span { from: Hour, until: Hour } where from < until

pub fn hour_of(moment: Moment) -> Hour { moment.seconds().floor_div(seconds_per_hour) }

// Reads "now", a number of hours after that such as "+6", or a date and hour, as `text` writes it.
pub fn parse(word: Str, now: Hour) -> Hour? {
  if word == "now" { return now }
  if word.strip_prefix("+") is some(digits) { return now + try u16.of(try digits.parse_digits(10)) }

  hour_of(try time.parse("{word}:00:00Z"))
}

fn date(hour: Hour) -> time.Date { time.date(Moment.from_seconds(hour * seconds_per_hour)) }
fn weekday(hour: Hour) -> Str { weekdays[date(hour).weekday() - 1] }
fn of_day(hour: Hour) -> Text { hour.floor_mod(24).zero_pad(2) }

// As in "2027-01-07T14".
pub fn text(hour: Hour) -> Text { "{date(hour)}T{of_day(hour)}" }

// As in "Thu 2027-01-07 14:00".
pub fn long_text(hour: Hour) -> Text { "{weekday(hour)} {date(hour)} {of_day(hour)}:00" }

// As in "Thu 06-12", "Thu 18-24" or "Thu 18-Fri 06".
pub fn Span.short_text(self) -> Text {
  last = @until - 1
  last_day = if date(last) == date(@from) { "" } else { "{weekday(last)} " }
  "{weekday(@from)} {of_day(@from)}-{last_day}{(last.floor_mod(24) + 1).zero_pad(2)}"
}

expect long_text(25) == "Fri 1970-01-02 01:00"
expect Span { from: 18, until: 24 }.short_text() == "Thu 18-24"
expect Span { from: 18, until: 25 }.short_text() == "Thu 18-Fri 01"
expect parse("now", 100) == 100 and parse("+6", 100) == 106
expect parse("1970-01-02T01", 0) == 25 and text(25) == "1970-01-02T01"

test "anything else isn't an hour" {
  word = each("", "+", "+-1", "6", "+99999999999999999999", "2027-02-30T01", "2027-01-07T24")
  expect parse(word, 0) is none
}
