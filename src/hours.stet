// Whole hours in UTC, and spans of them.
import time

// How far ahead values can be entered, which is a week.
pub const max_hours_ahead = 168

const seconds_per_hour = 3600
const weekdays = ["Mon", "Tue", "Wed", "Thu", "Fri", "Sat", "Sun"]

// An hour is counted from the start of 1970.
pub type Hour = Int

// The hours from `from` up to `until`, which isn't one of them.
pub data Span { from: Hour, until: Hour } where from < until

pub fn hour_of(moment: Moment) -> Hour { moment.seconds().floor_div(seconds_per_hour) }

// Reads "now", a number of hours after that such as "+6", or a date and hour, as `text` writes it.
pub fn parse(word: Str, now: Hour) -> Hour? {
  if word == "now" { return now }
  if word.strip_prefix("+") is some(digits) { return now + try u16.of(try digits.parse_digits(10)) }

  hour_of(try time.parse("{word}:00:00Z"))
}

fn date(hour: Hour) -> time.Date { time.date(Moment.from_seconds(hour * seconds_per_hour)) }
fn day(hour: Hour) -> Int { hour.floor_div(24) }
fn weekday(hour: Hour) -> Str { weekdays[(day(hour) + 3).floor_mod(7)] }
fn of_day(hour: Hour) -> Text { hour.floor_mod(24).zero_pad(2) }

// As in "2027-01-07T14".
pub fn text(hour: Hour) -> Text { "{date(hour)}T{of_day(hour)}" }

// As in "Thu 2027-01-07 14:00".
pub fn long_text(hour: Hour) -> Text { "{weekday(hour)} {date(hour)} {of_day(hour)}:00" }

// The day that's a week from today would otherwise read as today.
fn label_day(hour: Hour, now: Hour) -> Text {
  if day(hour) == day(now) + 7 { "next {weekday(hour)}" } else { weekday(hour) }
}

// As in "Thu 06-12", "Thu 18-24", "Thu 18-Fri 06" or "Thu 22-next Thu 01".
pub fn Span.label(self, now: Hour) -> Text {
  claim result == label_words(@from, @until, now)

  last = @until - 1
  last_day = if day(last) == day(@from) { "" } else { "{label_day(last, now)} " }
  "{label_day(@from, now)} {of_day(@from)}-{last_day}{(last.floor_mod(24) + 1).zero_pad(2)}"
}

// A label, worked out separately for claims. Midnight at its end is hour 24 of the day before.
pub spec fn label_words(from: Int, until: Int, now: Int) -> [u8] {
  today = now.floor_div(24)
  first_day = from.floor_div(24)
  last_day = (until - 1).floor_div(24)
  start = day_words(first_day, today) + " " + two_digits(from - 24 * first_day) + "-"
  end = two_digits(until - 24 * last_day)
  if last_day == first_day { start + end } else { start + day_words(last_day, today) + " " + end }
}

spec fn day_words(days: Int, today: Int) -> [u8] {
  if days - today == 7 { "next " + day_name(days) } else { day_name(days) }
}

// 1970 began on a Thursday.
spec fn day_name(days: Int) -> [u8] {
  match days.floor_mod(7) {
    0 => "Thu"
    1 => "Fri"
    2 => "Sat"
    3 => "Sun"
    4 => "Mon"
    5 => "Tue"
    else => "Wed"
  }
}

spec fn two_digits(n: Int) -> [u8] { [u8(48 + (n / 10).floor_mod(10)), u8(48 + n.floor_mod(10))] }

// **Harm.** A label has no date, but can't be mistaken for other hours of the week ahead, or for
// those that have gone by today.
pub proof fn labels_differ(a: Span, b: Span, now: Hour) {
  require min(a.from, b.from) >= 24 * now.floor_div(24)
  require max(a.until, b.until) <= now + max_hours_ahead
  claim if label_words(a.from, a.until, now) == label_words(b.from, b.until, now) { a == b }
}

expect long_text(25) == "Fri 1970-01-02 01:00"
expect Span { from: 18, until: 24 }.label(0) == "Thu 18-24"
expect Span { from: 18, until: 25 }.label(0) == "Thu 18-Fri 01"
expect Span { from: 181, until: 189 }.label(21) == "next Thu 13-21"
expect Span { from: 22, until: 169 }.label(21) == "Thu 22-next Thu 01"
expect Span { from: 0, until: 168 }.label(0) == "Thu 00-Wed 24"
expect parse("now", 100) == 100 and parse("+6", 100) == 106
expect parse("1970-01-02T01", 0) == 25 and text(25) == "1970-01-02T01"

test "anything else isn't an hour" {
  word = each("", "+", "+-1", "6", "+99999999999999999999", "2027-02-30T01", "2027-01-07T24")
  expect parse(word, 0) is none
}
