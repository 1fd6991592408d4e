// How days and points are written, by the page and in the server's refusals. The team works across
// several countries, so a month is always named, and never a number that could be read as the day.
import time { Date }

const weekdays: [Str; 7] = [
  "Monday", "Tuesday", "Wednesday", "Thursday", "Friday", "Saturday", "Sunday",
]

pub fn weekday(date: Date) -> Text { Text(weekdays[date.weekday() - 1].first_bytes(3)) }
pub fn month(date: Date) -> Text { Text(time.month_names[date.month - 1].first_bytes(3)) }

// Use this only near something that gives the year, since work is planned years ahead.
pub fn day(date: Date) -> Text { "{weekday(date)} {date.day} {month(date)}" }

pub fn day_with_year(date: Date) -> Text { "{day(date)} {date.year}" }

pub fn full_day(date: Date) -> Text {
  "{weekdays[date.weekday() - 1]} {date.day} {time.month_names[date.month - 1]} {date.year}"
}

pub fn points(count: Int) -> Text { count.with_noun("point", "points") }

expect Date.of(2027, 3, 7).map(it => day(it)) == "Sun 7 Mar"
expect Date.of(2029, 12, 31).map(it => full_day(it)) == "Monday 31 December 2029"
