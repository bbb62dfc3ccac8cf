// Values for the rules' tests.
import time { Date }
import ./calendar { Span }

// Day 1 is Monday 2027-03-01, and the count goes on past the month's end.
pub fn march(day: Int) -> Date {
  Date.of(2027, 3, 1)?.plus_days(day - 1) else panic("tests stay near 2027")
}

pub fn span(first: Int, last: Int) -> Span {
  Span { first_day: march(first), last_day: march(last) }
}
