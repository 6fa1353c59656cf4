// Turns months that were bought or given into a number of days.
import time { Date }
import ./plans { Months }

// The days from `start` up to, but not including, `end`.
pub data Period { start: Date, end: Date, billing_day: time.Day }

// Returns none if the period would end after the year 9999.
//
// A period that directly follows another keeps its billing day, so that a short month doesn't move
// it for good: January 31 leads to February 28, and then to March 31.
pub fn starting(start: Date, months: Months, previous: Period?) -> Period? {
  claim (result is none) == (start.year * 12 + start.month + months > 120_000)
  claim if result is some(period) {
    period.start == start
      and period.end.year * 12 + period.end.month == start.year * 12 + start.month + months
  }

  billing_day = if previous is some(last) and last.end == start {
    last.billing_day
  } else {
    start.day
  }

  end = (try start.plus_months(months)).with_day(billing_day)
  Period { start, end, billing_day }
}

pub fn Period.days(self) -> Int { time.days_between(@start, @end) }
