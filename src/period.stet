// Turns months that were bought or given into a number of days.
import time { Date }
import ./plans { Months }

// The days from `start` up to, but not including, `end`.
pub type Period { pub readonly start: Date, pub readonly end: Date, billing_day: time.Day }
  // It's made of whole months, each of which starts on the billing day, or on the last day of a
  // month that's too short for that.
  claim @start.day == min(@billing_day, time.month_length(@start.year, @start.month))
  claim @end.day == min(@billing_day, time.month_length(@end.year, @end.month))

pub spec fn Period.months(self) -> Int {
  (@end.year - @start.year) * 12 + @end.month - @start.month
}

// Its billing day is its first day, unless it directly follows the previous period.
pub spec fn Period.is_billed_after(self, previous: Period?) -> Bool {
  @billing_day
    == if previous is some(last) and last.end == @start { last.billing_day } else { @start.day }
}

// Returns none if the period would end after the year 9999.
//
// A period that directly follows another keeps its billing day, so that a short month doesn't move
// it for good: January 31 leads to February 28, and then to March 31.
pub fn starting(start: Date, months: Months, previous: Period?) -> Period? {
  claim (result is none) == (start.year * 12 + start.month + months > 120_000)
  claim if result is some(period) {
    period.start == start
      and period.end.year * 12 + period.end.month == start.year * 12 + start.month + months
  }

  claim if result is some(period) { period.is_billed_after(previous) }

  // Nobody is sold a short month, or given more than a long one.
  claim if result is some(period) { 28 * months <= period.days() <= 31 * months }
  claim if result is some(period) and months == 12 { 365 <= period.days() <= 366 }

  billing_day = if previous is some(last) and last.end == start {
    last.billing_day
  } else {
    start.day
  }

  end = (try start.plus_months(months)).with_day(billing_day)
  Period { start, end, billing_day }
}

pub fn Period.days(self) -> Int {
  claim result == @end.day_number() - @start.day_number()

  time.days_between(@start, @end)
}
