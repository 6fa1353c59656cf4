// Turns months that were bought or given into a number of days.
import time { Date }
import ./ledger { Ledger }
import ./plans { Months }

// The days from `start` up to, but not including, `end`.
pub type Period { pub readonly start: Date, pub readonly end: Date }
  // It's made of whole months: it starts and ends on the same day of the month, unless one of those
  // months is too short for that.
  claim falls_on(@start, max(@start.day, @end.day)) and falls_on(@end, max(@start.day, @end.day))

pub spec fn Period.months(self) -> Int {
  (@end.year - @start.year) * 12 + @end.month - @start.month
}

// The date is its month's billing day, or the last day of a month that's too short for that.
pub spec fn falls_on(date: Date, billing_day: Int) -> Bool {
  date.day == min(billing_day, time.month_length(date.year, date.month))
}

// Returns the billing day of a period that starts on this day, after the ledger's first `count`
// grants. It keeps that of the period before it just when that one runs unbroken, for whole months,
// right up to it. A grant that hasn't begun will run unbroken, as things stand.
pub spec fn billing_day(ledger: Ledger, count: Size, start: Int) -> Int {
  decreases count

  claim result <= 31 and falls_on(time.date_of_epoch_day(start), result)

  date = time.date_of_epoch_day(start)
  previous = ledger.grants.get(count - 1) else return date.day
  first_day = start - previous.grace_days - previous.days
  if previous.source is :trial
      or (ledger.first_day(count - 1) is some(began) and began != first_day) {
    return date.day
  }

  kept = billing_day(ledger, count - 1, first_day)
  if falls_on(date, kept) { kept } else { date.day }
}

// Returns the months that are counted from `start`, or none if they'd end after the year 9999.
pub fn starting(start: Date, months: Months) -> Period? {
  claim (result is none) == (start.year * 12 + start.month + months > 120_000)
  claim if result is some(period) {
    period.start == start and period.months() == months and falls_on(period.end, start.day)
  }

  Period { start, end: try start.plus_months(months) }
}

// Returns the same months as they are when they follow the ledger's grants.
//
// Months that follow one another keep their billing day, so that a short month doesn't move it for
// good: January 31 leads to February 28, and then to March 31.
pub fn Period.on_billing_day(self, ledger: Ledger) -> Period {
  proved require @months() >= 1 and falls_on(@end, @start.day)

  spec months = @months()

  claim result.start == @start and result.months() == months
  claim falls_on(result.end, billing_day(ledger, ledger.grants.size, @start.day_number()))

  // Nobody is sold a short month, or given more than a long one.
  claim 28 * months <= result.days() <= 31 * months
  claim if months == 12 { 365 <= result.days() <= 366 }

  // Only a month's last day can stand for a later billing day, so look back from one such day to
  // the one before. Stopping as soon as `end` can go no later keeps a long history fast.
  start = @start
  var end = @end, date = start, count = ledger.grants.size
  spec last = time.month_length(end.year, end.month)
  while count > 0 and is_month_end(date) and not is_month_end(end) {
    invariant end.year * 12 + end.month == start.year * 12 + start.month + months
    invariant time.month_length(end.year, end.month) == last
    invariant end.day >= min(max(start.day, date.day), last)
    invariant is_month_end(start) or (date == start and end.day == min(start.day, last))

    // The billing day is the latest of those seen so far, and that of the period from `date` on.
    invariant min(billing_day(ledger, ledger.grants.size, start.day_number()), last)
      == max(end.day, min(billing_day(ledger, count, date.day_number()), last))

    count -= 1
    date = Date.from_day_number(ledger.start_of_run(count, date.day_number()) else break)
    end = end.with_day(max(end.day, date.day))
  }

  Period { start, end }
}

fn is_month_end(date: Date) -> Bool { date.day == time.days_in_month(date.year, date.month) }

pub fn Period.days(self) -> Int {
  claim result == @end.day_number() - @start.day_number()

  time.days_between(@start, @end)
}
