import ./helpers { date }
import ./ledger { Grant }

// Returns the period that starts on a day, after any previous one has been delivered.
fn period(start: Str, months: Months, previous: Period? = none) -> Period {
  var earlier = Ledger.new()
  if previous is some(last) {
    earlier.wait(last.start.day_number(), :not_subscribed)
    earlier.add(Grant { entry: 1, source: :gift, plan: "basic", days: last.days() })
    earlier.deliver(last.end.day_number())
  }

  plain = starting(date(start), months) else panic("it ends before the year 10000")
  plain.on_billing_day(earlier)
}

test "a short month doesn't move the billing day" {
  february = period("2027-01-31", 1)
  march = period("2027-02-28", 1, february)
  expect (february.end, february.days()) == (date("2027-02-28"), 28)
  expect (march.end, march.days()) == (date("2027-03-31"), 31)
}

test "a period that doesn't follow the last one has a new billing day" {
  expect period("2027-04-30", 1, period("2027-01-31", 1)).end == date("2027-05-30")
}

test "a year from a leap day ends on February 28" {
  expect period("2028-02-29", 12).end == date("2029-02-28")
}

test "a period can't end after the calendar does" {
  expect period("9999-11-30", 1).end == date("9999-12-30")
  expect starting(date("9999-12-01"), 1) is none
}
