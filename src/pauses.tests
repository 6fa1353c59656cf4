// Pauses of both kinds, and the returns from them.
import ./account { Refusal, after, spans_ahead }
import ./helpers {
  date, expect_lines, gift, pause, pause_later, pause_until, report_on, subscribe, trial,
}
import ./report { Renewal }

test "a pause holds the days left, and gives them back afterward" {
  account = after([("2027-01-01", subscribe("basic")), ("2027-01-11", pause_until("2027-03-01"))])
  expect spans_ahead(account) == [
    "2027-01-01 payment basic",
    "2027-01-11 paused by 2",
    "2027-03-01 payment basic",
    "2027-03-22 unpaid",
  ]
}

test "no date gives access from a pause until it ends" {
  report = report_on("2027-01-20", [
    ("2027-01-01", subscribe("pro")),
    ("2027-01-10", pause_until("2027-01-20")),
  ])
  for day in date("2027-01-10").through(date("2027-01-19")) { expect report.plan_on(day) is none }
  for day in date("2027-01-20").through(date("2027-02-10")) {
    expect report.plan_on(day)?.id == "pro"
  }

  expect report.next_renewal() == Renewal { plan: "pro", due: date("2027-02-11") }
}

test "a pause with no end still owes its days" {
  report = report_on("2030-01-01", [("2027-01-01", subscribe("pro")), ("2027-01-11", pause())])
  expect report.ledger.days_left == 21 and report.span_on(date("9999-12-31")).status == :paused(2)
}

test "a second pause replaces the first one's end, and resuming cuts it short" {
  account = after([
    ("2027-01-01", subscribe("basic")),
    ("2027-01-11", pause_until("2027-02-01")),
    ("2027-01-20", pause()),
    ("2027-06-01", :resume),
  ])
  expect spans_ahead(account)[1..] == [
    "2027-01-11 paused by 2",
    "2027-01-20 paused by 3",
    "2027-06-01 payment basic",
    "2027-06-22 unpaid",
  ]
}

test "a gift or a renewal that comes during a pause waits for it" {
  account = after([
    ("2027-01-01", subscribe("basic")),
    ("2027-01-31", pause_until("2027-03-31")),
    ("2027-02-01", :renew),
    ("2027-02-02", gift("pro", 1)),
  ])
  expect spans_ahead(account)[2..] == [
    "2027-03-31 payment basic",
    "2027-04-01 payment basic",
    "2027-05-01 gift pro",
    "2027-06-01 unpaid",
  ]
}

test "subscribing ends a pause" {
  account = after([
    ("2027-01-01", trial("pro")),
    ("2027-01-14", pause()),
    ("2027-03-01", subscribe("basic")),
  ])
  expect spans_ahead(account)[2..]
    == ["2027-03-01 trial pro", "2027-03-02 payment basic", "2027-04-02 unpaid"]
}

test "a pause needs days to hold and an end that's still to come" {
  start = ("2027-01-01", subscribe("basic"))
  expect after([start, ("2027-02-01", pause())]) fails Refusal.no_days_left
  expect after([start, ("2027-01-10", pause_until("2027-01-10"))]) fails Refusal.pause_is_over
  expect after([
    start,
    ("2027-01-10", pause_until("2027-01-12")),
    ("2027-01-13", :resume),
  ]) fails Refusal.not_paused
}

test "canceling during a pause keeps the days that it holds" {
  account = after([
    ("2027-01-01", subscribe("pro")),
    ("2027-01-22", pause()),
    ("2027-02-10", :cancel),
    ("2028-01-01", :resume),
  ])
  expect spans_ahead(account)[1..]
    == ["2027-01-22 paused by 2", "2028-01-01 payment pro", "2028-01-11 canceled by 3"]
}

test "a pause at the period's end puts off the renewal, unless it's withdrawn" {
  start = ("2027-01-01", subscribe("pro"))
  request = ("2027-01-10", pause_later(10))
  expect spans_ahead(after([start, request]))[1..]
    == ["2027-02-01 paused by 2", "2027-02-11 unpaid"]
  expect spans_ahead(after([start, request, ("2027-01-31", :resume)]))[1..] == ["2027-02-01 unpaid"]
  expect after([start, ("2027-02-01", pause_later(10))]) fails Refusal.no_days_left
}

test "an early renewal puts off a waiting pause" {
  events = [
    ("2027-01-01", subscribe("pro")),
    ("2027-01-05", pause_later(30)),
    ("2027-01-31", :renew),
  ]
  expect_lines("2027-01-31", events, [
    "Next renewal pro, on 2027-03-31",
    "2027-03-01 2027-03-30 30 none paused (entry 2)",
    "2 2027-01-05 pause for 30 days at the period's end waiting",
    "3 2027-01-31 renew added 28 days",
  ])
}

test "a pause with no end replaces the end of one that began that morning" {
  events = [
    ("2027-01-01", subscribe("pro")),
    ("2027-01-05", pause_later(30)),
    ("2027-02-01", pause()),
  ]
  expect_lines("2027-06-01", events, [
    "Days left 0",
    "Next renewal pro, on a date that's set when the customer resumes",
    "2027-02-01 ... none paused (entry 3)",
    "2 2027-01-05 pause for 30 days at the period's end took effect on 2027-02-01",
  ])
}

test "canceling ends a pause that holds no days" {
  account = after([
    ("2027-01-01", subscribe("pro")),
    ("2027-01-02", pause_later(60)),
    ("2027-02-10", :cancel),
  ])
  expect spans_ahead(account)[1..] == ["2027-02-01 paused by 2", "2027-02-10 canceled by 3"]
}

test "reactivating doesn't bring back a pause that the cancellation ended" {
  events = [
    ("2027-01-01", subscribe("pro")),
    ("2027-01-05", pause_later(90)),
    ("2027-02-10", :cancel),
    ("2027-02-10", :reactivate),
  ]
  expect_lines("2027-02-10", events, [
    "Access none: renewal not paid",
    "Next renewal pro, on 2027-02-10",
    "2027-02-01 2027-02-09 9 none paused (entry 2)",
    "3 2027-02-10 cancel took effect on 2027-02-10",
  ])
}
