import ./helpers {
  catalog, change_plan, date, entries, gift, pause, pause_later, pause_until, subscribe, trial,
}
import ./history { Event }

fn report_on(day: Str, events: [(Str, Event)]) -> Report {
  explain(catalog(), entries(events), date(day))
}

test "says what may be used on any date" {
  report =
    report_on("2027-01-20", [("2027-01-01", trial("pro")), ("2027-01-10", subscribe("basic"))])
  expect report.may_use("export", date(each("2027-01-01", "2027-01-14")))
  expect not report.may_use("export", date("2027-01-15"))
  expect report.may_use("read", date("2027-02-14"))
  expect report.plan_on(date(each("0000-01-01", "2026-12-31", "2027-02-15", "9999-12-31"))) is none
}

test "an empty history has one span" {
  expect report_on(each("0000-01-01", "9999-12-31"), []).spans().map(span => span.status)
    == [:not_subscribed]
}

test "entries are sorted by date, keep their numbers, and are left out if they're later" {
  report = report_on("2027-02-01", [
    ("2027-02-02", :reactivate),
    ("2027-02-01", :cancel),
    ("2027-02-01", :renew),
    ("2027-01-01", subscribe("pro")),
  ])
  expect report.records.map(record => (record.number, record.outcome, record.needs_refund()))
    == [(4, :accepted, false), (2, :accepted, false), (3, :refused(:canceled), true)]
  expect report.span_on(date("2027-02-01")).status == :canceled(2)
}

test "an entry that's recorded twice counts once, and its id can't be used for another" {
  first = Entry { date: date("2027-01-01"), event: gift("pro", 1), id: "card-1" }
  report = explain(catalog(), [first, first, Entry { ..first, id: "card-2" }], first.date)
  expect report.records.map(record => record.outcome) == [:accepted, :repeat(1), :accepted]
  expect report.ledger.grants.map(grant => grant.days) == [31, 28]
  expect explain(
    catalog(),
    [first, Entry { ..first, event: gift("pro", 2) }],
    first.date,
  ) fails BadEntry { number: 2, problem: :reused_id(1) }
}

test "a pause with no end still owes its days" {
  report = report_on("2030-01-01", [("2027-01-01", subscribe("pro")), ("2027-01-11", pause())])
  expect report.ledger.days_left == 21 and report.span_on(date("9999-12-31")).status == :paused(2)
}

test "a history that can't be answered names its entry" {
  expect report_on("2027-01-01", [
    ("2027-01-01", :cancel),
    ("2027-01-01", change_plan("gold")),
  ]) fails BadEntry { number: 2, problem: :unknown_plan("gold") }
  expect report_on("9999-12-31", [("9999-12-01", subscribe("pro"))]) fails BadEntry {
    number: 1,
    problem: :past_calendar,
  }
}

test "no day is dropped at the calendar's end" {
  start = ("9999-11-01", subscribe("pro"))
  report = report_on("9999-11-02", [start, ("9999-11-02", pause_until("9999-12-02"))])
  expect report.may_use("read", date("9999-12-30"))
    and not report.may_use("read", date("9999-12-31"))
  late = each(pause_until("9999-12-03"), pause_later(31))
  expect report_on("9999-11-02", [start, ("9999-11-02", late)]) fails account.PastCalendar {}
}

test "gifts and pauses put off the next renewal, which is on the plan that's waiting" {
  report = report_on("2027-01-20", [
    ("2027-01-01", subscribe("pro")),
    ("2027-01-05", change_plan("basic")),
    ("2027-01-06", gift("pro", 1)),
    ("2027-01-10", pause_until("2027-01-25")),
    ("2027-01-11", pause_later(10)),
  ])
  expect report.period_end() == date("2027-03-16")
  expect report.next_renewal() == Renewal { plan: "basic", due: date("2027-03-26") }
}

test "a missed renewal stays due from the day that it was missed" {
  report = report_on("2027-06-01", [
    ("2027-01-01", subscribe("pro")),
    ("2027-05-01", change_plan("basic")),
  ])
  expect report.next_renewal() == Renewal { plan: "basic", due: date("2027-02-01") }
  expect report.period_end() is none
}

test "a pause with no end leaves the renewal without a date, and a cancellation removes it" {
  start = ("2027-01-01", subscribe("pro"))
  expect report_on("2027-01-20", [start, ("2027-01-10", pause())]).next_renewal()
    == Renewal { plan: "pro", due: none }
  expect report_on("2027-01-20", [start, ("2027-01-10", :cancel)]).next_renewal() is none
}
