// When the next renewal falls due, and on which plan.
import ./helpers {
  catalog, change_plan, date, gift, pause, pause_later, pause_until, report_on, subscribe,
}
import ./histories { Step, live }
import ./history { Entry }
import ./report { Renewal, explain }

test "gifts and pauses put off the next renewal, which is on the plan that's waiting" {
  report = report_on("2027-01-20", [
    ("2027-01-01", subscribe("pro")),
    ("2027-01-05", change_plan("basic")),
    ("2027-01-06", gift("pro", 1)),
    ("2027-01-10", pause_until("2027-01-25")),
    ("2027-01-11", pause_later(10)),
  ])
  expect report.period_end() == date("2027-03-16")
  expect report.next_renewal() == Renewal { plan: "basic", due: date("2027-03-26") }
}

test "a missed renewal stays due from the day that it was missed" {
  report = report_on("2027-06-01", [
    ("2027-01-01", subscribe("pro")),
    ("2027-05-01", change_plan("basic")),
  ])
  expect report.next_renewal() == Renewal { plan: "basic", due: date("2027-02-01") }
  expect report.period_end() is none
}

test "reactivating makes a renewal due that day, even on the day of the cancellation" {
  report = report_on("2027-06-01", [
    ("2027-01-01", subscribe("pro")),
    (each("2027-04-30", "2027-05-01"), :cancel),
    ("2027-05-01", :reactivate),
  ])
  expect report.next_renewal() == Renewal { plan: "pro", due: date("2027-05-01") }
}

test "a pause with no end leaves the renewal without a date, and a cancellation removes it" {
  start = ("2027-01-01", subscribe("pro"))
  expect report_on("2027-01-20", [start, ("2027-01-10", pause())]).next_renewal()
    == Renewal { plan: "pro", due: none }
  expect report_on("2027-01-20", [start, ("2027-01-10", :cancel)]).next_renewal() is none
}

test "a renewal that's paid when it's due leaves no unpaid day" (steps: List<Step>) {
  lived = live(steps)
  renewal = explain(catalog(), lived.entries, lived.model.today).next_renewal() else return
  due = max(renewal.due else return, lived.model.today)
  report = explain(catalog(), lived.entries + [Entry { date: due, event: :renew }], due)
  expect report.plan_on(due)?.id == renewal.plan
  expect report.span_on(due).status == :access(report.ledger.grants.size - 1)
}
