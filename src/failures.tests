// Failed payments and grace, as an agent reads them in the report.
import ./describe
import ./helpers { catalog, date, entries, gift, pause, pause_later, subscribe }
import ./history { Event }
import ./report

// Checks that the report has each of these lines, however its columns are padded.
fn expect_lines(day: Str, events: [(Str, Event)], expected: [Str]) {
  described = describe.text(report.explain(catalog(), entries(events), date(day)))
  lines = described.lines().map(line => line.words().list().join(" "))
  for line in expected { expect lines.has(line) }
}

fn failure(day: Str) -> (Str, Event) { (day, :payment_failed) }

test "a failure is refused wherever a renewal is, but isn't marked for a refund" {
  expect_lines(
    "2027-01-01",
    [failure("2027-01-01")],
    ["1 2027-01-01 payment failed refused: the account has no subscription"],
  )

  day = each("2027-01-20", "2027-02-01")
  expect_lines(
    day,
    [("2027-01-01", subscribe("pro")), ("2027-01-10", :cancel), failure(day)],
    ["3 {day} payment failed refused: the subscription is canceled"],
  )
}

test "a failure is refused with days left, or during a pause" {
  event = each(gift("pro", 1), pause(), pause_later(10))
  expect_lines(
    "2027-02-01",
    [("2027-01-01", subscribe("pro")), ("2027-01-10", event), failure("2027-02-01")],
    ["3 2027-02-01 payment failed refused: no renewal is due"],
  )
}

test "a failure stands, through its retries, until a payment, a gift or a cancellation" {
  (event, last_span) = each(
    (Event.renew, "2027-03-10 ... none renewal not paid"),
    (subscribe("pro"), "2027-03-10 ... none renewal not paid"),
    (gift("pro", 1), "2027-03-10 ... none renewal not paid"),
    (Event.cancel, "2027-02-10 ... none canceled (entry 4)"),
  )
  expect_lines(
    "2027-02-10",
    [
      ("2027-01-01", subscribe("basic")),
      failure("2027-02-03"),
      failure("2027-02-05"),
      ("2027-02-10", event),
    ],
    [
      "2027-02-01 2027-02-02 2 none renewal not paid",
      "2027-02-03 2027-02-09 7 none payment failed (entry 2)",
      last_span,
      "2 2027-02-03 payment failed no grace: the plan has none",
      "3 2027-02-05 payment failed retry of entry 2",
    ],
  )
}
