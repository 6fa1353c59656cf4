// Failed payments and grace, as an agent reads them in the report.
import ./describe
import ./helpers { catalog, change_plan, date, entries, gift, pause, pause_later, subscribe, trial }
import ./history { Event }
import ./report

// Checks that the report has each of these lines, however its columns are padded.
fn expect_lines(day: Str, events: [(Str, Event)], expected: [Str]) {
  described = describe.text(report.explain(catalog(), entries(events), date(day)))
  lines = described.lines().map(line => line.words().list().join(" "))
  for line in expected { expect lines.has(line) }
}

fn failure(day: Str) -> (Str, Event) { (day, :payment_failed) }

test "a failure is refused wherever a renewal is, but isn't marked for a refund" {
  expect_lines(
    "2027-01-01",
    [failure("2027-01-01")],
    ["1 2027-01-01 payment failed refused: the account has no subscription"],
  )

  day = each("2027-01-20", "2027-02-01")
  expect_lines(
    day,
    [("2027-01-01", subscribe("pro")), ("2027-01-10", :cancel), failure(day)],
    ["3 {day} payment failed refused: the subscription is canceled"],
  )
}

test "a failure is refused with days left, or during a pause" {
  event = each(gift("pro", 1), pause(), pause_later(10))
  expect_lines(
    "2027-02-01",
    [("2027-01-01", subscribe("pro")), ("2027-01-10", event), failure("2027-02-01")],
    ["3 2027-02-01 payment failed refused: no renewal is due"],
  )
}

test "a failure stands, through its retries, until a payment, a gift or a cancellation" {
  (event, last_span) = each(
    (Event.renew, "2027-03-10 ... none renewal not paid"),
    (subscribe("pro"), "2027-03-10 ... none renewal not paid"),
    (gift("pro", 1), "2027-03-10 ... none renewal not paid"),
    (Event.cancel, "2027-02-10 ... none canceled (entry 4)"),
  )
  expect_lines(
    "2027-02-10",
    [
      ("2027-01-01", subscribe("basic")),
      failure("2027-02-03"),
      failure("2027-02-05"),
      ("2027-02-10", event),
    ],
    [
      "2027-02-01 2027-02-02 2 none renewal not paid",
      "2027-02-03 2027-02-09 7 none payment failed (entry 2)",
      last_span,
      "2 2027-02-03 payment failed no grace: the plan has none",
      "3 2027-02-05 payment failed retry of entry 2",
    ],
  )
}

// The customer subscribes to pro on January 1, so a renewal falls due on February 1.
fn on_pro(events: [(Str, Event)]) -> List<(Str, Event)> {
  [("2027-01-01", subscribe("pro"))] + events
}

test "grace gives the plan until the deadline, while the renewal stays due" {
  events = on_pro([failure("2027-02-01"), failure("2027-02-03")])
  expect describe.text(report.explain(catalog(), entries(events), date("2027-02-03"))) == """
    Date          2027-02-03
    Access        pro: grace (entry 2)
    May use       read, export
    Days left     0
    Next renewal  pro, overdue since 2027-02-01
    Actions       pay the renewal
                  change to basic
                  change to yearly
                  cancel

    From        To          Days  Access  Why
    ...         2026-12-31        none    not subscribed
    2027-01-01  2027-01-31    31  pro     payment (entry 1)
    2027-02-01  2027-02-07     7  pro     grace (entry 2)
    2027-02-08  ...               none    payment failed (entry 2)

    Entry  Date        Event             Outcome
        1  2027-01-01  subscribe to pro  added 31 days
        2  2027-02-01  payment failed    grace: pay by 2027-02-08
        3  2027-02-03  payment failed    retry of entry 2

    """
}

test "grace can be paid for on its deadline, and has run out on the next day" {
  (day, outcome) = each(("2027-02-08", "grace: pay by 2027-02-08"), ("2027-02-09", "grace ran out"))
  expect_lines(day, on_pro([failure("2027-02-01")]), [
    "Access none: payment failed (entry 2)",
    "2 2027-02-01 payment failed {outcome}",
  ])
}

test "a renewal after the deadline buys a whole period from its own day" {
  events = on_pro([failure("2027-02-01"), ("2027-02-09", :renew)])
  expect_lines("2027-02-09", events, [
    "Next renewal pro, on 2027-03-09",
    "2027-02-08 2027-02-08 1 none payment failed (entry 2)",
    "2 2027-02-01 payment failed grace ran out",
    "3 2027-02-09 renew added 28 days",
  ])
}

test "a failure on the deadline is too late" {
  (day, outcome) =
    each(("2027-02-07", "grace: pay by 2027-02-08"), ("2027-02-08", "no grace: too late"))
  expect_lines(day, on_pro([failure(day)]), ["2 {day} payment failed {outcome}"])
}

test "canceling ends grace, and reactivating earns no more" {
  events = on_pro([
    failure("2027-02-01"),
    ("2027-02-03", :cancel),
    ("2027-02-05", :reactivate),
    failure("2027-02-05"),
  ])
  expect_lines("2027-02-05", events, [
    "2027-02-01 2027-02-02 2 pro grace (entry 2)",
    "2027-02-03 2027-02-04 2 none canceled (entry 3)",
    "2027-02-05 ... none payment failed (entry 5)",
    "2 2027-02-01 payment failed grace ended by entry 3",
    "5 2027-02-05 payment failed no grace: already given since the last payment",
  ])
}

test "a failure that got no grace doesn't use it up" {
  events = on_pro([
    failure("2027-03-01"),
    ("2027-03-01", :cancel),
    ("2027-03-01", :reactivate),
    failure("2027-03-01"),
  ])
  expect_lines("2027-03-01", events, [
    "2 2027-03-01 payment failed no grace: too late",
    "5 2027-03-01 payment failed grace: pay by 2027-03-08",
  ])
}

test "grace carries on after a plan change, and is written off by a renewal of the new plan" {
  events = on_pro([
    failure("2027-02-01"),
    ("2027-02-02", change_plan("basic")),
    ("2027-02-04", :renew),
    failure("2027-03-04"),
  ])
  expect_lines("2027-03-04", events, [
    "2027-02-01 2027-02-03 3 pro grace (entry 2)",
    "2027-02-04 2027-03-03 28 basic payment (entry 4)",
    "2 2027-02-01 payment failed grace ended by entry 4",
    "3 2027-02-02 change to basic took effect on 2027-02-02",
    "4 2027-02-04 renew added 28 days",
    "5 2027-03-04 payment failed no grace: the plan has none",
  ])
}

test "a trial earns no grace" {
  events = [("2027-01-01", trial("pro")), failure("2027-01-14"), failure("2027-01-15")]
  expect_lines("2027-01-15", events, [
    "2027-01-15 ... none payment failed (entry 3)",
    "2 2027-01-14 payment failed refused: no renewal is due",
    "3 2027-01-15 payment failed no grace: the account has never paid",
  ])
}

// The first entry starts a subscription, whose renewal falls due and fails on this day.
fn failing_on(day: Str, first: Event) -> List<(Str, Event)> {
  [("2027-01-01", first), (day, :cancel), (day, :reactivate), failure(day)]
}

test "a deadline past the year 9999 is a mistake, unless there's no grace anyway" {
  expect_lines("9999-12-31", failing_on("9999-12-24", subscribe("pro")), [
    "4 9999-12-24 payment failed grace: pay by 9999-12-31",
  ])
  expect_lines("9999-12-31", failing_on("9999-12-25", trial("pro")), [
    "4 9999-12-25 payment failed no grace: the account has never paid",
  ])

  listed = entries(failing_on("9999-12-25", subscribe("pro")))
  expect report.explain(catalog(), listed, date("9999-12-31")) fails report.BadEntry {
    number: 4,
    problem: :past_calendar,
  }
}
