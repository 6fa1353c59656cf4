// Which day of the month a customer is billed on, as an agent reads it in the report.
import ./helpers { expect_lines, gift, pause, pause_later, pause_until, subscribe, trial }
import ./history { Event }

test "a pause that's undone at once doesn't lose the billing day" {
  (event, source) = each((gift("pro", 1), "gift"), (Event.renew, "payment"))
  events = [
    ("2026-12-31", subscribe("pro")),
    ("2027-01-10", each(pause_until("2027-01-20"), pause())),
    ("2027-01-10", event),
    ("2027-01-10", Event.resume),
    ("2027-02-28", Event.renew),
  ]
  expect_lines("2027-02-28", events, [
    "Next renewal pro, on 2027-03-31",
    "2027-01-31 2027-02-27 28 pro {source} (entry 3)",
    "5 2027-02-28 renew added 31 days",
  ])
}

test "a month that was moved has the billing day that it really starts on" {
  events = [
    ("2026-12-26", subscribe("pro")),
    ("2027-01-10", pause_until("2027-01-31")),
    ("2027-01-10", gift("pro", 1)),
    ("2027-01-15", Event.resume),
    ("2027-02-28", Event.renew),
  ]
  expect_lines("2027-02-28", events, [
    "Next renewal pro, on 2027-03-31",
    "2027-01-31 2027-02-27 28 pro gift (entry 3)",
    "5 2027-02-28 renew added 31 days",
  ])
}

test "a payment after a lapse has a new billing day, wherever the last month was expected to end" {
  events = [
    ("2026-12-01", subscribe("pro")),
    ("2026-12-02", pause_until("2027-01-01")),
    ("2026-12-03", gift("pro", 1)),
    ("2026-12-10", Event.resume),
    ("2027-02-28", Event.renew),
  ]
  expect_lines("2027-02-28", events, [
    "Next renewal pro, on 2027-03-28",
    "2027-02-06 2027-02-27 22 none renewal not paid",
    "5 2027-02-28 renew added 28 days",
  ])
}

test "a month that's broken by a pause passes on no billing day, even if it ends as expected" {
  events = [
    ("2026-12-26", subscribe("pro")),
    ("2027-01-10", pause_until("2027-01-15")),
    ("2027-01-10", gift("pro", 1)),
    ("2027-01-10", Event.resume),
    ("2027-02-10", pause_until("2027-02-15")),
    ("2027-02-28", Event.renew),
  ]
  expect_lines("2027-02-28", events, ["6 2027-02-28 renew added 28 days"])
}

test "a period that doesn't end on its billing day doesn't pass it on" {
  events = [
    ("2027-01-31", subscribe("pro")),
    ("2027-02-10", pause_until("2029-01-20")),
    ("2027-02-10", gift("pro", 1)),  // as many days as from 2029-02-07
    ("2027-02-10", Event.resume),
    ("2027-02-10", Event.renew),
  ]
  expect_lines("2027-02-10", events, [
    "2027-02-28 2027-03-27 28 pro gift (entry 3)",
    "2027-03-28 2027-04-27 31 pro payment (entry 5)",
  ])
}

test "a billing day is kept through any number of short months" {
  events = [
    ("2027-03-31", subscribe("pro")),
    ("2027-04-01", gift("pro", 2)),
    ("2027-04-01", gift("pro", 8)),
    ("2027-04-01", gift("pro", 12)),
    ("2027-04-01", Event.renew),
  ]
  expect_lines("2027-04-01", events, [
    "2029-02-28 2029-03-30 31 pro payment (entry 5)",
    "Next renewal pro, on 2029-03-31",
  ])
}

test "a pause with no end is supposed to end today, so it breaks nothing on its first day" {
  events = [
    ("2027-01-31", subscribe("pro")),
    ("2027-02-10", pause()),
    ("2027-02-10", gift("pro", 1)),
  ]
  expect_lines("2027-02-10", events, ["3 2027-02-10 gift 1 month of pro added 31 days"])
}

test "a pause at the period's end breaks nothing if it's ended on its first day" {
  events = [
    ("2027-01-31", subscribe("pro")),
    ("2027-02-01", pause_later(5)),
    ("2027-02-28", Event.resume),
    ("2027-02-28", Event.renew),
  ]
  expect_lines("2027-02-28", events, ["4 2027-02-28 renew added 31 days"])
}

test "a trial has no billing day, even if it lasts just a month" {
  events = [("2027-03-31", trial("yearly")), ("2027-04-01", subscribe("pro"))]
  expect_lines("2027-04-01", events, ["2027-04-30 2027-05-29 30 pro payment (entry 2)"])
}
