// Pauses of both kinds, and the returns from them.
import ./helpers { expect_lines, pause, pause_later, subscribe }

test "an early renewal puts off a waiting pause" {
  events = [
    ("2027-01-01", subscribe("pro")),
    ("2027-01-05", pause_later(30)),
    ("2027-01-31", :renew),
  ]
  expect_lines("2027-01-31", events, [
    "Next renewal pro, on 2027-03-31",
    "2027-03-01 2027-03-30 30 none paused (entry 2)",
    "2 2027-01-05 pause for 30 days at the period's end waiting",
    "3 2027-01-31 renew added 28 days",
  ])
}

test "reactivating doesn't bring back a pause that the cancellation ended" {
  events = [
    ("2027-01-01", subscribe("pro")),
    ("2027-01-05", pause_later(90)),
    ("2027-02-10", :cancel),
    ("2027-02-10", :reactivate),
  ]
  expect_lines("2027-02-10", events, [
    "Access none: renewal not paid",
    "Next renewal pro, on 2027-02-10",
    "2027-02-01 2027-02-09 9 none paused (entry 2)",
    "3 2027-02-10 cancel took effect on 2027-02-10",
  ])
}

test "a pause with no end replaces the end of one that began that morning" {
  events = [
    ("2027-01-01", subscribe("pro")),
    ("2027-01-05", pause_later(30)),
    ("2027-02-01", pause()),
  ]
  expect_lines("2027-06-01", events, [
    "Days left 0",
    "Next renewal pro, on a date that's set when the customer resumes",
    "2027-02-01 ... none paused (entry 3)",
    "2 2027-01-05 pause for 30 days at the period's end took effect on 2027-02-01",
  ])
}
