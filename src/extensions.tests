// Extending a trial, as an agent reads it in the report.
import ./helpers {
  change_plan, date, expect_lines, extend_trial, gift, pause, pause_later, pause_until, report_on,
  subscribe, trial,
}
import ./history { Event }
import ./report { BadEntry, Report }

// The customer starts a trial of pro on January 1, so its last day is January 14.
fn on_trial(events: [(Str, Event)]) -> List<(Str, Event)> {
  [("2027-01-01", trial("pro"))] + events
}

test "an extension's days are part of the trial" {
  events = on_trial([("2027-01-10", extend_trial(7))])
  expect_lines("2027-01-10", events, [
    "Days left 12",
    "Next renewal pro, on 2027-01-22",
    "2027-01-01 2027-01-21 21 pro trial (entry 1)",
    "1 2027-01-01 start a trial of pro added 14 days",
    "2 2027-01-10 extend the trial by 7 days added 7 days",
  ])
  expect report_on("2027-01-10", events).actions()
    == report_on("2027-01-10", on_trial([])).actions()
}

test "a trial can be extended more than once" {
  events = on_trial([
    ("2027-01-14", extend_trial(1)),
    ("2027-01-15", extend_trial(10)),
    ("2027-01-26", :renew),
  ])
  expect_lines("2027-01-26", events, [
    "Next renewal pro, on 2027-02-26",
    "2027-01-01 2027-01-25 25 pro trial (entry 1)",
    "2027-01-26 2027-02-25 31 pro payment (entry 4)",
    "2 2027-01-14 extend the trial by 1 day added 1 day",
  ])
}

test "extensions have no cap" {
  events = on_trial(List.filled(5, ("2027-01-02", extend_trial(90))))
  expect_lines("2027-01-02", events, [
    "Days left 463",
    "Next renewal pro, on 2028-04-09",
    "2027-01-01 2028-04-08 464 pro trial (entry 1)",
  ])
  for entry in 2..=6 {
    expect_lines("2027-01-02", events, [
      "{entry} 2027-01-02 extend the trial by 90 days added 90 days",
    ])
  }
}

test "paid days that wait behind the trial start later, and keep their number" {
  events = on_trial([("2027-01-05", subscribe("basic")), ("2027-01-10", extend_trial(20))])
  expect_lines("2027-01-10", events, [
    "Days left 56",
    "Next renewal basic, on 2027-03-07",
    "2027-01-01 2027-02-03 34 pro trial (entry 1)",
    "2027-02-04 2027-03-06 31 basic payment (entry 2)",
    "2 2027-01-05 subscribe to basic added 31 days",
  ])
}

test "an extension leaves a pause in place, and puts off a waiting change" {
  events = on_trial([
    ("2027-01-03", change_plan("basic")),
    ("2027-01-05", pause_until("2027-01-20")),
    ("2027-01-08", extend_trial(5)),
  ])
  expect_lines("2027-01-08", events, [
    "Access none: paused (entry 3)",
    "Days left 15",
    "2027-01-20 2027-02-03 15 pro trial (entry 1)",
    "Entry Waiting for the period's end, on 2027-02-04",
    "2 change to basic",
  ])
}

test "an extension doesn't undo a cancellation" {
  expect_lines("2027-01-06", on_trial([("2027-01-05", :cancel), ("2027-01-06", extend_trial(3))]), [
    "Next renewal none, since it's canceled",
    "2027-01-01 2027-01-17 17 pro trial (entry 1)",
    "2027-01-18 ... none canceled (entry 2)",
  ])
}

test "a trial that waits behind a gift can be extended" {
  events = [
    ("2027-01-01", gift("basic", 1)),
    ("2027-01-02", trial("pro")),
    ("2027-01-03", extend_trial(7)),
  ]
  expect_lines("2027-01-03", events, [
    "Next renewal pro, on 2027-02-22",
    "2027-01-01 2027-01-31 31 basic gift (entry 1)",
    "2027-02-01 2027-02-21 21 pro trial (entry 2)",
  ])
}

test "an account that never had a trial gets no extension" {
  expect_lines(
    "2027-01-10",
    [("2027-01-01", subscribe("pro")), ("2027-01-10", extend_trial(7))],
    [
      "Next renewal pro, on 2027-02-01",
      "2 2027-01-10 extend the trial by 7 days refused: the account has had no trial",
    ],
  )
}

test "an extension earns no grace" {
  events = on_trial([("2027-01-10", extend_trial(7)), ("2027-01-22", :payment_failed)])
  expect_lines("2027-01-22", events, [
    "3 2027-01-22 payment failed no grace: the account has never paid",
  ])
}

test "a trial that's over doesn't start again, whatever came after it" {
  next =
    each(subscribe("basic"), gift("pro", 1), pause_later(30), Event.cancel, change_plan("basic"))
  day = each("2027-01-16", "2030-01-01")
  events = on_trial([("2027-01-05", next)])
  extended = events + [(day, extend_trial(7))]
  expect_lines(day, extended, ["3 {day} extend the trial by 7 days refused: the trial is over"])
  expect report_on(day, extended).account == report_on(day, events).account
}

test "a trial that ran out yesterday carries straight on" {
  expect_lines("2027-01-15", on_trial([("2027-01-15", extend_trial(7))]), [
    "Days left 7",
    "Next renewal pro, on 2027-01-22",
    "2027-01-01 2027-01-21 21 pro trial (entry 1)",
  ])
}

test "it goes before paid days that were to start that morning" {
  payment = each(("2027-01-05", subscribe("pro")), ("2027-01-15", Event.renew))
  expect_lines("2027-01-15", on_trial([payment, ("2027-01-15", extend_trial(7))]), [
    "2027-01-01 2027-01-21 21 pro trial (entry 1)",
    "2027-01-22 2027-02-21 31 pro payment (entry 2)",
  ])
}

test "it doesn't undo a change that took effect that morning" {
  (change, line) = each(
    (Event.cancel, "2027-01-22 ... none canceled (entry 2)"),
    (change_plan("basic"), "Next renewal basic, on 2027-01-22"),
    (pause_later(5), "2027-01-20 2027-01-26 7 pro trial (entry 1)"),
  )
  events = on_trial([("2027-01-05", change), ("2027-01-15", extend_trial(7))])
  expect_lines("2027-01-15", events, [line, "Days left 7"])
  expect report_on("2027-01-15", events).account.queue.fates.get(2)
    == :took_effect(date("2027-01-15").day_number())
}

test "it ends a failure from that morning, since the renewal is no longer due" {
  events = on_trial([("2027-01-15", :payment_failed), ("2027-01-15", extend_trial(7))])
  expect_lines("2027-01-15", events, ["2027-01-22 ... none renewal not paid"])
  expect_lines("2027-01-22", events + [("2027-01-22", Event.payment_failed)], [
    "4 2027-01-22 payment failed no grace: the account has never paid",
  ])
}

test "a trial that's held by a pause isn't over" {
  events =
    on_trial([("2027-01-14", pause()), ("2030-01-01", extend_trial(2)), ("2030-02-01", :resume)])
  expect_lines("2030-02-01", events, ["2030-02-01 2030-02-03 3 pro trial (entry 1)"])
}

test "an extension has to fit in the calendar" {
  start = ("9999-12-01", trial("pro"))
  expect_lines(
    "9999-12-02",
    [start, ("9999-12-02", extend_trial(16))],
    ["Next renewal pro, on 9999-12-31"],
  )
  expect report_on("9999-12-02", [start, ("9999-12-02", extend_trial(17))]) fails BadEntry {
    number: 2,
    problem: :past_calendar,
  }

  paused = [start, ("9999-12-02", pause_until("9999-12-18")), ("9999-12-03", extend_trial(1))]
  expect report_on("9999-12-03", paused) fails BadEntry { number: 3, problem: :past_calendar }
  expect_lines("9999-12-04", paused + [("9999-12-04", Event.resume)], [
    "Next renewal pro, on 9999-12-18",
  ])
}
