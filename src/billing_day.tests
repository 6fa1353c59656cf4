// The billing day: worked examples first, and then generated histories.
import time { Date }
import ./agreement { expect_agreement }
import ./helpers {
  days_after, every_run, expect_lines, gift, pause, pause_later, pause_until, subscribe, trial,
}
import ./histories { Lived, Step, Wait, live }
import ./history { Event }

test "a pause that's undone at once doesn't lose the billing day" {
  (event, source) = each((gift("pro", 1), "gift"), (Event.renew, "payment"))
  events = [
    ("2026-12-31", subscribe("pro")),
    ("2027-01-10", each(pause_until("2027-01-20"), pause())),
    ("2027-01-10", event),
    ("2027-01-10", Event.resume),
    ("2027-02-28", Event.renew),
  ]
  expect_lines("2027-02-28", events, [
    "Next renewal pro, on 2027-03-31",
    "2027-01-31 2027-02-27 28 pro {source} (entry 3)",
    "5 2027-02-28 renew added 31 days",
  ])
}

test "a month that was moved has the billing day that it really starts on" {
  events = [
    ("2026-12-26", subscribe("pro")),
    ("2027-01-10", pause_until("2027-01-31")),
    ("2027-01-10", gift("pro", 1)),
    ("2027-01-15", Event.resume),
    ("2027-02-28", Event.renew),
  ]
  expect_lines("2027-02-28", events, [
    "Next renewal pro, on 2027-03-31",
    "2027-01-31 2027-02-27 28 pro gift (entry 3)",
    "5 2027-02-28 renew added 31 days",
  ])
}

test "a payment after a lapse has a new billing day, wherever the last month was expected to end" {
  events = [
    ("2026-12-01", subscribe("pro")),
    ("2026-12-02", pause_until("2027-01-01")),
    ("2026-12-03", gift("pro", 1)),
    ("2026-12-10", Event.resume),
    ("2027-02-28", Event.renew),
  ]
  expect_lines("2027-02-28", events, [
    "Next renewal pro, on 2027-03-28",
    "2027-02-06 2027-02-27 22 none renewal not paid",
    "5 2027-02-28 renew added 28 days",
  ])
}

test "a month that's broken by a pause passes on no billing day, even if it ends as expected" {
  events = [
    ("2026-12-26", subscribe("pro")),
    ("2027-01-10", pause_until("2027-01-15")),
    ("2027-01-10", gift("pro", 1)),
    ("2027-01-10", Event.resume),
    ("2027-02-10", pause_until("2027-02-15")),
    ("2027-02-28", Event.renew),
  ]
  expect_lines("2027-02-28", events, ["6 2027-02-28 renew added 28 days"])
}

test "a period that doesn't end on its billing day doesn't pass it on" {
  events = [
    ("2027-01-31", subscribe("pro")),
    ("2027-02-10", pause_until("2029-01-20")),
    ("2027-02-10", gift("pro", 1)),  // as many days as from 2029-02-07
    ("2027-02-10", Event.resume),
    ("2027-02-10", Event.renew),
  ]
  expect_lines("2027-02-10", events, [
    "2027-02-28 2027-03-27 28 pro gift (entry 3)",
    "2027-03-28 2027-04-27 31 pro payment (entry 5)",
  ])
}

test "a billing day is kept through any number of short months" {
  events = [
    ("2027-03-31", subscribe("pro")),
    ("2027-04-01", gift("pro", 2)),
    ("2027-04-01", gift("pro", 8)),
    ("2027-04-01", gift("pro", 12)),
    ("2027-04-01", Event.renew),
  ]
  expect_lines("2027-04-01", events, [
    "2029-02-28 2029-03-30 31 pro payment (entry 5)",
    "Next renewal pro, on 2029-03-31",
  ])
}

test "a pause with no end is supposed to end today, so it breaks nothing on its first day" {
  events = [
    ("2027-01-31", subscribe("pro")),
    ("2027-02-10", pause()),
    ("2027-02-10", gift("pro", 1)),
  ]
  expect_lines("2027-02-10", events, ["3 2027-02-10 gift 1 month of pro added 31 days"])
}

test "a pause at the period's end breaks nothing if it's ended on its first day" {
  events = [
    ("2027-01-31", subscribe("pro")),
    ("2027-02-01", pause_later(5)),
    ("2027-02-28", Event.resume),
    ("2027-02-28", Event.renew),
  ]
  expect_lines("2027-02-28", events, ["4 2027-02-28 renew added 31 days"])
}

test "a trial has no billing day, even if it lasts just a month" {
  events = [("2027-03-31", trial("yearly")), ("2027-04-01", subscribe("pro"))]
  expect_lines("2027-04-01", events, ["2027-04-30 2027-05-29 30 pro payment (entry 2)"])
}

// A billing day shows only when a month starts on the last day of a short one, which generated
// histories seldom reach. In these, pauses and payments are aimed at the ends of months.
type Turn =
  | pause_to_month_end  // just long enough for the days left to run out on a month's last day
  | renew_at_month_end  // on the first such day that has no days left
  | step(Step)

fn days_to_month_end(day: Date, days_later: Int) -> Int {
  later = days_after(day, days_later)
  time.days_in_month(later.year, later.month) - later.day
}

fn aimed(turns: [Turn]) -> Lived {
  var lived = live([Step { wait: :same_day, move: :subscribe(:pro) }])
  for turn in turns {
    days_left = lived.model.tickets.size
    match turn {
      :pause_to_month_end => {
        days = 1 + days_to_month_end(lived.model.today, days_left + 1)
        lived.take_step(Step { wait: :same_day, move: :pause(days) })
      }
      :renew_at_month_end => {
        for _ in 0..Wait.to_period_end.days_for(lived.model) { lived.model.live_a_day() }
        lived.take_step(Step { wait: :days(days_to_month_end(lived.model.today, 0)), move: :renew })
      }
      :step(step) => lived.take_step(step)
    }
  }

  lived
}

test "agrees with the model on the billing day, when months are moved about" (turns: List<Turn>) {
  expect_agreement(aimed(turns))
}

test "agrees with the model on the billing day, after every short run of moves" {
  turns: List<Turn> = [
    :pause_to_month_end,
    :renew_at_month_end,
    :step(Step { wait: :same_day, move: :gift(:basic, false) }),
    :step(Step { wait: :same_day, move: :gift(:basic, true) }),
    :step(Step { wait: :same_day, move: :pause(none) }),
    :step(Step { wait: :same_day, move: :resume }),
    :step(Step { wait: :days(3), move: :resume }),
    :step(Step { wait: :to_period_end, move: :payment_failed }),
    :step(Step { wait: :days(2), move: :renew }),
  ]
  for run in every_run([turns, turns, turns, turns]) {
    expect_agreement(aimed(run + [Turn.renew_at_month_end]))
  }
}
