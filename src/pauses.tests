// Pauses of both kinds, then the returns from them, and then pauses until 9999-12-31.
import time { Date }
import ./account { Refusal, after, spans_ahead }
import ./agreement { expect_agreement_on_every_run }
import ./helpers {
  catalog, date, entries, expect_lines, gift, pause, pause_later, pause_until, report_on, subscribe,
  text_on, trial,
}
import ./histories { Length, Move, Step, Wait, common_moves, every_step, live }
import ./history { Entry, Event }
import ./report { BadEntry, Renewal, explain }
import ./timeline { calendar_end }

test "a pause holds the days left, and gives them back afterward" {
  account = after([("2027-01-01", subscribe("basic")), ("2027-01-11", pause_until("2027-03-01"))])
  expect spans_ahead(account) == [
    "2027-01-01 payment basic",
    "2027-01-11 paused by 2",
    "2027-03-01 payment basic",
    "2027-03-22 unpaid",
  ]
}

test "no date gives access from a pause until it ends" {
  report = report_on("2027-01-20", [
    ("2027-01-01", subscribe("pro")),
    ("2027-01-10", pause_until("2027-01-20")),
  ])
  for day in date("2027-01-10").through(date("2027-01-19")) { expect report.plan_on(day) is none }
  for day in date("2027-01-20").through(date("2027-02-10")) {
    expect report.plan_on(day)?.id == "pro"
  }

  expect report.next_renewal() == Renewal { plan: "pro", due: date("2027-02-11") }
}

test "a pause with no end still owes its days" {
  report = report_on("2030-01-01", [("2027-01-01", subscribe("pro")), ("2027-01-11", pause())])
  expect report.ledger.days_left == 21 and report.span_on(date("9999-12-31")).status == :paused(2)
}

test "a second pause replaces the first one's end, and resuming cuts it short" {
  account = after([
    ("2027-01-01", subscribe("basic")),
    ("2027-01-11", pause_until("2027-02-01")),
    ("2027-01-20", pause()),
    ("2027-06-01", :resume),
  ])
  expect spans_ahead(account)[1..] == [
    "2027-01-11 paused by 2",
    "2027-01-20 paused by 3",
    "2027-06-01 payment basic",
    "2027-06-22 unpaid",
  ]
}

test "a gift or a renewal that comes during a pause waits for it" {
  account = after([
    ("2027-01-01", subscribe("basic")),
    ("2027-01-31", pause_until("2027-03-31")),
    ("2027-02-01", :renew),
    ("2027-02-02", gift("pro", 1)),
  ])
  expect spans_ahead(account)[2..] == [
    "2027-03-31 payment basic",
    "2027-04-01 payment basic",
    "2027-05-01 gift pro",
    "2027-06-01 unpaid",
  ]
}

test "subscribing ends a pause" {
  account = after([
    ("2027-01-01", trial("pro")),
    ("2027-01-14", pause()),
    ("2027-03-01", subscribe("basic")),
  ])
  expect spans_ahead(account)[2..]
    == ["2027-03-01 trial pro", "2027-03-02 payment basic", "2027-04-02 unpaid"]
}

test "a pause needs days to hold and an end that's still to come" {
  start = ("2027-01-01", subscribe("basic"))
  expect after([start, ("2027-02-01", pause())]) fails Refusal.no_days_left
  expect after([start, ("2027-01-10", pause_until("2027-01-10"))]) fails Refusal.pause_is_over
  expect after([
    start,
    ("2027-01-10", pause_until("2027-01-12")),
    ("2027-01-13", :resume),
  ]) fails Refusal.not_paused
}

test "canceling during a pause keeps the days that it holds" {
  account = after([
    ("2027-01-01", subscribe("pro")),
    ("2027-01-22", pause()),
    ("2027-02-10", :cancel),
    ("2028-01-01", :resume),
  ])
  expect spans_ahead(account)[1..]
    == ["2027-01-22 paused by 2", "2028-01-01 payment pro", "2028-01-11 canceled by 3"]
}

test "a pause at the period's end puts off the renewal, unless it's withdrawn" {
  start = ("2027-01-01", subscribe("pro"))
  request = ("2027-01-10", pause_later(10))
  expect spans_ahead(after([start, request]))[1..]
    == ["2027-02-01 paused by 2", "2027-02-11 unpaid"]
  expect spans_ahead(after([start, request, ("2027-01-31", :resume)]))[1..] == ["2027-02-01 unpaid"]
  expect after([start, ("2027-02-01", pause_later(10))]) fails Refusal.no_days_left
}

test "an early renewal puts off a waiting pause" {
  events = [
    ("2027-01-01", subscribe("pro")),
    ("2027-01-05", pause_later(30)),
    ("2027-01-31", :renew),
  ]
  expect_lines("2027-01-31", events, [
    "Next renewal pro, on 2027-03-31",
    "2027-03-01 2027-03-30 30 none paused (entry 2)",
    "2 2027-01-05 pause for 30 days at the period's end waiting",
    "3 2027-01-31 renew added 28 days",
  ])
}

test "a pause with no end replaces the end of one that began that morning" {
  events = [
    ("2027-01-01", subscribe("pro")),
    ("2027-01-05", pause_later(30)),
    ("2027-02-01", pause()),
  ]
  expect_lines("2027-06-01", events, [
    "Days left 0",
    "Next renewal pro, on a date that's set when the customer resumes",
    "2027-02-01 ... none paused (entry 3)",
    "2 2027-01-05 pause for 30 days at the period's end took effect on 2027-02-01",
  ])
}

test "canceling ends a pause that holds no days" {
  account = after([
    ("2027-01-01", subscribe("pro")),
    ("2027-01-02", pause_later(60)),
    ("2027-02-10", :cancel),
  ])
  expect spans_ahead(account)[1..] == ["2027-02-01 paused by 2", "2027-02-10 canceled by 3"]
}

test "reactivating doesn't bring back a pause that the cancellation ended" {
  events = [
    ("2027-01-01", subscribe("pro")),
    ("2027-01-05", pause_later(90)),
    ("2027-02-10", :cancel),
    ("2027-02-10", :reactivate),
  ]
  expect_lines("2027-02-10", events, [
    "Access none: renewal not paid",
    "Next renewal pro, on 2027-02-10",
    "2027-02-01 2027-02-09 9 none paused (entry 2)",
    "3 2027-02-10 cancel took effect on 2027-02-10",
  ])
}

// A pause of 30 days waits for the period's end, and another ends by itself on January 20.
fn two_pauses() -> List<(Str, Event)> {
  [
    ("2027-01-01", subscribe("pro")),
    ("2027-01-05", pause_later(30)),
    ("2027-01-10", pause_until("2027-01-20")),
  ]
}

test "recording a return leaves a waiting pause alone" {
  described = text_on("2027-01-20", two_pauses() + [("2027-01-20", Event.resume)])
  expect described.contains("Days left     22\nNext renewal  pro, on 2027-03-13\n")
  expect described.contains("  resume\n")
  expect described.contains("2027-02-11  2027-03-12    30  none    paused (entry 2)\n")
  expect described.ends_with("""
        2  2027-01-05  pause for 30 days at the period's end  waiting
        3  2027-01-10  pause until 2027-01-20                 done
        4  2027-01-20  resume                                 done

    """)
}

test "a second resume on the day of a return withdraws the waiting pause" {
  resume = ("2027-01-20", Event.resume)
  described = text_on("2027-01-20", two_pauses() + [resume, resume])
  expect described.contains("pause for 30 days at the period's end  withdrawn by entry 5\n")
  expect described.contains("Next renewal  pro, on 2027-02-11\n")
}

test "resuming isn't offered while it would only record a return" {
  (day, is_offered) = each(("2027-01-20", false), ("2027-01-21", true))
  described = text_on(day, two_pauses())
  expect described.contains("  resume\n") == is_offered
  expect described.contains("Next renewal  pro, on 2027-03-13\n")
}

test "a return from a pause at the period's end is recorded once" {
  described = text_on("2027-03-03", [
    ("2027-01-01", subscribe("pro")),
    ("2027-01-05", pause_later(30)),
    ("2027-03-03", :resume),
    ("2027-03-03", :resume),
  ])
  expect described.contains("Next renewal  pro, on 2027-03-03\n")
  expect described.contains("2027-02-01  2027-03-02    30  none    paused (entry 2)\n")
  expect described.ends_with("""
        3  2027-03-03  resume                                 done
        4  2027-03-03  resume                                 refused: the account isn't paused

    """)
}

test "agrees with the model on every short run of entries on the first day back" {
  (pausing, wait) = each((Move.pause(3), Wait.to_pause_end), (Move.pause_later(4), Wait.days(19)))
  start = [Move.trial(:pro), :pause_later(2), pausing].map(move => Step { wait: :same_day, move })
  tried = common_moves + [Move.pause(0)]  // That one is refused.
  steps = every_step([:same_day], tried)
  expect_agreement_on_every_run(start, [every_step([wait], tried), steps, steps])
}

// This finds the returns on the timeline, so it doesn't share the model's rule about them.
test "recording a return never takes away a pause or moves the renewal" (
  steps: List<Step>,
  days: Length,
  earlier_that_day: List<Move>,
) {
  pauses = [Move.pause_later(days), :pause(days)].map(move => Step { wait: :same_day, move })
  lived = live(steps + pauses)
  for span in explain(catalog(), lived.entries, lived.model.today).spans() {
    is_ending = lived.model.today.day_number() < span.end < calendar_end
    if span.status is not :paused(_) or not is_ending { continue }

    back = Date.from_day_number(span.end)
    listed = lived.entries
      + earlier_that_day
        .filter(move => move.event(back) is not (:pause(_) | :resume))
        .map(move => Entry { date: back, event: move.event(back) })
    unrecorded = explain(catalog(), listed, back)
    recorded = explain(catalog(), listed + [Entry { date: back, event: :resume }], back)
    expect recorded.next_renewal() == unrecorded.next_renewal()
    expect recorded.spans() == unrecorded.spans()
    expect recorded.account.queue == unrecorded.account.queue
    expect recorded.records.last()?.outcome == :accepted
  }
}

test "a pause until 9999-12-31 has no end, and is listed as it was written" {
  described = text_on("2027-01-20", [
    ("2027-01-01", subscribe("pro")),
    ("2027-01-10", pause_until("9999-12-31")),
  ])
  expect described.contains(
    "Days left     22\nNext renewal  pro, on a date that's set when the customer resumes\n"
  )
  expect described.contains("2027-01-10  ...               none    paused (entry 2)\n\n")
  expect described.ends_with("2  2027-01-10  pause until 9999-12-31  done\n")
}

test "a gift during a pause until 9999-12-31 is delivered once the customer resumes" {
  described = text_on("2027-01-20", [
    ("2027-01-01", subscribe("pro")),
    ("2027-01-10", pause_until("9999-12-31")),
    ("2027-01-11", gift("pro", 1)),
    ("2027-01-20", :resume),
  ])
  expect described.contains("Next renewal  pro, on 2027-03-11\n")
  expect described.contains("""
    2027-01-20  2027-02-10    22  pro     payment (entry 1)
    2027-02-11  2027-03-10    28  pro     gift (entry 3)
    """)
}

test "every other end of a pause is a date" {
  start = ("9999-10-01", subscribe("pro"))
  late = pause_until("9999-12-30")
  expect report_on("9999-10-02", [start, ("9999-10-02", late)]) fails BadEntry {
    number: 2,
    problem: :past_calendar,
  }

  expect report_on("9999-11-05", [start, ("9999-10-02", pause_later(10)), ("9999-11-05", late)])
      .next_renewal()?.due
    == date("9999-12-30")
  expect report_on("9999-11-05", [start, ("9999-10-02", pause_later(60))]).next_renewal()?.due
    == date("9999-12-31")
}

// Nothing but the entries themselves differs if each pause with no end is written as one until
// 9999-12-31.
fn expect_same_with_last_date(listed: [Entry], today: Date) {
  dated = listed.map(entry => Entry {
    ..entry,
    event: if entry.event == pause() { pause_until("9999-12-31") } else { entry.event },
  })

  expected = explain(catalog(), listed, today)
  report = explain(catalog(), dated, today)
  expect report.account == expected.account and report.ledger == expected.ledger
  expect report.records.map(record => record.outcome)
    == expected.records.map(record => record.outcome)
  expect report.records.map(record => record.entry) == dated
}

test "a pause until 9999-12-31 acts as one with no end, in any history" (
  before: List<Step>,
  wait: Wait,
  after: List<Step>,
) {
  lived = live(before + [Step { wait, move: :pause(none) }] + after)
  expect_same_with_last_date(lived.entries, lived.model.today)
}

test "a pause until 9999-12-31 acts as one with no end, even on that day" {
  expect_same_with_last_date(
    entries([
      ("9999-10-01", subscribe("pro")),
      ("9999-10-02", pause_later(10)),
      ("9999-11-05", pause()),
      ("9999-12-31", each(pause(), Event.resume)),
    ]),
    date("9999-12-31"),
  )
}
