// Extending a trial: worked examples first, and then generated histories.
import ./agreement { diary, expect_agreement, expect_agreement_on_every_run }
import ./helpers {
  catalog, change_plan, date, days_after, expect_lines, extend_trial, gift, pause, pause_later,
  pause_until, report_on, subscribe, trial,
}
import ./histories { Lived, Move, Soon, Step, Wait, common_moves, every_step, live }
import ./history { Event, ExtensionDays }
import ./report { BadEntry, Report, explain }

// The customer starts a trial of pro on January 1, so its last day is January 14.
fn on_trial(events: [(Str, Event)]) -> List<(Str, Event)> {
  [("2027-01-01", trial("pro"))] + events
}

test "an extension's days are part of the trial" {
  events = on_trial([("2027-01-10", extend_trial(7))])
  expect_lines("2027-01-10", events, [
    "Days left 12",
    "Next renewal pro, on 2027-01-22",
    "2027-01-01 2027-01-21 21 pro trial (entry 1)",
    "1 2027-01-01 start a trial of pro added 14 days",
    "2 2027-01-10 extend the trial by 7 days added 7 days",
  ])
  expect report_on("2027-01-10", events).actions()
    == report_on("2027-01-10", on_trial([])).actions()
}

test "a trial can be extended more than once" {
  events = on_trial([
    ("2027-01-14", extend_trial(1)),
    ("2027-01-15", extend_trial(10)),
    ("2027-01-26", :renew),
  ])
  expect_lines("2027-01-26", events, [
    "Next renewal pro, on 2027-02-26",
    "2027-01-01 2027-01-25 25 pro trial (entry 1)",
    "2027-01-26 2027-02-25 31 pro payment (entry 4)",
    "2 2027-01-14 extend the trial by 1 day added 1 day",
  ])
}

test "extensions have no cap" {
  events = on_trial(List.filled(5, ("2027-01-02", extend_trial(90))))
  expect_lines("2027-01-02", events, [
    "Days left 463",
    "Next renewal pro, on 2028-04-09",
    "2027-01-01 2028-04-08 464 pro trial (entry 1)",
  ])
  for entry in 2..=6 {
    expect_lines("2027-01-02", events, [
      "{entry} 2027-01-02 extend the trial by 90 days added 90 days",
    ])
  }
}

test "paid days that wait behind the trial start later, and keep their number" {
  events = on_trial([("2027-01-05", subscribe("basic")), ("2027-01-10", extend_trial(20))])
  expect_lines("2027-01-10", events, [
    "Days left 56",
    "Next renewal basic, on 2027-03-07",
    "2027-01-01 2027-02-03 34 pro trial (entry 1)",
    "2027-02-04 2027-03-06 31 basic payment (entry 2)",
    "2 2027-01-05 subscribe to basic added 31 days",
  ])
}

test "an extension leaves a pause in place, and puts off a waiting change" {
  events = on_trial([
    ("2027-01-03", change_plan("basic")),
    ("2027-01-05", pause_until("2027-01-20")),
    ("2027-01-08", extend_trial(5)),
  ])
  expect_lines("2027-01-08", events, [
    "Access none: paused (entry 3)",
    "Days left 15",
    "2027-01-20 2027-02-03 15 pro trial (entry 1)",
    "Entry Waiting for the period's end, on 2027-02-04",
    "2 change to basic",
  ])
}

test "an extension doesn't undo a cancellation" {
  expect_lines("2027-01-06", on_trial([("2027-01-05", :cancel), ("2027-01-06", extend_trial(3))]), [
    "Next renewal none, since it's canceled",
    "2027-01-01 2027-01-17 17 pro trial (entry 1)",
    "2027-01-18 ... none canceled (entry 2)",
  ])
}

test "a trial that waits behind a gift can be extended" {
  events = [
    ("2027-01-01", gift("basic", 1)),
    ("2027-01-02", trial("pro")),
    ("2027-01-03", extend_trial(7)),
  ]
  expect_lines("2027-01-03", events, [
    "Next renewal pro, on 2027-02-22",
    "2027-01-01 2027-01-31 31 basic gift (entry 1)",
    "2027-02-01 2027-02-21 21 pro trial (entry 2)",
  ])
}

test "an account that never had a trial gets no extension" {
  expect_lines(
    "2027-01-10",
    [("2027-01-01", subscribe("pro")), ("2027-01-10", extend_trial(7))],
    [
      "Next renewal pro, on 2027-02-01",
      "2 2027-01-10 extend the trial by 7 days refused: the account has had no trial",
    ],
  )
}

test "an extension earns no grace" {
  events = on_trial([("2027-01-10", extend_trial(7)), ("2027-01-22", :payment_failed)])
  expect_lines("2027-01-22", events, [
    "3 2027-01-22 payment failed no grace: the account has never paid",
  ])
}

test "a trial that's over doesn't start again, whatever came after it" {
  next =
    each(subscribe("basic"), gift("pro", 1), pause_later(30), Event.cancel, change_plan("basic"))
  day = each("2027-01-16", "2030-01-01")
  events = on_trial([("2027-01-05", next)])
  extended = events + [(day, extend_trial(7))]
  expect_lines(day, extended, ["3 {day} extend the trial by 7 days refused: the trial is over"])
  expect report_on(day, extended).account == report_on(day, events).account
}

test "a trial that ran out yesterday carries straight on" {
  expect_lines("2027-01-15", on_trial([("2027-01-15", extend_trial(7))]), [
    "Days left 7",
    "Next renewal pro, on 2027-01-22",
    "2027-01-01 2027-01-21 21 pro trial (entry 1)",
  ])
}

test "it goes before paid days that were to start that morning" {
  payment = each(("2027-01-05", subscribe("pro")), ("2027-01-15", Event.renew))
  expect_lines("2027-01-15", on_trial([payment, ("2027-01-15", extend_trial(7))]), [
    "2027-01-01 2027-01-21 21 pro trial (entry 1)",
    "2027-01-22 2027-02-21 31 pro payment (entry 2)",
  ])
}

test "it doesn't undo a change that took effect that morning" {
  (change, line) = each(
    (Event.cancel, "2027-01-22 ... none canceled (entry 2)"),
    (change_plan("basic"), "Next renewal basic, on 2027-01-22"),
    (pause_later(5), "2027-01-20 2027-01-26 7 pro trial (entry 1)"),
  )
  events = on_trial([("2027-01-05", change), ("2027-01-15", extend_trial(7))])
  expect_lines("2027-01-15", events, [line, "Days left 7"])
  expect report_on("2027-01-15", events).account.queue.fates.get(2)
    == :took_effect(date("2027-01-15").day_number())
}

test "it ends a failure from that morning, since the renewal is no longer due" {
  events = on_trial([("2027-01-15", :payment_failed), ("2027-01-15", extend_trial(7))])
  expect_lines("2027-01-15", events, ["2027-01-22 ... none renewal not paid"])
  expect_lines("2027-01-22", events + [("2027-01-22", Event.payment_failed)], [
    "4 2027-01-22 payment failed no grace: the account has never paid",
  ])
}

test "a trial that's held by a pause isn't over" {
  events =
    on_trial([("2027-01-14", pause()), ("2030-01-01", extend_trial(2)), ("2030-02-01", :resume)])
  expect_lines("2030-02-01", events, ["2030-02-01 2030-02-03 3 pro trial (entry 1)"])
}

test "an extension has to fit in the calendar" {
  start = ("9999-12-01", trial("pro"))
  expect_lines(
    "9999-12-02",
    [start, ("9999-12-02", extend_trial(16))],
    ["Next renewal pro, on 9999-12-31"],
  )
  expect report_on("9999-12-02", [start, ("9999-12-02", extend_trial(17))]) fails BadEntry {
    number: 2,
    problem: :past_calendar,
  }

  paused = [start, ("9999-12-02", pause_until("9999-12-18")), ("9999-12-03", extend_trial(1))]
  expect report_on("9999-12-03", paused) fails BadEntry { number: 3, problem: :past_calendar }
  expect_lines("9999-12-04", paused + [("9999-12-04", Event.resume)], [
    "Next renewal pro, on 9999-12-18",
  ])
}

test "agrees with the model on every short run of entries around an extension" {
  before_trial: List<Move> = if each(false, true) { [:gift(:basic, false)] } else { [] }
  start = (before_trial + [Move.trial(:pro)]).map(move => Step { wait: :same_day, move })

  // With nothing before it, the trial's last day comes after 13 days.
  waits: List<Wait> = [:same_day, :next_day, :days(13), :days(14), :to_period_end]
  steps = every_step(waits, common_moves + [Move.extend_trial(2)])
  expect_agreement_on_every_run(start, [steps, every_step(waits, [:extend_trial(1)]), steps])
}

// Generated histories seldom extend a trial in time. In these, an agent tries to after every move.
type Plea { days_later: Soon, move: Move, wait: Wait, days: ExtensionDays }

fn often_extended(has_gift_first: Bool, pleas: [Plea]) -> Lived {
  var steps = List<Step>()
  if has_gift_first {
    steps.push(Step { wait: :same_day, move: :gift(:basic, false) })
  }

  steps.push(Step { wait: :same_day, move: :trial(:pro) })
  for plea in pleas {
    steps.push(Step { wait: :days(plea.days_later), move: plea.move })
    steps.push(Step { wait: plea.wait, move: :extend_trial(plea.days) })
  }

  live(steps)
}

test "agrees with the model when a trial is often extended" (has_gift: Bool, pleas: List<Plea>) {
  expect_agreement(often_extended(has_gift, pleas))
}

// Counts the days that the timeline gives for each entry's grant, and those that are still owed.
fn days_by_entry(report: Report) -> Map<Size, Int> {
  var days = Map<Size, Int>()
  for at, grant in report.ledger.grants { days[grant.entry] = report.ledger.days_owed(at) }
  for span in report.spans() {
    if span.status is :access(at) {
      days.get_or_insert(report.ledger.grants[at].entry, 0) += span.days()
    }
  }

  days
}

// This compares the reports on either side of each extension, so it shares nothing with the model.
test "an extension adds just its days, and costs no other day" (has_gift: Bool, pleas: List<Plea>) {
  listed = often_extended(has_gift, pleas).entries
  trial_entry = if has_gift { 2 } else { 1 }
  for index, entry in listed {
    :extend_trial(extension) = entry.event else continue
    before = explain(catalog(), listed[..index], entry.date)
    after = explain(catalog(), listed[..index + 1], entry.date)
    if after.records[index].outcome is not :accepted {
      expect after.account == before.account and after.ledger == before.ledger
      continue
    }

    var expected = days_by_entry(before)
    expected.get_or_insert(trial_entry, 0) += extension.days
    expect days_by_entry(after) == expected
    expect after.ledger.grants.map(grant => grant.plan)
      == before.ledger.grants.map(grant => grant.plan)

    yesterday = days_after(entry.date, -1)
    expect diary(after, yesterday) == diary(before, yesterday)
    expect after.next_renewal()?.due == before.next_renewal()?.due?.plus_days(extension.days)
  }
}

test "only a pause ever comes between two days of a trial" (has_gift: Bool, pleas: List<Plea>) {
  lived = often_extended(has_gift, pleas)
  report = explain(catalog(), lived.entries, lived.model.today)
  var runs = report.spans().map(span => span.status).filter(status => status is not :paused(_))
  runs.dedup()
  expect runs.count(status => status is :access(at) and report.ledger.grants[at].source is :trial)
    <= 1
}
