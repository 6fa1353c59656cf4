// Failed payments and grace: worked examples first, and then generated histories.
import ./agreement { expect_agreement, expect_agreement_on_every_run }
import ./describe
import ./helpers {
  catalog, change_plan, date, days_after, entries, expect_lines, gift, pause, pause_later,
  pause_until, report_on, subscribe, text_on, trial,
}
import ./histories { Length, Lived, Move, Soon, Step, Wait, common_moves, every_step, live }
import ./history { Entry, Event }
import ./plans { Catalog, Plan }
import ./report { BadEntry, explain }

fn failure(day: Str) -> (Str, Event) { (day, :payment_failed) }

test "a failure is refused wherever a renewal is, but isn't marked for a refund" {
  expect_lines(
    "2027-01-01",
    [failure("2027-01-01")],
    ["1 2027-01-01 payment failed refused: the account has no subscription"],
  )

  day = each("2027-01-20", "2027-02-01")
  expect_lines(
    day,
    [("2027-01-01", subscribe("pro")), ("2027-01-10", :cancel), failure(day)],
    ["3 {day} payment failed refused: the subscription is canceled"],
  )
}

test "a failure is refused well before the renewal, or during a pause with no end" {
  event = each(gift("pro", 1), pause(), pause_later(10))
  expect_lines(
    "2027-02-01",
    [("2027-01-01", subscribe("pro")), ("2027-01-10", event), failure("2027-02-01")],
    ["3 2027-02-01 payment failed refused: no renewal is due"],
  )
}

test "a failure stands, through its retries, until a payment, a gift or a cancellation" {
  (event, last_span) = each(
    (Event.renew, "2027-03-10 ... none renewal not paid"),
    (subscribe("pro"), "2027-03-10 ... none renewal not paid"),
    (gift("pro", 1), "2027-03-10 ... none renewal not paid"),
    (Event.cancel, "2027-02-10 ... none canceled (entry 4)"),
  )
  expect_lines(
    "2027-02-10",
    [
      ("2027-01-01", subscribe("basic")),
      failure("2027-02-03"),
      failure("2027-02-05"),
      ("2027-02-10", event),
    ],
    [
      "2027-02-01 2027-02-02 2 none renewal not paid",
      "2027-02-03 2027-02-09 7 none payment failed (entry 2)",
      last_span,
      "2 2027-02-03 payment failed no grace: the plan has none",
      "3 2027-02-05 payment failed retry of entry 2",
    ],
  )
}

// The customer subscribes to pro on January 1, so a renewal falls due on February 1.
fn on_pro(events: [(Str, Event)]) -> List<(Str, Event)> {
  [("2027-01-01", subscribe("pro"))] + events
}

test "grace gives the plan until the deadline, while the renewal stays due" {
  events = on_pro([failure("2027-02-01"), failure("2027-02-03")])
  expect text_on("2027-02-03", events) == """
    Date          2027-02-03
    Access        pro: grace (entry 2)
    May use       read, export
    Days left     0
    Next renewal  pro, overdue since 2027-02-01
    Actions       pay the renewal
                  change to basic
                  change to yearly
                  cancel

    From        To          Days  Access  Why
    ...         2026-12-31        none    not subscribed
    2027-01-01  2027-01-31    31  pro     payment (entry 1)
    2027-02-01  2027-02-07     7  pro     grace (entry 2)
    2027-02-08  ...               none    payment failed (entry 2)

    Entry  Date        Event             Outcome
        1  2027-01-01  subscribe to pro  added 31 days
        2  2027-02-01  payment failed    grace: pay by 2027-02-08
        3  2027-02-03  payment failed    retry of entry 2

    """
}

test "grace can be paid for on its deadline, and has run out on the next day" {
  (day, outcome) = each(("2027-02-08", "grace: pay by 2027-02-08"), ("2027-02-09", "grace ran out"))
  expect_lines(day, on_pro([failure("2027-02-01")]), [
    "Access none: payment failed (entry 2)",
    "2 2027-02-01 payment failed {outcome}",
  ])
}

test "a renewal pays for the grace days used, and adds the rest of the period" {
  events = on_pro([failure("2027-02-01"), failure("2027-02-03"), ("2027-02-04", :renew)])
  expect_lines("2027-02-04", events, [
    "Next renewal pro, on 2027-03-01",
    "2027-02-01 2027-02-03 3 pro grace (entry 2)",
    "2027-02-04 2027-02-28 25 pro payment (entry 4)",
    "2027-03-01 ... none renewal not paid",
    "2 2027-02-01 payment failed grace paid for by entry 4",
    "4 2027-02-04 renew added 25 days, after 3 days of grace",
  ])
}

test "a renewal pays for grace from its first day through its deadline" {
  (day, outcome) =
    each(("2027-02-01", "added 28 days"), ("2027-02-08", "added 21 days, after 7 days of grace"))
  expect_lines(day, on_pro([failure("2027-02-01"), (day, :renew)]), [
    "Next renewal pro, on 2027-03-01",
    "2 2027-02-01 payment failed grace paid for by entry 3",
    "3 {day} renew {outcome}",
  ])
}

test "the days before a failure stay unpaid, and aren't charged for" {
  expect_lines("2027-02-05", on_pro([failure("2027-02-03"), ("2027-02-05", :renew)]), [
    "Next renewal pro, on 2027-03-03",
    "2027-02-01 2027-02-02 2 none renewal not paid",
    "2027-02-03 2027-02-04 2 pro grace (entry 2)",
    "3 2027-02-05 renew added 26 days, after 2 days of grace",
  ])
}

test "paying for grace keeps the billing day, and a gift writes grace off" {
  events = [
    ("2027-01-31", subscribe("pro")),
    failure("2027-02-28"),
    ("2027-03-01", Event.renew),
    failure("2027-03-31"),
    ("2027-04-02", gift("basic", 1)),
  ]
  expect_lines("2027-04-02", events, [
    "Next renewal pro, on 2027-05-02",
    "2027-03-01 2027-03-30 30 pro payment (entry 3)",
    "2027-03-31 2027-04-01 2 pro grace (entry 4)",
    "2027-04-02 2027-05-01 30 basic gift (entry 5)",
    "3 2027-03-01 renew added 30 days, after 1 day of grace",
    "4 2027-03-31 payment failed grace ended by entry 5",
  ])
}

test "back on the grace's plan, renewing pays for it and subscribing doesn't" {
  (event, outcome, due) =
    each((Event.renew, "paid for", "2027-03-01"), (subscribe("pro"), "ended", "2027-03-04"))
  events = on_pro([
    failure("2027-02-01"),
    ("2027-02-02", change_plan("yearly")),
    ("2027-02-03", change_plan("pro")),
    ("2027-02-04", event),
  ])
  expect_lines("2027-02-04", events, [
    "Next renewal pro, on {due}",
    "2 2027-02-01 payment failed grace {outcome} by entry 5",
  ])
}

test "the longest grace leaves a day of the shortest month" {
  generous = Catalog.new([Plan { id: "pro", features: [], grace_days: 27 }])
  listed = entries(on_pro([failure("2027-02-01"), ("2027-02-28", :renew)]))
  expect describe.text(explain(generous, listed, date("2027-02-28")))
    .ends_with("added 1 day, after 27 days of grace\n")
}

test "a renewal after the deadline buys a whole period from its own day" {
  events = on_pro([failure("2027-02-01"), ("2027-02-09", :renew)])
  expect_lines("2027-02-09", events, [
    "Next renewal pro, on 2027-03-09",
    "2027-02-08 2027-02-08 1 none payment failed (entry 2)",
    "2 2027-02-01 payment failed grace ran out",
    "3 2027-02-09 renew added 28 days",
  ])
}

test "a failure on the deadline is too late" {
  (day, outcome) =
    each(("2027-02-07", "grace: pay by 2027-02-08"), ("2027-02-08", "no grace: too late"))
  expect_lines(day, on_pro([failure(day)]), ["2 {day} payment failed {outcome}"])
}

test "canceling ends grace, and reactivating earns no more" {
  events = on_pro([
    failure("2027-02-01"),
    ("2027-02-03", :cancel),
    ("2027-02-05", :reactivate),
    failure("2027-02-05"),
  ])
  expect_lines("2027-02-05", events, [
    "2027-02-01 2027-02-02 2 pro grace (entry 2)",
    "2027-02-03 2027-02-04 2 none canceled (entry 3)",
    "2027-02-05 ... none payment failed (entry 5)",
    "2 2027-02-01 payment failed grace ended by entry 3",
    "5 2027-02-05 payment failed no grace: already given since the last payment",
  ])
}

test "a failure that got no grace doesn't use it up" {
  events = on_pro([
    failure("2027-03-01"),
    ("2027-03-01", :cancel),
    ("2027-03-01", :reactivate),
    failure("2027-03-01"),
  ])
  expect_lines("2027-03-01", events, [
    "2 2027-03-01 payment failed no grace: too late",
    "5 2027-03-01 payment failed grace: pay by 2027-03-08",
  ])
}

test "grace carries on after a plan change, and is written off by a renewal of the new plan" {
  events = on_pro([
    failure("2027-02-01"),
    ("2027-02-02", change_plan("basic")),
    ("2027-02-04", :renew),
    failure("2027-03-04"),
  ])
  expect_lines("2027-03-04", events, [
    "2027-02-01 2027-02-03 3 pro grace (entry 2)",
    "2027-02-04 2027-03-03 28 basic payment (entry 4)",
    "2 2027-02-01 payment failed grace ended by entry 4",
    "3 2027-02-02 change to basic took effect on 2027-02-02",
    "4 2027-02-04 renew added 28 days",
    "5 2027-03-04 payment failed no grace: the plan has none",
  ])
}

test "grace is on the plan that was to renew, even if that was never paid for" {
  events = [
    ("2027-01-01", subscribe("basic")),
    ("2027-01-10", change_plan("yearly")),
    failure("2027-02-01"),
    ("2027-02-17", subscribe("basic")),
  ]
  expect_lines("2027-02-17", events, [
    "Next renewal basic, on 2027-03-17",
    "2027-02-01 2027-02-16 16 yearly grace (entry 3)",
    "3 2027-02-01 payment failed grace ended by entry 4",
    "4 2027-02-17 subscribe to basic added 28 days",
  ])
}

test "a trial earns no grace" {
  events = [("2027-01-01", trial("pro")), failure("2027-01-14"), failure("2027-01-15")]
  expect_lines("2027-01-15", events, [
    "2027-01-15 ... none payment failed (entry 2)",
    "2 2027-01-14 payment failed no grace: the account has never paid",
    "3 2027-01-15 payment failed retry of entry 2",
  ])
}

test "a failure a day early gets grace from the day that the renewal falls due" {
  events = on_pro([failure("2027-01-31")])
  expect_lines("2027-01-31", events, [
    "Access pro: payment (entry 1)",
    "Days left 1",
    "Next renewal pro, on 2027-02-01",
    "2027-02-01 2027-02-07 7 pro grace (entry 2)",
    "2027-02-08 ... none payment failed (entry 2)",
    "2 2027-01-31 payment failed grace: pay by 2027-02-08",
  ])
  expect_lines("2027-02-04", events + [("2027-02-04", Event.renew)], [
    "Next renewal pro, on 2027-03-01",
    "2027-02-01 2027-02-03 3 pro grace (entry 2)",
    "3 2027-02-04 renew added 25 days, after 3 days of grace",
  ])
}

test "a failure two days early is refused, and grace can be paid for before it begins" {
  events = on_pro([failure("2027-01-30"), failure("2027-01-31"), ("2027-01-31", :renew)])
  expect_lines("2027-01-31", events, [
    "Next renewal pro, on 2027-03-01",
    "2027-01-01 2027-01-31 31 pro payment (entry 1)",
    "2027-02-01 2027-02-28 28 pro payment (entry 4)",
    "2027-03-01 ... none renewal not paid",
    "2 2027-01-30 payment failed refused: no renewal is due",
    "3 2027-01-31 payment failed grace paid for by entry 4",
    "4 2027-01-31 renew added 28 days",
  ])
}

test "grace keeps its plan through a plan change that follows a failure a day early" {
  events =
    on_pro([failure("2027-01-31"), ("2027-01-31", change_plan("basic")), ("2027-02-03", :renew)])
  expect_lines("2027-02-03", events, [
    "Next renewal basic, on 2027-03-03",
    "2027-02-01 2027-02-02 2 pro grace (entry 2)",
    "2 2027-01-31 payment failed grace ended by entry 4",
    "3 2027-01-31 change to basic took effect on 2027-02-01",
    "4 2027-02-03 renew added 28 days",
  ])
}

test "a pause that moves the renewal ends a failure that came a day early" {
  events = on_pro([failure("2027-01-31"), ("2027-01-31", pause_until("2027-02-10"))])
  expect_lines("2027-01-31", events, [
    "2027-02-10 2027-02-10 1 pro payment (entry 1)",
    "2027-02-11 ... none renewal not paid",
    "2 2027-01-31 payment failed grace ended by entry 3",
  ])

  event = each(pause(), pause_later(1))
  expect_lines("2027-01-31", on_pro([failure("2027-01-31"), ("2027-01-31", event)]), [
    "2 2027-01-31 payment failed grace ended by entry 3",
  ])
}

// The customer is paused from February 1 through March 2, so the renewal falls due on March 3.
fn on_a_break(events: [(Str, Event)]) -> List<(Str, Event)> {
  [("2027-01-01", subscribe("pro")), ("2027-01-05", pause_later(30))] + events
}

test "a failure is a day early on the last day of a pause, and not on the day before it" {
  expect_lines("2027-03-02", on_a_break([failure("2027-01-31"), failure("2027-03-02")]), [
    "2027-02-01 2027-03-02 30 none paused (entry 2)",
    "2027-03-03 2027-03-09 7 pro grace (entry 4)",
    "3 2027-01-31 payment failed refused: no renewal is due",
    "4 2027-03-02 payment failed grace: pay by 2027-03-10",
  ])
}

test "a failure stands through a pause or a return that leaves the renewal where it was" {
  (day, event, outcome) = each(
    ("2027-03-02", pause_until("2027-03-03"), "grace: pay by 2027-03-10"),
    ("2027-03-03", Event.resume, "grace: pay by 2027-03-10"),
    ("2027-03-02", pause_until("2027-03-04"), "grace ended by entry 4"),
    ("2027-03-02", Event.resume, "grace ended by entry 4"),
  )
  expect_lines(day, on_a_break([failure("2027-03-02"), (day, event)]), [
    "3 2027-03-02 payment failed {outcome}",
  ])
}

test "a failure is refused during a pause with no end, even one that holds a single day" {
  expect_lines("2027-01-31", on_pro([("2027-01-31", pause()), failure("2027-01-31")]), [
    "3 2027-01-31 payment failed refused: no renewal is due",
  ])
}

test "grace that's ended before it begins has still been given" {
  event = each(gift("pro", 1), pause_later(28))
  events = on_pro([failure("2027-01-31"), ("2027-01-31", event), failure("2027-03-01")])
  expect_lines("2027-03-01", events, [
    "4 2027-03-01 payment failed no grace: already given since the last payment",
  ])
}

// The first entry starts a subscription, whose renewal falls due and fails on this day.
fn failing_on(day: Str, first: Event) -> List<(Str, Event)> {
  [("2027-01-01", first), (day, :cancel), (day, :reactivate), failure(day)]
}

test "a deadline past the year 9999 is a mistake, unless there's no grace anyway" {
  expect_lines("9999-12-31", failing_on("9999-12-24", subscribe("pro")), [
    "4 9999-12-24 payment failed grace: pay by 9999-12-31",
  ])
  expect_lines("9999-12-31", failing_on("9999-12-25", trial("pro")), [
    "4 9999-12-25 payment failed no grace: the account has never paid",
  ])

  expect report_on("9999-12-31", failing_on("9999-12-25", subscribe("pro"))) fails BadEntry {
    number: 4,
    problem: :past_calendar,
  }
}

test "a renewal is offered if its period fits in the calendar from grace's first day" {
  (day, is_offered) = each(("9999-11-30", true), ("9999-12-01", false))
  events = failing_on(day, subscribe("pro"))
  today = "9999-12-03"
  expect report_on(today, events).actions().has(:pay_renewal) == is_offered

  paid = events + [(today, Event.renew)]
  if is_offered {
    expect report_on(today, paid).next_renewal()?.due == date("9999-12-30")
  } else {
    expect report_on(today, paid) fails BadEntry { number: 5, .. }
  }
}

test "agrees with the model on every short run of entries around a grace period" {
  start = [
    Step { wait: :same_day, move: :subscribe(:pro) },
    Step { wait: each(Wait.to_period_end, Wait.days(37)), move: :payment_failed },
  ]
  tried: List<Move> = [
    :subscribe(:pro),
    :renew,
    :payment_failed,
    :gift(:basic, false),
    :pause(3),
    :change_plan(:basic),
    :change_plan(:pro),
    :cancel,
    :reactivate,
  ]
  steps = every_step([:same_day, :next_day, :days(7)], tried)
  expect_agreement_on_every_run(start, [steps, steps, steps])
}

test "agrees with the model on every short run of entries after a failure that's a day early" {
  (earlier, wait) = each(
    (Move.change_plan(:yearly), Wait.to_last_day),
    (Move.pause_later(2), Wait.days(33)),  // the last day of that pause
    (Move.pause(3), Wait.days(33)),
  )
  start = [
    Step { wait: :same_day, move: :subscribe(:pro) },
    Step { wait: :same_day, move: earlier },
    Step { wait, move: :payment_failed },
  ]
  steps = every_step([:same_day, :next_day], common_moves + [Move.pause(1)])
  expect_agreement_on_every_run(start, [steps, steps, steps])
}

// This compares reports with each other, so it shares no rule with the model.
test "a card that's declined a day early gets the same grace as on the day" (
  steps: List<Step>,
  days_late: Length,
) {
  lived = live([Step { wait: :same_day, move: :subscribe(:pro) }] + steps)
  due = explain(catalog(), lived.entries, lived.model.today).next_renewal()?.due else return
  if due <= lived.model.today { return }

  eve = days_after(due, -1)
  early = lived.entries + [Entry { date: eve, event: :payment_failed }]
  on_the_day = lived.entries + [Entry { date: due, event: :payment_failed }]
  paid = Entry { date: days_after(due, days_late), event: :renew }
  for later in [List<Entry>(), [paid]] {
    report = explain(catalog(), early + later, paid.date)
    expected = explain(catalog(), on_the_day + later, paid.date)
    expect report.account == expected.account and report.ledger == expected.ledger
  }

  // Nothing changes on its own day.
  before = explain(catalog(), lived.entries, eve)
  after = explain(catalog(), early, eve)
  expect after.span_on(eve) == before.span_on(eve)
  expect after.account.ledger.days_left == before.account.ledger.days_left
  expect after.actions() == before.actions() and after.next_renewal() == before.next_renewal()
}

// Generated histories seldom reach grace. In these, the card is declined at each period's end or on
// its last day, and the customer makes two moves soon after.
type Round { is_early: Bool, moves: [(Soon, Move); 2] }

fn declined(rounds: [Round]) -> Lived {
  var steps: List<Step> = [Step { wait: :same_day, move: :subscribe(:pro) }]
  for round in rounds {
    wait: Wait = if round.is_early { :to_last_day } else { :to_period_end }
    steps.push(Step { wait, move: :payment_failed })
    for (days, move) in round.moves { steps.push(Step { wait: :days(days), move }) }
  }

  live(steps)
}

test "agrees with the model when the card is often declined" (rounds: List<Round>) {
  expect_agreement(declined(rounds))
}

// This reads the timeline, so it doesn't share the model's rules about who gets grace.
test "nobody has grace before paying, twice for one payment, or for too long" (
  rounds: List<Round>,
  steps: List<Step>,
) {
  for lived in [declined(rounds), live(steps)] {
    report = explain(catalog(), lived.entries, lived.model.today)
    payments = report.ledger.grants.filter(grant => grant.source is :payment)
    var previous = 0
    for span in report.spans() {
      :grace(entry) = span.status else continue
      expect payments.any(payment => previous < payment.entry < entry)
      expect report.plan_on(span.first_date()) is some(plan) and span.days() <= plan.grace_days
      previous = entry
    }
  }
}

test "paying for grace ends the period just where paying on its first day would have" (
  rounds: List<Round>,
  days_late: Soon,
) {
  lived = declined(rounds)
  listed = lived.entries + [Entry { date: lived.model.today, event: subscribe("yearly") }]
  due = explain(catalog(), listed, lived.model.today).next_renewal()?.due
    else panic("they subscribed")
  paid = days_after(due, days_late)
  on_time = explain(catalog(), listed + [Entry { date: due, event: :renew }], paid)
  retried = [Entry { date: due, event: :payment_failed }, Entry { date: paid, event: :renew }]
  late = explain(catalog(), listed + retried, paid)
  expect late.next_renewal() == on_time.next_renewal()
  for day in due.through(paid) { expect late.plan_on(day)?.id == "yearly" }
}

test "days of grace change nothing in a history with no failed payment" (steps: List<Step>) {
  lived = live(steps.filter(step => step.move is not :payment_failed))
  graceless = Catalog.new(catalog().plans.values().map(plan => Plan { ..plan, grace_days: 0 }))
  expect describe.text(explain(catalog(), lived.entries, lived.model.today))
    == describe.text(explain(graceless, lived.entries, lived.model.today))
}
