import ./helpers {
  catalog, change_plan, date, entries, gift, pause, pause_later, report_on, subscribe, trial,
}
import ./histories { Step, live }
import ./history { Entry }
import ./plans { Catalog, Plan }
import ./report

fn actions_on(day: Str, events: [(Str, Event)]) -> List<Action> { report_on(day, events).actions() }

const subscribing: List<Action> = [:subscribe("basic"), :subscribe("pro"), :subscribe("yearly")]

test "a new customer may take a trial or subscribe" {
  expect actions_on("2027-01-01", [])
    == [Action.start_trial("pro"), :start_trial("yearly")] + subscribing
}

test "a subscriber may change plan, or change back" {
  expect actions_on("2027-01-20", [
    ("2027-01-01", subscribe("pro")),
    ("2027-01-10", change_plan("basic")),
  ]) == [:change_plan("pro"), :change_plan("yearly"), :pause, :pause_at_period_end, :cancel]
}

test "a renewal is offered once it's due" {
  expect actions_on("2027-01-15", [("2027-01-01", trial("pro"))])
    == [:pay_renewal, :change_plan("basic"), :change_plan("yearly"), :cancel]
}

test "a customer who canceled may come back, but not to another trial" {
  expect actions_on("2027-06-01", [("2027-01-01", trial("pro")), ("2027-01-02", :cancel)])
    == subscribing + [Action.reactivate]
}

test "a paused customer may resume" {
  expect actions_on("2027-06-01", [("2027-01-01", subscribe("pro")), ("2027-01-02", pause())])
    == [:change_plan("basic"), :change_plan("yearly"), :pause_at_period_end, :resume, :cancel]
}

test "a plan that's too long for the calendar isn't offered" {
  endless = Catalog.new([Plan { id: "lifetime", features: [], months: 120_000 }])
  expect report.explain(endless, [], date("2027-01-01")).actions().is_empty()
}

test "near the calendar's end, an action is offered just if it leaves a report" {
  start = date(each("9998-12-31", "9999-01-01", "9999-10-31", "9999-11-30", "9999-12-17"))
  listed: List<Entry> = [Entry { date: start, event: each(trial("pro"), Event.resume) }]
  for today in start.through(start.plus_days(20) else date("9999-12-31")) {
    account = report.explain(catalog(), listed, today).account
    for action in subscribing + [Action.start_trial("yearly"), :pay_renewal, :pause_at_period_end] {
      taken = listed + [Entry { date: today, event: action.event() }]
      works = (report.explain(catalog(), taken, today).records.last()?.outcome
          == :accepted) catch _ {
        false
      }

      expect available(account).has(action) == (works and is_useful(account, action))
    }
  }
}

test "the days left count toward the calendar's end" {
  expect actions_on("9999-10-01", [("9999-10-01", gift("pro", 1))]).has(:subscribe("basic"))
  expect not actions_on("9999-10-01", [("9999-10-01", gift("pro", 2))]).has(:subscribe("basic"))
}

test "paying the renewal buys the next month" {
  listed = entries([("2027-01-01", subscribe("pro"))])
  today = date("2027-02-01")
  expect report.explain(catalog(), listed, today).actions().has(:pay_renewal)

  taken = listed + [Entry { date: today, event: Action.pay_renewal.event() }]
  paid = report.explain(catalog(), taken, today)
  span = paid.span_on(today)
  expect span.first_date() == today and span.last_date() == date("2027-02-28")
  expect span.status == :access(1) and paid.ledger.grants[1].source == :payment
  expect paid.plan_on(today)?.id == "pro"
  expect paid.next_renewal() == report.Renewal { plan: "pro", due: date("2027-03-01") }
}

// Says what a customer has on January 20, how many days they have left, and what renews when.
fn summary(events: [(Str, Event)]) -> Text {
  explained = report_on("2027-01-20", events)
  renewal: Text = match explained.next_renewal() {
    some(next) => if next.due is some(due) { "{next.plan} on {due}" } else { "{next.plan} someday" }
    none => "no renewal"
  }

  plan = explained.plan_on(explained.date)?.id else "nothing"
  "{plan}, {explained.account.ledger.days_left}, {renewal}"
}

// An action that stood for the wrong entry might never be offered, which `offer_is_good` allows.
test "each action is offered, and does what its name says" {
  subscribed = ("2027-01-01", subscribe("pro"))
  cases: List<(List<(Str, Event)>, Action, Str)> = [
    ([], :start_trial("yearly"), "yearly, 30, yearly on 2027-02-19"),
    ([], :subscribe("basic"), "basic, 31, basic on 2027-02-20"),
    ([("2027-01-01", trial("pro"))], :pay_renewal, "pro, 31, pro on 2027-02-20"),
    ([("2026-12-01", subscribe("basic"))], :pay_renewal, "basic, 31, basic on 2027-02-20"),
    ([subscribed], :change_plan("basic"), "pro, 12, basic on 2027-02-01"),
    ([subscribed], :pause, "nothing, 12, pro someday"),
    ([subscribed], :pause_at_period_end, "pro, 12, pro on 2027-02-02"),
    ([subscribed, ("2027-01-10", pause())], :resume, "pro, 22, pro on 2027-02-11"),
    ([subscribed, ("2027-01-10", pause_later(30))], :resume, "pro, 12, pro on 2027-02-01"),
    ([subscribed], :cancel, "pro, 12, no renewal"),
    ([subscribed, ("2027-01-10", :cancel)], :reactivate, "pro, 12, pro on 2027-02-01"),
  ]
  for (events, action, expected) in cases {
    expect summary(events + [("2027-01-20", action.event())]) == expected
    expect actions_on("2027-01-20", events).has(action)
  }
}

test "every action that's offered is then accepted" (steps: List<Step>) {
  lived = live(steps)
  today = lived.model.today
  for action in report.explain(catalog(), lived.entries, today).actions() {
    taken = report.explain(
      catalog(),
      lived.entries + [Entry { date: today, event: action.event() }],
      today,
    )
    expect taken.records.last()?.outcome == :accepted
  }
}
