// Trials, payments and gifts, and then plan changes, cancellations and reactivations.
import ./helpers { catalog, change_plan, date, days_after, gift, pause_later, subscribe, trial }
import ./histories { Step, first_day, live }
import ./report

// Plays events that are all accepted, and stops on the last one's day.
pub fn after(events: [(Str, Event)]) -> Account {
  var account = Account.new(catalog())
  for index, (day, event) in events {
    account.advance(date(day).day_number())
    account.apply(index + 1, event)
  }

  account
}

// Returns the first day and the status of each span after the first, if nothing more happens.
pub fn spans_ahead(account: Account) -> List<Text> {
  future = account.left_alone().ledger
  future.timeline.spans[1..].map(span => {
    status = match span.status {
      :access(at) => "{future.grants[at].source} {future.grants[at].plan}"
      :paused(entry) => "paused by {entry}"
      :canceled(entry) => "canceled by {entry}"
      :grace(_) | :unpaid | :payment_failed(_) | :not_subscribed => "{span.status}"
    }

    "{span.first_date()} {status}"
  })
}

test "a trial turns into a subscription when its renewal is paid" {
  expect spans_ahead(after([("2027-01-01", trial("pro")), ("2027-01-15", :renew)]))
    == ["2027-01-01 trial pro", "2027-01-15 payment pro", "2027-02-15 unpaid"]
}

test "subscribing during a trial loses none of it" {
  expect spans_ahead(after([("2027-01-01", trial("pro")), ("2027-01-03", subscribe("yearly"))]))
    == ["2027-01-01 trial pro", "2027-01-15 payment yearly", "2028-01-15 unpaid"]
}

test "an early renewal waits its turn, and a late one buys a whole period" {
  account =
    after([("2027-01-31", subscribe("basic")), ("2027-02-20", :renew), ("2027-04-05", :renew)])
  expect spans_ahead(account) == [
    "2027-01-31 payment basic",
    "2027-02-28 payment basic",
    "2027-03-31 unpaid",
    "2027-04-05 payment basic",
    "2027-05-05 unpaid",
  ]
}

test "a gift follows the paid days, and leaves the subscription's plan alone" {
  account = after([
    ("2027-01-01", subscribe("basic")),
    ("2027-01-10", gift("pro", 2)),
    ("2027-04-01", :renew),
  ])
  expect spans_ahead(account) == [
    "2027-01-01 payment basic",
    "2027-02-01 gift pro",
    "2027-04-01 payment basic",
    "2027-05-01 unpaid",
  ]
}

test "a gift alone doesn't start a subscription" {
  account = after([("2027-01-01", gift("pro", 1))])
  expect account.refusal(:renew) == :not_subscribed
  expect spans_ahead(account) == ["2027-01-01 gift pro", "2027-02-01 not_subscribed"]
}

test "a trial is given once, to a new customer, on a plan that has one" {
  expect after([
    ("2027-01-01", trial("pro")),
    ("2030-01-01", trial("yearly")),
  ]) fails Refusal.second_trial
  expect after([
    ("2027-01-01", subscribe("basic")),
    ("2030-01-01", trial("pro")),
  ]) fails Refusal.not_new
  expect after([("2027-01-01", trial("basic"))]) fails Refusal.plan_has_no_trial
  expect spans_ahead(after([("2027-01-01", gift("basic", 1)), ("2027-01-02", trial("pro"))]))
    == ["2027-01-01 gift basic", "2027-02-01 trial pro", "2027-02-15 unpaid"]
}

test "a plan has to exist, and its days have to fit in the calendar" {
  expect after([
    ("2027-01-01", each(trial("gold"), subscribe("gold"), gift("gold", 1), change_plan("gold"))),
  ]) fails plans.UnknownPlan { id: "gold" }
  expect after([("2027-01-01", gift("pro", 120_000))]) fails PastCalendar {}
}

test "a downgrade waits for the period's end, which a gift puts off" {
  account = after([
    ("2027-01-01", subscribe("pro")),
    ("2027-01-10", change_plan("basic")),
    ("2027-01-20", gift("pro", 1)),
    ("2027-03-01", :renew),
  ])
  expect account.queue.fates.get(2) == :took_effect(date("2027-03-01").day_number())
  expect spans_ahead(account) == [
    "2027-01-01 payment pro",
    "2027-02-01 gift pro",
    "2027-03-01 payment basic",
    "2027-04-01 unpaid",
  ]
}

test "an early renewal buys the plan that's waiting" {
  account = after([
    ("2027-01-01", subscribe("pro")),
    ("2027-01-10", change_plan("yearly")),
    ("2027-01-29", :renew),
  ])
  expect account.queue.waiting.is_empty() and account.queue.fates.get(2) == :bought(3)
  expect spans_ahead(account)
    == ["2027-01-01 payment pro", "2027-02-01 payment yearly", "2028-02-01 unpaid"]
}

test "a change on the day of a renewal counts if it comes first" {
  start = ("2027-01-01", subscribe("pro"))
  change = ("2027-02-01", change_plan("basic"))
  renewal = ("2027-02-01", Event.renew)
  expect spans_ahead(after([start, change, renewal]))[1] == "2027-02-01 payment basic"
  expect spans_ahead(after([start, renewal, change]))[1] == "2027-02-01 payment pro"
}

test "changing back withdraws a change, and changing to the same plan is refused" {
  start = ("2027-01-01", subscribe("pro"))
  downgrade = ("2027-01-10", change_plan("basic"))
  account = after([start, downgrade, ("2027-01-11", change_plan("pro"))])
  expect account.renewal_plan() == "pro" and account.queue.fates.get(2) == :withdrawn(3)
  expect after([start, downgrade, downgrade]) fails Refusal.same_plan
  expect after([start, ("2027-01-10", change_plan("pro"))]) fails Refusal.same_plan
  expect after([downgrade]) fails Refusal.not_subscribed
}

test "subscribing again replaces whatever was waiting" {
  account = after([
    ("2027-01-01", subscribe("pro")),
    ("2027-01-10", change_plan("basic")),
    ("2027-01-11", pause_later(10)),
    ("2027-01-12", subscribe("yearly")),
  ])
  expect account.queue.fates.values() == [:replaced(4), :replaced(4)]
  expect account.renewal_plan() == "yearly"
}

test "a later report never changes a fate" (steps: List<Step>, days: u8) {
  lived = live(steps)
  day = min(days_after(date(first_day), days), lived.model.today)
  later = report.explain(catalog(), lived.entries, lived.model.today).account.queue
  for entry, fate in report.explain(catalog(), lived.entries, day).account.queue.fates {
    expect later.fates.get(entry) == fate
  }
}

test "a cancellation leaves the paid and gifted days, and then ends access" {
  account = after([
    ("2027-01-01", subscribe("pro")),
    ("2027-01-10", :cancel),
    ("2027-01-20", gift("basic", 1)),
    ("2027-06-01", gift("basic", 1)),
  ])
  expect spans_ahead(account) == [
    "2027-01-01 payment pro",
    "2027-02-01 gift basic",
    "2027-03-01 canceled by 2",
    "2027-06-01 gift basic",
    "2027-07-01 canceled by 2",
  ]
}

test "a canceled subscription can't be renewed or changed, before or after it ends" {
  day = each("2027-01-10", "2027-02-01", "2030-01-01")
  event = each(Event.renew, :cancel, change_plan("basic"), pause_later(5))
  expect after([
    ("2027-01-01", subscribe("pro")),
    ("2027-01-10", :cancel),
    (day, event),
  ]) fails Refusal.canceled
}

test "reactivating doesn't bring back the changes that the cancellation replaced" {
  account = after([
    ("2027-01-01", subscribe("pro")),
    ("2027-01-05", change_plan("basic")),
    ("2027-01-10", :cancel),
    ("2027-01-15", :reactivate),
  ])
  expect account.queue.fates.values() == [:replaced(3), :withdrawn(4)]
  expect account.renewal_plan() == "pro"
  expect account.refusal(:reactivate) == :not_canceled
}

test "reactivating an ended subscription makes a renewal due at once" {
  account =
    after([("2027-01-01", trial("pro")), ("2027-01-02", :cancel), ("2027-03-01", :reactivate)])
  expect spans_ahead(account)
    == ["2027-01-01 trial pro", "2027-01-15 canceled by 2", "2027-03-01 unpaid"]
}
