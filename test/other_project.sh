#!/bin/sh
# Another project can add the library, and use it with nothing but its public names.
set -e
library=$(cd "$(dirname "$0")/.." && pwd)

stet new caller tool empty
cd caller
stet add "$library" billing/access

cat > src/main.stet <<'END'
import time
import billing/access { BadEntry, Entry, Extension, Gift, Plan }

fn main() {
  today = time.Date.parse("2027-02-10") else panic("that's a date")
  catalog = access.parse_plans(`
    [{"id": "pro", "features": ["export"], "trial_days": 14, "grace_days": 7}]
    `)

  history = access.parse_history(`
    [
      {"date": "2027-02-01", "type": "subscribe", "plan": "pro"},
      {"date": "2027-02-05", "type": "pause_at_period_end", "days": 3}
    ]
    `)

  gift = Entry { date: today, event: :gift(Gift { plan: "pro", months: 1 }) }
  report = access.explain(catalog, history + [gift], today)
  Console.print("{report.may_use("export", today)} {report.spans().size}")
  Console.print("{report.next_renewal()?.due else today} {report.actions().has(:cancel)}")
  Console.print("{report.account.queue.waiting[0].change is :pause(3)}")
  Console.print("{report.records.all(record => record.outcome == :accepted)}")
  Console.print("{report.plan_on(today)?.id else "none"} {report.span_on(today).last_date()}")
  Console.print(access.describe(report).cut('\n').0)

  declined = access.parse_history(`
    [
      {"date": "2027-01-07", "type": "subscribe", "plan": "pro"},
      {"date": "2027-02-07", "type": "payment_failed"}
    ]
    `)

  paid = access.explain(catalog, declined + [Entry { date: today, event: :renew }], today)
  if paid.verdict(2) is some(:grace(grace)) and grace.stage == access.Stage.paid_for(3) {
    Console.print("{time.Date.from_day_number(grace.deadline)} {paid.ledger.grants[1].grace_days}")
  }

  first_day = declined[1].date
  Console.print("{paid.span_on(first_day).status is :grace(2)} {paid.may_use("export", first_day)}")

  trying = access.parse_history(`[{"date": "2027-02-01", "type": "trial", "plan": "pro"}]`)
  extension = Entry { date: today, event: :extend_trial(Extension { days: 7 }) }
  extended = access.explain(catalog, trying + [extension], today)
  if extended.account.trial is some(at) {
    trial = extended.ledger.grants[at]
    Console.print("{trial.days} {trial.extension_days} {extended.span_on(today).last_date()}")
  }

  refused = access.explain(catalog, [extension], today)
  Console.print("{refused.records[0].outcome == :refused(:no_trial)}")

  other_plans = access.Catalog.new([Plan { id: "basic", features: [] }])
  _ = access.explain(other_plans, history, today) catch BadEntry(bad) {
    Console.print("{bad}")
    return
  }
}
END

stet run > answers
diff - answers <<'END'
true 5
2027-04-04 true
true
true
pro 2027-02-28
Date          2027-02-10
2027-02-14 3
true true
21 7 2027-02-21
true
entry 1: there's no plan with the id pro
END
