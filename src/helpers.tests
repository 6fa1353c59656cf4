// Plans, events and dates for the tests, and a check of a report's words.
import time
import ./describe
import ./history { Break, Entry, Event, Extension, ExtensionDays, Gift, OfPlan, Pause }
import ./ledger { Days }
import ./plans { Catalog, Months, Plan }
import ./report

pub fn date(text: Str) -> time.Date { time.Date.parse(text) else panic("not a date") }

pub fn catalog() -> Catalog {
  Catalog.new([
    Plan { id: "basic", features: ["read"] },
    Plan { id: "pro", features: ["read", "export"], trial_days: 14, grace_days: 7 },
    Plan { id: "yearly", features: ["read", "export"], months: 12, trial_days: 30, grace_days: 16 },
  ]) catch _ {
    panic("the ids are different")
  }
}

pub fn trial(plan: Str) -> Event { :trial(OfPlan { plan }) }
pub fn extend_trial(days: ExtensionDays) -> Event { :extend_trial(Extension { days }) }
pub fn subscribe(plan: Str) -> Event { :subscribe(OfPlan { plan }) }
pub fn gift(plan: Str, months: Months) -> Event { :gift(Gift { plan, months }) }

pub fn pause() -> Event { :pause(Pause {}) }
pub fn pause_until(day: Str) -> Event { :pause(Pause { until: date(day) }) }
pub fn pause_later(days: Days) -> Event { :pause_at_period_end(Break { days }) }
pub fn change_plan(plan: Str) -> Event { :change_plan(OfPlan { plan }) }

pub fn entries(events: [(Str, Event)]) -> List<Entry> {
  events.map(((day, event)) => Entry { date: date(day), event })
}

// Checks that the report has each of these lines, however its columns are padded.
pub fn expect_lines(day: Str, events: [(Str, Event)], expected: [Str]) {
  described = describe.text(report.explain(catalog(), entries(events), date(day)))
  lines = described.lines().map(line => line.words().list().join(" "))
  for line in expected { expect lines.has(line) }
}
