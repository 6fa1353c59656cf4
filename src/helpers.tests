// Plans, events and dates for the tests, and the ways that they get a report and read it.
import time
import ./describe
import ./history { Break, Entry, Event, Extension, ExtensionDays, Gift, OfPlan, Pause }
import ./ledger { Days }
import ./plans { Catalog, Months, Plan }
import ./report { Report }

pub fn date(text: Str) -> time.Date { time.Date.parse(text) else panic("not a date") }

pub fn days_after(day: time.Date, days: Int) -> time.Date {
  day.plus_days(days) else panic("tests stay within the calendar")
}

// These are the sample plans, except that yearly has a trial too.
pub fn catalog() -> Catalog {
  Catalog.new([
    Plan { id: "basic", features: ["read"] },
    Plan { id: "pro", features: ["read", "export"], trial_days: 14, grace_days: 7 },
    Plan { id: "yearly", features: ["read", "export"], months: 12, trial_days: 30, grace_days: 16 },
  ]) catch _ {
    panic("the ids are different")
  }
}

pub fn trial(plan: Str) -> Event { :trial(OfPlan { plan }) }
pub fn extend_trial(days: ExtensionDays) -> Event { :extend_trial(Extension { days }) }
pub fn subscribe(plan: Str) -> Event { :subscribe(OfPlan { plan }) }
pub fn gift(plan: Str, months: Months) -> Event { :gift(Gift { plan, months }) }

pub fn pause() -> Event { :pause(Pause {}) }
pub fn pause_until(day: Str) -> Event { :pause(Pause { until: date(day) }) }
pub fn pause_later(days: Days) -> Event { :pause_at_period_end(Break { days }) }
pub fn change_plan(plan: Str) -> Event { :change_plan(OfPlan { plan }) }

pub fn entries(events: [(Str, Event)]) -> List<Entry> {
  events.map(((day, event)) => Entry { date: date(day), event })
}

pub fn report_on(day: Str, events: [(Str, Event)]) -> Report {
  report.explain(catalog(), entries(events), date(day))
}

pub fn text_on(day: Str, events: [(Str, Event)]) -> Text { describe.text(report_on(day, events)) }

// Returns the lines of a report, with one space between words.
pub fn unpadded(described: Str) -> List<Text> {
  described.lines().map(line => line.words().list().join(" "))
}

// Checks that the report has each of these lines, however its columns are padded.
pub fn expect_lines(day: Str, events: [(Str, Event)], expected: [Str]) {
  lines = unpadded(text_on(day, events))
  for line in expected { expect lines.has(line) }
}

// Returns every way to take one choice from each list in turn. Generated histories seldom have a
// run of rare steps, so tests use this to try all the short ones.
pub fn every_run<T: Owned + Copy>(choices: [List<T>]) -> List<List<T>> {
  var runs: List<List<T>> = [[]]
  for options in choices {
    runs = runs.flat_map(run => options.map(option => run + [option]))
  }

  runs
}

expect every_run<Int>([[1, 2], [3], [4, 5]]) == [[1, 3, 4], [1, 3, 5], [2, 3, 4], [2, 3, 5]]
