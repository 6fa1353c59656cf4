// Says what a subscriber may use on any date, and why. This is all that another project can see.
pub module

import json
import time
import ./src/account
import ./src/actions
import ./src/changes
import ./src/describe
import ./src/failures
import ./src/history
import ./src/ledger
import ./src/plans
import ./src/report
import ./src/timeline

// Reads a JSON list of plans.
pub fn parse_plans(source: [u8]) -> Catalog fails json.Error | RepeatedPlan { plans.parse(source) }

// Reads a JSON list of one account's entries.
pub fn parse_history(source: [u8]) -> List<Entry> fails json.Error { history.parse(source) }

// Reports on an account as it stood on `date`, leaving out any later entries. The history may be in
// any order, but entries with the same date happen in the order that they're listed.
pub fn explain(catalog: Catalog, entries: [Entry], date: time.Date) -> Report fails BadEntry {
  report.explain(catalog, entries, date)
}

// Puts a report into words for a support agent.
pub fn describe(explained: Report) -> Text { describe.text(explained) }

// What goes in.
pub type Catalog = plans.Catalog
pub type Plan = plans.Plan
pub type Months = plans.Months
pub type GraceDays = plans.GraceDays
pub type Days = ledger.Days
pub type Entry = history.Entry
pub type Id = history.Id
pub type Event = history.Event
pub type OfPlan = history.OfPlan
pub type Gift = history.Gift
pub type Pause = history.Pause
pub type Break = history.Break
pub type Extension = history.Extension
pub type ExtensionDays = history.ExtensionDays

// What comes out.
pub type Report = report.Report
pub type Record = report.Record
pub type Outcome = report.Outcome
pub type Refusal = account.Refusal
pub type Renewal = report.Renewal
pub type Action = actions.Action
pub type Account = account.Account
pub type Subscription = account.Subscription
pub type CurrentPause = account.Pause
pub type Queue = changes.Queue
pub type Request = changes.Request
pub type Change = changes.Change
pub type Kind = changes.Kind
pub type Fate = changes.Fate
pub type Failures = failures.Failures
pub type Verdict = failures.Verdict
pub type Denial = failures.Denial
pub type Grace = failures.Grace
pub type Stage = failures.Stage
pub type Ledger = ledger.Ledger
pub type Grant = ledger.Grant
pub type Source = ledger.Source
pub type Timeline = timeline.Timeline
pub type Span = timeline.Span
pub type Status = timeline.Status
pub type Midnight = timeline.Midnight

// Why there may be no report.
pub type RepeatedPlan = plans.RepeatedPlan
pub type BadEntry = report.BadEntry
pub type Problem = report.Problem
