// A report on an account: what it holds, what it promises, and the ways to read it.
part report_proofs, report_replay

import time { Date }
import ./account { Account, Refusal }
import ./actions { Action }
import ./failures { Verdict }
import ./grace_promises
import ./history { Entry }
import ./ledger { Grant, Ledger }
import ./overrun { Overrun }
import ./plans { Catalog, Plan }
import ./promises
import ./timeline { PastCalendar, Span, Status, calendar_end, days_delivered }

pub type Outcome = accepted | refused(Refusal) | repeat(of_entry: Size)

// An entry, its position in the history, counted from 1, and what came of it.
pub data Record { number: Size, entry: Entry, outcome: Outcome }

// This is true of a charge that gave no days.
pub fn Record.needs_refund(self) -> Bool { @entry.event is :renew and @outcome is :refused(_) }

pub type Report {
  pub readonly date: Date,
  pub readonly records: List<Record>,  // the entries up to `date`, in the order that they happened
  pub readonly later_entries: Size,    // how many were left out
  pub readonly account: Account,       // as it stands after them, on `date`
  pub readonly ledger: Ledger,         // to the calendar's end, if nothing more happens
}
  claim @account.today() == @date.day_number()

  // The timeline covers every date.
  claim @ledger.timeline.end == calendar_end and @account.fits_calendar()

  // It delivers each granted day exactly once, apart from those that wait for the customer to
  // resume.
  claim @ledger.grants == @account.ledger.grants
  claim @ledger.days_left == if @account.is_held() { @account.ledger.days_left } else { 0 }

  // Each grant has the plan and the days that its entry paid for or gave.
  claim promises.grants_are_earned(@ledger.grants, @records, @account.catalog)
  claim promises.extensions_are_granted(@records, @account)

  // The timeline shows each accepted `pause`, on every day until it ends.
  claim every at, record in @records {
    every day: Int {
      if promises.pause_covers(@records, at, day, @account.queue) {
        @ledger.timeline.shows(day, :paused(record.number))
      }
    }
  }

  // It has just the days of the account's grace periods. A payment earned each of those, and a
  // failure opened it. A grant counts just the days of the one that it paid for, if any.
  claim @account.failures.are_shown_on(@ledger.timeline)
  claim grace_promises.are_kept(@records, @account)

  // No two records have the same number, so a grant's entry names just one.
  claim every j in 0..@records.size {
    every i in 0..j { @records[i].number != @records[j].number }
  }

  // They're in order of date.
  claim every j in 0..@records.size {
    every i in 0..j {
      @records[i].entry.date.day_number() <= @records[j].entry.date.day_number()
    }
  }

  // A renewal is accepted just when the customer has subscribed, and hasn't canceled since.
  claim promises.outcomes_follow_standing(@records)
  claim promises.has_standing(@account, promises.standing_after(@records))

  // A change that was accepted is waiting, took effect, or names the later entry that settled it.
  // Nothing else is waiting, and nothing waits once the days have run out.
  claim promises.no_change_vanishes(@records, @account.queue)
  claim promises.waiting_changes_were_asked_for(@records, @account.queue)
  claim @account.has_no_late_changes()

  // The account's own reckoning of its next renewal agrees with the records and the timeline.
  claim if promises.chosen_plan(@records) is some(plan) { @account.renewal_plan() == plan }
  claim @account.is_held()
    or @account.renewal_day() == max(@ledger.covered_until(), promises.reactivated_on(@records))

// Returns the whole timeline, from the calendar's first day to its last.
pub fn Report.spans(self) -> [Span] { @ledger.timeline.spans }

pub fn Report.span_on(self, date: Date) -> Span {
  claim result.has(date.day_number()) and @ledger.timeline.spans.has(result)

  @ledger.timeline.span_on(date.day_number())
}

// Returns the plan that the customer has on a date, or none if they have no access then.
pub fn Report.plan_on(self, date: Date) -> read Plan? {
  claim (result is not none) == (@span_on(date).status is :access(_) | :grace(_))
  claim if @span_on(date).status is :access(at) { result?.id == @ledger.grants.get(at)?.plan }
  claim if @span_on(date).status is :grace(entry) {
    result?.id == @account.failures.grace(entry)?.plan
  }

  id = try @plan_id(@span_on(date).status)
  @account.catalog.plans.get(id) else panic("only known plans are granted")
}

// Returns the id of the plan that a status on this report's timeline gives, if it gives one.
internal fn Report.plan_id(self, status: Status) -> Str? {
  match status {
    :access(at) => @ledger.grants[at].plan
    :grace(entry) =>
      (@account.failures.grace(entry) else panic("that entry opened a grace period")).plan
    :paused(_) | :unpaid | :payment_failed(_) | :canceled(_) | :not_subscribed => none
  }
}

pub fn Report.may_use(self, feature: Str, date: Date) -> Bool {
  @plan_on(date) is some(plan) and plan.features.has(feature)
}

// `due` is before the report's date if the renewal is overdue. It's none during a pause with no
// end.
pub data Renewal { plan: Text, due: Date? }

// Returns none if the account has no subscription, or has canceled it.
pub fn Report.next_renewal(self) -> Renewal? {
  claim never panics
  claim (result is none) == (@account.subscription is :never_started or @account.is_canceled())

  claim if promises.chosen_plan(@records) is some(chosen) { result?.plan == chosen }
  claim if result is some(renewal) { (renewal.due is none) == @account.is_held() }

  // It's due as soon as the last granted or paused day is over, or when the customer reactivated,
  // if that's later. Grace doesn't put it off.
  claim if result?.due is some(due) {
    due.day_number() == max(@ledger.covered_until(), promises.reactivated_on(@records))
  }

  // So nobody is asked to pay while they have days left or are paused.
  claim if result?.due is some(due) {
    every span in @spans() {
      span.end <= due.day_number() or span.status is not (:access(_) | :paused(_))
    }
  }

  plan = try @account.renewal_plan()
  Renewal { plan, due: @account.known_renewal_day().map(day => Date.from_day_number(day)) }
}

// Returns the date on which the waiting changes take effect. It's none if there are no days left to
// wait for, or during a pause with no end.
pub fn Report.period_end(self) -> Date? {
  if @account.is_held() or @account.ledger.days_left == 0 { return none }
  Date.from_day_number(@account.period_end())
}

// Returns what has come of the entry with this number, if it's a failed payment that was accepted.
pub fn Report.verdict(self, number: Size) -> read Verdict? {
  @account.failures.verdicts.get(number)
}

pub fn Report.actions(self) -> List<Action> { actions.available(@account) }
