// What follows from a report's claims, in a customer's words. None of this is run.
part of report

// I get every day of each grant, once, unless it's held by a pause with no end.
pub proof fn every_day_is_delivered(report: Report, at: Size) {
  require at < report.ledger.grants.size, not report.account.is_held()

  claim days_delivered(report.ledger.timeline.spans, at) == report.ledger.grants[at].days
}

// I get my trial's days and those of every extension that was accepted, on my trial's plan, and no
// more. Any that aren't on the timeline are still owed, during a pause with no end.
pub proof fn extensions_give_just_their_days(report: Report) {
  spec extended = promises.extension_days(report.records)

  claim if report.account.trial is some(at) {
    any record in report.records {
      record.outcome is :accepted
        and record.entry.event is :trial(named)
        and report.ledger.grants[at].entry == record.number
        and report.ledger.grants[at].plan == named.plan
        and report.account.catalog.plans.get(named.plan)?.trial_days is some(days)
        and days_delivered(report.ledger.timeline.spans, at) + report.ledger.days_owed(at)
          == days + extended
    }
  } else {
    extended == 0
  }
}

// No extension starts my trial again. Only a pause ever comes between two of its days.
pub proof fn a_trial_never_starts_again(
  report: Report,
  a: Size,
  between: Size,
  b: Size,
  trial: Size,
) {
  spec spans = report.ledger.timeline.spans

  require a < between < b < spans.size, report.account.trial == trial
  require spans[a].status == :access(trial) and spans[b].status == :access(trial)

  claim spans[between].status == :access(trial) or spans[between].status is :paused(_)

  timeline.a_break_is_a_new_beginning(spans, a, between, b, trial)
}

// No day of mine is used while I'm paused. `paused` is a position in the records.
pub proof fn no_access_while_paused(report: Report, paused: Size, date: Date) {
  require promises.pause_covers(report.records, paused, date.day_number(), report.account.queue)

  claim report.span_on(date).status == :paused(report.records[paused].number)
  claim report.plan_on(date) is none
}

// Once I cancel, and until I reactivate or subscribe again, nothing but a gift gets a grant of
// days, though an extension may still add to my trial's. Every charge is marked for a refund,
// unless it's an ignored copy. `canceled` and `later` are positions in the records.
pub proof fn nothing_renews_after_canceling(report: Report, canceled: Size, later: Size) {
  require canceled < later < report.records.size
  require report.records[canceled].entry.event is :cancel
  require report.records[canceled].outcome is :accepted
  require every at in canceled..=later {
    report.records[at].entry.event is not (:reactivate | :subscribe(_))
  }

  spec record = report.records[later]

  claim every grant in report.ledger.grants {
    grant.entry != record.number or grant.source is :gift
  }

  claim if record.entry.event is :renew { record.needs_refund() or record.outcome is :repeat(_) }

  promises.stays_canceled(report.records, canceled, later)
}

// And if I haven't come back by the report's date, no renewal is coming.
pub proof fn no_renewal_is_coming_after_canceling(report: Report, canceled: Size) {
  require canceled < report.records.size
  require report.records[canceled].entry.event is :cancel
  require report.records[canceled].outcome is :accepted
  require every at in canceled..report.records.size {
    report.records[at].entry.event is not (:reactivate | :subscribe(_))
  }

  claim report.next_renewal() is none

  promises.stays_canceled(report.records, canceled, report.records.size)
}

// Nor do I get a day of grace from the day that I cancel, until I come back.
pub proof fn no_grace_after_canceling(report: Report, canceled: Size, date: Date) {
  require canceled < report.records.size
  require report.records[canceled].entry.event is :cancel
  require report.records[canceled].outcome is :accepted
  require report.records[canceled].entry.date.day_number() <= date.day_number()
  require every at in canceled..report.records.size {
    report.records[at].entry.date.day_number() > date.day_number()
      or report.records[at].entry.event is not (:reactivate | :subscribe(_))
  }

  claim report.span_on(date).status is not :grace(_)

  if report.span_on(date).status is :grace(entry) {
    prove report.ledger.timeline.has_grace(date.day_number(), entry)
    prove grace_promises.verdicts_have_records(report.records, report.account.failures)
      and grace_promises.grace_is_bounded(
        report.records, report.account.failures, report.account.catalog,
      )

    if report.records.find_where(record => record.number == entry) is some(failed)
        and failed > canceled {
      promises.stays_canceled(report.records, canceled, failed)
    }
  }
}

// A date is grace only within its plan's days of grace. They're counted from a failure that came
// after a payment of mine, or from the next day.
pub proof fn grace_is_short_and_follows_a_payment(report: Report, date: Date, entry: Size) {
  require report.span_on(date).status == :grace(entry)

  claim any at, record in report.records {
    record.number == entry
      and record.entry.event is :payment_failed
      and report.plan_on(date) is some(plan)
      and report.account.failures.verdicts.get(entry) is some(:grace(grace))
      and 0 <= grace.start - record.entry.date.day_number() <= 1
      and 0 <= date.day_number() - grace.start < plan.grace_days
      and any paid in 0..at { grace_promises.is_payment(report.records[paid]) }
  }

  prove report.ledger.timeline.has_grace(date.day_number(), entry)

  // The date is in that entry's grace period, whose plan it gives.
  spec failed = report.account.failures
  prove failed.verdicts.get(entry) is some(:grace(grace))
    and grace.start <= date.day_number() < grace.end
    and report.plan_on(date) == report.account.catalog.plans.get(grace.plan)

  // The entry has a record, so its grace keeps to the rules.
  prove grace_promises.verdicts_have_records(report.records, failed)
    and grace_promises.grace_is_earned(report.records, failed)
    and grace_promises.grace_is_bounded(report.records, failed, report.account.catalog)
}

// If two entries both gave me grace, I paid between them. `first` and `second` are positions in the
// records.
pub proof fn one_grace_for_each_payment(
  report: Report,
  first: Size,
  second: Size,
  a: Date,
  b: Date,
) {
  require first < second < report.records.size
  require report.span_on(a).status == :grace(report.records[first].number)
  require report.span_on(b).status == :grace(report.records[second].number)

  claim any paid in first + 1..second { grace_promises.is_payment(report.records[paid]) }

  prove report.ledger.timeline.has_grace(a.day_number(), report.records[first].number)
  prove report.ledger.timeline.has_grace(b.day_number(), report.records[second].number)
}
