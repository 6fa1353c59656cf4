// The terms in which a report makes its claims about grace. None of this is run.
import ./account { Account, adds_its_grant, sets_failures }
import ./failures { Failures, Grace }
import ./ledger { Grant }
import ./plans { Catalog }
import ./report { Record }

pub spec fn is_payment(record: Record) -> Bool {
  record.outcome is :accepted and record.entry.event is :subscribe(_) | :renew
}

// These end any grace, but they aren't all that ends a failure. So does a pause or a `resume` that
// moves the renewal, which the record alone doesn't show, and an extension. `sets_failures` in
// account_terms.stet has the whole rule, for one step.
pub spec fn always_ends_grace(record: Record) -> Bool {
  record.outcome is :accepted and record.entry.event is :subscribe(_) | :renew | :gift(_) | :cancel
}

pub spec fn opened_grace(record: Record, failed: Failures) -> Bool {
  failed.verdicts.get(record.number) is some(:grace(_))
}

// Returns the position of the latest payment, or -1 if there's been none.
pub spec fn last_payment(records: [Record]) -> Int {
  claim result == -1 or (0 <= result < records.size and is_payment(records[result]))

  last = records.last() else return -1
  if is_payment(last) { records.size - 1 } else { last_payment(records[..records.size - 1]) }
}

// There's a payment before this position, and no grace period between the two.
pub spec fn is_earned_at(records: [Record], at: Int, failed: Failures) -> Bool {
  if not (0 <= at <= records.size) { return false }
  paid = last_payment(records[..at])
  paid >= 0 and every between in paid..at { not opened_grace(records[between], failed) }
}

pub spec fn grace_is_earned(records: [Record], failed: Failures) -> Bool {
  every at, record in records {
    if opened_grace(record, failed) { is_earned_at(records, at, failed) }
  }
}

// Grace starts on the date of a failure that was accepted, or on the next day if the renewal falls
// due then. It's over within its plan's days of grace, and gives no day from the next payment, gift
// or cancellation on.
pub spec fn grace_is_bounded(records: [Record], failed: Failures, catalog: Catalog) -> Bool {
  every at, record in records {
    if failed.verdicts.get(record.number) is some(:grace(grace)) {
      record.outcome is :accepted
        and record.entry.event is :payment_failed
        and catalog.plans.get(grace.plan) is some(plan)
        and (grace.start == record.entry.date.day_number()
          or (grace.start == record.entry.date.day_number() + 1
            and grace.deadline == grace.start + plan.grace_days))
        and grace.end <= grace.deadline <= grace.start + plan.grace_days
        and every later in at + 1..records.size {
          not always_ends_grace(records[later])
            or grace.end <= max(records[later].entry.date.day_number(), grace.start)
        }
    }
  }
}

// The grant is a payment for the grace's plan, and counts just the days that the grace gave.
pub spec fn pays_for(grant: Grant, grace: Grace) -> Bool {
  grace.stage == :paid_for(grant.entry)
    and grant.source is :payment
    and grant.plan == grace.plan
    and grant.grace_days == grace.end - grace.start
}

// No grant is cut short for grace that the customer didn't have, or that was written off.
pub spec fn counted_grace_was_given(grants: [Grant], failed: Failures) -> Bool {
  every grant in grants {
    grant.grace_days == 0 or any entry: Size {
      failed.verdicts.get(entry) is some(:grace(grace)) and pays_for(grant, grace)
    }
  }
}

pub spec fn paid_grace_is_counted(grants: [Grant], failed: Failures) -> Bool {
  every entry: Size {
    if failed.verdicts.get(entry) is some(:grace(grace)) and grace.stage is :paid_for(_) {
      any grant in grants { pays_for(grant, grace) }
    }
  }
}

// No payment pays for two grace periods.
pub spec fn payers_differ(records: [Record], failed: Failures) -> Bool {
  every entry: Size {
    if failed.verdicts.get(entry) is some(:grace(grace)) and grace.stage is :paid_for(payer) {
      (any record in records { record.number == payer }) and every other: Size {
        if failed.verdicts.get(other) is some(:grace(second)) and second.stage == grace.stage {
          other == entry
        }
      }
    }
  }
}

pub spec fn verdicts_have_records(records: [Record], failed: Failures) -> Bool {
  every entry: Size {
    failed.verdicts.get(entry) is none or any record in records { record.number == entry }
  }
}

// What holds between an account's grace and the records that made it, after every entry.
pub spec fn are_kept(records: [Record], state: Account) -> Bool {
  opaque

  state.has_sound_grace()
    and verdicts_have_records(records, state.failures)
    and grace_is_earned(records, state.failures)
    and grace_is_bounded(records, state.failures, state.catalog)
    and counted_grace_was_given(state.ledger.grants, state.failures)
    and paid_grace_is_counted(state.ledger.grants, state.failures)
    and payers_differ(records, state.failures)
    and (not state.failures.is_grace_earned()
      or is_earned_at(records, records.size, state.failures))
}

pub proof fn time_keeps_them(records: [Record], before: Account, after: Account) {
  require are_kept(records, before), identical(after.catalog, before.catalog)
  require after.ledger.grants == before.ledger.grants
  require if before.has_sound_grace() {
    after.has_sound_grace() and failures.runs_out_by(before.failures, after.failures, after.today())
  }

  claim are_kept(records, after)
}

pub proof fn an_entry_keeps_them(
  earlier: [Record],
  record: Record,
  before: Account,
  after: Account,
) {
  require are_kept(earlier, before), identical(after.catalog, before.catalog)
  require every other in earlier { other.number != record.number }
  require before.today() == record.entry.date.day_number()
  require after.ledger.timeline == before.ledger.timeline
  require if record.outcome is :accepted {
    sets_failures(before, after, record.number, record.entry.event)
      and adds_its_grant(before, after, record.number, record.entry.event)
      and (after.has_no_stale_failure() or not before.has_no_stale_failure())
  } else {
    identical(after, before)
  }

  spec records = earlier + [record]

  claim are_kept(records, after)

  prove before.failures.verdicts.get(record.number) is none
  prove every at in 0..=earlier.size { records[..at] == earlier[..at] }
  prove after.failures.are_as_of(after.today())
  prove after.failures.are_shown_on(after.ledger.timeline)
  prove verdicts_have_records(records, after.failures)
  prove every other in earlier {
    opened_grace(other, after.failures) == opened_grace(other, before.failures)
  }

  prove grace_is_earned(records, after.failures)
  prove grace_is_bounded(records, after.failures, after.catalog)
  prove counted_grace_was_given(before.ledger.grants, after.failures)
  prove counted_grace_was_given(after.ledger.grants, after.failures)
  prove paid_grace_is_counted(after.ledger.grants, after.failures)
  prove payers_differ(records, after.failures)
}
