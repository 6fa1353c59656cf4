// The terms in which a report and `explain` make their claims. They say what a customer can count
// on, by the history and what came of it. None of this is run.
import ./account {
  Account, adds_its_grant, change_of, end_of_pause, has_all_its_days, is_settled_by, source_of,
}
import ./changes { Change, Fate, Queue, Request }
import ./history { Entry }
import ./ledger { Grant }
import ./plans { Catalog }
import ./report { Record }
import ./timeline { calendar_end, calendar_start }

// By date, and within a date as they're listed.
pub spec fn happens_before(entries: [Entry], a: Int, b: Int) -> Bool {
  entries.get(a) is some(first)
    and entries.get(b) is some(second)
    and (first.date.day_number() < second.date.day_number()
      or (first.date == second.date and a < b))
}

pub spec fn repeats_are_copies(records: [Record]) -> Bool {
  every repeat in records {
    if repeat.outcome is :repeat(first) {
      repeat.entry.id is not none and any record in records {
        record.number == first and record.entry == repeat.entry and record.outcome is not :repeat(_)
      }
    }
  }
}

pub spec fn ids_count_once(records: [Record]) -> Bool {
  every j in 0..records.size {
    every i in 0..j {
      if records[i].entry.id is not none and records[i].entry.id == records[j].entry.id {
        records[j].outcome is :repeat(_)
      }
    }
  }
}

pub spec fn gives_days(record: Record) -> Bool {
  record.outcome is :accepted and source_of(record.entry.event) is not none
}

// The grant is what the record's entry paid for or gave: as many days, of the plan that it names.
pub spec fn is_grant_for(grant: Grant, record: Record, catalog: Catalog) -> Bool {
  event = record.entry.event
  grant.entry == record.number
    and record.outcome is :accepted
    and source_of(event) == grant.source
    and (event is :renew or event.plan() == grant.plan)
    and has_all_its_days(grant, event, record.entry.date.day_number(), catalog)
}

// Returns the plan that the customer last chose. It's none if they've canceled since, which may
// have replaced that choice.
pub spec fn chosen_plan(records: [Record]) -> Text? {
  last = records.last() else return none
  if last.outcome is :accepted {
    if last.entry.event is :trial(named) | :subscribe(named) | :change_plan(named) {
      return named.plan
    }

    if last.entry.event is :cancel { return none }
  }

  chosen_plan(records[..records.size - 1])
}

pub spec fn grants_are_earned(grants: [Grant], records: [Record], catalog: Catalog) -> Bool {
  every grant in grants {
    any at, record in records {
      is_grant_for(grant, record, catalog)
        and if record.entry.event is :renew and chosen_plan(records[..at]) is some(plan) {
          grant.plan == plan
        }
    }
  }
}

// Adds up the days of the extensions that were accepted.
pub spec fn extension_days(records: [Record]) -> Int {
  records.sum(record => match record.entry.event {
    :extend_trial(extension) if record.outcome is :accepted => extension.days
    else => 0
  })
}

// The trial's grant has just the days of those extensions. With no trial, there were none.
pub spec fn extensions_are_granted(records: [Record], state: Account) -> Bool {
  at = state.trial else return extension_days(records) == 0
  state.ledger.grants.get(at) is some(grant) and grant.extension_days == extension_days(records)
}

// An extension leaves each grant with its entry, and with all that it earned.
pub proof fn an_extension_keeps_grants(
  records: [Record],
  record: Record,
  before: Account,
  after: Account,
) {
  require grants_are_earned(before.ledger.grants, records, before.catalog)
  require if record.outcome is :accepted {
    adds_its_grant(before, after, record.number, record.entry.event)
  }

  claim if record.outcome is :accepted and record.entry.event is :extend_trial(_) {
    grants_are_earned(after.ledger.grants, records, before.catalog)
      and after.ledger.grants.map(grant => grant.entry)
        == before.ledger.grants.map(grant => grant.entry)
  }
}

pub type Standing = never_subscribed | renewing | canceled

// Where the customer stands, going by the last thing that they did about their subscription.
pub spec fn standing_after(records: [Record]) -> Standing {
  last = records.last() else return :never_subscribed
  if last.outcome is :accepted {
    if last.entry.event is :trial(_) | :subscribe(_) | :reactivate { return :renewing }
    if last.entry.event is :cancel { return :canceled }
  }

  standing_after(records[..records.size - 1])
}

pub spec fn is_judged_rightly(record: Record, standing: Standing) -> Bool {
  is_accepted = record.outcome is :accepted
  record.outcome is :repeat(_) or match record.entry.event {
    :subscribe(_) | :gift(_) => is_accepted
    :renew | :cancel => is_accepted == (standing is :renewing)
    :reactivate => is_accepted == (standing is :canceled)
    :trial(_) => not is_accepted or standing is :never_subscribed
    :change_plan(_) | :pause_at_period_end(_) | :payment_failed =>
      not is_accepted or standing is :renewing
    :pause(_) | :resume | :extend_trial(_) => true
  }
}

pub spec fn outcomes_follow_standing(records: [Record]) -> Bool {
  every at, record in records { is_judged_rightly(record, standing_after(records[..at])) }
}

pub proof fn stays_canceled(records: [Record], canceled: Size, end: Size) {
  require canceled < end <= records.size, outcomes_follow_standing(records)
  require records[canceled].entry.event is :cancel and records[canceled].outcome is :accepted
  require every at in canceled..end { records[at].entry.event is not (:reactivate | :subscribe(_)) }
  decreases end

  claim standing_after(records[..end]) is :canceled

  if end > canceled + 1 { stays_canceled(records, canceled, end - 1) }
}

pub spec fn has_standing(state: Account, standing: Standing) -> Bool {
  (state.subscription is :never_started) == (standing is :never_subscribed)
    and state.is_canceled() == (standing is :canceled)
}

// The fate could be that of the change that was asked for in the record at this position: it took
// effect no earlier than that, or it names a later entry that was accepted and can settle it.
pub spec fn is_fate_of(records: [Record], at: Int, change: Change, fate: Fate) -> Bool {
  asked = records.get(at) else return false
  if fate is :took_effect(day) { return day >= asked.entry.date.day_number() }
  any later in at + 1..records.size {
    records[later].outcome is :accepted
      and is_settled_by(change, fate, records[later].number, records[later].entry.event)
  }
}

// A change back to the current plan has no fate of its own, but is named by the one that it undid.
pub spec fn no_change_vanishes(records: [Record], queue: Queue) -> Bool {
  every at, record in records {
    if record.outcome is :accepted and change_of(record.entry.event) is some(change) {
      queue.waiting.has(Request { entry: record.number, change })
        or (queue.fates.get(record.number) is some(fate) and is_fate_of(records, at, change, fate))
        or (change is :switch(_)
          and any _, undone in queue.fates { undone == :withdrawn(record.number) })
    }
  }
}

pub spec fn waiting_changes_were_asked_for(records: [Record], queue: Queue) -> Bool {
  every request in queue.waiting {
    any record in records {
      record.number == request.entry
        and record.outcome is :accepted
        and change_of(record.entry.event) == request.change
    }
  }
}

// Returns the day of the latest reactivation, or the calendar's first day if there's been none.
pub spec fn reactivated_on(records: [Record]) -> Int {
  last = records.last() else return calendar_start
  if last.outcome is :accepted and last.entry.event is :reactivate {
    return last.entry.date.day_number()
  }

  reactivated_on(records[..records.size - 1])
}

// The customer cuts a pause short by resuming, subscribing or pausing afresh. Canceling does so
// only if it takes effect that very day, because the pause holds no days.
pub spec fn cuts_pause_short(record: Record, queue: Queue) -> Bool {
  record.outcome is :accepted and match record.entry.event {
    :resume | :subscribe(_) | :pause(_) => true
    :cancel => queue.fates.get(record.number) == :took_effect(record.entry.date.day_number())
    else => false
  }
}

// This is true if the record at this position is an accepted `pause` that has begun by this day,
// and hasn't ended.
pub spec fn pause_covers(records: [Record], at: Int, day: Int, queue: Queue) -> Bool {
  records.get(at) is some(record)
    and record.outcome is :accepted
    and record.entry.event is :pause(asked)
    and record.entry.date.day_number() <= day < (end_of_pause(asked.until) else calendar_end)
    and every later in at + 1..records.size {
      day < records[later].entry.date.day_number() or not cuts_pause_short(records[later], queue)
    }
}

pub spec fn pauses_are_kept(records: [Record], state: Account) -> Bool {
  every at, record in records {
    every day: Int {
      if pause_covers(records, at, day, state.queue) { state.is_paused_on(day, record.number) }
    }
  }
}

// What holds between an account and the records of the entries that made it, after every entry.
pub spec fn are_kept(records: [Record], state: Account) -> Bool {
  state.ledger.grants.map(grant => grant.entry)
      == records.filter(record => gives_days(record)).map(record => record.number)
    and grants_are_earned(state.ledger.grants, records, state.catalog)
    and extensions_are_granted(records, state)
    and outcomes_follow_standing(records)
    and has_standing(state, standing_after(records))
    and no_change_vanishes(records, state.queue)
    and waiting_changes_were_asked_for(records, state.queue)
    and pauses_are_kept(records, state)
    and state.has_no_late_changes()
    and (chosen_plan(records) is none or state.renewal_plan() == chosen_plan(records))
    and state.nothing_due_before == max(state.ledger.covered_until(), reactivated_on(records))
    and every record in records { record.entry.date.day_number() <= state.today() }
    and every entry: Size {
      not state.queue.knows(entry) or any record in records { record.number == entry }
    }
}
