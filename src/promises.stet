// The terms in which `report.explain` makes its claims. They say what a customer can count on, by
// the history and what came of it. None of this is run.
import ./account { Account, has_all_its_days, source_of }
import ./history { Entry }
import ./ledger { Grant }
import ./plans { Catalog }
import ./report { Record }

// By date, and within a date as they're listed.
pub spec fn happens_before(entries: [Entry], a: Int, b: Int) -> Bool {
  entries.get(a) is some(first)
    and entries.get(b) is some(second)
    and (first.date.day_number() < second.date.day_number()
      or (first.date == second.date and a < b))
}

pub spec fn repeats_are_copies(records: [Record]) -> Bool {
  every repeat in records {
    if repeat.outcome is :repeat(first) {
      repeat.entry.id is not none and any record in records {
        record.number == first and record.entry == repeat.entry and record.outcome is not :repeat(_)
      }
    }
  }
}

pub spec fn ids_count_once(records: [Record]) -> Bool {
  every j in 0..records.size {
    every i in 0..j {
      if records[i].entry.id is not none and records[i].entry.id == records[j].entry.id {
        records[j].outcome is :repeat(_)
      }
    }
  }
}

pub spec fn gives_days(record: Record) -> Bool {
  record.outcome is :accepted and source_of(record.entry.event) is not none
}

// The grant is what the record's entry paid for or gave: as many days, of the plan that it names.
pub spec fn is_grant_for(grant: Grant, record: Record, catalog: Catalog) -> Bool {
  event = record.entry.event
  grant.entry == record.number
    and record.outcome is :accepted
    and source_of(event) == grant.source
    and (event is :renew or event.plan() == grant.plan)
    and has_all_its_days(grant, event, record.entry.date.day_number(), catalog)
}

pub spec fn grants_are_earned(grants: [Grant], records: [Record], catalog: Catalog) -> Bool {
  every grant in grants {
    any record in records { is_grant_for(grant, record, catalog) }
  }
}

// What holds between an account and the records of the entries that made it, after every entry.
pub spec fn are_kept(records: [Record], state: Account) -> Bool {
  state.ledger.grants.map(grant => grant.entry)
      == records.filter(record => gives_days(record)).map(record => record.number)
    and grants_are_earned(state.ledger.grants, records, state.catalog)
}
