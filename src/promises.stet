// The terms in which `report.explain` makes its claims. They say what a customer can count on, by
// the history and what came of it. None of this is run.
import ./history { Entry }
import ./report { Record }

// By date, and within a date as they're listed.
pub spec fn happens_before(entries: [Entry], a: Int, b: Int) -> Bool {
  entries.get(a) is some(first)
    and entries.get(b) is some(second)
    and (first.date.day_number() < second.date.day_number()
      or (first.date == second.date and a < b))
}

pub spec fn repeats_are_copies(records: [Record]) -> Bool {
  every repeat in records {
    if repeat.outcome is :repeat(first) {
      repeat.entry.id is not none and any record in records {
        record.number == first and record.entry == repeat.entry and record.outcome is not :repeat(_)
      }
    }
  }
}

pub spec fn ids_count_once(records: [Record]) -> Bool {
  every j in 0..records.size {
    every i in 0..j {
      if records[i].entry.id is not none and records[i].entry.id == records[j].entry.id {
        records[j].outcome is :repeat(_)
      }
    }
  }
}
