// Makes a report by replaying an account's history, one entry at a time.
part of report

pub data BadEntry { number: Size, problem: Problem }
pub type Problem = unknown_plan(id: Text) | reused_id(first_entry: Size) | past_calendar

BadEntry is Shown {
  fn text(self) -> LogLine {
    match @problem {
      :unknown_plan(id) => "entry {@number}: there's no plan with the id {id}"
      :reused_id(first) => "entry {@number}: it has the id of entry {first}, but isn't the same"
      :past_calendar => "entry {@number}: its days would run past the year 9999"
    }
  }
}

// Reports on an account as it stood on `date`, leaving out any later entries. The history may be in
// any order, but entries with the same date happen in the order that they're listed.
pub fn explain(catalog: Catalog, entries: [Entry], date: Date) -> Report fails BadEntry {
  claim if succeeds {
    result.date == date and identical(result.account.catalog, catalog)
  }

  // Every entry up to the date has a record.
  claim if succeeds {
    every at, entry in entries {
      entry.date > date
        or result.records.any(record => record.number == at + 1 and record.entry == entry)
    }
  }

  // There are no other records. They're in order, so no entry has two.
  claim if succeeds {
    every record in result.records {
      entries.get(record.number - 1) == record.entry and record.entry.date <= date
    }
  }

  claim if succeeds {
    every j in 0..result.records.size {
      every i in 0..j {
        promises.happens_before(entries, result.records[i].number - 1, result.records[j].number - 1)
      }
    }
  }

  // An entry is ignored only if it's a copy of one that counted, and no id counts twice.
  claim if succeeds {
    promises.repeats_are_copies(result.records) and promises.ids_count_once(result.records)
  }

  // Every trial, payment and gift that was accepted has its one grant, and nothing else has any.
  claim if succeeds {
    result.ledger.grants.map(grant => grant.entry)
      == result.records.filter(record => promises.gives_days(record)).map(record => record.number)
  }

  var state = Account.new(catalog), records = List<Record>(), first_with_id = Map<Text, Size>()
  var overrun = Overrun.new()
  order = in_date_order(entries, date)
  for done, at in order {
    invariant records.size == done
    invariant every i in 0..done {
      records[i].number == order[i] + 1 and records[i].entry == entries[order[i]]
    }

    invariant promises.repeats_are_copies(records) and promises.ids_count_once(records)
    invariant every id, first in first_with_id {
      any record in records {
        record.number == first and record.entry.id == id and record.outcome is not :repeat(_)
      }
    }

    invariant every record in records {
      if record.entry.id is some(id) { first_with_id.has(id) }
    }

    // A report's claims about its records hold after every entry.
    invariant identical(state.catalog, catalog) and promises.are_kept(records, state)
    invariant grace_promises.are_kept(records, state)  // So do those about grace.

    entry = entries[at]
    number = at + 1
    original = find_original(edit first_with_id, entries, at)

    pass_time(edit state, entry.date, proof_only(records))
    overrun.note(:time, state)
    add_record(edit records, edit state, number, entry, original)
    overrun.note(:entry(number), state)
  }

  pass_time(edit state, date, proof_only(records))
  overrun.note(:time, state)
  future = state.left_alone() catch PastCalendar(_) {
    number = overrun.culprit else panic("every step was noted")
    fail BadEntry { number, problem: :past_calendar }
  }

  later_entries = entries.count(entry => entry.date > date)
  Report { date, records, later_entries, ledger: future.ledger, account: state }
}

// Returns the positions of the entries up to `last`.
fn in_date_order(entries: [Entry], last: Date) -> List<Size> {
  claim every at, entry in entries { entry.date > last or result.has(at) }
  claim every at in result { at < entries.size and entries[at].date <= last }
  claim every j in 0..result.size {
    every i in 0..j { promises.happens_before(entries, result[i], result[j]) }
  }

  var positions = List<Size>()
  for at, entry in entries {
    invariant every j in 0..positions.size {
      positions[j] < at and every i in 0..j { positions[i] < positions[j] }
    }

    if entry.date <= last { positions.push(at) }
  }

  positions.sort_by_int(at => entries[at].date.day_number())
  positions
}

// Returns the number of the earlier entry that the one at this position repeats, or none if it's no
// repeat. A new id is added to `first_with_id`.
fn find_original(edit first_with_id: Map<Text, Size>, entries: [Entry], at: Size) -> Size? {
  entry = entries[at]
  number = at + 1
  first = first_with_id.get_or_insert(try entry.id, number)
  if first == number { return none }  // The id has just been added.

  // Ignoring a different entry might drop a payment, and accepting it might deliver one twice.
  if entries[first - 1] != entry { fail BadEntry { number, problem: :reused_id(first) } }
  first
}

// Plays an entry and records what came of it. One that repeats an `original` is only recorded.
fn add_record(
  edit records: List<Record>,
  edit state: Account,
  number: Size,
  entry: Entry,
  original: Size?,
) {
  proved require promises.are_kept(records, state), grace_promises.are_kept(records, state)
  proved require every record in records { record.number != number }
  proved require state.today() == entry.date.day_number()

  claim identical(state.catalog, old state.catalog)
  claim if succeeds { promises.are_kept(records, state) }
  claim if succeeds { grace_promises.are_kept(records, state) }
  claim if succeeds {
    records.last() is some(record)
      and records == old records + [record]
      and record.number == number
      and record.entry == entry
      and if record.outcome is :repeat(first) { original == first } else { original is none }
  }

  spec earlier = records
  spec before = state
  prove promises.has_standing(state, promises.standing_after(earlier))
  outcome: Outcome = if original is some(first) {
    :repeat(first)
  } else {
    play(edit state, number, entry)
  }

  records.push(Record { number, entry, outcome })

  // The new record keeps each promise, and leaves what was said of the earlier ones true.
  prove records[..earlier.size] == earlier
  prove promises.is_judged_rightly(records[earlier.size], promises.standing_after(earlier))
  prove promises.grants_are_earned(before.ledger.grants, records, state.catalog)
  proof promises.an_extension_keeps_grants(records, records[earlier.size], before, state)
  prove state.ledger.grants == before.ledger.grants
    or entry.event is :extend_trial(_)
    or state.ledger.grants.last() is some(grant)
      and promises.is_grant_for(grant, records[earlier.size], state.catalog)
  prove promises.grants_are_earned(state.ledger.grants, records, state.catalog)
  prove every at, record in earlier {
    if account.change_of(record.entry.event) is some(change)
        and before.queue.fates.get(record.number) is some(fate)
        and promises.is_fate_of(earlier, at, change, fate) {
      promises.is_fate_of(records, at, change, fate)
    }
  }

  prove promises.extensions_are_granted(records, state)
  prove promises.no_change_vanishes(records, state.queue)
  prove promises.waiting_changes_were_asked_for(records, state.queue)
  proof grace_promises.an_entry_keeps_them(earlier, records[earlier.size], before, state)
}

// Lets the days before `date` pass, which breaks no promise about the records so far.
fn pass_time(edit state: Account, date: Date, records: ProofOnly<List<Record>>) {
  proved require promises.are_kept(records, state), grace_promises.are_kept(records, state)

  claim promises.are_kept(records, state)
  claim grace_promises.are_kept(records, state)
  claim state.today() == date.day_number() and identical(state.catalog, old state.catalog)

  spec before = state
  state.advance(date.day_number())
  proof grace_promises.time_keeps_them(records, before, state)
}

fn play(edit state: Account, number: Size, entry: Entry) -> Outcome {
  proved require not state.queue.knows(number), state.has_no_late_changes()
  proved require state.today() == entry.date.day_number()  // Each entry happens on its own date.

  state.apply(number, entry.event) catch e {
    match e {
      Refusal(reason) => return :refused(reason)
      plans.UnknownPlan(plan) => fail BadEntry { number, problem: :unknown_plan(plan.id) }
      PastCalendar(_) => fail BadEntry { number, problem: :past_calendar }
    }
  }

  :accepted
}
