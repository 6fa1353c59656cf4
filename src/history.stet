// What has happened to an account, as its billing system recorded it.
import format
import json { Json }
import time
import ./ledger { Days }
import ./plans { Months }
import ./timeline { calendar_end }

pub type Event =
  | trial(OfPlan)
  | subscribe(OfPlan)  // the customer paid for a first period
  | renew              // the subscription was charged for another period
  | payment_failed     // that charge was declined
  | gift(Gift)
  | pause(Pause)  // starts at once, and holds the days left
  | resume
  | pause_at_period_end(Break)
  | change_plan(OfPlan)
  | cancel
  | reactivate
  | extend_trial(Extension)  // an agent gave more days of the trial

pub data OfPlan { plan: Text }
pub data Gift { plan: Text, months: Months }
pub data Pause { until: time.Date? = none }  // the first day back, if it's known
pub data Break { days: Days }
pub type ExtensionDays = Int where 1 <= it <= 90
pub data Extension { days: ExtensionDays }
pub Event is Json { tag = :member("type") }

// Returns the first day back, or none if the pause lasts until the customer resumes. Many billing
// systems write that as 9999-12-31.
internal fn Pause.end(self) -> Int? {
  day = (try @until).day_number()
  if day == calendar_end - 1 { none } else { day }
}

// Returns the id of the plan that the event names, if it names one.
pub fn Event.plan(self) -> Str? {
  match self {
    :trial(named) | :subscribe(named) | :change_plan(named) => named.plan
    :gift(gift) => gift.plan
    :renew
      | :payment_failed
      | :pause(_)
      | :resume
      | :pause_at_period_end(_)
      | :cancel
      | :reactivate
      | :extend_trial(_) => none
  }
}

// The billing system's own name for an entry. It tells a repeated record from a second event.
pub type Id = Text where not it.is_blank()

pub data Entry { date: time.Date, event: Event, id: Id? = none }

data JsonEntry is Json { date: time.Date, id: Text?, event: format.Flat<Event> }

// Reads a JSON list of entries. An unknown field is refused, since ignoring a misspelled one would
// give a wrong timeline. A blank id is how some systems write that there's none.
pub fn parse(source: [u8]) -> List<Entry> {
  json.decode_strict<List<JsonEntry>>(source)
    .map(entry => Entry { date: entry.date, event: entry.event.value, id: Id.of(entry.id else "") })
}
