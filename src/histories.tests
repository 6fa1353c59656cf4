// Makes histories out of steps, and lives them in the model. Their waits and lengths are chosen so
// that events often fall on the same day, on a period's last day or on a month's, or on the first
// day back from a pause.
import time { Date }
import ./helpers {
  change_plan, date, extend_trial, gift, pause_later, pause_until, subscribe, trial,
}
import ./history { Entry, Event, ExtensionDays }
import ./model { Model }
import ./report { Outcome, Record }

pub type PlanId = basic | pro | yearly
pub type Length = Int where 0 <= it <= 40
pub type Soon = Int where 0 <= it <= 9
pub type Wait = same_day | next_day | days(Length) | to_last_day | to_period_end | to_pause_end
pub data Step { wait: Wait, move: Move }

pub type Move =
  | trial(PlanId)
  | subscribe(PlanId)
  | renew
  | payment_failed
  | gift(PlanId, is_long: Bool)
  | pause(Length?)
  | pause_until_last_date
  | resume
  | pause_later(Length)
  | change_plan(PlanId)
  | cancel
  | reactivate
  | extend_trial(ExtensionDays)

// The moves that most short runs are made of.
pub const common_moves: List<Move> = [
  :subscribe(:basic),
  :renew,
  :payment_failed,
  :gift(:pro, false),
  :pause(none),
  :pause(3),
  :resume,
  :pause_later(2),
  :change_plan(:basic),
  :change_plan(:pro),
  :cancel,
  :reactivate,
]

pub fn Wait.days_for(self, model: Model) -> Int {
  // The period's end gets no nearer during a pause with no end. Waiting out all its days at every
  // step would take a long history past the year 9999, so such a wait is at most a year.
  period_days = if model.is_held() { min(model.tickets.size, 366) } else { model.tickets.size }
  match self {
    :same_day => 0
    :next_day => 1
    :days(days) => days
    :to_last_day => max(period_days - 1, 0)
    :to_period_end => period_days
    :to_pause_end => model.pause?.days else 0
  }
}

pub fn Move.event(self, today: Date) -> Event {
  match self {
    :trial(plan) => trial(plan.name)
    :subscribe(plan) => subscribe(plan.name)
    :renew => :renew
    :payment_failed => :payment_failed
    :gift(plan, is_long) => gift(plan.name, if is_long { 3 } else { 1 })
    :pause(days) =>
      :pause(history.Pause { until: if days is some(n) { today.plus_days(n) } else { none } })
    :pause_until_last_date => pause_until("9999-12-31")
    :resume => :resume
    :pause_later(days) => pause_later(days + 1)
    :change_plan(plan) => change_plan(plan.name)
    :cancel => :cancel
    :reactivate => :reactivate
    :extend_trial(days) => extend_trial(days)
  }
}

// Returns a step for each of the moves after each of the waits.
pub fn every_step(waits: [Wait], tried: [Move]) -> List<Step> {
  waits.flat_map(wait => tried.map(move => Step { wait, move }))
}

pub const first_day = "2027-12-31"

// A history, the records that it should have, and the model after its last entry.
pub data Lived { model: Model, entries: List<Entry> = [], records: List<Record> = [] }

pub fn Lived.new() -> Lived { Lived { model: Model { today: date(first_day) } } }

pub fn Lived.play(edit self, number: Size, entry: Entry) {
  original = @records.first_where(record => entry.id is not none and record.entry.id == entry.id)
  outcome: Outcome = if original is some(record) {
    :repeat(record.number)
  } else if @model.play(number, entry.event) is some(reason) {
    :refused(reason)
  } else {
    :accepted
  }

  @records.push(Record { number, entry, outcome })
}

pub fn Lived.take_step(edit self, step: Step) {
  for _ in 0..step.wait.days_for(@model) { @model.live_a_day() }
  entry = Entry { date: @model.today, event: step.move.event(@model.today) }
  @entries.push(entry)
  @play(@entries.size, entry)
}

// Makes a history that's in date order and has no ids.
pub fn live(steps: [Step]) -> Lived {
  var lived = Lived.new()
  for step in steps { lived.take_step(step) }
  lived
}
