// Compares a report with the model. The tests here mix every kind of entry, and those that aim at
// one topic are in that topic's file.
import time { Date }
import ./helpers { catalog, date, every_run }
import ./histories { Lived, Step, common_moves, every_step, first_day, live }
import ./report { Report, explain }

// Returns a line for each day through `last`, in the words of the model's diary.
pub fn diary(report: Report, last: Date) -> List<Text> {
  date(first_day).through(last).map(day => match report.span_on(day).status {
    :access(at) => "{report.plan_on(day)?.id else "no plan"} from {report.ledger.grants[at].entry}"
    :grace(entry) => "{report.plan_on(day)?.id else "no plan"} by grace of {entry}"
    :paused(entry) => "paused by {entry}"
    :canceled(entry) => "canceled by {entry}"
    :unpaid => "unpaid"
    :payment_failed(entry) => "failed in {entry}"
    :not_subscribed => "not_subscribed"
  })
}

pub fn expect_agreement(lived: Lived) {
  var model = copy lived.model
  report = explain(catalog(), lived.entries, model.today)
  expect report.records == lived.records
  expect report.later_entries == lived.entries.size - lived.records.size
  expect report.account.ledger.days_left == model.tickets.size
  expect report.account.queue.waiting.map(request => request.entry)
    == lived.records.map(record => record.number).filter(number => model.is_waiting(number))
  expect report.account.queue.fates == model.fates
  expect report.account.failures.verdicts == model.verdicts
  expect report.actions() == model.actions()
  expect report.period_end() == model.period_end()
  expect report.next_renewal()?.plan == model.renewal_plan()

  is_held = model.is_held()
  while not is_held
      and (model.pause is not none or not model.tickets.is_empty() or model.loan is not none) {
    model.live_a_day()
  }

  expect report.next_renewal()?.due == model.billed_on
  expect report.ledger.days_left == model.tickets.size

  last = model.today
  model.live_a_day()
  expect diary(report, last) == model.diary
}

// Checks every history that has these first steps, and then one from each list of choices.
pub fn expect_agreement_on_every_run(start: [Step], choices: [List<Step>]) {
  for run in every_run(choices) { expect_agreement(live(start + run)) }
}

test "agrees with a model that lives one day at a time" (steps: List<Step>) {
  expect_agreement(live(steps))
}

test "agrees with the model on every short history of a subscriber" {
  start = Step { wait: :same_day, move: :trial(:pro) }
  steps = every_step([:same_day, :to_period_end, :days(16)], common_moves)
  expect_agreement_on_every_run([start], [steps, steps, steps])
}
