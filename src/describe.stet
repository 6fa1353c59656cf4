// A report in words, for a support agent. Every name from the input goes through `format_table`,
// which makes control characters harmless.
import time { Date }
import unicode
import ./actions { Action }
import ./changes { Change, Fate }
import ./failures { Verdict }
import ./history { Event }
import ./report { Record, Report }
import ./timeline { Span, Status, calendar_end, calendar_start }

pub fn text(report: Report) -> Text {
  var sections: List<Text> = [summary(report), timeline_table(report)]
  if not report.account.queue.waiting.is_empty() { sections.push(waiting_table(report)) }
  if not report.records.is_empty() { sections.push(history_table(report)) }
  if report.later_entries > 0 {
    sections.push(
      "Left out: {report.later_entries.with_noun("entry", "entries")} after {report.date}\n"
    )
  }

  sections.join("\n")
}

fn summary(report: Report) -> Text {
  status = report.span_on(report.date).status
  features = report.plan_on(report.date)?.features else []
  var rows: List<List<Text>> = [
    ["Date", "{report.date}"],
    ["Access", "{access(report, status)}: {reason(report, status)}"],
    ["May use", if features.is_empty() { "nothing" } else { features.join(", ") }],
    ["Days left", "{report.account.ledger.days_left}"],
    ["Next renewal", next_renewal(report)],
  ]
  for index, action in report.actions() {
    rows.push([if index == 0 { "Actions" } else { "" }, action_text(action)])
  }

  unicode.format_table(rows, [])
}

// An id that could be read as no plan at all is put in quotes.
fn plan_name(id: Str) -> Text {
  if id == "none" or id.is_blank() { "\"{id}\"" } else { id }
}

fn next_renewal(report: Report) -> Text {
  renewal = report.next_renewal() else {
    return if report.account.is_canceled() { "none, since it's canceled" } else { "none" }
  }

  plan = plan_name(renewal.plan)
  due = renewal.due else return "{plan}, on a date that's set when the customer resumes"
  if due < report.date { "{plan}, overdue since {due}" } else { "{plan}, on {due}" }
}

fn timeline_table(report: Report) -> Text {
  var rows: List<List<Text>> = [["From", "To", "Days", "Access", "Why"]]
  for span in report.spans() { rows.push(span_row(report, span)) }
  unicode.format_table(rows, [:left, :left, :right])
}

fn span_row(report: Report, span: Span) -> List<Text> {
  has_start = span.start > calendar_start or span.status is not :not_subscribed
  has_end = span.end < calendar_end
  [
    if has_start { "{span.first_date()}" } else { "..." },
    if has_end { "{span.last_date()}" } else { "..." },
    if has_start and has_end { "{span.days()}" } else { "" },
    access(report, span.status),
    reason(report, span.status),
  ]
}

fn access(report: Report, status: Status) -> Text {
  if report.plan_id(status) is some(id) { plan_name(id) } else { "none" }
}

fn reason(report: Report, status: Status) -> Text {
  match status {
    :access(at) => "{report.ledger.grants[at].source} (entry {report.ledger.grants[at].entry})"
    :grace(entry) => "grace (entry {entry})"
    :paused(entry) => "paused (entry {entry})"
    :unpaid => "renewal not paid"
    :payment_failed(entry) => "payment failed (entry {entry})"
    :canceled(entry) => "canceled (entry {entry})"
    :not_subscribed => "not subscribed"
  }
}

fn waiting_table(report: Report) -> Text {
  end = if report.period_end() is some(date) { "on {date}" } else { "after the customer resumes" }
  var rows: List<List<Text>> = [["Entry", "Waiting for the period's end, {end}"]]
  for request in report.account.queue.waiting {
    rows.push(["{request.entry}", change_text(request.change)])
  }

  unicode.format_table(rows, [:right])
}

fn history_table(report: Report) -> Text {
  days_by_entry = Map.of(
    report.ledger.grants,
    grant => (grant.entry, (grant.days - grant.extension_days, grant.grace_days)),
  )
  var rows: List<List<Text>> = [["Entry", "Date", "Event", "Outcome"]]
  for record in report.records {
    outcome = if days_by_entry.get(record.number) is some((days, grace_days)) {
      added_text(days, grace_days)
    } else {
      outcome_text(report, record)
    }

    rows.push(["{record.number}", "{record.entry.date}", event_text(record.entry.event), outcome])
  }

  unicode.format_table(rows, [:right])
}

fn added_text(days: Int, grace_days: Int = 0) -> Text {
  added = "added {days.with_noun("day", "days")}"
  if grace_days == 0 { return added }
  "{added}, after {grace_days.with_noun("day", "days")} of grace"
}

fn outcome_text(report: Report, record: Record) -> Text {
  queue = report.account.queue
  match record.outcome {
    :refused(why) if record.needs_refund() => "REFUND DUE: {why.message}"
    :refused(why) => "refused: {why.message}"
    :repeat(first) => "ignored: it repeats entry {first}"
    :accepted if record.entry.event is :extend_trial(extension) => added_text(extension.days)
    :accepted if report.verdict(record.number) is some(verdict) => verdict_text(verdict)
    :accepted if queue.waiting.any(request => request.entry == record.number) => "waiting"
    :accepted => if queue.fates.get(record.number) is some(fate) { fate_text(fate) } else { "done" }
  }
}

fn verdict_text(verdict: Verdict) -> Text {
  match verdict {
    :retry(first) => "retry of entry {first}"
    :no_grace(why) => "no grace: {why.message}"
    :grace(grace) => match grace.stage {
      :open => "grace: pay by {Date.from_day_number(grace.deadline)}"
      :paid_for(entry) => "grace paid for by entry {entry}"
      :ended(entry) => "grace ended by entry {entry}"
      :ran_out => "grace ran out"
    }
  }
}

fn fate_text(fate: Fate) -> Text {
  match fate {
    :took_effect(day) => "took effect on {Date.from_day_number(day)}"
    :bought(entry) => "took effect with the renewal in entry {entry}"
    :replaced(entry) => "replaced by entry {entry}"
    :withdrawn(entry) => "withdrawn by entry {entry}"
  }
}

fn event_text(event: Event) -> Text {
  match event {
    :trial(trial) => "start a trial of {plan_name(trial.plan)}"
    :subscribe(first) => "subscribe to {plan_name(first.plan)}"
    :renew => "renew"
    :payment_failed => "payment failed"
    :gift(gift) => "gift {gift.months.with_noun("month", "months")} of {plan_name(gift.plan)}"
    :pause(pause) => if pause.until is some(date) { "pause until {date}" } else { "pause" }
    :resume => "resume"
    :pause_at_period_end(pause) => "{change_text(:pause(pause.days))} at the period's end"
    :change_plan(next) => change_text(:switch(next.plan))
    :cancel => change_text(:cancel)
    :reactivate => "reactivate"
    :extend_trial(extension) => "extend the trial by {extension.days.with_noun("day", "days")}"
  }
}

fn change_text(change: Change) -> Text {
  match change {
    :switch(plan) => "change to {plan_name(plan)}"
    :pause(days) => "pause for {days.with_noun("day", "days")}"
    :cancel => "cancel"
  }
}

fn action_text(action: Action) -> Text {
  match action {
    :pay_renewal => "pay the renewal"
    :pause_at_period_end => "pause at the period's end"
    else => event_text(action.event())
  }
}
