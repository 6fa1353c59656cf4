// A slow, plain model of the rules, which keeps a ticket for each day owed and lives one day at a
// time. It calls none of the library's code.
import time { Date }
import ./account { Refusal }
import ./actions { Action }
import ./changes { Fate }
import ./failures { Grace, Stage, Verdict }
import ./helpers { days_after }
import ./history { Event }

const plan_ids: List<Text> = ["basic", "pro", "yearly"]

data Ticket { entry: Size, plan: Text }
data Wish { entry: Size, plan: Text }
pub data Pause { entry: Size, days: Int? }

// A grace period that's open, and how many of its days have been lived.
pub data Loan { entry: Size, plan: Text, first_day: Date, deadline: Date, days_used: Int = 0 }

pub data Model {
  today: Date,
  diary: List<Text> = [],  // a line for each day that has passed
  tickets: List<Ticket> = [],
  plan: Text? = none,
  trial: Ticket? = none,
  canceled_by: Size? = none,
  next_plan: Wish? = none,
  next_pause: Pause? = none,
  next_cancel: Size? = none,
  fates: Map<Size, Fate> = Map(),
  pause: Pause? = none,
  pause_ran_out_on: Date? = none,
  paused_or_resumed_on: Date? = none,
  // For each day that has passed, the entry whose days it was among, if any.
  owners: List<Size?> = [],
  period_days: Map<Size, Int> = Map(),  // by the entry of each payment and gift
  billed_on: Date? = none,              // when the renewal fell due, while it's unpaid
  failed_in: Size? = none,
  loan: Loan? = none,
  payments: Int = 0,
  payments_at_last_grace: Int? = none,
  verdicts: Map<Size, Verdict> = Map(),
}

pub fn Model.renewal_plan(self) -> Text? {
  if @canceled_by is not none { none } else { @next_plan?.plan else @plan }
}

pub fn Model.is_waiting(self, entry: Size) -> Bool {
  @next_plan?.entry == entry or @next_pause?.entry == entry or @next_cancel == entry
}

pub fn Model.is_held(self) -> Bool { @pause is some(pause) and pause.days is none }

fn Model.would_only_record_return(self) -> Bool {
  @pause_ran_out_on == @today and @paused_or_resumed_on != @today
}

// Finds the day on which the tickets run out, by living until then.
pub fn Model.period_end(self) -> Date? {
  if @tickets.is_empty() or @is_held() { return none }
  var future = copy self
  while not future.tickets.is_empty() { future.live_a_day() }
  future.today
}

// Returns the date of the bill that's unpaid, or of one that goes out tomorrow.
fn Model.billed_by_tomorrow(self) -> Date? {
  if @billed_on is not none { return @billed_on }
  var tomorrow = copy self
  tomorrow.live_a_day()
  tomorrow.billed_on
}

pub fn Model.actions(self) -> List<Action> {
  has_days = not @tickets.is_empty()
  var offered = List<Action>()
  if @plan is none {
    offered.extend([:start_trial("pro"), :start_trial("yearly")])
  }

  if @renewal_plan() is some(plan) {
    if not has_days and @pause is none { offered.push(:pay_renewal) }
    for other in plan_ids {
      if other != plan { offered.push(:change_plan(other)) }
    }
  } else {
    for plan in plan_ids { offered.push(:subscribe(plan)) }
  }

  if has_days and @pause is none { offered.push(:pause) }
  if has_days and @renewal_plan() is not none { offered.push(:pause_at_period_end) }
  if (@pause is not none or @next_pause is not none) and not @would_only_record_return() {
    offered.push(:resume)
  }

  if @renewal_plan() is not none { offered.push(:cancel) }
  if @canceled_by is not none { offered.push(:reactivate) }
  offered
}

pub fn Model.live_a_day(edit self) {
  @owners.push(if @pause is none { @tickets.first()?.entry } else { none })
  if @pause is some(pause) {
    @diary.push("paused by {pause.entry}")
    if pause.days == 1 { @pause_ran_out_on = days_after(@today, 1) }
    @pause = if pause.days == 1 {
      none
    } else {
      Pause { ..pause, days: pause.days.map(n => n - 1) }
    }
  } else if not @tickets.is_empty() {
    ticket = @tickets.remove(0)
    @diary.push("{ticket.plan} from {ticket.entry}")
  } else if @loan is some(loan) and @today != loan.deadline {
    @diary.push("{loan.plan} by grace of {loan.entry}")
    @loan = Loan { ..loan, days_used: loan.days_used + 1 }
  } else if @failed_in is some(entry) {
    @diary.push("failed in {entry}")
  } else if @canceled_by is some(entry) {
    @diary.push("canceled by {entry}")
  } else {
    @diary.push(if @plan is none { "not_subscribed" } else { "unpaid" })
  }

  if @loan?.deadline == @today { @close_loan(:ran_out) }
  @today = days_after(@today, 1)
  @settle()
}

fn Model.settle(edit self) {
  if @tickets.is_empty() { @end_period() }

  // A bill goes out as soon as a subscriber has neither days nor a pause. It stands until they pay,
  // cancel or are given days.
  owes = @renewal_plan() is not none and @tickets.is_empty() and @pause is none
  @billed_on = if owes { @billed_on else @today } else { none }
}

fn Model.end_period(edit self) {
  if @next_plan is some(wish) { @plan = wish.plan }
  if @next_pause is some(pause) { @pause = pause }
  if @canceled_by is not none { @pause = none }
  @drop_all(:took_effect(@today.day_number()))
}

fn Model.drop_next_plan(edit self, fate: Fate) {
  if @next_plan.take() is some(wish) { @fates[wish.entry] = fate }
}

fn Model.drop_next_pause(edit self, fate: Fate) {
  if @next_pause.take() is some(pause) { @fates[pause.entry] = fate }
}

fn Model.drop_all(edit self, fate: Fate) {
  @drop_next_plan(fate)
  @drop_next_pause(fate)
  if @next_cancel.take() is some(entry) { @fates[entry] = fate }
}

// Goes through the timeline as it stands, one run of days at a time, to find the billing day of a
// period that would come next. That one begins with the last `grace_days` days.
fn Model.next_billing_day(self, grace_days: Int) -> Int {
  var owners = copy @owners[..@owners.size - grace_days]
  owners.grow_by(@pause?.days else 0, none)
  for ticket in @tickets { owners.push(ticket.entry) }

  var day = days_after(@today, -@owners.size)
  var billing_day = day.day
  for run in owners.chunks_by(owner => owner) {
    is_unbroken_period = run[0] is some(entry) and @period_days.get(entry) == run.size
    day = days_after(day, run.size)
    is_whole_months = day.day == min(billing_day, time.days_in_month(day.year, day.month))
    if not (is_unbroken_period and is_whole_months) { billing_day = day.day }
  }

  billing_day
}

fn Model.add_months(edit self, entry: Size, plan: Str, months: Int, loan: Loan? = none) {
  grace_days = loan?.days_used else 0
  billing_day = @next_billing_day(grace_days)
  var day = loan?.first_day else days_after(@today, (@pause?.days else 0) + @tickets.size)
  var months_begun = 0
  while months_begun < months
      or day.day < min(billing_day, time.days_in_month(day.year, day.month)) {
    @tickets.push(Ticket { entry, plan })
    @period_days.increment(entry)
    day = days_after(day, 1)
    if day.day == 1 { months_begun += 1 }
  }

  @tickets.remove_range(0, grace_days)
  for at in @owners.size - grace_days..@owners.size { @owners[at] = entry }
}

fn Model.pay(edit self, entry: Size, plan: Str, loan: Loan? = none) {
  @add_months(entry, plan, if plan == "yearly" { 12 } else { 1 }, loan)
  @plan = plan
  @payments += 1
  @drop_next_plan(:bought(entry))
}

fn Loan.verdict(self, end: Date, stage: Stage) -> Verdict {
  :grace(Grace {
    plan: @plan,
    start: @first_day.day_number(),
    end: end.day_number(),
    deadline: @deadline.day_number(),
    stage,
  })
}

fn Model.judge_failure(edit self, entry: Size, due: Date) -> Verdict {
  if @failed_in is some(first) { return :retry(first) }
  plan = @renewal_plan() else panic("that was refused")
  if plan == "basic" { return :no_grace(:plan_has_none) }
  if @payments == 0 { return :no_grace(:never_paid) }
  if @payments_at_last_grace == @payments { return :no_grace(:already_given) }
  deadline = days_after(due, if plan == "pro" { 7 } else { 16 })
  if @today >= deadline { return :no_grace(:too_late) }

  loan = Loan { entry, plan, first_day: max(@today, due), deadline }
  @loan = loan
  @payments_at_last_grace = @payments
  loan.verdict(deadline, :open)
}

fn Model.close_loan(edit self, stage: Stage) {
  if @loan.take() is some(loan) {
    @verdicts[loan.entry] = loan.verdict(days_after(loan.first_day, loan.days_used), stage)
  }
}

// Returns the reason if the event is refused.
pub fn Model.play(edit self, entry: Size, event: Event) -> Refusal? {
  if event is :renew | :payment_failed | :cancel | :change_plan(_) | :pause_at_period_end(_) {
    if @plan is none { return :not_subscribed }
    if @canceled_by is not none { return :canceled }
  }

  repaid: Loan? = if event is :renew and @loan?.plan == @renewal_plan() { @loan } else { none }
  if event is :renew | :subscribe(_) | :gift(_) | :cancel {
    @failed_in = none
    @close_loan(if repaid is none { :ended(entry) } else { :paid_for(entry) })
  }

  declined_bill: Date? = if @failed_in is none { none } else { @billed_by_tomorrow() }
  match event {
    :trial(trial) => {
      if @trial is not none { return :second_trial }
      if @plan is not none { return :not_new }
      if trial.plan == "basic" { return :plan_has_no_trial }
      days = if trial.plan == "pro" { 14 } else { 30 }
      @tickets.grow_by(days, Ticket { entry, plan: trial.plan })
      @plan = trial.plan
      @trial = Ticket { entry, plan: trial.plan }
    }
    :subscribe(first) => {
      @canceled_by = none
      @pause = none
      @drop_all(:replaced(entry))
      @pay(entry, first.plan)
    }
    :renew => @pay(entry, @renewal_plan() else panic("that was refused above"), repaid)
    :payment_failed => {
      due = @billed_by_tomorrow() else return :no_renewal_due
      @verdicts[entry] = @judge_failure(entry, due)
      @failed_in = @failed_in else entry
    }
    :gift(gift) => @add_months(entry, gift.plan, gift.months)
    :pause(pause) => {
      days: Int? = if pause.until is some(until) and "{until}" != "9999-12-31" {
        time.days_between(@today, until)
      } else {
        none
      }

      if @tickets.is_empty() and @pause is none { return :no_days_left }
      if (days else 1) < 1 { return :pause_is_over }
      @pause = Pause { entry, days }
    }
    :resume if @would_only_record_return() => {}
    :resume => if @pause.take() is none {
      if @next_pause is none { return :not_paused }
      @drop_next_pause(:withdrawn(entry))
    }
    :pause_at_period_end(pause) => {
      if @tickets.is_empty() { return :no_days_left }
      @drop_next_pause(:replaced(entry))
      @next_pause = Pause { entry, days: pause.days }
    }
    :change_plan(next) => if @renewal_plan() == next.plan {
      return :same_plan
    } else if @plan == next.plan {
      @drop_next_plan(:withdrawn(entry))
    } else {
      @drop_next_plan(:replaced(entry))
      @next_plan = Wish { entry, plan: next.plan }
    }
    :cancel => {
      @drop_all(:replaced(entry))
      @canceled_by = entry
      @next_cancel = entry
    }
    :reactivate => {
      if @canceled_by.take() is none { return :not_canceled }
      @drop_all(:withdrawn(entry))
    }
    :extend_trial(extension) => {
      ticket = @trial else return :no_trial
      was_on_trial_yesterday = @diary.last() == "{ticket.plan} from {ticket.entry}"
      if not @tickets.has(ticket) and not was_on_trial_yesterday { return :trial_is_over }
      for _ in 0..extension.days { @tickets.insert(@tickets.find(ticket) else 0, ticket) }
      @failed_in = none
    }
  }

  if event is :pause(_) | :resume { @paused_or_resumed_on = @today }
  @settle()
  if event is :pause(_) | :pause_at_period_end(_) | :resume
      and declined_bill is not none
      and declined_bill != @billed_by_tomorrow() {
    @failed_in = none
    @close_loan(:ended(entry))
  }

  none
}
