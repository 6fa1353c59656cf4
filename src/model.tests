// A slow, plain model of the rules, which keeps a ticket for each day owed and lives one day at a
// time. It calls none of the library's code.
import time { Date }
import ./history { Event }

data Ticket { entry: Int, plan: Text }
data Wish { entry: Int, plan: Text }
pub data Pause { entry: Int, days: Int? }

pub data Model {
  today: Date,
  diary: List<Text> = [],  // a line for each day that has passed
  tickets: List<Ticket> = [],
  plan: Text? = none,
  canceled_by: Int? = none,
  next_plan: Wish? = none,
  next_pause: Pause? = none,
  pause: Pause? = none,
  last_period_end: Date? = none,
  billing_day: Int = 1,
}

fn plus_days(date: Date, days: Int) -> Date {
  date.plus_days(days) else panic("tests stay near today")
}

pub fn Model.renewal_plan(self) -> Text? {
  if @canceled_by is not none { none } else { @next_plan?.plan else @plan }
}

pub fn Model.waiting_entries(self) -> List<Int> {
  [@next_plan?.entry, @next_pause?.entry].filter_map(entry => entry).sorted()
}

pub fn Model.live_a_day(edit self) {
  if @pause is some(pause) {
    @diary.push("paused by {pause.entry}")
    @pause = if pause.days == 1 {
      none
    } else {
      Pause { ..pause, days: pause.days.map(n => n - 1) }
    }
  } else if not @tickets.is_empty() {
    ticket = @tickets.remove(0)
    @diary.push("{ticket.plan} from {ticket.entry}")
  } else if @canceled_by is some(entry) {
    @diary.push("canceled by {entry}")
  } else {
    @diary.push(if @plan is none { "not_subscribed" } else { "unpaid" })
  }

  @today = plus_days(@today, 1)
  @settle()
}

fn Model.settle(edit self) {
  if not @tickets.is_empty() { return }
  if @next_plan.take() is some(wish) { @plan = wish.plan }
  if @next_pause.take() is some(pause) { @pause = pause }
  if @canceled_by is not none { @pause = none }
}

fn Model.add_months(edit self, entry: Int, plan: Str, months: Int) {
  var day = plus_days(@today, (@pause?.days else 0) + @tickets.size), months_begun = 0
  if @last_period_end != day { @billing_day = day.day }
  while months_begun < months
      or day.day < min(@billing_day, time.days_in_month(day.year, day.month)) {
    @tickets.push(Ticket { entry, plan })
    day = plus_days(day, 1)
    if day.day == 1 { months_begun += 1 }
  }

  @last_period_end = day
}

fn Model.pay(edit self, entry: Int, plan: Str) {
  @add_months(entry, plan, if plan == "yearly" { 12 } else { 1 })
  @plan = plan
  @next_plan = none
}

// Returns false if the event is refused.
pub fn Model.play(edit self, entry: Int, event: Event) -> Bool {
  will_renew = @renewal_plan() is not none
  match event {
    :trial(trial) => {
      if @plan is not none or trial.plan == "basic" { return false }
      @tickets.grow_by(if trial.plan == "pro" { 14 } else { 30 }, Ticket {
        entry,
        plan: trial.plan,
      })

      @plan = trial.plan
    }
    :subscribe(first) => {
      @canceled_by = none
      @pause = none
      @next_pause = none
      @pay(entry, first.plan)
    }
    :renew => @pay(entry, @renewal_plan() else return false)
    :gift(gift) => @add_months(entry, gift.plan, gift.months)
    :pause(pause) => {
      days = pause.until.map(until => time.days_between(@today, until))
      if (@tickets.is_empty() and @pause is none) or (days else 1) < 1 { return false }
      @pause = Pause { entry, days }
    }
    :resume => if @pause.take() is none and @next_pause.take() is none { return false }
    :pause_at_period_end(pause) => {
      if not will_renew or @tickets.is_empty() { return false }
      @next_pause = Pause { entry, days: pause.days }
    }
    :change_plan(next) => {
      if not will_renew or @renewal_plan() == next.plan { return false }
      @next_plan = if @plan == next.plan { none } else { Wish { entry, plan: next.plan } }
    }
    :cancel => {
      if not will_renew { return false }
      @canceled_by = entry
      @next_plan = none
      @next_pause = none
    }
    :reactivate => if @canceled_by.take() is none { return false }
  }

  @settle()
  true
}
