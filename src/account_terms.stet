// The terms in which an account's claims are made. None of this is run. `before` and `after` are
// the account on either side of one event, or of the passing of some days.
part of account

pub spec fn source_of(event: Event) -> Source? {
  match event {
    :trial(_) => :trial
    :subscribe(_) | :renew => :payment
    :gift(_) => :gift
    else => none
  }
}

// Returns how many months an event buys or gives, if its grant is for this plan.
pub spec fn months_of(event: Event, plan: Plan) -> Int? {
  match event {
    :subscribe(_) | :renew => plan.months
    :gift(gift) => gift.months
    else => none
  }
}

// This is true if the calendar has that many months from this day on.
pub spec fn has_months_from(day: Int, months: Int) -> Bool {
  start = time.date_of_epoch_day(day)
  day < calendar_end and start.year * 12 + start.month + months <= 120_000
}

// A trial has its plan's trial days, besides any extensions. A payment or a gift has all the days
// of its months, which are counted from `day` or later, or else from the first day of the grace
// that it paid for.
pub spec fn has_all_its_days(grant: Grant, event: Event, day: Int, catalog: Catalog) -> Bool {
  plan = catalog.plans.get(grant.plan) else return false
  months = months_of(event, plan)
    else return plan.trial_days is some(days) and grant.days == days + grant.extension_days
  days = grant.grace_days + grant.days
  28 * months <= days <= 31 * months and any added: Period {
    added.start.day_number() >= day - grant.grace_days
      and added.months() == months
      and added.days() == days
  }
}

spec fn Account.has_whole_last_grant(self, event: Event) -> Bool {
  @ledger.grants.last() is some(grant) and has_all_its_days(grant, event, @today(), @catalog)
}

// A pause until 9999-12-31 has no end, like one with no date.
pub spec fn end_of_pause(until: time.Date?) -> Int? {
  date = try until
  if date.year == 9999 and date.month == 12 and date.day == 31 { none } else { date.day_number() }
}

// Returns the change that an event asks for.
pub spec fn change_of(event: Event) -> Change? {
  match event {
    :change_plan(next) => :switch(next.plan)
    :pause_at_period_end(pause) => :pause(pause.days)
    :cancel => :cancel
    else => none
  }
}

// This is true if the fate names this entry, and its event is one that can do that to the change.
pub spec fn is_settled_by(change: Change, fate: Fate, entry: Size, event: Event) -> Bool {
  match fate {
    :took_effect(_) => false
    :bought(by) => by == entry and change is :switch(_) and event is :renew
    :replaced(by) => by == entry
      and (event is :subscribe(_) | :cancel
        or (change_of(event) is some(newer) and newer.kind() == change.kind()))
    :withdrawn(by) => by == entry and match change {
      :switch(_) => event is :change_plan(_)
      :pause(_) => event is :resume
      :cancel => event is :reactivate
    }
  }
}

// Changes wait only while there are days left to wait for.
pub spec fn Account.has_no_late_changes(self) -> Bool {
  @ledger.days_left > 0 or @queue.waiting.is_empty()
}

spec fn Account.days_left_on(self, day: Int) -> Int {
  first_day_back = if @pause is some(pause) { pause.end else day } else { @today() }
  max(@ledger.days_left - max(day - first_day_back, 0), 0)
}

// This is true if the day was paused by this entry, or will be if nothing more happens.
pub spec fn Account.is_paused_on(self, day: Int, entry: Size) -> Bool {
  if day < @today() { return @ledger.timeline.shows(day, :paused(entry)) }
  @pause is some(pause) and pause.entry == entry and day < (pause.end else calendar_end)
}

// This is true if a pause of either kind ends by itself on this day, should nothing more happen.
spec fn Account.is_just_back_on(self, day: Int) -> Bool {
  if day == @today() { return @is_just_back }
  @pause?.end == day
    or (@ledger.days_left > 0 and not @is_held() and @queue.has(:pause) and @renewal_day() == day)
}

// Returns the id of the plan that an event names, renews or fails to renew.
spec fn Account.plan_for(self, event: Event) -> Text? {
  if event is :renew | :payment_failed { @renewal_plan() } else { event.plan() }
}

// Only a renewal pays for grace, and only if it buys that grace's plan while it's open.
pub spec fn Account.grace_paid_by(self, event: Event) -> Grace? {
  :grace(grace) = try @failures.verdicts.get(try @failures.standing) else return none
  if event is :renew and grace.stage is :open and @renewal_plan() == grace.plan {
    grace
  } else {
    none
  }
}

spec fn Account.grace_days_for(self, event: Event) -> Int {
  if @grace_paid_by(event) is some(grace) { max(@today() - grace.start, 0) } else { 0 }
}

spec fn Account.lacks_plan_for(self, event: Event) -> Bool {
  @plan_for(event) is some(id) and not @catalog.plans.has(id)
}

spec fn Account.lacks_months_for(self, event: Event) -> Bool {
  first_day = if event is :subscribe(_) { @today() + @ledger.days_left } else { @period_end() }
  @plan_for(event) is some(id)
    and @catalog.plans.get(id) is some(plan)
    and months_of(event, plan) is some(months)
    and not has_months_from(first_day - @grace_days_for(event), months)
}

spec fn Account.lacks_days(self, days: Int) -> Bool {
  @today() + @ledger.days_left + days >= calendar_end
}

spec fn Account.lacks_deadline(self) -> Bool {
  @renewal_plan() is some(id)
    and @catalog.plans.get(id) is some(plan)
    and @renewal_day() + plan.grace_days >= calendar_end
}

pub spec fn adds_its_grant(before: Account, after: Account, entry: Size, event: Event) -> Bool {
  if event is :extend_trial(extension) {
    return before.trial is some(at)
      and is_extended(before.ledger.grants, after.ledger.grants, at, extension.days)
      and after.ledger.days_left == before.ledger.days_left + extension.days
  }

  source = source_of(event) else return after.ledger == before.ledger
  after.ledger.grants.last() is some(grant)
    and after.ledger.grants == before.ledger.grants + [grant]
    and after.ledger.days_left == before.ledger.days_left + grant.days
    and grant.entry == entry
    and grant.source == source
    and before.plan_for(event) == grant.plan
    and grant.grace_days == before.grace_days_for(event)
    and grant.extension_days == 0
}

// The grant's months are counted from the day after the ledger's days left, which are delivered
// from `first_day_back` on. Any days of grace that it pays for come first. They end on the billing
// day.
spec fn is_next_period(earlier: Ledger, grant: Grant, first_day_back: Int, months: Int) -> Bool {
  start = first_day_back + earlier.days_left - grant.grace_days
  any added: Period {
    added.start.day_number() == start
      and period.falls_on(added.end, period.billing_day(earlier, earlier.grants.size, start))
      and added.months() == months
      and added.days() == grant.grace_days + grant.days
  }
}

// A pause puts off the months that an event buys or gives, unless the event ends it.
spec fn counts_its_months(before: Account, after: Account, event: Event) -> Bool {
  if event is not (:subscribe(_) | :renew | :gift(_)) { return true }
  after.ledger.grants.last() is some(grant)
    and after.catalog.plans.get(grant.plan) is some(plan)
    and months_of(event, plan) is some(months)
    and is_next_period(before.ledger, grant, after.pause?.end else after.today(), months)
}

// A subscription starts, stops or starts again just when the customer says so.
spec fn sets_standing(before: Account, after: Account, event: Event) -> Bool {
  match event {
    :trial(_) | :subscribe(_) | :reactivate =>
      after.subscription is :live(_) and not after.is_canceled()
    :cancel => after.is_canceled()
    else => after.is_canceled() == before.is_canceled()
      and (after.subscription is :never_started) == (before.subscription is :never_started)
  }
}

// A pause starts when it's asked for, and only the customer cuts it short.
spec fn sets_pause(before: Account, after: Account, entry: Size, event: Event) -> Bool {
  match event {
    :pause(asked) =>
      after.pause is some(pause) and pause.entry == entry and pause.end == end_of_pause(asked.until)
    :subscribe(_) | :resume => after.pause is none
    :cancel if after.ledger.days_left == 0 => after.pause is none
    else => after.pause == before.pause
  }
}

spec fn sets_waiting_pause(before: Account, after: Account, event: Event) -> Bool {
  match event {
    :pause_at_period_end(asked) => after.waiting_pause_days() == asked.days
    :subscribe(_) => after.waiting_pause_days() == 0
    else => after.waiting_pause_days() <= before.waiting_pause_days()
  }
}

// The next renewal is on the plan that the customer has just chosen, or else stays as it was.
spec fn sets_renewal_plan(before: Account, after: Account, event: Event) -> Bool {
  match event {
    :trial(named) | :subscribe(named) | :change_plan(named) => after.renewal_plan() == named.plan
    :cancel | :reactivate => true
    else => after.renewal_plan() == before.renewal_plan()
  }
}

// A change that's asked for waits, or takes effect today if there are no days to wait for. The
// exception is a change back to the current plan, which withdraws the one that was waiting.
spec fn queues_its_change(before: Account, after: Account, entry: Size, event: Event) -> Bool {
  change = change_of(event) else return true
  if change is :switch(plan) and before.subscription == :live(plan) {
    before.queue.find(:switch) is some(request)
      and after.queue.fates.get(request.entry) == :withdrawn(entry)
  } else if after.ledger.days_left > 0 {
    after.queue.waiting.has(Request { entry, change })
  } else {
    after.queue.fates.get(entry) == :took_effect(after.today())
  }
}

// A change that was waiting still is, unless this event settled it.
spec fn keeps_or_settles(before: Queue, after: Queue, entry: Size, event: Event) -> Bool {
  every request in before.waiting {
    after.waiting.has(request)
      or (after.fates.get(request.entry) is some(fate)
        and is_settled_by(request.change, fate, entry, event))
  }
}

spec fn queues_nothing_else(before: Queue, after: Queue, entry: Size, event: Event) -> Bool {
  every request in after.waiting {
    before.waiting.has(request) or (request.entry == entry and change_of(event) == request.change)
  }
}

// The waiting changes take effect on the day that the days run out, and not before.
spec fn settles_at_period_end(before: Account, after: Account) -> Bool {
  if before.ledger.days_left == 0 or after.ledger.days_left > 0 {
    return identical(after.queue, before.queue)
  }

  after.queue.waiting.is_empty() and every request in before.queue.waiting {
    after.queue.fates.get(request.entry) is some(:took_effect(end)) and end == before.period_end()
  }
}

spec fn keeps_paused_days(before: Account, after: Account) -> Bool {
  every day: Int, entry: Size {
    if before.is_paused_on(day, entry) { after.is_paused_on(day, entry) }
  }
}

// From tomorrow on, the account has no days left and no pause.
spec fn Account.is_chargeable(self) -> Bool {
  if @pause is some(pause) {
    pause.end == @today() + 1 and @ledger.days_left == 0 and not @queue.has(:pause)
  } else {
    @ledger.days_left == 0 or (@ledger.days_left == 1 and not @queue.has(:pause))
  }
}

// A failure stands only while a subscriber's renewal is due, or on the day before. Its grace begins
// tomorrow just if today is a granted or a paused day.
pub spec fn Account.has_no_stale_failure(self) -> Bool {
  entry = @failures.standing else return true
  @subscription is not :never_started
    and @is_chargeable()
    and if @failures.verdicts.get(entry) is some(:grace(grace)) and grace.stage is :open {
      (grace.start > @today()) == (@ledger.days_left > 0 or @pause is not none)
    }
}

// The failures are up to date, and the timeline has just the days of grace that they give.
pub spec fn Account.has_sound_grace(self) -> Bool {
  @has_no_stale_failure()
    and @failures.are_as_of(@ledger.timeline.end)
    and @failures.are_shown_on(@ledger.timeline)
}

// A failure is judged by the renewal that's due. A payment, a gift, an extension or a cancellation
// ends it, along with its grace. So does a pause or a `resume` that moves the renewal. Only a
// payment earns more.
pub spec fn sets_failures(before: Account, after: Account, entry: Size, event: Event) -> Bool {
  today = before.ledger.timeline.end
  moves_renewal = after.is_held() != before.is_held()
    or (not after.is_held() and after.renewal_day() != before.renewal_day())
  match event {
    :payment_failed => before.renewal_day() <= today + 1
      and before.renewal_plan() is some(id)
      and before.catalog.plans.get(id) is some(plan)
      and failures.adds_failure(
        before.failures,
        after.failures,
        entry,
        plan,
        before.renewal_day(),
        today,
      )
    :subscribe(_) | :renew | :gift(_) | :extend_trial(_) | :cancel => {
      stage: Stage = if before.grace_paid_by(event) is none {
        :ended(entry)
      } else {
        :paid_for(entry)
      }

      failures.closes_grace(before.failures, after.failures, stage, today)
        and after.failures.standing is none
        and after.failures.is_grace_earned()
          == (event is :subscribe(_) | :renew or before.failures.is_grace_earned())
    }
    :pause(_) | :pause_at_period_end(_) | :resume
      if before.failures.standing is not none and moves_renewal => failures.closes_grace(
        before.failures,
        after.failures,
        :ended(entry),
        today,
      )
        and after.failures.standing is none
        and after.failures.is_grace_earned() == before.failures.is_grace_earned()
    else => identical(after.failures, before.failures)
  }
}
