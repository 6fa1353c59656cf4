// The rules: what each event does to an account, and what the passing days do.
part account_proofs, account_terms

import time
import ./changes { Change, Fate, Kind, Queue, Request }
import ./failures { Failures, Grace, Stage }
import ./history { Event, ExtensionDays }
import ./ledger { Days, Grant, Ledger, Source, is_extended }
import ./period { Period }
import ./plans { Catalog, Months, Plan }
import ./timeline { Midnight, PastCalendar, Status, calendar_end, calendar_start }

pub type Subscription =
  | never_started
  | live(plan: Text)
  | ended(plan: Text, entry: Size)  // by the cancellation in this entry

// `end` is the first day back. Without one, the pause lasts until the customer resumes.
pub data Pause { entry: Size, end: Int? }

pub table Refusal   | message: Str {
  second_trial      | "the account has already had its trial"
  not_new           | "trials are for customers who have never subscribed"
  plan_has_no_trial | "the plan has no trial"
  not_subscribed    | "the account has no subscription"
  no_days_left      | "the account has no days left"
  pause_is_over     | "the pause has to end after the day that it starts"
  not_paused        | "the account isn't paused"
  same_plan         | "the subscription already renews on that plan"
  canceled          | "the subscription is canceled"
  not_canceled      | "the subscription isn't canceled"
  no_renewal_due    | "no renewal is due"
  no_trial          | "the account has had no trial"
  trial_is_over     | "the trial is over"
}

pub type Account {
  pub readonly catalog: Catalog,
  pub readonly ledger: Ledger = Ledger.new(),
  pub readonly subscription: Subscription = :never_started,
  pub readonly pause: Pause? = none,
  // A pause ended by itself today, and no `pause` or `resume` has been accepted since.
  pub readonly is_just_back: Bool = false,
  pub readonly queue: Queue = Queue.new(),
  pub readonly failures: Failures = Failures.new(),
  pub readonly trial: Size? = none,  // the position of its grant in the ledger, if it's had one
  // The end of the latest granted or paused day, or the day of a reactivation after that.
  pub readonly nothing_due_before: Midnight = calendar_start,
}
  // No account gets a second trial.
  claim @ledger.grants.count(grant => grant.source is :trial) == if @trial is none { 0 } else { 1 }
  claim if @trial is some(at) { @ledger.grants.get(at)?.source == :trial }
  claim if @pause?.end is some(end) { end > @ledger.today() }
  claim if @is_just_back { @pause is none }
  claim @subscription is :live(_) or every kind: Kind { not @queue.has(kind) }
  claim @ledger.covered_until() <= @nothing_due_before <= @ledger.today()

  // These keep the sums of days from overflowing. Only a trial's days may run past the calendar.
  claim @ledger.days_left <= (calendar_end - calendar_start) * if @trial is none { 1 } else { 2 }
  claim if @pause?.end is some(end) { end <= @ledger.today() + (calendar_end - calendar_start) }

  // Whatever happens to the account, a request's fate stays as it was recorded.
  claim every method {
    every entry, fate in old @queue.fates { @queue.fates.get(entry) == fate }
  }

internal fn Account.new(take catalog: Catalog) -> Account { Account { catalog } }

pub fn Account.today(self) -> Midnight { @ledger.today() }

// Returns the day on which the days left run out. If the account is paused with no end, that's
// supposing that it resumes today.
pub fn Account.period_end(self) -> Int {
  claim never panics
  claim if @ledger.days_left > 0 and not @is_held() {
    @days_left_on(result - 1) == 1 and @days_left_on(result) == 0
  }

  (@pause?.end else @today()) + @ledger.days_left
}

// This is true during a pause that lasts until the customer resumes.
pub fn Account.is_held(self) -> Bool { @pause is some(pause) and pause.end is none }

// This is true from the moment that the customer cancels, even if they have days left.
pub fn Account.is_canceled(self) -> Bool { @subscription is :ended(_, _) or @queue.has(:cancel) }

// Returns the plan that the next renewal would buy, or none if there's to be no renewal.
pub fn Account.renewal_plan(self) -> Text? {
  claim (result is none) == (@subscription is :never_started or @is_canceled())

  :live(plan) = @subscription else return none
  if @is_canceled() { return none }
  if @queue.find(:switch)?.change is some(:switch(next)) { next } else { plan }
}

// Returns the day on which the next renewal falls due, or fell due, if nothing more happens. Like
// `period_end`, it supposes that a pause with no end ends today. Whether there's to be a renewal at
// all is for `renewal_plan` to say, and `Report.next_renewal` has the date to tell a customer.
pub fn Account.renewal_day(self) -> Int {
  claim never panics

  if @ledger.days_left == 0 and @pause is none { return @nothing_due_before }
  @period_end() + @waiting_pause_days()
}

// Returns that day only if nothing had to be supposed, so it's none during a pause with no end.
internal fn Account.known_renewal_day(self) -> Int? {
  if @is_held() { none } else { @renewal_day() }
}

// This is true if the days left, and any pause after them, end before the calendar does.
pub fn Account.fits_calendar(self) -> Bool { max(@today(), @renewal_day()) < calendar_end }

fn Account.waiting_pause_days(self) -> Int {
  if @queue.find(:pause)?.change is some(:pause(days)) { days } else { 0 }
}

// Says why an event can't happen today, or returns none if it can.
pub fn Account.refusal(self, event: Event) -> Refusal? {
  // Days that someone paid for are turned away only if there's no subscription to renew.
  claim if event is :subscribe(_) | :gift(_) { result is none }
  claim if event is :renew {
    (result is none) == (@subscription is not :never_started and not @is_canceled())
  }

  // A payment can fail just when a renewal is due, or on the day before.
  claim if event is :payment_failed {
    (result is none) == (@renewal_plan() is not none and @is_chargeable())
  }

  // A trial can be extended just while it has days left, or if its last day was yesterday.
  claim if event is :extend_trial(_) {
    (result is none)
      == (@trial is some(at)
        and (@ledger.days_owed(at) > 0 or @ledger.timeline.spans.last()?.status == :access(at)))
  }

  match event {
    :trial(trial) => @trial_refusal(trial.plan)
    :renew | :cancel => @subscription_refusal()
    :payment_failed => @subscription_refusal() else @failure_refusal()
    :reactivate => if @is_canceled() { none } else { :not_canceled }
    :subscribe(_) | :gift(_) => none
    :pause(pause) => @pause_refusal(pause.end())
    :resume if @is_just_back => none
    :resume => if @pause is none and not @queue.has(:pause) { :not_paused } else { none }
    :pause_at_period_end(_) => @subscription_refusal()
      else if @ledger.days_left == 0 { :no_days_left } else { none }
    :change_plan(next) => @subscription_refusal()
      else if @renewal_plan() == next.plan { :same_plan } else { none }
    :extend_trial(_) => @extension_refusal()
  }
}

// The rule for every event that needs a subscription that's going to renew.
fn Account.subscription_refusal(self) -> Refusal? {
  if @subscription is :never_started { return :not_subscribed }
  if @is_canceled() { return :canceled }
  none
}

// Some billing systems charge on the day before the renewal.
fn Account.failure_refusal(self) -> Refusal? {
  if @known_renewal_day() is some(due) and due <= @today() + 1 { none } else { :no_renewal_due }
}

fn Account.trial_refusal(self, plan: Str) -> Refusal? {
  if @trial is not none { return :second_trial }
  if @subscription is not :never_started { return :not_new }
  if @catalog.plans.get(plan)?.trial_days is none { return :plan_has_no_trial }
  none
}

// Starting a trial again once it's over would be a second trial.
fn Account.extension_refusal(self) -> Refusal? {
  at = @trial else return :no_trial
  if @ledger.can_extend(at) { none } else { :trial_is_over }
}

fn Account.pause_refusal(self, end: Int?) -> Refusal? {
  if @ledger.days_left == 0 and @pause is none { return :no_days_left }
  if end is some(day) and day <= @today() { return :pause_is_over }
  none
}

// Makes an event happen at the start of today. `entry` is its number in the history.
internal fn Account.apply(edit self, entry: Size, event: Event) {
  proved require not @queue.knows(entry), @has_no_late_changes()

  // An event is refused just when `refusal` says so, and then it changes nothing.
  claim if succeeds { (old self).refusal(event) is none }
  claim if fails Refusal {
    (old self).refusal(event) is not none and identical(self, old self)
  }

  // It can only fail in another way if its plan is unknown, or its days or its deadline run past
  // the calendar.
  claim if fails plans.UnknownPlan(_) { (old self).lacks_plan_for(event) }
  claim if fails PastCalendar(_) {
    (old self).lacks_months_for(event)
      or (event is :payment_failed and (old self).lacks_deadline())
      or (event is :extend_trial(extension) and (old self).lacks_days(extension.days))
  }

  // A trial, a payment or a gift adds one grant, with the right plan and number of days. An
  // extension adds its days to the trial's grant. No event changes an earlier date.
  claim @ledger.timeline == old @ledger.timeline
  claim if succeeds { adds_its_grant(old self, self, entry, event) }
  claim if succeeds {
    if event is :trial(_) { @trial == old @ledger.grants.size } else { @trial == old @trial }
  }

  claim if succeeds { counts_its_months(old self, self, event) }
  claim if succeeds and source_of(event) is not none {
    @ledger.grants.last() is some(grant) and has_all_its_days(grant, event, @today(), @catalog)
  } by {
    cases event
  }

  // Pausing and resuming leave the days as they are.
  claim if event is :pause(_) | :pause_at_period_end(_) | :resume { @ledger == old @ledger }

  // Coming back from one pause never takes away another. If it ended by itself, a `resume` only
  // records that.
  claim if event is :resume and old @pause is not none { identical(@queue, old @queue) }
  claim if event is :resume and old @is_just_back {
    succeeds and identical(self, Account { ..old self, is_just_back: false })
  }

  claim if succeeds {
    @is_just_back == (old @is_just_back and event is not (:pause(_) | :resume))
  }

  // A subscriber can always cancel, and keeps every day that they have.
  claim if event is :cancel and old @subscription is not :never_started {
    @is_canceled() and @ledger == old @ledger
  }

  // Only the customer can undo that. Until then, nothing but a gift or an extension adds days.
  claim if (old self).is_canceled() and event is not (:reactivate | :subscribe(_)) {
    @is_canceled() and (event is :gift(_) | :extend_trial(_) or @ledger == old @ledger)
  }

  // The subscription, the pauses and the next renewal change just as the event says.
  claim if succeeds { sets_standing(old self, self, event) }
  claim if succeeds { sets_pause(old self, self, entry, event) }
  claim if succeeds { sets_waiting_pause(old self, self, event) }
  claim if succeeds { sets_renewal_plan(old self, self, event) }
  claim if succeeds {
    @nothing_due_before == if event is :reactivate { @today() } else { old @nothing_due_before }
  }

  // So do a failure and its grace.
  claim if succeeds { sets_failures(old self, self, entry, event) }
  claim if succeeds and (old self).has_no_stale_failure() { @has_no_stale_failure() }

  // No change vanishes, and none appears that wasn't asked for.
  claim if succeeds { queues_its_change(old self, self, entry, event) }
  claim if succeeds { keeps_or_settles(old @queue, @queue, entry, event) }
  claim if succeeds { queues_nothing_else(old @queue, @queue, entry, event) }
  claim if succeeds { @has_no_late_changes() }
  claim every other: Size {
    other == entry or @queue.knows(other) == (old @queue).knows(other)
  }

  if event.plan() is some(id) { _ = @catalog.find(id) }
  if @refusal(event) is some(reason) { fail reason }

  ending = @end_of_failure(entry, event)
  match event {
    :trial(trial) => {
      days = @catalog.find(trial.plan).trial_days else panic("a plan with no trial was refused")
      @trial = @ledger.grants.size
      @ledger.add(Grant { entry, source: :trial, plan: trial.plan, days })
      @subscription = :live(trial.plan)
      prove @has_whole_last_grant(event)
    }
    :subscribe(first) => {
      @pause = none
      @queue.settle_all(:replaced(entry))
      @charge(entry, first.plan)
      prove @has_whole_last_grant(event)
    }
    :renew => {
      plan = @renewal_plan() else panic("a renewal with no subscription was refused")
      @charge(entry, plan, @grace_days_to_pay(plan) else 0)
      _ = @queue.settle(:switch, :bought(entry))
      prove @has_whole_last_grant(event)
    }
    :payment_failed => {
      plan = @renewal_plan() else panic("a failure with no subscription was refused")
      @failures.add(entry, @catalog.find(plan), @renewal_day(), @today())
    }
    :gift(gift) => {
      @add_months(entry, :gift, gift.plan, gift.months)
      prove @has_whole_last_grant(event)
    }
    :pause(pause) => {
      @is_just_back = false
      @pause = Pause { entry, end: pause.end() }
    }
    :resume if @is_just_back => @is_just_back = false
    :resume => if @pause is none {
      _ = @queue.settle(:pause, :withdrawn(entry))
    } else {
      @pause = none
    }
    :pause_at_period_end(pause) => @schedule(entry, :pause(pause.days))
    :change_plan(next) => if @subscription == :live(next.plan) {
      _ = @queue.settle(:switch, :withdrawn(entry))
    } else {
      @schedule(entry, :switch(next.plan))
    }
    :cancel => @schedule(entry, :cancel)
    :reactivate => {
      if @subscription is :ended(plan, _) { @subscription = :live(plan) }
      _ = @queue.settle(:cancel, :withdrawn(entry))
      @nothing_due_before = @today()
    }
    :extend_trial(extension) => @extend_trial(extension.days)
  }

  if ending is some(stage) { @failures.settle(stage, @today()) }
}

// The rule for ending a failure, which is asked before an accepted event happens. Returns the stage
// that any open grace comes to, or none if the event ends no failure.
fn Account.end_of_failure(self, entry: Size, event: Event) -> Stage? {
  if @failures.standing is none { return none }

  ends_it = match event {
    :subscribe(_) | :renew | :gift(_) | :extend_trial(_) | :cancel => true
    :trial(_) | :payment_failed | :change_plan(_) | :reactivate => false

    // A failure that came a day early doesn't follow its renewal to another date, so these end it
    // just if they move the renewal.
    :pause(asked) => @pause is none or @pause?.end != asked.end()
    :pause_at_period_end(asked) => not @is_held() and asked.days != @waiting_pause_days()
    :resume => not @is_just_back
  }

  if not ends_it { return none }

  pays_for_grace =
    event is :renew and @renewal_plan() is some(plan) and @grace_days_to_pay(plan) is not none
  if pays_for_grace { :paid_for(entry) } else { :ended(entry) }
}

// Returns how many days of grace a renewal of this plan would pay for today. It's none if there's
// no grace that it would pay for.
internal fn Account.grace_days_to_pay(self, plan: Str) -> Size? {
  grace = try @failures.open_grace()
  if grace.plan == plan { max(@today() - grace.start, 0) } else { none }
}

// Queues a change, which takes effect at once if the period has already ended.
fn Account.schedule(edit self, entry: Size, take change: Change) {
  require @subscription is :live(_)
  proved require not @queue.knows(entry), @has_no_late_changes(), not @is_canceled()
  proved require change is not :pause(_) or @ledger.days_left > 0

  claim @is_canceled() == (old change is :cancel) and @subscription is not :never_started
  claim identical(@ledger, old @ledger)
  claim @waiting_pause_days() == match old change {
    :switch(_) => (old self).waiting_pause_days()
    :pause(days) => days
    :cancel => 0
  }

  claim @pause == if old change is :cancel and @ledger.days_left == 0 { none } else { old @pause }
  claim @renewal_plan() == match old change {
    :switch(plan) => some(plan)
    :pause(_) => (old self).renewal_plan()
    :cancel => none
  }

  claim if @ledger.days_left > 0 {
    @queue.waiting.has(Request { entry, change: old change })
  } else {
    @queue.fates.get(entry) == :took_effect(@today())
  }

  claim every other: Size {
    @queue.knows(other) == (other == entry or (old @queue).knows(other))
  }

  claim every request in old @queue.waiting {
    if old change is :cancel or (old change).kind() == request.change.kind() {
      @queue.fates.get(request.entry) == :replaced(entry)
    } else {
      @queue.waiting.has(request)
    }
  }

  @queue.add(Request { entry, change })
  if @ledger.days_left == 0 { @end_period() }
}

// Makes the waiting changes take effect.
fn Account.end_period(edit self) {
  proved require not (@is_just_back and @queue.has(:pause))

  claim @queue.waiting.is_empty()
  claim if not old @queue.has(:pause) {
    @pause == if old @queue.has(:cancel) { none } else { old @pause }
  }

  claim @renewal_plan() == (old self).renewal_plan()
  claim if old @pause is none {
    not @is_held() and (@pause?.end else @today()) == @today() + (old self).waiting_pause_days()
  }

  claim @is_canceled() == (old self).is_canceled()
  claim (@subscription is :never_started) == (old @subscription is :never_started)
  claim every request in old @queue.waiting {
    @queue.fates.get(request.entry) == :took_effect(@today())
  }

  claim every entry: Size { @queue.knows(entry) == (old @queue).knows(entry) }

  for kind in Kind.all {
    request = @queue.settle(kind, :took_effect(@today())) else continue
    match request.change {
      :switch(plan) => @subscription = :live(plan)
      :pause(days) => @pause = Pause { entry: request.entry, end: @today() + days }
      :cancel => {
        :live(plan) = @subscription else panic("only a live subscription has a queue")
        @subscription = :ended(plan, request.entry)
        @pause = none  // There are no days to hold, and no renewal to put off.
      }
    }
  }

  prove not @queue.has(:switch) and not @queue.has(:pause) and not @queue.has(:cancel)
}

// Adds a paid period of a plan, which the subscription is on from then on. Each payment earns the
// next grace period.
fn Account.charge(edit self, entry: Size, plan: Str, grace_days: Size = 0) {
  proved require @today() - grace_days >= calendar_start

  @add_months(entry, :payment, plan, @catalog.find(plan).months, grace_days)
  @subscription = :live(plan)
  @failures.earn_grace()
}

// Returns the months that would come after the days left, if those were delivered from
// `first_day_back` on, or none if the calendar has no room for them. If they pay for days of grace,
// they started that many days ago.
internal fn Account.next_period(
  self,
  first_day_back: Int,
  months: Months,
  grace_days: Size,
) -> Period? {
  start = try time.DayNumber.of(first_day_back + @ledger.days_left - grace_days)
  period.starting(time.Date.from_day_number(start), months)
}

// The months are counted from the day on which they're due to start. From then on they're a fixed
// number of days, so nothing that delays them can make them shorter. If they pay for days of grace,
// only the rest are added.
fn Account.add_months(
  edit self,
  entry: Size,
  source: Source,
  plan: Str,
  months: Months,
  grace_days: Size = 0,
) {
  require source is not :trial
  proved require @today() - grace_days >= calendar_start

  claim succeeds == has_months_from((old self).period_end() - grace_days, months)
  claim if succeeds {
    @ledger.grants.last() is some(grant)
      and @ledger.grants == old @ledger.grants + [grant]
      and grant.entry == entry
      and grant.source == source
      and grant.plan == plan
      and grant.grace_days == grace_days
      and grant.extension_days == 0
      and 28 * months <= grace_days + grant.days <= 31 * months
      and is_next_period(old @ledger, grant, @pause?.end else @today(), months)
      and @ledger.days_left == old @ledger.days_left + grant.days
  }

  next = @next_period(@pause?.end else @today(), months, grace_days) else fail PastCalendar {}
  added = next.on_billing_day(@ledger)
  @ledger.add(Grant { entry, source, plan, days: Days(added.days() - grace_days), grace_days })
}

fn Account.extend_trial(edit self, days: ExtensionDays) {
  at = @trial else panic("an extension with no trial was refused")

  // A pause may yet be cut short, so it isn't counted until there's a report to make.
  if @today() + @ledger.days_left + days >= calendar_end { fail PastCalendar {} }
  @ledger.extend(at, days)
}

// Lets the days before `day` pass, and records them on the timeline.
internal fn Account.advance(edit self, day: Midnight) {
  require @today() <= day

  claim @today() == day
  claim @is_canceled() == (old self).is_canceled()
  claim (@subscription is :never_started) == (old @subscription is :never_started)
  claim @ledger.grants == old @ledger.grants

  // No day is used while the account is paused, and one is used on every other day while any last.
  claim @ledger.days_left == (old self).days_left_on(day)
  claim keeps_paused_days(old self, self)

  claim @is_just_back == (old self).is_just_back_on(day)
  claim settles_at_period_end(old self, self)
  claim every entry: Size { @queue.knows(entry) == (old @queue).knows(entry) }

  // Time alone never moves the next renewal or changes its plan. So a waiting plan change or pause
  // does just what it said that it would.
  claim @renewal_plan() == (old self).renewal_plan()
  claim if (old self).has_no_late_changes() and not (old self).is_held() {
    not @is_held() and @renewal_day() == (old self).renewal_day()
  }

  claim (old @ledger).covered_until() <= @ledger.covered_until()
  claim @nothing_due_before == max(old @nothing_due_before, @ledger.covered_until())

  claim if (old self).has_sound_grace() {
    @has_sound_grace() and failures.runs_out_by(old @failures, @failures, day)
  }

  spec expected = @days_left_on(day)
  while @today() < day {
    // However far the loop has got, the same number of days will be left in the end.
    invariant @days_left_on(day) == expected
    invariant keeps_paused_days(old self, self)
    invariant @is_just_back_on(day) == (old self).is_just_back_on(day)

    // The renewal stays where it was, so a failure that came a day early still stands before it.
    invariant if (old self).has_no_late_changes() and not (old self).is_held() {
      not @is_held() and @renewal_day() == (old self).renewal_day()
    }

    // Only granted and paused days put off the renewal.
    invariant @nothing_due_before == max(old @nothing_due_before, @ledger.covered_until())
    invariant settles_at_period_end(old self, self)
    invariant @ledger.days_left <= old @ledger.days_left
    invariant if @ledger.days_left > 0 {
      @is_held() == (old self).is_held()
        and (@is_held() or @period_end() == (old self).period_end())
    }

    // Grace can run out only on the last pass, which is the one with no days left.
    invariant if (old self).has_sound_grace() {
      @has_sound_grace()
        and if @today() < day {
          identical(@failures, old @failures)
        } else {
          failures.runs_out_by(old @failures, @failures, day)
        }
    }

    @is_just_back = false
    if @pause is some(pause) {
      end = min(pause.end else day, day)
      @ledger.wait(end, :paused(pause.entry))
      @nothing_due_before = end
      if pause.end == end {
        @pause = none
        @is_just_back = true
      }
    } else if @ledger.days_left > 0 {
      @ledger.deliver(day)
      @nothing_due_before = @ledger.today()
      if @ledger.days_left == 0 { @end_period() }
    } else {
      @wait_without_days(day)
    }
  }
}

// Lets the days before `day` pass for an account with no days left and no pause. Any days of grace
// come first.
fn Account.wait_without_days(edit self, day: Midnight) {
  proved require @today() < day, @pause is none, @ledger.days_left == 0

  claim @today() == day and @ledger.covered_until() == (old @ledger).covered_until()
  claim @ledger.days_left == old @ledger.days_left and @ledger.grants == old @ledger.grants
  claim every earlier: Int, status: Status {
    if (old @ledger).timeline.shows(earlier, status) { @ledger.timeline.shows(earlier, status) }
  }

  claim failures.runs_out_by(old @failures, @failures, day)
  claim if (old self).has_sound_grace() { @has_sound_grace() }

  without_access = @status_without_days()
  if @failures.standing is some(entry)
      and @failures.open_grace() is some(grace)
      and @today() < grace.deadline {
    @ledger.wait(min(grace.deadline, day), :grace(entry))
  }

  if @today() < day { @ledger.wait(day, without_access) }
  @failures.advance(day)
}

fn Account.status_without_days(self) -> Status {
  match @subscription {
    :never_started => :not_subscribed
    :live(_) => if @failures.standing is some(entry) { :payment_failed(entry) } else { :unpaid }
    :ended(_, entry) => :canceled(entry)
  }
}

// Returns the account as it would be at the calendar's end, if nothing more happened to it.
internal fn Account.left_alone(self) -> Account {
  claim succeeds == @fits_calendar()
  claim if succeeds { keeps_paused_days(self, result) }
  claim if succeeds and @has_sound_grace() { @failures.are_shown_on(result.ledger.timeline) }
  claim if succeeds {
    result.today() == calendar_end
      and result.ledger.grants == @ledger.grants
      and result.ledger.days_left == if @is_held() { @ledger.days_left } else { 0 }
  }

  claim if succeeds and @has_no_late_changes() and not @is_held() {
    @renewal_day() == max(@nothing_due_before, result.ledger.covered_until())
      and @ledger.covered_until() <= result.ledger.covered_until()
  }

  if not @fits_calendar() { fail PastCalendar {} }

  var future = copy self
  future.advance(calendar_end)
  future
}
