// What a customer can do next.
import ./account { Account }
import ./history { Break, Event, OfPlan, Pause }
import ./ledger { Source }
import ./plans { Plan }
import ./timeline { calendar_end }

pub type Action =
  | start_trial(plan: Text)
  | subscribe(plan: Text)
  | pay_renewal
  | change_plan(plan: Text)
  | pause
  | pause_at_period_end
  | resume
  | cancel
  | reactivate

// Returns an event that takes the action. The customer may also choose another length for a pause.
pub fn Action.event(self) -> Event {
  match self {
    :start_trial(plan) => :trial(OfPlan { plan })
    :subscribe(plan) => :subscribe(OfPlan { plan })
    :pay_renewal => :renew
    :change_plan(plan) => :change_plan(OfPlan { plan })
    :pause => :pause(Pause {})
    :pause_at_period_end => :pause_at_period_end(Break { days: 1 })
    :resume => :resume
    :cancel => :cancel
    :reactivate => :reactivate
  }
}

pub fn available(account: Account) -> List<Action> {
  claim every action in result { account.refusal(action.event()) is none }
  claim every action in result { has_room(account, action) }
  claim every action in result { is_useful(account, action) }
  claim every action in result {
    if action.event().plan() is some(id) { account.catalog.plans.has(id) }
  }

  // Nobody is trapped in a subscription or a pause, or shut out after canceling.
  claim if account.renewal_plan() is not none { result.has(:cancel) }
  claim if account.pause is not none { result.has(:resume) }
  claim if account.is_canceled() { result.has(:reactivate) }

  ids = account.catalog.plans.keys()
  candidates = ids.map(plan => Action.start_trial(plan))
    + ids.map(plan => Action.subscribe(plan))
    + [Action.pay_renewal]
    + ids.map(plan => Action.change_plan(plan))
    + [Action.pause, :pause_at_period_end, :resume, :cancel, :reactivate]
  candidates.filter(
    action => account.refusal(action.event()) is none
      and is_useful(account, action)
      and has_room(account, action)
  )
}

// A history may have a payment that wasn't due, a pause that changes nothing, or a `resume` that
// only records a return, but the customer isn't invited to make one.
fn is_useful(account: Account, action: Action) -> Bool {
  match action {
    :subscribe(_) => account.renewal_plan() is none
    :pay_renewal => account.ledger.days_left == 0 and account.pause is none
    :pause => account.pause is none
    :resume => not account.is_just_back
    else => true
  }
}

// There's no report on an account whose days run past the calendar, so nothing that would make them
// do so is offered.
fn has_room(account: Account, action: Action) -> Bool {
  match action {
    :start_trial(id) =>
      account.period_end() + (plan_of(account, id).trial_days else 0) < calendar_end
    :subscribe(id) => has_room_for_period(account, id)
    :pay_renewal => account.renewal_plan() is some(id)
      and has_room_for_period(account, id, account.grace_days_to_pay(id) else 0)
    :pause_at_period_end => account.period_end() + 1 < calendar_end
    :change_plan(_) | :pause | :resume | :cancel | :reactivate => true
  }
}

// Subscribing ends a pause, and a renewal isn't offered during one, so no pause is counted.
fn has_room_for_period(account: Account, id: Str, grace_days: Size = 0) -> Bool {
  account.next_period(account.today(), plan_of(account, id).months, grace_days) is not none
}

fn plan_of(account: Account, id: Str) -> read Plan {
  account.catalog.plans.get(id) else panic("actions name only known plans")
}

// This is here for its claim, and nothing calls it: taking an action that's offered always works,
// does what its name says, and leaves an account that can be reported on.
pub fn offer_is_good(edit account: Account, entry: Size, action: Action) -> Bool {
  proved require not account.queue.knows(entry), account.has_no_late_changes()

  claim succeeds and result
  claim if (old account).fits_calendar() and available(old account).has(action) {
    does_what_it_says(action, old account, account)
  }

  if not account.fits_calendar() or not available(account).has(action) { return true }
  account.apply(entry, action.event())
  account.fits_calendar()
}

// What a customer expects of each action. This doesn't use `Action.event`, since it's what checks
// it.
spec fn does_what_it_says(action: Action, before: Account, after: Account) -> Bool {
  keeps_days = after.ledger == before.ledger
  keeps_plan = after.renewal_plan() == before.renewal_plan()
  keeps_pause = after.pause == before.pause
  match action {
    :start_trial(plan) => adds_period(before, after, :trial, plan)
    :subscribe(plan) => adds_period(before, after, :payment, plan)
    :pay_renewal =>
      before.renewal_plan() is some(plan) and adds_period(before, after, :payment, plan)
    :change_plan(plan) => after.renewal_plan() == plan and keeps_days and keeps_pause
    :pause => after.is_held() and keeps_days and keeps_plan
    :pause_at_period_end => after.queue.has(:pause) and keeps_days and keeps_plan and keeps_pause
    :resume => after.pause is none
      and (before.pause is not none or (before.queue.has(:pause) and not after.queue.has(:pause)))
      and keeps_days
      and keeps_plan
    :cancel => after.is_canceled() and keeps_days
    :reactivate => before.is_canceled() and after.renewal_plan() is not none and keeps_days
  }
}

// The account has one more grant, of this plan, and then renews on it.
spec fn adds_period(before: Account, after: Account, source: Source, plan: Str) -> Bool {
  after.ledger.grants.last() is some(grant)
    and after.ledger.grants == before.ledger.grants + [grant]
    and grant.source == source
    and grant.plan == plan
    and after.renewal_plan() == plan
}
