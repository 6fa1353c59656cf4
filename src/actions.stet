// What a customer can do next.
import ./account { Account }
import ./history { Break, Event, OfPlan, Pause }

pub type Action =
  | start_trial(plan: Text)
  | subscribe(plan: Text)
  | pay_renewal
  | change_plan(plan: Text)
  | pause
  | pause_at_period_end
  | resume
  | cancel
  | reactivate

// Returns an event that takes the action. The customer may also choose another length for a pause.
pub fn Action.event(self) -> Event {
  match self {
    :start_trial(plan) => :trial(OfPlan { plan })
    :subscribe(plan) => :subscribe(OfPlan { plan })
    :pay_renewal => :renew
    :change_plan(plan) => :change_plan(OfPlan { plan })
    :pause => :pause(Pause {})
    :pause_at_period_end => :pause_at_period_end(Break { days: 1 })
    :resume => :resume
    :cancel => :cancel
    :reactivate => :reactivate
  }
}

pub fn available(account: Account) -> List<Action> {
  claim every action in result { account.refusal(action.event()) is none }

  // Nobody is trapped in a subscription or a pause, or shut out after canceling.
  claim if account.renewal_plan() is not none { result.has(:cancel) }
  claim if account.pause is not none { result.has(:resume) }
  claim if account.is_canceled() { result.has(:reactivate) }

  plans = account.catalog.plans.keys()
  candidates = plans.map(plan => Action.start_trial(plan))
    + plans.map(plan => Action.subscribe(plan))
    + [Action.pay_renewal]
    + plans.map(plan => Action.change_plan(plan))
    + [Action.pause, :pause_at_period_end, :resume, :cancel, :reactivate]
  candidates.filter(
    action => account.refusal(action.event()) is none and is_useful(account, action)
  )
}

// A history may have a payment that wasn't due, or a pause that changes nothing, but the customer
// isn't invited to make one.
fn is_useful(account: Account, action: Action) -> Bool {
  match action {
    :subscribe(_) => account.renewal_plan() is none
    :pay_renewal => account.ledger.days_left == 0 and account.pause is none
    :pause => account.pause is none
    else => true
  }
}
