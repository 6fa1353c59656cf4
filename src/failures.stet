// An account's failed payments, which of them get a grace period, and how that ends.
part failures_terms

import time
import ./plans { Plan }
import ./timeline { Midnight, PastCalendar, Timeline, calendar_end }

pub table Denial | message: Str {
  plan_has_none  | "the plan has none"
  never_paid     | "the account has never paid"
  already_given  | "already given since the last payment"
  too_late       | "too late"
}

// Where a grace period stands. `by` is the number of a later entry.
pub type Stage = open | paid_for(by: Size) | ended(by: Size) | ran_out

// It gives its plan on the days from `start` up to, but not including, `end`.
pub data Grace {
  plan: Text,
  start: Midnight,           // the failure's day, or the next if it came a day early
  end: Midnight,             // the deadline, unless an entry came sooner, but never before `start`
  deadline: time.DayNumber,  // the last day to pay on
  stage: Stage = :open,
}

// What came of a failed payment that was accepted.
pub type Verdict = retry(of_entry: Size) | no_grace(Denial) | grace(Grace)

// Each payment allows for one grace period, until the next.
type Allowance = never_paid | unused | used

pub type Failures {
  pub readonly verdicts: Map<Size, Verdict> = Map(),  // by the failure's entry
  // The entry of the failure that no later entry has ended yet.
  pub readonly standing: Size? = none,
  allowance: Allowance = :never_paid,
}

internal fn Failures.new() -> Failures { Failures {} }

// Returns the grace period that an entry opened, if it opened one.
pub fn Failures.grace(self, entry: Size) -> read Grace? {
  :grace(grace) = try @verdicts.get(entry) else return none
  grace
}

// Returns the grace period that can still be paid for. It gives no access on its deadline.
pub fn Failures.open_grace(self) -> read Grace? {
  grace = try @grace(try @standing)
  if grace.stage is :open { grace } else { none }
}

// Records that the charge failed today, for a renewal of `plan` that falls due on the day `due`.
internal fn Failures.add(edit self, entry: Size, plan: Plan, due: Int, today: Midnight) {
  claim if succeeds { adds_failure(old self, self, entry, plan, due, today) }
  claim if fails { due + plan.grace_days >= calendar_end }

  if @standing is some(first) {
    @verdicts[entry] = :retry(first)
    return
  }

  if @denial(plan, due, today) is some(why) {
    @verdicts[entry] = :no_grace(why)
  } else {
    deadline = time.DayNumber.of(due + plan.grace_days) else fail PastCalendar {}
    @verdicts[entry] =
      :grace(Grace { plan: plan.id, start: max(today, due), end: deadline, deadline })
    @allowance = :used
  }

  @standing = entry
}

fn Failures.denial(self, plan: Plan, due: Int, today: Midnight) -> Denial? {
  if plan.grace_days == 0 { return :plan_has_none }
  match @allowance {
    :never_paid => :never_paid
    :used => :already_given
    :unused => if today >= due + plan.grace_days { :too_late } else { none }
  }
}

// Ends the failure that stands, if there is one, and stops its grace at the start of today.
internal fn Failures.settle(edit self, stage: Stage, today: Midnight) {
  claim closes_grace(old self, self, stage, today) and @standing is none
  claim @is_grace_earned() == (old self).is_grace_earned()

  @close_grace(stage, today)
  @standing = none
}

internal fn Failures.earn_grace(edit self) {
  claim @is_grace_earned() and @standing == old @standing and identical(@verdicts, old @verdicts)

  @allowance = :unused
}

// Lets the days before `day` pass.
internal fn Failures.advance(edit self, day: Midnight) {
  claim runs_out_by(old self, self, day)

  if @open_grace()?.deadline is some(deadline) and deadline < day {
    @close_grace(:ran_out, deadline)
  }
}

fn Failures.close_grace(edit self, stage: Stage, end: Midnight) {
  if @standing is some(entry) and @open_grace() is some(grace) {
    @verdicts[entry] = :grace(Grace { ..grace, end: max(end, grace.start), stage })
  }
}
