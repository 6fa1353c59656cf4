// The terms in which claims about failed payments are made. None of this is run.
part of failures

// There's been a payment, and no grace period since.
pub spec fn Failures.is_grace_earned(self) -> Bool { @allowance is :unused }

// Only the failure that stands can have an open grace period, from the day before its first
// through its deadline. Every other one is over, or never began.
pub spec fn Failures.are_as_of(self, today: Int) -> Bool {
  every entry: Size {
    if @verdicts.get(entry) is some(:grace(grace)) {
      if grace.stage is :open {
        @standing == entry
          and grace.start - 1 <= today <= grace.deadline
          and grace.start < grace.deadline
          and grace.end == grace.deadline
      } else {
        grace.end <= max(today, grace.start) and grace.end <= grace.deadline
      }
    }
  }
}

// As far as the timeline goes, it has just the days of grace that these grace periods give.
pub spec fn Failures.are_shown_on(self, timeline: Timeline) -> Bool {
  every day: Int, entry: Size {
    timeline.has_grace(day, entry)
      == (day < timeline.end
        and @verdicts.get(entry) is some(:grace(grace))
        and grace.start <= day < grace.end)
  }
}

// A failure opens a grace period just if it's no retry, grace is earned and the deadline is to
// come. It starts no sooner than the renewal falls due.
pub spec fn adds_failure(
  before: Failures,
  after: Failures,
  entry: Size,
  plan: Plan,
  due: Int,
  today: Int,
) -> Bool {
  deadline = due + plan.grace_days
  gets_grace = before.standing is none
    and before.is_grace_earned()
    and plan.grace_days > 0
    and today < deadline
  after.standing == (before.standing else entry)
    and after.is_grace_earned() == (before.is_grace_earned() and not gets_grace)
    and (every other: Size {
      other == entry or after.verdicts.get(other) == before.verdicts.get(other)
    })
    and if after.verdicts.get(entry) is some(:grace(grace)) {
      gets_grace
        and grace.plan == plan.id
        and grace.stage is :open
        and grace.start == max(today, due)
        and grace.end == deadline
        and grace.deadline == deadline
    } else {
      not gets_grace
    }
}

// An open grace period comes to this stage and this end, and no other verdict changes. One that
// hasn't begun by then has no days.
pub spec fn closes_grace(before: Failures, after: Failures, stage: Stage, end: Midnight) -> Bool {
  every entry: Size {
    if before.standing == entry
        and before.verdicts.get(entry) is some(:grace(grace))
        and grace.stage is :open {
      after.verdicts.get(entry) == :grace(Grace { ..grace, end: max(end, grace.start), stage })
    } else {
      after.verdicts.get(entry) == before.verdicts.get(entry)
    }
  }
}

// Time changes nothing, except that an open grace period runs out on the day after its deadline.
pub spec fn runs_out_by(before: Failures, after: Failures, day: Int) -> Bool {
  if before.standing is some(entry)
      and before.verdicts.get(entry) is some(:grace(grace))
      and grace.stage is :open
      and grace.deadline < day {
    closes_grace(before, after, :ran_out, grace.deadline)
      and after.standing == before.standing
      and after.is_grace_earned() == before.is_grace_earned()
  } else {
    identical(after, before)
  }
}
