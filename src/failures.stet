// An account's failed payments, and what came of each.

pub table Denial | message: Str {
  plan_has_none  | "the plan has none"
}

// What came of a failed payment that was accepted.
pub type Verdict = retry(of_entry: Size) | no_grace(Denial)

pub type Failures {
  pub readonly verdicts: Map<Size, Verdict> = Map(),  // by the failure's entry
  // The entry of the failure that no payment, gift or cancellation has followed yet.
  pub readonly standing: Size? = none,
}

internal fn Failures.new() -> Failures { Failures {} }

internal fn Failures.add(edit self, entry: Size) {
  if @standing is some(first) {
    @verdicts[entry] = :retry(first)
    return
  }

  @verdicts[entry] = :no_grace(:plan_has_none)
  @standing = entry
}

// Ends the failure that stands, if there is one.
internal fn Failures.settle(edit self) { @standing = none }
