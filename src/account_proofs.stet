// What's proved of several steps of an account together. Nothing calls this, and it's here for its
// claims.
part of account

// If my card is declined on the day before my renewal, I get the same grace as if it were declined
// on the day.
internal fn Account.grace_is_the_same_a_day_early(self, entry: Size) -> Bool {
  proved require not @queue.knows(entry), @has_no_late_changes(), @has_sound_grace()
  proved require @today() < calendar_end, @known_renewal_day() == @today() + 1

  claim if succeeds { result }
  claim if fails Refusal { @renewal_plan() is none }

  var early = copy self, on_the_day = copy self
  early.apply(entry, :payment_failed)
  spec declined = early.failures
  early.advance(@today() + 1)
  prove early.failures.verdicts.get(entry) == declined.verdicts.get(entry)
  on_the_day.advance(@today() + 1)
  prove identical(on_the_day.failures, @failures)  // Waiting a day changed no earlier failure.
  on_the_day.apply(entry, :payment_failed)
  early.failures.grace(entry) == on_the_day.failures.grace(entry)
}
