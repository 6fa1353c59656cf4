// Which entry is named when an account's days run past the calendar. They may do so for a while and
// then fit again, as when a long pause is cut short, so a replay only asks at its end. An entry
// whose own days or deadline can't fit is another matter, since it stops the replay at once.
import ./account { Account }

// A step of a replay: some days pass, or the entry with this number happens.
pub type Step = time | entry(number: Size)

pub type Overrun {
  // The entry since which the days haven't fitted. It's none while they do.
  pub readonly culprit: Size? = none,
}

pub fn Overrun.new() -> Overrun { Overrun {} }

// Takes note of the account as it stands after a step.
pub fn Overrun.note(edit self, step: Step, state: Account) {
  if state.fits_calendar() {
    @culprit = none
  } else if @culprit is none {
    @culprit = match step {
      :entry(number) => number
      :time => (state.pause else panic("time puts off the days left only during a pause")).entry
    }
  }
}
