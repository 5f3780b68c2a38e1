// What a call saw of an exercise early on. A failure is replayed against it, to notice an exercise
// that has changed since.

import ./exercise { Problem }
import ./run { FirstState, Run }

pub data Baseline {
  first_state: FirstState = :unseen,
  // An early run that didn't fail: the first that passed, if any did, or else the first.
  control: Run? = none,
}

// Replays a run that's about to be reported, and leaves the exercise at its end.
pub fn Baseline.confirm(self, run: Run) fails Problem {
  run.confirm()

  // State that a reset forgets, such as an alarm, can make a harmless order fail every time. So an
  // early run has to go as it did.
  if @control is some(early) {
    early.confirm()
    run.confirm()
  }
}
