// Backing up only changes the latest choices, so one bad choice near the start can cost it any
// budget. Patience says when to break off and try something else: a search then guesses, and a
// retirement displaces. It ignores the budget, so that a larger one gives the same answer.

// Backing up gets this many steps to itself.
const first_wait = 2000

// If the other way doesn't help, backing up goes on where it was for this many more.
const later_wait = 10_000

pub type Patience { steps_left: Int where it >= 0 }

// It also waits for any steps that the job can't do without.
pub fn Patience.new(needed_steps: Size = 0) -> Patience {
  Patience { steps_left: first_wait + needed_steps }
}

pub fn Patience.spend(edit self, steps: Size) { @steps_left -= min(steps, @steps_left) }

pub fn Patience.has_run_out(self) -> Bool { @steps_left == 0 }

pub fn Patience.renew(edit self) { @steps_left = later_wait }
