// Moves one tenant off its draining workers, with everyone else as they are.

import random { Rng }
import ./roster { Roster }
import ./search { Refusal, Search }

// Gives a tenant a full set that has no draining worker, or else leaves it as it was.
pub fn leave_draining(edit roster: Roster, tenant: Size, seed: Int, edit steps_left: Size)
    fails Refusal {
  proved require tenant < roster.sets.size

  before = roster.take_back(tenant)
  healthy = before.filter(worker => not roster.draining.has(worker))
  after = set_keeping(roster, healthy, random.stream(seed, tenant), edit steps_left) catch refusal {
    roster.give(tenant, before)
    fail refusal
  }

  roster.give(tenant, after)
}

// Finds a full set that has the healthy workers. Only then does it spend steps on one that spans.
fn set_keeping(roster: Roster, healthy: [Size], rng: Rng, edit steps_left: Size) -> List<Size>
    fails Refusal {
  var search = Search(roster, healthy, rng)
  set = search.next(roster, edit steps_left)
  if set.size == 1 or roster.spans(set) { return set }

  search = Search(roster, healthy, rng)
  search.next(roster, edit steps_left, must_span: true) catch _ { set }
}
