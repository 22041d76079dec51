// Moves one tenant off its draining workers, with everyone else as they are.

import random { Rng }
import ./roster { Roster }
import ./search { Quota, Refusal, Search }

// Gives a tenant a full set that has no draining worker, or else leaves it as it was. It gives up
// as few healthy workers as it can, and at most max_extra.
pub fn leave_draining(
  edit roster: Roster,
  tenant: Size,
  max_extra: Size,
  seed: Int,
  edit steps_left: Size,
) fails Refusal {
  proved require tenant < roster.sets.size

  before = roster.take_back(tenant)
  healthy = before.filter(worker => not roster.draining.has(worker))
  rng = random.stream(seed, tenant)
  after = closest_set(roster, healthy, max_extra, rng, edit steps_left) catch refusal {
    roster.give(tenant, before)
    fail refusal
  }

  roster.give(tenant, after)
}

// Only gives up one more healthy worker once it has ruled out every set that keeps it.
fn closest_set(
  roster: Roster,
  healthy: [Size],
  max_extra: Size,
  rng: Rng,
  edit steps_left: Size,
) -> List<Size> fails Refusal {
  for extra in 0..min(max_extra, healthy.size) + 1 {
    set = set_keeping(
      roster,
      healthy,
      healthy.size - extra,
      rng,
      edit steps_left,
    ) catch :ruled_out {
      continue
    }

    return set
  }

  fail :ruled_out
}

// Finds a full set that has at least `count` of the healthy workers. Only then does it spend steps
// on one that spans.
fn set_keeping(
  roster: Roster,
  healthy: [Size],
  count: Size,
  rng: Rng,
  edit steps_left: Size,
) -> List<Size> fails Refusal {
  // If there's a choice of which to keep, the search makes it, so that it counts as steps.
  kept = if count == healthy.size { healthy } else { [] }
  quota = Quota { workers: Set.of(healthy), count }

  var search = Search(roster, kept, rng)
  set = search.next(roster, edit steps_left, quota: quota)
  if set.size == 1 or roster.spans(set) { return set }

  search = Search(roster, kept, rng)
  search.next(roster, edit steps_left, must_span: true, quota: quota) catch _ { set }
}
