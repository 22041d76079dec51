// Moves one tenant off its draining workers, with everyone else as they are.

import random { Rng }
import ./counting { is_distinct, is_spanning, is_subset, overlap }
import ./roster as rosters { Roster, builds_on }
import ./search { Refusal, steps_taken }
import ./span { find_set }
import ./wanted { Quota }

// How many healthy workers a tenant gives up by changing its set.
pub spec fn given_up(before: [Size], after: [Size], draining: Set<Size>) -> Int {
  before.count(worker => not draining.has(worker) and not after.has(worker))
}

// Whether a tenant could move to this set, which has no draining worker.
pub spec fn could_move(roster: Roster, tenant: Size, set: [Size]) -> Bool {
  roster.fits_in_place_of(tenant, set) and builds_on(set, [], roster.draining)
}

// The same, for a tenant whose set has been taken back.
spec fn is_free(roster: Roster, set: [Size]) -> Bool {
  roster.fits_in_full(set) and builds_on(set, [], roster.draining)
}

// Whether a set spans if the other does.
pub spec fn spans_as_well(roster: Roster, set: [Size], other: [Size]) -> Bool {
  is_spanning(roster.zone_of, set) or not is_spanning(roster.zone_of, other)
}

pub spec fn has_no_move(roster: Roster, tenant: Size, max_extra: Size) -> Bool {
  tenant < roster.sets.size and every set: List<Size> {
    if could_move(roster, tenant, set) {
      given_up(roster.sets[tenant], set, roster.draining) > max_extra
    }
  }
}

// Whether a move is allowed, and gives up the fewest healthy workers. If there are steps left, it
// also spans as well as any that gives up as few.
pub spec fn is_best_move(
  roster: Roster,
  tenant: Size,
  set: [Size],
  max_extra: Size,
  steps_left: Size,
) -> Bool {
  own = roster.sets.get(tenant) else return false
  fewest = given_up(own, set, roster.draining)
  could_move(roster, tenant, set) and fewest <= max_extra and every other: List<Size> {
    if could_move(roster, tenant, other) and given_up(own, other, roster.draining) <= fewest {
      given_up(own, other, roster.draining) == fewest
        and (steps_left == 0 or spans_as_well(roster, set, other))
    }
  }
}

// Gives a tenant a full set that has no draining worker, or else leaves it as it was. It gives up
// as few healthy workers as it can, and at most max_extra.
pub fn leave_draining(
  edit roster: Roster,
  tenant: Size,
  max_extra: Size,
  seed: Int,
  edit steps_left: Size,
) fails Refusal {
  proved require tenant < roster.sets.size and roster.sets[tenant].size == roster.limits.set_size
  claim steps_left + steps_taken() == old steps_left and if fails :out_of_budget { steps_left == 0 }
  claim roster.has_workers_of(old roster) and roster.sets.size == old roster.sets.size
  claim roster.sets == (old roster.sets).with_item_at(tenant, roster.sets[tenant])
  claim if fails { roster.sets == old roster.sets }
  claim if fails :ruled_out { has_no_move(old roster, tenant, max_extra) }
  claim if succeeds {
    is_best_move(old roster, tenant, roster.sets[tenant], max_extra, steps_left)
  }

  before = roster.take_back(tenant)
  healthy = before.filter(worker => not roster.draining.has(worker))
  prove roster.fits(healthy) by { rosters.subset_fits(roster, healthy, before) }
  prove every set: List<Size> { could_move(old roster, tenant, set) == is_free(roster, set) }
  prove every set: List<Size> {
    given_up(before, set, roster.draining) == healthy.size - overlap(healthy, set)
  } by {
    the_rest_are_given_up(before, set, roster.draining)
  }

  rng = random.stream(seed, tenant)
  after = closest_set(roster, healthy, max_extra, rng, edit steps_left) catch refusal {
    roster.give(tenant, before)
    fail refusal
  }

  roster.give(tenant, after)
}

// Only gives up one more healthy worker once it has ruled out every set that keeps it.
fn closest_set(
  roster: Roster,
  healthy: [Size],
  max_extra: Size,
  rng: Rng,
  edit steps_left: Size,
) -> List<Size> fails Refusal {
  proved require roster.fits(healthy) and healthy.size <= roster.limits.set_size
  proved require builds_on(healthy, [], roster.draining)
  claim steps_left + steps_taken() == old steps_left and if fails :out_of_budget { steps_left == 0 }
  claim if succeeds {
    is_free(roster, result) and overlap(healthy, result) >= healthy.size - max_extra
  }

  claim if succeeds {
    every set: List<Size> {
      if is_free(roster, set) and overlap(healthy, set) >= overlap(healthy, result) {
        overlap(healthy, set) == overlap(healthy, result)
          and (steps_left == 0 or spans_as_well(roster, result, set))
      }
    }
  }

  claim if fails :ruled_out {
    every set: List<Size> {
      if is_free(roster, set) { overlap(healthy, set) < healthy.size - max_extra }
    }
  }

  for extra in 0..min(max_extra, healthy.size) + 1 {
    // No set gives up fewer than this.
    invariant every set: List<Size> {
      if is_free(roster, set) { overlap(healthy, set) <= healthy.size - extra }
    }

    count = healthy.size - extra
    return set_keeping(roster, healthy, count, rng, edit steps_left) catch :ruled_out { continue }
  }

  fail :ruled_out
}

// Finds a full set that has at least `count` of the healthy workers.
fn set_keeping(
  roster: Roster,
  healthy: [Size],
  count: Size,
  rng: Rng,
  edit steps_left: Size,
) -> List<Size> fails Refusal {
  proved require roster.fits(healthy) and count <= healthy.size <= roster.limits.set_size
  proved require builds_on(healthy, [], roster.draining)
  claim steps_left + steps_taken() == old steps_left and if fails :out_of_budget { steps_left == 0 }
  claim if succeeds {
    is_free(roster, result) and overlap(healthy, result) >= count
  }

  claim if succeeds and steps_left > 0 {
    every set: List<Size> {
      if is_free(roster, set) and overlap(healthy, set) >= count {
        spans_as_well(roster, result, set)
      }
    }
  }

  claim if fails :ruled_out {
    every set: List<Size> {
      if is_free(roster, set) { overlap(healthy, set) < count }
    }
  }

  // If there's a choice of which to keep, the search makes it, so that it counts as steps.
  kept = if count == healthy.size { healthy } else { [] }
  quota = Quota { workers: Set.of(healthy), count }
  prove every set: List<Size> {
    if is_distinct(set) { quota.is_met_by(set) == (overlap(healthy, set) >= count) }
  } by {
    counting.overlap_is_mutual(healthy, set)
  }

  prove every set: List<Size> {
    if is_free(roster, set) and overlap(healthy, set) >= count {
      builds_on(set, kept, roster.draining)
    }
  }

  find_set(roster, kept, quota, rng, edit steps_left)
}

proof fn the_rest_are_given_up(before: [Size], after: [Size], draining: Set<Size>) {
  spec healthy = before.filter(worker => not draining.has(worker))
  claim given_up(before, after, draining) == healthy.size - overlap(healthy, after)

  if before.size > 0 {
    the_rest_are_given_up(before[..before.size - 1], after, draining)
  }
}
