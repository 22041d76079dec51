// Finds a full set, and only then tries for one that spans. There's always the first to fall back
// on, so spanning can never be the reason for a refusal.

import random { Rng }
import ./counting { is_spanning }
import ./roster { Roster, builds_on, is_spread }
import ./search { Refusal, Search, steps_taken }
import ./wanted { Quota, Wanted }

// Whether a search that begins with the kept workers could find this set, in some order.
pub spec fn is_choice(set: [Size], roster: Roster, kept: [Size], quota: Quota) -> Bool {
  roster.fits_in_full(set) and builds_on(set, kept, roster.draining) and quota.is_met_by(set)
}

// Finds a set for a tenant that has none in the roster, which spans if it can. This is for `assign`
// and `evacuate`, which deal with one tenant at a time.
pub fn find_set(
  roster: Roster,
  kept: [Size],
  take quota: Quota,
  rng: Rng,
  edit steps_left: Size,
) -> List<Size> fails Refusal {
  proved require roster.fits(kept) and kept.size <= roster.limits.set_size
  claim steps_taken() <= old steps_left
  claim steps_left + steps_taken() == old steps_left and if fails :out_of_budget { steps_left == 0 }
  claim if succeeds { is_choice(result, roster, kept, old quota) }
  claim if succeeds and steps_left > 0 and not is_spanning(roster.zone_of, result) {
    every set: List<Size> {
      not (is_choice(set, roster, kept, old quota) and is_spanning(roster.zone_of, set))
    }
  }

  claim if fails :ruled_out {
    every set: List<Size> { not is_choice(set, roster, kept, old quota) }
  }

  wanted = Wanted { quota }
  var search = Search(roster, kept, rng)
  set = search.next(roster, edit steps_left, wanted)
  if not is_worth_spanning(roster, set, steps_left) { return set }
  spanning_set(roster, kept, wanted.quota, rng, edit steps_left) else set
}

// Moves a tenant to a set that spans and has its first `kept` workers, and returns whether it did.
// This is for `retire`, which fills every set before any of them tries to span.
pub fn try_to_span(
  edit roster: Roster,
  tenant: Size,
  kept: Size,
  seed: Int,
  edit steps_left: Size,
) -> Bool {
  proved require tenant < roster.sets.size and roster.sets[tenant].size == roster.limits.set_size
  proved require kept < roster.limits.set_size
  spec before = old roster.sets[tenant][..kept]
  claim steps_taken() <= old steps_left
  claim roster.has_workers_of(old roster) and steps_left + steps_taken() == old steps_left
  claim roster.sets.size == old roster.sets.size
    and roster.sets == (old roster.sets).with_item_at(tenant, roster.sets[tenant])
    and roster.sets[tenant].size == roster.limits.set_size
    and before.is_prefix_of(roster.sets[tenant])
  claim if result { builds_on(roster.sets[tenant], before, roster.draining) }
  claim if result { steps_left < old steps_left } else { roster.sets == old roster.sets }
  claim steps_left == 0 or roster.spans_if_it_can(tenant, before)

  if not is_worth_spanning(roster, roster.sets[tenant], steps_left) { return false }

  set = roster.take_back(tenant)
  rng = random.stream(seed, tenant)
  spanning = spanning_set(roster, set[..kept], Quota {}, rng, edit steps_left) else {
    roster.give(tenant, set)
    return false
  }

  roster.give(tenant, spanning)
  true
}

// Whether to look for a set that spans in place of this one, whichever call found it.
fn is_worth_spanning(roster: Roster, set: [Size], steps_left: Size) -> Bool {
  proved require is_spread(roster.limits, roster.zone_of, set)
    and set.size == roster.limits.set_size
  claim result or steps_left == 0 or is_spanning(roster.zone_of, set) or every other: List<Size> {
    other.size != set.size or not is_spanning(roster.zone_of, other)
  }

  proof if not is_spanning(roster.zone_of, set) { counting.one_zone_has_all(roster.zone_of, set) }
  steps_left > 0 and not roster.spans(set) and roster.is_spanning_optional()
}

fn spanning_set(
  roster: Roster,
  kept: [Size],
  take quota: Quota,
  take rng: Rng,
  edit steps_left: Size,
) -> List<Size>? {
  proved require roster.fits(kept) and kept.size <= roster.limits.set_size

  var search = Search(roster, kept, rng)
  search.next(roster, edit steps_left, Wanted { must_span: true, quota }) catch _ { return none }
}
