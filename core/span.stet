// Moves a tenant out of a single zone. It already has a set to fall back on, so a search for one
// that spans can never be the reason for a refusal.

import random
import ./roster { Roster, builds_on }
import ./search { Search, steps_taken }
import ./wanted { Wanted }

// If a tenant's set is in one zone, this looks for one that spans and has its first `kept` workers.
// Returns whether it moved the tenant.
pub fn try_to_span(
  edit roster: Roster,
  tenant: Size,
  kept: Size,
  seed: Int,
  edit steps_left: Size,
) -> Bool {
  proved require tenant < roster.sets.size and roster.sets[tenant].size == roster.limits.set_size
  proved require kept < roster.limits.set_size
  spec before = old roster.sets[tenant][..kept]
  claim roster.has_workers_of(old roster) and steps_left + steps_taken() == old steps_left
  claim roster.sets.size == old roster.sets.size
    and roster.sets == (old roster.sets).with_item_at(tenant, roster.sets[tenant])
    and roster.sets[tenant].size == roster.limits.set_size
    and before.is_prefix_of(roster.sets[tenant])
  claim if result { builds_on(roster.sets[tenant], before, roster.draining) }
  claim if result { steps_left < old steps_left } else { roster.sets == old roster.sets }
  claim steps_left == 0 or roster.spans_if_it_can(tenant, before)

  if steps_left == 0 or roster.spans(roster.sets[tenant]) { return false }

  set = roster.take_back(tenant)
  var search = Search(roster, set[..kept], random.stream(seed, tenant))
  spanning = search.next(roster, edit steps_left, Wanted { must_span: true }) catch _ {
    roster.give(tenant, set)
    return false
  }

  roster.give(tenant, spanning)
  true
}
