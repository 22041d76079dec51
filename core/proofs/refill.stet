// Why backing up never passes over a way to fill every set.

part of refill

// Whether this is one of the roster's short sets.
spec fn Gap.is_in(self, roster: Roster) -> Bool {
  @tenant < roster.sets.size
    and @kept < roster.limits.set_size
    and @kept == roster.sets[@tenant].size
}

// Whether there's one gap for each short set, in order.
spec fn are_gaps_of(gaps: [Gap], roster: Roster) -> Bool {
  (every gap in gaps { gap.is_in(roster) })
    and (every i in 0..gaps.size {
      every j in 0..i { gaps[j].tenant < gaps[i].tenant }
    })
    and every tenant, set in roster.sets {
      set.size == roster.limits.set_size or has_tenant(gaps, tenant)
    }
}

spec fn has_tenant(gaps: [Gap], tenant: Int) -> Bool {
  any gap in gaps { gap.tenant == tenant }
}

// Whether the rosters only differ in that some sets have grown, though not too far.
spec fn is_partly_filled_from(after: Roster, before: Roster) -> Bool {
  after.has_workers_of(before)
    and is_extended(after, before)
    and every set in after.sets { set.size <= after.limits.set_size }
}

// Whether a tenant could fill its set like this, with everyone else as they are.
spec fn could_take(roster: Roster, tenant: Size, set: [Size]) -> Bool {
  tenant < roster.sets.size
    and roster.fits_in_place_of(tenant, set)
    and roster.sets[tenant].is_prefix_of(set)
    and builds_on(set, roster.sets[tenant], roster.draining)
}

// Whether a plan gives these gaps' tenants the workers that they have now.
spec fn agrees(plan: [List<Size>], sets: [List<Size>], gaps: [Gap], count: Int) -> Bool {
  every at, gap in gaps {
    if at < count {
      gap.tenant < sets.size
        and gap.tenant < plan.size
        and is_subset(sets[gap.tenant], plan[gap.tenant])
    }
  }
}

// Whether the search has yet to rule a plan out, by making one of its sets a dead end.
spec fn is_open(
  plan: [List<Size>],
  sets: [List<Size>],
  gaps: [Gap],
  dead_ends: [Set<List<Size>>],
) -> Bool {
  opaque

  dead_ends.size == gaps.size and every at, gap in gaps {
    gap.tenant < plan.size
      and not (agrees(plan, sets, gaps, at) and is_among(plan[gap.tenant], dead_ends[at]))
  }
}

// Whether the roster is the one at the start, but for the gaps before `at`, which are filled, and
// that one, which may be. No way to fill them all has been ruled out.
spec fn Trail.is_sound(self, roster: Roster) -> Bool {
  are_gaps_of(@gaps, @start)
    and @at <= @gaps.size
    and @dead_ends.size == @gaps.size
    and is_partly_filled_from(roster, @start)
    and (every tenant, set in @start.sets {
      roster.sets[tenant] == set or has_tenant(@gaps, tenant)
    })
    and (every i, gap in @gaps {
      (i >= @at or roster.sets[gap.tenant].size == roster.limits.set_size)
        and (i <= @at
          or (roster.sets[gap.tenant] == @start.sets[gap.tenant] and @dead_ends[i].is_empty()))
    })
    and every plan: List<List<Size>> {
      if is_refill(plan, @start) { is_open(plan, roster.sets, @gaps, @dead_ends) }
    }
}

// Whether the gap at `at` is also unfilled, and the earlier ones' sets are in no plan together.
spec fn Trail.is_stuck(self, roster: Roster) -> Bool {
  @is_sound(roster)
    and 0 < @at < @gaps.size
    and roster.sets[@gaps[@at].tenant] == @start.sets[@gaps[@at].tenant]
    and every plan: List<List<Size>> {
      if is_refill(plan, @start) { not agrees(plan, roster.sets, @gaps, @at) }
    }
}

// Each of a plan's sets fits beside what the other tenants have so far.
proof fn planned_set_fits(emptied: Roster, roster: Roster, plan: [List<Size>], tenant: Size) {
  require is_refill(plan, roster), tenant < roster.sets.size
  require emptied.has_workers_of(roster), emptied.sets == roster.sets.with_item_at(tenant, [])
  claim emptied.fits_in_full(plan[tenant])
}

// Dead ends only depend on the earlier tenants, so the last tenant that has any can change its set.
proof fn advancing_keeps_sound(trail: Trail, before: Roster, after: Roster) {
  require trail.is_sound(before), trail.at < trail.gaps.size

  spec gap = trail.gaps[trail.at]
  spec kept = before.sets[gap.tenant][..gap.kept]

  require after.has_workers_of(before), after.sets.size == before.sets.size
  require after.sets == before.sets.with_item_at(gap.tenant, after.sets[gap.tenant])
  require kept.is_prefix_of(after.sets[gap.tenant]),
    builds_on(after.sets[gap.tenant], kept, after.draining)
  require after.sets[gap.tenant].size <= after.limits.set_size

  claim trail.is_sound(after)
}

// If every plan's set for the next tenant is a dead end, no plan has the earlier tenants' sets.
proof fn stuck_plans_differ(trail: Trail, roster: Roster) {
  require trail.is_sound(roster), trail.at < trail.gaps.size

  spec tenant = trail.gaps[trail.at].tenant

  require roster.sets[tenant].size == trail.gaps[trail.at].kept
  require every plan: List<List<Size>> {
    if is_refill(plan, roster) {
      tenant < plan.size and is_among(plan[tenant], trail.dead_ends[trail.at])
    }
  }

  claim roster.sets[tenant] == trail.start.sets[tenant]
  claim every plan: List<List<Size>> {
    if is_refill(plan, trail.start) {
      trail.at > 0 and not agrees(plan, roster.sets, trail.gaps, trail.at)
    }
  }

  // Otherwise the plan would fill the sets as they are now, and so be both open and a dead end.
  prove every plan: List<List<Size>> {
    if is_refill(plan, trail.start) and agrees(plan, roster.sets, trail.gaps, trail.at) {
      is_refill(plan, roster)
    }
  }
}
