// Why backing up never passes over a way to fill every set.

part of refill

// Whether this is one of the roster's short sets, with nothing tried yet.
spec fn Gap.is_new_in(self, roster: Roster) -> Bool {
  @tenant < roster.sets.size
    and @kept < roster.limits.set_size
    and @kept == roster.sets[@tenant].size
    and @dead_ends.is_empty()
}

// Whether there's one new gap, in order, for each short set among the first `count`.
spec fn are_gaps_up_to(gaps: [Gap], roster: Roster, count: Int) -> Bool {
  count <= roster.sets.size
    and (every gap in gaps { gap.tenant < count and gap.is_new_in(roster) })
    and (every i in 0..gaps.size {
      every j in 0..i { gaps[j].tenant < gaps[i].tenant }
    })
    and every tenant in 0..count {
      roster.sets[tenant].size == roster.limits.set_size or any gap in gaps { gap.tenant == tenant }
    }
}

spec fn is_among_first(tenant: Int, gaps: [Gap], count: Int) -> Bool {
  any at, gap in gaps { at < count and gap.tenant == tenant }
}

spec fn has_tenant(gaps: [Gap], tenant: Int) -> Bool {
  any gap in gaps { gap.tenant == tenant }
}

// Whether the rosters only differ in that some sets have grown, though not too far.
spec fn is_partly_filled_from(after: Roster, before: Roster) -> Bool {
  after.has_workers_of(before)
    and is_extended(after, before)
    and every set in after.sets { set.size <= after.limits.set_size }
}

// Whether a tenant could fill its set like this, with everyone else as they are.
spec fn could_take(roster: Roster, tenant: Size, set: [Size]) -> Bool {
  tenant < roster.sets.size
    and roster.fits_in_place_of(tenant, set)
    and roster.sets[tenant].is_prefix_of(set)
    and builds_on(set, roster.sets[tenant], roster.draining)
}

spec fn Gap.is_dead_end(self, set: [Size]) -> Bool { is_among(set, @dead_ends) }

// Whether a plan gives these gaps' tenants the workers that they have now.
spec fn agrees(plan: [List<Size>], sets: [List<Size>], gaps: [Gap], count: Int) -> Bool {
  every at, gap in gaps {
    if at < count {
      gap.tenant < sets.size
        and gap.tenant < plan.size
        and is_subset(sets[gap.tenant], plan[gap.tenant])
    }
  }
}

// Whether the search has yet to rule a plan out, by making one of its sets a dead end.
spec fn is_open(plan: [List<Size>], sets: [List<Size>], gaps: [Gap]) -> Bool {
  opaque

  every at, gap in gaps {
    gap.tenant < plan.size
      and not (agrees(plan, sets, gaps, at) and gap.is_dead_end(plan[gap.tenant]))
  }
}

// Each of a plan's sets fits beside what the other tenants have so far.
proof fn planned_set_fits(emptied: Roster, roster: Roster, plan: [List<Size>], tenant: Size) {
  require is_refill(plan, roster), tenant < roster.sets.size
  require emptied.has_workers_of(roster), emptied.sets == roster.sets.with_item_at(tenant, [])
  claim emptied.fits_in_full(plan[tenant])
}

// Dead ends only depend on the earlier tenants, so the last tenant that has any can change its set.
proof fn later_sets_dont_matter(
  plan: [List<Size>],
  before: [List<Size>],
  after: [List<Size>],
  gaps: [Gap],
  at: Int,
) {
  require is_open(plan, before, gaps), before.size == after.size
  require every i, gap in gaps {
    gap.tenant < before.size
      and (i >= at or after[gap.tenant] == before[gap.tenant])
      and (i <= at or gap.dead_ends.is_empty())
  }

  claim is_open(plan, after, gaps)
}

// If a plan differs from the sets up to `at`, then making the last of those a dead end leaves it
// open.
proof fn backing_up_keeps_open(
  plan: [List<Size>],
  sets: [List<Size>],
  before: [Gap],
  after: [Gap],
  at: Int,
) {
  require is_open(plan, sets, before),
    not agrees(plan, sets, before, at + 1),
    before.size == after.size
  require every i, gap in after {
    gap.tenant == before[i].tenant and gap.tenant < sets.size and every set in gap.dead_ends {
      before[i].dead_ends.has(set) or (i == at and set == sets[gap.tenant])
    }
  }

  claim is_open(plan, sets, after)
}

// If a plan's set for the next tenant is a dead end, the plan can't have the earlier tenants' sets.
proof fn stuck_plan_differs(
  plan: [List<Size>],
  start: Roster,
  roster: Roster,
  gaps: [Gap],
  at: Size,
) {
  require is_refill(plan, start), is_open(plan, roster.sets, gaps), at < gaps.size
  require roster.has_workers_of(start), roster.sets.size == start.sets.size
  require is_extended(roster, start)
  require gaps[at].tenant < plan.size,
    if is_refill(plan, roster) { gaps[at].is_dead_end(plan[gaps[at].tenant]) }
  require every tenant, set in start.sets {
    roster.sets[tenant] == set or is_among_first(tenant, gaps, at)
  }

  claim at > 0 and not agrees(plan, roster.sets, gaps, at)

  // Otherwise the plan would fill the sets as they are now, and so be both open and a dead end.
  prove if agrees(plan, roster.sets, gaps, at) { is_refill(plan, roster) }
}
