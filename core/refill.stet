// Fills the places that retired workers have left in the tenants' sets.

import random
import ./roster as rosters { Roster }
import ./search { Refusal, Search }

// A tenant whose set is short, since it has only `kept` workers left. Its dead ends are the full
// sets that left no way to fill the later tenants, given what the earlier ones have now.
type Gap { tenant: Size, kept: Size, dead_ends: Set<List<Size>> = Set() }

// Returns the roster with every set full. One tenant's replacements can rule out another's, so
// when a tenant has no sets left to try, the one before it moves on to its next set.
pub fn refilled(take roster: Roster, seed: Int, budget: Size) -> Roster fails Refusal {
  claim if succeeds {
    result.has_workers_of(old roster) and is_extended(result, old roster)
  }

  claim if succeeds {
    every set in result.sets { set.size == result.limits.set_size }
  }

  spec start = roster
  var gaps = List<Gap>(), steps_left = budget
  for tenant, set in roster.sets {
    invariant every gap in gaps {
      gap.tenant < tenant
        and gap.kept != start.limits.set_size
        and gap.kept == start.sets[gap.tenant].size
    }

    invariant every i in 0..gaps.size {
      every j in 0..i { gaps[j].tenant < gaps[i].tenant }
    }

    invariant every each in 0..tenant {
      start.sets[each].size == start.limits.set_size or any gap in gaps { gap.tenant == each }
    }

    if set.size != roster.limits.set_size { gaps.push(Gap { tenant, kept: set.size }) }
  }

  // If a tenant is stuck whatever the others take, there's no need to try all their combinations.
  for gap in gaps {
    invariant roster.has_workers_of(start) and roster.sets == start.sets

    if not advance(edit roster, gap, seed, edit steps_left) { fail :ruled_out }
    kept = take_back_kept(edit roster, gap)
    roster.give(gap.tenant, kept)
  }

  var at = 0
  spec first = gaps  // Only the dead ends change from here on.
  while at < gaps.size {
    invariant roster.has_workers_of(start) and is_extended(roster, start)
    invariant every i in 0..at { roster.sets[first[i].tenant].size == start.limits.set_size }
    invariant every tenant, set in start.sets {
      roster.sets[tenant] == set or any gap in first { gap.tenant == tenant }
    }

    decreases (steps_left, at)

    if advance(edit roster, gaps[at], seed, edit steps_left) {
      at += 1
    } else {
      if at == 0 { fail :ruled_out }
      gaps[at].dead_ends.clear()
      at -= 1
      gaps[at].dead_ends.add(roster.sets[gaps[at].tenant])
    }
  }

  roster
}

// Gives a tenant the first full set that isn't a dead end. If there's none, this leaves it with the
// workers that it kept, and returns false.
fn advance(edit roster: Roster, gap: Gap, seed: Int, edit steps_left: Size) -> Bool fails Refusal {
  proved require gap.tenant < roster.sets.size and gap.kept <= roster.sets[gap.tenant].size
  spec before = old roster.sets[gap.tenant][..gap.kept]
  claim roster.has_workers_of(old roster) and steps_left <= old steps_left
  claim if succeeds and result and gap.kept != roster.limits.set_size {
    steps_left < old steps_left
  }

  claim if succeeds {
    roster.sets.size == old roster.sets.size
      and roster.sets == (old roster.sets).with_item_at(gap.tenant, roster.sets[gap.tenant])
      and before.is_prefix_of(roster.sets[gap.tenant])
      and roster.sets[gap.tenant].size == if result { roster.limits.set_size } else { gap.kept }
  }

  kept = take_back_kept(edit roster, gap)

  // The search is run again from its start, since keeping one for each tenant would take too much
  // memory.
  var search = Search(roster, kept, random.stream(seed, gap.tenant))
  loop {
    invariant gap.kept == roster.limits.set_size
      or search.needs_a_step(roster)
      or steps_left < old steps_left

    decreases (steps_left, search.branch_count())

    set = search.next(roster, edit steps_left) catch :ruled_out { break }
    if not gap.dead_ends.has(set) {
      roster.give(gap.tenant, set)
      return true
    }
  }

  roster.give(gap.tenant, kept)
  false
}

// Leaves a tenant with no workers, and returns those that it kept. A search adds its own after
// them.
fn take_back_kept(edit roster: Roster, gap: Gap) -> List<Size> {
  proved require gap.tenant < roster.sets.size and gap.kept <= roster.sets[gap.tenant].size
  claim result == old roster.sets[gap.tenant][..gap.kept] and roster.fits(result)
  claim roster.sets == (old roster.sets).with_item_at(gap.tenant, [])
    and roster.has_workers_of(old roster)

  set = roster.take_back(gap.tenant)
  set[..gap.kept]
}

// Whether each tenant still has all the workers that it had.
pub spec fn is_extended(after: Roster, before: Roster) -> Bool {
  after.sets.size == before.sets.size
    and every tenant, set in before.sets { set.is_prefix_of(after.sets[tenant]) }
}
