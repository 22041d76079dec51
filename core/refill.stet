// Fills the places that retired workers have left in the tenants' sets.

part displace, proofs/refill

import random { Rng }
import ./counting { is_subset, overlap }
import ./patience { Patience }
import ./roster as rosters { Limits, Roster, builds_on, count_shared, is_spread }
import ./search { Refusal, Search, steps_taken }
import ./span { try_to_span }
import ./wanted { Wanted, is_among }

// A tenant whose set is short, since it has only `kept` workers left. Its dead ends are the full
// sets that left no way to fill the later tenants, given what the earlier ones have now.
type Gap { tenant: Size, kept: Size, dead_ends: Set<List<Size>> = Set() }

// Returns the roster with every set full. Only then does it spend steps on having the sets span.
pub fn refilled(take roster: Roster, seed: Int, budget: Size) -> Roster fails Refusal {
  proved require every set in roster.sets { set.size <= roster.limits.set_size }
  claim if succeeds { is_filled_from(result, old roster) }
  claim if succeeds and steps_taken() < budget {
    every tenant, kept in old roster.sets {
      kept.size == result.limits.set_size or result.spans_if_it_can(tenant, kept)
    }
  }

  claim if fails :ruled_out {
    every plan: List<List<Size>> { not is_refill(plan, old roster) }
  }

  claim steps_taken() <= budget and if fails :out_of_budget { steps_taken() == budget }

  spec start = roster
  gaps = gaps_in(roster)
  var steps_left = budget
  fill_gaps(edit roster, gaps, seed, edit steps_left)
  if not roster.is_spanning_optional() { return roster }

  // A tenant that moves can make room for one that was tried before it, so this goes round until
  // nobody moves.
  loop {
    invariant is_filled_from(roster, start) and steps_left + steps_taken() == budget
    decreases steps_left

    steps_before = steps_left
    var has_moved = false
    for at, gap in gaps {
      invariant is_filled_from(roster, start) and steps_left + steps_taken() == budget
      invariant steps_left + Int(has_moved) <= steps_before
      invariant has_moved
        or steps_left == 0
        or every done in gaps[..at] { roster.spans_if_it_can(done.tenant, start.sets[done.tenant]) }

      prove roster.sets[gap.tenant][..gap.kept] == start.sets[gap.tenant]
      if try_to_span(edit roster, gap.tenant, gap.kept, seed, edit steps_left) { has_moved = true }
    }

    if not has_moved { return roster }

    // A move takes a step. This tells `stet add`, which doesn't use claims to see that a loop ends.
    if steps_left >= steps_before { never }
  }
}

// One tenant's replacements can rule out another's, so when a tenant has no sets left to try, the
// one before it moves on to its next set. If that takes long, it also tries displacing.
fn fill_gaps(edit roster: Roster, take gaps: List<Gap>, seed: Int, edit steps_left: Size)
    fails Refusal {
  proved require are_gaps_up_to(gaps, roster, roster.sets.size)
  claim steps_left + steps_taken() == old steps_left and if fails :out_of_budget { steps_left == 0 }
  claim if succeeds { is_filled_from(roster, old roster) }
  claim if fails :ruled_out {
    every plan: List<List<Size>> { not is_refill(plan, old roster) }
  }

  spec start = roster

  // Trying each tenant alone takes a step for each place. Where those steps may be needed to have
  // the sets span, it's put off until a tenant is stuck.
  var untried: Roster? = none
  if roster.is_spanning_optional() {
    untried = copy roster
  } else {
    try_each_alone(edit roster, gaps, seed, edit steps_left)
  }

  // Patience is only spent on steps that fill nobody for the first time.
  var at = 0, furthest = 0, patience = Patience(), rng = random.new(seed)
  spec first = gaps  // Only the dead ends change from here on.
  while at < gaps.size {
    invariant roster.has_workers_of(start) and is_extended(roster, start)
    invariant every i in 0..at { roster.sets[first[i].tenant].size == start.limits.set_size }
    invariant gaps.size == first.size and every i, gap in gaps {
      gap.tenant == first[i].tenant
        and gap.kept == first[i].kept
        and (i <= at or gap.dead_ends.is_empty())
    }

    invariant every tenant, set in start.sets {
      roster.sets[tenant] == set or is_among_first(tenant, first, at + 1)
    }

    invariant every plan: List<List<Size>> {
      if is_refill(plan, start) { is_open(plan, roster.sets, gaps) }
    }

    invariant if untried is some(unfilled) {
      identical(unfilled, start) and every gap in gaps { gap.dead_ends.is_empty() }
    }

    invariant steps_left + steps_taken() == old steps_left
    decreases (steps_left, at)

    spec sets_before = roster.sets
    steps_before = steps_left
    is_filled = advance(edit roster, gaps[at], seed, edit steps_left)
    if is_filled and at == furthest {
      furthest = at + 1
    } else {
      patience.spend(steps_before - steps_left)
    }

    if not is_filled and at > 0 and edit untried is some(unfilled) {
      try_each_alone(edit unfilled, gaps[at..], seed, edit steps_left)
      untried = none
    }

    if not is_filled and at > 0 and patience.has_run_out() {
      patience.renew()
      unfilled = with_only_kept(roster, gaps, proof_only(start))
      if filled_by_displacing(roster, unfilled, seed, edit rng, edit steps_left) is some(filled) {
        roster = filled
        return
      }
    }

    // This is proved not to happen. It's here for `stet add`, which doesn't use claims to see that
    // a loop ends.
    prove steps_left + Int(is_filled) <= steps_before
    if steps_left + Int(is_filled) > steps_before { never }

    prove every plan: List<List<Size>> {
      if is_refill(plan, start) { is_open(plan, roster.sets, gaps) }
    } by {
      later_sets_dont_matter(plan, sets_before, roster.sets, gaps, at)
    }

    if is_filled {
      at += 1
    } else {
      prove roster.sets[gaps[at].tenant] == start.sets[gaps[at].tenant]
      prove every tenant, set in start.sets {
        roster.sets[tenant] == set or is_among_first(tenant, gaps, at)
      }

      // So the earlier tenants' sets are in no plan together.
      prove every plan: List<List<Size>> {
        if is_refill(plan, start) { at > 0 and not agrees(plan, roster.sets, gaps, at) }
      } by {
        prove gaps[at].tenant < plan.size
        prove if is_refill(plan, roster) { gaps[at].is_dead_end(plan[gaps[at].tenant]) }
        stuck_plan_differs(plan, start, roster, gaps, at)
      }

      if at == 0 { fail :ruled_out }
      spec gaps_before = gaps
      gaps[at].dead_ends.clear()
      at -= 1
      gaps[at].dead_ends.add(roster.sets[gaps[at].tenant])
      prove every plan: List<List<Size>> {
        if is_refill(plan, start) { is_open(plan, roster.sets, gaps) }
      } by {
        backing_up_keeps_open(plan, roster.sets, gaps_before, gaps, at)
      }
    }
  }
}

fn gaps_in(roster: Roster) -> List<Gap> {
  proved require every set in roster.sets { set.size <= roster.limits.set_size }
  claim are_gaps_up_to(result, roster, roster.sets.size)

  var gaps = List<Gap>()
  for tenant, set in roster.sets {
    if set.size != roster.limits.set_size { gaps.push(Gap { tenant, kept: set.size }) }
  }

  gaps
}

// If a tenant is stuck whatever the others take, there's no need to try all their combinations.
fn try_each_alone(edit roster: Roster, gaps: [Gap], seed: Int, edit steps_left: Size)
    fails Refusal {
  proved require every gap in gaps { gap.is_new_in(roster) }
  claim steps_left + steps_taken() == old steps_left and if fails :out_of_budget { steps_left == 0 }
  claim if succeeds {
    roster.has_workers_of(old roster) and roster.sets == old roster.sets
  }

  claim if fails :ruled_out {
    every plan: List<List<Size>> { not is_refill(plan, old roster) }
  }

  for gap in gaps {
    invariant roster.has_workers_of(old roster) and roster.sets == old roster.sets
    invariant steps_left + steps_taken() == old steps_left

    if not advance(edit roster, gap, seed, edit steps_left) {
      prove every plan: List<List<Size>> {
        if is_refill(plan, old roster) { is_refill(plan, roster) }
      }

      fail :ruled_out
    }

    unfill(edit roster, gap)
  }
}

// Gives a tenant the first full set that isn't a dead end. If there's none, this leaves it with the
// workers that it kept, and returns false.
fn advance(edit roster: Roster, gap: Gap, seed: Int, edit steps_left: Size) -> Bool fails Refusal {
  proved require gap.tenant < roster.sets.size and gap.kept <= roster.sets[gap.tenant].size
  proved require gap.kept < roster.limits.set_size
  spec before = old roster.sets[gap.tenant][..gap.kept]
  claim roster.has_workers_of(old roster) and steps_left <= old steps_left
  claim steps_left + steps_taken() == old steps_left and if fails :out_of_budget { steps_left == 0 }
  claim if succeeds and result { steps_left < old steps_left }
  claim if fails { fails :out_of_budget }
  claim if succeeds {
    roster.sets.size == old roster.sets.size
      and roster.sets == (old roster.sets).with_item_at(gap.tenant, roster.sets[gap.tenant])
      and before.is_prefix_of(roster.sets[gap.tenant])
      and builds_on(roster.sets[gap.tenant], before, roster.draining)
      and roster.sets[gap.tenant].size == if result { roster.limits.set_size } else { gap.kept }
  }

  claim if succeeds and not result {
    every plan: List<List<Size>> {
      if is_refill(plan, roster) { gap.is_dead_end(plan[gap.tenant]) }
    }
  }

  kept = take_back_kept(edit roster, gap)
  spec emptied = roster

  // The search is run again from its start, since keeping one for each tenant would take too much
  // memory.
  var search = Search(roster, kept, random.stream(seed, gap.tenant))
  set = search.next(roster, edit steps_left, Wanted { skipped: gap.dead_ends }) catch :ruled_out {
    roster.give(gap.tenant, kept)
    prove every plan: List<List<Size>> {
      if is_refill(plan, roster) { gap.is_dead_end(plan[gap.tenant]) }
    } by {
      planned_set_fits(emptied, roster, plan, gap.tenant)
    }

    return false
  }

  roster.give(gap.tenant, set)
  true
}

// Leaves a tenant with just the workers that it kept.
fn unfill(edit roster: Roster, gap: Gap) {
  proved require gap.tenant < roster.sets.size and gap.kept <= roster.sets[gap.tenant].size
  claim roster.has_workers_of(old roster)
  claim roster.sets
    == (old roster.sets).with_item_at(gap.tenant, old roster.sets[gap.tenant][..gap.kept])

  kept = take_back_kept(edit roster, gap)
  roster.give(gap.tenant, kept)
}

// Leaves a tenant with no workers, and returns those that it kept. A search adds its own after
// them.
fn take_back_kept(edit roster: Roster, gap: Gap) -> List<Size> {
  proved require gap.tenant < roster.sets.size and gap.kept <= roster.sets[gap.tenant].size
  claim result == old roster.sets[gap.tenant][..gap.kept] and roster.fits(result)
  claim roster.sets == (old roster.sets).with_item_at(gap.tenant, [])
    and roster.has_workers_of(old roster)

  set = roster.take_back(gap.tenant)
  set[..gap.kept]
}

// Whether each tenant still has all the workers that it had, and no other that's draining.
pub spec fn is_extended(after: Roster, before: Roster) -> Bool {
  after.sets.size == before.sets.size and every tenant, set in before.sets {
    set.is_prefix_of(after.sets[tenant]) and builds_on(after.sets[tenant], set, before.draining)
  }
}

// Whether the rosters only differ in that every set has been filled up.
pub spec fn is_filled_from(after: Roster, before: Roster) -> Bool {
  after.has_workers_of(before)
    and is_extended(after, before)
    and every set in after.sets { set.size == after.limits.set_size }
}

// Whether a plan, which is a set for each tenant, would fill every set and keep to the limits,
// without adding a draining worker.
pub spec fn is_refill(plan: [List<Size>], roster: Roster) -> Bool {
  fills(plan, roster.sets, roster.limits, roster.zone_of, roster.draining)
}

pub spec fn fills(
  plan: [List<Size>],
  sets: [List<Size>],
  limits: Limits,
  zone_of: [Size],
  draining: Set<Size>,
) -> Bool {
  opaque

  plan.size == sets.size
    and (every tenant, set in plan {
      set.size == limits.set_size
        and is_spread(limits, zone_of, set)
        and builds_on(set, sets[tenant], draining)
    })
    and every tenant, set in plan {
      every other, other_set in plan {
        other == tenant or overlap(set, other_set) <= limits.max_shared
      }
    }
}
