// Fills the places that retired workers have left in the tenants' sets.

part displace, trail, proofs/refill

import random { Rng }
import ./counting { is_subset, overlap }
import ./patience { Patience }
import ./roster as rosters { Roster, builds_on, count_shared, is_spread }
import ./search { Refusal, Search, steps_taken }
import ./span { try_to_span }
import ./wanted { Wanted, is_among }

// A tenant whose set is short, since it has only `kept` workers left.
type Gap { tenant: Size, kept: Size }

// Returns the roster with every set full. Only then does it spend steps on having the sets span.
pub fn refilled(take roster: Roster, seed: Int, budget: Size) -> Roster fails Refusal {
  proved require every set in roster.sets { set.size <= roster.limits.set_size }
  claim if succeeds { is_filled_from(result, old roster) }
  claim if succeeds and steps_taken() < budget {
    every tenant, kept in old roster.sets {
      kept.size == result.limits.set_size or result.spans_if_it_can(tenant, kept)
    }
  }

  claim if fails :ruled_out {
    every plan: List<List<Size>> { not is_refill(plan, old roster) }
  }

  claim steps_taken() <= budget and if fails :out_of_budget { steps_taken() == budget }

  spec start = roster
  gaps = gaps_in(roster)
  var steps_left = budget
  fill_gaps(edit roster, gaps, seed, edit steps_left)
  span_gaps(edit roster, gaps, seed, edit steps_left, proof_only(start))
  roster
}

// Goes forward and backs up until every gap is filled. If that takes long, it tries displacing too.
fn fill_gaps(edit roster: Roster, gaps: [Gap], seed: Int, edit steps_left: Size) fails Refusal {
  proved require are_gaps_of(gaps, roster)
  claim steps_taken() <= old steps_left
  claim steps_left + steps_taken() == old steps_left and if fails :out_of_budget { steps_left == 0 }
  claim if succeeds { is_filled_from(roster, old roster) }
  claim if fails :ruled_out {
    every plan: List<List<Size>> { not is_refill(plan, old roster) }
  }

  // Trying each tenant alone takes a step for each place. Where those steps may be needed to have
  // the sets span, it's put off until a tenant is stuck.
  is_put_off = roster.is_spanning_optional()
  if not is_put_off { try_each_alone(edit roster, gaps, seed, edit steps_left) }

  var trail = Trail(roster, gaps), rng = random.new(seed)
  if trail.go_forward(edit roster, seed, edit steps_left) { return }
  if is_put_off {
    var unfilled = trail.unfilled(roster)
    try_each_alone(edit unfilled, gaps[trail.at..], seed, edit steps_left)
  }

  loop {
    invariant trail.is_stuck(roster) and steps_left + steps_taken() == old steps_left
    decreases steps_left + trail.at

    measure = steps_left + trail.at
    if trail.patience.has_run_out() {
      trail.patience.renew()
      unfilled = trail.unfilled(roster)
      if filled_by_displacing(roster, unfilled, seed, edit rng, edit steps_left) is some(filled) {
        roster = filled
        return
      }
    }

    trail.back_up(roster)
    if trail.go_forward(edit roster, seed, edit steps_left) { return }

    // Each gap that it goes forward takes a step. This tells `stet add`, which doesn't use claims
    // to see that a loop ends.
    if steps_left + trail.at >= measure { never }
  }
}

// Has each filled gap span if it can. A tenant that moves can make room for one that was tried
// before it, so this goes round until nobody moves.
fn span_gaps(
  edit roster: Roster,
  gaps: [Gap],
  seed: Int,
  edit steps_left: Size,
  start: ProofOnly<Roster>,
) {
  proved require are_gaps_of(gaps, start) and is_filled_from(roster, start)
  claim steps_taken() <= old steps_left
  claim is_filled_from(roster, start) and steps_left + steps_taken() == old steps_left
  claim steps_left == 0 or every tenant, kept in start.sets {
    kept.size == roster.limits.set_size or roster.spans_if_it_can(tenant, kept)
  }

  if not roster.is_spanning_optional() { return }
  loop {
    invariant is_filled_from(roster, start) and steps_left + steps_taken() == old steps_left
    decreases steps_left

    steps_before = steps_left
    var has_moved = false
    for at, gap in gaps {
      invariant is_filled_from(roster, start) and steps_left + steps_taken() == old steps_left
      invariant steps_left + Int(has_moved) <= steps_before
      invariant has_moved
        or steps_left == 0
        or every done in gaps[..at] { roster.spans_if_it_can(done.tenant, start.sets[done.tenant]) }

      prove roster.sets[gap.tenant][..gap.kept] == start.sets[gap.tenant]
      if try_to_span(edit roster, gap.tenant, gap.kept, seed, edit steps_left) { has_moved = true }
    }

    if not has_moved { return }

    // A move takes a step. As in fill_gaps, this is for `stet add`.
    if steps_left >= steps_before { never }
  }
}

fn gaps_in(roster: Roster) -> List<Gap> {
  proved require every set in roster.sets { set.size <= roster.limits.set_size }
  claim are_gaps_of(result, roster)

  var gaps = List<Gap>()
  for tenant, set in roster.sets {
    if set.size != roster.limits.set_size { gaps.push(Gap { tenant, kept: set.size }) }
  }

  gaps
}

// If a tenant is stuck whatever the others take, there's no need to try all their combinations.
fn try_each_alone(edit roster: Roster, gaps: [Gap], seed: Int, edit steps_left: Size)
    fails Refusal {
  proved require every gap in gaps { gap.is_in(roster) }
  claim steps_taken() <= old steps_left
  claim steps_left + steps_taken() == old steps_left and if fails :out_of_budget { steps_left == 0 }
  claim if succeeds {
    roster.has_workers_of(old roster) and roster.sets == old roster.sets
  }

  claim if fails :ruled_out {
    every plan: List<List<Size>> { not is_refill(plan, old roster) }
  }

  for gap in gaps {
    invariant roster.has_workers_of(old roster) and roster.sets == old roster.sets
    invariant steps_left + steps_taken() == old steps_left

    if not advance(edit roster, gap, seed, edit steps_left) { fail :ruled_out }

    unfill(edit roster, gap)
  }
}

// Gives a tenant the first full set that isn't a dead end. If there's none, this leaves it with the
// workers that it kept, and returns false.
fn advance(
  edit roster: Roster,
  gap: Gap,
  seed: Int,
  edit steps_left: Size,
  dead_ends: Set<List<Size>> = Set(),
) -> Bool fails Refusal {
  proved require gap.tenant < roster.sets.size and gap.kept <= roster.sets[gap.tenant].size
  proved require gap.kept < roster.limits.set_size
  spec before = old roster.sets[gap.tenant][..gap.kept]
  claim roster.has_workers_of(old roster) and steps_left <= old steps_left
  claim steps_taken() <= old steps_left
  claim steps_left + steps_taken() == old steps_left and if fails :out_of_budget { steps_left == 0 }
  claim if succeeds and result { steps_left < old steps_left }
  claim if fails { fails :out_of_budget }
  claim if succeeds {
    roster.sets.size == old roster.sets.size
      and roster.sets == (old roster.sets).with_item_at(gap.tenant, roster.sets[gap.tenant])
      and before.is_prefix_of(roster.sets[gap.tenant])
      and builds_on(roster.sets[gap.tenant], before, roster.draining)
      and roster.sets[gap.tenant].size == if result { roster.limits.set_size } else { gap.kept }
  }

  claim if succeeds and not result {
    every plan: List<List<Size>> {
      if is_refill(plan, roster) { is_among(plan[gap.tenant], dead_ends) }
    }
  }

  kept = take_back_kept(edit roster, gap)
  spec emptied = roster

  // The search is run again from its start, since keeping one for each tenant would take too much
  // memory.
  var search = Search(roster, kept, random.stream(seed, gap.tenant))
  set = search.next(roster, edit steps_left, Wanted { skipped: dead_ends }) catch :ruled_out {
    roster.give(gap.tenant, kept)
    prove every plan: List<List<Size>> {
      if is_refill(plan, roster) { is_among(plan[gap.tenant], dead_ends) }
    } by {
      planned_set_fits(emptied, roster, plan, gap.tenant)
    }

    return false
  }

  roster.give(gap.tenant, set)
  true
}

// Leaves a tenant with just the workers that it kept.
fn unfill(edit roster: Roster, gap: Gap) {
  proved require gap.tenant < roster.sets.size and gap.kept <= roster.sets[gap.tenant].size
  claim roster.has_workers_of(old roster)
  claim roster.sets
    == (old roster.sets).with_item_at(gap.tenant, old roster.sets[gap.tenant][..gap.kept])

  kept = take_back_kept(edit roster, gap)
  roster.give(gap.tenant, kept)
}

// Leaves a tenant with no workers, and returns those that it kept. A search adds its own after
// them.
fn take_back_kept(edit roster: Roster, gap: Gap) -> List<Size> {
  proved require gap.tenant < roster.sets.size and gap.kept <= roster.sets[gap.tenant].size
  claim result == old roster.sets[gap.tenant][..gap.kept] and roster.fits(result)
  claim roster.sets == (old roster.sets).with_item_at(gap.tenant, [])
    and roster.has_workers_of(old roster)

  set = roster.take_back(gap.tenant)
  set[..gap.kept]
}

// Whether each tenant still has all the workers that it had, and no other that's draining.
pub spec fn is_extended(after: Roster, before: Roster) -> Bool {
  after.sets.size == before.sets.size and every tenant, set in before.sets {
    set.is_prefix_of(after.sets[tenant]) and builds_on(after.sets[tenant], set, before.draining)
  }
}

// Whether the rosters only differ in that every set has been filled up.
pub spec fn is_filled_from(after: Roster, before: Roster) -> Bool {
  after.has_workers_of(before)
    and is_extended(after, before)
    and every set in after.sets { set.size == after.limits.set_size }
}

// Whether a plan, which is a set for each tenant, would fill every set and keep to the limits,
// without adding a draining worker.
pub spec fn is_refill(plan: [List<Size>], roster: Roster) -> Bool {
  opaque

  plan.size == roster.sets.size
    and (every tenant, set in plan {
      set.size == roster.limits.set_size
        and is_spread(roster.limits, roster.zone_of, set)
        and builds_on(set, roster.sets[tenant], roster.draining)
    })
    and every tenant, set in plan {
      every other, other_set in plan {
        other == tenant or overlap(set, other_set) <= roster.limits.max_shared
      }
    }
}
