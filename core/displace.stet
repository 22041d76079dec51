// The tenant that took a stuck one's room may have been filled long before, and backing up that far
// tries every combination of those in between. Displacing goes straight to it, but can't show that
// there's no way to fill every set.

part of refill

// How many times a stuck tenant may displace others, before the search goes back to backing up.
const displacements_in_a_row = 1000

// Fills the short sets one by one. A tenant that's stuck takes any set that it could have had in
// the unfilled roster, and those whose replacements are in its way have to look again.
fn filled_by_displacing(
  take roster: Roster,
  take unfilled: Roster,
  seed: Int,
  edit rng: Rng,
  edit steps_left: Size,
) -> Roster? fails Refusal {
  proved require is_partly_filled_from(roster, unfilled)
  claim steps_taken() <= old steps_left
  claim steps_left + steps_taken() == old steps_left and steps_left <= old steps_left
  claim if fails { fails :out_of_budget and steps_left == 0 }
  claim if succeeds and result is some(filled) { is_filled_from(filled, old unfilled) }

  spec start = unfilled
  gaps = gaps_in(unfilled)
  var waiting = gaps.filter(gap => roster.sets[gap.tenant].size < roster.limits.set_size)
  var turns_left: Size = displacements_in_a_row
  while waiting.pop() is some(gap) {
    invariant unfilled.has_workers_of(start) and unfilled.sets == start.sets
    invariant is_partly_filled_from(roster, start)
    invariant every each in waiting { each.is_in(start) }
    invariant every tenant, set in roster.sets {
      set.size == start.limits.set_size or has_tenant(waiting, tenant)
    }

    invariant steps_left + steps_taken() == old steps_left and steps_left <= old steps_left
    decreases (turns_left, waiting.size)

    prove roster.sets[gap.tenant][..gap.kept] == start.sets[gap.tenant]
    if advance(edit roster, gap, seed, edit steps_left) { continue }
    if turns_left == 0 { return none }
    turns_left -= 1

    prove is_partly_filled_from(roster, start)
    set = try guess_alone(edit unfilled, gap, edit rng, edit steps_left)
    waiting.append(displace(edit roster, gap.tenant, set, gaps, proof_only(start)))
  }

  roster
}

// It has to be a guess, or two tenants could keep taking the least used worker from each other.
fn guess_alone(
  edit unfilled: Roster,
  gap: Gap,
  edit rng: Rng,
  edit steps_left: Size,
) -> List<Size>? {
  proved require gap.is_in(unfilled)
  claim unfilled.has_workers_of(old unfilled) and unfilled.sets == old unfilled.sets
  claim steps_taken() <= old steps_left
  claim steps_left + steps_taken() == old steps_left and steps_left <= old steps_left
  claim if result is some(set) { could_take(old unfilled, gap.tenant, set) }

  kept = unfilled.take_back(gap.tenant)
  var search = Search(unfilled, kept, random.new(rng.next()))
  set = search.guess(unfilled, edit steps_left)
  unfilled.give(gap.tenant, kept)
  set
}

// Gives a tenant this set, and returns the gaps that had to be opened again to make room for it.
fn displace(
  edit roster: Roster,
  tenant: Size,
  set: [Size],
  gaps: [Gap],
  start: ProofOnly<Roster>,
) -> List<Gap> {
  proved require is_partly_filled_from(roster, start) and could_take(start, tenant, set)
  proved require are_gaps_of(gaps, start)
  claim is_partly_filled_from(roster, start) and roster.sets[tenant] == set
  claim every gap in result { gap.is_in(start) }
  claim every other, its in roster.sets {
    other == tenant or its == (old roster.sets)[other] or has_tenant(result, other)
  }

  _ = roster.take_back(tenant)
  var displaced = List<Gap>()
  for at, gap in gaps {
    invariant roster.has_workers_of(start) and roster.sets.size == start.sets.size
    invariant roster.sets[tenant].is_empty() and every each in displaced { each.is_in(start) }
    invariant every other, its in roster.sets {
      other == tenant
        or its == (old roster.sets)[other]
        or (its == start.sets[other] and has_tenant(displaced, other))
    }

    invariant every done in gaps[..at] {
      overlap(set, roster.sets[done.tenant]) <= start.limits.max_shared
    }

    if count_shared(set, roster.sets[gap.tenant]) > roster.limits.max_shared {
      prove gap.tenant != tenant
      prove roster.sets[gap.tenant][..gap.kept] == start.sets[gap.tenant]
      unfill(edit roster, gap)
      displaced.push(gap)
    }
  }

  prove every other, its in roster.sets {
    other == tenant or its == start.sets[other] or has_tenant(gaps, other)
  }

  prove roster.fits(set)
  roster.give(tenant, set)
  displaced
}
