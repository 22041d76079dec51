// Fills the gaps in order. One tenant's replacements can rule out another's, so when a tenant has
// no sets left to try, the trail backs up, and the one before it moves on to its next set.

part of refill

type Trail {
  gaps: List<Gap>,
  // For each gap, the full sets that left no way to fill the later ones, given what the earlier
  // ones have now.
  dead_ends: List<Set<List<Size>>>,
  // The gap whose turn it is. Those before it are filled.
  at: Size = 0,
  // How many gaps have ever been filled. Patience isn't spent on filling one for the first time.
  furthest: Size = 0,
  patience: Patience = Patience(),
  // The roster before any gap was filled.
  start: ProofOnly<Roster>,
}

fn Trail.new(roster: Roster, gaps: [Gap]) -> Trail {
  proved require are_gaps_of(gaps, roster)
  claim result.is_sound(roster) and identical(result.start, roster) and result.gaps == gaps

  dead_ends = List.filled(gaps.size, Set<List<Size>>())
  Trail { gaps, dead_ends, start: proof_only(roster) }
}

// Fills gaps until they're all full, and returns true, or until a tenant is stuck. If that's the
// first, there's nobody to back up to, so every way to fill them is ruled out.
fn Trail.go_forward(edit self, edit roster: Roster, seed: Int, edit steps_left: Size) -> Bool
    fails Refusal {
  proved require @is_sound(roster)
  claim steps_taken() <= old steps_left
  claim steps_left + steps_taken() == old steps_left and if fails :out_of_budget { steps_left == 0 }
  claim steps_left + @at <= old steps_left + old @at
  claim if succeeds {
    if result { is_filled_from(roster, @start) } else { @is_stuck(roster) }
  }

  claim if fails :ruled_out {
    every plan: List<List<Size>> { not is_refill(plan, @start) }
  }

  while @at < @gaps.size {
    // No way to fill every gap has been lost.
    invariant @is_sound(roster)
    invariant steps_left + steps_taken() == old steps_left

    // Filling a gap takes a step, which is why fill_gaps ends.
    invariant steps_left + @at <= old steps_left + old @at
    decreases @gaps.size - @at

    spec before = roster
    steps_before = steps_left
    is_filled = advance(edit roster, @gaps[@at], seed, edit steps_left, @dead_ends[@at])
    proof advancing_keeps_sound(self, before, roster)
    if is_filled and @at == @furthest {
      @furthest = @at + 1
    } else {
      @patience.spend(steps_before - steps_left)
    }

    if not is_filled {
      proof stuck_plans_differ(self, roster)
      if @at == 0 { fail :ruled_out }
      return false
    }

    @at += 1
  }

  true
}

// Makes a dead end of the set that the tenant before the stuck one has, and gives it another turn.
fn Trail.back_up(edit self, roster: Roster) {
  proved require @is_stuck(roster)
  claim @is_sound(roster) and @at == old @at - 1

  // No plan has all the earlier sets, so ruling out the last of them loses none. The stuck tenant's
  // own dead ends only held beside that set.
  @dead_ends[@at].clear()
  @at -= 1
  @dead_ends[@at].add(roster.sets[@gaps[@at].tenant])
}

// Returns the roster as it was before any gap was filled.
fn Trail.unfilled(self, take roster: Roster) -> Roster {
  proved require @is_stuck(roster)
  claim result.has_workers_of(@start) and result.sets == @start.sets

  for done in 0..@at {
    invariant roster.has_workers_of(@start) and roster.sets.size == @start.sets.size
    invariant every tenant, set in @start.sets {
      roster.sets[tenant] == set
        or (roster.sets[tenant] == (old roster.sets)[tenant]
          and has_tenant(@gaps[done..@at], tenant))
    }

    unfill(edit roster, @gaps[done])
  }

  roster
}
