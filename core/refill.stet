// Fills the places that retired workers have left in the tenants' sets.

import random
import ./roster { Roster }
import ./search { Refusal, Search }

// A tenant whose set is short. It had `kept` workers left, and has been given `tried` full sets.
type Gap { tenant: Size, kept: Size, tried: Size = 0 }

// Returns the roster with every set full. One tenant's replacements can rule out another's, so
// when a tenant has no sets left to try, the one before it moves on to its next set.
pub fn refilled(take roster: Roster, seed: Int, budget: Size) -> Roster fails Refusal {
  var gaps = List<Gap>(), steps_left = budget
  for tenant, set in roster.sets {
    if set.size < roster.limits.set_size { gaps.push(Gap { tenant, kept: set.size }) }
  }

  // If a tenant is stuck whatever the others take, there's no need to try all their combinations.
  for gap in gaps {
    if not advance(edit roster, gap, seed, edit steps_left) { fail :ruled_out }
    roster.give(gap.tenant, roster.take_back(gap.tenant)[..gap.kept])
  }

  var at = 0
  while at < gaps.size {
    if advance(edit roster, gaps[at], seed, edit steps_left) {
      gaps[at].tried += 1
      at += 1
    } else {
      if at == 0 { fail :ruled_out }
      gaps[at].tried = 0
      at -= 1
    }
  }

  roster
}

// Gives a tenant the first full set that it hasn't tried. If there's none, this leaves it with the
// workers that it kept, and returns false.
fn advance(edit roster: Roster, gap: Gap, seed: Int, edit steps_left: Size) -> Bool fails Refusal {
  // A search adds its workers after the kept ones.
  kept = roster.take_back(gap.tenant)[..gap.kept]

  // The search is run again from its start, since keeping one for each tenant would take too much
  // memory. It finds the same sets in the same order, as the tenants before this one haven't moved.
  var search = Search(roster, kept, random.stream(seed, gap.tenant))
  for _ in 0..gap.tried { _ = search.next(roster, edit steps_left) }
  set = search.next(roster, edit steps_left) catch :ruled_out {
    roster.give(gap.tenant, kept)
    return false
  }

  roster.give(gap.tenant, set)
  true
}
