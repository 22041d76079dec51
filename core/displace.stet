// The tenant that took a stuck one's room may have been filled long before, and backing up that far
// tries every combination of those in between. Displacing goes straight to it, but can't show that
// there's no way to fill every set.

part of refill

// How many times a stuck tenant may displace others, before the search goes back to backing up.
const displacements_in_a_row = 1000

// Fills the short sets one by one. A tenant that's stuck takes any set that it could have had in
// the unfilled roster, and those whose replacements are in its way have to look again.
fn filled_by_displacing(
  take roster: Roster,
  take unfilled: Roster,
  seed: Int,
  edit rng: Rng,
  edit steps_left: Size,
) -> Roster? fails Refusal {
  gaps = gaps_in(unfilled)
  var waiting = gaps.filter(gap => roster.sets[gap.tenant].size < roster.limits.set_size)
  for _ in 0..displacements_in_a_row {
    stuck = fill_until_stuck(edit roster, edit waiting, seed, edit steps_left) else return roster
    set = try guess_alone(edit unfilled, stuck, edit rng, edit steps_left)

    _ = roster.take_back(stuck.tenant)
    for gap in gaps {
      if count_shared(set, roster.sets[gap.tenant]) > roster.limits.max_shared {
        unfill(edit roster, gap)
        waiting.push(gap)
      }
    }

    roster.give(stuck.tenant, set)
  }

  none
}

// Fills the waiting tenants' sets, from the last. Returns the first that it can't, if there is one.
fn fill_until_stuck(
  edit roster: Roster,
  edit waiting: List<Gap>,
  seed: Int,
  edit steps_left: Size,
) -> Gap? fails Refusal {
  while waiting.pop() is some(gap) {
    if not advance(edit roster, gap, seed, edit steps_left) { return gap }
  }

  none
}

// It has to be a guess, or two tenants could keep taking the same least used worker from each
// other.
fn guess_alone(
  edit unfilled: Roster,
  gap: Gap,
  edit rng: Rng,
  edit steps_left: Size,
) -> List<Size>? {
  kept = unfilled.take_back(gap.tenant)
  var search = Search(unfilled, kept, random.new(rng.next()))
  set = search.guess(unfilled, edit steps_left)
  unfilled.give(gap.tenant, kept)
  set
}

fn with_only_kept(take roster: Roster, gaps: [Gap]) -> Roster {
  for gap in gaps { unfill(edit roster, gap) }
  roster
}
