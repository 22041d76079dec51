// Looks for a set by luck, which can be far quicker than backing up, but rules nothing out.

part of search

// Two in three of these are purely random. If one in twenty of those fits, they all miss about one
// time in 30,000.
const guesses_in_a_row = 300

type GuessKind = purely_random | scarce_first

// Taking the scarce workers first helps a lot if the zones are uneven, but can hurt if not. So only
// every third guess does.
fn kind_of_guess(count: Size) -> GuessKind {
  if count % 3 == 2 { :scarce_first } else { :purely_random }
}

// Looks for the kind of set that `next` does, by a run of guesses.
pub fn Search.guess(
  edit self,
  roster: Roster,
  edit steps_left: Size,
  wanted: Wanted = Wanted {},
) -> List<Size>? {
  proved require @start.is_sound_with(roster, @kept)
  claim identical(self, Search { ..old self, rng: @rng })
  claim steps_taken() <= old steps_left
  claim steps_left <= old steps_left and steps_left + steps_taken() == old steps_left
  claim if result is some(set) {
    is_answer(set, roster, @kept, wanted) and steps_left < old steps_left
  }

  for count in 0..guesses_in_a_row {
    invariant steps_left <= old steps_left and steps_left + steps_taken() == old steps_left

    set = @one_guess(roster, edit steps_left, wanted, kind_of_guess(count)) else continue

    // A guess has its workers in any order.
    if not wanted.skipped.any(other => count_shared(other, set) == set.size) { return set }
  }

  none
}

// Adds workers at random, however busy they are, and never backs up.
fn Search.one_guess(
  edit self,
  roster: Roster,
  edit steps_left: Size,
  wanted: Wanted,
  kind: GuessKind,
) -> List<Size>? {
  proved require @start.is_sound_with(roster, @kept)
  claim identical(self, Search { ..old self, rng: @rng })
  claim steps_taken() <= old steps_left
  claim steps_left <= old steps_left and steps_left + steps_taken() == old steps_left
  claim if result is some(set) {
    is_answer(set, roster, @kept, wanted) and steps_left < old steps_left
  }

  if @start.candidates.is_empty() { return none }
  var branch = copy @start
  while branch.is_promising(roster, wanted) {
    invariant branch.is_sound_with(roster, @kept)
    invariant steps_left <= old steps_left and steps_left + steps_taken() == old steps_left
    invariant branch.chosen.size < roster.limits.set_size or steps_left < old steps_left
    decreases steps_left

    if branch.chosen.size == roster.limits.set_size { return branch.chosen }
    if steps_left == 0 { break }
    steps_left -= 1
    candidates = match kind {
      :scarce_first => branch.next_to_try(roster, wanted)
      :purely_random => branch.required_candidates(roster, wanted) else copy branch.candidates
    }

    worker = pick(roster, candidates, :at_random, edit @rng)
    branch = branch.with_worker(roster, worker)
  }

  none
}
