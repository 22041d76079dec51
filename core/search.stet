// Searches for a set of workers that fits beside those in a roster, trying lightly used workers
// first. A search that's long also guesses.

part guess, proofs/search

import random { Rng }
import ./counting { in_zone, is_distinct, is_subset, overlap }
import ./patience { Patience }
import ./roster as rosters { Roster, builds_on, count_shared }
import ./wanted { Quota, Wanted, is_among }

// Why a search found no workers.
pub type Refusal = ruled_out | out_of_budget

pub Refusal is Shown {
  fn text(self) -> Text {
    match self {
      :ruled_out => "every candidate was ruled out"
      :out_of_budget => "the budget ran out before every candidate was tried"
    }
  }
}

// How many workers have been picked to try, during the call that a claim is about.
//
// A claim such as `steps_taken() <= budget` has to hold all through a call, and not just at its
// end. So the functions under such a call claim their own limits, as well as what they spent.
// Otherwise the prover reads through them all, which takes minutes.
pub spec fn steps_taken() -> Int { pick.calls.size }

// Stands for every set that can be made by adding some of the candidates to the chosen workers.
type Branch { chosen: List<Size>, candidates: List<Size> }

// Whether any one candidate could be added without breaking a limit.
spec fn Branch.is_sound(self, roster: Roster) -> Bool {
  roster.fits(@chosen)
    and @chosen.size <= roster.limits.set_size
    and (@chosen.size < roster.limits.set_size or @candidates.is_empty())
    and every worker in @candidates { roster.fits(@chosen + [worker]) }
}

// Whether this is one of the sets that the branch stands for.
spec fn Branch.covers(self, set: [Size]) -> Bool {
  is_subset(@chosen, set) and every worker in set { @chosen.has(worker) or @candidates.has(worker) }
}

// Whether it's sound, and its sets have all the kept workers and no other that's draining.
spec fn Branch.is_sound_with(self, roster: Roster, kept: [Size]) -> Bool {
  @is_sound(roster)
    and kept.is_prefix_of(@chosen)
    and builds_on(@chosen, kept, roster.draining)
    and every worker in @candidates { not roster.draining.has(worker) }
}

// A search that's under way. The roster mustn't change until it's finished with.
pub type Search {
  // Where the search began, and where each guess does.
  start: Branch,
  branches: List<Branch>,
  rng: Rng,
  pub readonly kept: ProofOnly<List<Size>>,
}

pub spec fn Search.is_sound(self, roster: Roster) -> Bool {
  @start.is_sound_with(roster, @kept)
    and every branch in @branches { branch.is_sound_with(roster, @kept) }
}

// Whether the search has yet to find this set or rule it out.
pub spec fn Search.covers(self, set: [Size]) -> Bool {
  any branch in @branches { branch.covers(set) }
}

// Whether no set can be found without trying a worker.
pub spec fn Search.needs_a_step(self, roster: Roster) -> Bool {
  every branch in @branches { branch.chosen.size != roster.limits.set_size }
}

// Whether a search that began with the kept workers may return this set.
pub spec fn is_answer(set: [Size], roster: Roster, kept: [Size], wanted: Wanted) -> Bool {
  roster.fits_in_full(set)
    and kept.is_prefix_of(set)
    and builds_on(set, kept, roster.draining)
    and wanted.is_met_by(roster.zone_of, set)
}

// Starts a search for the sets that have all the kept workers, which have to fit the roster. It
// never adds a draining worker to those.
pub fn Search.new(roster: Roster, kept: [Size], take rng: Rng) -> Search {
  proved require roster.fits(kept) and kept.size <= roster.limits.set_size
  claim result.is_sound(roster) and result.kept == kept
  claim kept.size == roster.limits.set_size or result.needs_a_step(roster)
  claim every set: List<Size> {
    if roster.fits_in_full(set) and builds_on(set, kept, roster.draining) { result.covers(set) }
  }

  var branch = Branch.root(roster)
  for at, worker in kept {
    invariant branch.is_sound(roster) and branch.chosen == kept[..at]
    invariant every set: List<Size> {
      if roster.fits_in_full(set) and is_subset(kept, set) { branch.covers(set) }
    }

    proof rosters.subset_fits(roster, kept[..at] + [worker], kept)
    branch = branch.with_worker(roster, worker)
  }

  if not roster.draining.is_empty() {
    branch.candidates.retain(worker => not roster.draining.has(worker))
  }

  Search { start: branch, branches: [branch], rng, kept: proof_only(copy kept) }
}

// Finds a wanted set that this search hasn't found before, unless by a guess. Each worker that it
// tries takes one step, even for the quota.
pub fn Search.next(
  edit self,
  roster: Roster,
  edit steps_left: Size,
  wanted: Wanted = Wanted {},
) -> List<Size> fails Refusal {
  proved require @is_sound(roster)
  claim @is_sound(roster) and @kept == old @kept
  claim if succeeds { is_answer(result, roster, @kept, wanted) }
  claim if fails :ruled_out {
    every set: List<Size> {
      if roster.fits_in_full(set)
          and (old self).covers(set)
          and wanted.is_met_by(roster.zone_of, set) {
        is_among(set, wanted.skipped)
      }
    }
  }

  claim steps_left <= old steps_left
  claim steps_taken() <= old steps_left
  claim steps_left + steps_taken() == old steps_left and if fails :out_of_budget { steps_left == 0 }
  claim if succeeds and (old self).needs_a_step(roster) { steps_left < old steps_left }

  // A search that chooses which of a quota's workers to take mostly has to rule sets out, and would
  // only waste its steps on guesses.
  may_guess = not wanted.quota.is_short(@start.chosen)
  var patience = Patience(needed_steps: roster.limits.set_size)
  while @branches.pop() is some(branch) {
    invariant @is_sound(roster) and steps_left + steps_taken() == old steps_left
    invariant if (old self).needs_a_step(roster) {
      @needs_a_step(roster) or steps_left < old steps_left
    }

    invariant every set: List<Size> {
      if roster.fits_in_full(set)
          and (old self).covers(set)
          and wanted.is_met_by(roster.zone_of, set) {
        @covers(set) or is_among(set, wanted.skipped)
      }
    }

    decreases (steps_left, @branches.size)

    if not branch.is_promising(roster, wanted) { continue }
    if branch.chosen.size == roster.limits.set_size {
      if wanted.skipped.has(branch.chosen) { continue }
      return branch.chosen
    }

    if may_guess and patience.has_run_out() {
      patience.renew()
      if @guess(roster, edit steps_left, wanted) is some(set) {
        @branches.push(branch)
        return set
      }
    } else {
      patience.spend(1)
    }

    if steps_left == 0 {
      @branches.push(branch)
      fail :out_of_budget
    }

    // A set either has this worker or doesn't, and those that have it are tried first.
    steps_left -= 1
    worker = pick(roster, branch.next_to_try(roster, wanted), :least_used, edit @rng)
    prove branch.candidates.has(worker) and not roster.draining.has(worker)
    prove builds_on(branch.chosen + [worker], @kept, roster.draining)
    @branches.push(branch.without_worker(worker))
    prove @is_sound(roster)
    @branches.push(branch.with_worker(roster, worker))
  }

  fail :ruled_out
}

fn Branch.root(roster: Roster) -> Branch {
  claim result.is_sound(roster) and result.chosen.is_empty()
  claim every set: List<Size> {
    if roster.fits(set) { result.covers(set) }
  }

  var candidates = List<Size>()
  for worker in 0..roster.worker_count() {
    invariant every each in 0..worker {
      candidates.has(each) or (roster.limits.max_shared == 0 and roster.tenants_of[each].size > 0)
    }

    if roster.limits.max_shared > 0 or roster.load(worker) == 0 { candidates.push(worker) }
  }

  prove every set: List<Size> {
    if roster.fits(set) {
      every worker in set {
        if roster.tenants_of[worker].size > 0 {
          overlap(set, roster.sets[roster.tenants_of[worker].keys()[0]]) > 0
        }
      }
    }
  }

  Branch { chosen: [], candidates }
}

fn Branch.without_worker(self, worker: Size) -> Branch {
  Branch { chosen: @chosen, candidates: @candidates.filter(other => other != worker) }
}

// Chooses a candidate, and drops the others that could no longer be added.
fn Branch.with_worker(take self, roster: Roster, worker: Size) -> Branch {
  proved require @is_sound(roster) and roster.fits(@chosen + [worker])
  proved require @chosen.size < roster.limits.set_size
  claim result.is_sound(roster) and result.chosen == old @chosen + [worker]
  claim is_subset(result.candidates, old @candidates)
  claim every set: List<Size> {
    if roster.fits_in_full(set) and (old self).covers(set) and set.has(worker) {
      result.covers(set)
    }
  }

  spec before = self
  chosen = @chosen + [worker]
  if chosen.size == roster.limits.set_size {
    prove every set: List<Size> {
      if set.size == chosen.size and is_subset(chosen, set) { is_subset(set, chosen) }
    } by {
      pigeonhole(chosen, each => each, set)
    }

    return Branch { chosen, candidates: [] }
  }

  is_barred = barred_workers(roster, chosen, worker)
  zone_counts = roster.count_by_zone(chosen)
  candidates = @candidates.filter(other => {
    other != worker
      and not is_barred[other]
      and zone_counts[roster.zone_of[other]] < roster.limits.max_per_zone
  })

  prove every other in before.candidates {
    roster.fits(chosen + [other])
      == (other != worker
        and not is_barred[other]
        and zone_counts[roster.zone_of[other]] < roster.limits.max_per_zone)
  } by {
    when_both_fit(roster, before.chosen, worker, other)
  }

  prove every set: List<Size> {
    if roster.fits(set) and is_subset(chosen, set) {
      every other in set { chosen.has(other) or roster.fits(chosen + [other]) }
    }
  } by {
    any_next_fits(roster, chosen, set)
  }

  Branch { chosen, candidates }
}

// Whether a tenant has both workers, and as many of the chosen ones as it may.
spec fn is_barred_by(roster: Roster, chosen: [Size], newest: Size, worker: Int) -> Bool {
  any set in roster.sets {
    set.has(newest) and set.has(worker) and overlap(chosen, set) >= roster.limits.max_shared
  }
}

// Marks the workers of each tenant that has the newest worker, and already shares as many of the
// chosen ones as it may. The other tenants share no more than they did before.
fn barred_workers(roster: Roster, chosen: [Size], newest: Size) -> List<Bool> {
  proved require chosen.has(newest) and every worker in chosen { worker < roster.zone_of.size }
  claim result.size == roster.zone_of.size
  claim every worker in 0..result.size {
    result[worker] == is_barred_by(roster, chosen, newest, worker)
  }

  // Choosing a busy worker doesn't slow a search, until it has more than max_shared.
  claim if chosen.size <= roster.limits.max_shared {
    every worker in chosen { count_shared.calls.size <= roster.load(worker) }
  }

  var is_barred = List.filled(roster.worker_count(), false)
  if chosen.size < roster.limits.max_shared { return is_barred }

  // With just max_shared chosen, such a tenant has them all, so the shortest list will do.
  common = if chosen.size == roster.limits.max_shared {
    chosen.sorted_by(worker => roster.load(worker))[0]
  } else {
    newest
  }

  prove every set in roster.sets {
    if overlap(chosen, set) >= roster.limits.max_shared { set.has(common) == set.has(newest) }
  }

  tenants = roster.tenants_of[common]
  for tenant in tenants {
    invariant count_shared.calls.size + _rest.size() == tenants.size
    invariant every worker in 0..is_barred.size {
      if is_barred[worker] { is_barred_by(roster, chosen, newest, worker) }
    }

    invariant every done in tenants {
      _rest.has(done)
        or overlap(chosen, roster.sets[done]) < roster.limits.max_shared
        or every worker in roster.sets[done] { is_barred[worker] }
    }

    set = roster.sets[tenant]
    if count_shared(chosen, set) >= roster.limits.max_shared {
      spec before = is_barred
      for position, worker in set {
        invariant every each in 0..before.size {
          is_barred[each] == (before[each] or set[..position].has(each))
        }

        is_barred[worker] = true
      }
    }
  }

  is_barred
}

// Returns false if a quick look shows that the branch has none of the sets that are wanted.
fn Branch.is_promising(self, roster: Roster, wanted: Wanted) -> Bool {
  proved require @is_sound(roster)
  claim result or every set: List<Size> {
    not (roster.fits_in_full(set) and @covers(set) and wanted.is_met_by(roster.zone_of, set))
  }

  claim if result {
    wanted.is_met_by(roster.zone_of, @chosen + @candidates)
      and @chosen.size + @candidates.size >= roster.limits.set_size
  }

  (not wanted.must_span or roster.spans(@chosen + @candidates))
    and @could_meet(wanted.quota)
    and @has_enough(roster)
}

fn Branch.could_meet(self, quota: Quota) -> Bool {
  claim result == quota.is_met_by(@chosen + @candidates)
  claim result or every set: List<Size> {
    not (is_distinct(set) and @covers(set) and quota.is_met_by(set))
  }

  prove every set: List<Size> {
    if is_distinct(set) and @covers(set) and quota.is_met_by(set) {
      quota.is_met_by(@chosen + @candidates)
    }
  } by {
    counting.subset_counts_less(
      set,
      @chosen + @candidates,
      worker => quota.workers.has(worker),
      worker => quota.workers.has(worker),
    )
  }

  not (quota.is_short(@chosen) and quota.is_short(@chosen + @candidates))
}

// Whether the zones have enough candidates to fill the set. Without this test, a search that lacks
// a whole zone would try every combination of the others before it gave up.
fn Branch.has_enough(self, roster: Roster) -> Bool {
  proved require @is_sound(roster)
  claim result or every set: List<Size> { not (roster.fits_in_full(set) and @covers(set)) }
  claim if result { @chosen.size + @candidates.size >= roster.limits.set_size }

  workers = @chosen + @candidates
  zone_sizes = roster.count_by_zone(workers)
  prove every set: List<Size> {
    if roster.fits(set) and is_subset(set, workers) {
      set.size <= zone_sizes.sum(size => min(size, roster.limits.max_per_zone))
    }
  } by {
    zones_limit_size(roster, set, workers, zone_sizes)
  }

  proof counting.first_zones_add_up(roster.zone_of, workers, zone_sizes)
  can_fill(zone_sizes, roster.limits.set_size, roster.limits.max_per_zone)
}

// Whether a set could take enough workers from zones of these sizes.
pub fn can_fill(zone_sizes: [Size], set_size: Size, max_per_zone: Size) -> Bool {
  claim result == (zone_sizes.sum(size => min(size, max_per_zone)) >= set_size)

  zone_sizes.sum(size => i128(min(size, max_per_zone))) >= set_size
}

// Returns the candidates that the next worker is picked from. Any can be the first, so that a set
// has the least used worker that it could. After that the scarce ones go first. They tend to be the
// most used, and if they were left until last, a search that had barred them all would try every
// combination of the others before it backed up far enough.
fn Branch.next_to_try(self, roster: Roster, wanted: Wanted) -> List<Size> {
  proved require @is_sound(roster) and @candidates.size > 0
  proved require wanted.is_met_by(roster.zone_of, @chosen + @candidates)
  claim result.size > 0 and is_subset(result, @candidates)

  if @required_candidates(roster, wanted) is some(required) { return required }
  if @chosen.is_empty() { @candidates } else { @scarce_candidates(roster) }
}

// Returns the candidates that would help to meet the quota, or else to span, if the set has yet to.
// Like the scarce ones, they can't be left until last.
fn Branch.required_candidates(self, roster: Roster, wanted: Wanted) -> List<Size>? {
  proved require @is_sound(roster) and wanted.is_met_by(roster.zone_of, @chosen + @candidates)
  claim if result is some(required) { required.size > 0 and is_subset(required, @candidates) }

  if wanted.quota.is_short(@chosen) {
    return @candidates.filter(worker => wanted.quota.workers.has(worker))
  }

  first = try @chosen.first()
  if not wanted.must_span or roster.spans(@chosen) { return none }
  @candidates.filter(worker => roster.zone_of[worker] != roster.zone_of[first])
}

// Returns the candidates in the smallest zones, taking just enough zones that the set couldn't be
// filled from the larger ones.
fn Branch.scarce_candidates(self, roster: Roster) -> List<Size> {
  proved require @is_sound(roster) and @candidates.size > 0
  claim result.size > 0 and is_subset(result, @candidates)

  sizes = roster.count_by_zone(@candidates)
  taken = roster.count_by_zone(@chosen)
  zones = List<Size>.filled_by(sizes.size, zone => zone).filter(zone => sizes[zone] > 0)

  var places_left: Int = roster.limits.set_size - @chosen.size, scarce_size = Size.largest()
  for zone in zones.sorted_by(zone => -sizes[zone]) {
    invariant any worker in @candidates { sizes[roster.zone_of[worker]] <= scarce_size }

    scarce_size = sizes[zone]
    places_left -= min(sizes[zone], roster.limits.max_per_zone - taken[zone])
    if places_left <= 0 { break }
  }

  @candidates.filter(worker => sizes[roster.zone_of[worker]] <= scarce_size)
}

type Choice = least_used | at_random

// Every worker that a search tries comes from here.
fn pick(roster: Roster, candidates: [Size], choice: Choice, edit rng: Rng) -> Size {
  proved require candidates.size > 0 and every worker in candidates { worker < roster.zone_of.size }
  claim candidates.has(result)

  match choice {
    :least_used => least_used(roster, candidates, edit rng)
    :at_random => candidates[rng.below(candidates.size)]
  }
}

// Ties are broken at random, or the same workers would keep being chosen together.
fn least_used(roster: Roster, candidates: [Size], edit rng: Rng) -> Size {
  proved require candidates.size > 0 and every worker in candidates { worker < roster.zone_of.size }
  claim candidates.has(result)
  claim every worker in candidates { roster.load(result) <= roster.load(worker) }

  var least = roster.load(candidates[0])
  for at, worker in candidates {
    invariant every earlier in candidates[..at] {
      earlier < roster.tenants_of.size and least <= roster.tenants_of[earlier].size
    }

    invariant any each in candidates { roster.tenants_of[each].size == least }

    least = min(least, roster.load(worker))
  }

  ties = candidates.filter(worker => roster.load(worker) == least)
  ties[rng.below(ties.size)]
}
