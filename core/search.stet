// Searches for a set of workers that fits beside those in a roster, trying lightly used workers
// first.

import random { Rng }
import ./roster { Roster, count_shared }

// Why a search found no workers.
pub type Refusal = ruled_out | out_of_budget

pub Refusal is Shown {
  fn text(self) -> Text {
    match self {
      :ruled_out => "every candidate was ruled out"
      :out_of_budget => "the budget ran out before every candidate was tried"
    }
  }
}

// Stands for every set that can be made by adding some of the candidates to the chosen workers. Any
// one candidate could be added without breaking a limit.
type Branch { chosen: List<Size>, candidates: List<Size> }

// A search that's under way. The roster mustn't change until it's finished with.
pub type Search { branches: List<Branch>, rng: Rng }

// Starts a search for the sets that have all the kept workers, which have to fit the roster.
pub fn Search.new(roster: Roster, kept: [Size], take rng: Rng) -> Search {
  var branch = Branch.root(roster)
  for worker in kept { branch = branch.with_worker(roster, worker) }
  Search { branches: [branch], rng }
}

// Finds a set that this search hasn't found before. Each worker that it tries takes one step.
pub fn Search.next(edit self, roster: Roster, edit steps_left: Size) -> List<Size> fails Refusal {
  while @branches.pop() is some(branch) {
    if branch.chosen.size == roster.limits.set_size { return branch.chosen }
    if not branch.has_enough(roster) { continue }
    if steps_left == 0 {
      @branches.push(branch)
      fail :out_of_budget
    }

    // A set either has this worker or doesn't, and those that have it are tried first.
    steps_left -= 1
    worker = least_used(roster, branch.candidates, edit @rng)
    @branches.push(branch.without_worker(worker))
    @branches.push(branch.with_worker(roster, worker))
  }

  fail :ruled_out
}

fn Branch.root(roster: Roster) -> Branch {
  var candidates = List<Size>()
  for worker in 0..roster.worker_count() {
    if roster.limits.max_shared > 0 or roster.load(worker) == 0 { candidates.push(worker) }
  }

  Branch { chosen: [], candidates }
}

fn Branch.without_worker(self, worker: Size) -> Branch {
  Branch { chosen: @chosen, candidates: @candidates.filter(other => other != worker) }
}

// Chooses a candidate, and drops the others that could no longer be added.
fn Branch.with_worker(take self, roster: Roster, worker: Size) -> Branch {
  chosen = @chosen + [worker]
  if chosen.size == roster.limits.set_size { return Branch { chosen, candidates: [] } }

  is_barred = barred_workers(roster, chosen, worker)
  in_zone = roster.count_by_zone(chosen)
  candidates = @candidates.filter(other => {
    other != worker
      and not is_barred[other]
      and in_zone[roster.zone_of[other]] < roster.limits.max_per_zone
  })

  Branch { chosen, candidates }
}

// Marks the workers of each tenant that has the newest worker, and already shares as many of the
// chosen ones as it may. The other tenants share no more than they did before.
fn barred_workers(roster: Roster, chosen: [Size], newest: Size) -> List<Bool> {
  var is_barred = List.filled(roster.worker_count(), false)
  if chosen.size < roster.limits.max_shared { return is_barred }

  for tenant in roster.tenants_of[newest] {
    set = roster.sets[tenant]
    if count_shared(chosen, set) >= roster.limits.max_shared {
      for worker in set { is_barred[worker] = true }
    }
  }

  is_barred
}

// Whether the zones have enough candidates to fill the set. Without this test, a search that lacks
// a whole zone would try every combination of the others before it gave up.
fn Branch.has_enough(self, roster: Roster) -> Bool {
  zone_sizes = roster.count_by_zone(@chosen + @candidates)
  largest_set(zone_sizes, roster.limits.max_per_zone) >= roster.limits.set_size
}

// Returns how many workers a set could take from zones of these sizes.
pub fn largest_set(zone_sizes: [Size], max_per_zone: Size) -> Int {
  zone_sizes.sum(size => min(size, max_per_zone))
}

// Ties are broken at random, or the same workers would keep being chosen together.
fn least_used(roster: Roster, candidates: [Size], edit rng: Rng) -> Size {
  require candidates.size > 0

  var least = roster.load(candidates[0])
  for worker in candidates { least = min(least, roster.load(worker)) }
  ties = candidates.filter(worker => roster.load(worker) == least)
  ties[rng.below(ties.size)]
}
