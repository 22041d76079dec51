// Takes workers out of use gradually, so that they can be retired without a spare for every tenant.

part of shards

// The moves are in the order to carry them out, and the stuck are in order of name.
pub data Evacuation { moves: List<Replacement>, stuck: List<Stuck> }

// A tenant that's still on a draining worker, with just the set that it had.
pub data Stuck { tenant: Text, reason: Refusal }

// Marks workers as draining. They stay in service, and nobody's set changes.
pub fn Shards.drain(edit self, workers: [Text]) fails BadInput {
  claim fails == workers.any(worker => @zone_of(worker) is none)
  claim if fails { identical(self, old self) }
  claim @differs_only_in_marks(old self)
  claim if succeeds {
    every worker: Text {
      @is_draining(worker) == ((old self).is_draining(worker) or workers.has(worker))
    }
  }

  @roster.drain(numbers_of(@worker_names, workers))
}

// Clears those marks. Nobody's set changes.
pub fn Shards.undrain(edit self, workers: [Text]) fails BadInput {
  claim fails == workers.any(worker => @zone_of(worker) is none)
  claim if fails { identical(self, old self) }
  claim @differs_only_in_marks(old self)
  claim if succeeds {
    every worker: Text {
      @is_draining(worker) == ((old self).is_draining(worker) and not workers.has(worker))
    }
  }

  @roster.undrain(numbers_of(@worker_names, workers))
}

// Returns the draining workers, in order of name.
pub fn Shards.draining(self) -> List<Text> {
  claim is_in_order(result) and every worker: Text { result.has(worker) == @is_draining(worker) }

  names_of(@worker_names, @roster.draining.keys()).sorted()
}

// Moves tenants off the draining workers, one by one, until no more can move. The limits hold after
// each move, and the workers are left draining. To find room, a tenant may give up at most
// max_extra healthy workers, and gives up as few as it can. Each has the whole budget to itself.
pub fn Shards.evacuate(
  edit self,
  max_extra: Size = 0,
  budget: Size = default_budget,
) -> Evacuation {
  draining = Set.of(@draining())
  var waiting = Set.of(@tenants_on_draining())
  var steps_left = Map.of(waiting.keys(), tenant => (tenant, budget))
  var moves = List<Replacement>(), reasons = Map<Text, Refusal>()
  loop {
    decreases waiting.size

    were_waiting = waiting.size
    for tenant in waiting.keys() {
      if reasons.has(tenant) { continue }
      move = @move_off(tenant, max_extra, edit steps_left[tenant]) catch reason {
        reasons[tenant] = reason
        continue
      }

      // Only giving up a healthy worker can make room, so the stuck keep their steps until then.
      if move.removed.any(worker => not draining.has(worker)) { reasons.clear() }
      waiting.swap_remove(tenant)
      moves.push(move)
    }

    if waiting.size >= were_waiting { break }
  }

  stuck = reasons.keys().sorted().map(tenant => Stuck { tenant, reason: reasons[tenant] })
  Evacuation { moves, stuck }
}

fn Shards.tenants_on_draining(self) -> List<Text> {
  names_of(@tenant_names, @roster.losses(@roster.draining.keys()).keys()).sorted()
}

fn Shards.move_off(edit self, tenant: Str, max_extra: Size, edit steps_left: Size) -> Replacement
    fails Refusal {
  number = @tenant_names.position(tenant) else never
  before = names_of(@worker_names, @roster.sets[number])
  leave_draining(edit @roster, number, max_extra, @seed, edit steps_left)
  Replacement.between(tenant, before, names_of(@worker_names, @roster.sets[number]))
}
