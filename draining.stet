// Takes workers out of use gradually, so that they can be retired without a spare for every tenant.

part of shards

// The moves are in the order to carry them out, and the stuck are in order of name.
pub data Evacuation { moves: List<Replacement>, stuck: List<Stuck> }

// A tenant that's still on a draining worker, with just the set that it had.
pub data Stuck { tenant: Text, reason: Refusal }

// Marks workers as draining. They stay in service, and nobody's set changes.
pub fn Shards.drain(edit self, workers: [Text]) fails BadInput {
  claim fails == workers.any(worker => @zone_of(worker) is none)
  claim if fails { identical(self, old self) }
  claim @differs_only_in_marks(old self)
  claim if succeeds {
    every worker: Text {
      @is_draining(worker) == ((old self).is_draining(worker) or workers.has(worker))
    }
  }

  @roster.drain(numbers_of(@worker_names, workers))
}

// Clears those marks. Nobody's set changes.
pub fn Shards.undrain(edit self, workers: [Text]) fails BadInput {
  claim fails == workers.any(worker => @zone_of(worker) is none)
  claim if fails { identical(self, old self) }
  claim @differs_only_in_marks(old self)
  claim if succeeds {
    every worker: Text {
      @is_draining(worker) == ((old self).is_draining(worker) and not workers.has(worker))
    }
  }

  @roster.undrain(numbers_of(@worker_names, workers))
}

// Returns the draining workers, in order of name.
pub fn Shards.draining(self) -> List<Text> {
  claim is_in_order(result) and every worker: Text { result.has(worker) == @is_draining(worker) }

  names_of(@worker_names, @roster.draining.keys()).sorted()
}

// Moves tenants off the draining workers, one by one, until no more can move. The limits hold after
// each move, and the workers are left draining. Each tenant has the whole budget to itself.
pub fn Shards.evacuate(edit self, budget: Size = default_budget) -> Evacuation {
  var moves = List<Replacement>(), stuck = List<Stuck>()
  for tenant in @tenants_on_draining() {
    var steps_left = budget
    move = @move_off(tenant, edit steps_left) catch reason {
      stuck.push(Stuck { tenant, reason })
      continue
    }

    moves.push(move)
  }

  Evacuation { moves, stuck }
}

fn Shards.tenants_on_draining(self) -> List<Text> {
  names_of(@tenant_names, @roster.losses(@roster.draining.keys()).keys()).sorted()
}

fn Shards.move_off(edit self, tenant: Str, edit steps_left: Size) -> Replacement fails Refusal {
  number = @tenant_names.position(tenant) else never
  before = names_of(@worker_names, @roster.sets[number])
  leave_draining(edit @roster, number, @seed, edit steps_left)
  Replacement.between(tenant, before, names_of(@worker_names, @roster.sets[number]))
}
