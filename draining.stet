// Takes workers out of use gradually, so that they can be retired without a spare for every tenant.

part of shards

// The moves are in the order to carry them out, and the stuck are in order of name.
pub data Evacuation { moves: List<Replacement>, stuck: List<Stuck> }

// A tenant that's still on a draining worker, with just the set that it had.
pub data Stuck { tenant: Text, reason: Refusal }

// Marks workers as draining. They stay in service, and nobody's set changes.
pub fn Shards.drain(edit self, workers: [Text]) fails BadInput {
  claim fails == workers.any(worker => @zone_of(worker) is none)
  claim if fails { identical(self, old self) }
  claim @differs_only_in_marks(old self)
  claim if succeeds {
    every worker: Text {
      @is_draining(worker) == ((old self).is_draining(worker) or workers.has(worker))
    }
  }

  @roster.drain(numbers_of(@worker_names, workers))
}

// Clears those marks. Nobody's set changes.
pub fn Shards.undrain(edit self, workers: [Text]) fails BadInput {
  claim fails == workers.any(worker => @zone_of(worker) is none)
  claim if fails { identical(self, old self) }
  claim @differs_only_in_marks(old self)
  claim if succeeds {
    every worker: Text {
      @is_draining(worker) == ((old self).is_draining(worker) and not workers.has(worker))
    }
  }

  @roster.undrain(numbers_of(@worker_names, workers))
}

// Returns the draining workers, in order of name.
pub fn Shards.draining(self) -> List<Text> {
  claim is_in_order(result) and every worker: Text { result.has(worker) == @is_draining(worker) }

  names_of(@worker_names, @roster.draining.keys()).sorted()
}

// Moves tenants off the draining workers, one by one, until no more can move. The limits hold after
// each move, and the workers are left draining. To find room, a tenant may give up at most
// max_extra healthy workers, and gives up as few as it can. Each has the whole budget to itself.
pub fn Shards.evacuate(
  edit self,
  max_extra: Size = 0,
  budget: Size = default_budget,
) -> Evacuation {
  claim terminates
  claim @differs_only_by(result.moves, old self)

  // The stuck are just those who still have a draining worker, and their reasons are true.
  claim is_in_order(result.stuck.map(each => each.tenant))
  claim every tenant: Text {
    @is_on_draining(tenant) == any each in result.stuck { each.tenant == tenant }
  }

  claim every each in result.stuck {
    if each.reason == :ruled_out { @allows_no_move(each.tenant, max_extra) }
  }

  // Each move is the best that's allowed at its turn, and each tenant has its own budget.
  claim any left: Map<Text, Size> {
    (old self).are_best_in_turn(result.moves, max_extra, left)
      and (old self).is_budget_left(left, budget, steps_taken())
      and every each in result.stuck { each.reason == :ruled_out or left.get(each.tenant) == 0 }
  }

  spec start = self
  draining = Set.of(@draining())
  var waiting = Set.of(@tenants_on_draining())
  var steps_left = Map.of(waiting.keys(), tenant => (tenant, budget))

  // Nothing is spent yet. Without these steps, it takes a long search to see that.
  prove start.is_budget_left(steps_left, budget, 0) by {
    prove every _, steps in steps_left { steps == budget }
    prove every tenant: Text { steps_left.has(tenant) == @is_on_draining(tenant) }
    prove steps_left.values().sum(steps => budget - steps) == 0
  }

  var moves = List<Replacement>(), reasons = Map<Text, Refusal>()
  loop {
    invariant @differs_only_by(moves, start)
      and start.are_best_in_turn(moves, max_extra, steps_left)
    invariant every tenant: Text { waiting.has(tenant) == @is_on_draining(tenant) }
    invariant @are_stuck_for(reasons, max_extra, steps_left)
    invariant start.is_budget_left(steps_left, budget, steps_taken())
    invariant every tenant in waiting { steps_left.has(tenant) }
    decreases waiting.size

    round = waiting.keys()
    for at, tenant in round {
      invariant @differs_only_by(moves, start)
        and start.are_best_in_turn(moves, max_extra, steps_left)
      invariant every each: Text { waiting.has(each) == @is_on_draining(each) }
      invariant @are_stuck_for(reasons, max_extra, steps_left)
      invariant start.is_budget_left(steps_left, budget, steps_taken())
      invariant every each in round { steps_left.has(each) }
      invariant every i in at..round.size { waiting.has(round[i]) }
      invariant waiting.size <= round.size and every each in waiting { round.has(each) }
      invariant waiting.size < round.size or every i in 0..at { reasons.has(round[i]) }

      if reasons.has(tenant) { continue }
      spec before = self
      spec steps_before = steps_left
      proof has_yet_to_move(start, self, moves, tenant)
      move = @move_off(tenant, max_extra, edit steps_left[tenant]) catch reason {
        proof spending_keeps_best(start, moves, max_extra, steps_before, steps_left, tenant)
        proof staying_changes_nothing(start, before, self, moves, tenant, max_extra)
        reasons[tenant] = reason
        continue
      }

      proof spending_keeps_best(start, moves, max_extra, steps_before, steps_left, tenant)
      proof one_more_move(start, before, self, moves, move, max_extra, steps_left)

      // Only giving up a healthy worker can make room, so the stuck keep their steps until then.
      if move.removed.any(worker => not draining.has(worker)) { reasons.clear() }
      waiting.swap_remove(tenant)
      moves.push(move)
    }

    if waiting.size >= round.size {
      prove every tenant: Text { reasons.has(tenant) == @is_on_draining(tenant) }
      break
    }
  }

  Evacuation { moves, stuck: list_stuck(reasons) }
}

fn list_stuck(reasons: Map<Text, Refusal>) -> List<Stuck> {
  claim is_in_order(result.map(each => each.tenant))
  claim every each in result { reasons.get(each.tenant) == each.reason }
  claim every tenant: Text {
    reasons.has(tenant) == any each in result { each.tenant == tenant }
  }

  tenants = reasons.keys().sorted()
  tenants.map(tenant => Stuck { tenant, reason: reasons[tenant] })
}

fn Shards.tenants_on_draining(self) -> List<Text> {
  claim every tenant: Text { result.has(tenant) == @is_on_draining(tenant) }

  numbers = @roster.losses(@roster.draining.keys()).keys()
  prove every number, set in @roster.sets {
    numbers.has(number) == any worker in set { @roster.draining.has(worker) }
  }

  prove every number, name in @tenant_names.keys() {
    numbers.has(number) == @is_on_draining(name)
  } by {
    prove @workers_of(name) == names_of(@worker_names, @roster.sets[number])
  }

  names_of(@tenant_names, numbers).sorted()
}

fn Shards.move_off(edit self, tenant: Str, max_extra: Size, edit steps_left: Size) -> Replacement
    fails Refusal {
  proved require @is_on_draining(tenant)
  claim steps_left + steps_taken() == old steps_left and if fails :out_of_budget { steps_left == 0 }
  claim @differs_only_in(tenant, old self)
  claim if fails { @workers_of(tenant) == (old self).workers_of(tenant) }
  claim if fails :ruled_out { (old self).allows_no_move(tenant, max_extra) }
  claim if succeeds {
    result.tenant == tenant and @is_after(result, old self, max_extra, steps_left)
  }

  number = @tenant_names.position(tenant) else never
  before = names_of(@worker_names, @roster.sets[number])
  proof naming_keeps_no_move(self, number, max_extra)
  leave_draining(edit @roster, number, max_extra, @seed, edit steps_left)
  after = names_of(@worker_names, @roster.sets[number])
  proof naming_keeps_best_move(old self, number, @roster.sets[number], after, max_extra, steps_left)
  Replacement.between(tenant, before, after)
}
