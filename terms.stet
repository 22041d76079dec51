// Defines the terms that the claims of Shards' methods use. None of it is compiled, so it can be
// slow and plain, and it's kept apart from the code that it judges.

part of shards

// Whether the settings, the workers and their marks are as they were.
pub spec fn Shards.has_workers_of(self, before: Shards) -> Bool {
  @roster.has_workers_of(before.roster)
    and @seed == before.seed
    and identical(@zone_names, before.zone_names)
    and identical(@worker_names, before.worker_names)
}

// Whether those and every other tenant's set are as they were.
pub spec fn Shards.differs_only_in(self, tenant: [u8], before: Shards) -> Bool {
  @has_workers_of(before) and every other: Text {
    other == tenant or @workers_of(other) == before.workers_of(other)
  }
}

// Whether the settings, the workers and every tenant's set are as they were.
pub spec fn Shards.differs_only_in_marks(self, before: Shards) -> Bool {
  @settings() == before.settings()
    and identical(@zone_names, before.zone_names)
    and (every worker: Text { @zone_of(worker) == before.zone_of(worker) })
    and every tenant: Text { @workers_of(tenant) == before.workers_of(tenant) }
}

// Whether the moves name just the tenants that have left their draining workers, once each and with
// how their sets changed, and everyone else is exactly as they were.
pub spec fn Shards.differs_only_by(self, moves: [Replacement], start: Shards) -> Bool {
  opaque

  @has_workers_of(start)
    and moves.all_distinct(move => move.tenant)
    and (every move in moves {
      start.is_on_draining(move.tenant)
        and not @is_on_draining(move.tenant)
        and @is_replacement(move, start)
    })
    and every tenant: Text {
      @workers_of(tenant) == start.workers_of(tenant) or any move in moves { move.tenant == tenant }
    }
}

// Whether this is how a tenant's set differs from what it was.
pub spec fn Shards.is_replacement(self, change: Replacement, earlier: Shards) -> Bool {
  earlier.workers_of(change.tenant) is some(before)
    and @workers_of(change.tenant) is some(after)
    and change.is_between(before, after)
}

spec fn Replacement.is_between(self, before: [Text], after: [Text]) -> Bool {
  @removed == before.filter(worker => not after.has(worker))
    and @added == after.filter(worker => not before.has(worker))
}

// Whether a set is as it was, except that the new worker is wherever the old one was.
pub spec fn is_swapped(before: [Text], after: [Text], old_worker: [u8], new_worker: [u8]) -> Bool {
  after.size == before.size and every at, worker in before {
    if worker == old_worker { after[at] == new_worker } else { after[at] == worker }
  }
}

// Whether these are all the zones, and all the workers in service, each in its own zone.
pub spec fn Shards.has_just(self, zones: [Zone]) -> Bool {
  (every name: Text {
    @zone_names.has(name) == any zone in zones { zone.name == name }
  })
    and (every zone in zones {
      every worker in zone.workers { @zone_of(worker) == zone.name }
    })
    and every worker: Text {
      @zone_of(worker) is none or any zone in zones { zone.workers.has(worker) }
    }
}

// Whether `draining` lists this worker.
pub spec fn Shards.is_draining(self, worker: [u8]) -> Bool {
  @worker_names.position(worker) is some(number) and @roster.draining.has(number)
}

// Whether a set has no draining worker, other than those that its tenant had earlier.
pub spec fn Shards.adds_no_draining(self, set: [Text], earlier: [Text]) -> Bool {
  every worker in set { earlier.has(worker) or not @is_draining(worker) }
}

// Whether a set has the right number of different workers, all in service, and spread over zones.
pub spec fn Shards.is_full_set(self, set: [Text]) -> Bool {
  settings = @settings()
  set.size == settings.set_size
    and is_distinct(set)
    and (every worker in set { @zone_of(worker) is not none })
    and every zone: Text {
      settings.max_per_zone is some(most) and set.count(worker => @zone_of(worker) == zone) <= most
    }
}

// Whether a new tenant could have this set without breaking a rule.
pub spec fn Shards.has_room_for(self, set: [Text]) -> Bool {
  @is_full_set(set) and every tenant: Text {
    if @workers_of(tenant) is some(other) { overlap(set, other) <= @settings().max_shared }
  }
}

// Whether one of a worker's tenants would have too many workers in a zone, if that one were there.
pub spec fn Shards.would_crowd(self, worker: [u8], zone: [u8]) -> Bool {
  any tenant: Text {
    @workers_of(tenant) is some(set)
      and set.has(worker)
      and @settings().max_per_zone is some(most)
      and set.count(each => each == worker or @zone_of(each) == zone) > most
  }
}

// Whether a set has workers in at least two zones.
pub spec fn Shards.spans(self, set: [Text]) -> Bool {
  any worker in set {
    any other in set { @zone_of(worker) != @zone_of(other) }
  }
}

// Whether a tenant could have this set in place of its own, with everyone else as they are. It has
// to keep those of its earlier workers that are still in service, and can't add a draining one.
pub spec fn Shards.could_have(self, tenant: [u8], set: [Text], earlier: [Text]) -> Bool {
  @is_full_set(set)
    and @adds_no_draining(set, earlier)
    and (every worker in earlier { set.has(worker) or @zone_of(worker) is none })
    and every other: Text {
      if other != tenant and @workers_of(other) is some(other_set) {
        overlap(set, other_set) <= @settings().max_shared
      }
    }
}

// Whether a tenant's set spans, or else no set that it could have does.
pub spec fn Shards.spans_if_it_can(self, tenant: [u8], earlier: [Text]) -> Bool {
  opaque

  @workers_of(tenant) is some(own)
    and (@spans(own)
      or every set: List<Text> { not (@could_have(tenant, set, earlier) and @spans(set)) })
}

// Whether these could be the tenants' sets after a retirement, without breaking a rule.
pub spec fn Shards.could_retire(self, retired: [Text], sets: Map<Text, List<Text>>) -> Bool {
  opaque

  @keep_to_limits(sets) and every tenant: Text {
    if @workers_of(tenant) is some(before) {
      sets.get(tenant) is some(after)
        and @adds_no_draining(after, before)
        and (every worker in after { not retired.has(worker) })
        and every worker in before { retired.has(worker) or after.has(worker) }
    }
  }
}

spec fn Shards.keep_to_limits(self, sets: Map<Text, List<Text>>) -> Bool {
  every tenant, set in sets {
    @is_full_set(set) and every other, other_set in sets {
      other == tenant or overlap(set, other_set) <= @settings().max_shared
    }
  }
}

// Whether a tenant has a draining worker.
pub spec fn Shards.is_on_draining(self, tenant: [u8]) -> Bool {
  @workers_of(tenant) is some(set) and any worker in set { @is_draining(worker) }
}

// How many healthy workers a tenant would give up by moving to this set.
pub spec fn Shards.given_up(self, tenant: [u8], set: [Text]) -> Int {
  own = @workers_of(tenant) else return 0
  own.count(worker => not @is_draining(worker) and not set.has(worker))
}

// Whether a tenant may move to this set, with everyone else as they are. It has to keep to every
// limit, and have no draining worker.
pub spec fn Shards.allows_move(self, tenant: [u8], set: [Text], max_extra: Int) -> Bool {
  @could_have(tenant, set, []) and @given_up(tenant, set) <= max_extra
}

pub spec fn Shards.allows_no_move(self, tenant: [u8], max_extra: Int) -> Bool {
  opaque

  every set: List<Text> { not @allows_move(tenant, set, max_extra) }
}

// Whether a move is allowed, and no other gives up fewer healthy workers. Unless the tenant's steps
// are spent, it also spans if any that gives up as few does.
pub spec fn Shards.is_best_move(
  self,
  tenant: [u8],
  set: [Text],
  max_extra: Int,
  steps_left: Int,
) -> Bool {
  opaque

  @allows_move(tenant, set, max_extra) and every other: List<Text> {
    if @allows_move(tenant, other, @given_up(tenant, set)) {
      @given_up(tenant, other) == @given_up(tenant, set)
        and (steps_left == 0 or @spans(set) or not @spans(other))
    }
  }
}

// Whether a move is the best in the fleet that the earlier moves make of this one.
pub spec fn Shards.is_best_after(
  self,
  earlier: [Replacement],
  move: Replacement,
  max_extra: Int,
  steps_left: Int,
) -> Bool {
  opaque

  any stage: Shards {
    any set: List<Text> {
      stage.differs_only_by(earlier, self)
        and stage.workers_of(move.tenant) is some(own)
        and move.is_between(own, set)
        and stage.is_best_move(move.tenant, set, max_extra, steps_left)
    }
  }
}

// Whether that's so of each move, given the steps that its tenant had left.
pub spec fn Shards.are_best_in_turn(
  self,
  moves: [Replacement],
  max_extra: Int,
  steps_left: Map<Text, Size>,
) -> Bool {
  opaque

  every at, move in moves {
    steps_left.get(move.tenant) is some(steps)
      and @is_best_after(moves[..at], move, max_extra, steps)
  }
}

// Whether this could be what's left of a budget for each tenant that's on a draining worker, after
// they've taken that many steps between them.
pub spec fn Shards.is_budget_left(
  self,
  steps_left: Map<Text, Size>,
  budget: Int,
  taken: Int,
) -> Bool {
  (every tenant: Text { steps_left.has(tenant) == @is_on_draining(tenant) })
    and (every _, steps in steps_left { steps <= budget })
    and steps_left.values().sum(steps => budget - steps) == taken
}

// Whether names are in order, with none twice.
pub spec fn is_in_order(names: [Text]) -> Bool {
  every j in 0..names.size {
    every i in 0..j { names[i] < names[j] }
  }
}

// How many places these workers have in all the tenants' sets.
pub spec fn Shards.places_of(self, workers: [Text]) -> Int {
  spec names = @worker_names.keys()
  @roster.sets.sum(set => set.count(worker => worker < names.size and workers.has(names[worker])))
}

// Whether a report names just the tenants that have a failed worker, once each and in order, with
// what they would lose.
pub spec fn Shards.is_impact(self, impact: Impact, failed: [Text]) -> Bool {
  is_in_order(impact.wholly)
    and is_in_order(impact.partly.map(loss => loss.tenant))
    and @has_only_true_losses(impact.wholly, impact.partly, failed)
    and every tenant: Text {
      if @workers_of(tenant) is some(set) and overlap(set, failed) > 0 {
        is_listed(tenant, impact.wholly, impact.partly)
      }
    }
}

spec fn Shards.has_only_true_losses(self, wholly: [Text], partly: [Loss], failed: [Text]) -> Bool {
  (every tenant in wholly {
    @workers_of(tenant) is some(set) and overlap(set, failed) == set.size
  })
    and every loss in partly {
      @workers_of(loss.tenant) is some(set)
        and loss.lost == overlap(set, failed)
        and loss.lost + loss.left == set.size
        and loss.lost > 0
        and loss.left > 0
    }
}

spec fn is_listed(tenant: Text, wholly: [Text], partly: [Loss]) -> Bool {
  wholly.has(tenant) or any loss in partly { loss.tenant == tenant }
}
