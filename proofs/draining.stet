// Why an evacuation's moves are the best, and what it says of the stuck stays true.

part of shards

// Whether these tenants are stuck for these reasons.
spec fn Shards.are_stuck_for(
  self,
  reasons: Map<Text, Refusal>,
  max_extra: Int,
  steps_left: Map<Text, Size>,
) -> Bool {
  every tenant, reason in reasons {
    @is_on_draining(tenant) and match reason {
      :ruled_out => @allows_no_move(tenant, max_extra)
      :out_of_budget => steps_left.get(tenant) == 0
    }
  }
}

// A move is the same by names as by numbers.
proof fn naming_keeps_move(shards: Shards, tenant: Size, set: [Size], named: [Text]) {
  spec names = shards.worker_names.keys()

  require tenant < shards.tenant_names.size, is_named(named, set, names)

  spec name = shards.tenant_names.keys()[tenant]
  spec own = shards.roster.sets[tenant]
  claim shards.could_have(name, named, []) == could_move(shards.roster, tenant, set)
  claim shards.given_up(name, named) == leave.given_up(own, set, shards.roster.draining)
  claim shards.spans(named) == is_spanning(shards.roster.zone_of, set)

  naming_keeps_spread(shards, shards.roster, names, set, named)
  naming_keeps_zones_apart(shards, set, named)
  prove shards.adds_no_draining(named, []) == builds_on(set, [], shards.roster.draining)
  naming_keeps_every_overlap(shards, set, named)
  prove shards.workers_of(name) == names_of(shards.worker_names, own)
  counting.naming_keeps_count(
    names,
    own,
    names_of(shards.worker_names, own),
    worker => not shards.roster.draining.has(worker) and not set.has(worker),
    worker => not shards.is_draining(worker) and not named.has(worker),
  )
}

proof fn move_is_in_roster(shards: Shards, tenant: Size, named: List<Text>) {
  require tenant < shards.tenant_names.size

  spec name = shards.tenant_names.keys()[tenant]

  require shards.could_have(name, named, [])

  spec set = numbered(named, shards.worker_names.keys())
  claim set.size == named.size and could_move(shards.roster, tenant, set)
  claim shards.given_up(name, named)
    == leave.given_up(shards.roster.sets[tenant], set, shards.roster.draining)
  claim shards.spans(named) == is_spanning(shards.roster.zone_of, set)

  naming_keeps_move(shards, tenant, set, named)
}

proof fn naming_keeps_no_move(shards: Shards, tenant: Size, max_extra: Size) {
  require tenant < shards.tenant_names.size

  spec name = shards.tenant_names.keys()[tenant]
  claim if leave.has_no_move(shards.roster, tenant, max_extra) {
    shards.allows_no_move(name, max_extra)
  }

  prove every named: List<Text> {
    if shards.allows_move(name, named, max_extra) {
      not leave.has_no_move(shards.roster, tenant, max_extra)
    }
  } by {
    move_is_in_roster(shards, tenant, named)
  }
}

proof fn naming_keeps_best_move(
  shards: Shards,
  tenant: Size,
  set: [Size],
  named: [Text],
  max_extra: Size,
  steps_left: Size,
) {
  require tenant < shards.tenant_names.size, is_named(named, set, shards.worker_names.keys())
  require leave.is_best_move(shards.roster, tenant, set, max_extra, steps_left)

  spec name = shards.tenant_names.keys()[tenant]
  claim shards.is_best_move(name, named, max_extra, steps_left)

  naming_keeps_move(shards, tenant, set, named)
  prove every other: List<Text> {
    if shards.allows_move(name, other, shards.given_up(name, named)) {
      shards.given_up(name, other) == shards.given_up(name, named)
        and (steps_left == 0 or shards.spans(named) or not shards.spans(other))
    }
  } by {
    move_is_in_roster(shards, tenant, other)
  }
}

// Whether this is the earlier fleet after just that move, which is the best for its tenant.
spec fn Shards.is_after(
  self,
  move: Replacement,
  earlier: Shards,
  max_extra: Int,
  steps_left: Int,
) -> Bool {
  opaque

  @differs_only_in(move.tenant, earlier)
    and @is_replacement(move, earlier)
    and @workers_of(move.tenant) is some(set)
    and earlier.is_best_move(move.tenant, set, max_extra, steps_left)
}

proof fn has_yet_to_move(start: Shards, now: Shards, moves: [Replacement], tenant: Text) {
  require now.differs_only_by(moves, start), now.is_on_draining(tenant)
  claim start.is_on_draining(tenant) and every move in moves { move.tenant != tenant }
  claim now.has_workers_of(start) and now.workers_of(tenant) == start.workers_of(tenant)
}

proof fn spending_keeps_best(
  start: Shards,
  moves: [Replacement],
  max_extra: Size,
  before: Map<Text, Size>,
  after: Map<Text, Size>,
  tenant: Text,
) {
  require start.are_best_in_turn(moves, max_extra, before),
    every move in moves { move.tenant != tenant }
  require every other: Text { other == tenant or after.get(other) == before.get(other) }
  claim start.are_best_in_turn(moves, max_extra, after)
}

proof fn staying_changes_nothing(
  start: Shards,
  before: Shards,
  after: Shards,
  moves: [Replacement],
  tenant: Text,
  max_extra: Size,
) {
  require before.differs_only_by(moves, start), after.differs_only_in(tenant, before)
  require after.workers_of(tenant) == before.workers_of(tenant)
  claim every each: Text { after.is_on_draining(each) == before.is_on_draining(each) }
  claim after.differs_only_by(moves, start)
  claim every each: Text {
    if before.allows_no_move(each, max_extra) { after.allows_no_move(each, max_extra) }
  }

  prove every each: Text { after.workers_of(each) == before.workers_of(each) }
  prove every each: Text {
    if before.allows_no_move(each, max_extra) { after.allows_no_move(each, max_extra) }
  } by {
    no_room_is_made(before, after, tenant, each, max_extra)
  }
}

proof fn one_more_move(
  start: Shards,
  before: Shards,
  after: Shards,
  moves: [Replacement],
  move: Replacement,
  max_extra: Size,
  steps_left: Map<Text, Size>,
) {
  require before.differs_only_by(moves, start), start.are_best_in_turn(moves, max_extra, steps_left)
  require before.is_on_draining(move.tenant)
  require steps_left.get(move.tenant) is some(steps)
    and after.is_after(move, before, max_extra, steps)
  claim every each: Text {
    after.is_on_draining(each) == (before.is_on_draining(each) and each != move.tenant)
  }

  claim after.differs_only_by(moves + [move], start)
  claim start.are_best_in_turn(moves + [move], max_extra, steps_left)
  claim if every worker in move.removed { start.is_draining(worker) } {
    every each: Text {
      if each != move.tenant and before.allows_no_move(each, max_extra) {
        after.allows_no_move(each, max_extra)
      }
    }
  }

  spec steps = steps_left[move.tenant]
  has_yet_to_move(start, before, moves, move.tenant)
  prove after.differs_only_in(move.tenant, before) and after.is_replacement(move, before)
  prove every worker: Text {
    after.is_draining(worker) == before.is_draining(worker)
      and before.is_draining(worker) == start.is_draining(worker)
  }

  if after.workers_of(move.tenant) is some(set) {
    prove before.is_best_move(move.tenant, set, max_extra, steps)
    prove start.is_best_after(moves, move, max_extra, steps)
  }

  prove not after.is_on_draining(move.tenant)

  prove after.is_replacement(move, start)
  prove every each in moves { after.is_replacement(each, start) }
  if every worker in move.removed { start.is_draining(worker) } {
    prove every each: Text {
      if each != move.tenant and before.allows_no_move(each, max_extra) {
        after.allows_no_move(each, max_extra)
      }
    } by {
      no_room_is_made(before, after, move.tenant, each, max_extra)
    }
  }
}

// A set with no draining worker shares no less with a tenant that has only given up draining ones.
proof fn no_room_is_made(
  before: Shards,
  after: Shards,
  mover: Text,
  tenant: Text,
  max_extra: Size,
) {
  require after.differs_only_in(mover, before), before.allows_no_move(tenant, max_extra)
  require after.workers_of(tenant) == before.workers_of(tenant)
  require if before.workers_of(mover) is some(had) {
    after.workers_of(mover) is some(has)
      and every worker in had { has.has(worker) or before.is_draining(worker) }
  }

  claim after.allows_no_move(tenant, max_extra)

  prove every set: List<Text> {
    if after.allows_move(tenant, set, max_extra) { before.allows_move(tenant, set, max_extra) }
  } by {
    prove before.given_up(tenant, set) == after.given_up(tenant, set)
    if before.workers_of(mover) is some(had) and after.workers_of(mover) is some(has) {
      counting.subset_counts_less(set, set, worker => had.has(worker), worker => has.has(worker))
    }
  }
}
