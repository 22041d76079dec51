// Why a retirement's claims follow from refilling a roster of just the workers that stay.

part of shards

spec fn Shards.stays(self, worker: Text, staying: [Size]) -> Bool {
  @worker_names.position(worker) is some(number) and staying.has(number)
}

// Like could_retire, but given the workers that stay.
spec fn Shards.could_keep_only(self, staying: [Size], sets: Map<Text, List<Text>>) -> Bool {
  opaque

  @keep_to_limits(sets) and every tenant: Text {
    if @workers_of(tenant) is some(before) {
      sets.get(tenant) is some(after)
        and @adds_no_draining(after, before)
        and (every worker in after { @stays(worker, staying) })
        and every worker in before { after.has(worker) or not @stays(worker, staying) }
    }
  }
}

// Whether this is the earlier fleet with only these workers, once its short sets have been filled.
spec fn Shards.is_refilled(self, before: Shards, staying: [Size], short: Roster) -> Bool {
  short.is_only(staying, before.roster)
    and is_filled_from(@roster, short)
    and identical(@tenant_names, before.tenant_names)
    and is_named(@worker_names.keys(), staying, before.worker_names.keys())
}

// Each tenant keeps its workers that stay, and gains none that's draining.
proof fn refilling_keeps_workers(start: Shards, end: Shards, staying: [Size], short: Roster) {
  require end.is_refilled(start, staying, short)
  claim every tenant: Text {
    if start.workers_of(tenant) is some(before) and end.workers_of(tenant) is some(after) {
      end.adds_no_draining(after, before)
        and every worker in before { after.has(worker) or not start.stays(worker, staying) }
    }
  } by {
    if start.tenant_names.position(tenant) is some(number) {
      one_set_keeps_workers(start, end, staying, short, number)
    }
  }
}

proof fn one_set_keeps_workers(
  start: Shards,
  end: Shards,
  staying: [Size],
  short: Roster,
  tenant: Size,
) {
  require end.is_refilled(start, staying, short), tenant < start.tenant_names.size

  spec before = names_of(start.worker_names, start.roster.sets[tenant])
  spec after = names_of(end.worker_names, end.roster.sets[tenant])
  claim end.adds_no_draining(after, before)
  claim every worker in before { after.has(worker) or not start.stays(worker, staying) }

  moved_set_is_short(start, end, staying, short, tenant)
  prove builds_on(end.roster.sets[tenant], short.sets[tenant], end.roster.draining)
}

proof fn refilling_keeps_spanning(start: Shards, end: Shards, staying: [Size], short: Roster) {
  require end.is_refilled(start, staying, short)
  require every tenant, kept in short.sets {
    kept.size == short.limits.set_size or end.roster.spans_if_it_can(tenant, kept)
  }

  claim every number, tenant in end.tenant_names.keys() {
    if start.workers_of(tenant) is some(before) {
      end.spans_if_it_can(tenant, before) or every worker in before { start.stays(worker, staying) }
    }
  } by {
    spec earlier = names_of(start.worker_names, start.roster.sets[number])
    moved_set_is_short(start, end, staying, short, number)
    if short.sets[number].size < short.limits.set_size {
      naming_keeps_spanning(end, number, short.sets[number], earlier)
    }
  }
}

// A tenant that loses a worker has a short set, of workers that it had before.
proof fn moved_set_is_short(
  before: Shards,
  after: Shards,
  staying: [Size],
  short: Roster,
  tenant: Size,
) {
  require short.is_only(staying, before.roster), tenant < before.tenant_names.size
  require after.worker_names.keys() == names_of(before.worker_names, staying)

  spec set = before.roster.sets[tenant]
  spec earlier = names_of(before.worker_names, set)
  claim is_left_of(short.sets[tenant], earlier, after.worker_names.keys())
  claim short.sets[tenant].size < set.size
    or every worker in earlier { before.stays(worker, staying) }

  counting.labels_count_less(
    short.sets[tenant],
    staying,
    set,
    _ => true,
    worker => staying.has(worker),
  )
}

proof fn losses_add_up(shards: Shards, workers: [Text], numbers: [Size], losses: Map<Size, Size>) {
  require counting.is_named(workers, numbers, shards.worker_names.keys())
  require shards.roster.are_true_losses(losses, numbers)
  require every tenant, set in shards.roster.sets {
    losses.has(tenant) or overlap(set, numbers) == 0
  }

  claim losses.values().sum() == shards.places_of(workers)

  spec names = shards.worker_names.keys()
  prove every set in shards.roster.sets {
    set.count(worker => worker < names.size and workers.has(names[worker])) == overlap(set, numbers)
  }

  counting.sum_at_positions(
    shards.roster.sets.map(set => overlap(set, numbers)),
    losses.keys(),
    losses.values(),
  )
}

proof fn losses_list_who_moves(
  shards: Shards,
  workers: [Text],
  numbers: [Size],
  losses: Map<Size, Size>,
) {
  require is_named(workers, numbers, shards.worker_names.keys())
  require shards.roster.are_true_losses(losses, numbers)
  require every tenant, set in shards.roster.sets {
    losses.has(tenant) or overlap(set, numbers) == 0
  }

  claim every tenant: Text {
    if shards.workers_of(tenant) is some(set) {
      (shards.tenant_names.position(tenant) is some(number) and losses.keys().has(number))
        == (overlap(set, workers) > 0)
    }
  }

  naming_keeps_every_overlap(shards, numbers, workers)
}

// Retiring some workers is the same as keeping only the rest.
proof fn retiring_keeps_the_rest(shards: Shards, retired: [Text], staying: [Size]) {
  require every worker: Text {
    shards.stays(worker, staying)
      == (shards.zone_of(worker) is not none and not retired.has(worker))
  }

  claim every sets: Map<Text, List<Text>> {
    if shards.could_retire(retired, sets) { shards.could_keep_only(staying, sets) }
  }

  claim every tenant: Text {
    if shards.workers_of(tenant) is some(set) and overlap(set, retired) > 0 {
      any worker in set { not shards.stays(worker, staying) }
    }
  }
}

spec fn set_in(sets: Map<Text, List<Text>>, tenant: [u8]) -> [Text] {
  if sets.get(tenant) is some(set) { set } else { [] }
}

// Sets that would do for a retirement are a plan for the roster of the workers that stay.
proof fn sets_make_a_plan(
  shards: Shards,
  staying: [Size],
  short: Roster,
  sets: Map<Text, List<Text>>,
) {
  require shards.could_keep_only(staying, sets), short.is_only(staying, shards.roster)
  claim any plan: List<List<Size>> { is_refill(plan, short) }

  spec names = names_of(shards.worker_names, staying)
  spec tenants = shards.tenant_names.keys()
  spec named = tenants.map(tenant => set_in(sets, tenant))
  spec plan = named.map(set => numbered(set, names))
  prove shards.matches(short, names)
  prove every at, tenant in tenants {
    sets.get(tenant) == named[at]
      and shards.is_full_set(named[at])
      and is_named(named[at], plan[at], names)
      and builds_on(plan[at], short.sets[at], short.draining)
  } by {
    one_set_is_planned(shards, staying, short, sets, at)
  }

  prove every at, set in plan {
    set.size == short.limits.set_size and is_spread(short.limits, short.zone_of, set)
  } by {
    naming_keeps_spread(shards, short, names, set, named[at])
  }

  prove every at, set in plan {
    every other, other_set in plan {
      other == at or overlap(set, other_set) <= short.limits.max_shared
    }
  } by {
    counting.naming_keeps_overlap(names, set, other_set, named[at], named[other])
  }

  prove is_refill(plan, short)
}

proof fn one_set_is_planned(
  shards: Shards,
  staying: [Size],
  short: Roster,
  sets: Map<Text, List<Text>>,
  tenant: Size,
) {
  require shards.could_keep_only(staying, sets), short.is_only(staying, shards.roster)
  require tenant < shards.tenant_names.size

  spec names = names_of(shards.worker_names, staying)
  claim sets.get(shards.tenant_names.keys()[tenant]) is some(named)
    and shards.is_full_set(named)
    and is_named(named, numbered(named, names), names)
    and builds_on(numbered(named, names), short.sets[tenant], short.draining)

  spec before = names_of(shards.worker_names, shards.roster.sets[tenant])
  prove shards.workers_of(shards.tenant_names.keys()[tenant]) == before
  if sets.get(shards.tenant_names.keys()[tenant]) is some(named) {
    prove is_distinct(names)
    prove every name in named { shards.stays(name, staying) }
    prove is_subset(named, names)
    prove every at in short.sets[tenant] {
      before.has(names[at]) and shards.stays(names[at], staying)
    }

    prove every at in short.sets[tenant] { named.has(names[at]) }
    prove every at, name in names { short.draining.has(at) == shards.is_draining(name) }
    prove is_left_of(short.sets[tenant], before, names)
    prove shards.adds_no_draining(named, before)
  }
}
