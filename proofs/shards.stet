// Carries facts between the names that callers use and the numbers that a roster does.

part of shards

// Each worker's position among the names.
spec fn numbered(named: [Text], names: [Text]) -> List<Size> {
  claim if is_subset(named, names) and names.size <= Size.largest() {
    is_named(named, result, names)
  }

  named.map(name => Size.of(names.find(name) else 0) else 0)
}

// Whether a roster has the same limits, and each of its workers is in the zone that its name is.
spec fn Shards.matches(self, roster: Roster, names: [Text]) -> Bool {
  roster.limits == @roster.limits
    and is_distinct(names)
    and names.size == roster.zone_of.size
    and every at, zone in roster.zone_of {
      zone < @zone_names.size and @zone_of(names[at]) == @zone_names.keys()[zone]
    }
}

proof fn naming_keeps_spread(
  shards: Shards,
  roster: Roster,
  names: [Text],
  set: [Size],
  named: [Text],
) {
  require shards.matches(roster, names), is_named(named, set, names)
  claim shards.is_full_set(named)
    == (set.size == roster.limits.set_size and is_spread(roster.limits, roster.zone_of, set))

  spec zone_of = roster.zone_of
  prove is_distinct(set) == is_distinct(named)
  prove every zone, zone_name in shards.zone_names.keys() {
    in_zone(zone_of, set, zone) == named.count(name => shards.zone_of(name) == zone_name)
  } by {
    counting.naming_keeps_count(
      names,
      set,
      named,
      worker => worker < zone_of.size and zone_of[worker] == zone,
      name => shards.zone_of(name) == zone_name,
    )
  }

  if shards.is_full_set(named) {
    prove every zone: Size { in_zone(zone_of, set, zone) <= roster.limits.max_per_zone }
  } else if is_spread(roster.limits, zone_of, set) {
    prove every zone: Text {
      named.count(name => shards.zone_of(name) == zone) <= roster.limits.max_per_zone
    } by {
      cases shards.zone_names.has(zone)
    }
  }
}

// Some workers overlap each tenant's set as much by names as by numbers. They may list a worker
// twice, so it matters which of the two is counted.
proof fn naming_keeps_every_overlap(shards: Shards, workers: [Size], named: [Text]) {
  spec names = shards.worker_names.keys()

  require is_named(named, workers, names)

  claim every tenant, set in shards.roster.sets {
    shards.workers_of(shards.tenant_names.keys()[tenant]) is some(named_set)
      and named_set.size == set.size
      and overlap(named, named_set) == overlap(workers, set)
      and overlap(named_set, named) == overlap(set, workers)
  } by {
    counting.naming_keeps_overlap(names, workers, set, named, names_of(shards.worker_names, set))
  }
}

proof fn naming_keeps_room(shards: Shards, set: [Size], named: [Text]) {
  require is_named(named, set, shards.worker_names.keys())
  claim shards.has_room_for(named) == shards.roster.fits_in_full(set)

  naming_keeps_spread(shards, shards.roster, shards.worker_names.keys(), set, named)
  naming_keeps_every_overlap(shards, set, named)
}

proof fn room_is_in_roster(shards: Shards, named: List<Text>) {
  require shards.has_room_for(named), shards.adds_no_draining(named, [])

  spec set = numbered(named, shards.worker_names.keys())
  claim shards.roster.fits_in_full(set) and builds_on(set, [], shards.roster.draining)

  naming_keeps_room(shards, set, named)
}

proof fn naming_keeps_crowding(shards: Shards, number: Size, worker: Str, zone: Str) {
  require shards.worker_names.position(worker) == number

  spec roster = shards.roster
  spec wanted = shards.zone_names.position(zone) else shards.zone_names.size
  claim shards.would_crowd(worker, zone) == not roster.can_move(number, wanted)

  spec zone_of = roster.zone_of
  prove every tenant, set in roster.sets {
    shards.workers_of(shards.tenant_names.keys()[tenant]) is some(named)
      and named.has(worker) == set.has(number)
      and named.count(name => name == worker or shards.zone_of(name) == zone)
        == set.count(its => its == number or (its < zone_of.size and zone_of[its] == wanted))
  } by {
    counting.naming_keeps_count(
      shards.worker_names.keys(),
      set,
      names_of(shards.worker_names, set),
      its => its == number or (its < zone_of.size and zone_of[its] == wanted),
      name => name == worker or shards.zone_of(name) == zone,
    )
  }
}

proof fn naming_keeps_zones_apart(shards: Shards, set: [Size], named: [Text]) {
  require is_named(named, set, shards.worker_names.keys())
  claim shards.spans(named) == is_spanning(shards.roster.zone_of, set)
}

// Whether the kept workers are just those of the earlier ones that are still among the names.
spec fn is_left_of(kept: [Size], earlier: [Text], names: [Text]) -> Bool {
  (every worker in kept { worker < names.size })
    and every worker, name in names { kept.has(worker) == earlier.has(name) }
}

// A set that a tenant could have by name is one that it could have in the roster.
proof fn choice_is_in_roster(
  shards: Shards,
  tenant: Size,
  kept: [Size],
  earlier: [Text],
  named: List<Text>,
) {
  spec names = shards.worker_names.keys()

  require tenant < shards.tenant_names.size
  require is_left_of(kept, earlier, names)
  require shards.could_have(shards.tenant_names.keys()[tenant], named, earlier), shards.spans(named)

  spec set = numbered(named, names)
  claim set.size == named.size
    and shards.roster.fits_in_place_of(tenant, set)
    and builds_on(set, kept, shards.roster.draining)
    and is_spanning(shards.roster.zone_of, set)

  prove is_named(named, set, names)
  naming_keeps_spread(shards, shards.roster, names, set, named)
  naming_keeps_zones_apart(shards, set, named)
  prove every worker in kept { named.has(names[worker]) }
  prove is_subset(kept, set)
  prove builds_on(set, kept, shards.roster.draining)
  naming_keeps_every_overlap(shards, set, named)
}

proof fn naming_keeps_spanning(shards: Shards, tenant: Size, kept: [Size], earlier: [Text]) {
  spec names = shards.worker_names.keys()

  require tenant < shards.tenant_names.size, shards.roster.spans_if_it_can(tenant, kept)
  require is_left_of(kept, earlier, names)

  spec name = shards.tenant_names.keys()[tenant]
  claim shards.spans_if_it_can(name, earlier)

  spec own = shards.roster.sets[tenant]
  prove shards.workers_of(name) == names_of(shards.worker_names, own)
  naming_keeps_zones_apart(shards, own, names_of(shards.worker_names, own))
  prove every named: List<Text> {
    if shards.could_have(name, named, earlier) and shards.spans(named) {
      is_spanning(shards.roster.zone_of, own)
    }
  } by {
    choice_is_in_roster(shards, tenant, kept, earlier, named)
  }
}
