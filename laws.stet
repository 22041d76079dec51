// What's true of every Shards, whatever calls led to it, in terms of what a caller can read.

part of shards

pub proof fn no_two_tenants_share_too_many(shards: Shards, one: Text, other: Text) {
  require one != other
  claim if shards.workers_of(one) is some(set) and shards.workers_of(other) is some(other_set) {
    set.count(worker => other_set.has(worker)) <= shards.settings().max_shared
  }

  if shards.tenant_names.position(one) is some(a)
      and shards.tenant_names.position(other) is some(b) {
    counting.naming_keeps_overlap(
      shards.worker_names.keys(),
      shards.roster.sets[a],
      shards.roster.sets[b],
      names_of(shards.worker_names, shards.roster.sets[a]),
      names_of(shards.worker_names, shards.roster.sets[b]),
    )
  }
}

pub proof fn every_set_is_full(shards: Shards, tenant: Text) {
  claim if shards.workers_of(tenant) is some(set) {
    set.size == shards.settings().set_size
      and is_distinct(set)
      and every worker in set { shards.zone_of(worker) is not none }
  }
}

pub proof fn no_set_crowds_a_zone(shards: Shards, tenant: Text, zone: Text) {
  claim if shards.workers_of(tenant) is some(set) {
    shards.settings().max_per_zone is some(most)
      and set.count(worker => shards.zone_of(worker) == zone) <= most
  }

  if shards.tenant_names.position(tenant) is some(number) {
    spec set = shards.roster.sets[number]
    spec named = names_of(shards.worker_names, set)
    spec zone_of = shards.roster.zone_of
    spec wanted = shards.zone_names.position(zone) else shards.zone_names.size
    counting.naming_keeps_count(
      shards.worker_names.keys(),
      set,
      named,
      worker => worker < zone_of.size and zone_of[worker] == wanted,
      name => shards.zone_of(name) == zone,
    )
  }
}
