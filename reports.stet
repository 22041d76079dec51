// Says who would be cut off if some workers failed.

part of shards

// Who a failure would cut off. Each list is in order of the tenants' names.
pub data Impact { wholly: List<Text>, partly: List<Loss> }

// A tenant that would lose some of its workers, and how many it would have left.
pub data Loss { tenant: Text, lost: Size, left: Size }

// Says who would be cut off if every worker in a zone failed.
pub fn Shards.impact_of_zone(self, zone: Str) -> Impact fails BadInput {
  spec failed = @worker_names.keys().filter(worker => @zone_of(worker) == zone)
  claim fails == not @zone_names.has(zone)
  claim if succeeds { @is_impact(result, failed) }

  // If sets have to span zones, one zone's failure leaves everyone a worker.
  claim if succeeds and @roster.limits.max_per_zone < @roster.limits.set_size {
    result.wholly.is_empty()
  }

  if not @zone_names.has(zone) { fail :unknown_zone(zone) }
  prove every tenant: Text {
    if @workers_of(tenant) is some(set) { overlap(set, failed) <= @roster.limits.max_per_zone }
  } by {
    no_set_crowds_a_zone(self, tenant, zone)
  }

  @impact_of_workers(@worker_names.keys().filter(worker => @zone_of(worker) == zone))
}

// Says who would be cut off if all of a tenant's workers failed. That includes the tenant itself.
pub fn Shards.impact_of_tenant(self, tenant: Str) -> Impact fails BadInput {
  claim if @workers_of(tenant) is some(set) { succeeds and @is_impact(result, set) } else { fails }

  // If sets have to differ, a tenant can't take anyone else down with it.
  claim if succeeds and @roster.limits.max_shared < @roster.limits.set_size {
    every cut_off in result.wholly { cut_off == tenant }
  }

  prove every other: Text {
    if other != tenant and @workers_of(other) is some(set) and @workers_of(tenant) is some(failed) {
      overlap(set, failed) <= @roster.limits.max_shared
    }
  } by {
    no_two_tenants_share_too_many(self, other, tenant)
  }

  @impact_of_workers(@workers_of(tenant) else fail :unknown_tenant(tenant))
}

// Says who would be cut off if these workers failed.
pub fn Shards.impact_of_workers(self, workers: [Text]) -> Impact fails BadInput {
  claim fails == workers.any(worker => @zone_of(worker) is none)
  claim if succeeds { @is_impact(result, workers) }

  failed = numbers_of(@worker_names, workers)
  losses = @roster.losses(failed)
  proof naming_keeps_every_overlap(self, failed, workers)

  var wholly = List<Text>(), partly = List<Loss>()
  for number, lost in losses {
    invariant @has_only_true_losses(wholly, partly, workers)
    invariant every done, _ in losses {
      _rest.has(done) or is_listed(@tenant_names.keys()[done], wholly, partly)
    }

    invariant is_distinct(wholly) and partly.all_distinct(loss => loss.tenant)
    invariant every later, _ in losses {
      not (_rest.has(later) and is_listed(@tenant_names.keys()[later], wholly, partly))
    }

    tenant = @tenant_names.key_at(number)
    left = @roster.limits.set_size - lost
    if left == 0 { wholly.push(tenant) } else { partly.push(Loss { tenant, lost, left }) }
  }

  wholly.sort()
  partly.sort_by(loss => loss.tenant[..])
  prove is_in_order(wholly)
  prove partly.all_distinct(loss => loss.tenant)
  prove is_in_order(partly.map(loss => loss.tenant))
  Impact { wholly, partly }
}
