// Takes workers out of service at once, by finding their tenants others or by naming a successor.

part of shards

// Takes workers out of service, and gives their tenants others in their place. Either every tenant
// gets a full set, or nothing changes. Those that move end up in at least two zones, where that can
// be done within the budget. None of them gains a draining worker, or loses one that isn't retired.
// The result is in order of the tenants' names.
//
// The budget is for the whole call. Even an easy place can take two steps to fill, so by default
// it's that many more than default_budget.
pub fn Shards.retire(edit self, workers: [Text], budget: Size? = none) -> List<Replacement>
    fails Refusal | BadInput {
  claim terminates
  claim if fails { identical(self, old self) }
  claim @settings() == (old self).settings() and identical(@zone_names, old @zone_names)
  claim if succeeds {
    every worker: Text {
      @zone_of(worker) == if workers.has(worker) { none } else { (old self).zone_of(worker) }
    }
  }

  claim if succeeds {
    every worker: Text {
      @is_draining(worker) == ((old self).is_draining(worker) and not workers.has(worker))
    }
  }

  spec allowed = budget else min(default_budget + 2 * (old self).places_of(workers), Size.largest())
  claim steps_taken() <= allowed and if fails :out_of_budget { steps_taken() == allowed }

  // It's only refused for a reason that's true.
  claim (fails BadInput) == workers.any(worker => (old self).zone_of(worker) is none)
  claim if fails :ruled_out {
    every sets: Map<Text, List<Text>> { not @could_retire(workers, sets) }
  }

  // Every tenant keeps each of its workers that isn't retired, and gains none that's draining.
  claim every tenant: Text {
    (@workers_of(tenant) is none) == ((old self).workers_of(tenant) is none)
  }

  claim every tenant: Text {
    if (old self).workers_of(tenant) is some(before) and @workers_of(tenant) is some(after) {
      @adds_no_draining(after, before)
        and every worker in before { workers.has(worker) or after.has(worker) }
    }
  }

  // No tenant that moves is left in one zone needlessly, while there are steps left.
  claim if succeeds and steps_taken() < allowed {
    every tenant: Text {
      if (old self).workers_of(tenant) is some(before) and overlap(before, workers) > 0 {
        @spans_if_it_can(tenant, before)
      }
    }
  }

  // The result has each tenant that lost a worker, once, with just how its set changed.
  claim if succeeds {
    is_in_order(result.map(change => change.tenant))
      and every change in result { @is_replacement(change, old self) }
  }

  claim if succeeds {
    every tenant: Text {
      if (old self).workers_of(tenant) is some(before) {
        (any change in result { change.tenant == tenant }) == (overlap(before, workers) > 0)
      }
    }
  }

  retired = numbers_of(@worker_names, workers)
  losses = @roster.losses(retired)
  staying = @roster.workers_except(retired)
  old_sets = @sets_of(losses.keys())
  proof losses_add_up(self, workers, retired, losses)
  proof losses_list_who_moves(self, workers, retired, losses)
  proof retiring_keeps_the_rest(self, workers, staying)

  @keep_only(staying, budget else default_budget_for(losses))
  @replacements_since(old_sets)
}

fn default_budget_for(losses: Map<Size, Size>) -> Size {
  claim result == min(default_budget + 2 * losses.values().sum(), Size.largest())

  var budget = default_budget
  for _, places in losses { budget = budget.plus_capped(places).plus_capped(places) }

  budget
}

// Drops all the other workers, and fills the places that they leave.
fn Shards.keep_only(edit self, staying: [Size], budget: Size) fails Refusal {
  proved require is_distinct(staying) and every worker in staying { worker < @worker_names.size }
  claim if fails { identical(self, old self) }
  claim steps_taken() <= budget and if fails :out_of_budget { steps_taken() == budget }
  claim @settings() == (old self).settings() and identical(@tenant_names, old @tenant_names)
  claim if succeeds {
    every worker: Text {
      @zone_of(worker)
        == if (old self).stays(worker, staying) { (old self).zone_of(worker) } else { none }
    }
  }

  claim if succeeds {
    every worker: Text {
      @is_draining(worker) == ((old self).is_draining(worker) and (old self).stays(worker, staying))
    }
  }

  claim every tenant: Text {
    if (old self).workers_of(tenant) is some(before) and @workers_of(tenant) is some(after) {
      @adds_no_draining(after, before)
        and every worker in before { after.has(worker) or not (old self).stays(worker, staying) }
    }
  }

  claim if succeeds and steps_taken() < budget {
    every tenant: Text {
      if (old self).workers_of(tenant) is some(before) {
        @spans_if_it_can(tenant, before)
          or every worker in before { (old self).stays(worker, staying) }
      }
    }
  }

  claim if fails :ruled_out {
    every sets: Map<Text, List<Text>> { not @could_keep_only(staying, sets) }
  }

  spec start = self
  smaller = @roster.with_only(staying)
  spec short = smaller
  prove every sets: Map<Text, List<Text>> {
    if @could_keep_only(staying, sets) {
      any plan: List<List<Size>> { is_refill(plan, short) }
    }
  } by {
    sets_make_a_plan(self, staying, short, sets)
  }

  roster = refilled(smaller, @seed, budget)
  names = names_of(@worker_names, staying)
  prove is_distinct(names)
  @worker_names = Set.of(names)
  @roster = roster
  proof refilling_keeps_workers(start, self, staying, short)
  proof if steps_taken() < budget { refilling_keeps_spanning(start, self, staying, short) }
}

fn Shards.sets_of(self, tenants: [Size]) -> Map<Text, List<Text>> {
  proved require every number in tenants { number < @roster.sets.size }
  claim every tenant: Text {
    result.get(tenant)
      == if @tenant_names.position(tenant) is some(number) and tenants.has(number) {
        @workers_of(tenant)
      } else {
        none
      }
  }

  var sets = Map<Text, List<Text>>()
  for at, number in tenants {
    invariant every tenant: Text {
      sets.get(tenant)
        == if @tenant_names.position(tenant) is some(each) and tenants[..at].has(each) {
          @workers_of(tenant)
        } else {
          none
        }
    }

    sets[@tenant_names.key_at(number)] = names_of(@worker_names, @roster.sets[number])
  }

  sets
}

fn Shards.replacements_since(self, old_sets: Map<Text, List<Text>>) -> List<Replacement> {
  proved require every tenant, _ in old_sets { @tenant_names.has(tenant) }
  claim is_in_order(result.map(change => change.tenant))
  claim every tenant: Text {
    old_sets.has(tenant) == any change in result { change.tenant == tenant }
  }

  claim every change in result {
    old_sets.get(change.tenant) is some(before)
      and @workers_of(change.tenant) is some(after)
      and change.is_between(before, after)
  }

  tenants = old_sets.keys().sorted()
  prove is_in_order(tenants)
  tenants.map(
    tenant => Replacement.between(tenant, old_sets[tenant], @workers_of(tenant) else never)
  )
}

// Takes a worker out of service, and gives its zone and its tenants to a new one. That needs no
// search, so it works however full the fleet is. The result is in order of the tenants' names.
pub fn Shards.replace_worker(edit self, old_worker: Str, new_worker: Str) -> List<Replacement>
    fails BadInput {
  // It's only refused for a bad name.
  spec zone = (old self).zone_of(old_worker)
  claim if zone is none {
    fails :unknown_worker(name) and name == old_worker
  } else if (old self).zone_of(new_worker) is not none {
    fails :duplicate_worker(name) and name == new_worker
  } else {
    succeeds
  }

  claim if fails { identical(self, old self) }
  claim @settings() == (old self).settings() and identical(@zone_names, old @zone_names)
  claim if succeeds {
    @zone_of(new_worker) == zone and @zone_of(old_worker) is none
  }

  claim every other: Text {
    other == old_worker or other == new_worker or @zone_of(other) == (old self).zone_of(other)
  }

  claim if succeeds {
    every worker: Text {
      @is_draining(worker) == ((old self).is_draining(worker) and worker != old_worker)
    }
  }

  // Every set is as it was, but for that worker.
  claim if succeeds {
    every tenant: Text {
      if (old self).workers_of(tenant) is some(before) {
        @workers_of(tenant) is some(after) and is_swapped(before, after, old_worker, new_worker)
      } else {
        @workers_of(tenant) is none
      }
    }
  }

  // The result has each of its tenants, once.
  claim if succeeds {
    is_in_order(result.map(change => change.tenant)) and every change in result {
      change.removed == [old_worker] and change.added == [new_worker]
    }
  }

  claim if succeeds {
    every tenant: Text {
      (any change in result { change.tenant == tenant })
        == ((old self).workers_of(tenant) is some(before) and before.has(old_worker))
    }
  }

  number = @worker_names.position(old_worker) else fail :unknown_worker(old_worker)
  if @worker_names.has(new_worker) { fail :duplicate_worker(new_worker) }

  // The last name moves into the gap, so the new worker gets the old one's number.
  @worker_names.add(new_worker)
  @worker_names.swap_remove(old_worker)

  // A draining mark goes by that number too, and the new worker mustn't inherit it.
  @roster.undrain([number])

  tenants = names_of(@tenant_names, @roster.tenants_of[number].keys()).sorted()
  prove is_distinct(tenants)
  prove is_in_order(tenants)
  prove every at, name in @tenant_names.keys() { tenants.has(name) == @roster.sets[at].has(number) }
  prove every tenant: Text {
    tenants.has(tenant)
      == ((old self).workers_of(tenant) is some(before) and before.has(old_worker))
  }

  tenants.map(tenant => Replacement { tenant, removed: [old_worker], added: [new_worker] })
}
