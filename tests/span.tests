// Fleets whose max_per_zone would let a whole set be in one zone.

import shards { Loss, Replacement, Settings, Shards, Zone }
import ./helpers {
  assign_tenants, count_in_zone, loads_of, loose_pairs, saved_and_restored, with_tenants, zones_of,
}

test "once there's a second zone, new tenants have workers in both" {
  var shards = Shards(zones_of([12]), Settings { set_size: 3, max_shared: 1, seed: each(0..20) })
  for number in 0..10 { _ = shards.assign("early{number}") }
  early = shards.assignments()

  for number in 0..12 { shards.add_worker("b{number}", "b") }
  for number in 0..6 {
    set = shards.assign("late{number}")
    expect count_in_zone(set, "a") > 0 and count_in_zone(set, "b") > 0
  }

  expect shards.impact_of_zone("b").wholly == []
  expect early.all((tenant, set) => shards.workers_of(tenant) == set)
  expect saved_and_restored(shards).assignments().size == 16
}

test "the sets that span are given out first, and then those in one zone" {
  zones = [Zone { name: "a", workers: ["a1", "a2", "a3"] }, Zone { name: "b", workers: ["b1"] }]
  var shards = Shards(zones, loose_pairs(each(0..20)))
  sets = assign_tenants(edit shards, 6).map(set => set.sorted())
  expect sets[..3].sorted() == [["a1", "b1"], ["a2", "b1"], ["a3", "b1"]]
  expect sets[3..].sorted() == [["a1", "a2"], ["a1", "a3"], ["a2", "a3"]]
  expect shards.assign("late") fails :ruled_out
}

test "nobody is refused because the second zone is used up" {
  var shards = Shards(zones_of([100]), Settings { set_size: 6, max_shared: 2, seed: each(0..3) })
  shards.add_worker("b1", "b")
  expect shards.assign("t0", budget: 200).has("b1")

  // No more than 495 of them could have b1.
  expect assign_tenants(edit shards, 600, budget: 200) succeeds
}

test "a budget that's only enough for one zone gives a tenant that" {
  // Zone b's workers are the most used, so the first set to be found is in zone a.
  settings = Settings { set_size: 3, max_shared: 2, max_per_zone: 3, seed: each(0..10) }
  var shards = Shards(zones_of([9, 3]), settings)
  shards.restore("ann", ["b0", "b1", "b2"])
  expect shards.assign("bo", budget: 2) fails :out_of_budget
  expect count_in_zone(shards.assign("bo", budget: each(3, 4, 5)), "a") == 3
  expect count_in_zone(shards.assign("cy", budget: 6), "a") == 2
}

test "load stays even within each zone, though a small second zone gets busy" {
  settings = Settings { set_size: 3, max_shared: 2, max_per_zone: 3 }
  loads = loads_of(with_tenants(300, [30, 3], settings))
  expect loads.size == 33
  expect loads.all((worker, load) => if worker[0] == 'a' {
    19 <= load <= 21
  } else {
    99 <= load <= 101
  })
}

fn with_ann_in_both_zones(seed: Int) -> Shards {
  zones = [Zone { name: "a", workers: ["a1", "a2"] }, Zone { name: "b", workers: ["b1", "b2"] }]
  var shards = Shards(zones, loose_pairs(seed))
  shards.restore("ann", ["a1", "b1"])
  shards
}

test "a retirement keeps a tenant in two zones" {
  var shards = with_ann_in_both_zones(each(0..20))
  expect shards.retire(["b1"]) == [Replacement { tenant: "ann", removed: ["b1"], added: ["b2"] }]
}

test "a retirement leaves a tenant in one zone if that's all there is" {
  var shards = with_ann_in_both_zones(each(0..20))
  shards.restore("bo", ["a1", "b2"])
  expect shards.retire(["b1"]) == [Replacement { tenant: "ann", removed: ["b1"], added: ["a2"] }]

  impact = shards.impact_of_zone("a")
  expect impact.wholly == ["ann"] and impact.partly == [Loss { tenant: "bo", lost: 1, left: 1 }]
}

test "a retirement is refused if a tenant has no room in either zone" {
  var shards = with_ann_in_both_zones(each(0..20))
  shards.restore("bo", ["a1", "b2"])
  shards.restore("cy", ["a1", "a2"])
  before = copy shards
  expect shards.retire(["b1"]) fails :ruled_out
  expect shards.assignments() == before.assignments() and shards.zones() == before.zones()
}

// Every tenant has a0 and b0. Zone b has one other worker, which is the most used of all.
fn with_busy_second_zone(tenants: Size) -> Shards {
  var shards = Shards(zones_of([10, 2]), Settings { set_size: 2, max_shared: 2, max_per_zone: 2 })
  for number in 0..tenants {
    shards.restore("moving{number}", ["a0", "b0"])
    shards.restore("staying{number}", ["a0", "b1"])
  }

  shards
}

test "the default budget is enough for all of a busy worker's tenants to span" {
  var shards = with_busy_second_zone(30_000)
  expect shards.retire(["b0"]).count(each => each.added == ["b1"]) == 30_000
}

test "a retirement gives everyone a full set before it spends a step on spanning" {
  var shards = with_busy_second_zone(20)
  expect shards.retire(["b0"], budget: 19) fails :out_of_budget

  spare: Size = each(0, 1, 19, 20)
  replacements = shards.retire(["b0"], budget: 20 + spare)
  expect replacements.size == 20 and replacements.count(each => each.added == ["b1"]) == spare
}
