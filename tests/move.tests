import shards { Impact, Loss, Replacement, Settings, Shards, Zone }
import ./helpers {
  assign_tenants, fleet_of, loose_pairs, pairs, restored_with_move, saved_and_restored,
  with_tenants,
}

fn loses_one_of_two(tenant: Text) -> Impact {
  Impact { wholly: [], partly: [Loss { tenant, lost: 1, left: 1 }] }
}

test "a moved worker keeps its tenants, and it and its replacement count in the new zone" {
  var shards = fleet_of("a1 a2 b1 b2 c1", pairs(each(0..20)), ["ann a1 b1", "bo a2 b2"])
  shards.move_worker("a1", "c")
  expect shards.workers_of("ann") == ["a1", "b1"] and shards.workers_of("bo") == ["a2", "b2"]
  expect shards.zones() == [
    Zone { name: "a", workers: ["a2"] },
    Zone { name: "b", workers: ["b1", "b2"] },
    Zone { name: "c", workers: ["a1", "c1"] },
  ]

  expect shards.impact_of_zone("c") == loses_one_of_two("ann")
  expect shards.impact_of_zone("a") == loses_one_of_two("bo")

  _ = shards.replace_worker("a1", "n1")
  expect shards.zone_of("n1") == "c"
}

test "moving a worker to a new zone can make room" {
  var shards = fleet_of("a1 a2 b1", pairs(each(0..20)))
  _ = shards.assign("ann")
  _ = shards.assign("bo")
  expect shards.assign("cy") fails :ruled_out

  shards.move_worker("a2", "c")
  expect shards.assign("cy").sorted() == ["a1", "a2"]
}

test "a zone that loses its last worker stays known, and searches do without it" {
  var shards = fleet_of("a1 b1 c1", pairs(each(0..20)))
  shards.move_worker("c1", "a")
  expect shards.zones().has(Zone { name: "c", workers: [] })
  expect shards.assign("ann").has("b1") and shards.assign("bo").has("b1")
  expect shards.assign("cy") fails :ruled_out
  expect shards.impact_of_zone("c") == Impact { wholly: [], partly: [] }
}

test "moving an unknown worker, or one to its own zone, changes nothing" {
  var shards = fleet_of("a1 b1", pairs(each(0..20)), ["ann a1 b1"])
  zones = shards.zones()
  expect shards.move_worker("x", "d") fails :unknown_worker("x")
  expect shards.impact_of_zone("d") fails :unknown_zone("d")

  shards.move_worker("a1", "a")
  expect shards.workers_of("ann") == ["a1", "b1"] and shards.zones() == zones
}

test "a moved worker is still draining, even after a restart" {
  var shards = fleet_of("a1 a2 b1 b2", pairs(each(0..20)), ["ann a1 b1"])
  shards.drain(["a1"])
  shards.move_worker("a1", "c")
  if each(false, true) { shards = saved_and_restored(shards) }
  expect shards.zone_of("a1") == "c" and shards.draining() == ["a1"]
  expect shards.evacuate().moves == [Replacement { tenant: "ann", removed: ["a1"], added: ["a2"] }]
}

test "a move out of the only zone lets sets span, and leaves the limit as it was" {
  var shards = fleet_of("a1 a2 a3", pairs(each(0..20)), ["ann a1 a2"])
  expect shards.impact_of_zone("a") == Impact { wholly: ["ann"], partly: [] }

  shards.move_worker("a2", "b")
  expect shards.impact_of_zone("a") == loses_one_of_two("ann")
  expect shards.settings().max_per_zone == 2
  expect shards.assign("bo").sorted() == ["a2", "a3"]
}

test "a move that would crowd a tenant's zone is refused, until that tenant has left" {
  var shards = fleet_of("a1 a2 b1 c1", pairs(each(0..20)), ["ann a1 c1", "bo a1 b1"])
  before = shards
  expect shards.move_worker("a1", "b") fails :too_many_in_zone("b")
  expect shards.zones() == before.zones() and shards.assignments() == before.assignments()
  expect shards.settings() == before.settings()

  shards.drain(["a1"])
  expect shards.evacuate().stuck == []
  shards.move_worker("a1", "b")
  expect shards.zone_of("a1") == "b"
}

test "a move may fill a tenant's zone up to the limit, and no further" {
  settings = Settings { set_size: 3, max_shared: 1, max_per_zone: 2 }
  var shards = fleet_of("a1 b1 c1", settings, ["ann a1 b1 c1"])
  shards.move_worker("b1", "a")
  expect shards.move_worker("c1", "a") fails :too_many_in_zone("a")
  expect saved_and_restored(shards).workers_of("ann") == ["a1", "b1", "c1"]
}

test "a move isn't refused for leaving a tenant in one zone, if the limit allows that" {
  var shards = fleet_of("a1 b1 b2", loose_pairs(), ["ann a1 b1"])
  shards.move_worker("b1", "a")
  expect shards.workers_of("ann") == ["a1", "b1"]
  expect shards.impact_of_zone("a") == Impact { wholly: ["ann"], partly: [] }
}

test "two workers that share a tenant can swap zones by way of a spare one" {
  var shards = fleet_of("a1 b1", pairs(), ["ann a1 b1"])
  expect shards.move_worker("a1", "b") fails :too_many_in_zone("b")

  shards.move_worker("a1", "spare")
  shards.move_worker("b1", "a")
  shards.move_worker("a1", "b")
  expect shards.zone_of("a1") == "b" and shards.zone_of("b1") == "a"
}

test "a mistyped zone that evacuating can't correct is corrected by restoring" {
  var shards = with_tenants(20, [9, 10, 10, 1], Settings { set_size: 4, max_shared: 2 })
  expect shards.move_worker("d0", "a") fails :too_many_in_zone("a")

  var drained = copy shards
  drained.drain(["d0"])
  expect drained.evacuate(4).stuck.count(each => each.reason == :ruled_out) == 20

  var corrected = restored_with_move(shards, "d0", "a")
  expect corrected.zones().size == 3 and corrected.settings().max_per_zone == 2
  impact = corrected.impact_of_zone("a")
  expect impact.wholly == [] and impact.partly.count(loss => loss.lost == 2) == 20
  expect assign_tenants(edit corrected, 100) succeeds
}
