import shards { Settings, Shards }
import ./helpers { fleet_of, pairs, saved_and_restored, with_tenants, zones_of }

test "what's read from one instance can be restored to another" {
  var first = with_tenants(5, [5, 5], Settings { set_size: 4, max_shared: 2, seed: 7 })

  // With four zones, the default would now be one worker in each.
  first.add_worker("c0", "c")
  first.add_worker("d0", "d")
  _ = first.retire(["a0"])

  second = saved_and_restored(first)
  expect second.settings() == Settings { set_size: 4, max_shared: 2, max_per_zone: 2, seed: 7 }
}

test "a set that would break a rule isn't restored" {
  var shards = Shards(zones_of([2, 2]), pairs())
  shards.restore("ann", ["a0", "b0"])
  expect shards.restore("ann", ["a1", "b1"]) fails :duplicate_tenant("ann")
  expect shards.restore("bo", ["a1"]) fails :wrong_set_size
  expect shards.restore("bo", ["a1", "b9"]) fails :unknown_worker("b9")
  expect shards.restore("bo", ["a1", "a1"]) fails :duplicate_worker("a1")
  expect shards.restore("bo", ["b0", "b1"]) fails :too_many_in_zone("b")
  expect shards.restore("bo", ["b0", "a0"]) fails :too_many_shared_with("ann")
  expect shards.assignments().keys() == ["ann"]
}

test "a hundred thousand tenants on sixteen workers can be restored" {
  shards = with_tenants(100_000, [8, 8], Settings { set_size: 4, max_shared: 4 })
  expect saved_and_restored(shards).assignments().size == 100_000
}

test "a set that shares too many isn't restored, whatever has become of the workers" {
  var shards = Shards(zones_of([16, 16, 16, 16]), Settings { set_size: 6, max_shared: 4 })
  shards.restore("ann", ["a0", "a1", "b0", "b1", "c0", "c1"])
  _ = shards.replace_worker("a0", "n")

  set: List<Text> = ["n", "a1", "b0", "b1", "c0", "d0"]
  expect shards.restore("bo", set) fails :too_many_shared_with("ann")
  _ = shards.retire(["d15"])
  expect shards.restore("bo", set) fails :too_many_shared_with("ann")
  expect shards.release("ann")
  expect shards.restore("bo", set) succeeds
}

// Returns the text of the reason why a set isn't restored.
fn refusal_of(take shards: Shards, tenant: Str, workers: [Text]) -> Text {
  shards.restore(tenant, workers) catch reason { return "{reason}" }
  panic("it was restored")
}

test "a set with several things wrong is refused for the first of them" {
  settings = Settings { set_size: 3, max_shared: 1 }
  shards = fleet_of("a1 a2 a3 b1 b2 c1 c2", settings, ["ann a1 b1 c1"])
  expect refusal_of(shards, "ann", ["x"]) == "tenant ann already has workers"
  expect refusal_of(shards, "bo", ["x"]) == "the set doesn't have set_size workers"
  expect refusal_of(shards, "bo", ["a1", "a1", "x"]) == "there's no worker x"
  expect refusal_of(shards, "bo", ["a1", "a1", "b1"]) == "worker a1 is named twice"
  expect refusal_of(shards, "bo", ["a1", "a2", "b1"])
    == "the set has more than max_per_zone workers in zone a"
  expect refusal_of(shards, "bo", ["a1", "b1", "c2"])
    == "the set has more than max_shared of tenant ann's workers"
}

test "the sets of crowded workers are still checked once one of those has moved" {
  var shards = Shards(zones_of([300, 300]), pairs())
  for number in 1..300 { shards.restore("on-a{number}", ["a0", "b{number}"]) }
  for number in 1..300 { shards.restore("on-b{number}", ["b0", "a{number}"]) }
  shards.restore("ann", ["a0", "b0"])
  shards.move_worker("a0", "c")

  expect shards.restore("bo", ["b0", "a0"]) fails :too_many_shared_with("ann")
  expect shards.restore("bo", ["a0", "a1"]) succeeds
  expect shards.restore("cy", ["a1", "a0"]) fails :too_many_shared_with("bo")
}
