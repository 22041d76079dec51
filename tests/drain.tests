import shards { Replacement, Settings, Shards }
import ./helpers { fleet_of, loose_pairs, pairs, saved_and_restored }

test "draining workers are listed in order, however often they're marked" {
  var shards = fleet_of("b2 b1 a1 a2", pairs(), ["ann a1 b1"])
  shards.drain(["b2", "a1", "b2"])
  shards.drain(["b1", "a1"])
  expect shards.draining() == ["a1", "b1", "b2"]

  shards.undrain(["b1", "a2", "b1"])
  expect shards.draining() == ["a1", "b2"] and shards.workers_of("ann") == ["a1", "b1"]
}

test "an unknown worker leaves every mark as it was" {
  var shards = fleet_of("a1 a2 b1 b2", pairs())
  shards.drain(["a1"])
  expect shards.drain(["a2", "x"]) fails :unknown_worker("x")
  expect shards.undrain(["a1", "x"]) fails :unknown_worker("x")
  expect shards.draining() == ["a1"]
}

test "a worker that leaves takes its own mark with it, and no other" {
  var shards = fleet_of("a1 a2 a3 b1 b2 b3", pairs())
  shards.drain(["a1", "a3", "b2"])
  _ = shards.retire(["a1"])
  _ = shards.replace_worker("b2", "b4")
  expect shards.draining() == ["a3"]

  shards.add_worker("a1", "a")
  _ = shards.replace_worker("b4", "b2")
  expect shards.draining() == ["a3"]
}

test "new tenants don't get a draining worker, though it's still in service" {
  var shards = fleet_of("a1 a2 b1 b2", pairs(each(0..20)), ["ann a1 b1"])
  expect shards.drain(["a2", "x"]) fails :unknown_worker("x")
  expect shards.draining() == []

  shards.drain(["a1"])
  expect shards.workers_of("ann") == ["a1", "b1"]
  expect shards.impact_of_workers(["a1"]).partly.map(loss => loss.tenant) == ["ann"]
  expect shards.assign("bo").has("a2") and shards.assign("cy").has("a2")
  expect shards.assign("di") fails :ruled_out

  shards.undrain(["a1"])
  expect shards.assign("di").sorted() == ["a1", "b2"]
}

test "a tenant keeps its draining worker through a retirement and a restart" {
  var shards = fleet_of("a1 a2 a3 b1", pairs(each(0..20)), ["ann a1 b1"])
  shards.drain(["b1", "a2"])
  expect shards.draining() == ["a2", "b1"]
  expect shards.retire(["a1"]) == [Replacement { tenant: "ann", removed: ["a1"], added: ["a3"] }]

  var restored = saved_and_restored(shards)
  expect restored.draining() == ["a2", "b1"]

  _ = restored.replace_worker("b1", "b2")
  expect restored.assignments()["ann"].sorted() == ["a3", "b2"] and restored.draining() == ["a2"]
}

test "nobody is given a draining worker in order to span" {
  var shards = fleet_of("a1 a2 a3 b1 b2", loose_pairs(each(0..20)), ["ann a1 b1"])
  shards.drain(["b2"])
  expect shards.retire(["b1"])[0].added[0].starts_with("a")
  expect not shards.assign("bo").has("b2")
}
