import shards { Replacement, Settings, Shards }
import ./helpers { fleet_of }

test "draining workers are listed in order, however often they're marked" {
  var shards = fleet_of("b2 b1 a1 a2", Settings { set_size: 2, max_shared: 1 }, ["ann a1 b1"])
  shards.drain(["b2", "a1", "b2"])
  shards.drain(["b1", "a1"])
  expect shards.draining() == ["a1", "b1", "b2"]

  shards.undrain(["b1", "a2", "b1"])
  expect shards.draining() == ["a1", "b2"] and shards.workers_of("ann") == ["a1", "b1"]
}

test "an unknown worker leaves every mark as it was" {
  var shards = fleet_of("a1 a2 b1 b2", Settings { set_size: 2, max_shared: 1 })
  shards.drain(["a1"])
  expect shards.drain(["a2", "x"]) fails :unknown_worker("x")
  expect shards.undrain(["a1", "x"]) fails :unknown_worker("x")
  expect shards.draining() == ["a1"]
}

test "a worker that leaves takes its own mark with it, and no other" {
  var shards = fleet_of("a1 a2 a3 b1 b2 b3", Settings { set_size: 2, max_shared: 1 })
  shards.drain(["a1", "a3", "b2"])
  _ = shards.retire(["a1"])
  _ = shards.replace_worker("b2", "b4")
  expect shards.draining() == ["a3"]

  shards.add_worker("a1", "a")
  _ = shards.replace_worker("b4", "b2")
  expect shards.draining() == ["a3"]
}

test "new tenants don't get a draining worker, though it's still in service" {
  settings = Settings { set_size: 2, max_shared: 1, seed: each(0..20) }
  var shards = fleet_of("a1 a2 b1 b2", settings, ["ann a1 b1"])
  expect shards.drain(["a2", "x"]) fails :unknown_worker("x")
  expect shards.draining() == []

  shards.drain(["a1"])
  expect shards.workers_of("ann") == ["a1", "b1"]
  expect shards.impact_of_workers(["a1"]).partly.map(loss => loss.tenant) == ["ann"]
  expect shards.assign("bo").has("a2") and shards.assign("cy").has("a2")
  expect shards.assign("di") fails :ruled_out

  shards.undrain(["a1"])
  expect shards.assign("di").sorted() == ["a1", "b2"]
}

test "a tenant keeps its draining worker through a retirement and a restart" {
  settings = Settings { set_size: 2, max_shared: 1, seed: each(0..20) }
  var shards = fleet_of("a1 a2 a3 b1", settings, ["ann a1 b1"])
  shards.drain(["b1", "a2"])
  expect shards.draining() == ["a2", "b1"]
  expect shards.retire(["a1"]) == [Replacement { tenant: "ann", removed: ["a1"], added: ["a3"] }]

  var restored = Shards(shards.zones(), shards.settings())
  restored.drain(shards.draining())
  restored.restore("ann", shards.assignments()["ann"])
  expect restored.assignments() == shards.assignments() and restored.draining() == ["a2", "b1"]

  _ = restored.replace_worker("b1", "b2")
  expect restored.assignments()["ann"].sorted() == ["a3", "b2"] and restored.draining() == ["a2"]
}

test "nobody is given a draining worker in order to span" {
  settings = Settings { set_size: 2, max_shared: 1, max_per_zone: 2, seed: each(0..20) }
  var shards = fleet_of("a1 a2 a3 b1 b2", settings, ["ann a1 b1"])
  shards.drain(["b2"])
  expect shards.retire(["b1"])[0].added[0].starts_with("a")
  expect not shards.assign("bo").has("b2")
}
