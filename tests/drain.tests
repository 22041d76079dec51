import shards { Settings, Shards }
import ./helpers { fleet_of }

test "draining workers are listed in order, however often they're marked" {
  var shards = fleet_of("b2 b1 a1 a2", Settings { set_size: 2, max_shared: 1 }, ["ann a1 b1"])
  shards.drain(["b2", "a1", "b2"])
  shards.drain(["b1", "a1"])
  expect shards.draining() == ["a1", "b1", "b2"]

  shards.undrain(["b1", "a2", "b1"])
  expect shards.draining() == ["a1", "b2"] and shards.workers_of("ann") == ["a1", "b1"]
}

test "an unknown worker leaves every mark as it was" {
  var shards = fleet_of("a1 a2 b1 b2", Settings { set_size: 2, max_shared: 1 })
  shards.drain(["a1"])
  expect shards.drain(["a2", "x"]) fails :unknown_worker("x")
  expect shards.undrain(["a1", "x"]) fails :unknown_worker("x")
  expect shards.draining() == ["a1"]
}

test "a worker that leaves takes its own mark with it, and no other" {
  var shards = fleet_of("a1 a2 a3 b1 b2 b3", Settings { set_size: 2, max_shared: 1 })
  shards.drain(["a1", "a3", "b2"])
  _ = shards.retire(["a1"])
  _ = shards.replace_worker("b2", "b4")
  expect shards.draining() == ["a3"]

  shards.add_worker("a1", "a")
  _ = shards.replace_worker("b4", "b2")
  expect shards.draining() == ["a3"]
}
