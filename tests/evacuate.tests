import shards { Evacuation, Replacement, Settings, Shards, Stuck }
import ./helpers { fleet_of, zones_of }

fn pairs(seed: Int) -> Settings { Settings { set_size: 2, max_shared: 1, seed } }

fn moved(tenant: Text, removed: Str, added: Str) -> Replacement {
  Replacement {
    tenant,
    removed: removed.words().map(worker => copy worker),
    added: added.words().map(worker => copy worker),
  }
}

test "those who can move do, and the stuck can follow once there's room" {
  var shards = fleet_of("a1 a2 b1 b2", pairs(each(0..20)), ["ann a1 b1", "bo a1 b2", "cy a2 b1"])
  shards.drain(["a1"])
  expect shards.retire(["a1"]) fails :ruled_out
  expect shards.draining() == ["a1"]

  first = shards.evacuate()
  expect first.moves == [moved("bo", "a1", "a2")]
  expect first.stuck == [Stuck { tenant: "ann", reason: :ruled_out }]
  expect shards.workers_of("ann") == ["a1", "b1"]

  _ = shards.release("cy")
  expect shards.evacuate() == Evacuation { moves: [moved("ann", "a1", "a2")], stuck: [] }
  expect shards.draining() == ["a1"] and shards.retire(["a1"]) == []

  shards.add_worker("a1", "a")
  expect shards.draining() == []
}

test "with nothing draining, nobody moves" {
  var shards = fleet_of("a1 a2 b1 b2", pairs(0), ["ann a1 b1"])
  expect shards.evacuate() == Evacuation { moves: [], stuck: [] }
}

test "the stuck are listed in order of name" {
  var shards = fleet_of("a1 b1 b2 b3", pairs(0), ["cy a1 b1", "ann a1 b2", "bo a1 b3"])
  shards.drain(["a1"])
  expect shards.evacuate().stuck.map(each => each.tenant) == ["ann", "bo", "cy"]
}

test "a tenant moves to the least used worker that it can" {
  var shards =
    fleet_of("a1 a2 a3 a4 b1 b2", pairs(each(0..20)), ["ann a1 b1", "bo a2 b2", "cy a4 b2"])
  shards.drain(["a1"])
  expect shards.evacuate().moves == [moved("ann", "a1", "a3")]
}

test "a tenant spans if it has the steps, though one zone's workers are less used" {
  settings = Settings { ..pairs(each(0..20)), max_per_zone: 2 }
  var shards = fleet_of("a1 a2 b1 b2 b3", settings, ["ann a1 b1", "bo b2 b3"])
  shards.drain(["b1"])

  var hurried = copy shards
  expect hurried.evacuate(budget: 1).moves == [moved("ann", "b1", "a2")]
  expect shards.evacuate(budget: 2).moves[0].added[0].starts_with("b")
}

test "each tenant has a budget of its own" {
  var shards = Shards(zones_of([5, 50]), Settings { set_size: 2, max_shared: 1 })
  shards.restore("hard", ["a0", "b0"])
  for number in 1..50 { shards.restore("t{number}", ["a0", "b{number}"]) }
  shards.drain(["a0", "b0"])

  // A step fills one place.
  evacuation = shards.evacuate(budget: 1)
  expect evacuation.moves.size == 49
  expect evacuation.stuck == [Stuck { tenant: "hard", reason: :out_of_budget }]
  expect shards.evacuate(budget: 2).stuck == []
}
