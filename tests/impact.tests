import shards { Impact, Loss, Settings, Shards }
import ./helpers { fleet_of, pairs, zones_of }

// Ann has a0 and b0, Bo has a0 and b1, and nobody has c0.
fn ann_and_bo() -> Shards {
  var shards = Shards(zones_of([1, 1]), pairs())
  _ = shards.assign("ann")
  shards.add_worker("b1", "b")
  _ = shards.assign("bo")
  shards.add_worker("c0", "c")
  shards
}

fn lost_one(tenant: Str) -> Loss { Loss { tenant, lost: 1, left: 1 } }

test "a tenant's failure cuts it off wholly, and its neighbors partly" {
  expect ann_and_bo().impact_of_tenant("bo") == Impact { wholly: ["bo"], partly: [lost_one("ann")] }
}

test "a zone's failure takes each tenant's workers in that zone" {
  shards = ann_and_bo()
  expect shards.impact_of_zone("b")
    == Impact { wholly: [], partly: [lost_one("ann"), lost_one("bo")] }
  expect shards.impact_of_zone("c") == Impact { wholly: [], partly: [] }
}

test "any workers can fail together" {
  shards = ann_and_bo()
  expect shards.impact_of_workers(["b1", "a0", "b0"])
    == Impact { wholly: ["ann", "bo"], partly: [] }
  expect shards.impact_of_workers([]) == Impact { wholly: [], partly: [] }
}

test "a worker that's listed twice fails once" {
  expect ann_and_bo().impact_of_workers(["b0", "b0"])
    == Impact { wholly: [], partly: [lost_one("ann")] }
}

test "a misspelled name isn't reported as harmless" {
  shards = ann_and_bo()
  expect shards.impact_of_workers(["a0", "a9"]) fails :unknown_worker("a9")
  expect shards.impact_of_zone("z") fails :unknown_zone("z")
  expect shards.impact_of_tenant("cy") fails :unknown_tenant("cy")
}

test "a zone with no workers can fail" {
  shards = Shards(zones_of([2, 0]), pairs())
  expect shards.impact_of_zone("b") == Impact { wholly: [], partly: [] }
}

test "a tenant's failure wholly cuts off another that has the same set" {
  var shards = fleet_of("a1 b1", Settings { set_size: 2, max_shared: 2 })
  for tenant in ["ann", "bo"] { expect shards.assign(tenant).sorted() == ["a1", "b1"] }
  expect shards.impact_of_tenant("ann") == Impact { wholly: ["ann", "bo"], partly: [] }
}

test "a report lists names in order of their bytes, as retiring and replacing do" {
  tenants: List<Text> = ["t2 a1 b1", "t10 a1 b2", "ann a1 b3", "Zed a1 b4"]
  var shards = fleet_of("a1 a2 b1 b2 b3 b4", pairs(), tenants)
  in_order: List<Text> = ["Zed", "ann", "t10", "t2"]
  expect shards.impact_of_workers(["a1"]).partly.map(loss => loss.tenant) == in_order
  expect shards.retire(["a1"]).map(change => change.tenant) == in_order
  expect shards.replace_worker("a2", "a3").map(change => change.tenant) == in_order
}
