import shards { Replacement, Settings, Shards }
import ./helpers { zones_of }

// Has new workers take over from old ones, each in the same zone, and returns who each one moved.
fn renew(edit shards: Shards, leaving: [Text], arriving: [Text]) -> List<List<Replacement>> {
  for at, worker in leaving {
    shards.add_worker(arriving[at], shards.zone_of(worker) else panic("it's in service"))
  }

  replacements = shards.retire(leaving, budget: 1_000_000)
  leaving.map(worker => replacements.filter(each => each.removed.has(worker)))
}

test "three workers of a full fleet can be renewed, and then put back" {
  var shards =
    Shards(zones_of([10, 10, 10, 10]), Settings { set_size: 4, max_shared: 2, seed: each(0..3) })
  for number in 0..10_000 {
    _ = shards.assign("t{number}") catch _ { break }
  }

  first = shards.assignments()
  leaving: List<Text> = ["a1", "a2", "a3"]
  arriving: List<Text> = ["n1", "n2", "n3"]
  for at, replacements in renew(edit shards, leaving, arriving) {
    tenants = first.filter((_, set) => set.has(leaving[at])).keys().sorted()
    expect replacements == tenants.map(tenant => Replacement {
      tenant,
      removed: [leaving[at]],
      added: [arriving[at]],
    })
  }

  expect shards.assignments().keys() == first.keys()
  for tenant, set in first {
    expect shards.workers_of(tenant)
      == set.map(worker => if leaving.find(worker) is some(at) { arriving[at] } else { worker })
  }

  expect shards.zone_of("n1") == "a" and shards.zone_of("a1") is none

  _ = renew(edit shards, arriving, leaving)
  expect shards.assignments() == first
}
