// Fleets in which every worker has many tenants, so that `restore` keeps an index. Restoring one
// takes a few seconds, but would take far longer than a test's time limit without that.

import random { Rng }
import shards { Settings, Shards }
import ./helpers { zones_of }

// There's one zone for each place in a set, and its size is a prime that's no less than set_size.
data Shape { zone_size: Size, set_size: Size, max_shared: Size }

fn Shape.fleet(self) -> Shards {
  zones = zones_of(List.filled(@set_size, @zone_size))
  Shards(zones, Settings { set_size: @set_size, max_shared: @max_shared })
}

// Draws sets that keep to the limits. Each is the values of another polynomial whose degree is at
// most max_shared, and two of those can't agree at more points than that.
fn Shape.sets(self, count: Size, edit rng: Rng) -> List<List<Text>> {
  var polynomials = Set<List<Int>>()
  while polynomials.size < count {
    polynomials.add(List<Int>.filled_by(@max_shared + 1, _ => rng.below(@zone_size)))
  }

  zones = @fleet().zones()
  polynomials.map(coefficients => {
    var set = List.filled_by(@set_size, x => {
      var value = 0
      for coefficient in coefficients { value = (value * x + coefficient) % @zone_size }
      copy zones[x].workers[value]
    })

    rng.shuffle(edit set)
    set
  })
}

test "a crowded fleet is restored in good time, whatever calls come in between" {
  set_time_limit(60s)
  (zone_size, set_size, max_shared, tenants) = each(
    (59, 4, 2, 200_000),
    (19, 5, 3, 120_000),
    (7, 7, 5, 70_000),
    (11, 8, 4, 50_000),
    (13, 12, 10, 80_000),
  )

  shape = Shape { zone_size, set_size, max_shared }
  var shards = shape.fleet(), rng = random.new(0)
  sets = shape.sets(tenants, edit rng)
  for number, set in sets {
    shards.restore("t{number}", set)

    // Some tenant leaves and comes back, and now and then a worker comes and goes.
    if number % 2 == 0 {
      earlier = rng.below(number + 1)
      expect shards.release("t{earlier}")
      shards.restore("t{earlier}", sets[earlier])
    }

    if number == tenants / 4 {
      shards.add_worker("spare", "a")
      _ = shards.replace_worker("spare", "renewed")
      _ = shards.retire(["renewed"])
    }
  }
}

// Restores a set that's much like the original, and checks the answer the slow way.
fn check_restore(edit shards: Shards, tenant: Str, original: [Text], edit rng: Rng) {
  var set = List<Text>(), changes = rng.below(3)
  zones = shards.zones()
  for worker in rng.sample(original, original.size) {
    if shards.zone_of(worker) is not none and changes <= 0 {
      set.push(worker)
    } else {
      zone = zones.first_where(each => each.name == worker[..1]) else panic("zones stay known")
      set.push(rng.choice(zone.workers) else panic("it has workers"))
      changes -= 1
    }
  }

  max_shared = shards.settings().max_shared
  too_close =
    shards.assignments().filter((_, other) => other.count(worker => set.has(worker)) > max_shared)
  shards.restore(tenant, set) catch refusal {
    expect refusal is :too_many_shared_with(other) and too_close.has(other)
    return
  }

  expect too_close.is_empty()
}

test "there a set is restored just when it keeps to the limits, whatever calls came before" {
  set_time_limit(60s)
  shape = Shape { zone_size: 11, set_size: 5, max_shared: 3 }
  var shards = shape.fleet(), rng = random.new(each(0..3))
  for number, set in shape.sets(3200, edit rng) { shards.restore("t{number}", set) }

  for step in 0..60 {
    tenant = "t{rng.below(3200)}"
    before = shards.workers_of(tenant) else continue
    match rng.below(8) {
      0 => _ = shards.replace_worker(before[0], "{before[0][..1]}-{step}")
      1 | 2 => {
        shards.add_worker("{before[0][..1]}-{step}", before[0][..1])
        shards.drain(before[..1])
        _ = shards.evacuate(1)
        if rng.below(2) == 0 { _ = shards.retire(before[..1]) } else { shards.undrain(before[..1]) }
      }
      3 | 4 => expect shards.release(tenant)
      else => expect shards.release(tenant) and shards.assign(tenant).size == 5
    }

    check_restore(edit shards, "before{step}", before, edit rng)
    check_restore(edit shards, "after{step}", shards.workers_of(tenant) else before, edit rng)
  }
}
