// Shares twelve workers among as many tenants as fit, and then looks at some failures.

import shards { Impact, Settings, Shards, Zone }

fn report(failure: Str, impact: Impact) {
  Console.print("If {failure}: {impact.wholly.size} wholly cut off, {impact.partly.size} partly")
}

fn main() {
  zones = [
    Zone { name: "east", workers: ["e1", "e2", "e3", "e4"] },
    Zone { name: "west", workers: ["w1", "w2", "w3", "w4"] },
    Zone { name: "north", workers: ["n1", "n2", "n3", "n4"] },
  ]

  var fleet = Shards(zones, Settings { set_size: 3, max_shared: 1 })
  for number in 1..=20 {
    tenant = "tenant{number}"
    workers = fleet.assign(tenant) catch refusal {
      Console.print("{tenant} is refused: {refusal}")
      break
    }

    Console.print("{tenant} gets {workers.join(", ")}")
  }

  report("tenant1's workers fail", fleet.impact_of_tenant("tenant1"))
  report("the east zone fails", fleet.impact_of_zone("east"))

  // The fleet is full, but a new worker can always take an old one's place.
  for change in fleet.replace_worker("e1", "e5") {
    Console.print(
      "{change.tenant} moves from {change.removed.join(", ")} to {change.added.join(", ")}"
    )
  }
}
