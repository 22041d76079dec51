# Notes

## Open questions
- **Is "across zones" a rule or a preference?** It's taken as a rule: a set has at most
  `max_per_zone` workers in one zone, and a tenant is refused sooner than packed into one zone. By
  default that's the tightest limit that the first workers allow, so one very small zone can limit
  how many tenants fit: zones of 100, 100, 100 and 1 take 100 tenants, with sets of 4 and 1 shared,
  and all of them have that one worker. The caller can set a looser limit, but then nothing prefers a
  set that spans more zones.
- **Should a zone that's added later spread new sets further?** It doesn't, since `max_per_zone` is
  fixed. If a fleet starts in one zone and gains a second, new tenants go wholly into the second, whose
  workers are the least used, and its failure cuts them off. The alternative is to prefer a zone that
  the set doesn't have yet, at some cost in even load.
- **What if a retired worker can't be replaced for some tenant?** The whole retirement is refused,
  and the worker stays in service. The other readings would leave that tenant with a short set, or
  move it off workers that are healthy.
- **Should `retire` be told which new worker stands in for which old one?** It searches for each
  tenant's replacements, and backs up one tenant at a time. So adding three workers and retiring three
  can run out of budget, though swapping them would do: with four zones of 10, sets of 4, 2 shared and
  550 tenants, a million steps aren't enough. One at a time works. The alternative is a call that
  swaps workers, which needs no search.

## Rules that always hold
1. No two tenants ever share more workers than the limit allows.
2. Every tenant has a full set of different workers that are in service, with no more of them in one
   zone than the limit allows.
3. Adding a tenant never changes anyone else's set, and retiring workers replaces only those workers.
4. A refusal leaves the assignments untouched.
5. A refusal says that every candidate was ruled out only if that's so, and that the budget ran out
   only if it did. No search takes more steps than its budget.
6. A failure's report names exactly the tenants that lose a worker, and calls a tenant wholly cut off
   only if it has none left.
7. What a call returns agrees with what's kept: `retire` lists exactly the changes that it made, and
   what `zones`, `settings` and `assignments` return is enough to restore every tenant.

## Other rules
- A worker's name is unique across zones, and can be used again once it's retired.
- Zones that have the same name are one zone. A zone stays known when it has no workers.
- A worker that's listed twice in a retirement or a failure counts once. An unknown one is an error.
- `max_per_zone` never changes, even when zones are added or emptied.
- With the default `max_per_zone`, there have to be `set_size` workers at the start. With a given one,
  a fleet may start smaller, and rules every tenant out until it has grown.
- A `max_shared` of `set_size` or more lets two tenants have the same set.
- A search starts with the least used worker. Then it takes the least used in the small zones that the
  set can't do without, and only then turns to the larger ones.
- The same seed, workers and calls give the same sets. The order of a set's workers means nothing.
- Replacements and failures' reports are in order of the tenants' names, compared as bytes.
