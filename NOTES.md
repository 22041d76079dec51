# Notes

## Rules that always hold
1. No two tenants ever share more workers than the limit allows.
2. Every tenant has a full set of different workers that are in service, with no more of them in one
   zone than the limit allows.
3. A call changes only what it's for. Adding a tenant changes nobody else's set. Retiring or replacing
   workers changes just those workers, in just the sets that had them. Moving a worker changes no set, no
   other worker's zone, no draining mark and no setting.
4. A call that fails changes nothing, and its reason is true. It says that every candidate was ruled out
   only if that's so, and that the budget ran out only if it did. Replacing a worker never fails for lack
   of room, and moving one fails only for an unknown worker, or to keep rule 2.
5. No search takes more steps than its budget. In an evacuation, each tenant has its own budget for the
   whole call.
6. No search gives a tenant a draining worker that it didn't have, so a set that would is no candidate.
7. `restore` succeeds exactly when the tenant is new and its set keeps to the limits, whatever calls came
   before.
8. A failure's report names exactly the tenants that lose a worker, and calls a tenant wholly cut off
   only if it has none left.
9. Once a worker has moved, every report and search counts it in its new zone alone.
10. What a call returns agrees with what's kept: `retire`, `replace_worker` and `evacuate` list exactly
    the changes that they made, and what `zones`, `settings`, `assignments` and `draining` return is
    enough to restore the fleet.
11. A search never puts a tenant in a single zone when it could have spanned, unless it spent its budget.
    For `retire`, that's by other replacements for that tenant, with everyone else as they end up. For
    `evacuate`, it's by a move that gives up no more healthy workers, with everyone else as they stand at
    that move. But spanning is never a reason to refuse a call, to move a tenant that lost no worker, or
    to give up a healthy worker.
12. Evacuating leaves each tenant either off every draining worker or exactly as it was, and says truly
    which, and why. Carrying out its moves in order keeps every limit at each point, and no move gives up
    a healthy worker needlessly, or more than `max_extra` of them.
13. Adding the package to a new program warns of nothing, and with an empty cache it takes no longer than
    adding commit 328f933 does, counting a tenth more as the same.

## Other rules
- A worker's name can be used again once it's retired or replaced.
- Zones that have the same name are one zone.
- A worker that's listed twice in a failure, a retirement, `drain` or `undrain` counts once.
- With the default `max_per_zone`, there have to be `set_size` workers at the start. With a given one,
  a fleet may start smaller, and rules every tenant out until it has grown.
- A `max_shared` of `set_size` or more lets two tenants have the same set.
- A saved set that has several things wrong is refused for the first of these: the tenant already has
  workers, the size is wrong, a worker is unknown, a worker is named twice, a zone has too many, or it
  shares too many.
- Names are ordered as bytes. The order of a set's workers means nothing.
- After its first worker, a search takes the least used in the small zones that the set can't do without,
  and only then turns to the larger ones.
- A search that has taken 2,000 steps more than `set_size` makes up to 300 guesses. If none fits, it goes
  on where it was, and guesses again every 10,000 steps. An evacuation doesn't guess while it's choosing
  which healthy workers to keep.
- A retirement that has spent 2,000 steps on backing up lets a stuck tenant take a guessed set, and has the
  moving tenants that are in its way look again, up to 1,000 times. If someone is still stuck, it goes on
  backing up where it was, and tries that again every 10,000 steps.
- A call first finds a full set for each tenant, and only spends the steps that are left on spanning.
  That search takes its second worker from another zone, and a tenant for which it's long can leave no
  steps for a retirement's other tenants.
- An evacuation first tries a tenant with all its healthy workers, which takes no step for those. If it
  has to give some up, it tries keeping the least used first.
- A stuck tenant is tried again, on what's left of its budget, only once another has given up a healthy
  worker.
