# Notes

## Rules that always hold
1. No two tenants ever share more workers than the limit allows.
2. Every tenant has a full set of different workers that are in service, with no more of them in one
   zone than the limit allows.
3. Adding a tenant never changes anyone else's set, and retiring workers replaces only those workers.
4. A refusal leaves the assignments untouched.
5. A refusal says that every candidate was ruled out only if that's so, and that the budget ran out
   only if it did. No search takes more steps than its budget. A set that would give a tenant a
   draining worker that it didn't have is no candidate.
6. A failure's report names exactly the tenants that lose a worker, and calls a tenant wholly cut off
   only if it has none left.
7. What a call returns agrees with what's kept: `retire`, `replace_worker` and `evacuate` list exactly
   the changes that they made, and what `zones`, `settings`, `assignments` and `draining` return is
   enough to restore the fleet.
8. A call never puts a tenant in a single zone when it could have spanned, unless it spent its budget.
   For `retire`, that's by other replacements for that tenant, with everyone else as they end up.
   For `evacuate`, it's by a move that gives up no more healthy workers, with everyone else as they
   stand at that move.
9. Spanning is never a reason to refuse a call, to move a tenant that lost no worker, or to give up a
   healthy worker.
10. Replacing a worker never fails for lack of room, and changes nothing but that worker, in just the
    sets that had it.
11. No search ever gives a tenant a draining worker that it didn't have.
12. Evacuating leaves each tenant either off every draining worker or exactly as it was, and says truly
    which, and why. Each tenant has its own budget for the whole call.
13. Carrying out an evacuation's moves in order keeps every limit at each point, and no move gives up a
    healthy worker needlessly, or more than `max_extra` of them.
14. Moving a worker changes nobody's set, no other worker's zone, no draining mark and no setting.
15. Once a worker has moved, every report and search counts it in its new zone alone.
16. A `move_worker` that fails changes nothing. It fails only for an unknown worker, or to keep rule 2.

## Other rules
- A worker's name is unique across zones, and can be used again once it's retired or replaced.
- Zones that have the same name are one zone. A zone stays known when it has no workers.
- Moving a worker may leave a tenant in one zone, if `max_per_zone` allows it. The move has no other set
  to choose (rule 8), and isn't refused for it (rule 9).
- A worker that's listed twice in a call counts once. An unknown one is an error.
- A worker that's retired or replaced loses its draining mark, and a new one never has it.
- With the default `max_per_zone`, there have to be `set_size` workers at the start. With a given one,
  a fleet may start smaller, and rules every tenant out until it has grown.
- A `max_shared` of `set_size` or more lets two tenants have the same set.
- A search starts with the least used worker. Then it takes the least used in the small zones that the
  set can't do without, and only then turns to the larger ones.
- A search that has taken 2,000 steps more than `set_size` makes up to 300 guesses, which add workers at
  random, however busy they are. If none fits, it goes on where it was, and guesses again every 10,000 steps.
  An evacuation doesn't guess while it's choosing which healthy workers to keep.
- A retirement that has spent 2,000 steps on backing up lets a stuck tenant take a guessed set, and has the
  moving tenants that are in its way look again, up to 1,000 times. If someone is still stuck, it goes on
  backing up where it was, and tries that again every 10,000 steps.
- A call first finds a full set for each tenant, and only spends the steps that are left on spanning.
  That search takes its second worker from another zone, and a tenant for which it's long can leave no
  steps for a retirement's other tenants.
- The same seed, workers and calls give the same sets. The order of a set's workers means nothing.
- Names are ordered as bytes. Replacements and reports are in order of the tenants' names, except for an
  evacuation's moves.
- An evacuation first tries a tenant with all its healthy workers, which takes no step for those. If it
  has to give some up, each that it tries keeping takes a step. It tries keeping the least used first.
- A stuck tenant is tried again, on what's left of its budget, only once another has given up a healthy
  worker. Moves aren't planned together, so an early one can take the room that a later tenant needed.
