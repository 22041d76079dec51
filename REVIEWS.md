# Reviews
Both bugs below have been fixed since, as have the second review's gap 2 and the first's gap 5. README.md now
covers the second's gap 1 and the first's gap 2, and the owner has settled the question in the first's gap 1.

## 2027-01-07, second review, at 065fe8b
I looked where the review below didn't, with programs of my own, and use its names and its guesses:
- Many tenants on few workers, sets of 30 to 90, up to 2,048 zones, and a million tenants, with the calls timed.
- 1,572 random fleets that gained workers and zones as they filled, with sets of up to 9. Refusals were
  compared with guesses, and retiring workers or a whole zone with evacuating them. One refusal, an
  `:out_of_budget` with sets of 9, had over 5% of guesses fit (11 of 200).
- 1,500 draws of small fleets that tried retiring one worker as they filled, and 500 that gained a second zone.
- Five fleets in which about 100,000 tenants left and as many came. Nobody was refused, and load stayed even.
- Adding the package to a new program, and saving a fleet's zones, settings and sets as JSON.

Nothing panicked, and I saw no wrong answer. I found one bug, which is about speed.

### Bug: with many tenants on few workers, restoring a fleet takes minutes
**Input.** Four zones of 16 workers, `set_size: 6` and `max_shared: 4`. Assign `t0` to `t199999`, which all
fit. Then `restore` each of `assignments()` into a new fleet, as a program would after a restart.

**The right answer** is the same fleet in a second or two. A few lines of my own check the overlap limit for
200,000 sets of this kind in 0.9 s, and with `max_shared: 6`, `restore` takes them in 0.2 s. The tickets ask
for fleets of this many tenants, and README.md gives no warning about the cost of `restore`.

**What it did.** It gave the right fleet, but took 89 s. Twice the tenants take four times as long:

| Tenants | Restoring them all | Assigning them all | Evacuating one worker |
|-|-|-|-|
| 50,000 | 4 s | 14 s | 3 s |
| 100,000 | 21 s | 60 s | 12 s |
| 200,000 | 89 s | 239 s | 46 s |

With 300,000 random sets that keep to the limits, restoring took 181 s, and my check 1.4 s. README.md's own
fleet of a million tenants on 2,048 workers took 67 s to restore.

### More gaps for the owner to decide
1. **In such fleets the searches are slow too.** README.md says that a step looks at one worker's tenants, but
   gives the usual times only for 2,048 workers, where retiring one among 200,000 tenants takes 0.3 s. In the
   fleet above it takes 23 s among 100,000. With 3 zones of 100, sets of 60 and 30 shared, it takes 21 s
   among just 3,000.
2. **Retiring even one worker can run out of a large budget though replacements exist.** README.md and gap 5
   below only say that of several. Take 4 zones of 30, sets of 5, 1 shared and 350 tenants. Retiring `z0w0` is
   `:out_of_budget` at 10,000,000 steps, after 13 s, but draining it and calling `evacuate()` moves all 15 of
   its tenants. I saw this in just three fleets.
3. **`retire`'s default budget can leave tenants in one zone needlessly, and it doesn't say so.** Take zones
   of 1,000 and 5, sets of 2, 1 shared, `max_per_zone: 2` and 3,000 tenants, who all span. Retiring `z0w0` to
   `z0w332`, `z1w0` and `z1w1` leaves 1,008 in one zone, but only 999 with a budget of 1,000,000.

## 2027-01-07, at d71a5cb
I called the package from programs of my own:
- 1,600 random fleets with uneven zones, which were filled while workers moved, then thinned out, retired
  from, evacuated, saved and restored. Refusals, stuck tenants and sets in one zone were compared with
  random guesses, as were the refusals of many evenly zoned fleets with sets of 6 to 24.
- Empty, repeated and non-ASCII names, budgets of 0 and 2^56, and the largest settings.
- The benchmark, slow/new-user.sh, and the gaps that are listed below.

Nothing panicked, and every saved fleet could be restored. I found one bug.

Below, zone `z0` has the workers `z0w0`, `z0w1` and so on, and the tenants `t0`, `t1` and so on are assigned
in order. A setting that isn't given has its default. A *guess* goes through the workers once in a random
order, and takes each one that keeps to the limits.

### Bug: with large sets, `assign` stops taking tenants while sets are easy to find
**Input.** Three zones of 40 workers, `set_size: 19` and `max_shared: 3`. Assign `t0` to `t8`.

**The right answer** is a set for `t8`. At that point 777 of 1,000 guesses find one, and guessing fits 20
more tenants, each of which `restore` accepts. One such set is `z0w` 0, 11, 18, 19, 25 and 33, `z1w` 2, 3,
8, 10, 16, 27 and 32, and `z2w` 1, 6, 7, 10, 15 and 34. README.md says that `assign` "doesn't refuse a
tenant while many sets are easy to find". It also allows for room after `:out_of_budget`, and the reason
given is true, but here over two thirds of the easy room is lost.

**What it did.** It refused `t8` with `:out_of_budget`, and so takes no more tenants. A budget of 1,000,000
was refused too. The same happens in other fleets, and in the last it takes minutes to find a set that a
few guesses would:

| Zones | `set_size` | `max_shared` | Tenants taken | Guesses that fit | More that fit | Budget refused | Budget that worked |
|-|-|-|-|-|-|-|-|
| 3 of 40 | 19 | 3 | 8 | 78% | 20 | 1,000,000 | 10,000,000, in 5 s |
| 4 of 20 | 13 | 2 | 8 | 51% | 13 | 1,000,000 | 10,000,000, in 3 s |
| 2 of 60 | 11 | 1 | 22 | 54% | 16 | 10,000 | 1,000,000, in 0.15 s |
| 3 of 66 | 20 | 2 | 22 | 26% | 13 | 10,000,000 | 100,000,000, in 180 s |

These are among the worst that I found, and it depends on the seed: over seeds 0 to 19, the first fleet
takes from 8 to 25 tenants. I didn't see it with sets of fewer than 10.

### Gaps for the owner to decide
README.md or NOTES.md names each of these, so I don't count them as bugs. The worst is first.

1. **In a fleet that's in use, `move_worker` refuses nearly every move to a zone that has workers.** This is
   the open question in NOTES.md. With sets of 4, 2 shared and 1,000 tenants, it refused all 300 such moves
   among 4 zones of 25, and all 150 among 3 zones of 25. So the ticket's problem remains: the reports go by
   the wrong zone. Say that ann has a1 and b1, the limit is 1, and a1 is carried to hall b. The move is
   refused, and `impact_of_zone("b")` says that nobody would be wholly cut off, though ann would.
2. **A zone name that was mistyped at the start may be impossible to correct.** Start with zones of 9, 10,
   10 and 1, where the last is a slip for the first, with sets of 4 and 2 shared. The default `max_per_zone`
   is then 1 for good. With 20 tenants, the move is refused, and README.md's way past that fails too, since
   `evacuate(4, 1_000_000)` leaves all 20 `:ruled_out`. With no tenants the move succeeds, but then the
   first tenant is `:ruled_out`. It takes a real fourth zone, or restoring into a fleet with a higher limit.
3. **Moving one worker out of a single zone can swamp it, or make `assign` 200 times slower.** Take one zone
   of 2,048 workers, sets of 4 and 10,000 tenants, and move a worker to a new zone. With 2 shared, it's given
   to all of the next 20,000 tenants, while another worker has 49 in all. With 1 shared it fills up at 682,
   and then each `assign` takes 42 ms, against 0.2 ms without the move. At that rate, 200,000 tenants would
   take over two hours.
4. **A move can leave a tenant in one zone, and doesn't say so.** With `max_per_zone: 2` and ann on a1 and
   b1, moving b1 to zone a succeeds. Only `impact_of_zone` shows that its failure would now cut her off wholly.
5. **Retiring several workers can run out of budget though replacements exist.** Take 4 zones of 25, sets of
   4, 1 shared, seed 3 and 250 tenants. Retiring `z0w0` to `z0w4` is `:out_of_budget` at 1,000,000 steps,
   but draining them and calling `evacuate()` moves everyone.
6. **An evacuation can strand a tenant that `retire` would have moved.** The workers are a1 to a4, b1, b2, c1
   and c2, with sets of 3 and 1 shared. Ann has a1, b1 and c1, bo has a2, b1 and c2, and cy has a4, b2 and
   c2. Draining a1 and a2 and evacuating gives ann a3, and bo is `:ruled_out`. Retiring them moves both.
