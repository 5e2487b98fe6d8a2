# Reviews

## 2027-01-07, at 312d769
I found two bugs. Neither loses data, and I saw none of SPEC.md's three rules broken for a caller that
follows the README.

The cases use the default options. Times are seconds from the planner's start. Unless a case says
otherwise, each refresh takes its estimate, there are enough workers, the log of `orders` lasts for
ever, and `sales` reads it (lag 1m, full 20s, incremental 2s).

### Bug 1: with too few workers for their full refreshes, views never catch up
**Input.** `orders` has a retention of 70m, and four views read it (each lag 5m, full 20m,
incremental 2s). There's one worker, as in the README's first program. Add the views an hour apart,
by `redeclare`. On the second day the worker is 3% busy, and none of 1,288 refreshes is late. Then
ask for no work for 3h, and carry on.

**Right answer.** Each view refreshes in full, and they get back to incremental refreshes within
their lags. Rule 7 of NOTES.md says "After any failure or outage, every view catches up again", with
no condition on workers. The README says that a lack of them causes misses, but not that an outage
can then last for good.

**What it did.** In the next 30 days, all 2,151 refreshes were full and late, and the worker was never
idle. The views were still 95 to 155 minutes overdue. With three views, or a 2h log, they catch up.

The same happens with no outage if all four are declared at the start, and so it does to 24 such views
with a full cost of 1h and a 24h log. Eight of the first kind on two workers don't recover from the
outage either.

### Bug 2: a miss that comes from a trim may never name the trimmed view
**Input.** `report` reads `sales` (lag 10m, full 10s, incremental 2s), and `top` reads `report` (lag
1h, full 1h, incremental 1m). Trim `sales` at 20,000. Without that, nothing more misses.

**Right answer.** The README says that after `trim("sales")`, the reader "and the layers above it can
miss their lags", and that "The cause is `changes_missing("sales")`".

**What it did.** `report` as of 20,280 is full and on time. `top` as of 21,840 is full, and misses by
3,124s. Its only cause is `changes_missing("report")`, as is that of its next miss. This is minor. The
ticket's "Its own readers follow the usual rules" may allow it, and then it's the README that's wrong.

### For the owner to decide
These gaps look deliberate, but could hurt. I saw each. Here `report` reads `sales` (lag 24h, full 20m,
incremental 1m).
1. **A slow reader can hold wrong data for a day, with no warning.** At 77,651, while `sales` runs,
   report that `orders` lost its changes through 77,620. `sales` is mended by 77,720. But `report`
   reads the damaged version as of 77,650, and isn't refreshed again until 155,300.
2. **A longer lag wipes out a miss,** despite rule 6. Ask for no work from 1,310 to 1,600, and then
   give `sales` a lag of 1h. It was 240s overdue, but no success reports that. Only a call of
   `overdue` before `redeclare` shows it, and the README's steps for a restart have none.
3. **A loss through a far future moment can't be taken back.** After one for `orders` through
   1,310,000, every refresh of `sales` for the next day was full, even though I removed both and
   declared them again. The README only warns of such a `now`.
4. **One wrong clock reading silences the planner.** After a `now` of 1,310,000, nothing is due or
   overdue at 86,400.
5. **A trim doesn't free what a hung reader holds.** If `report` hangs as of 77,650, a trim of `sales`
   at 80,010 releases nothing, and its versions as of 0 and 77,650 are still kept at 400,010.
6. **An incremental refresh that outruns its log is trusted.** With a 2m log, one of `sales` that takes
   10m counts as a success. Only the database can tell if its changes had gone.
7. **An out-of-date save is trusted.** Save at 1,310, trim `sales`, release and restore. `report` then
   goes on from the version that was released.

### What I tried
All through callers that aren't committed. Apart from the above, these found nothing.
- 48,000 random runs of two to seven views, with lags of 1m to 6h and full costs of up to 1h, where
  the tests' lags stop at 5m. They covered steady running, a failing view's neighbors, catching up,
  and the misses and causes after a trim, or after a redeclaration and a restore.
- 17,260 runs of an outage, a hang or failures, with enough workers, a log that's barely long enough
  and up to eight views above the one that reads it. All caught up.
- Zero costs, a 1us tick, a lag of a million years, empty and odd names, and three days of failures.
- Saves that are doubled, padded or all zeros, which are refused, and ten kills of demo/durable.stet.
- test/scale.stet, whose times are as the README says. But calling `release` and `overdue` after each
  refresh, as the first program does, makes a round quadratic: 35ms for 1,000 views, and 4s for
  10,000. With `save` and `release`, as in the second, it's 12s and 18 GB of saves.

## 2027-01-07, at 764f430
I looked where the review above didn't: other ticks and headrooms, very busy views, and several changes
at once. I found three bugs. None loses data. Two cost a view a short miss that NOTES.md rules out, and
the third gives a wrong cause. The cases that I found need a view that takes most of a tick, or longer.

Times are seconds from the planner's start. Each refresh takes its estimate, even one that fails, and
starts as soon as it's ready. Unless a case says otherwise, the options are the defaults, a view has no
incremental cost, and the log of `orders` lasts for ever.

### Bug 1: a view that fails makes a view miss that doesn't read it
**Input.** The tick is 1m. Every refresh of `stock` that starts before 600 fails, which is five.

| View | Reads | Lag | Full cost |
|-|-|-|-|
| `stock` | `orders` | 7m | 110s |
| `sales` | `orders` | 210s | 1m |
| `dash` | `sales` | 210s | 5s |
| `report` | `stock`, `sales` | 24h | 1m |

**Right answer.** `dash` never misses, as it doesn't in 48h without the failures. Rule 8 of NOTES.md
says "A view that fails costs no view its lag, apart from itself and the layers above it", and the
README says the same.

**What it did.** `stock` succeeds at 830. Just then `sales` is handed out as of 780, so its regular
refresh as of 840 starts at 890. `dash` as of 840 ends at 955, and misses by 25s. The only cause is
"sales was catching up (+50s)", so nothing points to `stock`. Of 60 lengths of failure that I tried, up
to an hour, 45 cost a miss like that.

### Bug 2: a busy view that's added late in a tick misses at once
**Input.** The tick is 1m, and `sales` reads `orders` (lag 1h, full 20s, incremental 2s). At 1,310,
redeclare to add `live`, which reads `orders` (lag 2m, full 45s). It's accepted, with a period of 1m.

**Right answer.** No miss, as with a new planner that's made for the same views at 1,310. NOTES.md
says "A new view that's busy for well over half of its period waits for its first turn, if building it
at once would cost it or a reader a miss", and so does the README.

**What it did.** It built `live` at once. Its next two refreshes, as of 1,320 and 1,380, missed by 20s
and 5s, with the cause `redeclared`. It misses if it's added at any of seconds 31 to 59 of a minute.
With the default tick, a `live` with a lag of 2s and a full cost of 750ms, added at 1,310.9, misses by
400ms and 150ms.

### Bug 3: a caller that's never late is blamed for starting late
**Input.** The tick is 1m. `sales` reads `orders` (lag 15m, full 270s), and `report` reads `sales` (lag
30m, full 90s). Every refresh of `sales` that starts from 3,600 until 6,600 fails. The caller asks for
work at every wakeup, and straight after every report.

**Right answer.** The miss of `report` is put down to `sales`, and not to a late start. The README
gives that cause for a lack of free workers, and here each refresh starts when it's first offered.

**What it did.** `report` as of 7,260 ends at 7,650, and misses by 2,610s: "sales failed (+2940s);
report was started late (+30s)". This is minor. Wherever I saw it, the false share was under a tick, and
wasn't the first cause. It happens with the default tick too.

### For the owner to decide
These gaps could hurt, though no rule clearly forbids them. I saw each.
1. **The README's order of steps is unsafe for a longer log.** It says to save after `redeclare`, and
   before you change a log to match. Let `orders` keep 2m, and `sales` read it (lag 1m, full 20s,
   incremental 2s). At 1,310 redeclare with 24h, save, and crash before the log is lengthened. After a
   restart at 1,600, `sales` is incremental from 1,300, though the real log only goes back to 1,480.
   Only a caller that notices and reports that loss is safe.
2. **Removing a view, or lengthening a lag, can be refused.** `a` reads `orders` (lag 30s, full 5s).
   Three views read `a`: `b`, which also reads `orders` (lag 30m, full 2m, incremental 2s and 1m an
   hour), `c` (lag 1h, full 10s, incremental 5s and 1m an hour) and `d` (lag 24h, full 10h, incremental
   1s). The full refreshes of `c` and `d` record their changes. That's accepted, but without `b` it's
   `cannot_align("d")`, though the same periods would still do. Among 300,000 random declarations, 30
   were refused with a view removed, and 129 with a lag doubled.
3. **A miss that comes from a failure may not name it.** `sales` reads `orders` (lag 15m, full 6m), and
   fails just once, as of 3,600. The retry's miss blames the failure. The next two, of 95s and 5s, say
   only "sales was catching up". If it fails twice, the same two misses say "sales failed".

### What I tried
All through callers that aren't committed. Apart from the above, these found nothing.
- 300,000 random declarations of up to three groups, with lags of 30s to 24h, costs of up to 10h, ticks
  of 1ms to 10s and headrooms of 0 to 30. None panicked or named an innocent group, the retention that
  was asked for always sufficed, and their order never changed whether they were accepted.
- 80,000 runs of busy views with failures and redeclarations, at ticks of 1s, 10s and 1m and headrooms
  of 0 and 10. With no headroom, views can be slow to catch up, as NOTES.md says.
- 45,000 runs that mix several changes at once, removals, failures, slow refreshes, trims and restores.
  The 30,000 with the default options showed nothing. In 16 of those with a 30s tick a new view missed,
  which looks like bug 2, though I didn't trace each.
- About 4,000 runs of an outage, a hang or failures, with a log that's barely long enough, and up to 12
  readers that hang or keep failing. All caught up.
- 10,000 views with mixed lags, in six shapes, through failures, hangs, saves and redeclarations. None
  took much over 2s for 100 rounds.
