# Reviews

## 2027-01-07, at 312d769
I found two bugs. Neither loses data, and I saw none of SPEC.md's three rules broken for a caller that
follows the README.

The cases use the default options. Times are seconds from the planner's start. Unless a case says
otherwise, each refresh takes its estimate, there are enough workers, the log of `orders` lasts for
ever, and `sales` reads it (lag 1m, full 20s, incremental 2s).

### Bug 1: with too few workers for their full refreshes, views never catch up
**Input.** `orders` has a retention of 70m, and four views read it (each lag 5m, full 20m,
incremental 2s). There's one worker, as in the README's first program. Add the views an hour apart,
by `redeclare`. On the second day the worker is 3% busy, and none of 1,288 refreshes is late. Then
ask for no work for 3h, and carry on.

**Right answer.** Each view refreshes in full, and they get back to incremental refreshes within
their lags. Rule 7 of NOTES.md says "After any failure or outage, every view catches up again", with
no condition on workers. The README says that a lack of them causes misses, but not that an outage
can then last for good.

**What it did.** In the next 30 days, all 2,151 refreshes were full and late, and the worker was never
idle. The views were still 95 to 155 minutes overdue. With three views, or a 2h log, they catch up.

The same happens with no outage if all four are declared at the start, and so it does to 24 such views
with a full cost of 1h and a 24h log. Eight of the first kind on two workers don't recover from the
outage either.

### Bug 2: a miss that comes from a trim may never name the trimmed view
**Input.** `report` reads `sales` (lag 10m, full 10s, incremental 2s), and `top` reads `report` (lag
1h, full 1h, incremental 1m). Trim `sales` at 20,000. Without that, nothing more misses.

**Right answer.** The README says that after `trim("sales")`, the reader "and the layers above it can
miss their lags", and that "The cause is `changes_missing("sales")`".

**What it did.** `report` as of 20,280 is full and on time. `top` as of 21,840 is full, and misses by
3,124s. Its only cause is `changes_missing("report")`, as is that of its next miss. This is minor. The
ticket's "Its own readers follow the usual rules" may allow it, and then it's the README that's wrong.

### For the owner to decide
These gaps look deliberate, but could hurt. I saw each. Here `report` reads `sales` (lag 24h, full 20m,
incremental 1m).
1. **A slow reader can hold wrong data for a day, with no warning.** At 77,651, while `sales` runs,
   report that `orders` lost its changes through 77,620. `sales` is mended by 77,720. But `report`
   reads the damaged version as of 77,650, and isn't refreshed again until 155,300.
2. **A longer lag wipes out a miss,** despite rule 6. Ask for no work from 1,310 to 1,600, and then
   give `sales` a lag of 1h. It was 240s overdue, but no success reports that. Only a call of
   `overdue` before `redeclare` shows it, and the README's steps for a restart have none.
3. **A loss through a far future moment can't be taken back.** After one for `orders` through
   1,310,000, every refresh of `sales` for the next day was full, even though I removed both and
   declared them again. The README only warns of such a `now`.
4. **One wrong clock reading silences the planner.** After a `now` of 1,310,000, nothing is due or
   overdue at 86,400.
5. **A trim doesn't free what a hung reader holds.** If `report` hangs as of 77,650, a trim of `sales`
   at 80,010 releases nothing, and its versions as of 0 and 77,650 are still kept at 400,010.
6. **An incremental refresh that outruns its log is trusted.** With a 2m log, one of `sales` that takes
   10m counts as a success. Only the database can tell if its changes had gone.
7. **An out-of-date save is trusted.** Save at 1,310, trim `sales`, release and restore. `report` then
   goes on from the version that was released.

### What I tried
All through callers that aren't committed. Apart from the above, these found nothing.
- 48,000 random runs of two to seven views, with lags of 1m to 6h and full costs of up to 1h, where
  the tests' lags stop at 5m. They covered steady running, a failing view's neighbors, catching up,
  and the misses and causes after a trim, or after a redeclaration and a restore.
- 17,260 runs of an outage, a hang or failures, with enough workers, a log that's barely long enough
  and up to eight views above the one that reads it. All caught up.
- Zero costs, a 1us tick, a lag of a million years, empty and odd names, and three days of failures.
- Saves that are doubled, padded or all zeros, which are refused, and ten kills of demo/durable.stet.
- test/scale.stet, whose times are as the README says. But calling `release` and `overdue` after each
  refresh, as the first program does, makes a round quadratic: 35ms for 1,000 views, and 4s for
  10,000. With `save` and `release`, as in the second, it's 12s and 18 GB of saves.
