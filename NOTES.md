# Notes

## Open questions about the spec
None.

## Rules that must always hold
1. A refresh reads all its inputs as of one and the same moment.
2. An incremental refresh is chosen only when every change since the last one is still available. So
   none goes on from a refresh whose changes I reported lost while it ran. Nor does one span a change
   to the revision or inputs of its view, or of a view that it reads.
3. A version is never released while a planned refresh needs it.
4. When both methods are possible, I get the cheaper one.
5. If my estimates are right, nothing goes wrong and I start work when it's ready, no view is older
   than its lag. The exception is while it works off a first build, its own or an input's, that
   took longer than a usual refresh, or a shortened lag, a new period or a full refresh that came
   from a redeclaration or a trim.
6. A lag that can't be planned for is refused at the start. A refusal never blames a lag, a view or a
   log that isn't at fault.
7. No missed target goes unreported, and each comes with a cause.
8. However few my workers, no view waits for good while others are refreshed. After any failure or
   outage, every view catches up again, unless the usual refreshes are too much for my workers.
   README.md says when they are.
9. A view that fails costs no view its lag, apart from itself and the layers above it. If its
   attempts keep another view from a worker, that's a late start.
10. A view with a damaged version never waits for its regular turn, if its inputs have time for it
    sooner.
11. A restored planner answers every call just as the one that was saved would have, and a damaged or
    cut-off save is refused. Rules 1 to 3 hold across any saves and redeclarations, and nothing that's
    gone comes back.
12. A redeclaration costs a view no miss if it, and everything below it, keep their declarations and
    periods. One that's refused changes nothing, and nor does declaring the same again.
13. Every version of a removed view, and every one that I give up by a trim, is released just once.
14. A trim costs a view no full refresh unless it, or a view below it, would have started from a
    version that was given up.

## Other rules
### Declarations and periods
- A view has to have an input. One that's named twice counts once.
- A view needs some idle time in each period, even with no headroom. The less it has, the longer it
  takes to work off a delay.
- A period is planned on the incremental cost only if each source's log outlasts a period, the wait
  for the inputs and three full refreshes. That margin isn't an option. A shorter log is still used
  whenever it has the changes.
- The search for periods is greedy. If it gets stuck, every view's period is a power of two ticks,
  which may be half of what it could have been. If neither suits all the views, each group gets a
  search of its own, and failing that the periods that it would get with endless logs, if they fit.
- Sharing a source doesn't make views a group. Their periods are lined up all the same, unless that
  would get some view refused.
- Periods count from the first builds' moment, which is the tick that the planner was made in. It's
  the next tick if so much of that one had gone that a view couldn't finish within its period.

### Refusals
- Views are "at most half busy", and so are accepted, if some periods, none shorter than its inputs',
  would fit their lags and leave each busy for at most half of the time that isn't headroom. If the
  search gives up on busier ones, and no log is blamed, `cannot_align` names the view it got stuck on.
- `lag_too_short` and `cannot_keep_up` come before the other refusals, and an input's fault comes
  before its readers'.
- `log_too_short` names a view that reads the source directly and needs its log. With the retention
  that it gives, the views are accepted, or refused only for another source's log. A shorter one may
  also do. If either of two logs would do, one is named. If longer logs would get another group
  refused, the refusal is `cannot_align`.
- A redeclaration is refused for a new tick first, then for what a new planner would refuse, and
  last for a running refresh.

### Methods and versions
- Each view's method is chosen by its own costs, whatever that does to its readers'.
- A view that can be incremental holds its inputs' versions for its current moment, even if its next
  refresh turns out to be full. It holds none while it's changed, or owes a full refresh for having
  gained an incremental cost.
- A loss damages a running incremental refresh only if it's through a later moment than that starts
  from. The view then refreshes in full until that succeeds. A loss that's reported after the success
  counts only if it's through a later moment than the view's.

### Turns, and the order of work
- "At once" is as of the tick that has begun, or the next if that one has had its round.
- After a pause, the views that are due are planned once, as of the present.
- A view that falls behind skips late refreshes, and its readers skip the same ones. No view skips
  its oldest or its newest.
- A failed moment is never tried again. The retry is as of a later one, and its inputs are refreshed
  with it. The wait doubles with each failure in a row, but never passes the view's next regular
  refresh.
- A retry, or any other extra turn, waits longer if it would make a healthy input late for its next
  regular refresh. It then shares that refresh. That's judged from the present, even in mid-tick, and
  by the estimates of all that the input still has to do.
- A view gets its extra turn for damage even if it already has a later refresh planned. If that turn
  fails or is canceled, it's retried after the usual wait.
- Ready refreshes start in order of their moment plus their period, unless the first is backlogged.
  Of those that then go ahead of it, the incremental ones come first, and each kind goes in order of
  moment.
- A view that's usually incremental keeps its place after a backlogged refresh, for as many more
  refreshes as it had waiting when that started. One that goes ahead earns no more.
- Two shapes may take quadratic time: a stalled view with thousands of both inputs and readers, and
  a view whose thousands of inputs end in the reverse of their order.

### Redeclarations
- The same declarations in another order are the same, if they get the same periods. Declaring them
  doesn't even move the planner's time.
- A changed view's waiting refreshes are canceled, with those that wait for them. It stays changed if
  it's changed back.
- A busy new view that waits for its first turn is still built within its lag. That turn is never in
  a tick that's partly gone.
- A refresh that's running when its view gains an incremental cost isn't the one more in full.
- A view that's removed and declared again is new, and its old versions are still released.
- A view with a new period takes its next turn by that period, counted from the first builds. If
  that's over a period after its last refresh, it gets an extra one, just a period after. That comes
  sooner if a busy input might have no time then, so such a view is early twice.

### Misses and their causes
- Being just at the limit of a lag is no miss. Before a view's first version, its lag counts from when
  it was declared, so a long first build is a miss. Its cause is `first_build`, even for a view that a
  redeclaration added.
- A failure is blamed for its own run, however long, and for the wait until its retry is due. What
  held it up before it started, and a caller that's late for the retry, are causes of their own.
- `redeclared` is also the cause for a full refresh that a rebuilt input or a new incremental cost
  calls for. A shortened lag shares the blame for another delay only if the view was already bound to
  miss it.
- If a full refresh has several reasons, a redeclaration that changed the view itself or gave it an
  incremental cost is blamed first. Next is an input that lost changes under its last refresh, and
  then the first trimmed input that gave up its starting version. Neither of those is blamed if a
  full refresh was cheaper anyway.
