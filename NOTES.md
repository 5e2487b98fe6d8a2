# Notes

## Open questions about the spec
None.

## Rules that must always hold
1. A refresh reads all its inputs as of one and the same moment.
2. An incremental refresh is chosen only when every change since the last one is still available.
3. A version is never released while a planned refresh needs it.
4. When both methods are possible, I get the cheaper one.
5. If my estimates are right, nothing goes wrong and I start work when it's ready, no view is older
   than its lag. The exception is while it works off a first build, its own or an input's, that
   took longer than a usual refresh, or a shortened lag, a new period or a full refresh that came
   from a redeclaration, or a full refresh that came from a trim. A lag that can't be planned for is
   refused at the start.
6. No missed target goes unreported, and each comes with a cause.
7. After any failure or outage, every view catches up again, even with one worker, unless the usual
   refreshes are too much for my workers. README.md says when they are.
8. A view that fails costs no view its lag, apart from itself and the layers above it. If its
   attempts keep another view from a worker, that's a late start.
9. A view never goes on incrementally from a refresh whose changes I reported lost while it ran.
10. A refusal never blames a lag, a view or a log that isn't at fault.
11. A restored planner answers every call just as the one that was saved would have. A damaged or
    cut-off save is refused.
12. No incremental refresh spans a change to its view's revision or inputs, or to those of a view
    that it reads.
13. Rules 1 to 3 hold across any saves and redeclarations, and nothing that's gone comes back.
14. A redeclaration costs a view no miss if it, and everything below it, keep their declarations and
    periods. One that's refused changes nothing, and nor does declaring the same again.
15. A removed view's versions are all released, once each.
16. Every version that I give up by a trim is released, just once.
17. Trimming costs a view no full refresh unless it, or a view below it, would have started from one
    of those versions.
18. However few my workers, no view waits for good while others are refreshed.
19. A view with a damaged version never waits for its regular turn, if its inputs have time for it
    sooner.

## Other rules
- A cost is how long a refresh runs. An incremental one has a fixed part, and a part that grows with
  the time since the last refresh.
- A full refresh leaves no record of what changed, unless its view says so. The views that read it
  then refresh in full too.
- A declared retention is trusted. So I lengthen a log before I redeclare, and shorten one only after
  I've saved the redeclaration.
- A clock that jumps ahead is trusted, since an outage looks the same.
- A view's lag is the time since the moment of its current version. Being just at the limit is no
  miss. Before its first version, the lag counts from when it was declared, so a long first build is
  reported as a miss.
- Each refresh that ends late is a miss of its own, so one incident can give several.
- A failure is blamed for its own run, however long, and for the wait until its retry is due. What
  held it up before it started, and a caller that's late for the retry, are causes of their own.
- If a loss is reported for an input while an incremental refresh runs, through a later moment than
  that starts from, its success still counts. The view then refreshes in full until that succeeds,
  and a miss blames that input's missing changes. Its readers follow the usual rules. A loss that's
  reported after the success counts only if it's through a later moment than the view's.
- A view gets its extra turn for damage even if it already has a later refresh planned. If that turn
  fails or is canceled, it's retried as any other refresh is, after the usual wait.
- If the methods cost the same, the refresh is incremental. Each view's method is chosen by its own
  costs, whatever that does to its readers'.
- A view that can be incremental holds its inputs' versions for its current moment, even if its next
  refresh turns out to be full. If a trim gives up one of them, it holds none, and refreshes in full
  until that succeeds.
- A period is planned on the incremental cost only if each source's log outlasts a period, the wait
  for the inputs and three full refreshes. That margin isn't an option. A shorter log is still used
  whenever it has the changes.
- The search for periods is greedy. If it gets stuck, every view's period is a power of two ticks,
  which may be half of what it could have been. If neither suits all the views, each group gets a
  search of its own, and failing that the periods that it would get with endless logs, if they fit.
- Views are a group if they're linked by reading one another. Sharing a source doesn't link them.
  Groups that are each accepted alone are accepted together, and a refusal never names a view in one.
- A group of one view is accepted whenever some period fits it.
- Views are accepted if some periods, none shorter than its inputs', would fit their lags and leave
  each busy for at most half of the time that isn't headroom. The search isn't complete, and may
  give up on busier ones. Unless a log is blamed, that's `cannot_align`, for the view that it got
  stuck on.
- `lag_too_short` and `cannot_keep_up` name a view only if no periods would fit its group, even with
  logs that last for ever. They come before the other refusals, and an input's fault comes before its
  readers'.
- Views that are refused, but would be accepted if every log lasted for ever, get `log_too_short`.
  It names a source, a view that reads it directly and needs it, and a retention. With that, the
  views are accepted, or refused only for another source's log. A shorter one may also do. If either
  of two logs would do, one is named. A log isn't blamed if longer logs would get another group
  refused. That's `cannot_align`.
- A view needs some idle time in each period, even with no headroom. The less it has, the longer it
  takes to work off a delay.
- Views that share only a source are lined up too, unless that would get some view refused.
- A view has to have an input. One that's named twice counts once.
- Periods count from the first builds' moment, which is the tick that the planner was made in. It's
  the next tick if so much of that one had gone that a view couldn't finish within its period.
- Ready refreshes start in order of their moment plus their period, unless the first is backlogged,
  as README.md says. Of those that then go ahead of it, the incremental ones come first, and each kind
  goes in order of moment.
- A view that's usually incremental keeps its place after a backlogged refresh, for as many more
  refreshes as it had waiting when that started. One that goes ahead earns no more.
- After a pause, the views that are due are planned once, as of the present.
- A view that falls behind skips late refreshes, and its readers skip the same ones. No view skips
  its oldest or its newest.
- A failed moment is never tried again. The retry is as of a later one, and its inputs are refreshed
  with it. The wait doubles with each failure in a row, but never passes the view's next regular
  refresh.
- A retry waits longer if it would make a healthy input late for its next regular refresh. It then
  shares that refresh. That's judged from the present, even in mid-tick, and by the estimates of all
  that the input still has to do.
- The planner never gives up on a running refresh. The caller stops it, and reports a failure.
- Two shapes may take quadratic time: a stalled view with thousands of both inputs and readers, and
  a view whose thousands of inputs end in the reverse of their order.
- The same declarations in another order are the same, if they get the same periods. Declaring them
  doesn't even move the planner's time.
- A redeclaration is refused for a new tick first, then for what a new planner would refuse, and
  last for a running refresh.
- A changed view's waiting refreshes are canceled, with those that wait for them. It stays changed if
  it's changed back, and holds no versions of its inputs to start from.
- "At once" is as of the tick that has begun, or the next if that one has had its round.
- A busy new view waits for its first turn, if building it at once would cost it or a reader a miss.
  It's still built within its lag. That turn is never in a tick that's partly gone. It doesn't wait if
  its first build is so much longer than usual that waiting would cost a miss too.
- A refresh that's running when its view gains an incremental cost isn't the one more in full.
  Until that one, the view holds no versions of its inputs to start from.
- A source that's removed and declared again keeps its losses. A view that's removed and declared
  again is new, and its old versions are still released.
- A view with a new period takes its next turn by that period, counted from the first builds. If
  that's over a period after its last refresh, it gets an extra one, just a period after. That comes
  sooner if a busy input might have no time then, so such a view is early twice. An extra turn waits
  as a retry does.
- `redeclared` is also the cause for a full refresh that a rebuilt input or a new incremental cost
  calls for. A new view's build is `first_build`. A shortened lag shares the blame for another delay
  only if the view was already bound to miss it.
- A trim gives up the versions that a view has just then, apart from its current one, and no later
  ones. It moves no turn, and lasts through saves and redeclarations.
- By rule 3, a version that's given up stays while a planned refresh reads it, or a running one
  started from it. A running refresh goes on, and its success counts.
- A reader whose waiting or running refresh is as of a version that's given up can't go on from there
  either. So one trim can cost a reader that's behind more than one full refresh.
- A full refresh after a trim is blamed on the first trimmed input that gave up its starting version.
  A loss under its last refresh comes before that, and so does a redeclaration that changes the view
  itself or gives it an incremental cost. A trim isn't blamed if a full refresh was cheaper anyway.
