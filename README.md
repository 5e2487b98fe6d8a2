# lagviews

lagviews is a Stet package that plans the refreshes of derived views, such as summaries that are built
from tables and from one another. Some summaries must be a minute old at most, while others can wait
a day, and each has to combine its inputs as they all were at one time.

You declare the views, what each one reads, how stale it may get and how long it takes to refresh. The
planner then tells you what to refresh and how, which old data to keep, and why a view was late. It
does no work itself and reads no clock, so your program passes in the time, runs each refresh and
reports back.

Read as far as "What you have to do" before you rely on it. The last section says what's proved and
what's only tested.

## The words that it uses
- A *source* is a table that something else writes. Its *log* records its changes, and keeps each for
  a time that's called its *retention*.
- A *view* is computed from its *inputs*, which are sources or other views. It's a *reader* of those
  inputs. Its own readers, and theirs, are the *layers above* it.
- A *moment* is the point in time that data is read as of.
- A *version* is a view's contents as of one moment. The newest is the *current* one.
- A *refresh* makes a new version. A *full* one computes it afresh, and an *incremental* one applies
  the inputs' changes since the current version. A view's first refresh is its *first build*.
- A view's *lag* is how far its current version's moment may be behind the present. Going past that
  is a *miss*.
- A *turn* is a moment at which a view is due for a refresh. Its regular turns are a *period* apart,
  and it may get an extra one between them, as for a retry. Turns at one moment form a *round*.
- A *worker* is whatever you run a refresh on, one at a time.

## Using it
These commands make a project and add the package to it, where DIR is the path of this folder.

    stet new app tool empty
    cd app
    stet add DIR scope/lagviews

Put this program in src/main.stet, and run it with `stet run src/main.stet`. To try it without a
project, run `stet run demo/basic.stet` in this folder.

```stet
import scope/lagviews { IncrementalCost, Planner, Refresh, Source, View }
import tasks

// Your database does this. It reads every input as of `refresh.as_of`, and says whether it worked.
fn run(refresh: Refresh) -> Bool {
  Console.print("refresh {refresh.view} as of {refresh.as_of}: {refresh.method}")
  true
}

fn main() {
  sources = [Source { name: "orders", change_retention: 24h }]
  quick = IncrementalCost { fixed: 100ms, per_hour: 20s }
  views = [
    View { name: "sales", inputs: ["orders"], max_lag: 3s, full_cost: 1s, incremental_cost: quick },
    View { name: "report", inputs: ["sales"], max_lag: 24h, full_cost: 1s },
  ]

  var planner = Planner.new(sources, views, Clock.now())
  stop_at = Clock.now() + 5s
  while Clock.now() < stop_at {
    // One refresh at a time, so that the rest gets done even if there's always more work.
    if planner.start_next(Clock.now()) is some(refresh) {
      if not run(refresh) {
        planner.report_failure(refresh, Clock.now())
      } else if planner.report_success(refresh, Clock.now()) is some(miss) {
        Log.line("{miss}")
      }
    } else {
      wakeup = planner.next_wakeup() else return
      if tasks.sleep(wakeup - Clock.now()) != :woke { return }
    }

    for miss in planner.overdue(Clock.now()) { Log.line("{miss}") }
    for version in planner.release() {
      Console.print("delete {version.view} as of {version.as_of}")
    }
  }
}
```

It keeps two views fresh for about five seconds, and prints lines like these:

    refresh sales as of 2027-01-08T09:00:00.000Z: full
    refresh report as of 2027-01-08T09:00:00.000Z: full
    refresh sales as of 2027-01-08T09:00:02.000Z: incremental(2027-01-08T09:00:00.000Z)
    delete sales as of 2027-01-08T09:00:00.000Z

That program has one worker. With more, call `start_next` whenever one is free, and report each
refresh as it ends. demo/main.stet does that through a simulated day.

## How it plans
Each view gets a long period that fits in its lag, along with the time to refresh it and its inputs.
A view's period is a multiple of its inputs' periods, so a daily view reads a version that was being
made for a faster one anyway. A refresh is ready once the views that it reads have versions for its
moment. The plan assumes a free worker for each refresh that's ready. If there isn't one, the miss
says that a refresh was started late.

A *cost* is your estimate of how long a refresh runs. An incremental cost is `fixed`, plus `per_hour`
for each hour of changes. A refresh is incremental if every change that it needs is still there, and
it costs no more than a full one. A full refresh leaves no record of what changed, so the view's
readers then refresh in full too, unless the view has `full_refresh_records_changes`.

`Options` has three settings. Every moment is a multiple of `tick` (1s), `headroom_percent` (10) of
each lag and period is left free, and a failed refresh is first retried after `retry_delay` (5s).

If it finds no periods, `Planner.new` says why. A *group* is the views that are linked by reading one
another, and one that's accepted alone is never named.

| Refusal | What it means |
|-|-|
| `lag_too_short(view)` | No periods would fit its group, even with logs that last for ever. Its lag has no room for a tick and for refreshing it and its inputs. |
| `cannot_keep_up(view)` | No periods would fit either, since it takes too long for its own lag or for its readers'. |
| `log_too_short(ShortLog)` | The views would be accepted with longer logs, as one has to outlast three full refreshes. It has the `source`, a `view` that reads it, and a `retention` that's enough. Another source may be named next. |
| `cannot_align(view)` | The search gave up on its group, and other periods may work. It never does if they could all be at most half busy. |

## The calls
| Call | What it does |
|-|-|
| `Planner.new(sources, views, now, options)` | Works out each view's period, which `timings` shows. It fails, naming the view, if a declaration is wrong or a lag can't be planned for. |
| `start_next(now)` | Returns the next refresh that can start, which is the most urgent unless your workers are behind. |
| `next_wakeup()` | Says when to ask again, if no refresh ends first. |
| `report_success(refresh, now)` | Returns a `Miss`, with its causes, if the view had passed its lag. |
| `report_failure(refresh, now)` | Cancels what was waiting for the refresh, and plans a retry. |
| `report_lost_changes(name, through)` | Says that a log was truncated, so that its readers refresh in full. One that's applying those changes just then may finish, and is then made again at once. |
| `overdue(now)` | Lists the views that are past their lags now, and why. |
| `planned()`, `versions_to_keep()` | List the refreshes that are waiting or running, and the versions that have to be kept. |
| `running()` | Lists the refreshes that haven't been reported, each just as it was handed out. |
| `release()` | Returns the versions that may be deleted. |
| `trim(name)` | Gives up a view's old versions, for `release` to return. Any name that isn't a view's fails with `UnknownView`. |
| `oldest_needed(name)` | Says how far back a source's or a view's history and changes have to go. |
| `save()`, `Planner.restore(save)` | Turn a planner into bytes, and back. A damaged or cut-off save fails with `DamagedSave`. |
| `redeclare(sources, views, now, options)` | Replaces the declarations, and keeps the work that still holds. |

## What you have to do
Your database has to:
- read a source as of any moment from `oldest_needed` on, and keep a view's versions until they're
  released
- keep a view's record of changes from `oldest_needed` on, even those of a version that's released
- leave a view as it was if its refresh fails
- fail a refresh whose changes vanish while it runs, unless you report the loss before its success

**The planner trusts your clock,** since a jump ahead looks just like an outage, and its time never
goes back. After one `now` that's far in the future, it plans a round as of that moment. Then nothing
more falls due, and `overdue` sees no more time pass, until the clock gets there. So check a doubtful
reading before you pass it in. If a wrong one gets through, stop the refreshes that are running, make
a new planner with the right time, and delete the old one's versions once the views are rebuilt. A
save would keep the wrong time.

A planner that has to outlast its process needs the saves in "Surviving a restart". Follow the steps
there before you change a log's retention, too, since the planner trusts the one that you declare.

## When a view misses its lag
`report_success` and `overdue` return each miss with its causes, the largest first. A cause names the
view where the trouble began, which may be several layers down. demo/main.stet prints this one:

    03:00:35 dashboard missed its lag by 23.4s: sales ran longer than its estimate (+30s)

Each refresh that ends late is a miss of its own, so one incident can give several. The causes have
these known limits:
- A prompt caller may be blamed for under a tick of starting late.
- A later miss after one failure may say only that the view "was catching up".
- A miss after a redeclaration may give some of the blame to missing changes. That happens at seed
  11358 of the first test in tests/turns.tests.
- After a trim, a layer above the trimmed view's reader may blame only its own input.

## With few workers
You don't say how many workers you have. Once the most urgent refresh has waited longer than its
period for one, the full refreshes that are planned by then are *backlogged*. When one of those comes
to the front, it lets two kinds of refresh go first, if they're already planned:
- incremental ones, so that a view that has caught up doesn't lose its changes again
- the next ones of a view that has just had its own backlogged refresh, and is usually incremental

So views catch up one by one, and none waits for good. Allow two full refreshes for each, or a few
more if it has slower readers, since the first may be as of too old a moment to go on from.

| Views can still fail to catch up if | What to do |
|-|-|
| the usual refreshes need all your workers' time, or nearly. To tell, add up each `cost` over its `period` in `timings`. | Add workers, lengthen lags or remove views. |
| a refresh that keeps coming back holds your last worker for longer than another view has to spare in its lag. It may be one that's always full, runs long or keeps failing. If that outlasts the other view's log too, it costs a full refresh each time. | Add a worker for it, mend it or remove it. Or lengthen the other's lag and log. |
| a log doesn't outlast a period and three of the longest full refreshes that share its readers' workers. The planner only checks it against its own readers'. | Lengthen the log, or add workers until the views are incremental again. |
| a refresh hangs, since the planner never gives up on one. | Stop it, and report a failure. |

## Surviving a restart
A save has all that the planner knows, and doesn't grow so long as you call `release`. The time until
it's restored counts as an outage. Its checksum catches damage, but not forgery. Saves from earlier
versions of this package still restore, but those versions can't restore today's.

A planner can't tell that a save is out of date. So **store a save before you act on the planner's
word,** in place of the last one, all at once and durably:

| Store one | Or a crash could |
|-|-|
| after `start_next` returns a refresh, and before you run it | strand a version that the planner never hears of |
| before you call `release`. Delete all that it returns before you store the next | leave the planner counting on a deleted version, or strand a released one |
| before you prune by `oldest_needed` | leave it counting on history that's gone |
| after `report_lost_changes`, and before you truncate the log | get you an incremental refresh without its changes |
| after `redeclare`, and before you change a query or a table to match, or shorten a log | get you a refresh by the old declarations |

One save can serve for several of those. After a restart:
1. Restore the latest save, in one process only.
2. Report any loss that it may not have, such as one that you didn't cause. Twice does no harm.
3. Report each refresh in `running()`, once it has stopped: a success if its version is there, and
   otherwise a failure.
4. Redeclare with the views that you deployed. If they're the same, that does nothing.

**Never declare a longer retention than a log has at that time.** So to change retentions, in either
direction or both:
1. Lengthen each log that's to be longer. One with no `change_retention` is the longest.
2. Deploy the new declarations, and redeclare with a `now` from after step 1.
3. Store a save.
4. Shorten each log that's to be shorter, once the refreshes that were running at step 2 have stopped.

That's safe wherever you crash. Restart as above, and carry on from the step that you hadn't finished.
Going back to the old retentions is a change too, and takes the same steps.

You may be told again of a miss, or to delete a version that's already gone. This program, which is
also demo/durable.stet, works that way, with a file for each version. To run it in place of the first
one, add the line `may edit planner.save, versions` under `limits` in your package.stet. You can kill
it whenever you like, edit its views, and run it again.

```stet
import io
import scope/lagviews { IncrementalCost, Planner, Refresh, Source, View }
import tasks

const save_file = "planner.save"

fn file_of(view: Str, as_of: Moment) -> Path { "versions/{view}-{as_of.ms()}" }

// Your database does this. It makes the whole version, or none of it.
fn run(refresh: Refresh) {
  io.save(file_of(refresh.view, refresh.as_of), "{refresh.method}")
  Log.line("refreshed {refresh.view} as of {refresh.as_of}: {refresh.method}")
}

// The refresh must have stopped, so that the database can say for sure how it ended.
fn report(edit planner: Planner, refresh: Refresh) {
  if not io.exists(file_of(refresh.view, refresh.as_of)) {
    planner.report_failure(refresh, Clock.now())
  } else if planner.report_success(refresh, Clock.now()) is some(miss) {
    Log.line("{miss}")
  }
}

fn resume(sources: [Source], views: [View]) -> Planner {
  if not io.exists(save_file) { return Planner.new(sources, views, Clock.now()) }

  var planner = Planner.restore(io.read(save_file))
  for refresh in planner.running() { report(edit planner, refresh) }
  planner.redeclare(sources, views, Clock.now())
  planner
}

fn keep_fresh(sources: [Source], views: [View], time: Duration) {
  io.make_folders("versions")
  var planner = resume(sources, views)
  stop_at = Clock.now() + time
  loop {
    next = if Clock.now() < stop_at { planner.start_next(Clock.now()) } else { none }

    // This comes before the refresh runs, and before `release` forgets the versions that it
    // returns.
    io.save(save_file, planner.save())
    for version in planner.release() { io.remove(file_of(version.view, version.as_of)) }

    if next is some(refresh) {
      run(refresh)
      report(edit planner, refresh)
    } else {
      wakeup = planner.next_wakeup() else return
      if max(wakeup, Clock.now()) >= stop_at or tasks.sleep(wakeup - Clock.now()) != :woke {
        return
      }
    }
  }
}

fn main() {
  sources = [Source { name: "orders", change_retention: 24h }]
  quick = IncrementalCost { fixed: 100ms }
  views = [
    View { name: "sales", inputs: ["orders"], max_lag: 3s, full_cost: 1s, incremental_cost: quick },
    View { name: "report", inputs: ["sales"], max_lag: 24h, full_cost: 1s, revision: "1" },
  ]

  keep_fresh(sources, views, 5s)
}
```

## Changing the views
`redeclare` takes a whole new set of sources and views. The options stay unless you give others. The
periods, or the refusal, are those that a new planner would give. It also refuses with
`tick_changed`, and with `still_running(view)` if that view would be changed or removed during its
refresh. A refusal changes nothing, and other refreshes go on as they were declared when they started.

**Even removing a view, or lengthening a lag, can get the rest refused,** since the search for periods
starts afresh. And a longer lag wipes out a miss that hasn't been reported yet, so call `overdue`
before you lengthen one.

Views are matched by name. Alter a view's `revision`, which is any text, when you edit its query. A
view is *changed* if its revision or its set of inputs differs, or if an input turns from source to
view or back.

| A view that's | What happens to it |
|-|-|
| new | It's built in full, and its lag counts from the redeclaration. |
| changed | It keeps its versions, and refreshes in full until that succeeds. That leaves no record of changes, so its readers refresh in full too. |
| removed | The next `release` returns its versions, and those that only it needed. |
| given a new period | It's due within that of its last refresh's moment, or at once if that's past. |
| given a new lag | That applies at once. |
| given an incremental cost, where it had none | It refreshes in full once more. |

New and changed views, and the layers above them, are due at once. They wait if they'd make an input
late, and a busy new view waits for its first turn if building it at once would cost it or a reader a
miss, unless its first build is too long to avoid one anyway. Lateness from a shortened lag, a
new period or a changed view's full refresh has the cause `redeclared`. Nothing that's gone comes
back, so a longer retention only keeps the changes that hadn't expired.

## When changes are lost
If a log is truncated, call `report_lost_changes`, and the readers that needed those changes refresh
in full. **A reported loss can't be taken back,** even one through a moment that's far in the future.
Reporting an earlier one doesn't undo it, and nor does removing the source and declaring it again.
Its readers refresh in full until their versions reach that moment, so check `through` first.

A version is *damaged* if an incremental refresh made it from changes that you reported lost while it
ran, or if it's made by reading a damaged version. Those successes still count. But when you report the
first, its view is due at once, in full. So is each layer above that's planned to read a damaged
version, by the usual choice of method.

They wait for a busy input as a retry does, and their regular turns don't move. No other view gets an
extra turn, except as an input. That lasts through a save or a redeclaration. A save from before the
package gave such turns has none, so a version that's already damaged in it waits for its regular one.

## When the disk is filling up
A slow reader holds an old version of each view that it reads, to start its next incremental refresh
from. `trim("sales")` gives up all the versions that `sales` has just then, but the current one. It
deletes nothing, moves no turn and alters no period, and later versions are kept as usual.

The next `release` returns them, apart from any that a waiting or running refresh reads, or that a
running one started from. Those follow when that refresh is over.

**What it costs** is a full refresh for each reader that would have started from one of them.
- That reader refreshes in full until that succeeds. Meanwhile it holds no version of any input to
  start from, so those are released too, and `oldest_needed` moves up.
- Its own readers then refresh in full as well, unless it has `full_refresh_records_changes`.
- Its period may have no room for that, so it and the layers above it can miss their lags until they
  catch up. The reader's cause is `changes_missing("sales")`. A layer above it may give that cause
  too, or may blame only the missing changes of its own input.
- Even a fast reader pays, if you trim after `sales` has been refreshed and before the reader starts.
  And one that's waiting or running as of an old version can't go on from there, so it may pay more
  than once. So it's best to trim while `planned()` lists none of the view's readers.

**Store a save after a trim, and before you call `release`** or prune by `oldest_needed`. One from
before the trim would still count on what you delete. The trim itself needs none: if you crash before
that save, it's just forgotten, and you can trim again. Once it's saved, it lasts through restarts,
as it does through redeclarations.

## What's proved, and what's only tested
**These are proved** for any declarations that are accepted, and any calls in any order.
- **Your declarations.** The planner has just the sources and views that you declared. Each view is
  linked to every input that it names and to no other, and only `redeclare` changes that.
- **Your reports.** A success adds just that version to just that view. A loss counts for the table
  that you named, through the moment that you gave, and isn't forgotten while the table is declared.
  A report of a refresh that isn't running is refused, and changes nothing. A running refresh stays
  planned until you report it, and isn't handed out again. None counts as running unless it was
  handed out, and `running` lists just those, with their moments and methods.
- **One moment.** A refresh is only handed out when every view that it reads has a version for its
  moment.
- **The method.** A refresh is incremental just when nothing rules that out and its estimate is no
  higher. The estimate is the one that your costs give. It's ruled out if:
  - the view has no incremental cost or no current version, or a trim gave up its starting point
  - an input has reported a loss since that version, or was replaced with no record of its changes
  - you reported a loss of the changes that the view's last refresh was applying, while it ran
  - a source's retention doesn't reach to the refresh's estimated end
  - the view was changed, and no full refresh has succeeded since
  - a redeclaration gave the view its incremental cost, or found that the changes had expired

  The last case is only tested, and so is that a changed view can be incremental again.
- **Damage.** When you report the success of a refresh whose changes were lost while it ran, its view
  is due at once, and `next_wakeup` is no later. That the layers above are due too, and that the turns
  are then taken, is only tested.
- **Versions.** A version is needed if it's current, if a planned or running refresh reads it, or if
  a reader's running or next incremental refresh starts from it. `versions_to_keep` lists all of
  those, and `release` returns none of them and all the rest. `planned` lists every planned refresh.
  `oldest_needed` is never later than a moment that a reader is planned to read or would start from.
- **Redeclaring.** A refusal changes nothing. A view that stays keeps its versions, its running
  refresh and the moment that its lag counts from, and a new one has no versions and counts from
  now. A view becomes changed just if its revision or inputs differ. Its refresh is then full and
  leaves no record of changes, so no incremental refresh of it or of a reader spans the change. The
  next `release` returns all of a removed view's versions, and forgets them.
- **Trimming.** A trim is refused just if the name isn't a view's. That changes nothing, and nor does
  trimming a view with no old versions. Right after a trim, an old version is needed just if a
  planned refresh reads it or a running one started from it. No later incremental refresh starts
  from a version that was given up, and the trim rules out no other start. A trim alters no period,
  turn, version or planned refresh.
- **Misses.** `report_success` returns a Miss just when the view had passed its declared lag, and
  `overdue` lists just the views that are past theirs. Each Miss has the right deadline and
  lateness, and at least one cause. Both calls go by the lag as it's declared now. The planner's
  time never goes back.

The proofs stop at what's handed out: none says that a refresh ever is, or that any declarations are
accepted. They say nothing of a call that panics, or of what your database does. They hold for a
restored planner from then on. It's only tested that a save keeps all that the planner knew, such as
its versions, losses and trims.

**These are checked on every call:**
- `Planner.new` checks its schedule, and searches on or refuses if that fails. So in one that's
  accepted, each view's usual refresh takes less than its period, and a period, the wait for its
  inputs and that refresh together fit in its lag.
- A refresh is planned only along with its inputs, and is dropped only once no reader waits for it.
- No table that has taken a removed view's name has or needs a version that's released for that view.

**These are only tested,** by examples and on random views of up to eight inputs, against plain models
of a database and a schedule, with late starts, failures and lost changes:
- With right estimates and enough workers, no view is ever past its lag, unless a first build takes
  longer than a usual refresh, or you redeclare or trim. A view that fails makes only itself and the
  layers above it late, whatever the tick and wherever in a tick it recovers.
- Every view gets back within its lag after long first builds, and after trouble. These runs keep
  the default headroom. Those with one to three workers have up to 14 views, whose usual refreshes
  keep one worker about a tenth busy at most.
- With one or two workers, however overloaded, every view goes on being refreshed, unless it reads one
  that keeps failing.
- A schedule leaves its headroom free, its periods line up, and it counts on incremental refreshes
  only where the changes will be there.
- A lag or a view is blamed only if no periods fit its group, by a model that tries them all on groups
  of up to three. Which view of the group is named is mostly tested by examples.
- A log is blamed when endless ones would get the views accepted, and the retention that's asked for
  is enough. That the log is needed is tested on random lone views, and otherwise by examples.
- Groups that are accepted alone are accepted together, and so is a lone view that any period fits.
  Views that could all be at most half busy are accepted, and so are up to 200 with time to spare.
- `start_next` returns a refresh whenever one is ready, in the order that's given above. A failure
  cancels just what was waiting for it, a retry waits as `retry_delay` says or until its inputs have
  time, and only late refreshes are skipped.
- Each view with a damaged version gets its extra turn, which waits for nothing but its inputs. No
  regular turn moves, and no other view gets one except as an input.
- `oldest_needed` never goes back, and holds for refreshes that are planned later.
- A miss's causes add up to at least its lateness. If one view hangs or keeps failing, every layer
  above it blames that view. A brief failure isn't blamed for a long delay. That the other causes
  are the right ones, such as the input that lost changes, is mostly tested by examples.
- A restored planner answers as one that was never saved, through any mix of calls. A save that's cut
  short or has a byte altered is refused, and saves don't grow. demo/durable.stet loses and strands
  no version under simulated crashes and disk faults. A crash after any of the steps that change a
  retention gives no incremental refresh whose changes the real log has dropped.
- A redeclaration gets a new planner's periods or refusal, costs an untouched view no miss, and
  makes each view due when it should be. Declaring the same again changes nothing. Later misses are
  put down to it, if nothing else has gone wrong, apart from the known limit above. New views that
  alter no period never miss, wherever in a tick they're added, if the lags have room for their first
  builds.
- Every version that a trim gives up is released in the end, once. If nothing else goes wrong, a trim
  alters the refreshes only of the readers that would have started from one, and of the layers above
  them. Examples test that an older save restores, and that a reader's miss blames the trimmed view.
  A layer above that reader may blame only its own input.

test/scale.stet runs 10,000 views through 40 rounds, in under a second for each of five shapes.
Finding the log to blame among as many takes about as long. Saving, restoring and redeclaring them
each take under a tenth of a second, and so does a round that trims them all, works off a backlog or
mends damage to them all. But `release`, `overdue` and `save` each visit every view, so with thousands
of views, don't call them after every refresh as the examples do. Let one save serve for many.
