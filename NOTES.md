# Notes

## Open questions about the spec
- **What is a cost?** Taken to be how long a refresh runs. An incremental one has a fixed part, and
  a part that grows with the time since the last refresh.
- **Does a full refresh leave a record of what changed?** Taken to be no unless the view says so,
  which is the safe answer. The views that read it then refresh in full too.
- **Should a planner survive a restart?** The spec doesn't ask for it, so nothing is saved. A new
  planner builds every view in full.

## Rules that must always hold
1. A refresh reads all its inputs as of one and the same moment.
2. An incremental refresh is chosen only when every change since the last one is still available.
3. A version is never released while a planned refresh needs it.
4. When both methods are possible, I get the cheaper one.
5. If my estimates are right and I start work when it's ready, no view is older than its lag, once
   the first builds are behind it. A lag that can't be planned for is refused at the start.
6. No missed target goes unreported, and each comes with a cause.
7. After any failure or outage, every view catches up again.
