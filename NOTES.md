# Notes

## Open questions
- **What's an interruption?** The spec doesn't say. Here it's a switch away from a thread that could
  have taken another step. A switch after a thread finishes or blocks isn't one.
- **When does a check run?** The spec doesn't say. An exercise may have one check that runs at the
  start and after every step, and another that runs once all its threads have finished.
- **Which accesses are "the conflicting" ones?** Here it's all that conflict with another thread's,
  including those to a lock and those that a lock protects. The library doesn't guess which of them
  caused the failure.
- **May a label show a variable that its step doesn't touch?** Here it may not: the exercise is
  refused when an independent step changes the label. Ignoring labels would accept it, but would
  also call some exercises correct that left a variable out.
- **Should "correct" rest on the exercise's own word?** Here it does, so one that leaves a variable
  out of a description or a reset can be called correct when it isn't. Spare runs could be spent on
  the skipped orders, which would catch the first but take longer. The second needs a way to see the
  exercise's state, which the spec's callbacks don't give.
- **Should a search that runs out of runs try the simplest orders too?** Here it doesn't. Sleep sets
  may keep only a much-interrupted version of a simple order, so five threads of five steps can be
  cut short though one order fails with no interruption.

## Rules that must always hold
1. A schedule that's reported replays to the same failure.
2. A thread that's blocked, or has finished, is never stepped.
3. Two steps that touch the same variable count as independent only if both just read it.
4. A search that was cut short never says that the exercise is correct.
5. Skipping equivalent orders never hides a failure that some order has.
6. If a report says that its schedule has the fewest interruptions, no failing schedule has fewer.
7. An access is marked exactly when it conflicts with another thread's access in the timeline.

## Other rules
- The same exercise and options always give the same report.
- If an exercise can fail in several ways, the report has one of them, chosen for few interruptions.
- Looking for a failure with fewer interruptions uses what's left of `max_runs`. If that runs out,
  the failure that was found is still reported, and the report says that there may be a simpler one.
- The first run is replayed at once. So is the first run of any search for fewer interruptions, and
  the first extra run.
  A failure is replayed twice before it's reported, and in between so is the first run that passed,
  or else the first run. If the first run is the failure, once is enough. The exercise is refused if
  any replay differs, and replays don't count as runs.
- A schedule that reaches `max_steps` is dropped, and the search goes on with the others.
- If a search reaches both limits, its report names `max_steps`.
- A failed check after a step is reported even if that step also caused a deadlock.
- A deadlock's blocked steps count as part of its timeline when accesses are marked.
- After a failure is reported or a schedule is replayed, the exercise is left in its last state.
- A replay stops at a failed check, and ignores the rest of its schedule. One whose schedule ends
  early is "unfinished". One that names a thread that can't move is refused.
- An exercise with no threads is refused, and so is a limit below 1.
- Names of variables are compared exactly, so `x` and `X` differ, and so do `a` and `a[0]`.
- Bytes that aren't UTF-8, in a label, a name or a message, become U+FFFD.
- Each tab, carriage return or line feed in a label prints as one space, in a table or a refusal. The
  label that's returned is unchanged.
- A timeline's table has no column for a thread that neither took a step nor is shown as blocked.
