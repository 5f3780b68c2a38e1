# Notes

## Open questions
None.

## Rules that must always hold
1. A schedule that's reported replays to the same failure.
2. A thread that's blocked, or has finished, is never stepped.
3. Two steps that touch the same variable count as independent only if both just read it.
4. A search that was cut short never says that the exercise is correct, unless a complete visit of
   its states then leaves nothing untried.
5. Skipping equivalent orders never hides a failure that some order has, if the steps name every
   shared variable that they touch.
6. If a report says that its schedule has the fewest interruptions, no failing schedule has fewer.
   Schedules that lead to a livelock or a stuck state count only if the report is of one.
7. An access is marked exactly when it conflicts with another thread's access in the timeline.
8. If a report says that every order was tried, no schedule fails, whatever the steps say that they
   touch.
9. Extra runs never change a failure that the search itself found, or its `runs` or `orders_passed`.
   With `max_extra_runs` at 0 and no visit, the verdict is the search's own.
10. There are never more extra runs than `max_extra_runs`, and rule 1 holds of their failures too.
11. If a report says correct because every state was visited, no schedule of any length fails, and
    the exercise can finish from every reachable state, unless it's meant to run for ever.
12. A reported livelock replays to a livelock, and nothing that follows it can finish.
13. An exercise that gives no size gets no visit, livelock or stuck state, and its text mentions none.
14. The library never writes an exercise's state.
15. When bystanders are left out, a thread with a marked access keeps all of its steps, and the steps
    that remain keep their order and their marks.
16. Leaving bystanders out changes nothing in a report that has none.
17. After a complete visit, an exercise that can reach a stuck state or a livelock, of any size, is
    never called correct.
18. A schedule that's reported as stuck replays as stuck, and no thread that it lists can ever move
    again.
19. A visit's memory grows with its states and their steps, and not with those times a failure's
    length or interruptions.

## Other rules
- An interruption is a switch away from a thread that could have taken another step. A switch after
  a thread finishes or blocks isn't one.
- An exercise may have one check that runs at the start and after every step, and another that runs
  once all its threads have finished.
- Every access that conflicts with another thread's is marked, including those to a lock and those
  that a lock protects. The library doesn't guess which of them caused the failure.
- A label may only show a shared variable that its step names. The exercise is refused when an
  independent step changes the label.
- The same exercise and options always give the same report.
- If an exercise can fail in several ways, the report has one of them, chosen for few interruptions.
- Looking for a failure with fewer interruptions uses what's left of `max_runs`. If that runs out,
  the failure that was found is still reported, and the report says that there may be a simpler one.
- The first run is replayed at once. So is the first run of any search for fewer interruptions, and
  the first extra run. A failure is replayed twice before it's reported, and in between so is the
  first run that passed, which may be an extra one, or else the first run. If the first run is the
  failure, once is enough. The exercise is refused if any replay differs, and replays don't count as
  runs or as extra runs.
- Bystanders are left out last, so failures are compared, and `max_steps` is applied, with them in.
  Each try at leaving some out is a replay, and the schedule that's chosen is confirmed as above.
- Leaving bystanders out never makes a report say "fewest", even if it takes away the last
  interruption.
- If the bystanders of a failed step check can't all be left out, they're tried one at a time,
  starting with the last to move, until no other can go. So two that could only go together both
  stay if a third has to. For any other failure, they all go or all stay.
- A schedule that reaches `max_steps` is dropped, and the search goes on with the others.
- If a search reaches both limits, its report names `max_steps`. So it does if the search ran out of
  runs and an extra run then reached `max_steps`.
- "Cut short" advises raising the limit that it names. If `max_states` stopped the visit, it advises
  raising that first. After a livelock that's too large, it only advises making the exercise smaller.
- A report's text gives the number of extra runs unless it's 0.
- Every reset of an exercise that gives a size is compared with the call's first, in a replay too,
  and even with `max_states` at 0.
- A visit also refuses an exercise if it sees the same steps lead from equal bytes to different
  ones. A replay that looks for a livelock refuses what a visit would.
- A visit only takes a failure away by reporting one with fewer interruptions.
- If every failing schedule with the fewest interruptions is longer than `max_steps`, a visit reports
  the one with the fewest that fits. Of those with equally few, it reports a shortest.
- A failure from a visit that isn't complete is only said to have the fewest if it has none.
- A report of a livelock doesn't say "fewest" if one that's too large takes fewer interruptions.
- Each of these rules about livelocks holds of stuck states too. One that's too large has the same
  `visit`, `livelock_too_large`. The report's `runs_forever` tells the two apart, and so does its text.
- A replay only looks for a stuck state if some thread is blocked at its end.
- A livelock is never said to have been missed by skipping.
- If a visit reaches both its limits, its report names `max_states`.
- A replay has no options, so it looks for a livelock whatever `max_states` and `max_steps` were.
- Whatever "correct" rests on, it says that no livelocks were looked for if the exercise gives a size
  and is meant to run for ever.
- A check that returns an empty message fails. The text says that it's empty, and that a check which
  passes returns NULL. The message that's returned stays empty.
- A failed check after a step is reported even if that step also caused a deadlock.
- A deadlock's blocked steps count as part of its timeline when accesses are marked.
- After a failure is reported or a schedule is replayed, the exercise is left in its last state. A
  bystander that was left out hasn't moved in that state.
- A replay stops at a failed check, and ignores the rest of its schedule. One whose schedule ends
  early is "unfinished". One that names a thread that can't move is refused.
- An exercise with no threads is refused, and so is a `max_runs` or `max_steps` below 1, or a
  negative `max_extra_runs` or `max_states`, even if it wouldn't be used.
- Names of variables are compared exactly, so `x` and `X` differ, and so do `a` and `a[0]`.
- Bytes that aren't UTF-8, in a label, a name or a message, become U+FFFD.
- Each tab, carriage return or line feed in a label prints as one space, in a table or a refusal. The
  label that's returned is unchanged.
- A timeline's table has no column for a thread that has no row.
