# Notes

## Open questions
None.

## Rules that must always hold
A trap is a livelock or a stuck state.

1. A schedule that's reported replays to the same failure, however it was found. Nothing that follows
   a trap can finish, and no thread that's listed as stuck can ever move again.
2. A thread that's blocked, or has finished, is never stepped.
3. Two steps that touch the same variable count as independent only if both just read it.
4. A search that was cut short never says that the exercise is correct, unless a complete visit of
   its states then leaves nothing untried.
5. If a report says "correct", no schedule fails a check or deadlocks. That only depends on the steps
   naming every shared variable if the report says so.
6. After a complete visit, an exercise that can reach a trap of any size is never called correct. So
   a correct one can finish from every state, unless it's meant to run for ever.
7. If a report says that its schedule has the fewest interruptions, no failing schedule has fewer.
   Schedules that lead to a trap, of any size, count only if the report is of one.
8. An access is marked exactly when it conflicts with another thread's access in the timeline, even
   if it's to a lock or a lock protects it.
9. There are never more extra runs than `max_extra_runs`.
10. An exercise that gives no size gets no visit or trap, and its text mentions none.
11. The library never writes an exercise's state.
12. When bystanders are left out, a thread with a marked access keeps all of its steps, and the steps
    that remain keep their order and their marks.
13. A visit's memory grows with its states and their steps, and not with those times a failure's
    length or interruptions.

## Other rules

### Choosing a failure
- The same exercise and options always give the same report.
- If an exercise can fail in several ways, the report has one of them, chosen for few interruptions.
- A failed check after a step is reported even if that step also caused a deadlock.
- Looking for a failure with fewer interruptions uses what's left of `max_runs`. If that runs out,
  the failure that was found is still reported, and the report says that there may be a simpler one.
- A visit only takes a failure away by reporting one with fewer interruptions.
- If every failing schedule with the fewest interruptions is longer than `max_steps`, a visit reports
  the one with the fewest that fits. Of those with equally few, it reports a shortest.
- A failure from a visit that isn't complete is only said to have the fewest if it has none.
- A trap is never said to have been missed by skipping.

### Bystanders
- They're left out last, so failures are compared, and `max_steps` is applied, with them in.
- Leaving them out never makes a report say "fewest", even if it takes away the last interruption.
- If those of a failed step check can't all be left out, they're tried one at a time, starting with
  the last to move, until no other can go. For any other failure, they all go or all stay.

### Limits
- A schedule that reaches `max_steps` is dropped, and the search goes on with the others.
- If a search reaches both its limits, its report names `max_steps`. If a visit does, it names
  `max_states`.
- "Cut short" advises raising the limit that it names. If `max_states` stopped the visit, it advises
  raising that first. After a trap that's too large, it only advises making the exercise smaller.
  The report's `runs_forever` and its text say which kind of trap that was.

### Refusals
- An exercise with no threads is refused, and so is a `max_runs` or `max_steps` below 1, or a
  negative `max_extra_runs` or `max_states`, even if it wouldn't be used.
- The first run is replayed at once. So is the first run of any search for fewer interruptions, and
  the first extra run. A failure is replayed twice before it's reported, and in between so is the
  first run that passed, which may be an extra one, or else the first run. If the first run is the
  failure, once is enough. If it has bystanders, the schedule that's chosen is confirmed in the same
  way. The exercise is refused if any replay differs, and replays don't count as runs or extra runs.
- Every reset of an exercise that gives a size is compared with the call's first, in a replay too,
  and even with `max_states` at 0.

### Replays
- After a failure is reported or a schedule is replayed, the exercise is left in its last state. A
  bystander that was left out hasn't moved in that state.
- A replay stops at a failed check, and ignores the rest of its schedule. One whose schedule ends
  early is "unfinished". One that names a thread that can't move is refused.
- A replay has no options, so it looks for a trap whatever `max_states` and `max_steps` were, and it
  then refuses what a visit would. It only looks for a stuck state if a thread is blocked at its end.

### Names and text
- Names of variables are compared exactly, so `x` and `X` differ, and so do `a` and `a[0]`.
- Bytes that aren't UTF-8, in a label, a name or a message, become U+FFFD.
- Each tab, carriage return or line feed in a label prints as one space, in a table or a refusal. The
  label that's returned is unchanged.
- A check that returns an empty message fails. The text says that it's empty, and that a check which
  passes returns NULL. The message that's returned stays empty.
- The steps that are shown as blocked or spinning count as part of a timeline when accesses are marked.
- A timeline's table has no column for a thread that has no row.
- Whatever "correct" rests on, it says that no livelocks were looked for if the exercise gives a size
  and is meant to run for ever.
