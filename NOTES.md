# Notes

## Open questions
- **What's an interruption?** The spec doesn't say. Here it's a switch away from a thread that could
  have taken another step. A switch after a thread finishes or blocks isn't one.
- **When does a check run?** The spec doesn't say. An exercise may have one check that runs at the
  start and after every step, and another that runs once all its threads have finished.

## Rules that must always hold
1. A schedule that's reported replays to the same failure.
2. A thread that's blocked, or has finished, is never stepped.
3. Two steps that touch the same variable count as independent only if both just read it.
4. A search that was cut short never says that the exercise is correct.
5. Skipping equivalent orders never hides a failure that some order has.
6. If a report says that its schedule has the fewest interruptions, no failing schedule has fewer.
7. An access is marked exactly when it conflicts with another thread's access in the timeline.
