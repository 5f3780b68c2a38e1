# reorder

reorder is a library for C that lets a mentor show learners a race condition on demand. You write an
exercise as a few simulated threads that each take one step at a time. The library tries the orders in
which those steps could run, and prints one that fails as a timeline, which it can replay. It also
finds deadlocks. Given the size of an exercise's state, it judges threads that spin too, and finds
livelocks and threads that are blocked for good.

For a first exercise, read as far as [Options](#options).

## Try it

You need `stet` and a C compiler. Run these commands in this folder. The first one proves and tests
the library as it builds it, which takes a few minutes the first time.

    stet release reorder.stet --lib c -o out
    cc -O2 -Ic -Iout demo/*.c c/exercise.c out/reorder_rt.c out/libreorder.a -pthread -o out/demo
    out/demo wallet

```text
Failed check: KSh 300 was paid in, but the balance is 100
Schedule: 0 1 1 0 (1 interruption)

step  thread 0              thread 1              accesses
   1  seen = balance                              reads balance !
      (interrupted)
   2                        seen = balance        reads balance !
   3                        balance = seen + 200  writes balance !
   4  balance = seen + 100                        writes balance !

! Another thread touches this variable too, and at least one of the two writes it.

The search took 5 runs. No failing schedule has fewer interruptions.
```

A **schedule** is an order of steps, written as the thread that takes each one. A **run** resets the
exercise and tries one schedule. An **interruption** is a switch away from a thread that could have
taken another step, as thread 0 could here. A switch after a thread finishes or blocks isn't one. The
library looks for the failure with the fewest interruptions, since that's the easiest to follow.

To replay a schedule, or try one of your own, list its threads, as in `out/demo wallet 0 1 1 0`. The
demo has four more exercises. `out/demo locked-wallet` mends the race with a lock, `out/demo transfer`
deadlocks, `out/demo peterson` spins and is correct, and `out/demo flags` has a livelock.

## Write an exercise

An exercise keeps its variables, and each thread's place in its code, in a struct of its own. It gives
the library these callbacks, which c/exercise.h explains in full.
- `reset` puts the state back as it was at the start.
- `describe` says what a thread's next step reads and writes, and whether the thread is blocked or has
  finished.
- `step` takes that step.
- `check_step` runs at the start and after every step, and `check_end` runs once every thread has
  finished. Each returns what's wrong, or NULL if nothing is. You can leave out either or both.

Save this as seats.c.

```c
#include "exercise.h"

// Two clerks each see whether a matatu has a seat left, and then sell it.
typedef struct { int seats, line[2]; } Matatu;
enum { LOOK, SELL, DONE };

static void reset(void *state) { *(Matatu *)state = (Matatu){.seats = 1}; }

static NextStep describe(const void *state, int thread) {
  switch (((const Matatu *)state)->line[thread]) {
    case LOOK: return (NextStep){.label = "if (seats > 0)", .reads = "seats"};
    case SELL: return (NextStep){.label = "seats--", .reads = "seats", .writes = "seats"};
    default: return (NextStep){.is_finished = true};
  }
}

static void step(void *state, int thread) {
  Matatu *matatu = state;
  if (matatu->line[thread] == LOOK) {
    matatu->line[thread] = matatu->seats > 0 ? SELL : DONE;
  } else {
    matatu->seats--;
    matatu->line[thread] = DONE;
  }
}

static const char *check(const void *state) {
  return ((const Matatu *)state)->seats < 0 ? "a seat was sold twice" : NULL;
}

int main(void) {
  Matatu matatu;
  Exercise exercise = {.thread_count = 2, .state = &matatu, .reset = reset,
                       .describe = describe, .step = step, .check_step = check};
  return exercise_print_report(&exercise, NULL, stdout) ? 0 : 1;
}
```

Then compile it and run it. It prints the report below, and exits with 1 because it found a failure.

    cc -O2 -Ic -Iout seats.c c/exercise.c out/reorder_rt.c out/libreorder.a -pthread -o out/seats
    out/seats

```text
Failed check: a seat was sold twice
Schedule: 0 1 1 0 (1 interruption)

step  thread 0        thread 1        accesses
   1  if (seats > 0)                  reads seats !
      (interrupted)
   2                  if (seats > 0)  reads seats !
   3                  seats--         reads seats !, writes seats !
   4  seats--                         reads seats !, writes seats !

! Another thread touches this variable too, and at least one of the two writes it.

The search took 5 runs. No failing schedule has fewer interruptions.
```

To get the verdict and the timeline as structs, call `exercise_explore` or `exercise_replay`. The
structs are declared in out/reorder.h.

A verdict is only as good as the exercise, so keep to these rules.
- **Name every shared variable that a step touches,** including any that decides whether it's
  blocked, what it does or what its label says. Taking or releasing a lock writes the lock. The
  library skips orders that only swap independent steps, which are those that share no variable unless
  both just read it. So if you leave a variable out, orders that matter may be skipped.
- **Have `reset` restore everything,** and let nothing else, such as a clock, affect a run. The
  library replays a few of its runs, and refuses an exercise if one goes differently. Leftover state
  that doesn't change those isn't noticed, and can hide a failure or cause a false one. So assign
  the whole struct, as above.
- **Describe a thread that's waiting as blocked, or [give the state's size](#visiting-states).** One
  that spins in a loop has endless schedules, so without a size it can be found to fail, but never
  called correct.
- **Use few threads,** since a race among many may be missed. Eight wallet threads show theirs, and
  nine are cut short.

## Verdicts

A report says that the exercise fails in one of four ways, that it's correct, or that the search was
cut short.

| It begins with | What that means |
|-|-|
| `Failed check` | One of your checks returned a message. |
| `Deadlock` | Some thread hasn't finished, and none can move. |
| [`Livelock`](#livelocks) | Some thread can still move, but the exercise can never finish. |
| [`Stuck`](#stuck-threads) | The exercise is meant to run for ever, and some thread is blocked for good. |
| `Correct` | No order fails. The report says what that rests on. |
| `Cut short` | The search reached `max_runs` or `max_steps`, so the exercise may or may not be correct. The report says what to try next. |

There are three kinds of "correct". The text says which one it is, and so does `verdict.correct`.

| `reorder_Basis_…` | What it rests on |
|-|-|
| `every_order` | Every order was tried, by the [extra runs](#extra-runs) or by `tries_every_order`. |
| `reads_and_writes` | The orders that were skipped are safe if the steps name every shared variable. |
| `every_state` | Every state was [visited](#visiting-states), so the size has to cover all of the state. |

If the library sees that an exercise breaks its rules, or that an option is out of range, it refuses
the exercise. It then says what's wrong, and gives no verdict.

## Options

To change an option, edit what `reorder_default_options()` returns, and pass its address in place of
NULL.

| Option | Default | What it is |
|-|-|-|
| `max_runs` | 100,000 | The most schedules to try, apart from extra runs |
| `max_steps` | 100 | The most steps in one schedule |
| `tries_every_order` | false | Turns off the skipping of equivalent orders |
| `max_extra_runs` | 10,000 | The most extra runs. 0 turns them off |
| `max_states` | 100,000 | The most states to visit. 0 turns the visit off |

## Extra runs

The library has two ways to notice that a step leaves a shared variable out. If a step changes or
blocks another thread's next step, or just its label, though the two were described as independent,
the exercise is refused. The other way is the extra runs.

When a search that skips orders finds no failure, up to `max_extra_runs` extra runs follow. They skip
nothing, and start with the orders that have the fewest interruptions, as `tries_every_order` does.
The report counts them in `extra_runs`, and not in `runs` or `orders_passed`. Its text gives their
number unless that's 0.

- The first one that fails is reported like any other failure. If the search had ended as correct,
  the failure's `was_missed_by_skipping` is set, and the text says that some step probably leaves a
  shared variable out.
- If none fails but one reaches `max_steps`, the verdict is cut short by `max_steps`.
- Otherwise the search's verdict stands, until any visit. "Correct" stays so if the extra runs are
  used up, and "cut short" stays so even if they try every order. Its text then says that they did, and
  so does the report's `extra_runs_tried_every_order`.

So a race on a variable that was left out is still missed if it lies beyond the extra runs. To be sure,
raise `max_extra_runs` until the report says that every order was tried.

## Visiting states

Add `.state_size = sizeof matatu` to an exercise to promise that those bytes hold everything that
affects a run. Equal bytes are then the same state. After the runs, the library visits each state that
can be reached, whatever the steps say that they touch. There's no visit if every order was tried, or
if a failure is already known to have the fewest interruptions.

- A failed check or a deadlock that it finds is reported, unless the earlier failure has no more
  interruptions. After a complete visit the failure has the fewest, unless that would take more than
  `max_steps` steps. `was_missed_by_skipping` is set as it is for an extra run.
- A complete visit with no failure, livelock or stuck state makes the verdict correct, even if the runs
  were cut short.
- If all that it finds is too large to report, a correct verdict becomes cut short by `max_steps`.
- Otherwise the earlier verdict stands.

The report's `states` counts the distinct states that were visited, and its `visit` is one of these.

| `reorder_Visit_…` | When |
|-|-|
| `not_made` | There's no size, `max_states` is 0, or the runs left nothing to settle |
| `complete` | Every state was visited |
| `stopped_by_max_states` | There are more states than that |
| `stopped_by_max_steps` | A state that can go on takes at least that many steps to reach |
| `livelock_too_large` | It was complete, but each livelock or stuck state that it found is too large to report |

The promise has limits, and the library can only partly check it.
- **Padding counts.** The library compares bytes, and C needn't set those between or after a struct's
  fields. Stray values there can get an exercise refused, or make one state count as several. So use
  fields of one size, or have `reset` start with `memset`. A pointer or an unused variable counts too.
  If a reset leaves different bytes from the call's first, the exercise is refused with
  `reorder_Problem_reset_differs`, which holds the offset.
- **State that's kept elsewhere is invisible,** as in a global, behind a pointer or beyond the size.
  If a visit sees equal bytes with different descriptions or check results, or sees them lead to
  different states, the exercise is refused with `reorder_Problem_hidden_state`. Descriptions are
  compared by a checksum. If it sees no such sign, two states pass for one, so it may miss a failure
  or report a false livelock or stuck state.

## Livelocks

A livelock is a state in which some thread can move, and to which the exercise can always return,
whatever steps follow. So it can never finish. Spinning that another thread could end isn't one.
Threads that could back off and retry in step for ever are correct, if they can always still finish.

One is reported after a complete visit that found no failed check or deadlock. It's a failure whose
timeline has `reorder_Ending_livelock`, with the fewest interruptions and then the fewest steps. The
timeline's `waiting` has each unfinished thread's next step, which is blocked unless `is_spinning` is
set. A replay that ends in a livelock says so too. Neither gives one that can reach over 1,000 states.

Set `.runs_forever = true`, beside the size, if the exercise is meant never to finish. It then has no
livelocks, and a correct report says that none were looked for, and sets `ignores_livelocks`.

## Stuck threads

In an exercise that's meant to run for ever, a state is stuck if it would otherwise be a livelock, and
some one thread is blocked there and in every state that can follow. That's a failure, which begins:

    Stuck: these threads are blocked for good: 0 1

It's found, chosen, shown and replayed as a livelock is, with the same limit of 1,000 states. Its
timeline has `reorder_Ending_stuck`, and `ending.stuck` lists the threads in ascending order.

The library can't tell whether such a wait was intended, so it always counts. A thread that spins for
good doesn't count, so describe a thread that's waiting as blocked.

## Bystanders

A bystander is a thread that takes a step in a reported failure, and has no marked access there. The
thread that takes the last step is never one, nor is one that's shown as blocked or spinning. A report
leaves the bystanders' steps out of its schedule and timeline, numbers the steps and counts the
interruptions over what remains, and adds a line:

    Bystanders left out: 0 1 (5 steps)

The failure's `threads_left_out` and `steps_left_out` say the same. The rest of the report is as it
would have been, and a replay shows every step that it takes.

A reported schedule has to replay to the same failure, so the library tries the shorter one first.
A bystander stays in these cases, and the line doesn't name it.
- The failure is a deadlock, a livelock, a stuck state or a failed `check_end`, which only comes once
  the bystander has finished. To have a race shown without its bystanders, catch it in `check_step`.
- `check_step`, its message or another thread's steps depend on what the bystander did.
- The report says that its interruptions are the fewest, and there would be more without it.

## Time and memory

Three threads of four steps that all conflict have 34,650 orders, which take under a second. Two
threads that reach both limits take about 15 seconds. Lowering `max_runs` doesn't lower the number of
extra runs, so lower both for a quick answer.

A visit adds to the time of the runs. 100,000 states of five threads take about 3 seconds and 50 MB,
plus a copy of each state's bytes. With 200 threads they take about 20 seconds and 300 MB. It's about
the same if the visit finds a failure, however many interruptions that has. Running and showing a
schedule adds about 1 KB for each of its steps.

Leaving bystanders out takes up to six more replays. If some have to stay for `check_step`, each is
also tried by itself, and again if others then go. That takes about 2 seconds for 200 threads of one
step, and 17 for 200 of ten.

A small exercise that spins waits for all of its runs. With a size, lowering `max_runs` and
`max_extra_runs` gives the verdict at once. Steps that name dozens of variables are slow.

## What's proved and what's tested

If your exercise keeps the rules above, you can trust its verdict in front of a class. It's proved that
a reported schedule really fails, that no failed check or deadlock has fewer interruptions when the
report says so, and that after "correct" no schedule fails a check or deadlocks. It's also proved that
a blocked thread is never stepped.

The library can't be sure that your exercise keeps those rules, and "cut short" promises nothing. That
a search comes to a verdict at all is only tested, and so are the printed text and the thin layer of C
in c/exercise.c. The rest of this section gives the details.

### Proved of every exercise

These are proved of the library, whatever an exercise does.
- A thread is only stepped straight after the exercise has said that it's neither blocked nor
  finished. One function checks that before every step, and nothing else in the library takes one.
- The step check runs after the reset and after every step, and a complaint from either check always
  fails the run. A run has passed only if every thread has finished and both checks held. It's a
  deadlock only if no thread can move and some thread hasn't finished.
- A step has just the accesses that its description names. Two steps count as independent exactly
  when every variable that they share is only read by both. Only independent steps let an order be
  skipped.
- An access is marked exactly when it conflicts with another thread's in the timeline.
- Unless it rests on a visit, "correct" means that the search before the extra runs was finished. It
  ran every order that it had set aside to try, and none of them failed or was too long.
- "Correct" only rests on the reads and writes if `tries_every_order` is off and the extra runs were
  used up.
- A failure is only reported after its schedule has been replayed to the same ending, and a livelock
  or a stuck state after it has passed the test that a replay makes. That's checked on every call.
- Only bystanders are left out of a failure, and the fields say which and how many steps. The other
  steps keep their order and their marks, and the ending is the same, which is checked on every call.
  Nothing else in a report changes but the interruptions, and nothing at all if there's no bystander.
- An exercise that gives no size gets no visit, and a report never counts more than `max_states`.
- A report never counts more than `max_runs` runs or `max_extra_runs` extra runs, and the two counts
  add up to the runs that were made. It never has a schedule longer than `max_steps`. A search is
  only called cut short by a limit that it or an extra run reached, or by a visit that found something
  too large to report.
- A replay's timeline has just the steps that it was given, and only stops early at a failed check.
  Given a size, a replay may also reset the exercise and take other steps, to look for a livelock or
  a stuck state.

### Proved of an exercise that keeps the rules

These are proved for any exercise whose runs repeat, so that the same steps after a reset always get
the same answers. behavior.stet defines that, and what it means for a schedule to fail. If it gives a
size, they also suppose that equal bytes are the same state.
- A reported schedule has as many interruptions as the report says. If it's said to fail a check or
  to deadlock, it does, and so does any replay of it that isn't refused.
- After a livelock or a stuck state that's reported or replayed, some thread can always move and no
  check fails, so nothing that follows can finish. Each thread that's listed as stuck stays blocked.
- If a report says that no failing schedule has fewer interruptions, then none that fails a check or
  deadlocks has, of any length.
- If the verdict is "correct", no schedule fails a check or deadlocks, including those that were
  skipped. If it rests on the reads and writes, this also supposes that the exercise names every
  shared variable, so that steps which are described as independent lead to the same state in either
  order.
- An exercise that does name them all is never told that skipping missed its failure.
- If it's correct after a complete visit, the exercise can finish from every state that it can reach.
  If it's meant to run for ever, then instead no thread is ever blocked for good.

The library can't be sure that an exercise repeats, names its variables or keeps all its state in
those bytes. It looks for signs of each mistake as it runs, and may miss one.

"Correct" says less if a thread runs for ever. `check_end` then never runs, and a thread that spins
for good isn't a failure.

### Only tested

- A search ends, and neither it nor a replay is refused needlessly. The proofs say that a verdict is
  true, and not that there will be one.
- A report says "fewest" when no limit is in the way, just one of each set of equivalent orders runs
  to its end, and the counts of runs and orders are right.
- The extra runs find just what `tries_every_order` does, say so just when they tried every order,
  and change nothing else in a report.
- A run that fails or is too long isn't forgotten when `max_runs` or `max_extra_runs` is used up.
- Bystanders are left out in the cases given above, and each is named once. Two that could only go
  together both stay if a third has to.
- A visit is made when it's due, is complete within its limits, counts its states rightly and names
  the right limit.
- The exercise can always return to a livelock or a stuck state that's given, and every one of up to
  1,000 states is recognized. The reported one has the fewest interruptions and steps, and no stuck
  thread is left off the list.
- The library notices the signs, given above, of an exercise that doesn't repeat, leaves a variable
  out, resets to different bytes or keeps state elsewhere.
- A check's message and all printed text are right, including the `!` that shows a mark.
- Memory grows as described above. test/memory.sh measures long failures of several shapes, and
  slow/memory.sh measures larger ones.
- c/exercise.c passes each call on, and the state is never written.

The tests compare the search with a plain walk of every schedule, on generated programs of up to six
threads and 16 steps. A step may read and write a variable, touch two or touch none, and a thread
may block, retry or spin forever. Those programs are also tested to meet what the proofs suppose, and
are tried with a variable left out of their descriptions. Visits are also compared with a plain model,
on generated tables of up to 14 states that loop in any way, or get stuck. So is what becomes of the
bystanders, on those tables and on programs whose threads mostly keep to themselves.

To check all of this, run `stet prove --thorough` and then `stet test --thorough --scripts`. The scripts
in test/ run the C tests, the demo and seats.c, and compare the two reports above with what's printed.
Run those in slow/ by hand. slow/states.sh repeats the C tests that give a size, at the default limits.
