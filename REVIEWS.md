# Reviews

## 2027-01-08, at 6aa606a

**No bug was found.** Everything below was run from C.

### What was tried
- About 1.3 million generated programs of up to five threads, against a separate model of their
  states. They had locks, loops, unnamed variables and tight limits. The verdicts, fewest
  interruptions, marks, visits, bystanders that stayed, replays and final states all agreed, and no
  blocked thread was stepped.
- Clerks, wallets, locks and philosophers, with up to 52 threads or 4,000 steps. Sweepers on either
  side of `max_steps`, and livelocks of 1,000 and 1,001 states.
- NULL, empty, wide, invalid and control characters in labels and names. The largest limits, and
  schedules that name no real thread.
- Eight real threads calling at once, and a callback that calls the library, under the address and
  undefined-behavior sanitizers.

### For the owner to decide
Each of these follows README.md or NOTES.md, but could hurt a user. The worst comes first. Options are
the defaults unless they're given. A wallet's thread does `seen = x` and then `x = seen + 1`, and
`check_end` wants every deposit.

1. **Should `runs_forever` hide threads that are stuck?** Two threads take two locks in opposite
   orders, beside a thread that ticks for ever. With a size and `runs_forever`, the report is "Correct:
   no order fails", though the two can block each other for good. Two wallet threads beside the ticker
   are "Correct" too, since `check_end` never runs. The only hint is that no livelocks were looked for.
2. **Should bystanders stay in a failed `check_end` or a deadlock?** A sweeper of 30 steps and two
   wallet threads still give 34 rows, with the race in the last four. That's the ticket's own complaint.
   With the crossed locks it's 32 steps. Nothing says that the sweeper is a bystander. None of the
   demo's three failures is of the kind that can lose one. This is NOTES.md's first open question.
3. **Should a report be "Correct" once a livelock has been found?** Take two wallet threads that name
   no variables, where thread 0 spins instead of overwriting a deposit, and counts modulo 1,001. Give
   the size, with `max_steps` at 2,000 and `max_extra_runs` at 0. The text begins "Correct: no order
   fails" and ends with a livelock that's too large to show. `exercise_print_report` returns true.
4. **A slip in an exercise can still get "Correct".**
   - Two wallet threads that name no variables, and six threads of one idle step, are "Correct" with
     no size. With five idle threads, or with the size, the race is found.
   - Let `check_end` look at a flag that's set when `x` reaches 2, and that `reset` forgets. Two wallet
     threads are then "Correct", and "Every order was tried".
5. **Should a plain race be missed in nine threads?** Nine wallet threads are cut short, with or
   without a size, though one interruption loses a deposit. Finding it takes 725,761 runs. Twenty
   clerks are cut short too with no size, as are two clerks after 16 one-step threads that share nothing.
6. **Should a small exercise that spins wait for all of its runs?** Three wallet threads behind a
   test-and-set lock, with a size, have 44 states. "Correct" takes 11 seconds, and with `max_steps` at
   1,000 it took 153 on a busy machine. With `max_runs` at 1 and `max_extra_runs` at 0, the same verdict
   takes under 0.01.
7. **State that's kept elsewhere can give a false livelock.** One thread counts a global up to 3 and
   finishes, and the size leaves that global out. Exploring says "Correct", but a replay of the empty
   schedule says "Livelock".
8. **Some bystanders of a failed `check_step` stay, though the failure doesn't need them.**
   - Four threads each set one of `a`, `b`, `c` and `d`, and the check fails on `a == b && c && d`. The
     report has 0 1 2 3, though 2 3 replays to the same failure.
   - Thread 0 takes a lock. Thread 1 does `x = 1` and then wants the lock. Thread 2 does `y = x`, and
     the check fails if `y` is set. The report has 0 1 2, and doesn't show that thread 1 is blocked.
     This is NOTES.md's second open question. The case in its third never came up.

### What's called proved
README.md said more than its claims and tests in three places.
- It called it proved that "correct" never follows an extra run that failed or was too long. The claims
  leave out a search that then uses up its runs. In a copy that forgot both there, all 159 claims were
  still proved, and four tests failed. The committed code is right.
- It said that a replay takes just the steps that it's given. That's proved of its timeline. With a
  size, a replay of one step called `step` 20 times, to look for a livelock.
- It said that bystanders are tested to go whenever they can. See 8.

## 2027-01-08, at b6170fe

**One bug was found, in the use of memory.** No verdict was wrong. Everything below was run from C or
C++, against a release build.

### Bug: a visit that finds a failure in a long exercise can take gigabytes
**Input.** A bounded buffer, whose consumer wants one item too many. The state is three ints that
start at 0, `count`, `taken` and `put`, and its size is given. There are no checks. Every step reads
and writes `count`, and none is described as blocked.
- Thread 0 repeats the step `if (count > 0) { count--; taken++; }` until `taken` is ITEMS + 1.
- Thread 1 repeats the step `if (count < SLOTS) { count++; put++; }` until `put` is ITEMS.

`max_steps` is 3 × ITEMS, and `max_states` is the default. For a quick answer, `max_runs` is 1 and
`max_extra_runs` is 0.

**The right answer** is a livelock, in tens of megabytes. README.md says that 100,000 states of five
threads take about 50 MB, plus their bytes. These have fewer states, two threads and 12 bytes each.

**What it did.** It reported the livelock, with this peak memory.

| ITEMS | SLOTS | States | Memory | For comparison, with as many states |
|-|-|-|-|-|
| 400 | 400 | 80,601 | 1,013 MB | 40 MB if the two threads swap numbers |
| 1,000 | 16 | 16,881 | 686 MB | 9 MB if thread 0 stops at ITEMS, which is "Correct" |
| 3,000 | 16 | 50,881 | 6,174 MB | 22 MB if it stops at ITEMS |
| 4,000 | 16 | 67,881 | 10,980 MB | 32 MB if it stops at ITEMS |

Held to 4 GB, as on a small laptop, the third row prints `reorder: Memory` and aborts the caller, with
no report. The first row takes as much memory with the default numbers of runs. So do the first two
as deadlocks, with thread 0 blocked once `taken` is ITEMS. Swapping the threads doesn't help the second.

### What else was tried
- 30 textbook exercises, sound and broken: Dekker's, Hyman's, bakery and ticket locks, condition
  variables, a lost wakeup, double-checked locking, a seqlock, ABA, a barrier and counters. For 28, I
  also renumbered the threads, tried every order, dropped the size and left it all to the visit.
  Verdicts and fewest interruptions agreed unless cut short, and each failure replayed to the same
  text and state.
- Strings that are freed at the next callback, threads written as coroutines, and a state that ends at
  an unreadable page. A `longjmp` and a C++ exception out of each step of a search, and then another
  call. An 80 KB stack, a `fork`, and a changed rounding mode.
- 45,000 calls in one process, including four kinds of refusal. Valgrind found no leak in a shorter run.
- README.md's example under 13 sets of compiler flags. The demo with bad arguments, and with a schedule
  of 100,000 steps.

### For the owner to decide
None of these breaks a stated rule, but each could hurt a user. Options are the defaults unless given.

1. **Should the textbook livelock be plain "Correct"?** Two threads each lock their own fork, try the
   other's, and put theirs back and start again if it's taken. They can do that in step for ever. With
   a size, the report is "Correct: no order fails", since they could always finish. Nothing in it says
   that some schedules never end.
2. **Should the advice be to raise a limit when that won't help, or takes minutes?**
   - Two threads each raise a flag, spin while the other's is up, and then lower theirs. If each also
     counts its tries, then even with a size the report is "Cut short … Raise max_steps", though 0 1
     can never finish. With `max_steps` at 1,000 it says the same.
   - Ten wallet threads (see point 5 of the last review) are told "Raise max_runs". The race then takes
     7,257,601 runs, nearly 6 minutes and 1.8 GB.
3. **Should naming many variables be so slow?** Three threads of four steps that all write `x` take 0.8
   seconds if each step also reads one name. With 14 names, `seat[0]` to `seat[13]`, they take 3 seconds.
   With 64 they take 19, and with 256 they take 139, for the same runs. README.md doesn't mention it.
4. **Should a check that returns "" fail?** One that returns an empty message buffer when all is well
   gets "Failed check: " on the first order, with no reason. c/exercise.h does say to return NULL.
