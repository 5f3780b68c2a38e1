# Reviews

## 2027-01-08, at 6aa606a

**No bug was found.** Everything below was run from C.

### What was tried
- About 1.3 million generated programs of up to five threads, against a separate model of their
  states. They had locks, loops, unnamed variables and tight limits. The verdicts, fewest
  interruptions, marks, visits, bystanders that stayed, replays and final states all agreed, and no
  blocked thread was stepped.
- Clerks, wallets, locks and philosophers, with up to 52 threads or 4,000 steps. Sweepers on either
  side of `max_steps`, and livelocks of 1,000 and 1,001 states.
- NULL, empty, wide, invalid and control characters in labels and names. The largest limits, and
  schedules that name no real thread.
- Eight real threads calling at once, and a callback that calls the library, under the address and
  undefined-behavior sanitizers.

### For the owner to decide
Each of these follows README.md or NOTES.md, but could hurt a user. The worst comes first. Options are
the defaults unless they're given. A wallet's thread does `seen = x` and then `x = seen + 1`, and
`check_end` wants every deposit.

1. **Should `runs_forever` hide threads that are stuck?** Two threads take two locks in opposite
   orders, beside a thread that ticks for ever. With a size and `runs_forever`, the report is "Correct:
   no order fails", though the two can block each other for good. Two wallet threads beside the ticker
   are "Correct" too, since `check_end` never runs. The only hint is that no livelocks were looked for.
2. **Should bystanders stay in a failed `check_end` or a deadlock?** A sweeper of 30 steps and two
   wallet threads still give 34 rows, with the race in the last four. That's the ticket's own complaint.
   With the crossed locks it's 32 steps. Nothing says that the sweeper is a bystander. None of the
   demo's three failures is of the kind that can lose one. This is NOTES.md's first open question.
3. **Should a report be "Correct" once a livelock has been found?** Take two wallet threads that name
   no variables, where thread 0 spins instead of overwriting a deposit, and counts modulo 1,001. Give
   the size, with `max_steps` at 2,000 and `max_extra_runs` at 0. The text begins "Correct: no order
   fails" and ends with a livelock that's too large to show. `exercise_print_report` returns true.
4. **A slip in an exercise can still get "Correct".**
   - Two wallet threads that name no variables, and six threads of one idle step, are "Correct" with
     no size. With five idle threads, or with the size, the race is found.
   - Let `check_end` look at a flag that's set when `x` reaches 2, and that `reset` forgets. Two wallet
     threads are then "Correct", and "Every order was tried".
5. **Should a plain race be missed in nine threads?** Nine wallet threads are cut short, with or
   without a size, though one interruption loses a deposit. Finding it takes 725,761 runs. Twenty
   clerks are cut short too with no size, as are two clerks after 16 one-step threads that share nothing.
6. **Should a small exercise that spins wait for all of its runs?** Three wallet threads behind a
   test-and-set lock, with a size, have 44 states. "Correct" takes 11 seconds, and with `max_steps` at
   1,000 it took 153 on a busy machine. With `max_runs` at 1 and `max_extra_runs` at 0, the same verdict
   takes under 0.01.
7. **State that's kept elsewhere can give a false livelock.** One thread counts a global up to 3 and
   finishes, and the size leaves that global out. Exploring says "Correct", but a replay of the empty
   schedule says "Livelock".
8. **Some bystanders of a failed `check_step` stay, though the failure doesn't need them.**
   - Four threads each set one of `a`, `b`, `c` and `d`, and the check fails on `a == b && c && d`. The
     report has 0 1 2 3, though 2 3 replays to the same failure.
   - Thread 0 takes a lock. Thread 1 does `x = 1` and then wants the lock. Thread 2 does `y = x`, and
     the check fails if `y` is set. The report has 0 1 2, and doesn't show that thread 1 is blocked.
     This is NOTES.md's second open question. The case in its third never came up.

### What's called proved
README.md said more than its claims and tests in three places.
- It called it proved that "correct" never follows an extra run that failed or was too long. The claims
  leave out a search that then uses up its runs. In a copy that forgot both there, all 159 claims were
  still proved, and four tests failed. The committed code is right.
- It said that a replay takes just the steps that it's given. That's proved of its timeline. With a
  size, a replay of one step called `step` 20 times, to look for a livelock.
- It said that bystanders are tested to go whenever they can. See 8.
