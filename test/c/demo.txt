$ demo wallet
Failed check: KSh 300 was paid in, but the balance is 100
Schedule: 0 1 1 0 (1 interruption)

step  thread 0              thread 1              accesses
   1  seen = balance                              reads balance !
      (interrupted)
   2                        seen = balance        reads balance !
   3                        balance = seen + 200  writes balance !
   4  balance = seen + 100                        writes balance !

! Another thread touches this variable too, and at least one of the two writes it.

The search took 5 runs. No failing schedule has fewer interruptions.
[exit 1]
$ demo locked-wallet
Correct: no order fails. 2 orders passed, in 2 runs.
No failure turned up in 2 extra runs.
Every order was tried.
[exit 0]
$ demo transfer
Deadlock: every thread that hasn't finished is blocked.
Schedule: 0 1 (1 interruption)

step  thread 0               thread 1              accesses
   1  lock Amina                                   writes amina_lock !
      (interrupted)
   2                         lock Baraka           writes baraka_lock !
      lock Baraka (blocked)                        writes baraka_lock !
                             lock Amina (blocked)  writes amina_lock !

! Another thread touches this variable too, and at least one of the two writes it.

The search took 5 runs. No failing schedule has fewer interruptions.
[exit 1]
$ demo wallet 0 1 1 0
Failed check: KSh 300 was paid in, but the balance is 100
Schedule: 0 1 1 0 (1 interruption)

step  thread 0              thread 1              accesses
   1  seen = balance                              reads balance !
      (interrupted)
   2                        seen = balance        reads balance !
   3                        balance = seen + 200  writes balance !
   4  balance = seen + 100                        writes balance !

! Another thread touches this variable too, and at least one of the two writes it.
[exit 1]
$ demo wallet 1 1 0 0
Passed: every thread finished, and no check failed.
Schedule: 1 1 0 0 (0 interruptions)

step  thread 0              thread 1              accesses
   1                        seen = balance        reads balance !
   2                        balance = seen + 200  writes balance !
   3  seen = balance                              reads balance !
   4  balance = seen + 100                        writes balance !

! Another thread touches this variable too, and at least one of the two writes it.
[exit 0]
$ demo transfer 0 0 1
Thread 1 can't take step 3, since it's blocked, has finished or doesn't exist.
[exit 1]
$ demo peterson
Correct: no order fails. 2,070 orders passed, in 4,996 runs.
No failure turned up in 10,000 extra runs.
Every state was visited.
The visit was complete, with 58 states.
[exit 0]
$ demo flags
Livelock: some thread can still move, but the exercise can never finish.
Schedule: 0 1 (1 interruption)

step  thread 0                        thread 1                        accesses
   1  flag[me] = 1                                                    writes flag[0] !
      (interrupted)
   2                                  flag[me] = 1                    writes flag[1] !
      while (flag[other]) (spinning)                                  reads flag[1] !
                                      while (flag[other]) (spinning)  reads flag[0] !

! Another thread touches this variable too, and at least one of the two writes it.

The search took 295 runs and 10,000 extra runs. No failing schedule has fewer interruptions.
The visit was complete, with 27 states.
[exit 1]
$ demo flags 0 1 0
Livelock: some thread can still move, but the exercise can never finish.
Schedule: 0 1 0 (2 interruptions)

step  thread 0                        thread 1                        accesses
   1  flag[me] = 1                                                    writes flag[0] !
      (interrupted)
   2                                  flag[me] = 1                    writes flag[1] !
                                      (interrupted)
   3  while (flag[other])                                             reads flag[1] !
      while (flag[other]) (spinning)                                  reads flag[1] !
                                      while (flag[other]) (spinning)  reads flag[0] !

! Another thread touches this variable too, and at least one of the two writes it.
[exit 1]
$ demo wallet one
usage: demo wallet|locked-wallet|transfer|peterson|flags [THREAD...]
[exit 2]
$ demo other
usage: demo wallet|locked-wallet|transfer|peterson|flags [THREAD...]
[exit 2]
