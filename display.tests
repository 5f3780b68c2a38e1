import ./exercise { BadChoice, Description, Exercise }
import ./machine { Machine, crossed_locks, lost_update }
import ./run { Run }

fn shown(schedule: [Int]) -> Text { timeline_text(Timeline.of(Run.replay(schedule))) }

test "a failed check is shown with its interruption" with Exercise = Machine(lost_update) {
  expect shown([0, 1, 1, 0]) == """
    Failed check: x is 1
    Schedule: 0 1 1 0 (1 interruption)

    step  thread 0       thread 1  accesses
       1  load(x)                  reads x !
          (interrupted)
       2                 load(x)   reads x !
       3                 store(x)  writes x !
       4  store(x)                 writes x !

    ! Another thread touches this variable too, and at least one of the two writes it.

    """
}

test "a deadlock is shown with the blocked steps" with Exercise = Machine(crossed_locks) {
  expect shown([0, 1]) == """
    Deadlock: every thread that hasn't finished is blocked.
    Schedule: 0 1 (1 interruption)

    step  thread 0           thread 1           accesses
       1  lock(x)                               writes x !
          (interrupted)
       2                     lock(y)            writes y !
          lock(y) (blocked)                     writes y !
                             lock(x) (blocked)  writes x !

    ! Another thread touches this variable too, and at least one of the two writes it.

    """
}

test "a run with no steps has no table" with Exercise = Machine(lost_update) {
  expect shown([]) == "Unfinished: some thread can still move.\nSchedule: empty (0 interruptions)\n"
}

test "a step with no label or accesses still has a row" with Exercise = Machine(lost_update) {
  for _ in 0..3 { Exercise.describe.answer_next(Description {}) }
  expect shown([1]).ends_with("\nstep  thread 1  accesses\n   1  step\n")
}

expect problem_text(:cannot_step(BadChoice { position: 2, thread: 1 }))
  == "Thread 1 can't take step 3, since it's blocked, has finished or doesn't exist."
