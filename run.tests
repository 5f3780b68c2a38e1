import ./exercise { Description }
import ./machine { Machine, Program, crossed_locks, lost_update, two_flags }

test "the schedule decides how a run ends" with Exercise = Machine(lost_update) {
  expect Run.replay([0, 0, 1, 1]).ending == :passed
  expect Run.replay([0, 1, 1, 0]).ending == :failed_check("x is 1")
  expect Run.replay([0, 1, 1]).ending == :unfinished
  expect Run.replay([]).ending == :unfinished
}

test "a run is deadlocked once no thread can move" with Exercise = Machine(crossed_locks) {
  expect Run.replay([0, 1]).ending == :deadlock
  expect Run.replay([0, 0]).ending == :unfinished
}

test "a run stops at the first check that fails" with Exercise = Machine(two_flags) {
  run = Run.replay([0, 1, 1, 0])
  expect run.ending == :failed_check("forbidden state") and run.schedule() == [0, 1]
}

test "a failed check is reported though its step also deadlocks"
    with Exercise = Machine(Program { ..crossed_locks, forbidden: [1, 1, 0] }) {
  expect Run.replay([0, 1]).ending == :failed_check("forbidden state")
}

test "a thread that's left waiting is a deadlock, and not the end"
    with Exercise = Machine(Program { threads: [[:think], [:wait(:y)]], final_x: 1 }) {
  expect Run.replay([0]).ending == :deadlock
  expect Exercise.check_end never called
}

test "the state is checked before the first step"
    with Exercise = Machine(Program { ..two_flags, forbidden: [0, 0, 0] }) {
  expect Run.start().ending == :failed_check("forbidden state")
  expect Exercise.describe never called
}

test "a blocked thread isn't stepped" with Exercise = Machine(crossed_locks) {
  expect Run.replay([0, 0, 1]) fails :cannot_step(BadChoice { position: 2, thread: 1 })
  expect Exercise.step(1) never called
}

test "a finished or unknown thread isn't stepped" with Exercise = Machine(lost_update) {
  thread = each(0, -1, 2, Int.max_value())
  expect Run.replay([0, 0, thread]) fails :cannot_step(BadChoice { position: 2, thread })
  expect Exercise.step.calls.size == 2
}

test "leaving a thread that could go on is an interruption" with Exercise = Machine(lost_update) {
  expect Run.replay([1, 1, 0, 0]).interruptions() == 0
  expect Run.replay([0, 1, 1, 0]).moves.map(move => move.is_interruption)
    == [false, true, false, false]
  expect Run.replay([0, 1, 0, 1]).interruptions() == 2
}

test "leaving a blocked thread isn't an interruption"
    with Exercise = Machine(Program { threads: [[:load(:x), :wait(:y)], [:store(:y)]] }) {
  expect Run.replay([0, 1, 0]).interruptions() == 0
}

test "an exercise needs a thread" with Exercise = Machine(lost_update) {
  Exercise.thread_count.answer_next(each(0, -1))
  expect Run.start() fails :no_threads
}

test "text that isn't UTF-8 is accepted" with Exercise = Machine(lost_update) {
  Exercise.describe.answer_next(Description { label: ['a', 0xff] })
  expect Run.start().threads[0] == :ready(Step { label: "a\u{fffd}", accesses: [] })
}
