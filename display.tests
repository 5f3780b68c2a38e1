import ./exercise { BadChoice, Description, Exercise, Interference }
import ./helpers { Tight }
import ./machine { Machine, crossed_locks, lost_update, spin_under_lock, two_flags }
import ./maze { Maze, Walker }
import ./reorder { explore, replay }
import ./report { Basis, Limit, Options, Verdict, Visit }
import ./run { Run }
import ./step { Step }

fn shown(schedule: [Int]) -> Text { timeline_text(Timeline.of(Run.replay(schedule))) }

test "a failed check is shown with its interruption" with Exercise = Machine(lost_update) {
  expect shown([0, 1, 1, 0]) == """
    Failed check: x is 1
    Schedule: 0 1 1 0 (1 interruption)

    step  thread 0       thread 1  accesses
       1  load(x)                  reads x !
          (interrupted)
       2                 load(x)   reads x !
       3                 store(x)  writes x !
       4  store(x)                 writes x !

    ! Another thread touches this variable too, and at least one of the two writes it.

    """
}

test "a failed check always gives a reason, which is its own if it has one" (message: Text) {
  with Exercise = Machine(lost_update) {
    if each(false, true) {
      Exercise.check_step.answer_next(copy message.bytes)
    } else {
      Exercise.check_end.answer_next(copy message.bytes)
    }

    timeline = Timeline.of(Run.replay([0, 0, 1, 1]))
    text = timeline_text(timeline)
    expect timeline.ending == :failed_check(message)
    if message.is_empty() {
      expect text.starts_with("Failed check: (empty message; a check that passes returns NULL)\n")
    } else {
      expect text.starts_with("Failed check: {message}\nSchedule: ")
    }
  }
}

test "a deadlock is shown with the blocked steps" with Exercise = Machine(crossed_locks) {
  expect shown([0, 1]) == """
    Deadlock: every thread that hasn't finished is blocked.
    Schedule: 0 1 (1 interruption)

    step  thread 0           thread 1           accesses
       1  lock(x)                               writes x !
          (interrupted)
       2                     lock(y)            writes y !
          lock(y) (blocked)                     writes y !
                             lock(x) (blocked)  writes x !

    ! Another thread touches this variable too, and at least one of the two writes it.

    """
}

test "a livelock is shown with the spinning and blocked steps"
    with Exercise = Machine(spin_under_lock) {
  expect timeline_text(Timeline.of(Run.replay([0]), trap: :livelock)) == """
    Livelock: some thread can still move, but the exercise can never finish.
    Schedule: 0 (0 interruptions)

    step  thread 0            thread 1           accesses
       1  lock(y)                                writes y !
          spin(x) (spinning)                     reads x
                              lock(y) (blocked)  writes y !

    ! Another thread touches this variable too, and at least one of the two writes it.

    """
}

test "a stuck state lists the threads that are blocked for good"
    with Exercise = Walker(Maze.ring(1).with_a_stuck_thread().with_a_stuck_thread()) {
  expect timeline_text(replay([])) == """
    Stuck: these threads are blocked for good: 1 2
    Schedule: empty (0 interruptions)

    step  thread 0         thread 1        thread 2        accesses
          step (spinning)                                  writes room !
                           step (blocked)                  writes room !
                                           step (blocked)  writes room !

    ! Another thread touches this variable too, and at least one of the two writes it.

    """
}

test "a run with no steps has no table" with Exercise = Machine(lost_update) {
  expect shown([]) == "Unfinished: some thread can still move.\nSchedule: empty (0 interruptions)\n"
}

test "a step with no label or accesses still has a row" with Exercise = Machine(lost_update) {
  for _ in 0..3 { Exercise.describe.answer_next(Description {}) }
  expect shown([1]).ends_with("\nstep  thread 1  accesses\n   1  step\n")
}

test "a label that was pasted from source code prints with spaces"
    with Exercise = Machine(lost_update) {
  pasted = Description { label: copy "\tseen = balance\n".bytes, reads: copy "x".bytes }
  for _ in 0..3 { Exercise.describe.answer_next(pasted) }
  timeline = Timeline.of(Run.replay([1]))
  expect timeline_text(timeline).ends_with("\n   1   seen = balance   reads x\n")
  expect timeline.events[0].step.label == "\tseen = balance\n"
}

table Piece       | written: Str | printed: Str {
  letter          | "a"          | "a"
  accented_letter | "ũ"          | "ũ"
  space           | " "          | " "
  tab             | "\t"         | " "
  carriage_return | "\r"         | " "
  line_feed       | "\n"         | " "
}

// The places where a label is printed.
type Place = taken_step | blocked_step | changing_step | changed_step

fn text_with(label: Text, place: Place) -> Text {
  step = Step.parse(label, "x", "")
  event = Event { thread: 0, step, conflicts: [], is_interruption: false }
  timeline = Timeline { ending: :deadlock, schedule: [], interruptions: 0, events: [], waiting: [] }
  found = Interference { thread: 0, label: "lock", other_thread: 1, other_label: "enter" }
  match place {
    :taken_step => timeline_text(Timeline { ..timeline, events: [event] })
    :blocked_step => timeline_text(Timeline { ..timeline, waiting: [event] })
    :changing_step => problem_text(:hidden_access(Interference { ..found, label }))
    :changed_step => problem_text(:hidden_access(Interference { ..found, other_label: label }))
  }
}

test "wherever a label is printed, each tab or line ending is one space" (pieces: List<Piece>) {
  place = each(Place.all)
  written = pieces.map(piece => piece.written).join("")
  printed = pieces.map(piece => piece.printed).join("")
  expect text_with(written, place) == text_with(printed, place)
  expect printed.is_blank() or text_with(written, place).contains(printed)
}

expect problem_text(:cannot_step(BadChoice { position: 2, thread: 1 }))
  == "Thread 1 can't take step 3, since it's blocked, has finished or doesn't exist.\n"

expect problem_text(:reset_differs(28)).contains("first at offset 28.")

test "a hidden access names both steps" {
  found = Interference { thread: 0, label: "lock", other_thread: 1, other_label: "enter" }
  expect problem_text(:hidden_access(found))
    .starts_with(`Thread 0's step "lock" changed or blocked thread 1's next step "enter".`)
}

expect report_text(Report { verdict: :correct(:every_order), runs: 3, orders_passed: 1 })
  == "Correct: no order fails. 1 order passed, in 3 runs.\nEvery order was tried.\n"

expect report_text(Report { verdict: :correct(:reads_and_writes), runs: 3, orders_passed: 1 })
  == "Correct: no order fails. 1 order passed, in 3 runs.\n"
    + "This verdict rests on the steps' reads and writes being complete.\n"

test "a search that was cut short names its limit, and doesn't say correct" {
  limit = each(Limit.all)
  text = report_text(Report { verdict: :cut_short(limit), runs: 3, orders_passed: 2 })
  expect text.starts_with("Cut short: 2 orders passed, in 3 runs, but others weren't tried")
  expect text.contains("Raise {limit.name}") and not text.lower_ascii().contains("correct")
}

test "what a maze is told when it's cut short is true, and the advice begins with what's in the way" (
  seed: u64,
  max_steps: Tight,
  max_extra_runs: Tight,
  max_states: Tight,
) {
  set_time_limit(120s)
  maze = Maze { ..Maze.generate(seed), gives_size: each(false, true) }
  tries_every_order = each(false, true)
  options = Options { max_runs: 1, max_steps, tries_every_order, max_extra_runs, max_states }
  with Exercise = Walker(maze) {
    report = explore(options)
    :cut_short(limit) = report.verdict else return
    text = report_text(report)

    unskipped = Options {
      max_runs: max_extra_runs,
      max_steps,
      tries_every_order: true,
      max_states: 0,
    }

    were_all_tried = not tries_every_order and explore(unskipped).verdict is :correct(_)
    expect text.contains("weren't tried") != were_all_tried
    expect text.contains("The extra runs tried every order, but the search itself was cut short.")
      == were_all_tried

    near = maze.distances(0).count((_, steps) => steps <= max_steps)
    obstacle = if maze.gives_size and near > max_states { "max_states" } else { limit.name }
    expect text.cut_text("\nRaise ").1 is some(advice) and advice.starts_with(obstacle)
  }
}

test "a failure says whether it's the simplest" with Exercise = Machine(crossed_locks) {
  has_fewest_interruptions = each(false, true)
  failure = Failure { timeline: Timeline.of(Run.replay([0, 1])), has_fewest_interruptions }
  text = report_text(Report { verdict: :failure(failure), runs: 5, orders_passed: 2 })
  expect text.starts_with(shown([0, 1]) + "\nThe search took 5 runs.")
  expect text.contains("No failing schedule has fewer") == has_fewest_interruptions
}

test "a failure from an extra run says so" with Exercise = Machine(crossed_locks) {
  was_missed_by_skipping = each(false, true)
  timeline = Timeline.of(Run.replay([0, 1]))
  failure = Failure { timeline, has_fewest_interruptions: true, was_missed_by_skipping }
  text =
    report_text(Report { verdict: :failure(failure), runs: 5, orders_passed: 2, extra_runs: 1 })
  expect text.contains("\nThe search took 5 runs and 1 extra run. No failing schedule has fewer")
  expect text.contains("probably leaves a shared variable out") == was_missed_by_skipping
}

test "the bystanders that were left out are named just above the count of runs"
    with Exercise = Machine(lost_update) {
  whole = Failure {
    timeline: Timeline.of(Run.replay([0, 1, 1, 0])),
    has_fewest_interruptions: true,
  }

  (failure, line) = each(
    (whole, ""),
    (
      Failure { ..whole, threads_left_out: [2], steps_left_out: 1 },
      "Bystanders left out: 2 (1 step)\n",
    ),
    (
      Failure { ..whole, threads_left_out: [2, 10], steps_left_out: 1200 },
      "Bystanders left out: 2 10 (1,200 steps)\n",
    ),
  )

  expect report_text(Report { verdict: :failure(failure), runs: 5, orders_passed: 2 })
    .starts_with("{shown([0, 1, 1, 0])}\n{line}The search took 5 runs.")
}

test "extra runs that found nothing are counted, unless there were none" {
  verdict = each(Verdict.correct(each(Basis.all)), :cut_short(each(Limit.all)))
  report = Report { verdict, runs: 3, orders_passed: 1 }
  expect not report_text(report).contains("extra")
  expect report_text(Report { ..report, extra_runs: 1200 })
    .contains("\nNo failure turned up in 1,200 extra runs.\n")
}

test "a verdict that rests on a visit counts its states, and says if it ignores livelocks" {
  report = Report {
    verdict: :correct(:every_state),
    runs: 3,
    orders_passed: 1,
    states: 58,
    visit: :complete,
  }

  expect report_text(report) == """
    Correct: no order fails. 1 order passed, in 3 runs.
    Every state was visited.
    The visit was complete, with 58 states.

    """

  expect report_text(Report { ..report, ignores_livelocks: true })
    == report_text(report)
      + "No livelocks were looked for, since the exercise is meant to run for ever.\n"
}

test "a visit that settles nothing has its own advice, and a line to say why" {
  report = Report { verdict: :cut_short(:max_steps), runs: 3, orders_passed: 1 }
  (visit, line) = each(
    (Visit.stopped_by_max_states, "max_states stopped the visit, after 1,200 states.\n"),
    (Visit.stopped_by_max_steps, "max_steps stopped the visit, after 1,200 states.\n"),
    (
      Visit.livelock_too_large,
      "The visit of 1,200 states found a livelock that's too large to show, since it can reach over 1,000 of them.\n",
    ),
  )

  advice = match visit {
    :stopped_by_max_states => "Raise max_states. If that isn't enough, raise max_steps. If a thread waits in a loop, describe it as blocked instead."
    :livelock_too_large => "Make the exercise smaller."
    else => "Raise max_steps. If a thread waits in a loop, describe it as blocked instead."
  }

  expect report_text(Report { ..report, states: 1200, visit })
    == "Cut short: 1 order passed, in 3 runs, but others weren't tried and may fail.\n{advice}\n{line}"
}

test "what's too large is called a stuck state if the exercise is meant to run for ever" {
  report = Report { verdict: :cut_short(:max_steps), runs: 1, orders_passed: 0, runs_forever: true }
  text = report_text(Report { ..report, visit: :livelock_too_large })
  expect text.contains("found a stuck state that's too large") and not text.contains("livelock")
}

expect problem_text(:bad_limit(:visit)) == "max_states has to be at least 0.\n"

test "an access that conflicts with nothing has no mark" with Exercise = Machine(two_flags) {
  expect shown([1, 1, 0, 0]) == """
    Passed: every thread finished, and no check failed.
    Schedule: 1 1 0 0 (0 interruptions)

    step  thread 0  thread 1  accesses
       1            store(y)  writes y
       2            clear(y)  writes y
       3  store(x)            writes x
       4  clear(x)            writes x

    """
}
