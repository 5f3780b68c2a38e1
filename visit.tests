import ./helpers { Tight, failure_of }
import ./machine { Machine, Program, Variable, lost_update, spin_under_lock }
import ./maze { Maze, Walker }
import ./model { Shape, Sketch, survey }
import ./reorder { explore, explore_whole, replay }

// Thread 0 spins until thread 1 has moved.
const spinning = Maze.of([[0, 1], [2, -1], [-1, -1]])

test "spinning that another thread can end is correct" with Exercise = Walker(spinning) {
  options = Options { max_runs: each(1, 1000), max_steps: 5, max_states: each(3, Int.max_value()) }
  earlier = explore(Options { ..options, max_states: 0 })
  expect earlier.verdict == :cut_short(:max_steps) and earlier.visit == :not_made
  expect explore(options)
    == Report { ..earlier, verdict: :correct(:every_state), states: 3, visit: :complete }
}

test "a limit that stops the visit is named, and the verdict stands"
    with Exercise = Walker(spinning) {
  (options, visit) = each(
    (Options { max_steps: 5, max_states: 2 }, Visit.stopped_by_max_states),
    (Options { max_steps: 1 }, Visit.stopped_by_max_steps),
  )

  earlier = explore(Options { ..options, max_states: 0 })
  expect explore(options) == Report { ..earlier, states: 2, visit }
}

test "a negative max_states is refused, with or without a size"
    with Exercise = Walker(Maze { ..spinning, gives_size: each(false, true) }) {
  expect explore(Options { max_states: each(-1, Int.min_value()) }) fails :bad_limit(:visit)
}

test "there's no visit if the runs have settled the verdict" {
  program = Program { ..lost_update, final_x: each(none, 2), gives_size: true }
  with Exercise = Machine(program) {
    report = explore(Options {})
    expect report.states == 0 and report.visit == :not_made
  }
}

test "an exercise that never finishes is only correct if it's meant to run for ever" {
  runs_forever = each(false, true)
  with Exercise = Walker(Maze { ..Maze.ring(2), runs_forever }) {
    report = explore(Options {})
    expect (report.verdict is :correct(_)) == runs_forever
    expect report.ignores_livelocks == runs_forever
  }
}

test "without a size, runs_forever changes nothing" {
  gives_size = each(false, true)
  with Exercise = Walker(Maze { ..Maze.of([[1], [-1]]), runs_forever: true, gives_size }) {
    report = explore(Options {})
    expect report.verdict == :correct(:every_order) and report.ignores_livelocks == gives_size
  }
}

test "a failure that the visit can't see stands" {
  // Room 2 passes for room 0, so the visit never tries its doors.
  var maze = Maze { ..Maze.of([[0, 2], [-1, -1], [1, 2]]), disguise: (2, 0), runs_forever: true }
  maze.rooms[1].is_bad = true
  with Exercise = Walker(maze) {
    report = explore(Options { max_steps: 5 })
    expect report.visit == :complete
    expect report.verdict is :failure(it) and not it.has_fewest_interruptions
    expect Exercise.room == 1
  }
}

test "a visit finds a race that skipping missed, and ends in its state"
    with Exercise = Machine(Program { ..lost_update, hidden: :x, gives_size: true }) {
  failure = failure_of(explore(Options { max_extra_runs: 0 }))
  expect failure.timeline.schedule == [0, 1, 1, 0] and failure.has_fewest_interruptions
  expect failure.was_missed_by_skipping and Exercise.check_end() is not none
}

test "skipping isn't blamed if the search was cut short"
    with Exercise = Machine(Program { ..lost_update, gives_size: true }) {
  failure = failure_of(explore(Options { max_runs: 1, max_extra_runs: 0 }))
  expect failure.has_fewest_interruptions and not failure.was_missed_by_skipping
}

test "one run and a visit find a program's simplest failure, whatever its steps name" (
  sketch: Sketch,
  shape: Shape,
  hidden: Variable?,
) {
  set_time_limit(120s)
  program = Program { ..sketch.program(shape), hidden, gives_size: true }
  truth = survey(program)
  with Exercise = Machine(program) {
    report = explore(Options { max_runs: 1, tries_every_order: true })
    if truth.fewest_interruptions is some(fewest) {
      failure = failure_of(report)
      expect failure.has_fewest_interruptions
        and replay(failure.timeline.schedule) == failure.timeline

      // The visit looks further than the survey did.
      expect failure.timeline.interruptions == fewest
        or (failure.timeline.interruptions < fewest
          and failure.timeline.schedule.size > truth.max_steps)
    } else if truth.fewest_unfinished is none {
      expect report.verdict is :correct(_)
      expect report.states == if truth.schedules == 1 { 0 } else { truth.states.size }
    }
  }
}

test "a livelock is reported, and the exercise is left in it"
    with Exercise = Machine(spin_under_lock) {
  report = explore(Options { max_steps: 10 })
  failure = failure_of(report)
  expect report.states == 8 and Exercise.describe(1).is_blocked
  expect failure.timeline.ending == :livelock and failure.has_fewest_interruptions
  expect failure.timeline == replay([0])
}

test "a livelock of over 1,000 states leaves a search cut short" {
  options = Options { max_steps: 2000 }
  with Exercise = Walker(Maze.ring(1000)) {
    expect failure_of(explore(options)).timeline.schedule == []
  }

  with Exercise = Walker(Maze.ring(1001)) {
    report = explore(options)
    expect report.verdict == :cut_short(:max_steps) and report.visit == :livelock_too_large
  }
}

test "a trap of over 1,000 states cuts a search short even if the runs never met it" {
  // Only if thread 1 goes first does thread 0 go round and round, while thread 1 is blocked.
  start: List<List<Int>> = [[1, 3], [-1, 2], [-1, -1]]
  var maze = Maze.of(start + List<List<Int>>.filled_by(1001, at => [3 + (at + 1) % 1001, -1]))
  for edit room in maze.rooms[3..] { room.doors[1] = :blocked }
  with Exercise =
      Walker(Maze { ..maze, names_a_variable: false, runs_forever: each(false, true) }) {
    max_runs = each(1, 2)
    report = explore(Options { max_runs, max_steps: 2000, max_extra_runs: 0 })
    expect report.verdict == :cut_short(if max_runs == 1 { :max_runs } else { :max_steps })
    expect report.visit == :livelock_too_large and not report.ignores_livelocks
  }
}

test "a loop of over 1,000 states is correct if its blocked thread can move in just one" {
  var maze = Maze.ring(1001).with_a_stuck_thread()
  maze.rooms[500].doors[1] = :to(500)
  with Exercise = Walker(maze) {
    report = explore(Options { max_runs: 1, max_steps: 2000, max_extra_runs: 0 })
    expect report.verdict == :correct(:every_state) and report.states == 1001
  }
}

test "a small trap is reported beside a large one, and is only called simplest if it is" {
  is_large_simpler = each(false, true)
  fork: List<Int> = if is_large_simpler { [3, 2] } else { [2, 3] }
  start: List<List<Int>> = [[1, -1], fork, [2, -1]]
  maze = Maze.of(start + List<List<Int>>.filled_by(1001, at => [3 + (at + 1) % 1001, -1]))
  with Exercise = Walker(each(maze, maze.with_a_stuck_thread())) {
    failure = failure_of(explore(Options { max_steps: 2000, max_extra_runs: 0 }))
    expect failure.timeline.schedule == if is_large_simpler { [0, 1] } else { [0, 0] }
    expect failure.has_fewest_interruptions != is_large_simpler
  }
}

// Returns the interruptions and the steps of each schedule that ends in one of these rooms.
fn costs_of(maze: Maze, is_goal: fn(Int) -> Bool) -> List<(Int, Int)> {
  goals = List.filled_by(maze.rooms.size, room => is_goal(room))
  maze.trips().filter(trip => goals[trip.room]).map(trip => (trip.interruptions, trip.steps))
}

// Checks the verdict of a complete visit.
fn expect_due_verdict(maze: Maze, max_steps: Int, earlier: Verdict, report: Report) {
  failures = costs_of(maze, room => maze.is_failure(room))
  costs = if failures.is_empty() {
    costs_of(maze, room => maze.is_livelock(room) or maze.is_stuck(room))
  } else {
    failures
  }

  (fewest, _) = costs.min() else {
    expect report.verdict == :correct(:every_state)
    return
  }

  (interruptions, steps) = costs.filter(it => it.1 <= max_steps).min() else panic("it's complete")
  Failure { timeline, has_fewest_interruptions, .. } = failure_of(report)
  expect timeline.ending.is_outright_failure() != failures.is_empty()
  expect (timeline.ending is :livelock) == (failures.is_empty() and not maze.runs_forever)
  expect timeline.interruptions == interruptions
  expect has_fewest_interruptions == (interruptions == fewest)
  if earlier is :failure(it) and it.timeline.interruptions == interruptions {
    expect timeline == it.timeline
  } else {
    expect timeline.schedule.size == steps
  }
}

fn expect_due_visit(maze: Maze, options: Options) {
  earlier = explore_whole(Options { ..options, max_states: 0 }) catch :hidden_access(_) { return }
  search_alone = explore_whole(Options { ..options, max_states: 0, max_extra_runs: 0 })
  report = explore_whole(options)
  expect report.runs == earlier.runs and report.extra_runs == earlier.extra_runs
  expect report.orders_passed == earlier.orders_passed
  expect report.runs_forever == maze.runs_forever
  expect report.ignores_livelocks == (maze.runs_forever and report.verdict is :correct(_))

  if report.verdict is :failure(failure) {
    room = Exercise.state()
    expect replay(failure.timeline.schedule) == failure.timeline and Exercise.state() == room
    expect failure.was_missed_by_skipping
      == (search_alone.verdict is :correct(_) and failure.timeline.ending.is_outright_failure())
  }

  if earlier.verdict is :correct(:every_order)
      | :failure(Failure { has_fewest_interruptions: true, .. }) {
    expect report == earlier
  } else if maze.can_be_visited(options.max_states, options.max_steps) {
    expect report.visit == :complete and report.states == maze.distances(0).size
    expect_due_verdict(maze, options.max_steps, earlier.verdict, report)
  } else {
    near = maze.distances(0).count((_, steps) => steps <= options.max_steps)
    expect report.states == min(near, options.max_states)
    expect report.visit
      == if near > options.max_states { :stopped_by_max_states } else { :stopped_by_max_steps }
    if report.verdict != earlier.verdict {
      Failure { timeline, has_fewest_interruptions, .. } = failure_of(report)
      expect timeline.ending.is_outright_failure()
      expect has_fewest_interruptions == (timeline.interruptions == 0)
      if earlier.verdict is :failure(it) {
        expect timeline.interruptions < it.timeline.interruptions
      }
    }
  }
}

test "a maze gets the report that's due, under any limits" (
  seed: u64,
  max_runs: Tight,
  max_steps: Tight,
  max_states: Tight,
  tries_every_order: Bool,
) {
  set_time_limit(120s)
  maze = Maze {
    ..Maze.generate(seed),
    runs_forever: each(false, true),
    names_a_variable: each(true, false),
  }

  options = Options { max_runs, max_steps, max_states, tries_every_order, max_extra_runs: 3 }
  with Exercise = Walker(maze) {
    expect_due_visit(maze, options)
    expect_due_visit(maze, Options { max_runs: 1, max_steps, max_extra_runs: 0 })
  }
}

test "a maze that runs for ever, and may get stuck, gets the report that's due" (
  seed: u64,
  max_steps: Tight,
) {
  set_time_limit(120s)
  maze = Maze.generate_endless(seed)
  with Exercise = Walker(maze) {
    expect_due_visit(maze, Options { max_runs: 1, max_steps, max_extra_runs: 0 })
  }
}

test "a maze whose bytes hide a room is refused, or gets no failure that can't be replayed" (
  seed: u64,
  room: Tight,
  other: Tight,
) {
  set_time_limit(120s)
  plain = Maze.generate(seed)
  maze = Maze { ..plain, disguise: (room % plain.rooms.size, other % plain.rooms.size) }
  with Exercise = Walker(maze) {
    report = explore(Options {
      max_runs: 3,
      max_steps: 15,
      max_extra_runs: 0,
    }) catch :hidden_state {
      return
    }

    if report.verdict is :failure(it) { expect replay(it.timeline.schedule) == it.timeline }
  }
}
