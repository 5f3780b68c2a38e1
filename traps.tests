import random
import ./machine { Machine, Program, spin_under_lock }
import ./maze { Maze, Walker }
import ./reorder { replay }

test "a replay ends in a trap just where there is one, and stays there" (seed: u64) {
  set_time_limit(120s)
  maze = each(Maze.generate(seed), Maze.generate_endless(seed))
  var rng = random.new(seed), schedule = List<Int>(), room = 0
  with Exercise = Walker(maze) {
    for _ in 0..10 {
      timeline = replay(schedule)
      expect (timeline.ending is :livelock) == maze.is_livelock(room)
      expect (timeline.ending is :stuck(_)) == maze.is_stuck(room)
      if timeline.ending is :stuck(threads) { expect threads == maze.stuck_threads(room) }
      expect Exercise.room == room

      exits = maze.exits(room)
      (thread, next) = rng.choice(exits) else break
      schedule.push(thread)
      room = next
    }
  }
}

test "a visit can always make progress just if it has no trap, and each trap has its true size" (
  seed: u64,
) {
  set_time_limit(120s)
  var maze = each(Maze.generate(seed), Maze.generate_endless(seed))
  for edit room in maze.rooms { room.is_bad = false }
  rooms = maze.distances(0).keys()
  trapped = rooms.filter(room => maze.is_livelock(room) or maze.is_stuck(room))
  with Exercise = Walker(maze) {
    nodes = States.visit(Scope { first_state: :unseen, max_states: 100, max_steps: 100 }).nodes
    expect trap_sizes(nodes, maze.runs_forever).filter_map(size => size).sorted()
      == trapped.map(room => Size(maze.distances(room).size)).sorted()

    // Traps aren't looked for once a deadlock has been found.
    if not rooms.any(room => maze.is_failure(room)) {
      expect can_always_progress(nodes, maze.runs_forever) == trapped.is_empty()
    }
  }
}

test "a livelock lists each thread that hasn't finished"
    with Exercise =
      Machine(Program { ..spin_under_lock, threads: spin_under_lock.threads + [[:think]] }) {
  expect replay([0]).ending == :unfinished and replay([0]).waiting.is_empty()
  expect replay([0, 2]).waiting.map(it => (it.thread, it.is_spinning)) == [(0, true), (1, false)]
}

test "a replay looks no further without a size, or if it runs for ever and none is blocked" {
  ring = Maze.ring(1)
  maze = each(Maze { ..ring, gives_size: false }, Maze { ..ring, runs_forever: true })
  with Exercise = Walker(maze) {
    expect replay([0]).ending == :unfinished
    expect Exercise.reset.calls.size == 1 and Exercise.step.calls.size == 1
  }
}

test "a replay gives a livelock of up to 1,000 states" {
  with Exercise = Walker(Maze.ring(1000)) { expect replay([]).ending == :livelock }
  with Exercise = Walker(Maze.ring(1001)) { expect replay([]).ending == :unfinished }
}

test "a replay gives a stuck state of up to 1,000 states" {
  size = each(1000, 1001)
  with Exercise = Walker(Maze.ring(size).with_a_stuck_thread()) {
    expect replay([]).ending == if size == 1000 { :stuck([1]) } else { :unfinished }
  }
}

test "a replay that looks for a livelock checks its resets"
    with Exercise = Machine(Program { ..spin_under_lock, forgotten: :y }) {
  expect replay([0]) fails :reset_differs(4)
}
