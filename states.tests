import ./exercise { Description, Exercise }
import ./helpers { Tight }
import ./maze { Maze, Walker }

const roomy = Scope { first_state: :unseen, max_states: 1000, max_steps: 1000 }

test "a visit sees the states within its limits, and knows if that's all" (
  seed: u64,
  max_states: Tight,
  max_steps: Tight,
) {
  maze = Maze.generate(seed)
  near = maze.distances(0).count((_, steps) => steps <= max_steps)
  with Exercise = Walker(maze) {
    states = States.visit(Scope { ..roomy, max_states, max_steps })
    expect states.nodes.size == min(near, max_states)
    expect states.has_overflowed == (near > max_states)
    expect states.is_complete() == maze.can_be_visited(max_states, max_steps)
  }
}

const fork = Maze.of([[1, 2], [-1, 3], [3, -1], [-1, -1]])

test "a visit can begin partway through a run" with Exercise = Walker(fork) {
  expect States.visit(Scope { ..roomy, schedule: [1] }).nodes.map(it => it.ready) == [[0], []]
}

test "equal bytes with different threads that can move are refused"
    with Exercise = Walker(Maze { ..fork, disguise: (2, 1) }) {
  expect States.visit(roomy) fails :hidden_state
}

test "equal bytes with a different label or different accesses are refused"
    with Exercise = Walker(Maze.of([[0]])) {
  usual = Exercise.describe(0)
  Exercise.describe.answer_next(
    each(
      Description { ..usual, label: ['a'] },
      Description { ..usual, reads: ['a'] },
      Description { ..usual, writes: ['a'] },
    )
  )

  expect States.visit(roomy) fails :hidden_state
}

test "equal bytes are refused if just one fails a check, or both do with different messages" {
  var maze = Maze { ..Maze.of([[1, 2], [-1, -1], [-1, -1]]), disguise: (2, 1) }
  maze.rooms[1].is_bad = each(false, true)
  maze.rooms[2].is_bad = true
  with Exercise = Walker(maze) { expect States.visit(roomy) fails :hidden_state }
}

test "a long row of states isn't replayed for each of them" {
  with Exercise = Walker(Maze.ring(500)) {
    expect States.visit(roomy).nodes.size == 500 and Exercise.step.calls.size < 1500
  }
}
