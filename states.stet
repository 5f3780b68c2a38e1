// Visits the states that an exercise can reach, telling them apart by their bytes.
//
// The library never writes those bytes, so the only way back to a state is to replay the steps that
// lead there.

import ./exercise { Exercise, Problem, Thread }
import ./run { Ending, Run }

// A state. It's numbered by its place in a list, in which the first is where the visit began.
pub data Node {
  ending: Ending,
  // A checksum of how the exercise describes its threads here.
  checksum: u32,
  // The threads that can move.
  movers: List<Thread>,
  // The state that each mover's step leads to, for those that have been tried.
  targets: List<Size> = [],
}

pub fn Node.is_failure(self) -> Bool { @ending is :failed_check(_) | :deadlock }

// Returns the next thread whose step has yet to be tried.
fn Node.untried(self) -> Thread? { @movers.get(@targets.size) }

pub data Scope {
  // The bytes that each reset has to leave.
  first_state: List<u8>,
  // The steps that lead to where the visit begins.
  schedule: List<Int> = [],
  max_states: Int,
  // It goes no further than this from where it begins.
  max_steps: Int,
}

pub type States {
  pub readonly nodes: List<Node> = [],
  numbers: Map<List<u8>, Size> = Map(),
  // Some state was left out, since there were more than `max_states`.
  pub readonly has_overflowed: Bool = false,
}

// Returns whether every step of every state was tried.
pub fn States.is_complete(self) -> Bool { @nodes.all(node => node.untried() is none) }

pub fn States.visit(scope: Scope) -> States fails Problem {
  require scope.max_states >= 1

  var states = States {}
  states.walk_from(0, [], scope)

  // Going breadth first gives each state a shortest path, which is what `max_steps` limits.
  var queue = Deque<(Size, List<Int>)>(), queued = Set<Size>()
  queue.push_back((0, []))
  queued.add(0)
  while queue.pop_front() is some((state, path)) and path.size < scope.max_steps {
    while states.nodes[state].untried() is not none {
      if states.has_overflowed { return states }
      states.walk_from(state, path, scope)
    }

    node = states.nodes[state]
    for rank, target in node.targets {
      if queued.add(target) { queue.push_back((target, path + [node.movers[rank]])) }
    }
  }

  states
}

// Replays the path to a state, and takes a step that hasn't been tried. To make the replay worth
// its cost, it goes on with up to as many untried steps as it replayed. If it went further, distant
// states could use up `max_states` before the near ones were seen.
fn States.walk_from(edit self, start: Size, path: [Int], scope: Scope) fails Problem {
  // After the replay, the run's record always matches what the exercise has done since its reset.
  claim before Exercise.reset() { Exercise.step never called }
  claim before Run.inspect(inspected) { inspected.is_up_to_date() }

  var run = retrace(scope.schedule + path, scope.first_state), state = start
  if @recognize(run, scope.max_states) != start { fail :hidden_state }

  for _ in 0..min(run.moves.size + 1, scope.max_steps - path.size) {
    thread = @nodes[state].untried() else return
    if not run.advance(thread) { fail :hidden_state }
    target = @recognize(run, scope.max_states) else return
    @nodes[state].targets.push(target)
    state = target
  }
}

// Returns the number of the state that a run has just reached, or none if it's new and there's no
// room for it.
fn States.recognize(edit self, run: Run, max_states: Int) -> Size? fails Problem {
  bytes = run.state()
  if @numbers.get(bytes) is some(number) {
    node = @nodes[number]
    if node.ending != run.ending or node.checksum != run.checksum { fail :hidden_state }
    return number
  }

  number = @nodes.size
  if number >= max_states {
    @has_overflowed = true
    return none
  }

  @nodes.push(Node { ending: run.ending, checksum: run.checksum, movers: movers_of(run) })
  @numbers[bytes] = number
  number
}

fn movers_of(run: Run) -> List<Thread> {
  var movers = List<Thread>()
  for thread, next in run.threads {
    if run.ending is :unfinished and next is :ready(_) { movers.push(thread) }
  }

  movers
}

// Replays a schedule that was pieced together from a visit's steps. It can only stop short if equal
// bytes weren't the same state.
pub fn retrace(schedule: [Int], first_state: [u8]) -> Run fails Problem {
  run = Run.replay(schedule, first_state) catch :cannot_step(_) { fail :hidden_state }
  if run.moves.size < schedule.size { fail :hidden_state }
  run
}
