// Visits the states that an exercise can reach, telling them apart by their bytes.
//
// The library never writes those bytes, so the only way back to a state is to replay the steps that
// lead there.

part proofs/states

import bitset { BitSet }
import ./behavior { Behavior, State, behaves_as, shows_its_state }
import ./exercise { Exercise, Problem }
import ./run { Ending, FirstState, Run, can_move, fails_outright }

// A state. It's numbered by its place in a list, in which the first is where the visit began.
pub data Node {
  ending: Ending,
  // A checksum of how the exercise describes its threads here.
  checksum: u32,
  // The threads that can move.
  ready: List<Int>,
  // The threads that are blocked, if any can move.
  blocked: BitSet = BitSet(),
  // The state that each ready thread's step leads to, for those that have been tried.
  targets: List<Size> = [],
  bytes: ProofOnly<List<u8>> = proof_only([]),
}

// Returns the next thread whose step has yet to be tried.
fn Node.untried(self) -> Int? { @ready.get(@targets.size) }

pub spec fn Node.state_in(self, behavior: Behavior) -> State { behavior.state_with(@bytes) }

pub spec fn describes(ending: Ending, ready: [Int], blocked: BitSet, state: State) -> Bool {
  opaque

  fails_outright(ending) == state.is_failure()
    and (ending is :unfinished) == state.can_go_on()
    and (ending is :passed) == state.has_passed()
    and every thread: Int {
      ready.has(thread) == (state.can_go_on() and can_move(state.threads, thread))
    }
    and every thread: Int { blocked.has(thread) == state.holds_up(thread) }
}

// Says that each node is like its state, and that each step that was tried leads where it should.
pub spec fn mirrors(nodes: [Node], behavior: Behavior) -> Bool {
  every node in nodes {
    describes(node.ending, node.ready, node.blocked, node.state_in(behavior))
      and node.targets.size <= node.ready.size
      and every rank, target in node.targets {
        target < nodes.size
          and nodes[target].state_in(behavior)
            == behavior.step(node.state_in(behavior), node.ready[rank])
      }
  }
}

// Says that a schedule leads to the state with this number.
pub spec fn leads_to(schedule: [Int], number: Int, nodes: [Node], behavior: Behavior) -> Bool {
  0 <= number < nodes.size and nodes[number].state_in(behavior) == behavior.state_after(schedule)
}

// Says that the nodes are from a visit that began at a reset.
pub spec fn maps(nodes: [Node], behavior: Behavior) -> Bool {
  mirrors(nodes, behavior) and leads_to([], 0, nodes, behavior)
}

pub data Scope {
  first_state: FirstState,
  // The steps that lead to where the visit begins.
  schedule: List<Int> = [],
  max_states: Int,
  // It goes no further than this from where it begins.
  max_steps: Int,
}

pub type States {
  pub readonly nodes: List<Node> = [],
  numbers: Map<List<u8>, Size> = Map(),
  // Some state was left out, since there were more than `max_states`.
  pub readonly has_overflowed: Bool = false,
}
  claim every bytes, number in @numbers { number < @nodes.size and @nodes[number].bytes == bytes }

pub spec fn are_complete(nodes: [Node]) -> Bool {
  every node in nodes { node.targets.size >= node.ready.size }
}

// Returns whether every step of every state was tried.
pub fn States.is_complete(self) -> Bool {
  claim result == are_complete(@nodes)

  @nodes.all(node => node.untried() is none)
}

spec fn States.is_true_so_far(self, scope: Scope) -> Bool {
  every behavior: Behavior {
    if behaves_as(behavior) and shows_its_state(behavior) {
      mirrors(@nodes, behavior) and leads_to(scope.schedule, 0, @nodes, behavior)
    }
  }
}

// Says that each state has kept its number.
spec fn States.extends(self, before: States) -> Bool {
  before.nodes.size <= @nodes.size
    and every number, node in before.nodes { @nodes[number].bytes == node.bytes }
}

pub fn States.visit(scope: Scope) -> States fails Problem {
  require scope.max_states >= 1
  claim if succeeds {
    result.nodes.size <= scope.max_states and result.is_true_so_far(scope)
  }

  var states = States {}
  states.walk_from(0, [], scope)

  // Going breadth first gives each state a shortest path, which is what `max_steps` limits.
  var queue: List<Arrival> = [Arrival {}], queued = BitSet.of([0]), done = 0
  while done < queue.size and queue[done].steps < scope.max_steps {
    Arrival { state, steps, .. } = queue[done]
    while states.nodes[state].untried() is not none {
      if states.has_overflowed { return states }
      states.walk_from(state, path_to(done, queue), scope)
    }

    node = states.nodes[state]
    for rank, target in node.targets {
      if queued.add(target) {
        queue.push(Arrival {
          state: target,
          steps: steps + 1,
          previous: done,
          thread: node.ready[rank],
        })
      }
    }

    done += 1
  }

  states
}

// The end of a shortest path to a state. Unless it has no steps, it's an earlier arrival's path and
// then this thread's step. Whole paths would take memory for their length times their number.
data Arrival { state: Size = 0, steps: Size = 0, previous: Size = 0, thread: Int = 0 }

fn path_to(last: Size, arrivals: [Arrival]) -> List<Int> {
  var arrival = arrivals[last], path = List.filled(arrival.steps, 0)
  while arrival.steps > 0 {
    path[arrival.steps - 1] = arrival.thread
    arrival = arrivals[arrival.previous]
  }

  path
}

// Replays the path to a state, and takes a step that hasn't been tried. To make the replay worth
// its cost, it goes on with up to as many untried steps as it replayed. If it went further, distant
// states could use up `max_states` before the near ones were seen.
fn States.walk_from(edit self, start: Size, path: [Int], scope: Scope) fails Problem {
  // The run's record always matches what the exercise has done since its reset.
  claim before Exercise.reset() { Exercise.step never called }
  claim before Run.inspect(inspected) { inspected.is_up_to_date() }
  claim before Run.state(asked) { asked.is_up_to_date() }

  claim @extends(old self) and @nodes.size <= max(old @nodes.size, scope.max_states)
  claim every behavior: Behavior {
    if succeeds
        and behaves_as(behavior)
        and shows_its_state(behavior)
        and mirrors(old @nodes, behavior) {
      mirrors(@nodes, behavior) and leads_to(scope.schedule + path, start, @nodes, behavior)
    }
  }

  var run = retrace(scope.schedule + path, scope.first_state), state = start
  if @recognize(run, scope.max_states) != start { fail :hidden_state }

  for _ in 0..min(run.moves.size + 1, scope.max_steps - path.size) {
    invariant run.is_up_to_date()
    invariant @extends(old self) and @nodes.size <= max(old @nodes.size, scope.max_states)
    invariant every behavior: Behavior {
      if behaves_as(behavior) and shows_its_state(behavior) and mirrors(old @nodes, behavior) {
        mirrors(@nodes, behavior)
          and leads_to(scope.schedule + path, start, @nodes, behavior)
          and leads_to(run.threads_moved(), state, @nodes, behavior)
      }
    }

    thread = @nodes[state].untried() else return
    if not run.advance(thread) { fail :hidden_state }
    target = @recognize(run, scope.max_states) else return
    @nodes[state].targets.push(target)
    state = target
  }
}

// Returns the number of the state that a run has just reached, or none if it's new and there's no
// room for it.
fn States.recognize(edit self, run: Run, max_states: Int) -> Size? fails Problem {
  proved require run.has_fitting_ending()
  claim (old @nodes).is_prefix_of(@nodes) and @nodes.size <= max(old @nodes.size, max_states)
  claim every behavior: Behavior {
    if succeeds
        and behavior.agrees_with(run)
        and shows_its_state(behavior)
        and mirrors(old @nodes, behavior) {
      mirrors(@nodes, behavior)
        and if result is some(number) { leads_to(run.threads_moved(), number, @nodes, behavior) }
    }
  }

  bytes = run.state()
  if @numbers.get(bytes) is some(number) {
    node = @nodes[number]
    if node.ending != run.ending or node.checksum != run.checksum { fail :hidden_state }
    return number
  }

  number = @nodes.size
  if number >= max_states {
    @has_overflowed = true
    return none
  }

  @nodes.push(Node {
    ending: run.ending,
    checksum: run.checksum,
    ready: ready_in(run),
    blocked: blocked_in(run),
    bytes: proof_only(bytes),
  })

  @numbers[bytes] = number
  number
}

fn ready_in(run: Run) -> List<Int> {
  claim every thread: Int {
    result.has(thread) == (run.ending is :unfinished and can_move(run.threads, thread))
  }

  var ready = List<Int>()
  for thread, next in run.threads {
    if run.ending is :unfinished and next is :ready(_) { ready.push(thread) }
  }

  ready
}

fn blocked_in(run: Run) -> BitSet {
  claim every thread: Int {
    result.has(thread)
      == (run.ending is :unfinished and run.threads.get(thread) is some(:blocked(_)))
  }

  var blocked = BitSet()
  for thread, next in run.threads {
    if run.ending is :unfinished and next is :blocked(_) { blocked.add(thread) }
  }

  blocked
}

// Replays a schedule that was pieced together from a visit's steps. It can only stop short if equal
// bytes weren't the same state.
pub fn retrace(schedule: [Int], first_state: FirstState) -> Run fails Problem {
  claim if succeeds {
    result.threads_moved() == schedule and result.has_fitting_ending()
  }

  claim every behavior: Behavior {
    if succeeds and behaves_as(behavior) {
      behavior.agrees_with(result) and result.interruptions() == behavior.interruptions(schedule)
    }
  }

  run = Run.replay(schedule, first_state) catch :cannot_step(_) { fail :hidden_state }
  if run.moves.size < schedule.size { fail :hidden_state }
  run
}
