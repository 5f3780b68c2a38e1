// A run as it's shown to a learner, with the conflicting accesses marked.

part proofs/timeline

import ./exercise { Thread }
import ./run { Ending, Move, Next, Run }
import ./step { Access, Mode, Step }

// A step of a timeline.
pub data Event {
  thread: Thread,
  step: Step,
  // The step's accesses that conflict with another thread's, anywhere in the timeline.
  conflicts: List<Access>,
  // Another thread took the step before, and could have gone on.
  is_interruption: Bool,
  // It's a waiting thread's step, which it could take. The other waiting threads are blocked.
  is_spinning: Bool = false,
}

pub data Timeline {
  ending: Ending,
  // The thread that took each step. Pass it to `replay` to see the same run again.
  schedule: List<Int>,
  interruptions: Size,
  // The steps that were taken, in order.
  events: List<Event>,
  // In a deadlock, a livelock or a stuck state, the next step of each thread that hasn't finished.
  waiting: List<Event>,
}

// Says that another thread touches the same variable, and that the two don't both just read it.
spec fn is_contested(access: Access, thread: Thread, events: [Event]) -> Bool {
  any other in events {
    other.thread != thread and any theirs in other.step.accesses {
      theirs.variable == access.variable and not (theirs.mode is :reads and access.mode is :reads)
    }
  }
}

spec fn has_right_marks(events: [Event]) -> Bool {
  every event in events {
    every access: Access {
      event.conflicts.has(access)
        == (event.step.accesses.has(access) and is_contested(access, event.thread, events))
    }
  }
}

// Says that an access is marked exactly when it conflicts with another thread's in the timeline.
pub spec fn Timeline.is_marked_rightly(self) -> Bool { has_right_marks(@events + @waiting) }

pub fn Timeline.of(run: Run, trap: Ending? = none) -> Timeline {
  claim result.is_marked_rightly()
  claim result.ending == (trap else run.ending)
  claim result.schedule == run.schedule()
  claim result.interruptions == run.interruptions()
  claim shows(result.events, run.moves)
  claim shows(result.waiting, waiting_moves(run, trap is not none))

  var events = mark_conflicts(run.moves + waiting_moves(run, trap is not none))
  waiting = events.split_off(run.moves.size)
  Timeline {
    ending: trap else run.ending,
    schedule: run.schedule(),
    interruptions: run.interruptions(),
    events,
    waiting,
  }
}

// Returns the next step of each unfinished thread, in a deadlock or a trap.
fn waiting_moves(run: Run, is_trapped: Bool) -> List<Move> {
  spec are_waiting = is_trapped or run.ending is :deadlock

  claim every move in result {
    spec next = if move.is_spinning { Next.ready(move.step) } else { Next.blocked(move.step) }
    are_waiting and run.threads.get(move.thread) == next
  }

  claim every thread, next in run.threads {
    if are_waiting and next is not :finished {
      any move in result { move.thread == thread }
    }
  }

  var moves = List<Move>()
  if is_trapped or run.ending is :deadlock {
    for thread, next in run.threads {
      if next is :ready(step) | :blocked(step) {
        moves.push(Move { thread, step, is_interruption: false, is_spinning: next is :ready(_) })
      }
    }
  }

  moves
}

spec fn shows(events: [Event], moves: [Move]) -> Bool {
  events.size == moves.size and every at, event in events {
    moves[at] == Move {
      thread: event.thread,
      step: event.step,
      is_interruption: event.is_interruption,
      is_spinning: event.is_spinning,
    }
  }
}

fn mark_conflicts(moves: [Move]) -> List<Event> {
  claim shows(result, moves)
  claim has_right_marks(result)

  uses = uses_in(moves)
  events = moves.map(move => Event {
    thread: move.thread,
    step: move.step,
    conflicts: move.step.accesses.filter(access => has_conflict(access, move.thread, uses)),
    is_interruption: move.is_interruption,
    is_spinning: move.is_spinning,
  })

  proof looking_up_marks_rightly(uses, moves, events)
  events
}

// Who uses each variable, and how, so that a long run needn't compare all its steps.
type Uses = Map<Text, Set<(Thread, Mode)>>

spec fn is_listed(uses: Uses, thread: Thread, access: Access) -> Bool {
  uses.get(access.variable) is some(users) and users.has((thread, access.mode))
}

spec fn is_made_in(moves: [Move], thread: Thread, access: Access) -> Bool {
  any move in moves { move.thread == thread and move.step.accesses.has(access) }
}

spec fn lists_just(uses: Uses, moves: [Move]) -> Bool {
  every thread: Thread {
    every access: Access {
      is_listed(uses, thread, access) == is_made_in(moves, thread, access)
    }
  }
}

fn uses_in(moves: [Move]) -> Uses {
  claim lists_just(result, moves)

  var uses: Uses = Map()
  for at, move in moves {
    // The moves so far are all listed.
    invariant lists_just(uses, moves[..at])

    for done, access in move.step.accesses {
      invariant every thread: Thread {
        every it: Access {
          is_listed(uses, thread, it)
            == (is_made_in(moves[..at], thread, it)
              or (thread == move.thread and move.step.accesses[..done].has(it)))
        }
      }

      uses.get_or_insert(access.variable, Set()).add((move.thread, access.mode))
    }
  }

  uses
}

spec fn lists_a_rival(uses: Uses, thread: Thread, access: Access) -> Bool {
  any other: Thread {
    other != thread
      and (is_listed(uses, other, Access { ..access, mode: :writes })
        or (access.mode is :writes and is_listed(uses, other, Access { ..access, mode: :reads })))
  }
}

fn has_conflict(access: Access, thread: Thread, uses: Uses) -> Bool {
  claim result == lists_a_rival(uses, thread, access)

  uses[access.variable].any(((other, mode)) => other != thread and access.mode.conflicts_with(mode))
}
