// A run as it's shown to a learner, with the conflicting accesses marked.

import ./exercise { Thread }
import ./run { Ending, Move, Run }
import ./step { Access, Mode, Step }

// A step of a timeline.
pub data Event {
  thread: Thread,
  step: Step,
  // The step's accesses that conflict with another thread's, anywhere in the timeline.
  conflicts: List<Access>,
  // Another thread took the step before, and could have gone on.
  is_interruption: Bool,
}

pub data Timeline {
  ending: Ending,
  // The thread that took each step. Pass it to `replay` to see the same run again.
  schedule: List<Int>,
  interruptions: Size,
  // The steps that were taken, in order.
  events: List<Event>,
  // In a deadlock, the step that each blocked thread is waiting to take.
  waiting: List<Event>,
}

pub fn Timeline.of(run: Run) -> Timeline {
  var moves = run.moves
  if run.ending is :deadlock {
    for thread, next in run.threads {
      if next is :blocked(step) { moves.push(Move { thread, step, is_interruption: false }) }
    }
  }

  var events = mark_conflicts(moves)
  waiting = events.split_off(run.moves.size)
  Timeline {
    ending: run.ending,
    schedule: run.schedule(),
    interruptions: run.interruptions(),
    events,
    waiting,
  }
}

fn mark_conflicts(moves: [Move]) -> List<Event> {
  // This lists who uses each variable, and how, so that a long run needn't compare all its steps.
  var uses = Map<Text, Set<(Thread, Mode)>>()
  for move in moves {
    for access in move.step.accesses {
      uses.get_or_insert(access.variable, Set()).add((move.thread, access.mode))
    }
  }

  moves.map(move => Event {
    thread: move.thread,
    step: move.step,
    conflicts: move.step.accesses.filter(access => {
      uses[access.variable].any(((thread, mode)) => {
        thread != move.thread and access.mode.conflicts_with(mode)
      })
    }),
    is_interruption: move.is_interruption,
  })
}
