// The claims about verdicts suppose that an exercise has a Behavior. They'd say nothing if real
// runs didn't meet that, so this works out a generated program's, and checks that they do.

import random
import ./exercise { Exercise }
import ./machine { Machine, Program }
import ./model { Shape, Sketch, survey }
import ./step { Access, Step }

data Row { fails_a_check: Bool, threads: List<Next>, successors: List<Int>, bytes: List<u8> }

fn next_in(program: Program, state: machine.State, thread: Int) -> Next {
  instruction = program.next(state, thread) else return :finished
  var accesses = List<Access>()
  for it in instruction.reads() {
    accesses.push_unique(Access { variable: it.name, mode: :reads })
  }

  for it in instruction.writes() {
    accesses.push_unique(Access { variable: it.name, mode: :writes })
  }

  step = Step { label: "{instruction}", accesses }
  if program.can_step(state, thread) { :ready(step) } else { :blocked(step) }
}

// Returns every state that the program can reach, however many steps that takes. The start is
// first.
fn states_of(program: Program) -> List<machine.State> {
  var states: List<machine.State> = [program.start()], done = 0
  while done < states.size {
    state = states[done]
    for thread in 0..program.threads.size {
      if program.can_step(state, thread) { states.push_unique(program.after(state, thread)) }
    }

    done += 1
  }

  states
}

fn rows_of(program: Program) -> List<Row> {
  states = states_of(program)
  states.map(state => {
    threads = List.filled_by(program.threads.size, thread => next_in(program, state, thread))
    is_over = threads.all(next => next is :finished)
    successors = List.filled_by(threads.size, thread => {
      if program.can_step(state, thread) {
        states.find(program.after(state, thread)) else panic("every state is listed")
      } else {
        -1
      }
    })

    Row {
      fails_a_check: program.is_forbidden(state) or (is_over and program.ends_badly(state)),
      threads,
      successors,
      bytes: state.bytes(),
    }
  })
}

spec fn behavior_of(rows: [Row]) -> Behavior {
  Behavior {
    states: rows.map(row => State {
      fails_a_check: row.fails_a_check,
      threads: row.threads,
      successors: row.successors,
      bytes: row.bytes,
    }),
  }
}

// Returns a program's table, and the run and the bytes at each step of a schedule that the seed
// picks.
fn tabulate_and_run(sketch: Sketch, shape: Shape) -> (List<Row>, List<Run>, List<List<u8>>) {
  tested claim if succeeds { behavior_of(result.0).is_described_truly() }
  tested claim if succeeds {
    every run in result.1 {
      behavior_of(result.0).explains(run)
        and behavior_of(result.0).fails_on(run.threads_moved()) == fails_outright(run.ending)
    }
  }

  tested claim if succeeds {
    every at, run in result.1 {
      behavior_of(result.0).state_with(result.2[at])
        == behavior_of(result.0).state_after(run.threads_moved())
    }
  }

  program = Program { ..sketch.program(shape), gives_size: true }
  truth = survey(program)
  var rng = random.new(sketch.seed), runs = List<Run>(), bytes = List<List<u8>>()
  with Exercise = Machine(program) {
    var run = Run.start()
    runs.push(run)
    bytes.push(run.state())
    while run.ending is :unfinished and run.moves.size < truth.max_steps {
      if run.advance(rng.below(program.threads.size)) {
        runs.push(run)
        bytes.push(run.state())
      }
    }
  }

  (rows_of(program), runs, bytes)
}

test "a generated program meets what the proofs suppose" (sketch: Sketch, shape: Shape) {
  set_time_limit(120s)
  expect tabulate_and_run(sketch, shape) succeeds
}

test "a program with states beyond the survey's reach meets what the proofs suppose" {
  expect tabulate_and_run(Sketch { seed: 29 }, :looping) succeeds
}
