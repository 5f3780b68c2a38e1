// What's true of a small program, found by walking every schedule with no help from the library.

import random
import ./machine { Instruction, Program, State, Variable }

// A seed for a program of two or three threads, with up to nine steps in all. Instructions that
// were generated one by one would nearly always deadlock at once.
pub data Sketch { seed: u64 }

pub fn Sketch.program(self) -> Program {
  var rng = random.new(@seed), threads = List<List<Instruction>>()
  thread_count = 2 + rng.below(2)
  for _ in 0..thread_count {
    var code = List<Instruction>()
    while code.size < 6 - thread_count { code.extend(fragment(edit rng)) }
    code.truncate(6 - thread_count)
    threads.push(code)
  }

  memory = [rng.below(3), rng.below(3), rng.below(3)]
  match rng.below(3) {
    0 => Program { threads }
    1 => Program { threads, forbidden: memory }
    else => Program { threads, final_x: memory[0] }
  }
}

fn fragment(edit rng: random.Rng) -> List<Instruction> {
  a = Variable.all[rng.below(3)]
  b = Variable.all[rng.below(3)]
  match rng.below(20) {
    0 | 1 => [:load(a)]
    2 | 3 => [:store(a)]
    4 | 5 => [:load(a), :store(b)]
    6 => [:lock(a), :store(b), :clear(a)]
    7 => [:lock(a), :clear(b)]
    8 => [:wait(a)]
    9 => [:clear(a)]
    10 | 11 => [:skip_if(a), :store(b)]
    12 | 13 => [:increment(a)]
    14 => [:assign(a, b)]
    15 => [:load_sum(a, b)]
    16 => [:exchange(a, b)]
    17 => [:lock_both(a, b), :clear(a), :clear(b)]
    else => [:think]
  }
}

pub data Truth {
  // The fewest that any failing schedule has, or none if no schedule fails.
  fewest_interruptions: Int? = none,
  // The number of schedules that pass.
  schedules: Int = 0,
  // One entry for each group of equivalent schedules that pass.
  classes: Set<List<Fact>> = Set(),
  // Every value that the variables ever have together.
  memories: Set<[Int; 3]> = Set(),
}

// A step, as its thread and its position in that thread's code.
type StepId = (Int, Int)

// Two steps of which the first came no later than the second.
pub type Fact = (StepId, StepId)

pub fn survey(program: Program) -> Truth {
  var truth = Truth {}
  walk(edit truth, program, program.start(), [], 0)
  truth
}

fn walk(edit truth: Truth, program: Program, state: State, past: List<StepId>, interruptions: Int) {
  truth.memories.add(state.memory)
  threads = List.filled_by(program.threads.size, thread => thread)
  movers = threads.filter(thread => program.can_step(state, thread))
  is_over = threads.all(thread => program.next(state, thread) is none)

  if program.is_forbidden(state)
      or if is_over { program.ends_badly(state) } else { movers.is_empty() } {
    truth.fewest_interruptions = min(truth.fewest_interruptions else interruptions, interruptions)
    return
  }

  if is_over {
    truth.schedules += 1
    truth.classes.add(class_of(program, past))
  }

  for thread in movers {
    interrupts = past.last() is some((previous, _)) and previous != thread and movers.has(previous)
    steps = past + [(thread, state.positions[thread])]
    total = interruptions + if interrupts { 1 } else { 0 }
    walk(edit truth, program, program.after(state, thread), steps, total)
  }
}

// Two schedules are equivalent if they have the same steps, and agree on the order of each pair
// that touch one variable, unless both just read it.
fn class_of(program: Program, steps: [StepId]) -> List<Fact> {
  var facts = List<Fact>()
  for at, second in steps {
    facts.push((second, second))
    for first in steps[..at] {
      if clash(program.threads[first.0][first.1], program.threads[second.0][second.1]) {
        facts.push((first, second))
      }
    }
  }

  facts.sorted()
}

fn clash(a: Instruction, b: Instruction) -> Bool {
  a.writes().any(v => b.reads().has(v) or b.writes().has(v))
    or a.reads().any(v => b.writes().has(v))
}
