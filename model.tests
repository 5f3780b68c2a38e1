// What's true of a small program, found by walking every schedule with no help from the library.

import random
import ./machine { Instruction, Program, State, Variable }

// A seed for a program. Instructions that were generated one by one would nearly always deadlock at
// once.
pub data Sketch { seed: u64 }

pub type Shape = small | long | wide | looping

// Returns the ways to choose how many instructions each thread has.
table lengths_of(shape: Shape) -> List<List<Int>> {
  :small   => [[4, 4], [3, 3, 3]]
  :long    => [[6, 6], [13, 3], [2, 14], [2, 8, 1], [5, 0, 5], [12]]
  :wide    => [[2, 2, 2, 2], [1, 3, 1, 2], [1, 2, 1, 2, 1], [1, 1, 1, 1, 1, 1]]
  :looping => [[2, 2], [3, 4], [2, 2, 2], [1, 2, 1, 1]]
}

pub fn Sketch.program(self, shape: Shape) -> Program {
  var rng = random.new(@seed), threads = List<List<Instruction>>()
  choices = lengths_of(shape)
  for length in choices[rng.below(choices.size)] {
    var code = List<Instruction>()
    while code.size < length {
      loops = shape is :looping and rng.below(2) == 0
      code.extend(if loops { looping_fragment(edit rng) } else { fragment(edit rng) })
    }

    code.truncate(length)
    threads.push(code)
  }

  memory = [rng.below(3), rng.below(3), rng.below(3)]
  match rng.below(5) {
    0 => Program { threads }
    1 => Program { threads, forbidden: memory }
    2 => Program { threads, final_x: memory[0] }
    else => with_one_bad_state(without_blocking(threads), edit rng)
  }
}

// Makes a program that can't fail. A deadlock is often easy to reach, and would stand in for a
// failure that the search had missed.
pub fn without_blocking(threads: [List<Instruction>]) -> Program {
  Program {
    threads: threads.map(code => code.map(instruction => match instruction {
      :lock(v) => Instruction.increment(v)
      :lock_both(a, b) => :exchange(a, b)
      :wait(v) => :load(v)
      else => instruction
    })),
  }
}

// Forbids one of the states that take the most interruptions to reach. The other kinds of failure
// seldom need any.
fn with_one_bad_state(program: Program, edit rng: random.Rng) -> Program {
  var states = survey(program).states.entry_list()
  rng.shuffle(edit states)
  Program { ..program, forbidden_state: states.max_by(it => it.value)?.key }
}

fn fragment(edit rng: random.Rng) -> List<Instruction> {
  a = Variable.all[rng.below(3)]
  b = Variable.all[rng.below(3)]
  match rng.below(20) {
    0 | 1 => [:load(a)]
    2 | 3 => [:store(a)]
    4 | 5 => [:load(a), :store(b)]
    6 => [:lock(a), :store(b), :clear(a)]
    7 => [:lock(a), :clear(b)]
    8 => [:wait(a)]
    9 => [:clear(a)]
    10 | 11 => [:skip_if(a), :store(b)]
    12 | 13 => [:increment(a)]
    14 => [:assign(a, b)]
    15 => [:load_sum(a, b)]
    16 => [:exchange(a, b)]
    17 => [:lock_both(a, b), :clear(a), :clear(b)]
    else => [:think]
  }
}

fn looping_fragment(edit rng: random.Rng) -> List<Instruction> {
  a = Variable.all[rng.below(2)]
  match rng.below(5) {
    0 | 1 => [:load(a), :compare_and_add(a)]
    2 | 3 => [:increment(a), :repeat_until_two(a)]
    else => [:spin(a)]
  }
}

pub data Truth {
  // The rest is about the schedules that have at most this many steps.
  max_steps: Int,
  // The fewest that any failing schedule has, or none if no schedule fails.
  fewest_interruptions: Int? = none,
  // The same, of the schedules that could go on after `max_steps`.
  fewest_unfinished: Int? = none,
  // The number of schedules that pass.
  schedules: Int = 0,
  // One entry for each group of equivalent schedules that pass.
  classes: Set<List<Fact>> = Set(),
  // Every value that the variables ever have together.
  memories: Set<[Int; 3]> = Set(),
  // Every state, with the fewest interruptions that it takes to reach it.
  states: Map<State, Int> = Map(),
}

// A step, as its thread and the number of steps that the thread had taken before it.
type StepId = (Int, Int)

// Two steps of which the first came no later than the second.
pub type Fact = (StepId, StepId)

data Taken { id: StepId, instruction: Instruction }

pub fn survey(program: Program) -> Truth {
  var truth = Truth { max_steps: affordable_steps(program) }
  walk(edit truth, program, program.start(), [], 0)
  truth
}

// Returns how far every schedule can be walked in a test's time. That's to the end for any
// generated program that has no loop.
fn affordable_steps(program: Program) -> Int {
  var states: List<State> = [program.start()]
  for steps in 0..16 {
    states = states.flat_map(state => ready_in(program, state).map(it => program.after(state, it)))
    if states.size > 3000 { return steps }
  }

  16
}

fn ready_in(program: Program, state: State) -> List<Int> {
  List
    .filled_by(program.threads.size, thread => Int(thread))
    .filter(it => program.can_step(state, it))
}

fn walk(edit truth: Truth, program: Program, state: State, past: List<Taken>, interruptions: Int) {
  truth.memories.add(state.memory)
  truth.states[state] = min(truth.states.get(state) else interruptions, interruptions)
  ready = ready_in(program, state)
  is_over = every thread in 0..program.threads.size { program.next(state, thread) is none }

  if program.is_forbidden(state)
      or if is_over { program.ends_badly(state) } else { ready.is_empty() } {
    truth.fewest_interruptions = min(truth.fewest_interruptions else interruptions, interruptions)
    return
  }

  if is_over {
    truth.schedules += 1
    truth.classes.add(class_of(past))
  } else if past.size == truth.max_steps {
    truth.fewest_unfinished = min(truth.fewest_unfinished else interruptions, interruptions)
    return
  }

  for thread in ready {
    interrupts = past.last() is some(last) and last.id.0 != thread and ready.has(last.id.0)
    taken = Taken {
      id: (thread, past.count(it => it.id.0 == thread)),
      instruction: program.next(state, thread) else panic("it can step"),
    }

    total = interruptions + if interrupts { 1 } else { 0 }
    walk(edit truth, program, program.after(state, thread), past + [taken], total)
  }
}

// Two schedules are equivalent if they have the same steps, and agree on the order of each pair
// that touch one variable, unless both just read it.
fn class_of(steps: [Taken]) -> List<Fact> {
  var facts = List<Fact>()
  for at, second in steps {
    facts.push((second.id, second.id))
    for first in steps[..at] {
      if clash(first.instruction, second.instruction) { facts.push((first.id, second.id)) }
    }
  }

  facts.sorted()
}

fn clash(a: Instruction, b: Instruction) -> Bool {
  a.writes().any(v => b.reads().has(v) or b.writes().has(v))
    or a.reads().any(v => b.writes().has(v))
}

// Without this, a change to the generator could leave the other tests with nothing hard to find.
test "each shape has programs that pass in many ways, and others that need two interruptions" {
  shape = each(Shape.all)
  truths = List.filled_by(40, seed => survey(Sketch { seed: u64(seed) }.program(shape)))
  expect truths.any(it => it.fewest_interruptions is none and 1 < it.classes.size < it.schedules)
  expect truths.any(it => it.fewest_interruptions is some(fewest) and fewest >= 2)
  expect truths.any(it => it.fewest_unfinished is not none) == (shape is :looping)
}
