// A tiny machine for writing exercises in tests. It uses nothing of the library's but the port.

import ./exercise { Description, Exercise, Thread }

pub type Variable = x | y | z

pub type Instruction =
  // Copies a variable to the thread's register.
  | load(Variable)
  // Sets a variable to the register plus one.
  | store(Variable)
  // Waits until a variable is 0, and sets it to 1.
  | lock(Variable)
  | clear(Variable)
  // Waits until a variable isn't 0.
  | wait(Variable)
  // Skips the next instruction if a variable isn't 0.
  | skip_if(Variable)
  // Stays on this instruction while a variable is 0, without blocking.
  | spin(Variable)
  // The same, while it isn't 0.
  | spin_while(Variable)
  // Adds one to a variable, in a single step.
  | increment(Variable)
  // Sets the first variable to the second.
  | assign(Variable, Variable)
  // Sets the register to the sum of two variables.
  | load_sum(Variable, Variable)
  | exchange(Variable, Variable)
  // Waits until both variables are 0, and sets both to 1.
  | lock_both(Variable, Variable)
  // Adds one to the register, and touches no variable.
  | think
  // Adds one to a variable if it equals the register, or else goes back one instruction.
  | compare_and_add(Variable)
  // Goes back one instruction while a variable is below 2.
  | repeat_until_two(Variable)

pub data Program {
  threads: List<List<Instruction>>,
  // The check after each step fails if x, y and z have these values.
  forbidden: [Int; 3]? = none,
  // It also fails if x has this value, whatever the others have.
  forbidden_x: Int? = none,
  // It also fails in just this state.
  forbidden_state: State? = none,
  // The check at the end fails unless x has this value.
  final_x: Int? = none,
  // A variable that the descriptions leave out.
  hidden: Variable? = none,
  // A variable that a reset leaves as it was.
  forgotten: Variable? = none,
  gives_size: Bool = false,
}

pub data State { memory: [Int; 3], positions: List<Int>, registers: List<Int> }

pub fn State.bytes(self) -> List<u8> {
  (@memory[..] + @positions + @registers).flat_map(number => copy u32(number).le_bytes()[..])
}

pub fn Program.start(self) -> State {
  zeros = List.filled(@threads.size, 0)
  State { memory: [0; 3], positions: zeros, registers: zeros }
}

pub fn Program.next(self, state: State, thread: Int) -> Instruction? {
  @threads[thread].get(state.positions[thread])
}

pub fn Program.can_step(self, state: State, thread: Int) -> Bool {
  match @next(state, thread) {
    none => false
    some(:lock(v)) => state.memory[Int(v)] == 0
    some(:lock_both(a, b)) => state.memory[Int(a)] == 0 and state.memory[Int(b)] == 0
    some(:wait(v)) => state.memory[Int(v)] != 0
    some(_) => true
  }
}

pub fn Program.after(self, before: State, thread: Int) -> State {
  if not @can_step(before, thread) { panic("stepped a thread that can't move") }

  var state = before, distance = 1
  match @next(before, thread) else panic("it can step") {
    :load(v) => state.registers[thread] = before.memory[Int(v)]
    :store(v) => state.memory[Int(v)] = before.registers[thread] + 1
    :lock(v) => state.memory[Int(v)] = 1
    :clear(v) => state.memory[Int(v)] = 0
    :wait(_) => {}
    :skip_if(v) => if before.memory[Int(v)] != 0 { distance = 2 }
    :spin(v) => if before.memory[Int(v)] == 0 { distance = 0 }
    :spin_while(v) => if before.memory[Int(v)] != 0 { distance = 0 }
    :increment(v) => state.memory[Int(v)] += 1
    :assign(to, from) => state.memory[Int(to)] = before.memory[Int(from)]
    :load_sum(a, b) => state.registers[thread] = before.memory[Int(a)] + before.memory[Int(b)]
    :exchange(a, b) => state.memory.swap(Int(a), Int(b))
    :lock_both(a, b) => for v in [a, b] { state.memory[Int(v)] = 1 }
    :think => state.registers[thread] += 1
    :compare_and_add(v) if before.memory[Int(v)] != before.registers[thread] => distance = -1
    :compare_and_add(v) => state.memory[Int(v)] += 1
    :repeat_until_two(v) => if before.memory[Int(v)] < 2 { distance = -1 }
  }

  state.positions[thread] += distance
  state
}

pub fn Program.is_forbidden(self, state: State) -> Bool {
  @forbidden == state.memory or @forbidden_x == state.memory[0] or @forbidden_state == state
}

pub fn Program.ends_badly(self, state: State) -> Bool {
  @final_x is some(wanted) and state.memory[0] != wanted
}

pub fn Instruction.reads(self) -> List<Variable> {
  match self {
    :store(_) | :lock(_) | :clear(_) | :lock_both(_, _) | :think => []
    :load(v) | :wait(v) | :skip_if(v) | :spin(v) | :increment(v) | :assign(_, v) => [v]
    :compare_and_add(v) | :repeat_until_two(v) | :spin_while(v) => [v]
    :load_sum(a, b) | :exchange(a, b) => [a, b]
  }
}

pub fn Instruction.writes(self) -> List<Variable> {
  match self {
    :load(_) | :wait(_) | :skip_if(_) | :spin(_) | :load_sum(_, _) | :think => []
    :repeat_until_two(_) | :spin_while(_) => []
    :store(v) | :lock(v) | :clear(v) | :increment(v) | :assign(v, _) | :compare_and_add(v) => [v]
    :exchange(a, b) | :lock_both(a, b) => [a, b]
  }
}

fn Program.names(self, variables: [Variable]) -> List<u8> {
  variables.filter(it => @hidden != it).map(it => it.name).join(" ").into_bytes()
}

pub shared type Machine {
  program: Program,
  state: State,
  later: Program? = none,
  runs_left: Int = 0,
}

pub fn Machine.new(program: Program) -> Machine { Machine { program, state: program.start() } }

// Makes a machine that isn't repeatable: after this many runs, it changes to the later program.
pub fn Machine.changing(program: Program, later: Program, runs: Int) -> Machine {
  Machine { program, state: program.start(), later, runs_left: runs }
}

pub Machine is Exercise {
  fn thread_count(self) -> Int { @program.threads.size }

  fn reset(edit self) {
    if @runs_left == 0 and @later is some(later) { @program = later }
    @runs_left -= 1
    before = replace(edit @state, @program.start())
    if @program.forgotten is some(v) { @state.memory[Int(v)] = before.memory[Int(v)] }
  }

  fn describe(self, thread: Thread) -> Description {
    instruction = @program.next(@state, thread) else return Description { is_finished: true }
    Description {
      label: "{instruction}".into_bytes(),
      reads: @program.names(instruction.reads()),
      writes: @program.names(instruction.writes()),
      is_blocked: not @program.can_step(@state, thread),
    }
  }

  fn step(edit self, thread: Thread) { @state = @program.after(@state, thread) }

  fn check_step(self) -> List<u8>? {
    if @program.is_forbidden(@state) { copy "forbidden state".bytes } else { none }
  }

  fn check_end(self) -> List<u8>? {
    if @program.ends_badly(@state) { "x is {@state.memory[0]}".into_bytes() } else { none }
  }

  fn state(self) -> List<u8> {
    if @program.gives_size { @state.bytes() } else { [] }
  }

  fn runs_forever(self) -> Bool { false }
}

// Two threads add one to x, with no lock.
pub const lost_update = Program {
  threads: [[:load(:x), :store(:x)], [:load(:x), :store(:x)]],
  final_x: 2,
}

// The same with no check, so that every order passes.
pub const unchecked_update = Program { ..lost_update, final_x: none }

// Two threads take two locks, in opposite orders.
pub const crossed_locks = Program {
  threads: [
    [:lock(:x), :lock(:y), :clear(:y), :clear(:x)],
    [:lock(:y), :lock(:x), :clear(:x), :clear(:y)],
  ],
}

// Each thread raises and lowers its own flag, and both mustn't be up at once. No steps conflict,
// and every order ends in the same state.
pub const two_flags = Program {
  threads: [[:store(:x), :clear(:x)], [:store(:y), :clear(:y)]],
  forbidden: [1, 1, 0],
}

// Thread 0 spins until x is set, while it holds a lock that thread 1 needs in order to set it.
pub const spin_under_lock = Program {
  threads: [[:lock(:y), :spin(:x), :clear(:y)], [:lock(:y), :store(:x), :clear(:y)]],
  gives_size: true,
}
