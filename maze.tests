// An exercise that's just a table of states, so that it can loop in any way. What's true of one is
// worked out from its table, with no help from the library.

import random
import ./exercise { Description, Exercise, Thread }

// What a thread can do in a room.
pub type Door = finished | blocked | to(Size)

// The check after each step fails in a bad room.
pub data Room { doors: List<Door>, is_bad: Bool = false }

// A reset leads to room 0.
pub data Maze {
  rooms: List<Room>,
  gives_size: Bool = true,
  runs_forever: Bool = false,
  // Every step says that it writes the same variable. Otherwise none names any.
  names_a_variable: Bool = true,
  // The first of these rooms has the second's bytes.
  disguise: (Size, Size)? = none,
}

// Most doors lead a little way on, so that some rooms take several interruptions to reach.
pub fn Maze.generate(seed: u64) -> Maze {
  var rng = random.new(seed)
  size = 1 + rng.below(14)
  threads = 2 + rng.below(2)
  can_fail = rng.below(2) == 0
  rooms = List.filled_by(size, room => {
    doors = List.filled_by(threads, _ => {
      target = match rng.below(10) {
        0 => rng.below(size)
        1 | 2 => max(room - rng.below(2), 0)
        3 => size
        else => room + 1 + rng.below(3)
      }

      if target < size { return Door.to(target) }
      if can_fail and rng.below(3) == 0 { :blocked } else { :finished }
    })

    Room { doors, is_bad: can_fail and room > 2 and rng.below(8) == 0 }
  })

  Maze { rooms }
}

// Makes a maze that's meant to run for ever. Its last thread can always move, and the others are
// often blocked.
pub fn Maze.generate_endless(seed: u64) -> Maze {
  var maze = Maze { ..Maze.generate(seed), runs_forever: true }, rng = random.new(~seed)
  for number, edit room in maze.rooms {
    for edit door in room.doors {
      odds = if door is :finished { 2 } else { 4 }
      if rng.below(odds) == 0 { door = :blocked }
    }

    room.doors.push(:to(max(number - rng.below(2), 0)))
  }

  maze
}

// Makes a maze from the room that each thread leads to, in each room. -1 means that it has
// finished.
pub fn Maze.of(targets: [List<Int>]) -> Maze {
  Maze {
    rooms: targets.map(row => Room {
      doors: row.map(it => if it < 0 { Door.finished } else { :to(it) }),
    }),
  }
}

// Makes a maze in which one thread goes round and round.
pub fn Maze.ring(size: Size) -> Maze { Maze.of(List.filled_by(size, room => [(room + 1) % size])) }

// Returns the same maze, meant to run for ever, with one more thread that's always blocked.
pub fn Maze.with_a_stuck_thread(self) -> Maze {
  rooms = @rooms.map(room => Room { ..room, doors: room.doors + [:blocked] })
  Maze { ..self, rooms, runs_forever: true }
}

// Returns each thread that can move, with the room that it leads to.
pub fn Maze.exits(self, room: Int) -> List<(Int, Int)> {
  var exits = List<(Int, Int)>()
  for thread, door in @rooms[room].doors {
    if not @rooms[room].is_bad and door is :to(target) { exits.push((thread, target)) }
  }

  exits
}

pub fn Maze.is_failure(self, room: Int) -> Bool {
  @rooms[room].is_bad or (@exits(room).is_empty() and @rooms[room].doors.has(:blocked))
}

// Returns every room that this one leads to, itself included, with the fewest steps that takes.
pub fn Maze.distances(self, start: Int) -> Map<Int, Int> {
  var distances = Map<Int, Int>(), rooms = Set.of([start])
  for steps in 0..@rooms.size {
    for room in rooms { _ = distances.get_or_insert(room, steps) }
    rooms = Set.of(rooms.keys().flat_map(room => @exits(room).map(exit => exit.1)))
  }

  distances
}

// Returns whether some thread can move, and there's always a way back, whatever steps follow.
pub fn Maze.is_endless(self, room: Int) -> Bool {
  not @exits(room).is_empty() and @distances(room).all((later, _) => @distances(later).has(room))
}

pub fn Maze.is_livelock(self, room: Int) -> Bool { not @runs_forever and @is_endless(room) }

// Returns the threads that make a room stuck. There are none if it isn't.
pub fn Maze.stuck_threads(self, room: Int) -> List<Int> {
  if not @runs_forever or not @is_endless(room) { return [] }

  List.filled_by(@rooms[room].doors.size, thread => Int(thread)).filter(thread => {
    @distances(room).all((later, _) => @rooms[later].doors[thread] is :blocked)
  })
}

pub fn Maze.is_stuck(self, room: Int) -> Bool { not @stuck_threads(room).is_empty() }

pub fn Maze.can_be_visited(self, max_states: Int, max_steps: Int) -> Bool {
  distances = @distances(0)
  distances.size <= max_states
    and distances.all((room, steps) => steps < max_steps or @exits(room).is_empty())
}

// How a schedule ends.
pub data Trip { room: Int = 0, last: Int? = none, interruptions: Int = 0, steps: Int = 0 }

// Returns how every schedule ends, up to a length at which it has to have gone in a circle.
pub fn Maze.trips(self) -> List<Trip> {
  var all = List<Trip>(), latest: List<Trip> = [Trip {}]
  for steps in 1..=@rooms.size * @rooms[0].doors.size + 1 {
    all.extend(latest)
    var next = Set<Trip>()
    for trip in latest {
      exits = @exits(trip.room)
      for (thread, room) in exits {
        interrupts = trip.last != thread and exits.any(exit => trip.last == exit.0)
        interruptions = trip.interruptions + if interrupts { 1 } else { 0 }
        next.add(Trip { room, last: thread, interruptions, steps })
      }
    }

    latest = next.keys()
  }

  all
}

pub shared type Walker { maze: Maze, pub room: Size = 0 }

pub fn Walker.new(maze: Maze) -> Walker { Walker { maze } }

pub Walker is Exercise {
  fn thread_count(self) -> Int { @maze.rooms[0].doors.size }

  fn reset(edit self) { @room = 0 }

  fn describe(self, thread: Thread) -> Description {
    door = @maze.rooms[@room].doors[thread]
    Description {
      writes: if @maze.names_a_variable { copy "room".bytes } else { [] },
      is_blocked: door is :blocked,
      is_finished: door is :finished,
    }
  }

  fn step(edit self, thread: Thread) {
    if @maze.rooms[@room].is_bad { panic("went past a failure") }
    :to(target) = @maze.rooms[@room].doors[thread] else panic("stepped a thread that can't move")
    @room = target
  }

  fn check_step(self) -> List<u8>? {
    if @maze.rooms[@room].is_bad { "room {@room} is bad".into_bytes() } else { none }
  }

  fn check_end(self) -> List<u8>? { none }

  fn state(self) -> List<u8> {
    shown = if @maze.disguise is some((room, other)) and room == @room { other } else { @room }
    if @maze.gives_size { copy u32(shown).le_bytes()[..] } else { [] }
  }

  fn runs_forever(self) -> Bool { @maze.runs_forever }
}

// Without this, a change to the generator could leave the other tests with nothing hard to find.
test "some mazes take an interruption to fail, and some to reach a livelock" {
  mazes = List.filled_by(200, seed => Maze.generate(u64(seed)))
  wants_livelock = each(false, true)
  expect 5 <= mazes.count(maze => {
    goals = List.filled_by(maze.rooms.size, room => {
      if wants_livelock { maze.is_livelock(room) } else { maze.is_failure(room) }
    })

    trips = maze.trips().filter(trip => goals[trip.room])
    not trips.is_empty() and trips.all(trip => trip.interruptions > 0)
  })
}

test "some endless mazes get stuck, and some have a thread that's only blocked for a while" {
  mazes = List.filled_by(200, seed => Maze.generate_endless(u64(seed)))
  wants_stuck = each(false, true)
  expect 5 <= mazes.count(maze => {
    maze.distances(0).any((room, _) => {
      maze.is_endless(room)
        and maze.is_stuck(room) == wants_stuck
        and maze.stuck_threads(room).size < maze.rooms[room].doors.count(door => door is :blocked)
    })
  })
}
