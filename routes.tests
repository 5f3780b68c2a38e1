import ./exercise { Exercise }
import ./maze { Maze, Walker }
import ./run { Run }

fn nodes_of(maze: Maze) -> List<Node> {
  List.filled_by(maze.rooms.size, room => Node {
    ending: :unfinished,
    checksum: 0,
    ready: maze.exits(room).map(exit => exit.0),
    targets: maze.exits(room).map(exit => Size(exit.1)),
  })
}

test "a shorter schedule with more interruptions stands in for one that's too long" {
  nodes = nodes_of(Maze.of([[1, -1], [2, 3], [3, -1], [-1, -1]]))
  is_goal = [false, false, false, true]
  expect Routes.to(is_goal, nodes, 1).fewest_interruptions(is_goal) == 0
  expect Routes.to(is_goal, nodes, 3).simplest == [0, 0, 0]
  expect Routes.to(is_goal, nodes, 2).simplest == [0, 1]
  expect Routes.to(is_goal, nodes, 1).simplest is none
}

test "the simplest route to each room is the best of all its schedules" (seed: u64) {
  set_time_limit(120s)
  max_steps = each(1..=8)
  maze = Maze.generate(seed)
  nodes = nodes_of(maze)
  all_trips = maze.trips()
  for room in 0..maze.rooms.size {
    is_goal = List.filled_by(maze.rooms.size, it => it == room)
    routes = Routes.to(is_goal, nodes, max_steps)
    trips = all_trips.filter(it => it.room == room).map(it => (it.interruptions, it.steps))
    expect routes.fewest_interruptions(is_goal) == trips.map(it => it.0).min()

    best = trips.filter(it => it.1 <= max_steps).min()
    schedule = routes.simplest else {
      expect best is none
      continue
    }

    with Exercise = Walker(maze) {
      expect best == (Int(Run.replay(schedule).interruptions()), schedule.size)
      expect Exercise.room == room
    }
  }
}
