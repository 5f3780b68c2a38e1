// The tree of all the orders that a search has to try. It's only for claims, and isn't built.

part proofs/tree

import ./agenda { Branch, Choice }
import ./behavior { Behavior, State }
import ./run { Next, are_swappable, can_move }

pub spec data Tree {
  behavior: Behavior,
  skips_equivalent: Bool,
  max_steps: Int,
  max_interruptions: Int?,
}

// The steps that have been taken since the reset, and the threads that are then asleep.
pub spec data Point { schedule: List<Int> = [], asleep: List<Int> = [] }

pub spec fn Tree.allows(self, interruptions: Int) -> Bool {
  if @max_interruptions is some(most) { interruptions <= most }
}

// Returns the threads that can move and are awake, with the one that's running first.
pub spec fn ranked(threads: [Next], running: Int?, asleep: [Int]) -> [Int] {
  claim every thread: Int {
    result.has(thread)
      == (running == thread or (can_move(threads, thread) and not asleep.has(thread)))
  }

  others = range_list(0, threads.size)
    .filter(thread => can_move(threads, thread) and running != thread and not asleep.has(thread))

  if running is some(thread) { [thread] + others } else { others }
}

pub spec fn Tree.candidates(self, point: Point) -> [Int] {
  threads = @behavior.state_after(point.schedule).threads
  ranked(threads, @behavior.running(point.schedule), point.asleep)
}

pub spec fn sleepers_after(sleepers: [Int], mover: Int, threads: [Next]) -> [Int] {
  sleepers.filter(thread => are_swappable(threads, thread, mover))
}

// Returns where the candidate with this rank leads.
pub spec fn Tree.child(self, point: Point, rank: Int) -> Point {
  candidates = @candidates(point)
  thread = candidates.get(rank) else return point
  threads = @behavior.state_after(point.schedule).threads
  asleep = sleepers_after(point.asleep + candidates[..rank], thread, threads)
  Point {
    schedule: point.schedule + [thread],
    asleep: if @skips_equivalent { asleep } else { point.asleep },
  }
}

// Says that no order at or below a point fails or is too long, leaving out those with more
// interruptions than the tree allows.
pub spec fn Tree.is_clear(self, point: Point) -> Bool {
  opaque

  decreases @max_steps - point.schedule.size

  if not @allows(@behavior.interruptions(point.schedule)) { return true }
  if @behavior.state_after(point.schedule).is_failure() { return false }
  every rank in 0..@candidates(point).size {
    point.schedule.size < @max_steps and @is_clear(@child(point, rank))
  }
}

// Returns where a run that makes these choices is after some steps.
pub spec fn Tree.point_at(self, choices: [Choice], steps: Int) -> Point {
  decreases steps

  if steps <= 0 { return Point {} }
  if choices.last() is some(choice) and choice.step == steps - 1 {
    @child(@point_at(choices[..choices.size - 1], steps - 1), choice.rank)
  } else {
    @child(@point_at(choices, steps - 1), 0)
  }
}

// Returns the point just after a branch's last choice. The branch stands for all that's below it.
pub spec fn Tree.top_of(self, branch: Branch) -> Point {
  opaque

  choice = branch.choices.last() else return Point {}
  @point_at(branch.choices, choice.step + 1)
}

pub spec fn Tree.is_counted_rightly(self, branch: Branch) -> Bool {
  branch.interruptions == @behavior.interruptions(@top_of(branch).schedule)
}

// Returns the tree of all the orders that have fewer interruptions than this.
pub spec fn Tree.with_fewer(behavior: Behavior, interruptions: Int, max_steps: Int) -> Tree {
  Tree { behavior, skips_equivalent: false, max_steps, max_interruptions: interruptions - 1 }
}

pub proof fn no_simpler_failure_is_missed(behavior: Behavior, interruptions: Int, max_steps: Int) {
  spec tree = Tree.with_fewer(behavior, interruptions, max_steps)
  claim if tree.is_clear(Point {}) { behavior.never_fails_with_fewer(interruptions) } by {
    prove every schedule: List<Int> {
      if behavior.can_run(schedule) and behavior.interruptions(schedule) < interruptions {
        not behavior.fails_on(schedule)
      }
    } by {
      every_schedule_is_a_point(tree, schedule)
    }
  }
}

pub proof fn a_clear_tree_has_no_failure(tree: Tree) {
  require tree.is_clear(Point {}), tree.max_interruptions is none
  require not tree.skips_equivalent or tree.behavior.is_described_truly()
  claim tree.behavior.never_fails()

  prove every schedule: List<Int> { not tree.behavior.fails_on(schedule) } by {
    the_start_can_fail(tree.behavior, schedule, 0)
    only_a_sleeper_leads_to_a_failure(tree, Point {}, schedule.size)
  }
}
