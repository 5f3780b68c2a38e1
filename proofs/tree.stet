// Why a tree that's clear says something about every schedule.

part of tree

// If nothing is skipped, each schedule that can run is a point of the tree.
proof fn every_schedule_is_a_point(tree: Tree, schedule: [Int]) {
  require not tree.skips_equivalent, tree.is_clear(Point {}), tree.behavior.can_run(schedule)
  require tree.allows(tree.behavior.interruptions(schedule))
  decreases schedule.size
  claim tree.is_clear(Point { schedule })
  claim not tree.behavior.state_after(schedule).is_failure()

  if schedule.last() is some(thread) {
    parent = Point { schedule: schedule[..schedule.size - 1] }
    every_schedule_is_a_point(tree, parent.schedule)
    unfold tree.is_clear(parent)
    prove tree.candidates(parent).has(thread)
    if tree.candidates(parent).find(thread) is some(rank) {
      prove tree.child(parent, rank) == Point { schedule }
    }
  }

  unfold tree.is_clear(Point { schedule })
}
