// Why a tree that's clear says something about every schedule.

part of tree

// If nothing is skipped, each schedule that can run is a point of the tree.
proof fn every_schedule_is_a_point(tree: Tree, schedule: [Int]) {
  require not tree.skips_equivalent, tree.is_clear(Point {}), tree.behavior.can_run(schedule)
  require tree.allows(tree.behavior.interruptions(schedule))
  decreases schedule.size
  claim tree.is_clear(Point { schedule })
  claim not tree.behavior.state_after(schedule).is_failure()

  if schedule.last() is some(thread) {
    parent = Point { schedule: schedule[..schedule.size - 1] }
    every_schedule_is_a_point(tree, parent.schedule)
  }
}

// Says that some failure is at most this many steps away.
spec fn can_fail(behavior: Behavior, state: State, steps: Int) -> Bool {
  opaque

  decreases steps

  state.is_failure()
    or (steps > 0 and any thread in 0..state.threads.size {
      can_move(state.threads, thread)
        and can_fail(behavior, behavior.step(state, thread), steps - 1)
    })
}

spec fn leads_to_a_failure(behavior: Behavior, state: State, thread: Int, steps: Int) -> Bool {
  steps > 0
    and can_move(state.threads, thread)
    and can_fail(behavior, behavior.step(state, thread), steps - 1)
}

proof fn the_start_can_fail(behavior: Behavior, schedule: [Int], steps: Int) {
  require behavior.can_run(schedule),
    steps >= 0,
    can_fail(behavior, behavior.state_after(schedule), steps)
  decreases schedule.size
  claim can_fail(behavior, behavior.state_after([]), schedule.size + steps)

  if schedule.last() is some(thread) {
    before = schedule[..schedule.size - 1]
    the_start_can_fail(behavior, before, steps + 1)
  }
}

// This is why sleep sets miss nothing, since no thread is asleep at the start. Take the first
// candidate that leads to a failure. Its child is clear, so by induction some thread that's asleep
// there leads to one too. Their steps can be swapped, so that thread also leads to one from here.
// It can't be an earlier candidate, so it was already asleep.
proof fn only_a_sleeper_leads_to_a_failure(tree: Tree, point: Point, steps: Int) {
  spec behavior = tree.behavior
  spec state = behavior.state_after(point.schedule)

  require tree.is_clear(point), tree.max_interruptions is none, can_fail(behavior, state, steps)
  require if tree.skips_equivalent { behavior.is_described_truly() } else { point.asleep.size == 0 }
  decreases steps

  claim any sleeper in point.asleep { leads_to_a_failure(behavior, state, sleeper, steps) }

  unfold can_fail(behavior, state, steps)
  candidates = tree.candidates(point)
  if candidates.find_where(it => leads_to_a_failure(behavior, state, it, steps)) is some(rank) {
    mover = candidates[rank]
    child = tree.child(point, rank)
    next = behavior.step(state, mover)
    only_a_sleeper_leads_to_a_failure(tree, child, steps - 1)
    if child.asleep.first_where(it => leads_to_a_failure(behavior, next, it, steps - 1))
        is some(sleeper) {
      // It was either asleep already, or passed over for the mover.
      prove point.asleep.has(sleeper) or candidates[..rank].has(sleeper)
      a_sleeper_can_go_first(behavior, point.schedule, mover, sleeper, steps)
    }
  }
}

proof fn a_sleeper_can_go_first(
  behavior: Behavior,
  schedule: [Int],
  mover: Int,
  sleeper: Int,
  steps: Int,
) {
  spec state = behavior.state_after(schedule)
  spec next = behavior.step(state, mover)

  require behavior.is_described_truly(), are_swappable(state.threads, sleeper, mover)
  require not state.is_failure(), not next.is_failure()
  require leads_to_a_failure(behavior, state, mover, steps)
  require leads_to_a_failure(behavior, next, sleeper, steps - 1)

  claim leads_to_a_failure(behavior, state, sleeper, steps)
}
