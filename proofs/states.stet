// Why a visit that has tried every step has seen every state.

part of states

pub proof fn a_complete_visit_misses_nothing(
  nodes: [Node],
  behavior: Behavior,
  start: [Int],
  schedule: [Int],
) {
  require are_complete(nodes), mirrors(nodes, behavior), leads_to(start, 0, nodes, behavior)
  require start.is_prefix_of(schedule), behavior.can_run(schedule)
  decreases schedule.size
  claim any number in 0..nodes.size { leads_to(schedule, number, nodes, behavior) }

  if schedule.size > start.size {
    before = schedule[..schedule.size - 1]
    a_complete_visit_misses_nothing(nodes, behavior, start, before)
  }
}
