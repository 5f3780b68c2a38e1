// Why looking an access up by its variable gives the same marks as comparing every pair of steps.

part of timeline

proof fn looking_up_marks_rightly(uses: Uses, moves: [Move], events: [Event]) {
  require lists_just(uses, moves), shows(events, moves)
  require every event in events {
    every access: Access {
      event.conflicts.has(access)
        == (event.step.accesses.has(access) and lists_a_rival(uses, event.thread, access))
    }
  }

  claim has_right_marks(events)

  prove every thread: Thread {
    every access: Access {
      lists_a_rival(uses, thread, access) == is_contested(access, thread, events)
    }
  } by {
    a_listed_rival_is_a_real_one(uses, moves, events, thread, access)
  }
}

proof fn a_listed_rival_is_a_real_one(
  uses: Uses,
  moves: [Move],
  events: [Event],
  thread: Thread,
  access: Access,
) {
  require lists_just(uses, moves), shows(events, moves)
  claim lists_a_rival(uses, thread, access) == is_contested(access, thread, events)
}
