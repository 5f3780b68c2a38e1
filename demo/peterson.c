// Peterson's lock. A thread spins while the other wants to go in and has the turn.
#include "peterson.h"

#include "exercises.h"

static void reset(void *state) { *(Lock *)state = (Lock){0}; }

static NextStep describe(const void *state, int thread) {
  const char *mine = thread == 0 ? "flag[0]" : "flag[1]";
  const char *theirs = thread == 0 ? "flag[1]" : "flag[0]";
  switch (((const Lock *)state)->line[thread]) {
    case RAISE: return (NextStep){.label = "flag[me] = 1", .writes = mine};
    case GIVE_WAY: return (NextStep){.label = "turn = other", .writes = "turn"};
    case TEST_FLAG: return (NextStep){.label = "if (!flag[other]) go in", .reads = theirs};
    case TEST_TURN: return (NextStep){.label = "if (turn == other) retry", .reads = "turn"};
    case ENTER: return (NextStep){.label = "inside++", .reads = "inside", .writes = "inside"};
    case LEAVE: return (NextStep){.label = "inside--", .reads = "inside", .writes = "inside"};
    case LOWER: return (NextStep){.label = "flag[me] = 0", .writes = mine};
    default: return (NextStep){.is_finished = true};
  }
}

static void step(void *state, int thread) {
  Lock *lock = state;
  int other = 1 - thread;
  switch (lock->line[thread]++) {
    case RAISE: lock->flag[thread] = 1; break;
    case GIVE_WAY: lock->turn = other; break;
    case TEST_FLAG:
      if (!lock->flag[other]) lock->line[thread] = ENTER;
      break;
    case TEST_TURN:
      if (lock->turn == other) lock->line[thread] = TEST_FLAG;
      break;
    case ENTER: lock->inside++; break;
    case LEAVE: lock->inside--; break;
    case LOWER: lock->flag[thread] = 0; break;
  }
}

static const char *check_step(const void *state) {
  return ((const Lock *)state)->inside == 2 ? "both threads are inside" : NULL;
}

static Lock lock;

const Exercise peterson = {.thread_count = 2, .state = &lock, .state_size = sizeof lock,
                           .reset = reset, .describe = describe, .step = step,
                           .check_step = check_step};
