// Each thread raises its flag, and spins until the other's is down. If both raise theirs first, they
// spin for ever.
#include "exercises.h"

enum { RAISE, SPIN, ENTER, LEAVE, LOWER, DONE };

typedef struct {
  int flag[2], inside;
  int line[2];
} Flags;

static void reset(void *state) { *(Flags *)state = (Flags){0}; }

static NextStep describe(const void *state, int thread) {
  const char *mine = thread == 0 ? "flag[0]" : "flag[1]";
  const char *theirs = thread == 0 ? "flag[1]" : "flag[0]";
  switch (((const Flags *)state)->line[thread]) {
    case RAISE: return (NextStep){.label = "flag[me] = 1", .writes = mine};
    case SPIN: return (NextStep){.label = "while (flag[other])", .reads = theirs};
    case ENTER: return (NextStep){.label = "inside++", .reads = "inside", .writes = "inside"};
    case LEAVE: return (NextStep){.label = "inside--", .reads = "inside", .writes = "inside"};
    case LOWER: return (NextStep){.label = "flag[me] = 0", .writes = mine};
    default: return (NextStep){.is_finished = true};
  }
}

static void step(void *state, int thread) {
  Flags *flags = state;
  switch (flags->line[thread]++) {
    case RAISE: flags->flag[thread] = 1; break;
    case SPIN:
      if (flags->flag[1 - thread]) flags->line[thread] = SPIN;
      break;
    case ENTER: flags->inside++; break;
    case LEAVE: flags->inside--; break;
    case LOWER: flags->flag[thread] = 0; break;
  }
}

static const char *check_step(const void *state) {
  return ((const Flags *)state)->inside == 2 ? "both threads are inside" : NULL;
}

static Flags flags;

const Exercise spinning_flags = {.thread_count = 2, .state = &flags, .state_size = sizeof flags,
                                 .reset = reset, .describe = describe, .step = step,
                                 .check_step = check_step};
