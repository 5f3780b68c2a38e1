// Tests exercises that are meant to run for ever, in which a thread may be blocked for good.
#include "support.h"

static reorder_Options defaults;

// Threads 0 and 1 each take two locks, and release them in reverse. Thread 2 ticks for ever.
typedef struct {
  int lock[2], line[2];
} Crossing;

static bool is_crossed, starts_again;

static void reset_crossing(void *state) { *(Crossing *)state = (Crossing){0}; }

static int lock_of(int thread, int line) {
  return (line == 1 || line == 2) != (is_crossed && thread == 1);
}

static NextStep describe_crossing(const void *state, int thread) {
  if (thread == 2) return (NextStep){.label = "tick"};
  const Crossing *it = state;
  int line = it->line[thread], lock = lock_of(thread, line);
  return (NextStep){.label = line < 2 ? "lock" : "unlock", .writes = lock ? "b" : "a",
                    .is_blocked = line < 2 && it->lock[lock], .is_finished = line == 4};
}

static void step_crossing(void *state, int thread) {
  if (thread == 2) return;
  Crossing *it = state;
  int line = it->line[thread]++;
  it->lock[lock_of(thread, line)] = line < 2;
  if (starts_again) it->line[thread] %= 4;
}

static Crossing crossing_state;
static const Exercise crossing = {.thread_count = 3, .state = &crossing_state,
                                  .state_size = sizeof crossing_state, .reset = reset_crossing,
                                  .describe = describe_crossing, .step = step_crossing,
                                  .runs_forever = true};

static void test_crossed_locks_beside_a_ticker(void) {
  is_crossed = true;
  for (int again = 0; again < 2; again++) {
    starts_again = again;
    explore(&crossing, &defaults);
    EXPECT(starts_with(text, "Stuck: these threads are blocked for good: 0 1\n"));
    EXPECT(has_schedule("01") && visited(again ? 10 : 19, reorder_Visit_complete));
    EXPECT(fails(reorder_Ending_stuck, 1));

    reorder_IntList stuck = failure->timeline.ending.stuck;
    EXPECT(stuck.size == 2 && stuck.data[0] == 0 && stuck.data[1] == 1);

    reorder_EventList waiting = failure->timeline.waiting;
    EXPECT(waiting.size == 3);
    for (int at = 0; at < 3; at++) EXPECT(waiting.data[at].is_spinning == (at == 2));
    EXPECT(replay(&crossing, "01") == reorder_Ending_stuck);
    EXPECT(replay(&crossing, "012") == reorder_Ending_stuck);
    EXPECT(replay(&crossing, "0") == reorder_Ending_unfinished);
    EXPECT(replay(&crossing, "00") == reorder_Ending_unfinished);
  }

  starts_again = false;
  Exercise unsized = crossing, undeclared = crossing;
  unsized.state_size = 0;
  explore(&unsized, &defaults);
  EXPECT(is_cut_short(reorder_Limit_max_steps));
  undeclared.runs_forever = false;
  explore(&undeclared, &defaults);
  EXPECT(fails(reorder_Ending_livelock, 0));
}

static void test_ordered_locks_beside_a_ticker(void) {
  is_crossed = false;
  for (int again = 0; again < 2; again++) {
    starts_again = again;
    explore(&crossing, &defaults);
    EXPECT(is_correct(reorder_Basis_every_state) && visited(again ? 7 : 16, reorder_Visit_complete));
    EXPECT(strstr(text, "No livelocks were looked for"));
  }
}

// Thread 0 waits for `ready`, which is the whole state. Thread 1 ticks, so it's never set.
static void reset_ready(void *state) { *(int *)state = 0; }

static NextStep describe_spinner(const void *state, int thread) {
  (void)state;
  return (NextStep){.reads = thread == 0 ? "ready" : NULL};
}

static NextStep describe_waiter(const void *state, int thread) {
  NextStep next = describe_spinner(state, thread);
  next.is_blocked = thread == 0 && !*(const int *)state;
  return next;
}

static void step_in_place(void *state, int thread) { (void)state, (void)thread; }

static void test_waiting_for_what_never_comes(void) {
  int ready;
  Exercise waiter = {.thread_count = 2, .state = &ready, .state_size = sizeof ready,
                     .reset = reset_ready, .describe = describe_waiter, .step = step_in_place,
                     .runs_forever = true};
  explore(&waiter, &defaults);
  EXPECT(starts_with(text, "Stuck: these threads are blocked for good: 0\n"));
  EXPECT(has_schedule("") && visited(1, reorder_Visit_complete));

  waiter.describe = describe_spinner;
  explore(&waiter, &defaults);
  EXPECT(is_correct(reorder_Basis_every_state) && visited(1, reorder_Visit_complete));
}

int main(int argc, char **argv) {
  defaults = options_for(argc, argv);
  test_crossed_locks_beside_a_ticker();
  test_ordered_locks_beside_a_ticker();
  test_waiting_for_what_never_comes();
}
