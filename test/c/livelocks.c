// Tests exercises that can get to where they never finish.
#include "peterson.h"
#include "support.h"

static reorder_Options defaults;

static void step_for_ever(void *state, int thread) {
  peterson.step(state, thread);
  ((Lock *)state)->line[thread] %= DONE;
}

static void test_petersons_lock_in_a_loop(void) {
  Exercise looping = peterson;
  looping.step = step_for_ever;
  explore(&looping, &defaults);
  EXPECT(fails(reorder_Ending_livelock, 0) && has_schedule(""));

  looping.runs_forever = true;
  explore(&looping, &defaults);
  EXPECT(is_correct(reorder_Basis_every_state) && visited(48, reorder_Visit_complete));
  EXPECT(report.ignores_livelocks && strstr(text, "No livelocks were looked for"));
}

static void test_the_flags(void) {
  explore(&spinning_flags, &defaults);
  EXPECT(fails(reorder_Ending_livelock, 1) && has_schedule("01"));
  EXPECT(visited(27, reorder_Visit_complete) && failure->timeline.waiting.size == 2);
  for (int at = 0; at < 2; at++) {
    reorder_Event waiting = failure->timeline.waiting.data[at];
    EXPECT(waiting.is_spinning && waiting.conflicts.size == 1);
    EXPECT(failure->timeline.events.data[at].conflicts.size == 1);
  }

  Exercise flags = spinning_flags;
  EXPECT(replay(&flags, "01") == reorder_Ending_livelock);
  EXPECT(replay(&flags, "010") == reorder_Ending_livelock);
  EXPECT(replay(&flags, "0") == reorder_Ending_unfinished);
  EXPECT(replay(&flags, "001") == reorder_Ending_unfinished);
  flags.state_size = 0;
  EXPECT(replay(&flags, "01") == reorder_Ending_unfinished);
}

// Both threads take a lock. Thread 0 then spins until `ready` is set, and thread 1 sets it.
typedef struct {
  int lock, ready, line[2];
} Handover;

static void reset_handover(void *state) { *(Handover *)state = (Handover){0}; }

static NextStep describe_handover(const void *state, int thread) {
  const Handover *it = state;
  int line = it->line[thread];
  if (line == 1) return thread == 0 ? (NextStep){.reads = "ready"} : (NextStep){.writes = "ready"};
  return (NextStep){.writes = "lock", .is_blocked = line == 0 && it->lock,
                    .is_finished = line == 3};
}

static void step_handover(void *state, int thread) {
  Handover *it = state;
  if (it->line[thread] != 1) it->lock = !it->lock;
  else if (thread == 1) it->ready = 1;
  else if (!it->ready) return;
  it->line[thread]++;
}

static void test_spinning_under_a_lock(void) {
  Handover state;
  explore(&(Exercise){.thread_count = 2, .state = &state, .state_size = sizeof state,
                      .reset = reset_handover, .describe = describe_handover,
                      .step = step_handover},
          &defaults);
  EXPECT(fails(reorder_Ending_livelock, 0) && has_schedule("0"));
  EXPECT(visited(8, reorder_Visit_complete));

  reorder_EventList waiting = failure->timeline.waiting;
  EXPECT(waiting.size == 2 && waiting.data[0].is_spinning && !waiting.data[1].is_spinning);
}

static int modulus;

static void reset_count(void *state) { *(int *)state = 0; }

static NextStep describe_count(const void *state, int thread) {
  (void)state, (void)thread;
  return (NextStep){.reads = "n", .writes = "n"};
}

static void step_count(void *state, int thread) {
  (void)thread;
  *(int *)state = (*(int *)state + 1) % modulus;
}

static void test_the_largest_livelock(void) {
  int n;
  Exercise count = {.thread_count = 1, .state = &n, .state_size = sizeof n, .reset = reset_count,
                    .describe = describe_count, .step = step_count};
  reorder_Options options = defaults;
  options.max_steps = 2000;

  modulus = 1000;
  explore(&count, &options);
  EXPECT(fails(reorder_Ending_livelock, 0) && has_schedule(""));
  EXPECT(visited(1000, reorder_Visit_complete));
  explore(&count, &defaults);
  EXPECT(is_cut_short(reorder_Limit_max_steps) && visited(101, reorder_Visit_stopped_by_max_steps));
  EXPECT(strstr(text, "max_steps stopped the visit"));

  modulus = 1001;
  explore(&count, &options);
  EXPECT(is_cut_short(reorder_Limit_max_steps) && visited(1001, reorder_Visit_livelock_too_large));
  EXPECT(strstr(text, "too large"));
  EXPECT(strstr(text, "Make the exercise smaller") && !strstr(text, "max_"));
  EXPECT(replay(&count, "") == reorder_Ending_unfinished);
}

// Thread 1 sets x. Thread 0 finishes if it looks before that, and otherwise counts for ever.
typedef struct {
  int x, n, line;
} Latecomer;

static void reset_latecomer(void *state) { *(Latecomer *)state = (Latecomer){0}; }

static NextStep describe_latecomer(const void *state, int thread) {
  const Latecomer *it = state;
  return (NextStep){.is_finished = thread == 1 ? it->x : it->line == 2};
}

static void step_latecomer(void *state, int thread) {
  Latecomer *it = state;
  if (thread == 1) it->x = 1;
  else if (it->line == 0) it->line = it->x ? 1 : 2;
  else it->n = (it->n + 1) % modulus;
}

static void test_a_large_livelock_that_the_runs_skip(void) {
  Latecomer state;
  Exercise late = {.thread_count = 2, .state = &state, .state_size = sizeof state,
                   .reset = reset_latecomer, .describe = describe_latecomer, .step = step_latecomer};
  reorder_Options options = defaults;
  options.max_steps = 2000;

  modulus = 1001;
  for (int has_extra_runs = 1; has_extra_runs >= 0; has_extra_runs--) {
    if (!has_extra_runs) options.max_extra_runs = 0;
    explore(&late, &options);
    EXPECT(is_cut_short(reorder_Limit_max_steps) && report.runs == 2);
    EXPECT(visited(1005, reorder_Visit_livelock_too_large));
    EXPECT(strstr(text, "a livelock that's too large"));
    EXPECT(strstr(text, "Make the exercise smaller") && !strstr(text, "max_"));

    FILE *out = tmpfile();
    EXPECT(out && !exercise_print_report(&late, &options, out));
    fclose(out);
  }

  modulus = 1000;
  explore(&late, &options);
  EXPECT(fails(reorder_Ending_livelock, 0) && has_schedule("10"));
}

int main(int argc, char **argv) {
  defaults = options_for(argc, argv);
  test_petersons_lock_in_a_loop();
  test_the_flags();
  test_spinning_under_a_lock();
  test_the_largest_livelock();
  test_a_large_livelock_that_the_runs_skip();
}
