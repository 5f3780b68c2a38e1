// Tests exercises that are meant to run for ever, in which a thread may be blocked for good.
#include "support.h"

static reorder_Options defaults;

// Threads 0 and 1 each take two locks, and release them in reverse. Thread 2 ticks for ever.
typedef struct {
  int lock[2], line[2];
} Crossing;

static bool is_crossed, starts_again;

static void reset_crossing(void *state) { *(Crossing *)state = (Crossing){0}; }

static int lock_of(int thread, int line) {
  return (line == 1 || line == 2) != (is_crossed && thread == 1);
}

static NextStep describe_crossing(const void *state, int thread) {
  if (thread == 2) return (NextStep){.label = "tick"};
  const Crossing *it = state;
  int line = it->line[thread], lock = lock_of(thread, line);
  return (NextStep){.label = line < 2 ? "lock" : "unlock", .writes = lock ? "b" : "a",
                    .is_blocked = line < 2 && it->lock[lock], .is_finished = line == 4};
}

static void step_crossing(void *state, int thread) {
  if (thread == 2) return;
  Crossing *it = state;
  int line = it->line[thread]++;
  it->lock[lock_of(thread, line)] = line < 2;
  if (starts_again) it->line[thread] %= 4;
}

static Crossing crossing_state;
static const Exercise crossing = {.thread_count = 3, .state = &crossing_state,
                                  .state_size = sizeof crossing_state, .reset = reset_crossing,
                                  .describe = describe_crossing, .step = step_crossing,
                                  .runs_forever = true};

static void test_crossed_locks_beside_a_ticker(void) {
  is_crossed = true;
  for (int again = 0; again < 2; again++) {
    starts_again = again;
    explore(&crossing, &defaults);
    EXPECT(starts_with(text, "Stuck: these threads are blocked for good: 0 1\n"));
    EXPECT(has_schedule("01") && visited(again ? 10 : 19, reorder_Visit_complete));
    EXPECT(fails(reorder_Ending_stuck, 1));

    reorder_IntList stuck = failure->timeline.ending.stuck;
    EXPECT(stuck.size == 2 && stuck.data[0] == 0 && stuck.data[1] == 1);

    reorder_EventList waiting = failure->timeline.waiting;
    EXPECT(waiting.size == 3);
    for (int at = 0; at < 3; at++) EXPECT(waiting.data[at].is_spinning == (at == 2));
    EXPECT(replay(&crossing, "01") == reorder_Ending_stuck);
    EXPECT(replay(&crossing, "012") == reorder_Ending_stuck);
    EXPECT(replay(&crossing, "0") == reorder_Ending_unfinished);
    EXPECT(replay(&crossing, "00") == reorder_Ending_unfinished);
  }

  starts_again = false;
  Exercise unsized = crossing, undeclared = crossing;
  unsized.state_size = 0;
  explore(&unsized, &defaults);
  EXPECT(is_cut_short(reorder_Limit_max_steps));
  undeclared.runs_forever = false;
  explore(&undeclared, &defaults);
  EXPECT(fails(reorder_Ending_livelock, 0));
}

static void test_ordered_locks_beside_a_ticker(void) {
  is_crossed = false;
  for (int again = 0; again < 2; again++) {
    starts_again = again;
    explore(&crossing, &defaults);
    EXPECT(is_correct(reorder_Basis_every_state) && visited(again ? 7 : 16, reorder_Visit_complete));
    EXPECT(strstr(text, "No livelocks were looked for"));
  }
}

// Thread 0 waits for `ready`, which is the whole state. Thread 1 ticks, so it's never set.
static void reset_ready(void *state) { *(int *)state = 0; }

static NextStep describe_spinner(const void *state, int thread) {
  (void)state;
  return (NextStep){.reads = thread == 0 ? "ready" : NULL};
}

static NextStep describe_waiter(const void *state, int thread) {
  NextStep next = describe_spinner(state, thread);
  next.is_blocked = thread == 0 && !*(const int *)state;
  return next;
}

static void step_in_place(void *state, int thread) { (void)state, (void)thread; }

static void test_waiting_for_what_never_comes(void) {
  int ready;
  Exercise waiter = {.thread_count = 2, .state = &ready, .state_size = sizeof ready,
                     .reset = reset_ready, .describe = describe_waiter, .step = step_in_place,
                     .runs_forever = true};
  explore(&waiter, &defaults);
  EXPECT(starts_with(text, "Stuck: these threads are blocked for good: 0\n"));
  EXPECT(has_schedule("") && visited(1, reorder_Visit_complete));

  waiter.describe = describe_spinner;
  explore(&waiter, &defaults);
  EXPECT(is_correct(reorder_Basis_every_state) && visited(1, reorder_Visit_complete));
}

// In the rest, a thread has a letter for each of its steps, and a * makes it start again. A waiter is
// blocked until `ready` is set, which it never is.
#define WAITER "w"

static const char *const *threads;
static bool is_tock;  // This lies outside the state.
static int modulus;

typedef struct {
  int open, n, line[11];
} Gate;

static void reset_gate(void *state) {
  *(Gate *)state = (Gate){0};
  is_tock = false;
}

static NextStep describe_gate(const void *state, int thread) {
  const Gate *gate = state;
  switch (threads[thread][gate->line[thread]]) {
    case 'w': return (NextStep){.label = "wait", .reads = "ready", .is_blocked = true};
    case '.': return (NextStep){.label = "idle"};
    case '1': return (NextStep){.label = "open = 1", .writes = "open"};
    case '0': return (NextStep){.label = "open = 0", .writes = "open"};
    case 'c': return (NextStep){.label = "close", .reads = "open", .writes = "open",
                                .is_blocked = !gate->open};
    case 'n': return (NextStep){.label = "n = open", .reads = "open", .writes = "n"};
    case '+': return (NextStep){.label = "n++", .reads = "n", .writes = "n"};
    case 't': return (NextStep){.label = is_tock ? "tock" : "tick"};
    default: return (NextStep){.is_finished = true};
  }
}

static void step_gate(void *state, int thread) {
  Gate *gate = state;
  switch (threads[thread][gate->line[thread]++]) {
    case '1': gate->open = 1; break;
    case '0':
    case 'c': gate->open = 0; break;
    case 'n': gate->n = gate->open; break;
    case '+': gate->n = (gate->n + 1) % modulus; break;
    case 't': is_tock = !is_tock; break;
  }

  if (threads[thread][gate->line[thread]] == '*') gate->line[thread] = 0;
}

static Exercise gate_of(const char *const *code) {
  static Gate gate;
  Exercise exercise = {.state = &gate, .state_size = sizeof gate, .reset = reset_gate,
                       .describe = describe_gate, .step = step_gate, .runs_forever = true};
  threads = code;
  while (code[exercise.thread_count]) exercise.thread_count++;
  return exercise;
}

#define GATE_OF(...) gate_of((const char *const[]){__VA_ARGS__, NULL})

// The options last until the next call.
static const reorder_Options *one_run_of(int64_t max_steps) {
  static reorder_Options options = {.max_runs = 1, .max_extra_runs = 0, .max_states = 100000};
  options.max_steps = max_steps;
  return &options;
}

static void test_a_thread_that_is_only_blocked_for_now_is_not_listed(void) {
  Exercise gate = GATE_OF(WAITER, "c*", "1*");
  explore(&gate, one_run_of(100));
  EXPECT(starts_with(text, "Stuck: these threads are blocked for good: 0\n"));
  EXPECT(has_schedule("") && visited(2, reorder_Visit_complete) && strstr(text, "close (blocked)"));

  EXPECT(replay(&gate, "2") == reorder_Ending_stuck && strstr(text, "close (spinning)"));
  EXPECT(starts_with(text, "Stuck: these threads are blocked for good: 0\n"));
}

static void test_thread_10_comes_after_thread_2(void) {
  Exercise gate = GATE_OF(".*", "..", WAITER, "", "", "", "", "", "", "", WAITER);
  explore(&gate, one_run_of(100));
  EXPECT(starts_with(text, "Stuck: these threads are blocked for good: 2 10\n"));
  EXPECT(has_schedule("11") && visited(3, reorder_Visit_complete));
  EXPECT(failure->threads_left_out.size == 0 && failure->steps_left_out == 0);
  EXPECT(strstr(text, "\nstep  thread 0         thread 1  thread 2        thread 10       accesses\n"));
  EXPECT(replay(&gate, "1") == reorder_Ending_unfinished);
}

static const char *check_gate(const void *state) {
  return ((const Gate *)state)->n == 1 ? "n is 1" : NULL;
}

static void test_a_failed_check_comes_before_a_simpler_stuck_state(void) {
  Exercise gate = GATE_OF(WAITER, "10", "n*");
  gate.check_step = check_gate;
  explore(&gate, one_run_of(100));
  EXPECT(fails(reorder_Ending_failed_check, 1) && has_schedule("12"));
  EXPECT(visited(4, reorder_Visit_complete));
  EXPECT(replay(&gate, "11") == reorder_Ending_stuck && replayed.interruptions == 0);

  gate.check_step = NULL;
  explore(&gate, one_run_of(100));
  EXPECT(fails(reorder_Ending_stuck, 0) && has_schedule("11") && visited(5, reorder_Visit_complete));
}

static void test_the_largest_stuck_state(void) {
  Exercise gate = GATE_OF(WAITER, "+*");
  modulus = 1000;
  explore(&gate, one_run_of(2000));
  EXPECT(fails(reorder_Ending_stuck, 0) && has_schedule("") && visited(1000, reorder_Visit_complete));
  explore(&gate, one_run_of(100));
  EXPECT(is_cut_short(reorder_Limit_max_steps) && visited(101, reorder_Visit_stopped_by_max_steps));

  modulus = 1001;
  explore(&gate, one_run_of(2000));
  EXPECT(is_cut_short(reorder_Limit_max_steps) && strstr(text, "Make the exercise smaller."));
  EXPECT(strstr(text, "The visit of 1,001 states found a stuck state that's too large to show"));
  EXPECT(replay(&gate, "") == reorder_Ending_unfinished);
}

static void test_looking_for_a_stuck_state_notices_hidden_state(void) {
  Exercise gate = GATE_OF(WAITER, "t*");
  EXPECT(refusal(&gate, one_run_of(100)).kind == reorder_Problem_hidden_state);

  reorder_TimelineOrProblem result = exercise_replay(&gate, NULL, 0);
  EXPECT(result.kind == reorder_TimelineOrProblem_failed);
  EXPECT(result.failed.kind == reorder_Problem_hidden_state);

  gate.state_size = 0;
  EXPECT(replay(&gate, "") == reorder_Ending_unfinished);
}

int main(int argc, char **argv) {
  defaults = options_for(argc, argv);
  test_crossed_locks_beside_a_ticker();
  test_ordered_locks_beside_a_ticker();
  test_waiting_for_what_never_comes();
  test_a_thread_that_is_only_blocked_for_now_is_not_listed();
  test_thread_10_comes_after_thread_2();
  test_a_failed_check_comes_before_a_simpler_stuck_state();
  test_the_largest_stuck_state();
  test_looking_for_a_stuck_state_notices_hidden_state();
}
