// Tests exercises that give their state's size, by a report's fields and by its text.
#include <sys/mman.h>

#include "peterson.h"
#include "support.h"
#include "wallet.h"

static reorder_Options defaults;

static void test_petersons_lock(void) {
  EXPECT(peterson.state_size == sizeof(Lock));
  explore(&peterson, &defaults);
  EXPECT(is_correct(reorder_Basis_every_state) && visited(58, reorder_Visit_complete));
  EXPECT(!report.ignores_livelocks);

  reorder_Options options = defaults;
  EXPECT(options.max_states == 100000);
  options.max_states = 58;
  explore(&peterson, &options);
  EXPECT(is_correct(reorder_Basis_every_state) && visited(58, reorder_Visit_complete));

  Exercise resized = peterson;
  resized.state_size = 0;
  explore(&resized, &defaults);
  EXPECT(is_cut_short(reorder_Limit_max_steps) && visited(0, reorder_Visit_not_made));
  char *unvisited = strdup(text);

  options.max_states = 57;
  explore(&peterson, &options);
  EXPECT(is_cut_short(reorder_Limit_max_steps) && visited(57, reorder_Visit_stopped_by_max_states));
  size_t advice_at = strstr(unvisited, "Raise") - unvisited;
  EXPECT(!strncmp(text, unvisited, advice_at) && strstr(text, "max_states stopped the visit"));
  EXPECT(strstr(text, "Raise max_states") == text + advice_at);

  options.max_states = 0;
  explore(&peterson, &options);
  EXPECT(visited(0, reorder_Visit_not_made) && strcmp(text, unvisited) == 0);
  free(unvisited);

  options.max_states = -1;
  EXPECT(refusal(&peterson, &options).kind == reorder_Problem_bad_limit);
  resized.state_size = offsetof(Lock, line);
  EXPECT(refusal(&resized, &defaults).kind == reorder_Problem_hidden_state);
}

static void reset_swapped(void *state) { *(Lock *)state = (Lock){.line = {GIVE_WAY, GIVE_WAY}}; }

static void step_swapped(void *state, int thread) {
  int *line = &((Lock *)state)->line[thread], taken = *line;
  peterson.step(state, thread);
  if (taken == GIVE_WAY) *line = RAISE;
  if (taken == RAISE) *line = TEST_FLAG;
}

static void test_petersons_lock_with_two_steps_swapped(void) {
  Exercise swapped = peterson;
  swapped.reset = reset_swapped;
  swapped.step = step_swapped;
  explore(&swapped, &defaults);
  EXPECT(fails(reorder_Ending_failed_check, 2) && has_schedule("011110000"));
  EXPECT(((Lock *)swapped.state)->inside == 2);
}

static void step_for_ever(void *state, int thread) {
  peterson.step(state, thread);
  ((Lock *)state)->line[thread] %= DONE;
}

static void test_petersons_lock_in_a_loop(void) {
  Exercise looping = peterson;
  looping.step = step_for_ever;
  explore(&looping, &defaults);
  EXPECT(fails(reorder_Ending_livelock, 0) && has_schedule(""));

  looping.runs_forever = true;
  explore(&looping, &defaults);
  EXPECT(is_correct(reorder_Basis_every_state) && visited(48, reorder_Visit_complete));
  EXPECT(report.ignores_livelocks && strstr(text, "No livelocks were looked for"));
}

static void test_the_flags(void) {
  explore(&spinning_flags, &defaults);
  EXPECT(fails(reorder_Ending_livelock, 1) && has_schedule("01"));
  EXPECT(visited(27, reorder_Visit_complete) && failure->timeline.waiting.size == 2);
  for (int at = 0; at < 2; at++) {
    reorder_Event waiting = failure->timeline.waiting.data[at];
    EXPECT(waiting.is_spinning && waiting.conflicts.size == 1);
    EXPECT(failure->timeline.events.data[at].conflicts.size == 1);
  }

  Exercise flags = spinning_flags;
  EXPECT(replay(&flags, "01") == reorder_Ending_livelock);
  EXPECT(replay(&flags, "010") == reorder_Ending_livelock);
  EXPECT(replay(&flags, "0") == reorder_Ending_unfinished);
  EXPECT(replay(&flags, "001") == reorder_Ending_unfinished);
  flags.state_size = 0;
  EXPECT(replay(&flags, "01") == reorder_Ending_unfinished);
}

// Both threads take a lock. Thread 0 then spins until `ready` is set, and thread 1 sets it.
typedef struct {
  int lock, ready, line[2];
} Handover;

static void reset_handover(void *state) { *(Handover *)state = (Handover){0}; }

static NextStep describe_handover(const void *state, int thread) {
  const Handover *it = state;
  int line = it->line[thread];
  if (line == 1) return thread == 0 ? (NextStep){.reads = "ready"} : (NextStep){.writes = "ready"};
  return (NextStep){.writes = "lock", .is_blocked = line == 0 && it->lock,
                    .is_finished = line == 3};
}

static void step_handover(void *state, int thread) {
  Handover *it = state;
  if (it->line[thread] != 1) it->lock = !it->lock;
  else if (thread == 1) it->ready = 1;
  else if (!it->ready) return;
  it->line[thread]++;
}

static void test_spinning_under_a_lock(void) {
  Handover state;
  explore(&(Exercise){.thread_count = 2, .state = &state, .state_size = sizeof state,
                      .reset = reset_handover, .describe = describe_handover,
                      .step = step_handover},
          &defaults);
  EXPECT(fails(reorder_Ending_livelock, 0) && has_schedule("0"));
  EXPECT(visited(8, reorder_Visit_complete));

  reorder_EventList waiting = failure->timeline.waiting;
  EXPECT(waiting.size == 2 && waiting.data[0].is_spinning && !waiting.data[1].is_spinning);
}

typedef struct {
  char fork[7], line[7];
} Table;

static void reset_table(void *state) { *(Table *)state = (Table){0}; }

static int fork_of(int thread, int line) { return (thread + line % 2) % 7; }

static NextStep describe_table(const void *state, int thread) {
  static const char *const names[] = {"f0", "f1", "f2", "f3", "f4", "f5", "f6"};
  const Table *table = state;
  int line = table->line[thread], fork = fork_of(thread, line);
  if (line == 2) return (NextStep){.label = "eat"};
  return (NextStep){.label = line < 2 ? "lock" : "unlock", .writes = names[fork],
                    .is_blocked = line < 2 && table->fork[fork], .is_finished = line == 5};
}

static void step_table(void *state, int thread) {
  Table *table = state;
  int line = table->line[thread]++;
  if (line != 2) table->fork[fork_of(thread, line)] = line < 2;
}

static void test_seven_philosophers(void) {
  Table state;
  explore(&(Exercise){.thread_count = 7, .state = &state, .state_size = sizeof state,
                      .reset = reset_table, .describe = describe_table, .step = step_table},
          &defaults);
  EXPECT(fails(reorder_Ending_deadlock, 1) && has_schedule("0654321"));
  EXPECT(visited(61183, reorder_Visit_complete));
}

static int modulus;

static void reset_count(void *state) { *(int *)state = 0; }

static NextStep describe_count(const void *state, int thread) {
  (void)state, (void)thread;
  return (NextStep){.reads = "n", .writes = "n"};
}

static void step_count(void *state, int thread) {
  (void)thread;
  *(int *)state = (*(int *)state + 1) % modulus;
}

static void test_the_largest_livelock(void) {
  int n;
  Exercise count = {.thread_count = 1, .state = &n, .state_size = sizeof n, .reset = reset_count,
                    .describe = describe_count, .step = step_count};
  reorder_Options options = defaults;
  options.max_steps = 2000;

  modulus = 1000;
  explore(&count, &options);
  EXPECT(fails(reorder_Ending_livelock, 0) && has_schedule(""));
  EXPECT(visited(1000, reorder_Visit_complete));
  explore(&count, &defaults);
  EXPECT(is_cut_short(reorder_Limit_max_steps) && visited(101, reorder_Visit_stopped_by_max_steps));
  EXPECT(strstr(text, "max_steps stopped the visit"));

  modulus = 1001;
  explore(&count, &options);
  EXPECT(is_cut_short(reorder_Limit_max_steps) && visited(1001, reorder_Visit_livelock_too_large));
  EXPECT(strstr(text, "too large"));
  EXPECT(strstr(text, "Make the exercise smaller") && !strstr(text, "max_"));
  EXPECT(replay(&count, "") == reorder_Ending_unfinished);
}

// Thread 1 sets x. Thread 0 finishes if it looks before that, and otherwise counts for ever.
typedef struct {
  int x, n, line;
} Latecomer;

static void reset_latecomer(void *state) { *(Latecomer *)state = (Latecomer){0}; }

static NextStep describe_latecomer(const void *state, int thread) {
  const Latecomer *it = state;
  return (NextStep){.is_finished = thread == 1 ? it->x : it->line == 2};
}

static void step_latecomer(void *state, int thread) {
  Latecomer *it = state;
  if (thread == 1) it->x = 1;
  else if (it->line == 0) it->line = it->x ? 1 : 2;
  else it->n = (it->n + 1) % modulus;
}

static void test_a_large_livelock_that_the_runs_skip(void) {
  Latecomer state;
  Exercise late = {.thread_count = 2, .state = &state, .state_size = sizeof state,
                   .reset = reset_latecomer, .describe = describe_latecomer, .step = step_latecomer};
  reorder_Options options = defaults;
  options.max_steps = 2000;

  modulus = 1001;
  for (int has_extra_runs = 1; has_extra_runs >= 0; has_extra_runs--) {
    if (!has_extra_runs) options.max_extra_runs = 0;
    explore(&late, &options);
    EXPECT(is_cut_short(reorder_Limit_max_steps) && report.runs == 2);
    EXPECT(visited(1005, reorder_Visit_livelock_too_large));
    EXPECT(strstr(text, "a livelock that's too large"));
    EXPECT(strstr(text, "Make the exercise smaller") && !strstr(text, "max_"));

    FILE *out = tmpfile();
    EXPECT(out && !exercise_print_report(&late, &options, out));
    fclose(out);
  }

  modulus = 1000;
  explore(&late, &options);
  EXPECT(fails(reorder_Ending_livelock, 0) && has_schedule("10"));
}

// Threads 0 and 1 each take two locks, and release them in reverse. Thread 2 ticks for ever.
typedef struct {
  int lock[2], line[2];
} Crossing;

static bool is_crossed, starts_again;

static void reset_crossing(void *state) { *(Crossing *)state = (Crossing){0}; }

static int lock_of(int thread, int line) {
  return (line == 1 || line == 2) != (is_crossed && thread == 1);
}

static NextStep describe_crossing(const void *state, int thread) {
  if (thread == 2) return (NextStep){.label = "tick"};
  const Crossing *it = state;
  int line = it->line[thread], lock = lock_of(thread, line);
  return (NextStep){.label = line < 2 ? "lock" : "unlock", .writes = lock ? "b" : "a",
                    .is_blocked = line < 2 && it->lock[lock], .is_finished = line == 4};
}

static void step_crossing(void *state, int thread) {
  if (thread == 2) return;
  Crossing *it = state;
  int line = it->line[thread]++;
  it->lock[lock_of(thread, line)] = line < 2;
  if (starts_again) it->line[thread] %= 4;
}

static Crossing crossing_state;
static const Exercise crossing = {.thread_count = 3, .state = &crossing_state,
                                  .state_size = sizeof crossing_state, .reset = reset_crossing,
                                  .describe = describe_crossing, .step = step_crossing,
                                  .runs_forever = true};

static void test_crossed_locks_beside_a_ticker(void) {
  is_crossed = true;
  for (int again = 0; again < 2; again++) {
    starts_again = again;
    explore(&crossing, &defaults);
    EXPECT(starts_with(text, "Stuck: these threads are blocked for good: 0 1\n"));
    EXPECT(has_schedule("01") && visited(again ? 10 : 19, reorder_Visit_complete));
    EXPECT(fails(reorder_Ending_stuck, 1));

    reorder_IntList stuck = failure->timeline.ending.stuck;
    EXPECT(stuck.size == 2 && stuck.data[0] == 0 && stuck.data[1] == 1);

    reorder_EventList waiting = failure->timeline.waiting;
    EXPECT(waiting.size == 3);
    for (int at = 0; at < 3; at++) EXPECT(waiting.data[at].is_spinning == (at == 2));
    EXPECT(replay(&crossing, "01") == reorder_Ending_stuck);
    EXPECT(replay(&crossing, "012") == reorder_Ending_stuck);
    EXPECT(replay(&crossing, "0") == reorder_Ending_unfinished);
    EXPECT(replay(&crossing, "00") == reorder_Ending_unfinished);
  }

  starts_again = false;
  Exercise unsized = crossing, undeclared = crossing;
  unsized.state_size = 0;
  explore(&unsized, &defaults);
  EXPECT(is_cut_short(reorder_Limit_max_steps));
  undeclared.runs_forever = false;
  explore(&undeclared, &defaults);
  EXPECT(fails(reorder_Ending_livelock, 0));
}

static void test_ordered_locks_beside_a_ticker(void) {
  is_crossed = false;
  for (int again = 0; again < 2; again++) {
    starts_again = again;
    explore(&crossing, &defaults);
    EXPECT(is_correct(reorder_Basis_every_state) && visited(again ? 7 : 16, reorder_Visit_complete));
    EXPECT(strstr(text, "No livelocks were looked for"));
  }
}

// Thread 0 waits for `ready`, which is the whole state. Thread 1 ticks, so it's never set.
static NextStep describe_spinner(const void *state, int thread) {
  (void)state;
  return (NextStep){.reads = thread == 0 ? "ready" : NULL};
}

static NextStep describe_waiter(const void *state, int thread) {
  NextStep next = describe_spinner(state, thread);
  next.is_blocked = thread == 0 && !*(const int *)state;
  return next;
}

static void step_in_place(void *state, int thread) { (void)state, (void)thread; }

static void test_waiting_for_what_never_comes(void) {
  int ready;
  Exercise waiter = {.thread_count = 2, .state = &ready, .state_size = sizeof ready,
                     .reset = reset_count, .describe = describe_waiter, .step = step_in_place,
                     .runs_forever = true};
  explore(&waiter, &defaults);
  EXPECT(starts_with(text, "Stuck: these threads are blocked for good: 0\n"));
  EXPECT(has_schedule("") && visited(1, reorder_Visit_complete));

  waiter.describe = describe_spinner;
  explore(&waiter, &defaults);
  EXPECT(is_correct(reorder_Basis_every_state) && visited(1, reorder_Visit_complete));
}

static void step_and_leave_a_mark(void *state, int thread) {
  racy_wallet.step(state, thread);
  ((char *)state)[sizeof(Wallet)] = 1;
}

static void test_the_racy_wallet(void) {
  Exercise wallet = racy_wallet;
  wallet.state = calloc(1, sizeof(Wallet) + 1);
  explore(&wallet, &defaults);
  char *without_size = strdup(text);
  wallet.state_size = sizeof(Wallet);
  explore(&wallet, &defaults);
  EXPECT(strcmp(text, without_size) == 0 && visited(0, reorder_Visit_not_made));
  free(without_size);

  reorder_Options options = defaults;
  options.max_extra_runs = 0;
  Exercise unnamed = wallet;
  unnamed.describe = describe_without_names;
  explore(&unnamed, &options);
  EXPECT(fails(reorder_Ending_failed_check, 1) && failure->was_missed_by_skipping);
  EXPECT(strstr(text, "probably leaves a shared variable out"));

  wallet.state_size++;
  wallet.step = step_and_leave_a_mark;
  reorder_Problem problem = refusal(&wallet, &defaults);
  EXPECT(problem.kind == reorder_Problem_reset_differs && problem.reset_differs == sizeof(Wallet));
  free(wallet.state);
}

// The state can only be written during these two callbacks.
static void reset_guarded(void *state) {
  EXPECT(!mprotect(state, 1, PROT_READ | PROT_WRITE));
  spinning_flags.reset(state);
  EXPECT(!mprotect(state, 1, PROT_READ));
}

static void step_guarded(void *state, int thread) {
  EXPECT(!mprotect(state, 1, PROT_READ | PROT_WRITE));
  spinning_flags.step(state, thread);
  EXPECT(!mprotect(state, 1, PROT_READ));
}

static void test_the_library_never_writes_the_state(void) {
  Exercise flags = spinning_flags;
  flags.state = mmap(NULL, flags.state_size, PROT_READ, MAP_PRIVATE | MAP_ANONYMOUS, -1, 0);
  EXPECT(flags.state != MAP_FAILED);
  flags.reset = reset_guarded;
  flags.step = step_guarded;
  explore(&flags, &(reorder_Options){.max_runs = 10, .max_steps = 20, .max_states = 100});
  EXPECT(fails(reorder_Ending_livelock, 1));
  munmap(flags.state, flags.state_size);
}

// The runs before each visit take most of the time, so there are fewer unless it's given --full.
int main(int argc, char **argv) {
  defaults = reorder_default_options();
  if (!is_full(argc, argv)) {
    defaults.max_runs = defaults.max_extra_runs = 2000;
  }

  test_petersons_lock();
  test_petersons_lock_with_two_steps_swapped();
  test_petersons_lock_in_a_loop();
  test_the_flags();
  test_spinning_under_a_lock();
  test_seven_philosophers();
  test_the_largest_livelock();
  test_a_large_livelock_that_the_runs_skip();
  test_crossed_locks_beside_a_ticker();
  test_ordered_locks_beside_a_ticker();
  test_waiting_for_what_never_comes();
  test_the_racy_wallet();
  test_the_library_never_writes_the_state();
}
