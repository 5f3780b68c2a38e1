// Tests the visit of an exercise's states, and what the library does with their bytes.
#include <sys/mman.h>

#include "peterson.h"
#include "support.h"
#include "wallet.h"

static reorder_Options defaults;

static void test_petersons_lock(void) {
  EXPECT(peterson.state_size == sizeof(Lock));
  explore(&peterson, &defaults);
  EXPECT(is_correct(reorder_Basis_every_state) && visited(58, reorder_Visit_complete));
  EXPECT(!report.ignores_livelocks);

  reorder_Options options = defaults;
  EXPECT(options.max_states == 100000);
  options.max_states = 58;
  explore(&peterson, &options);
  EXPECT(is_correct(reorder_Basis_every_state) && visited(58, reorder_Visit_complete));

  Exercise resized = peterson;
  resized.state_size = 0;
  explore(&resized, &defaults);
  EXPECT(is_cut_short(reorder_Limit_max_steps) && visited(0, reorder_Visit_not_made));
  char *unvisited = strdup(text);

  options.max_states = 57;
  explore(&peterson, &options);
  EXPECT(is_cut_short(reorder_Limit_max_steps) && visited(57, reorder_Visit_stopped_by_max_states));
  size_t advice_at = strstr(unvisited, "Raise") - unvisited;
  EXPECT(!strncmp(text, unvisited, advice_at) && strstr(text, "max_states stopped the visit"));
  EXPECT(strstr(text, "Raise max_states") == text + advice_at);

  options.max_states = 0;
  explore(&peterson, &options);
  EXPECT(visited(0, reorder_Visit_not_made) && strcmp(text, unvisited) == 0);
  free(unvisited);

  options.max_states = -1;
  EXPECT(refusal(&peterson, &options).kind == reorder_Problem_bad_limit);
  resized.state_size = offsetof(Lock, line);
  EXPECT(refusal(&resized, &defaults).kind == reorder_Problem_hidden_state);
}

static void reset_swapped(void *state) { *(Lock *)state = (Lock){.line = {GIVE_WAY, GIVE_WAY}}; }

static void step_swapped(void *state, int thread) {
  int *line = &((Lock *)state)->line[thread], taken = *line;
  peterson.step(state, thread);
  if (taken == GIVE_WAY) *line = RAISE;
  if (taken == RAISE) *line = TEST_FLAG;
}

static void test_petersons_lock_with_two_steps_swapped(void) {
  Exercise swapped = peterson;
  swapped.reset = reset_swapped;
  swapped.step = step_swapped;
  explore(&swapped, &defaults);
  EXPECT(fails(reorder_Ending_failed_check, 2) && has_schedule("011110000"));
  EXPECT(((Lock *)swapped.state)->inside == 2);
}

typedef struct {
  char fork[7], line[7];
} Table;

static void reset_table(void *state) { *(Table *)state = (Table){0}; }

static int fork_of(int thread, int line) { return (thread + line % 2) % 7; }

static NextStep describe_table(const void *state, int thread) {
  static const char *const names[] = {"f0", "f1", "f2", "f3", "f4", "f5", "f6"};
  const Table *table = state;
  int line = table->line[thread], fork = fork_of(thread, line);
  if (line == 2) return (NextStep){.label = "eat"};
  return (NextStep){.label = line < 2 ? "lock" : "unlock", .writes = names[fork],
                    .is_blocked = line < 2 && table->fork[fork], .is_finished = line == 5};
}

static void step_table(void *state, int thread) {
  Table *table = state;
  int line = table->line[thread]++;
  if (line != 2) table->fork[fork_of(thread, line)] = line < 2;
}

static void test_seven_philosophers(void) {
  Table state;
  explore(&(Exercise){.thread_count = 7, .state = &state, .state_size = sizeof state,
                      .reset = reset_table, .describe = describe_table, .step = step_table},
          &defaults);
  EXPECT(fails(reorder_Ending_deadlock, 1) && has_schedule("0654321"));
  EXPECT(visited(61183, reorder_Visit_complete));
}

static void step_and_leave_a_mark(void *state, int thread) {
  racy_wallet.step(state, thread);
  ((char *)state)[sizeof(Wallet)] = 1;
}

static void test_the_racy_wallet(void) {
  Exercise wallet = racy_wallet;
  wallet.state = calloc(1, sizeof(Wallet) + 1);
  explore(&wallet, &defaults);
  char *without_size = strdup(text);
  wallet.state_size = sizeof(Wallet);
  explore(&wallet, &defaults);
  EXPECT(strcmp(text, without_size) == 0 && visited(0, reorder_Visit_not_made));
  free(without_size);

  reorder_Options options = defaults;
  options.max_extra_runs = 0;
  Exercise unnamed = wallet;
  unnamed.describe = describe_without_names;
  explore(&unnamed, &options);
  EXPECT(fails(reorder_Ending_failed_check, 1) && failure->was_missed_by_skipping);
  EXPECT(strstr(text, "probably leaves a shared variable out"));

  wallet.state_size++;
  wallet.step = step_and_leave_a_mark;
  reorder_Problem problem = refusal(&wallet, &defaults);
  EXPECT(problem.kind == reorder_Problem_reset_differs && problem.reset_differs == sizeof(Wallet));
  free(wallet.state);
}

// The state can only be written during these two callbacks.
static void reset_guarded(void *state) {
  EXPECT(!mprotect(state, 1, PROT_READ | PROT_WRITE));
  spinning_flags.reset(state);
  EXPECT(!mprotect(state, 1, PROT_READ));
}

static void step_guarded(void *state, int thread) {
  EXPECT(!mprotect(state, 1, PROT_READ | PROT_WRITE));
  spinning_flags.step(state, thread);
  EXPECT(!mprotect(state, 1, PROT_READ));
}

static void test_the_library_never_writes_the_state(void) {
  Exercise flags = spinning_flags;
  flags.state = mmap(NULL, flags.state_size, PROT_READ, MAP_PRIVATE | MAP_ANONYMOUS, -1, 0);
  EXPECT(flags.state != MAP_FAILED);
  flags.reset = reset_guarded;
  flags.step = step_guarded;
  explore(&flags, &(reorder_Options){.max_runs = 10, .max_steps = 20, .max_states = 100});
  EXPECT(fails(reorder_Ending_livelock, 1));
  munmap(flags.state, flags.state_size);
}

// The state is two bytes. The only step sets both, and the reset forgets the second.
static void reset_pair(void *state) { *(char *)state = 0; }

static NextStep describe_pair(const void *state, int thread) {
  (void)thread;
  return (NextStep){.writes = "first second", .is_finished = *(const char *)state};
}

static void step_pair(void *state, int thread) {
  (void)thread;
  memset(state, 1, 2);
}

static void test_resets_are_compared_even_with_no_visit(void) {
  char state[2] = {0};
  Exercise pair = {.thread_count = 1, .state = state, .state_size = sizeof state,
                   .reset = reset_pair, .describe = describe_pair, .step = step_pair};
  reorder_Options options = defaults;
  options.max_states = 0;
  reorder_Problem problem = refusal(&pair, &options);
  EXPECT(problem.kind == reorder_Problem_reset_differs && problem.reset_differs == 1);

  memset(state, 0, sizeof state);
  pair.state_size = 0;
  explore(&pair, &options);
  EXPECT(is_correct(reorder_Basis_every_order));
}

int main(int argc, char **argv) {
  defaults = options_for(argc, argv);
  test_petersons_lock();
  test_petersons_lock_with_two_steps_swapped();
  test_seven_philosophers();
  test_the_racy_wallet();
  test_the_library_never_writes_the_state();
  test_resets_are_compared_even_with_no_visit();
}
