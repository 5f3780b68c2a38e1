// Tests that a visit's memory goes by its states, however long its failure is.
#include <sys/resource.h>
#include <sys/wait.h>
#include <time.h>
#include <unistd.h>

#include "support.h"

typedef struct {
  int ending, steps, interruptions, states;
  bool could_have_fewer;
} Due;

// Explores in a process of its own, so that the peak is this exercise's. README.md gives 500 bytes
// for a state, and this allows twice that.
static void expect(const char *title, Exercise exercise, int max_steps, Due due) {
  pid_t child = fork();
  if (child != 0) {
    int status;
    EXPECT(child > 0 && waitpid(child, &status, 0) == child && status == 0);
    return;
  }

  reorder_Options options = {.max_runs = 1, .max_steps = max_steps, .max_states = 100000};
  explore_without_text(&exercise, &options);
  EXPECT(report.verdict.kind == reorder_Verdict_failure);
  EXPECT(visited(due.states, reorder_Visit_complete));
  EXPECT(failure->timeline.ending.kind == due.ending);
  EXPECT((int)failure->timeline.schedule.size == due.steps);
  EXPECT(failure->timeline.interruptions == due.interruptions);
  EXPECT(failure->has_fewest_interruptions != due.could_have_fewer);

  struct rusage usage;
  EXPECT(!getrusage(RUSAGE_SELF, &usage));
  long kilobytes = usage.ru_maxrss;
#ifdef __APPLE__
  kilobytes /= 1024;
#endif
  printf("%s: %d states, %d steps, %ld KB, %.2f s\n", title, due.states, due.steps, kilobytes,
         (double)clock() / CLOCKS_PER_SEC);
  EXPECT(kilobytes < 8000 + due.states);
  exit(0);
}

// A bounded buffer, whose consumer wants one item too many.
typedef struct {
  int count, taken, put;
} Buffer;

static struct Plan {
  int items, slots, consumer, ending;
} plan;

static void reset_buffer(void *state) { *(Buffer *)state = (Buffer){0}; }

static NextStep describe_buffer(const void *state, int thread) {
  const Buffer *it = state;
  NextStep next = {.reads = "count", .writes = "count"};
  if (thread != plan.consumer) next.is_finished = it->put == plan.items;
  else next.is_blocked = plan.ending == reorder_Ending_deadlock && it->taken == plan.items;
  return next;
}

static void step_buffer(void *state, int thread) {
  Buffer *it = state;
  if (thread == plan.consumer && it->count > 0) it->count--, it->taken++;
  if (thread != plan.consumer && it->count < plan.slots) it->count++, it->put++;
}

static const char *check_buffer(const void *state) {
  bool is_over = ((const Buffer *)state)->taken == plan.items;
  return plan.ending == reorder_Ending_failed_check && is_over ? "all were taken" : NULL;
}

// The simplest failure fills the buffer and empties it, again and again.
static void test_a_buffer(int items, int slots, int consumer, int ending) {
  plan = (struct Plan){items, slots, consumer, ending};
  Buffer state;
  expect("buffer",
         (Exercise){.thread_count = 2, .state = &state, .state_size = sizeof state,
                    .reset = reset_buffer, .describe = describe_buffer, .step = step_buffer,
                    .check_step = check_buffer},
         3 * items,
         (Due){.ending = ending, .steps = 2 * items, .interruptions = (items - 1) / slots * 2,
               .states = (items + 1) * (slots + 1) - slots * (slots + 1) / 2});
}

static void test_buffers_of_any_shape(void) {
  const int endings[] = {reorder_Ending_failed_check, reorder_Ending_deadlock, reorder_Ending_livelock};
  srand(1);
  for (int round = 0; round < 6; round++) {
    int items = 200 + rand() % 400, slots = 2 + rand() % 40;
    test_a_buffer(items, slots, round % 2, endings[round % 3]);
  }
}

// In the next two, the state is one number, which both threads raise until it reaches `top`.
static int top;

static void reset_number(void *state) { *(int *)state = 0; }

static NextStep describe_number(const void *state, int thread) {
  (void)state, (void)thread;
  return (NextStep){.writes = "n"};
}

static Exercise raised_by(void (*step)(void *, int)) {
  static int n;
  return (Exercise){.thread_count = 2, .state = &n, .state_size = sizeof n, .reset = reset_number,
                    .describe = describe_number, .step = step};
}

// Each rung takes two steps, but the threads take turns at being able to climb one in a single step.
static void step_ladder(void *state, int thread) {
  int *n = state;
  if (*n < top) *n += *n % 4 == 2 * thread ? 2 : 1;
}

// Two interruptions save a step, so each state has many schedules that max_steps might call for.
static void test_a_ladder(int pairs, int steps_saved) {
  top = 4 * pairs + 2;
  int steps = 3 * pairs + 1 - steps_saved;
  expect("ladder", raised_by(step_ladder), steps,
         (Due){.ending = reorder_Ending_livelock, .steps = steps, .interruptions = 2 * steps_saved,
               .states = top + 1, .could_have_fewer = steps_saved > 0});
}

static int trunk;

static void step_tree(void *state, int thread) {
  int *n = state;
  if (*n < top) *n += *n < trunk ? 1 : *n - trunk + 1 + thread;
}

// A long row of states, and then a binary tree, so that many distant ones wait to be visited at once.
static void test_a_tree(int height, int forks) {
  trunk = height;
  top = trunk + (1 << forks) - 1;
  expect("tree", raised_by(step_tree), 2 * trunk,
         (Due){.ending = reorder_Ending_livelock, .steps = trunk + forks,
               .states = top + (1 << forks)});
}

// The largest take most of a minute, so they only run if it's given --full.
int main(int argc, char **argv) {
  test_a_buffer(1000, 16, 0, reorder_Ending_deadlock);
  test_a_buffer(1000, 16, 0, reorder_Ending_failed_check);
  test_buffers_of_any_shape();
  test_a_ladder(1000, 0);
  test_a_ladder(1000, 500);
  test_a_tree(1000, 12);
  if (is_full(argc, argv)) {
    test_a_buffer(400, 400, 0, reorder_Ending_livelock);
    test_a_buffer(400, 400, 1, reorder_Ending_livelock);
    test_a_buffer(3000, 16, 0, reorder_Ending_livelock);
    test_a_ladder(3000, 2999);
    test_a_tree(1000, 15);
  }
}
