// Runs exercises that reach the default limits, and long or wide ones with the limits raised.
#include <time.h>

#include "support.h"

// The title comes first, so that a failure is printed under it.
static void explore_timed(const char *title, const Exercise *exercise,
                          const reorder_Options *options) {
  fprintf(stderr, "%s: ", title);
  clock_t start = clock();
  explore(exercise, options);
  fprintf(stderr, "%lld runs, %lld passed, %lld extra, %.2f s\n", (long long)report.runs,
          (long long)report.orders_passed, (long long)report.extra_runs,
          (double)(clock() - start) / CLOCKS_PER_SEC);
}

enum { MAX_THREADS = 200 };

// Each thread takes `steps` steps, all on one variable or each on its own.
typedef struct {
  int threads, steps, needed;
  bool is_shared, fails_at_end;
  int line[MAX_THREADS];
  char names[MAX_THREADS][12];
} Load;

static void reset(void *state) {
  Load *load = state;
  for (int thread = 0; thread < load->threads; thread++) load->line[thread] = 0;
}

static NextStep describe(const void *state, int thread) {
  const Load *load = state;
  return (NextStep){.label = "value = value + 1",
                    .reads = load->names[load->is_shared ? 0 : thread],
                    .writes = load->names[load->is_shared ? 0 : thread],
                    .is_finished = load->line[thread] == load->steps};
}

static void step(void *state, int thread) { ((Load *)state)->line[thread]++; }

static const char *check_end(const void *state) {
  return ((const Load *)state)->fails_at_end ? "it ended" : NULL;
}

static Exercise exercise_of(Load *load) {
  for (int thread = 0; thread < load->threads; thread++) sprintf(load->names[thread], "v%d", thread);
  return (Exercise){.thread_count = load->threads, .state = load, .reset = reset,
                    .describe = describe, .step = step};
}

static void expect(const char *title, Load load, const reorder_Options *options, int verdict,
                   int64_t runs, int64_t orders_passed, int64_t extra_runs) {
  Exercise exercise = exercise_of(&load);
  exercise.check_end = check_end;
  explore_timed(title, &exercise, options);
  EXPECT(report.verdict.kind == verdict);
  EXPECT(counts(orders_passed, runs, extra_runs));
  if (verdict == reorder_Verdict_correct) EXPECT(is_correct(reorder_Basis_reads_and_writes));
}

// It fails once the last `needed` threads have all finished.
static const char *check_crowd(const void *state) {
  const Load *load = state;
  for (int thread = load->threads - load->needed; thread < load->threads; thread++) {
    if (load->line[thread] < load->steps) return NULL;
  }

  return "they finished";
}

// Each thread keeps to its own variable, so just those that aren't needed have to be left out.
static void expect_bystanders(const char *title, Load load) {
  Exercise exercise = exercise_of(&load);
  exercise.check_step = check_crowd;
  reorder_Options options = {.max_runs = 1, .max_steps = load.threads * load.steps};
  explore_timed(title, &exercise, &options);

  int needless = load.threads - load.needed;
  EXPECT(report.verdict.kind == reorder_Verdict_failure);
  EXPECT((int)failure->threads_left_out.size == needless);
  EXPECT(failure->steps_left_out == needless * load.steps);
  EXPECT((int)failure->timeline.schedule.size == load.needed * load.steps);
}

// Each thread takes nine steps that touch nothing, and then copies the next thread's value.
typedef struct {
  int value[7], line[6];
} Relay;

static void reset_relay(void *state) { *(Relay *)state = (Relay){.value[6] = 1}; }

static NextStep describe_relay(const void *state, int thread) {
  static const char *const names[] = {"v0", "v1", "v2", "v3", "v4", "v5", "v6"};
  int line = ((const Relay *)state)->line[thread];
  if (line != 9) return (NextStep){.label = "think", .is_finished = line == 10};
  return (NextStep){.label = "copy", .reads = names[thread + 1], .writes = names[thread]};
}

static void step_relay(void *state, int thread) {
  Relay *relay = state;
  if (relay->line[thread]++ == 9) relay->value[thread] = relay->value[thread + 1];
}

static const char *check_relay(const void *state) {
  return ((const Relay *)state)->value[0] == 1 ? "v0 is 1" : NULL;
}

// The search uses all its runs. The failure is the last of the 720 orders with no interruption.
static void expect_the_relay_to_fail(void) {
  Relay relay;
  Exercise exercise = {.thread_count = 6, .state = &relay, .reset = reset_relay,
                       .describe = describe_relay, .step = step_relay, .check_step = check_relay};
  explore_timed("relay", &exercise, NULL);
  EXPECT(report.runs == 100000 && report.extra_runs == 720);
  EXPECT(fails(reorder_Ending_failed_check, 0) && !failure->was_missed_by_skipping);
  EXPECT(failure->timeline.schedule.size == 60);
  for (int at = 0; at < 60; at++) EXPECT(failure->timeline.schedule.data[at] == 5 - at / 10);
}

int main(void) {
  // There are 12! / (4! 4! 4!) orders, and no two are equivalent.
  expect("all conflict", (Load){.threads = 3, .steps = 4, .is_shared = true}, NULL,
         reorder_Verdict_correct, 34650, 34650, 10000);

  // Of 63,063,000 orders, all are equivalent. Each state of the last three threads ends one run.
  expect("none conflict", (Load){.threads = 4, .steps = 4}, NULL, reorder_Verdict_correct, 125, 1,
         10000);
  expect("five steps each", (Load){.threads = 4, .steps = 5}, NULL, reorder_Verdict_correct, 216, 1,
         10000);

  expect("both default limits", (Load){.threads = 2, .steps = 51, .is_shared = true}, NULL,
         reorder_Verdict_cut_short, 100000, 0, 10000);

  expect("many threads", (Load){.threads = MAX_THREADS, .steps = 1, .is_shared = true},
         &(reorder_Options){.max_runs = 100, .max_steps = 200, .max_extra_runs = 100},
         reorder_Verdict_cut_short, 100, 100, 100);

  expect("a long timeline",
         (Load){.threads = 2, .steps = 100000, .is_shared = true, .fails_at_end = true},
         &(reorder_Options){.max_runs = 10, .max_steps = 200000}, reorder_Verdict_failure, 1, 0, 0);

  expect_bystanders("a long bystander", (Load){.threads = 2, .steps = 100000, .needed = 1});
  expect_bystanders("half are needed", (Load){.threads = 100, .steps = 1, .needed = 50});

  expect_the_relay_to_fail();
}
