// Runs exercises that reach the default limits, and long or wide ones with the limits raised.
#include <stdlib.h>
#include <time.h>

#include "exercise.h"

enum { MAX_THREADS = 200 };

// Each thread takes `steps` steps, all on one variable or each on its own.
typedef struct {
  int threads, steps, needed;
  bool is_shared, fails_at_end;
  int line[MAX_THREADS];
  char names[MAX_THREADS][12];
} Load;

static void reset(void *state) {
  Load *load = state;
  for (int thread = 0; thread < load->threads; thread++) load->line[thread] = 0;
}

static NextStep describe(const void *state, int thread) {
  const Load *load = state;
  return (NextStep){.label = "value = value + 1",
                    .reads = load->names[load->is_shared ? 0 : thread],
                    .writes = load->names[load->is_shared ? 0 : thread],
                    .is_finished = load->line[thread] == load->steps};
}

static void step(void *state, int thread) { ((Load *)state)->line[thread]++; }

static const char *check_end(const void *state) {
  return ((const Load *)state)->fails_at_end ? "it ended" : NULL;
}

// Explores a load, and exits unless the verdict and the counts are as given.
static void expect(const char *title, Load load, const reorder_Options *options, int verdict,
                   int64_t runs, int64_t orders_passed, int64_t extra_runs) {
  for (int thread = 0; thread < load.threads; thread++) sprintf(load.names[thread], "v%d", thread);
  Exercise exercise = {.thread_count = load.threads, .state = &load, .reset = reset,
                       .describe = describe, .step = step, .check_end = check_end};

  clock_t start = clock();
  reorder_ReportOrProblem result = exercise_explore(&exercise, options);
  if (result.kind != reorder_ReportOrProblem_ok) printf("%s: refused\n", title), exit(1);

  reorder_Text text = reorder_report_text(&result.ok);
  printf("%s: %lld runs, %lld passed, %lld extra, %.2f s\n", title, (long long)result.ok.runs,
         (long long)result.ok.orders_passed, (long long)result.ok.extra_runs,
         (double)(clock() - start) / CLOCKS_PER_SEC);
  if (result.ok.verdict.kind != verdict || result.ok.runs != runs) exit(1);
  if (result.ok.orders_passed != orders_passed || result.ok.extra_runs != extra_runs) exit(1);
  if (verdict == reorder_Verdict_correct &&
      result.ok.verdict.correct != reorder_Basis_reads_and_writes) exit(1);

  reorder_drop_Text(&text);
  reorder_drop_Report(&result.ok);
}

// It fails once the last `needed` threads have all finished.
static const char *check_crowd(const void *state) {
  const Load *load = state;
  for (int thread = load->threads - load->needed; thread < load->threads; thread++) {
    if (load->line[thread] < load->steps) return NULL;
  }

  return "they finished";
}

// Each thread keeps to its own variable. It exits unless just those that aren't needed are left out.
static void expect_bystanders(const char *title, Load load) {
  for (int thread = 0; thread < load.threads; thread++) sprintf(load.names[thread], "v%d", thread);
  Exercise exercise = {.thread_count = load.threads, .state = &load, .reset = reset,
                       .describe = describe, .step = step, .check_step = check_crowd};
  reorder_Options options = {.max_runs = 1, .max_steps = load.threads * load.steps};

  clock_t start = clock();
  reorder_ReportOrProblem result = exercise_explore(&exercise, &options);
  printf("%s: %.2f s\n", title, (double)(clock() - start) / CLOCKS_PER_SEC);
  if (result.kind != reorder_ReportOrProblem_ok) exit(1);
  if (result.ok.verdict.kind != reorder_Verdict_failure) exit(1);

  reorder_Failure failure = result.ok.verdict.failure;
  int needless = load.threads - load.needed;
  if ((int)failure.threads_left_out.size != needless) exit(1);
  if (failure.steps_left_out != needless * load.steps) exit(1);
  if ((int)failure.timeline.schedule.size != load.needed * load.steps) exit(1);
  reorder_drop_Report(&result.ok);
}

// Each thread takes nine steps that touch nothing, and then copies the next thread's value.
typedef struct {
  int value[7], line[6];
} Relay;

static void reset_relay(void *state) { *(Relay *)state = (Relay){.value[6] = 1}; }

static NextStep describe_relay(const void *state, int thread) {
  static const char *const names[] = {"v0", "v1", "v2", "v3", "v4", "v5", "v6"};
  int line = ((const Relay *)state)->line[thread];
  if (line != 9) return (NextStep){.label = "think", .is_finished = line == 10};
  return (NextStep){.label = "copy", .reads = names[thread + 1], .writes = names[thread]};
}

static void step_relay(void *state, int thread) {
  Relay *relay = state;
  if (relay->line[thread]++ == 9) relay->value[thread] = relay->value[thread + 1];
}

static const char *check_relay(const void *state) {
  return ((const Relay *)state)->value[0] == 1 ? "v0 is 1" : NULL;
}

// The search uses all its runs. The failure is the last of the 720 orders with no interruption.
static void expect_the_relay_to_fail(void) {
  Relay relay;
  Exercise exercise = {.thread_count = 6, .state = &relay, .reset = reset_relay,
                       .describe = describe_relay, .step = step_relay, .check_step = check_relay};
  reorder_ReportOrProblem result = exercise_explore(&exercise, NULL);
  if (result.kind != reorder_ReportOrProblem_ok) puts("relay: refused"), exit(1);

  printf("relay: %lld runs, %lld extra\n", (long long)result.ok.runs,
         (long long)result.ok.extra_runs);
  if (result.ok.runs != 100000 || result.ok.extra_runs != 720) exit(1);
  if (result.ok.verdict.kind != reorder_Verdict_failure) exit(1);

  reorder_Failure failure = result.ok.verdict.failure;
  if (!failure.has_fewest_interruptions || failure.was_missed_by_skipping) exit(1);
  if (failure.timeline.interruptions != 0 || failure.timeline.schedule.size != 60) exit(1);
  for (int at = 0; at < 60; at++) {
    if (failure.timeline.schedule.data[at] != 5 - at / 10) exit(1);
  }

  reorder_drop_Report(&result.ok);
}

int main(void) {
  // There are 12! / (4! 4! 4!) orders, and no two are equivalent.
  expect("all conflict", (Load){.threads = 3, .steps = 4, .is_shared = true}, NULL,
         reorder_Verdict_correct, 34650, 34650, 10000);

  // Of 63,063,000 orders, all are equivalent. Each state of the last three threads ends one run.
  expect("none conflict", (Load){.threads = 4, .steps = 4}, NULL, reorder_Verdict_correct, 125, 1,
         10000);
  expect("five steps each", (Load){.threads = 4, .steps = 5}, NULL, reorder_Verdict_correct, 216, 1,
         10000);

  expect("both default limits", (Load){.threads = 2, .steps = 51, .is_shared = true}, NULL,
         reorder_Verdict_cut_short, 100000, 0, 10000);

  expect("many threads", (Load){.threads = MAX_THREADS, .steps = 1, .is_shared = true},
         &(reorder_Options){.max_runs = 100, .max_steps = 200, .max_extra_runs = 100},
         reorder_Verdict_cut_short, 100, 100, 100);

  expect("a long timeline",
         (Load){.threads = 2, .steps = 100000, .is_shared = true, .fails_at_end = true},
         &(reorder_Options){.max_runs = 10, .max_steps = 200000}, reorder_Verdict_failure, 1, 0, 0);

  expect_bystanders("a long bystander", (Load){.threads = 2, .steps = 100000, .needed = 1});
  expect_bystanders("half are needed", (Load){.threads = 100, .steps = 1, .needed = 50});

  expect_the_relay_to_fail();
}
