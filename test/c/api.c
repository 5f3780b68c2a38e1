// Tests what only a caller in C can see: strings, NULLs, the results' layout and freeing them.
#include <pthread.h>

#include "support.h"

// Two threads each read a count, and then write it back plus one.
typedef struct {
  int count, seen[2], line[2];
} Counter;

static char *shared_buffer(void) {
  static _Thread_local char buffer[40];
  return buffer;
}

static void reset(void *state) { *(Counter *)state = (Counter){0}; }

static NextStep describe(const void *state, int thread) {
  const Counter *counter = state;
  if (counter->line[thread] == 0) return (NextStep){.label = "not UTF-8: \xff", .reads = "count"};
  if (counter->line[thread] == 2) return (NextStep){.is_finished = true};

  sprintf(shared_buffer(), "thread %d writes %d", thread, counter->seen[thread] + 1);
  return (NextStep){.label = shared_buffer(), .writes = "count"};
}

static void step(void *state, int thread) {
  Counter *counter = state;
  if (counter->line[thread]++ == 0) counter->seen[thread] = counter->count;
  else counter->count = counter->seen[thread] + 1;
}

static const char *check_end(const void *state) {
  const Counter *counter = state;
  sprintf(shared_buffer(), "count is %d", counter->count);
  return counter->count == 2 ? NULL : shared_buffer();
}

static Exercise counting(Counter *counter) {
  return (Exercise){.thread_count = 2, .state = counter, .reset = reset, .describe = describe,
                    .step = step, .check_end = check_end};
}

static void test_a_timeline_keeps_its_own_strings(void) {
  Counter counter;
  Exercise exercise = counting(&counter);
  reorder_TimelineOrProblem result = exercise_replay(&exercise, (int64_t[]){0, 1, 1, 0}, 4);
  strcpy(shared_buffer(), "overwritten");

  EXPECT(result.kind == reorder_TimelineOrProblem_ok && counter.count == 1);
  EXPECT(result.ok.ending.kind == reorder_Ending_failed_check);
  EXPECT(is_text(result.ok.ending.failed_check, "count is 1"));

  const reorder_Event *events = result.ok.events.data;
  EXPECT(result.ok.events.size == 4 && result.ok.interruptions == 1 && events[1].is_interruption);
  EXPECT(is_text(events[0].step.label, "not UTF-8: \xef\xbf\xbd"));
  EXPECT(is_text(events[2].step.label, "thread 1 writes 1"));
  EXPECT(events[0].conflicts.size == 1 && events[0].conflicts.data[0].mode == reorder_Mode_reads);
  EXPECT(events[3].conflicts.size == 1 && events[3].conflicts.data[0].mode == reorder_Mode_writes);
  reorder_drop_Timeline(&result.ok);
}

static void test_an_empty_or_bad_schedule(void) {
  Counter counter;
  Exercise exercise = counting(&counter);
  reorder_TimelineOrProblem result = exercise_replay(&exercise, NULL, 0);
  EXPECT(result.kind == reorder_TimelineOrProblem_ok);
  EXPECT(result.ok.ending.kind == reorder_Ending_unfinished);
  reorder_drop_Timeline(&result.ok);

  // This would be thread 1 if it were cut down to an int.
  result = exercise_replay(&exercise, (int64_t[]){0, (1LL << 32) + 1}, 2);
  EXPECT(result.kind == reorder_TimelineOrProblem_failed);
  EXPECT(result.failed.kind == reorder_Problem_cannot_step);
  EXPECT(result.failed.cannot_step.position == 1);
  reorder_drop_Problem(&result.failed);
}

static void test_a_reported_schedule_replays(void) {
  Counter counter;
  Exercise exercise = counting(&counter);
  reorder_ReportOrProblem found = exercise_explore(&exercise, NULL);
  EXPECT(found.kind == reorder_ReportOrProblem_ok);
  EXPECT(found.ok.verdict.kind == reorder_Verdict_failure && counter.count == 1);

  reorder_IntList schedule = found.ok.verdict.failure.timeline.schedule;
  reorder_TimelineOrProblem again = exercise_replay(&exercise, schedule.data, schedule.size);
  EXPECT(again.kind == reorder_TimelineOrProblem_ok && again.ok.interruptions == 1);
  EXPECT(again.ok.ending.kind == reorder_Ending_failed_check);
  EXPECT(is_text(again.ok.ending.failed_check, "count is 1"));
  reorder_drop_Timeline(&again.ok);
  reorder_drop_Report(&found.ok);
}

static bool prints(const Exercise *exercise, const reorder_Options *options, bool is_correct,
                   const char *start) {
  char printed[2000] = "";
  FILE *out = fmemopen(printed, sizeof printed, "w");
  bool answer = exercise_print_report(exercise, options, out);
  fclose(out);
  return answer == is_correct && starts_with(printed, start);
}

static void forgetful_reset(void *state) {
  Counter *counter = state;
  *counter = (Counter){.count = counter->count};
}

static void test_only_a_whole_search_that_passes_is_correct(void) {
  Counter counter;
  Exercise exercise = counting(&counter);
  EXPECT(prints(&exercise, NULL, false, "Failed check: count is 1\n"));
  EXPECT(prints(&exercise, &(reorder_Options){.max_runs = 1, .max_steps = 4}, false, "Cut short"));
  EXPECT(prints(&exercise, &(reorder_Options){0}, false, "max_runs and max_steps have to be"));

  exercise.check_end = NULL;
  reorder_Options unlimited = {.max_runs = INT64_MAX, .max_steps = INT64_MAX};
  EXPECT(prints(&exercise, &unlimited, true, "Correct: no order fails. 4 orders passed"));

  exercise.check_step = check_end;
  EXPECT(prints(&exercise, NULL, false, "Failed check: count is 0\nSchedule: empty"));

  exercise = counting(&counter);
  exercise.reset = forgetful_reset;
  EXPECT(prints(&exercise, NULL, false, "The same schedule went two different ways."));

  exercise.thread_count = 0;
  EXPECT(prints(&exercise, NULL, false, "The exercise needs at least one thread.\n"));
}

// A thread's label is freed once it has finished.
static NextStep describe_with_a_stale_label(const void *state, int thread) {
  NextStep next = describe(state, thread);
  if (next.is_finished) {
    next.label = strdup("done");
    free((char *)next.label);
  }

  return next;
}

static void test_a_finished_thread_needs_no_label(void) {
  Counter counter;
  Exercise exercise = counting(&counter);
  exercise.describe = describe_with_a_stale_label;
  EXPECT(prints(&exercise, NULL, false, "Failed check: count is 1\n"));
}

// These callbacks give no more than exercise.h asks for, so the sanitizers catch any other use. A
// string is freed at the next callback, and a field that's said to be ignored is filled with junk.
static char *lent[3];
static int junk;

static void free_what_was_lent(void) {
  for (int i = 0; i < 3; i++) free(lent[i]), lent[i] = NULL;
}

static const char *lend(int slot, const char *string) {
  return lent[slot] = string ? strdup(string) : NULL;
}

static void strict_reset(void *state) {
  free_what_was_lent();
  reset(state);
}

static NextStep strict_describe(const void *state, int thread) {
  free_what_was_lent();
  NextStep next = describe(state, thread);
  if (next.is_finished) {
    memset(&next, junk, sizeof next);
    next.is_finished = true;
  } else {
    next.label = lend(0, next.label);
    next.reads = lend(1, next.reads);
    next.writes = lend(2, next.writes);
  }

  return next;
}

static void strict_step(void *state, int thread) {
  free_what_was_lent();
  step(state, thread);
}

static const char *strict_check_step(const void *state) {
  (void)state;
  free_what_was_lent();
  return NULL;
}

static const char *strict_check_end(const void *state) {
  free_what_was_lent();
  return lend(0, check_end(state));
}

static void test_only_what_the_header_asks_for_is_used(void) {
  Counter counter;
  Exercise plain = counting(&counter);
  char wanted[2000] = "";
  FILE *out = fmemopen(wanted, sizeof wanted, "w");
  exercise_print_report(&plain, NULL, out);
  fclose(out);

  Exercise strict = {.thread_count = 2, .state = &counter, .reset = strict_reset,
                     .describe = strict_describe, .step = strict_step,
                     .check_step = strict_check_step, .check_end = strict_check_end};
  for (junk = 0; junk < 256; junk++) EXPECT(prints(&strict, NULL, false, wanted));
  free_what_was_lent();
}

static void reset_after_another_search(void *state) {
  test_a_reported_schedule_replays();
  reset(state);
}

static void test_a_callback_can_explore_another_exercise(void) {
  Counter counter;
  Exercise exercise = counting(&counter);
  exercise.reset = reset_after_another_search;
  EXPECT(prints(&exercise, NULL, false, "Failed check: count is 1\nSchedule: 0 1 1 0 "));
}

static void *search_repeatedly(void *unused) {
  for (int i = 0; i < 200; i++) test_a_reported_schedule_replays();
  return unused;
}

static void test_real_threads_can_search_at_the_same_time(void) {
  pthread_t threads[4];
  for (int i = 0; i < 4; i++) EXPECT(!pthread_create(&threads[i], NULL, search_repeatedly, NULL));
  for (int i = 0; i < 4; i++) EXPECT(!pthread_join(threads[i], NULL));
}

int main(void) {
  test_a_timeline_keeps_its_own_strings();
  test_an_empty_or_bad_schedule();
  test_a_reported_schedule_replays();
  test_only_a_whole_search_that_passes_is_correct();
  test_a_finished_thread_needs_no_label();
  test_only_what_the_header_asks_for_is_used();
  test_a_callback_can_explore_another_exercise();
  test_real_threads_can_search_at_the_same_time();
}
