// Tests what only a caller in C can see: strings, NULLs, the results' layout and freeing them.
#include <stdio.h>
#include <stdlib.h>
#include <string.h>

#include "exercise.h"

#define EXPECT(condition) \
  if (!(condition)) fprintf(stderr, "%s:%d: failed: %s\n", __FILE__, __LINE__, #condition), exit(1)

static bool is_text(reorder_Text text, const char *wanted) {
  return text.size == strlen(wanted) && memcmp(text.data, wanted, text.size) == 0;
}

// Two threads each read a count, and then write it back plus one.
typedef struct {
  int count, seen[2], line[2];
} Counter;

static char *shared_buffer(void) {
  static _Thread_local char buffer[40];
  return buffer;
}

static void reset(void *state) { *(Counter *)state = (Counter){0}; }

static NextStep describe(const void *state, int thread) {
  const Counter *counter = state;
  if (counter->line[thread] == 0) return (NextStep){.label = "not UTF-8: \xff", .reads = "count"};
  if (counter->line[thread] == 2) return (NextStep){.is_finished = true};

  sprintf(shared_buffer(), "thread %d writes %d", thread, counter->seen[thread] + 1);
  return (NextStep){.label = shared_buffer(), .writes = "count"};
}

static void step(void *state, int thread) {
  Counter *counter = state;
  if (counter->line[thread]++ == 0) counter->seen[thread] = counter->count;
  else counter->count = counter->seen[thread] + 1;
}

static const char *check_end(const void *state) {
  const Counter *counter = state;
  sprintf(shared_buffer(), "count is %d", counter->count);
  return counter->count == 2 ? NULL : shared_buffer();
}

static Exercise counting(Counter *counter) {
  return (Exercise){.thread_count = 2, .state = counter, .reset = reset, .describe = describe,
                    .step = step, .check_end = check_end};
}

static void test_a_timeline_keeps_its_own_strings(void) {
  Counter counter;
  Exercise exercise = counting(&counter);
  reorder_TimelineOrProblem result = exercise_replay(&exercise, (int64_t[]){0, 1, 1, 0}, 4);
  strcpy(shared_buffer(), "overwritten");

  EXPECT(result.kind == reorder_TimelineOrProblem_ok && counter.count == 1);
  EXPECT(result.ok.ending.kind == reorder_Ending_failed_check);
  EXPECT(is_text(result.ok.ending.failed_check, "count is 1"));

  const reorder_Event *events = result.ok.events.data;
  EXPECT(result.ok.events.size == 4 && result.ok.interruptions == 1 && events[1].is_interruption);
  EXPECT(is_text(events[0].step.label, "not UTF-8: \xef\xbf\xbd"));
  EXPECT(is_text(events[2].step.label, "thread 1 writes 1"));
  EXPECT(events[0].conflicts.size == 1 && events[0].conflicts.data[0].mode == reorder_Mode_reads);
  EXPECT(events[3].conflicts.size == 1 && events[3].conflicts.data[0].mode == reorder_Mode_writes);
  reorder_drop_Timeline(&result.ok);
}

static void test_an_empty_or_bad_schedule(void) {
  Counter counter;
  Exercise exercise = counting(&counter);
  reorder_TimelineOrProblem result = exercise_replay(&exercise, NULL, 0);
  EXPECT(result.kind == reorder_TimelineOrProblem_ok);
  EXPECT(result.ok.ending.kind == reorder_Ending_unfinished);
  reorder_drop_Timeline(&result.ok);

  // This would be thread 1 if it were cut down to an int.
  result = exercise_replay(&exercise, (int64_t[]){0, (1LL << 32) + 1}, 2);
  EXPECT(result.kind == reorder_TimelineOrProblem_failed);
  EXPECT(result.failed.kind == reorder_Problem_cannot_step);
  EXPECT(result.failed.cannot_step.position == 1);
}

int main(void) {
  test_a_timeline_keeps_its_own_strings();
  test_an_empty_or_bad_schedule();
}
