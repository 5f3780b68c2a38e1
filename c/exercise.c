// Passes the library's calls on to an Exercise's callbacks. The search itself is all in the library.
#include "exercise.h"

#include <string.h>

// The exercise that this thread's call of the library is about.
static _Thread_local const Exercise *current;

// A capacity of 0 tells the library to copy the bytes.
static reorder_U8List bytes(const char *text) {
  if (!text) text = "";
  return (reorder_U8List){.data = (uint8_t *)text, .size = strlen(text), .capacity = 0};
}

static reorder_U8ListOrNone run_check(const char *(*check)(const void *)) {
  const char *message = check ? check(current->state) : NULL;
  return (reorder_U8ListOrNone){.is_some = message != NULL, .value = bytes(message)};
}

int64_t reorder_Exercise_thread_count(void) { return current->thread_count; }

void reorder_Exercise_reset(void) { current->reset(current->state); }

reorder_Description reorder_Exercise_describe(int64_t thread) {
  NextStep next = current->describe(current->state, (int)thread);
  if (next.is_finished) next = (NextStep){.is_finished = true};  // The rest may be unset.
  return (reorder_Description){
    .label = bytes(next.label),
    .reads = bytes(next.reads),
    .writes = bytes(next.writes),
    .is_blocked = next.is_blocked,
    .is_finished = next.is_finished,
  };
}

void reorder_Exercise_step(int64_t thread) { current->step(current->state, (int)thread); }

reorder_U8ListOrNone reorder_Exercise_check_step(void) { return run_check(current->check_step); }

reorder_U8ListOrNone reorder_Exercise_check_end(void) { return run_check(current->check_end); }

reorder_U8List reorder_Exercise_state(void) {
  if (current->state_size == 0) return bytes(NULL);  // `state` may then be anything.
  return (reorder_U8List){.data = current->state, .size = current->state_size, .capacity = 0};
}

bool reorder_Exercise_runs_forever(void) { return current->runs_forever; }

reorder_ReportOrProblem exercise_explore(const Exercise *exercise, const reorder_Options *options) {
  reorder_Options chosen = options ? *options : reorder_default_options();
  const Exercise *outer = current;  // A callback may itself call the library.
  current = exercise;
  reorder_ReportOrProblem result = reorder_explore(&chosen);
  current = outer;
  return result;
}

bool exercise_print_report(const Exercise *exercise, const reorder_Options *options, FILE *out) {
  reorder_ReportOrProblem result = exercise_explore(exercise, options);
  bool is_correct = false;
  reorder_Text text;
  if (result.kind == reorder_ReportOrProblem_ok) {
    is_correct = result.ok.verdict.kind == reorder_Verdict_correct;
    text = reorder_report_text(&result.ok);
    reorder_drop_Report(&result.ok);
  } else {
    text = reorder_problem_text(&result.failed);
    reorder_drop_Problem(&result.failed);
  }

  fwrite(text.data, 1, text.size, out);
  reorder_drop_Text(&text);
  return is_correct;
}

reorder_TimelineOrProblem exercise_replay(const Exercise *exercise, const int64_t *schedule,
                                          size_t size) {
  const Exercise *outer = current;
  current = exercise;
  reorder_TimelineOrProblem result = reorder_replay((reorder_IntSlice){schedule, size});
  current = outer;
  return result;
}
