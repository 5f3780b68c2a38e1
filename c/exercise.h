// What an exercise in C includes. It describes the exercise as a struct of callbacks.
// Call the functions below in place of reorder_explore and reorder_replay, which take no exercise.
#ifndef EXERCISE_H
#define EXERCISE_H

#include <stdio.h>

#include "reorder.h"

#ifdef __cplusplus
extern "C" {
#endif

// What a thread would do next. Any string may be NULL. The strings are copied before the next
// callback, so they can be in a buffer that's used again, but not in a local variable.
typedef struct {
  const char *label;   // What the timeline shows, such as "seen = balance". If it shows a shared
                       // variable's current value, list that variable in `reads`.
  const char *reads;   // The shared variables that it reads, separated by spaces or commas.
  const char *writes;  // Those that it writes. Taking or releasing a lock writes the lock.
  bool is_blocked;     // The thread can't take this step yet.
  bool is_finished;    // The thread has no more steps, so the other fields are ignored.
} NextStep;

// Each callback is given `state`. Threads are numbered from 0. Only the checks may be NULL.
typedef struct {
  int thread_count;
  void *state;

  // Puts all of the state back as it was at the start.
  void (*reset)(void *state);
  // Describes a thread's next step, without taking it.
  NextStep (*describe)(const void *state, int thread);
  // Takes that step. It's never called for a thread that's blocked or finished.
  void (*step)(void *state, int thread);

  // A check returns what's wrong, or NULL if nothing is. Either check may be left out.
  const char *(*check_step)(const void *state);  // Runs after a reset, and after every step.
  const char *(*check_end)(const void *state);   // Runs once every thread has finished.

  // Optional. It promises that this many bytes at `state` hold everything that affects a run, so
  // that equal bytes are the same state. The library reads them, padding too, and never writes them.
  size_t state_size;
  // The exercise is meant never to finish, so it has no livelocks. It still fails if a thread is
  // blocked for good. This only matters with a size.
  bool runs_forever;
} Exercise;

// Tries the exercise's orders until one fails, all have passed or a limit is reached. Given
// `state_size`, it then visits the states if any doubt is left. A failure's bystanders are left out,
// if it replays without them. `options` may be NULL, for reorder_default_options(). Free the result's
// `ok` with reorder_drop_Report, or its `failed` with reorder_drop_Problem.
reorder_ReportOrProblem exercise_explore(const Exercise *exercise, const reorder_Options *options);

// Explores the exercise, and prints what was found. Returns whether it was shown to be correct.
bool exercise_print_report(const Exercise *exercise, const reorder_Options *options, FILE *out);

// Resets the exercise, and steps the threads that the schedule names. It stops early if a check
// fails. Given `state_size`, it also tries what can follow, to say whether they end in a livelock or
// a stuck state.
// Free the result's `ok` with reorder_drop_Timeline, or its `failed` with reorder_drop_Problem.
reorder_TimelineOrProblem exercise_replay(const Exercise *exercise, const int64_t *schedule,
                                          size_t size);

#ifdef __cplusplus
}
#endif
#endif
