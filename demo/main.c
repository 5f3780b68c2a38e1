// Explores one of the demo's exercises, or replays a schedule of it. Exits with 0 if the exercise is
// correct or the schedule passes, 2 for bad arguments, and otherwise 1.
#include <errno.h>
#include <stdlib.h>
#include <string.h>

#include "exercises.h"

static int usage(void) {
  fputs("usage: demo wallet|locked-wallet|transfer|peterson|flags [THREAD...]\n", stderr);
  return 2;
}

static const Exercise *exercise_named(const char *name) {
  if (strcmp(name, "wallet") == 0) return &racy_wallet;
  if (strcmp(name, "locked-wallet") == 0) return &locked_wallet;
  if (strcmp(name, "transfer") == 0) return &transfer;
  if (strcmp(name, "peterson") == 0) return &peterson;
  if (strcmp(name, "flags") == 0) return &spinning_flags;
  return NULL;
}

static int replay(const Exercise *exercise, char **words, size_t size) {
  int64_t schedule[size];
  for (size_t i = 0; i < size; i++) {
    char *end;
    errno = 0;
    schedule[i] = strtoll(words[i], &end, 10);
    if (errno || end == words[i] || *end) return usage();
  }

  reorder_TimelineOrProblem result = exercise_replay(exercise, schedule, size);
  bool has_passed = false;
  reorder_Text text;
  if (result.kind == reorder_TimelineOrProblem_ok) {
    has_passed = result.ok.ending.kind == reorder_Ending_passed;
    text = reorder_timeline_text(&result.ok);
    reorder_drop_Timeline(&result.ok);
  } else {
    text = reorder_problem_text(&result.failed);
    reorder_drop_Problem(&result.failed);
  }

  fwrite(text.data, 1, text.size, stdout);
  reorder_drop_Text(&text);
  return has_passed ? 0 : 1;
}

int main(int argc, char **argv) {
  const Exercise *exercise = argc > 1 ? exercise_named(argv[1]) : NULL;
  if (!exercise) return usage();
  if (argc > 2) return replay(exercise, argv + 2, (size_t)argc - 2);
  return exercise_print_report(exercise, NULL, stdout) ? 0 : 1;
}
