#include "support.h"

reorder_Report report;
const reorder_Failure *const failure = &report.verdict.failure;
reorder_Timeline replayed;
char *text;

static void drop_the_latest(void) {
  reorder_drop_Report(&report);
  reorder_drop_Timeline(&replayed);
  free(text);
}

// The last answers are freed too, so that the sanitizers see every one go.
__attribute__((constructor)) static void drop_the_latest_at_exit(void) { atexit(drop_the_latest); }

static void keep_text(reorder_Text shown) {
  free(text);
  text = strndup(shown.data, shown.size);
  reorder_drop_Text(&shown);
}

void explore(const Exercise *exercise, const reorder_Options *options) {
  explore_without_text(exercise, options);
  keep_text(reorder_report_text(&report));
}

void explore_without_text(const Exercise *exercise, const reorder_Options *options) {
  reorder_ReportOrProblem result = exercise_explore(exercise, options);
  EXPECT(result.kind == reorder_ReportOrProblem_ok);
  reorder_drop_Report(&report);
  report = result.ok;
}

int replay(const Exercise *exercise, const char *digits) {
  size_t size = strlen(digits);
  int64_t schedule[size + 1];
  for (size_t at = 0; at < size; at++) schedule[at] = digits[at] - '0';

  reorder_TimelineOrProblem result = exercise_replay(exercise, schedule, size);
  EXPECT(result.kind == reorder_TimelineOrProblem_ok);
  reorder_drop_Timeline(&replayed);
  replayed = result.ok;
  keep_text(reorder_timeline_text(&replayed));
  return replayed.ending.kind;
}

reorder_Problem refusal(const Exercise *exercise, const reorder_Options *options) {
  reorder_ReportOrProblem result = exercise_explore(exercise, options);
  EXPECT(result.kind == reorder_ReportOrProblem_failed);
  return result.failed;
}

bool is_correct(reorder_Basis basis) {
  return report.verdict.kind == reorder_Verdict_correct && report.verdict.correct == basis;
}

bool is_cut_short(reorder_Limit limit) {
  return report.verdict.kind == reorder_Verdict_cut_short && report.verdict.cut_short == limit;
}

bool fails(int ending, int64_t fewest_interruptions) {
  return report.verdict.kind == reorder_Verdict_failure && failure->has_fewest_interruptions &&
         failure->timeline.ending.kind == ending &&
         failure->timeline.interruptions == fewest_interruptions;
}

bool has_schedule(const char *digits) {
  return report.verdict.kind == reorder_Verdict_failure &&
         is_list(failure->timeline.schedule, digits);
}

bool counts(int64_t orders_passed, int64_t runs, int64_t extra_runs) {
  return report.orders_passed == orders_passed && report.runs == runs &&
         report.extra_runs == extra_runs;
}

bool visited(int64_t states, reorder_Visit visit) {
  return report.states == states && report.visit == visit;
}

bool is_list(reorder_IntList list, const char *digits) {
  if (list.size != strlen(digits)) return false;
  for (size_t at = 0; at < list.size; at++) {
    if (list.data[at] != digits[at] - '0') return false;
  }

  return true;
}

bool is_text(reorder_Text given, const char *wanted) {
  return given.size == strlen(wanted) && memcmp(given.data, wanted, given.size) == 0;
}

bool starts_with(const char *whole, const char *start) {
  return strncmp(whole, start, strlen(start)) == 0;
}

bool is_full(int argc, char **argv) { return argc > 1 && strcmp(argv[1], "--full") == 0; }

reorder_Options options_for(int argc, char **argv) {
  reorder_Options options = reorder_default_options();
  if (!is_full(argc, argv)) options.max_runs = options.max_extra_runs = 2000;
  return options;
}

NextStep describe_without_names(const void *state, int thread) {
  NextStep next = racy_wallet.describe(state, thread);
  next.reads = next.writes = NULL;
  return next;
}
