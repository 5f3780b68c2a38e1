// Tests what a caller reads of the extra runs, in a report's fields and in its text.
#include <stdlib.h>
#include <string.h>

#include "../../demo/exercises.h"

#define EXPECT(condition) \
  if (!(condition)) fprintf(stderr, "%s:%d: failed: %s\n", __FILE__, __LINE__, #condition), exit(1)

// The latest report, and its text.
static reorder_Report report;
static char text[10000];

static void explore(const Exercise *exercise, reorder_Options options) {
  reorder_drop_Report(&report);
  reorder_ReportOrProblem result = exercise_explore(exercise, &options);
  EXPECT(result.kind == reorder_ReportOrProblem_ok);
  report = result.ok;

  reorder_Text shown = reorder_report_text(&report);
  snprintf(text, sizeof text, "%.*s", (int)shown.size, shown.data);
  reorder_drop_Text(&shown);
}

static reorder_Options with_extra_runs(int64_t max_extra_runs) {
  reorder_Options options = reorder_default_options();
  options.max_extra_runs = max_extra_runs;
  return options;
}

static bool is_correct(reorder_Basis basis) {
  return report.verdict.kind == reorder_Verdict_correct && report.verdict.correct == basis;
}

static bool is_cut_short(reorder_Limit limit) {
  return report.verdict.kind == reorder_Verdict_cut_short && report.verdict.cut_short == limit;
}

static bool counts(int64_t orders_passed, int64_t runs, int64_t extra_runs) {
  return report.orders_passed == orders_passed && report.runs == runs &&
         report.extra_runs == extra_runs;
}

static NextStep describe_without_names(const void *state, int thread) {
  NextStep next = racy_wallet.describe(state, thread);
  next.reads = next.writes = NULL;
  return next;
}

static void test_a_wallet_that_names_no_variable(void) {
  Exercise wallet = racy_wallet;
  wallet.describe = describe_without_names;
  explore(&wallet, reorder_default_options());
  EXPECT(report.verdict.kind == reorder_Verdict_failure && counts(1, 3, 3));
  EXPECT(report.verdict.failure.has_fewest_interruptions);
  EXPECT(report.verdict.failure.was_missed_by_skipping);
  EXPECT(strstr(text, "Failed check: KSh 300 was paid in, but the balance is 100\n"
                      "Schedule: 0 1 1 0 (1 interruption)\n"));
  EXPECT(strstr(text, "3 runs and 3 extra runs") && strstr(text, "leaves a shared variable out"));
  EXPECT(!strchr(text, '!'));

  explore(&wallet, with_extra_runs(2));
  EXPECT(is_correct(reorder_Basis_reads_and_writes) && counts(1, 3, 2));
  explore(&wallet, with_extra_runs(0));
  EXPECT(is_correct(reorder_Basis_reads_and_writes) && counts(1, 3, 0) && !strstr(text, "extra"));

  reorder_Options negative = with_extra_runs(-1);
  reorder_ReportOrProblem result = exercise_explore(&wallet, &negative);
  EXPECT(result.kind == reorder_ReportOrProblem_failed);
  EXPECT(result.failed.kind == reorder_Problem_bad_limit);
}

static void test_the_locked_wallet(void) {
  reorder_Options options = reorder_default_options();
  explore(&locked_wallet, options);
  EXPECT(is_correct(reorder_Basis_every_order) && counts(2, 2, 2));
  explore(&locked_wallet, with_extra_runs(2));
  EXPECT(is_correct(reorder_Basis_every_order) && counts(2, 2, 2));
  explore(&locked_wallet, with_extra_runs(1));
  EXPECT(is_correct(reorder_Basis_reads_and_writes) && counts(2, 2, 1));

  options.max_runs = 1;
  explore(&locked_wallet, options);
  EXPECT(is_cut_short(reorder_Limit_max_runs) && counts(1, 1, 2));
  EXPECT(strstr(text, "extra runs tried every order") && !strstr(text, "weren't tried"));

  options.max_extra_runs = 2;
  explore(&locked_wallet, options);
  EXPECT(is_cut_short(reorder_Limit_max_runs) && counts(1, 1, 2));
  EXPECT(strstr(text, "extra runs tried every order") && !strstr(text, "weren't tried"));

  options.max_extra_runs = 1;
  explore(&locked_wallet, options);
  EXPECT(!strcmp(text, "Cut short: 1 order passed, in 1 run, but others weren't tried and may fail.\n"
                       "No failure turned up in 1 extra run.\n"
                       "Raise max_runs, or make the exercise smaller.\n"));
}

static NextStep describe_with_a_pasted_label(const void *state, int thread) {
  NextStep next = racy_wallet.describe(state, thread);
  if (next.reads) next.label = "\tseen = balance\n";
  return next;
}

static void test_a_failure_that_needs_no_extra_runs(void) {
  Exercise wallet = racy_wallet;
  wallet.describe = describe_with_a_pasted_label;
  explore(&wallet, reorder_default_options());
  EXPECT(report.verdict.kind == reorder_Verdict_failure && counts(2, 5, 0));
  EXPECT(!report.verdict.failure.was_missed_by_skipping && !strstr(text, "extra"));
  EXPECT(strstr(text, "\n   1   seen = balance ") && !strstr(text, "\xef\xbf\xbd"));
}

static const char *complain_without_words(const void *state) {
  (void)state;
  return "";
}

static void test_a_check_with_an_empty_message(void) {
  const char *start = "Failed check: (empty message; a check that passes returns NULL)\n"
                      "Schedule: 0 0 1 1 (0 interruptions)\n";
  Exercise wallet = racy_wallet;
  wallet.check_end = complain_without_words;
  explore(&wallet, reorder_default_options());
  EXPECT(report.verdict.kind == reorder_Verdict_failure && counts(0, 1, 0));
  EXPECT(strstr(text, start) == text);
  EXPECT(report.verdict.failure.timeline.ending.failed_check.size == 0);

  reorder_TimelineOrProblem again = exercise_replay(&wallet, (int64_t[]){0, 0, 1, 1}, 4);
  EXPECT(again.kind == reorder_TimelineOrProblem_ok && again.ok.ending.failed_check.size == 0);
  reorder_Text shown = reorder_timeline_text(&again.ok);
  EXPECT(shown.size > strlen(start) && memcmp(shown.data, start, strlen(start)) == 0);
  reorder_drop_Text(&shown);
  reorder_drop_Timeline(&again.ok);
}

int main(void) {
  test_a_wallet_that_names_no_variable();
  test_the_locked_wallet();
  test_a_failure_that_needs_no_extra_runs();
  test_a_check_with_an_empty_message();
  reorder_drop_Report(&report);
}
