// Tests what a caller reads of the extra runs, in a report's fields and in its text.
#include "support.h"

// The options last until the next call.
static const reorder_Options *with_extra_runs(int64_t max_extra_runs) {
  static reorder_Options options;
  options = reorder_default_options();
  options.max_extra_runs = max_extra_runs;
  return &options;
}

static void test_a_wallet_that_names_no_variable(void) {
  Exercise wallet = racy_wallet;
  wallet.describe = describe_without_names;
  explore(&wallet, NULL);
  EXPECT(report.verdict.kind == reorder_Verdict_failure && counts(1, 3, 3));
  EXPECT(failure->has_fewest_interruptions);
  EXPECT(failure->was_missed_by_skipping);
  EXPECT(strstr(text, "Failed check: KSh 300 was paid in, but the balance is 100\n"
                      "Schedule: 0 1 1 0 (1 interruption)\n"));
  EXPECT(strstr(text, "3 runs and 3 extra runs") && strstr(text, "leaves a shared variable out"));
  EXPECT(!strchr(text, '!'));

  explore(&wallet, with_extra_runs(2));
  EXPECT(is_correct(reorder_Basis_reads_and_writes) && counts(1, 3, 2));
  explore(&wallet, with_extra_runs(0));
  EXPECT(is_correct(reorder_Basis_reads_and_writes) && counts(1, 3, 0) && !strstr(text, "extra"));
  EXPECT(refusal(&wallet, with_extra_runs(-1)).kind == reorder_Problem_bad_limit);
}

static void test_the_locked_wallet(void) {
  reorder_Options options = reorder_default_options();
  explore(&locked_wallet, &options);
  EXPECT(is_correct(reorder_Basis_every_order) && counts(2, 2, 2));
  explore(&locked_wallet, with_extra_runs(2));
  EXPECT(is_correct(reorder_Basis_every_order) && counts(2, 2, 2));
  explore(&locked_wallet, with_extra_runs(1));
  EXPECT(is_correct(reorder_Basis_reads_and_writes) && counts(2, 2, 1));

  options.max_runs = 1;
  explore(&locked_wallet, &options);
  EXPECT(is_cut_short(reorder_Limit_max_runs) && counts(1, 1, 2));
  EXPECT(strstr(text, "extra runs tried every order") && !strstr(text, "weren't tried"));

  options.max_extra_runs = 2;
  explore(&locked_wallet, &options);
  EXPECT(is_cut_short(reorder_Limit_max_runs) && counts(1, 1, 2));
  EXPECT(strstr(text, "extra runs tried every order") && !strstr(text, "weren't tried"));

  options.max_extra_runs = 1;
  explore(&locked_wallet, &options);
  EXPECT(!strcmp(text, "Cut short: 1 order passed, in 1 run, but others weren't tried and may fail.\n"
                       "No failure turned up in 1 extra run.\n"
                       "Raise max_runs, or make the exercise smaller.\n"));
}

static void test_a_failure_that_needs_no_extra_runs(void) {
  explore(&racy_wallet, NULL);
  EXPECT(report.verdict.kind == reorder_Verdict_failure && counts(2, 5, 0));
  EXPECT(!failure->was_missed_by_skipping && !strstr(text, "extra"));
}

int main(void) {
  test_a_wallet_that_names_no_variable();
  test_the_locked_wallet();
  test_a_failure_that_needs_no_extra_runs();
}
