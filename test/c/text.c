// Tests what becomes of odd labels, names and messages.
#include "support.h"

static NextStep describe_with_a_pasted_label(const void *state, int thread) {
  NextStep next = racy_wallet.describe(state, thread);
  if (next.reads) next.label = "\tseen = balance\n";
  return next;
}

static void test_a_label_that_was_pasted_from_source_code(void) {
  Exercise wallet = racy_wallet;
  wallet.describe = describe_with_a_pasted_label;
  explore(&wallet, NULL);
  EXPECT(report.verdict.kind == reorder_Verdict_failure && counts(2, 5, 0));
  EXPECT(strstr(text, "\n   1   seen = balance ") && !strstr(text, "\xef\xbf\xbd"));
}

static const char *complain_without_words(const void *state) {
  (void)state;
  return "";
}

static void test_a_check_with_an_empty_message(void) {
  const char *start = "Failed check: (empty message; a check that passes returns NULL)\n"
                      "Schedule: 0 0 1 1 (0 interruptions)\n";
  Exercise wallet = racy_wallet;
  wallet.check_end = complain_without_words;
  explore(&wallet, NULL);
  EXPECT(report.verdict.kind == reorder_Verdict_failure && counts(0, 1, 0));
  EXPECT(starts_with(text, start));
  EXPECT(failure->timeline.ending.failed_check.size == 0);

  EXPECT(replay(&wallet, "0011") == reorder_Ending_failed_check);
  EXPECT(replayed.ending.failed_check.size == 0);
  EXPECT(starts_with(text, start) && strlen(text) > strlen(start));
}

int main(void) {
  test_a_label_that_was_pasted_from_source_code();
  test_a_check_with_an_empty_message();
}
