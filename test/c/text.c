// Tests what becomes of odd labels, names and messages.
#include "support.h"

static NextStep describe_with_a_pasted_label(const void *state, int thread) {
  NextStep next = racy_wallet.describe(state, thread);
  if (next.reads) next.label = "\tseen = balance\n";
  return next;
}

static void test_a_label_that_was_pasted_from_source_code(void) {
  Exercise wallet = racy_wallet;
  wallet.describe = describe_with_a_pasted_label;
  explore(&wallet, NULL);
  EXPECT(report.verdict.kind == reorder_Verdict_failure && counts(2, 5, 0));
  EXPECT(strstr(text, "\n   1   seen = balance ") && !strstr(text, "\xef\xbf\xbd"));
}

static const char *complaint;

static const char *complain(const void *state) {
  (void)state;
  return complaint;
}

static void test_a_check_with_an_empty_message(void) {
  const char *start = "Failed check: (empty message; a check that passes returns NULL)\n"
                      "Schedule: 0 0 1 1 (0 interruptions)\n";
  Exercise wallet = racy_wallet;
  complaint = "";
  wallet.check_end = complain;
  explore(&wallet, NULL);
  EXPECT(report.verdict.kind == reorder_Verdict_failure && counts(0, 1, 0));
  EXPECT(starts_with(text, start));
  EXPECT(failure->timeline.ending.failed_check.size == 0);

  EXPECT(replay(&wallet, "0011") == reorder_Ending_failed_check);
  EXPECT(replayed.ending.failed_check.size == 0);
  EXPECT(starts_with(text, start) && strlen(text) > strlen(start));
}

// Each of two threads has one step, which writes the variable that's named here.
static const char *names[2];

typedef struct {
  bool has_written[2];
} Writers;

static void reset_writers(void *state) { *(Writers *)state = (Writers){0}; }

static NextStep describe_writers(const void *state, int thread) {
  return (NextStep){.writes = names[thread],
                    .is_finished = ((const Writers *)state)->has_written[thread]};
}

static void step_writers(void *state, int thread) { ((Writers *)state)->has_written[thread] = true; }

static Exercise writers_of(const char *first, const char *second) {
  static Writers state;
  names[0] = first, names[1] = second;
  return (Exercise){.thread_count = 2, .state = &state, .reset = reset_writers,
                    .describe = describe_writers, .step = step_writers};
}

static void test_an_array_and_its_item_are_different_variables(void) {
  Exercise writers = writers_of("a", "a[0]");
  explore(&writers, NULL);
  EXPECT(is_correct(reorder_Basis_every_order) && report.orders_passed == 1);
  EXPECT(replay(&writers, "01") == reorder_Ending_passed && !strchr(text, '!'));
}

static void test_names_and_a_message_that_are_not_utf8(void) {
  Exercise writers = writers_of("\xfe", "\xff");
  explore(&writers, NULL);
  EXPECT(is_correct(reorder_Basis_every_order) && report.orders_passed == 2);
  EXPECT(replay(&writers, "01") == reorder_Ending_passed);
  for (int at = 0; at < 2; at++) {
    reorder_AccessList marked = replayed.events.data[at].conflicts;
    EXPECT(marked.size == 1 && marked.data[0].mode == reorder_Mode_writes);
    EXPECT(is_text(marked.data[0].variable, "\xef\xbf\xbd"));
  }

  complaint = "bad \xff";
  writers.check_end = complain;
  explore(&writers, NULL);
  EXPECT(starts_with(text, "Failed check: bad \xef\xbf\xbd\n"));
}

int main(void) {
  test_a_label_that_was_pasted_from_source_code();
  test_a_check_with_an_empty_message();
  test_an_array_and_its_item_are_different_variables();
  test_names_and_a_message_that_are_not_utf8();
}
