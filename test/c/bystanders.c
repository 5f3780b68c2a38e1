// Tests what a caller reads of a failure's bystanders, in a report's fields and in its text.
#include "support.h"

enum { MAX_THREADS = 4 };

// A thread has a letter for each of its steps.
#define CLERK "?-"
#define SWEEPER "sss"

static const char *const *threads;

typedef struct {
  int seats, swept, songs, line[MAX_THREADS];
} Matatu;

static void reset(void *state) { *(Matatu *)state = (Matatu){.seats = 1}; }

static NextStep describe(const void *state, int thread) {
  switch (threads[thread][((const Matatu *)state)->line[thread]]) {
    case '?': return (NextStep){.label = "if (seats > 0)", .reads = "seats"};
    case '-': return (NextStep){.label = "seats--", .reads = "seats", .writes = "seats"};
    case 's': return (NextStep){.label = "swept++", .reads = "swept", .writes = "swept"};
    case 'm': return (NextStep){.label = "songs++", .reads = "songs", .writes = "songs"};
    case 'f': return (NextStep){.label = "look at fare", .reads = "fare"};
    case 'l': return (NextStep){.label = "look at seats", .reads = "seats"};
    default: return (NextStep){.is_finished = true};
  }
}

static void step(void *state, int thread) {
  Matatu *matatu = state;
  switch (threads[thread][matatu->line[thread]++]) {
    case '?': matatu->line[thread] += matatu->seats <= 0; break;
    case '-': matatu->seats--; break;
    case 's': matatu->swept++; break;
    case 'm': matatu->songs++; break;
  }
}

static const char *check(const void *state) {
  return ((const Matatu *)state)->seats < 0 ? "a seat was sold twice" : NULL;
}

static Matatu matatu;
static Exercise exercise;
static reorder_Options options;

// Starts a case, with the default options and no size.
static void set_up(const char *const code[MAX_THREADS]) {
  threads = code;
  options = reorder_default_options();
  exercise = (Exercise){.state = &matatu, .reset = reset, .describe = describe, .step = step,
                        .check_step = check};
  while (exercise.thread_count < MAX_THREADS && code[exercise.thread_count]) exercise.thread_count++;
}

#define SET_UP(...) set_up((const char *const[MAX_THREADS]){__VA_ARGS__})

// Explores the exercise, and says whether it fails by this schedule, with these left out.
static bool fails_by(const char *schedule, const char *left_out, int64_t steps) {
  explore(&exercise, &options);
  return has_schedule(schedule) && failure->timeline.events.size == strlen(schedule) &&
         is_list(failure->threads_left_out, left_out) && failure->steps_left_out == steps &&
         (strstr(text, "Bystanders") != NULL) == (steps > 0);
}

static void test_a_sweeper_before_the_clerks(void) {
  const char *wanted =
      "Failed check: a seat was sold twice\n"
      "Schedule: 1 2 2 1 (1 interruption)\n"
      "\n"
      "step  thread 1        thread 2        accesses\n"
      "   1  if (seats > 0)                  reads seats !\n"
      "      (interrupted)\n"
      "   2                  if (seats > 0)  reads seats !\n"
      "   3                  seats--         reads seats !, writes seats !\n"
      "   4  seats--                         reads seats !, writes seats !\n"
      "\n"
      "! Another thread touches this variable too, and at least one of the two writes it.\n"
      "\n"
      "Bystanders left out: 0 (3 steps)\n"
      "The search took 15 runs. No failing schedule has fewer interruptions.\n";

  SET_UP(SWEEPER, CLERK, CLERK);
  EXPECT(fails_by("1221", "0", 3) && strcmp(text, wanted) == 0);
  EXPECT(matatu.seats == -1 && matatu.swept == 0);

  exercise.state_size = sizeof matatu;
  EXPECT(fails_by("1221", "0", 3) && strcmp(text, wanted) == 0);

  exercise.state_size = 0;
  options.tries_every_order = true;
  EXPECT(fails_by("1221", "0", 3) && report.runs == 11 && failure->has_fewest_interruptions);
}

static void test_a_sweeper_between_the_clerks(void) {
  SET_UP(CLERK, SWEEPER, CLERK);
  EXPECT(fails_by("0220", "1", 3) && failure->timeline.interruptions == 1);
  EXPECT(strstr(text, "step  thread 0        thread 2        accesses\n"
                      "   1  if (seats > 0)                  reads seats !\n"
                      "      (interrupted)\n"
                      "   2  "));
  EXPECT(strstr(text, "\nBystanders left out: 1 (3 steps)\nThe search took"));
}

static void test_two_bystanders(void) {
  SET_UP(SWEEPER, "mm", CLERK, CLERK);
  EXPECT(fails_by("2332", "01", 5));
  EXPECT(strstr(text, "\nBystanders left out: 0 1 (5 steps)\nThe search took 41 runs."));
}

static void test_sweepers_that_are_not_bystanders(void) {
  SET_UP(CLERK, CLERK, SWEEPER);
  EXPECT(fails_by("0110", "", 0));
  SET_UP(SWEEPER, SWEEPER, CLERK, CLERK);
  EXPECT(fails_by("0001112332", "", 0));
}

static void test_a_thread_that_only_reads(void) {
  SET_UP("f", "f" CLERK, "f" CLERK);
  EXPECT(fails_by("112221", "0", 1) && strstr(text, "\nBystanders left out: 0 (1 step)\n"));
  SET_UP("l", CLERK, CLERK);
  EXPECT(fails_by("01221", "", 0));
}

static void test_a_failure_with_no_marks(void) {
  SET_UP(SWEEPER, "--");
  EXPECT(fails_by("11", "0", 3) && failure->timeline.interruptions == 0 && !strchr(text, '!'));
  EXPECT(strstr(text, "\nBystanders left out: 0 (3 steps)\n"));
}

static void test_a_failure_from_an_extra_run(void) {
  SET_UP(SWEEPER, CLERK, CLERK);
  options.max_runs = 3;
  EXPECT(fails_by("1221", "0", 3));
  EXPECT(strstr(text, "\nBystanders left out: 0 (3 steps)\nThe search took 3 runs and 11 extra"));
}

static void test_a_replay_shows_every_step(void) {
  SET_UP(SWEEPER, CLERK, CLERK);
  EXPECT(replay(&exercise, "0001221") == reorder_Ending_failed_check);
  EXPECT(is_list(replayed.schedule, "0001221") && replayed.events.size == 7);
  EXPECT(strstr(text, "\n   3  swept++") && !strstr(text, "Bystanders"));
}

static void test_a_sweeper_stays_for_the_end_check(void) {
  SET_UP(SWEEPER, CLERK, CLERK);
  exercise.check_step = NULL;
  exercise.check_end = check;
  EXPECT(fails_by("0001221", "", 0) && matatu.seats == -1 && matatu.swept == 3);
}

int main(void) {
  test_a_sweeper_before_the_clerks();
  test_a_sweeper_between_the_clerks();
  test_two_bystanders();
  test_sweepers_that_are_not_bystanders();
  test_a_thread_that_only_reads();
  test_a_failure_with_no_marks();
  test_a_failure_from_an_extra_run();
  test_a_replay_shows_every_step();
  test_a_sweeper_stays_for_the_end_check();
}
