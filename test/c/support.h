// What the C tests share. A schedule, or any other list of threads, is written with a digit for each.
#ifndef SUPPORT_H
#define SUPPORT_H

#include <stdlib.h>
#include <string.h>

#include "exercises.h"

#define EXPECT(condition) \
  ((condition) ? (void)0 \
               : (fprintf(stderr, "%s:%d: failed: %s\n", __FILE__, __LINE__, #condition), exit(1)))

// The latest report, the latest replay, and the text of whichever came last.
extern reorder_Report report;
extern const reorder_Failure *const failure;
extern reorder_Timeline replayed;
extern char *text;

// These three keep their answers above, so only one real thread may use them. A refusal fails the test.
void explore(const Exercise *exercise, const reorder_Options *options);
void explore_without_text(const Exercise *exercise, const reorder_Options *options);
int replay(const Exercise *exercise, const char *digits);  // Returns the kind of ending.

// Explores an exercise that has to be refused, and returns why it was.
reorder_Problem refusal(const Exercise *exercise, const reorder_Options *options);

// These are about the latest report.
bool is_correct(reorder_Basis basis);
bool is_cut_short(reorder_Limit limit);
bool fails(int ending, int64_t fewest_interruptions);
bool has_schedule(const char *digits);
bool counts(int64_t orders_passed, int64_t runs, int64_t extra_runs);
bool visited(int64_t states, reorder_Visit visit);

bool is_list(reorder_IntList list, const char *digits);
bool is_text(reorder_Text given, const char *wanted);
bool starts_with(const char *whole, const char *start);

// Says whether the test was given --full, as it is by the scripts in slow/.
bool is_full(int argc, char **argv);

// Returns the default options. The runs before a visit take most of a test's time, so there are fewer
// unless it was given --full.
reorder_Options options_for(int argc, char **argv);

// Describes the demo's racy wallet, but leaves out every variable.
NextStep describe_without_names(const void *state, int thread);

#endif
