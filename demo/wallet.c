// Two deposits reach one mobile money wallet at the same time. Without a lock, one can be lost.
#include "wallet.h"

#include "exercises.h"

enum { LOCK, READ, WRITE, UNLOCK, DONE };

static const int deposits[2] = {100, 200};

static void reset_racy(void *state) { *(Wallet *)state = (Wallet){.line = {READ, READ}}; }

static void reset_locked(void *state) {
  *(Wallet *)state = (Wallet){.line = {LOCK, LOCK}, .uses_lock = true};
}

static NextStep describe(const void *state, int thread) {
  const Wallet *wallet = state;
  const char *write_label = thread == 0 ? "balance = seen + 100" : "balance = seen + 200";
  switch (wallet->line[thread]) {
    case LOCK: return (NextStep){.label = "lock", .writes = "mutex", .is_blocked = wallet->is_locked};
    case READ: return (NextStep){.label = "seen = balance", .reads = "balance"};
    case WRITE: return (NextStep){.label = write_label, .writes = "balance"};
    case UNLOCK: return (NextStep){.label = "unlock", .writes = "mutex"};
    default: return (NextStep){.is_finished = true};
  }
}

static void step(void *state, int thread) {
  Wallet *wallet = state;
  switch (wallet->line[thread]++) {
    case LOCK: wallet->is_locked = true; break;
    case READ: wallet->seen[thread] = wallet->balance; break;
    case WRITE:
      wallet->balance = wallet->seen[thread] + deposits[thread];
      if (!wallet->uses_lock) wallet->line[thread] = DONE;
      break;
    case UNLOCK: wallet->is_locked = false; break;
  }
}

static const char *check_end(const void *state) {
  static char message[60];
  const Wallet *wallet = state;
  if (wallet->balance == 300) return NULL;

  snprintf(message, sizeof message, "KSh 300 was paid in, but the balance is %d", wallet->balance);
  return message;
}

static Wallet wallet;

const Exercise racy_wallet = {.thread_count = 2, .state = &wallet, .reset = reset_racy,
                              .describe = describe, .step = step, .check_end = check_end};

const Exercise locked_wallet = {.thread_count = 2, .state = &wallet, .reset = reset_locked,
                                .describe = describe, .step = step, .check_end = check_end};
