// Amina and Baraka send each other money. Each locks the sender's account and then the receiver's,
// so each can end up waiting for the other.
#include "exercises.h"

enum { LOCK_SENDER, LOCK_RECEIVER, SEND, UNLOCK_BOTH, DONE };

typedef struct {
  int balance[2];
  bool is_locked[2];
  int line[2];
} Accounts;

static void reset(void *state) { *(Accounts *)state = (Accounts){.balance = {500, 500}}; }

static NextStep lock(const Accounts *accounts, int account) {
  return (NextStep){
    .label = account == 0 ? "lock Amina" : "lock Baraka",
    .writes = account == 0 ? "amina_lock" : "baraka_lock",
    .is_blocked = accounts->is_locked[account],
  };
}

// Thread 0 sends from account 0 to account 1, and thread 1 sends the other way.
static NextStep describe(const void *state, int thread) {
  const Accounts *accounts = state;
  switch (accounts->line[thread]) {
    case LOCK_SENDER: return lock(accounts, thread);
    case LOCK_RECEIVER: return lock(accounts, 1 - thread);
    case SEND: return (NextStep){.label = "send 50", .reads = "amina baraka", .writes = "amina baraka"};
    case UNLOCK_BOTH: return (NextStep){.label = "unlock both", .writes = "amina_lock baraka_lock"};
    default: return (NextStep){.is_finished = true};
  }
}

static void step(void *state, int thread) {
  Accounts *accounts = state;
  switch (accounts->line[thread]++) {
    case LOCK_SENDER: accounts->is_locked[thread] = true; break;
    case LOCK_RECEIVER: accounts->is_locked[1 - thread] = true; break;
    case SEND:
      accounts->balance[thread] -= 50;
      accounts->balance[1 - thread] += 50;
      break;
    case UNLOCK_BOTH: accounts->is_locked[0] = accounts->is_locked[1] = false; break;
  }
}

static const char *check_step(const void *state) {
  const Accounts *accounts = state;
  return accounts->balance[0] + accounts->balance[1] == 1000 ? NULL : "money was made or lost";
}

static Accounts accounts;

const Exercise transfer = {.thread_count = 2, .state = &accounts, .reset = reset,
                           .describe = describe, .step = step, .check_step = check_step};
