// The state of the two wallets. The demo gives no size for it, and the tests do.
#ifndef WALLET_H
#define WALLET_H

#include <stdbool.h>

typedef struct {
  int balance;
  bool is_locked;
  int line[2];  // What each thread does next.
  int seen[2];  // Each thread's local variable.
  bool uses_lock;
} Wallet;

#endif
