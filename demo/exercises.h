// The demo's exercises.
#include "exercise.h"

extern const Exercise racy_wallet, locked_wallet, transfer, peterson, spinning_flags;
