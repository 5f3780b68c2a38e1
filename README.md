# reorder

A library for C that tries the orders in which a small program's simulated threads could run, and
shows one that fails.
