// Tries the orders in which an exercise's simulated threads could run, to find one that fails.
