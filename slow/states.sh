#!/bin/sh
# Runs test/states.sh with the default number of runs, which takes about a minute.
exec test/states.sh --full
