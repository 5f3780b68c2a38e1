#!/bin/sh
# Runs long failures from C, and checks their peak memory.
set -eu

stet build --lib c reorder.stet -o dist/memory
cc -O2 -Wall -Wextra -Werror -Ic -Idist/memory test/c/memory.c c/exercise.c \
  dist/memory/reorder_rt.c dist/memory/libreorder.a -pthread -o dist/memory/test
dist/memory/test "$@"
