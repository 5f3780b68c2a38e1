#!/bin/sh
# Runs exercises that give their state's size, from C. These take too long under the sanitizers, so
# hosts.sh runs just the demo's two that way.
set -eu

stet build --lib c reorder.stet -o dist/states
cc -O2 -Wall -Wextra -Werror -Ic -Idist/states test/c/states.c demo/wallet.c demo/peterson.c \
  demo/flags.c c/exercise.c dist/states/reorder_rt.c dist/states/libreorder.a -pthread \
  -o dist/states/test
dist/states/test "$@"
