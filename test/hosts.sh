#!/bin/sh
# Builds the library for C, and runs its C callers under the sanitizers, which also report leaks.
set -eu

stet build --lib c reorder.stet -o dist/c

compile() {
  program=$1
  shift
  cc -g -O1 -Wall -Wextra -Werror -fsanitize=address,undefined -fno-sanitize-recover=all \
    -Ic -Idist/c "$@" c/exercise.c dist/c/reorder_rt.c dist/c/libreorder.a -pthread -o "$program"
}

compile dist/api test/c/api.c
dist/api
