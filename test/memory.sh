#!/bin/sh
# Runs long failures from C, and checks their peak memory.
set -eu

dist=dist/memory
. test/c/build.sh

run_test "$optimized" memory "$@"
