#!/bin/sh
# Runs exercises that give their state's size, from C. These take too long under the sanitizers, so
# hosts.sh runs just the demo's two that way.
set -eu

dist=dist/states
. test/c/build.sh

run_test "$optimized" visits "$@"
run_test "$optimized" livelocks "$@"
run_test "$optimized" stuck "$@"
