#!/bin/sh
# Builds the library for C, and runs its C callers under the sanitizers, which also report leaks.
set -eu

stet build --lib c reorder.stet -o dist/c

compile() {
  program=$1
  shift
  cc -g -O1 -Wall -Wextra -Werror -fsanitize=address,undefined -fno-sanitize-recover=all \
    -Ic -Idist/c "$@" c/exercise.c dist/c/reorder_rt.c dist/c/libreorder.a -pthread -o "$program"
}

compile dist/api test/c/api.c
dist/api

compile dist/extra_runs test/c/extra_runs.c demo/wallet.c
dist/extra_runs

compile dist/bystanders test/c/bystanders.c
dist/bystanders

compile dist/demo demo/*.c
for arguments in wallet locked-wallet transfer "wallet 0 1 1 0" "wallet 1 1 0 0" "transfer 0 0 1" \
  peterson flags "flags 0 1 0" "wallet one" other; do
  echo "\$ demo $arguments"
  status=0
  dist/demo $arguments 2>&1 || status=$?
  echo "[exit $status]"
done > dist/demo.txt
diff test/c/demo.txt dist/demo.txt

sed -n '/^```c$/,/^```$/{/^```/!p;}' README.md > dist/seats.c
compile dist/seats dist/seats.c
status=0
dist/seats > dist/seats.txt || status=$?
test "$status" = 1
grep -qx 'Failed check: a seat was sold twice' dist/seats.txt

# This one is built without the sanitizers, so that its times mean something.
cc -O2 -Wall -Wextra -Werror -Ic -Idist/c test/c/large.c c/exercise.c dist/c/reorder_rt.c \
  dist/c/libreorder.a -pthread -o dist/large
dist/large
