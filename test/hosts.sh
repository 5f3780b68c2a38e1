#!/bin/sh
# Runs the quicker C tests, the demo and README.md's example under the sanitizers, and then the
# exercises that reach the limits.
set -eu

dist=dist/hosts
. test/c/build.sh

run_test "$sanitized" api
run_test "$sanitized" text
run_test "$sanitized" extra_runs
run_test "$sanitized" bystanders

compile "$sanitized" demo demo/*.c
for arguments in wallet locked-wallet transfer "wallet 0 1 1 0" "wallet 1 1 0 0" "transfer 0 0 1" \
  peterson flags "flags 0 1 0" "wallet one" other; do
  echo "\$ demo $arguments"
  status=0
  $dist/demo $arguments 2>&1 || status=$?
  echo "[exit $status]"
done > $dist/demo.txt
diff test/c/demo.txt $dist/demo.txt

sed -n '/^```c$/,/^```$/{/^```/!p;}' README.md > $dist/seats.c
compile "$sanitized" seats $dist/seats.c
status=0
$dist/seats > $dist/seats.txt || status=$?
test "$status" = 1

# README.md shows what the wallet prints, and then what seats.c does.
$dist/demo wallet | cat - $dist/seats.txt > $dist/shown.txt
sed -n '/^```text$/,/^```$/{/^```/!p;}' README.md | diff - $dist/shown.txt

run_test "$optimized" large
