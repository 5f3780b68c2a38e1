#!/bin/sh
# Runs test/memory.sh with its largest exercises too, which takes a few minutes.
exec test/memory.sh --full
