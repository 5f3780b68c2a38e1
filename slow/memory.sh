#!/bin/sh
# Runs test/memory.sh with its largest exercises too, which takes most of a minute.
exec test/memory.sh --full
