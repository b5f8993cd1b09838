#!/bin/sh
# Takes the largest run that the limits allow to each of its endings, on a new database each time.
# Build the program, and run this from the project's top. It takes about three minutes.
set -e
scratch=$(mktemp -d)
trap 'rm -rf "$scratch"' EXIT
for ending in close cancel ship; do
  DATABASE_URL= DATA="$scratch/$ending" PROGRAM="${PROGRAM:-tmp/main}" PORT="${PORT:-18200}" \
    ENDING=$ending sh kit/bin/with-database test/large_run.py
done
