#!/bin/sh
# The time limits are for a built program, so these are optimized first.
set -e
folder=$(mktemp -d)
trap 'rm -rf "$folder"' EXIT
for name in exact_lamp many_lamps thickness; do
  stet build "bench/$name.stet" -o "$folder/$name"
  "$folder/$name"
done
