#!/bin/sh
# Tests and scripts aren't optimized, so the times are taken in a build of their own.
set -e
folder=$(mktemp -d)
trap 'rm -rf "$folder"' EXIT
stet build timing/main.stet -o "$folder/timing"
"$folder/timing"
