#!/bin/sh
# Runs bench/reading.stet as an optimized build, since it holds each call to a time limit.

set -eu
folder=$(mktemp -d)
trap 'rm -rf "$folder"' EXIT

stet build bench/reading.stet -o "$folder/reading"
"$folder/reading"
