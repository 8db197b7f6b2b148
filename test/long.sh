#!/bin/sh
# Runs the jobs in test/long/ as an optimized build, since it holds each call to a time limit.

set -eu
folder=$(mktemp -d)
trap 'rm -rf "$folder"' EXIT

stet build test/long/main.stet -o "$folder/long"
"$folder/long"
