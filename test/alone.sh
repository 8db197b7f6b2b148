#!/bin/sh
# Runs bench/alone.stet as an optimized build, since it holds each call to a time limit.

set -eu
folder=$(mktemp -d)
trap 'rm -rf "$folder"' EXIT

stet build bench/alone.stet -o "$folder/alone"
"$folder/alone"
