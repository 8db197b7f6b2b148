#!/bin/sh
# Runs bench/many_pieces.stet as an optimized build, since it holds each call to a time limit.

set -eu
folder=$(mktemp -d)
trap 'rm -rf "$folder"' EXIT

stet build bench/many_pieces.stet -o "$folder/many_pieces"
"$folder/many_pieces"
