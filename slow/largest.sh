#!/bin/sh
# Runs test/large.sh and test/large_goals.sh on 10,000 parts, which takes about five minutes. Give it
# the built program's path.
set -eu

PROGRAM=$(realpath "$1")
scripts=$(realpath "$(dirname "$0")/../test")
folder=$(mktemp -d)
trap 'rm -r "$folder"' EXIT
cd "$folder"
KINDS=100 PROGRAM=$PROGRAM sh "$scripts/large.sh"
KINDS=100 PROGRAM=$PROGRAM sh "$scripts/large_goals.sh"
