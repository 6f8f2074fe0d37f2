#!/bin/sh
# Runs the three test/large*.sh on 10,000 parts, which takes about six minutes. Give it
# the built program's path.
set -eu

PROGRAM=$(realpath "$1")
scripts=$(realpath "$(dirname "$0")/../test")
folder=$(mktemp -d)
trap 'rm -r "$folder"' EXIT
cd "$folder"
KINDS=100 PROGRAM=$PROGRAM sh "$scripts/large.sh"
KINDS=100 PROGRAM=$PROGRAM sh "$scripts/large_goals.sh"
KINDS=100 PROGRAM=$PROGRAM sh "$scripts/large_caps.sh"
