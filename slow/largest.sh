#!/bin/sh
# Runs test/large.sh on 10,000 parts, which takes about a minute. Give it the built program's path.
set -eu

PROGRAM=$(realpath "$1")
script=$(realpath "$(dirname "$0")/../test/large.sh")
folder=$(mktemp -d)
trap 'rm -r "$folder"' EXIT
cd "$folder"
KINDS=100 PROGRAM=$PROGRAM sh "$script"
