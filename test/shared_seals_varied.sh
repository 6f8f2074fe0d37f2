#!/bin/sh
# Runs shared_seals.sh on other mines: one that can't afford its spares, and one that wears out seals by
# the thousand.
set -eu

script=$(dirname "$0")/shared_seals.sh
export LEAST=0
ASSEMBLIES=50 RATE=0.5 BUDGET=150000 sh "$script"
ASSEMBLIES=40 RATE=1.5 BUDGET=800000 sh "$script"
