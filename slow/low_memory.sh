#!/bin/sh
# Runs test/low_memory.py on the real build in 32 MB, with its restart on full data. That build takes
# over a minute to make. Run it from the project's top, after `stet build`.
set -e
top=$PWD
folder=$(mktemp -d)
trap 'rm -r "$folder"' EXIT
cd "$folder"

export MEMORY=32M EARLY_ACCOUNTS=0
PROGRAM="$top/tmp/main" PORT="${PORT:-7413}" "$top/test/low_memory.py"
