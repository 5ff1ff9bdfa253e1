#!/bin/sh
# Runs test/low_memory.py with 1,000 of the longest callbacks, in the memory that README.md asks
# for. It takes several minutes. Run it from the project's top, after `stet build`.
set -e
top=$PWD
folder=$(mktemp -d)
trap 'rm -r "$folder"' EXIT
cd "$folder"

# About 355,000 accounts fit, and the last of them have to be added before an offer runs out.
export MEMORY=512M CALLBACKS=1000 EARLY_ACCOUNTS=353800
PROGRAM="$top/tmp/main" PORT="${PORT:-7411}" "$top/test/low_memory.py"
