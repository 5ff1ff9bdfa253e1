#!/bin/sh
# Runs test/full_books.py with 14,000 leads, in the memory that README.md asks for. It takes a minute
# or two. Run it from the project's top, after `stet build`.
set -e
top=$PWD
folder=$(mktemp -d)
trap 'rm -r "$folder"' EXIT
cd "$folder"

export MEMORY=512M LEADS=14000
PROGRAM="$top/tmp/main" PORT="${PORT:-7412}" "$top/test/full_books.py"
