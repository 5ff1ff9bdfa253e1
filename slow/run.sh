#!/bin/sh
# slow/run.sh [low_memory | full_line | full_books]...
#
# Runs those checks of memory on the real build, or by default all three, which takes several
# minutes. Run it from the project's top, after `stet build`.
set -e
top=$PWD
folder=$(mktemp -d)
trap 'rm -r "$folder"' EXIT
export PROGRAM="$top/tmp/main" PORT="${PORT:-7411}"

[ $# -gt 0 ] || set -- low_memory full_line full_books
for check; do
  cd "$(mktemp -d "$folder/XXXXXX")"
  case $check in
    low_memory) MEMORY=32M EARLY_ACCOUNTS=0 "$top/test/low_memory.py" ;;
    # About 355,000 accounts fit, and the last of them have to be added before an offer runs out.
    full_line) MEMORY=512M CALLBACKS=1000 EARLY_ACCOUNTS=353800 "$top/test/low_memory.py" ;;
    full_books) MEMORY=512M LEADS=14000 "$top/test/full_books.py" ;;
    *) echo "there's no check called $check" >&2; exit 2 ;;
  esac
  echo "$check passed"
done
