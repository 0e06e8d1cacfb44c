#!/bin/bash
# Whoever keeps a pipe locked while it waits gets the blame, and not whoever it locks out.
set -eu
. "$(dirname "$0")/helpers"

if ! grep -q '^ino:' /proc/self/fdinfo/0 || [ ! -e /proc/self/schedstat ]; then
  echo "this kernel's /proc doesn't identify pipes, or time the wait for a processor" > "$SKIP_FILE"
  exit 0
fi

python=$(python3 -c 'import sys; print(sys.executable)')
cp "$(dirname "$0")/remote.py" .
send="$python -S remote.py send"
head -c 8000000 /dev/urandom > in

profile 0 cat "$send" < in
expect_report '^Bottleneck: stage 2 '
