#!/bin/sh
# Runs the README's drill, with real sockets, a real clock and a kill partway through.
set -eu

python3 -B "$(dirname "$0")/../demo/drill.py" "$PROGRAM" > out
grep -q 'Crews ready: 2 of 2' out
grep -q 'To Ann: .* crew Bravo, as Gaelic speaker' out
grep -q 'To Eve: .* crew Alpha, as pilot' out
grep -q 'To Gus: .* stand down' out
test "$(grep -c '^To ' out)" = 9
