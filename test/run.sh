#!/bin/sh
# Tests the built program, $PROGRAM, in an empty folder.
set -eu
export CALLOUT_URL=$URL CALLOUT_TOKEN=placeholder-token

"$PROGRAM" --help | grep -q usage

echo '{"incident": "x", "crews": [], "roster": []}' > plan.json
code=0
"$PROGRAM" plan.json --state state 2> err || code=$?
test "$code" = 2
grep -q 'there are no crews' err
