#!/bin/sh
# Takes a running callout's folder away on a real disk, and puts another in its place.
set -eu
export CALLOUT_URL=$URL CALLOUT_TOKEN=placeholder-token

cat > plan.json <<'END'
{"incident": "Drill",
 "crews": [{"name": "Alpha", "jetty": "Kyle", "departs": "2097-03-01T14:00:00Z",
            "barrier_handlers": 1, "language": "Gaelic"}],
 "roster": []}
END

is_private() { test "$(ls -l "$1/callout.json" | cut -c 1-10)" = -rw-------; }

# There's no gateway, so the run keeps trying to read its last replies.
stops_after() {
  timeout 30 "$PROGRAM" plan.json --state state > out 2> err &
  until test -e state/callout.json; do kill -0 $!; sleep 0.1; done
  is_private state

  "$@"
  mkdir state
  code=0
  wait $! || code=$?
  test "$code" = 3
  grep -q 'has been moved, removed or replaced' err
  rmdir state
}

stops_after mv state old
chmod 444 old/callout.json
"$PROGRAM" plan.json --state old --revise | grep -q 'No run is going'
is_private old

stops_after rm -r state

mkdir linked
ln -s linked state
stops_after rm state
