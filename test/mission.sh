#!/bin/sh
# Flies a mission against the built server, with observations that wrap the counter several times.
set -e
export STATION_TOKEN=station-0123456789abcdef TEAM_TOKEN=team-0123456789abcdef

mkfifo ready
STATION_TOKENS=madrid:$STATION_TOKEN TEAM_TOKENS=ann:$TEAM_TOKEN \
  "$PROGRAM" --listen "127.0.0.1:$PORT" > ready &
server=$!
trap 'kill $server' EXIT
read -r _ < ready

"$BIN/simulator" --server "127.0.0.1:$PORT" > mission.txt
grep -q '^contact 3:' mission.txt
grep -qx 'the recorder is empty' mission.txt

trap - EXIT
kill $server
wait $server
