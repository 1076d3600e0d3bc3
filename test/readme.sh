#!/bin/sh
# Runs the example in README.md, as it's written there, against the built server.
set -e
command -v curl >/dev/null || { echo "curl isn't installed" >"$SKIP_FILE"; exit 0; }

ADMIN_NAME=chief ADMIN_PASSWORD='a long password' "$PROGRAM" >server.log 2>&1 &
server=$!
trap 'kill $server; wait' EXIT
curl -s -o /dev/null --retry 30 --retry-delay 1 --retry-connrefused "$URL/healthz"

sed -n '/^```sh$/,/^```$/p' "$(dirname "$0")/../README.md" | grep -v '^```' >example.sh
sh -e example.sh >replies
if grep '"error"' replies; then exit 1; fi
grep '"room":4,"visits":\[.*"stage":"V4","visit":{"status":"due".*"unplaced":\[\]' replies
tail -n 1 replies | grep '"status":"on_time"'
