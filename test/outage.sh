#!/bin/sh
# Works through an outage on the built server, with the tools that a responder would use.
set -e

"$PROGRAM" >server.log 2>&1 &
server=$!
trap 'kill $server' EXIT
curl -fs --retry 30 --retry-delay 1 --retry-connrefused "$URL/healthz" >/dev/null

token=$(curl -fsS "$URL/join" --json '{"name":"ann","password":"a long password"}' | jq -r .token)
api() { curl -sS --fail-with-body -H "Authorization: Bearer $token" "$@"; }
api "$URL/incidents" --json '{"title":"Checkout is down"}' | jq -e .id
