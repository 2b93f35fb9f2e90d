#!/bin/sh
# Works through an outage on the built server, with the tools that a responder would use.
set -e

"$PROGRAM" >server.log 2>&1 &
server=$!
trap 'kill $server' EXIT
curl -fs --retry 30 --retry-delay 1 --retry-connrefused "$URL/healthz" >/dev/null

token=$(curl -fsS "$URL/join" --json '{"name":"ann","password":"a long password"}' | jq -r .token)
api() { curl -sS --fail-with-body -H "Authorization: Bearer $token" "$@"; }
incident=$URL/incidents/$(api "$URL/incidents" --json '{"title":"Checkout is down"}' | jq -r .id)

# Each server's folder comes in another of tar's formats.
long=$(printf 'folder%.0s' $(seq 15))/$(printf 'name%.0s' $(seq 20)).conf
send() {
  name=$1 label=$2 pool=$3
  mkdir -p "$name/$(dirname "$long")"
  printf 'host = %s\npool = %s\n' "$name" "$pool" >"$name/app.conf"
  echo same >"$name/$long"
  echo linked >"$name/first"
  ln "$name/first" "$name/second"
  ln -s app.conf "$name/current"
  tar -C "$name" --format="$name" -c . |
    api "$incident/servers/$name/files?label=$label&finish=true" --data-binary @- | jq -e '.files == 5'
  for path in app.conf "$long" first second; do
    api "$incident/servers/$name/file?path=$path" | cmp - "$name/$path"
  done
}
send gnu failing 5
send pax healthy 50
send ustar healthy 50
api "$incident" | jq -e '.usage.files == 15 and .usage.stored_files == 6'

api "$incident/lines" | jq '.explanations[0]' >line.json
jq -e '.score == 1 and (.lines | map(.text)) == ["host = gnu", "pool = 5"]' line.json
api "$URL$(jq -r '.representatives.failing.download' line.json)" | cmp - gnu/app.conf

api "$incident/ignores" --json '{"path":"*.conf","line":"host = *"}'
api "$incident/differences" | jq -e '.paths == [{path: "app.conf", variants: 2}]'
api "$incident/explanations" | jq '.singles.explanations[0]' >best.json
jq -e '.score == 1 and .failing.supporting == 1 and .healthy.supporting == 2' best.json
api "$URL$(jq -r '.representatives.failing.files[0].download' best.json)" | cmp - gnu/app.conf
api "$URL$(jq -r '.representatives.healthy.files[0].download' best.json)" | cmp - pax/app.conf
