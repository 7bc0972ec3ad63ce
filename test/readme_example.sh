#!/usr/bin/env bash
# Runs each `sh` block in README.md, and compares its reply with the `json` block that follows it,
# if there is one. The first block starts the server.
set -euo pipefail

awk '
  /^```sh$/ { file = sprintf("%02d.sh", ++count); next }
  /^```json$/ { file = sprintf("%02d.json", count); next }
  /^```/ { file = "" }
  file { print > file }' "$(dirname "$0")/../README.md"
sed -i "s/127.0.0.1:8080/127.0.0.1:$PORT/; s|^tmp/main$|exec \"\$PROGRAM\"|" ./*.sh

exec 3< <(exec bash 01.sh)
server=$!
trap 'kill "$server"; wait "$server" || true' EXIT
read -r _ <&3  # The server prints a line once it's ready.

curl() { command curl --silent --show-error --fail --noproxy '*' "$@"; }
without_spaces_or_times() { tr -d ' \n' | sed -E 's/"[0-9-]+T[0-9:.]+Z"/TIME/g'; }

compared=0
for block in ./*.sh; do
  [ "$block" != ./01.sh ] || continue
  reply=$(source "$block")
  [ -e "${block%.sh}.json" ] || continue
  diff <(without_spaces_or_times < "${block%.sh}.json") <(without_spaces_or_times <<< "$reply")
  compared=$((compared + 1))
done

[ "$compared" -gt 0 ]

# README.md gives this answer in words.
reply=$(curl "$URL/runs/build-3" -H 'Authorization: Bearer [REDACTED]')
grep -q '"cause":"broken_on_base"' <<< "$reply"
