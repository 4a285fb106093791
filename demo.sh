#!/usr/bin/env bash
# Plays one incident on a server of its own, with county.json. It takes about ten seconds.
#
#   ./demo.sh PROGRAM [PORT]
set -e

program=${1:?usage: demo.sh PROGRAM [PORT]}
port=${2:-7400}
data=$(mktemp -d)

token() { echo "demo-only-token-$1"; }
export SITE_TOKENS="ridge:$(token ridge),town:$(token town),lake:$(token lake)"
export CONSOLE_TOKENS="ann:$(token ann),bo:$(token bo)"

exec {output}< <(exec "$program" --listen "127.0.0.1:$port" --county "$(dirname "$0")/county.json" \
  --data "$data/store" 2>"$data/log")
server=$!
trap 'kill $server 2>/dev/null && wait $server; rm -r "$data"' EXIT
read -r -u "$output" || { cat "$data/log" >&2; exit 1; }

declare -A socket

# Sends a request as the named client, and leaves the first line of the answer in $reply.
ask() {
  echo "$2" >&"${socket[$1]}"
  read -r -t 5 -u "${socket[$1]}" reply
}

connect() {
  exec {opened}<>"/dev/tcp/127.0.0.1/$port"
  socket[$2]=$opened
  ask "$2" "$1 $(token "$2")"
}

show() {
  ask "$@"
  printf '%-6s %s\n       %s\n' "$1>" "$2" "$reply"
}

show_listing() {
  show "$@"
  for _ in $(seq "${reply#OK }"); do
    read -r -t 5 -u "${socket[$1]}" line
    echo "       $line"
  done
}

for site in ridge town lake; do connect SITE $site; done
for console in ann bo; do connect CONSOLE $console; done

echo "# A firefighter walks from the ridge to the lake. The town hears one brief, clear burst."
ask ridge TIME
first=$((${reply#OK } + 5))
show ridge "REPORT $first 85x10 75x10 60x10 40x10 25x10"
show town "REPORT $first 30x12 98x3 30x35"
show lake "REPORT $first 10x10 45x10 65x10 75x10 90x10"

echo
echo "# The burst is too short to take the call, but the lake stays better."
sleep 2.5
show ann STATUS
sleep 2.5
show_listing ann SITES
show ann STATUS
sleep 2.5

echo
echo "# The reply goes out in the south. Central overlaps it, and north doesn't."
show ann KEY
show bo "KEY central"
show bo "KEY north"
sleep 1
show ann UNKEY
show bo UNKEY
sleep 1
show_listing ann CALLS
