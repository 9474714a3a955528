#!/bin/sh
# A demo player is killed in each of two matches. The others stop waiting only if they have --patience.
set -e
"$PROGRAM" --listen "127.0.0.1:$PORT" --timeout 30s > ready 2> log &
relay=$!
players=
trap 'kill $relay $players 2> /dev/null || true' EXIT

# Starts a player in this match, with this file for its output, and leaves its process id in $!.
start() {
  python3 "$(dirname "$0")/../demo/player.py" "127.0.0.1:$PORT" "$1" 3 --ticks 600 $3 > "$1.$2" &
  players="$players $!"
}

await() {
  for _ in $(seq 600); do
    if grep -q "$1" log; then return; fi
    sleep 0.05
  done
  echo "the log never said: $1" >&2
  return 1
}

millis() { echo $(($(date +%s%N) / 1000000)); }

start hasty first "--patience 2"
start hasty second "--patience 2"
finishers=$players
start hasty third "--patience 2"
victims=$!
for player in first second third; do start patient $player; done
victims="$victims $!"
for match in hasty patient; do await "match $match: delay is"; done
sleep 1

killed_at=$(millis)
kill -KILL $victims
await "match hasty: seat . retired at tick [0-9]*: dropped"
frozen_for=$(($(millis) - killed_at))
echo "they were playing again after $frozen_for ms"

# On a busy machine the freeze may begin before the kill. With no patience, it would last a second.
test $frozen_for -ge 1500
test $frozen_for -le 3000
for player in $finishers; do wait $player; done

# Each line is "seat N ended in state S: VERDICTS".
test "$(cut -d ' ' -f 6- hasty.first hasty.second | uniq | cut -d : -f 2)" = " all agreed"
test "$(grep -c dropped log)" = 1
test "$(grep -c "match patient: seat . retired" log)" = 0
