#!/bin/sh
# Demo players drop out of three matches, and get back by PROTOCOL.md's steps.
set -e
"$PROGRAM" --listen "127.0.0.1:$PORT" --timeout 2s > ready 2> log &
relay=$!
players=
trap 'kill -CONT $players 2> /dev/null || true; kill $relay $players 2> /dev/null || true' EXIT

# Starts a player in this match, with this file for its output, and leaves its process id in $!.
start() {
  python3 "$(dirname "$0")/../demo/player.py" "127.0.0.1:$PORT" "$1" 3 --ticks 480 \
    --token-file "$1.$2.token" > "$1.$2" &
  players="$players $!"
}

await() {
  for _ in $(seq 300); do
    if grep -q "$1" log; then return; fi
    sleep 0.1
  done
  echo "the log never said: $1" >&2
  return 1
}

for match in frozen restarted quick; do
  start $match first
  start $match second
done
start frozen third
frozen=$!
finishers=$players
start restarted third
restarted=$!
start quick third
quick=$!
for match in frozen restarted quick; do await "match $match: delay is"; done
sleep 1

# One game hangs, and one crashes, until they're retired. Another is restarted at once.
kill -STOP $frozen
kill $restarted $quick
start quick third
finishers="$finishers $!"
await "match frozen: seat . retired"
await "match restarted: seat . retired"
sleep 1
kill -CONT $frozen
start restarted third
for player in $finishers $!; do wait $player; done

# Each line is "seat N ended in state S: VERDICTS".
for match in frozen restarted quick; do
  test "$(cut -d ' ' -f 6- $match.first $match.second $match.third | uniq -c | cut -d : -f 2)" = " all agreed"
done
grep -q "match frozen: seat $(cut -d ' ' -f 2 frozen.third) came back" log
grep -q "match restarted: seat $(cut -d ' ' -f 2 restarted.third) came back" log

# An option that is out of range is refused.
for option in "--history 29" "--history 10000001" "--max-returns -1" "--max-returns 256"; do
  code=0
  "$PROGRAM" --listen "127.0.0.1:$PORT" $option 2> /dev/null || code=$?
  test $code = 2
done
