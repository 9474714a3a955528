#!/bin/sh
# Runs README.md's example. The demo player shares no code with the relay, so this checks PROTOCOL.md.
set -e
player="$(dirname "$0")/../demo/player.py"
"$PROGRAM" --listen "127.0.0.1:$PORT" > ready 2> log &
relay=$!
trap 'kill $relay 2> /dev/null || true' EXIT

python3 "$player" "127.0.0.1:$PORT" final 3 > first &
first=$!
python3 "$player" "127.0.0.1:$PORT" final 3 > second &
second=$!
python3 "$player" "127.0.0.1:$PORT" final 3 --drift-at 40 > buggy
wait $first
wait $second
kill $relay
wait $relay

# Each line is "seat N ended in state S: VERDICTS".
seat=$(cut -d ' ' -f 2 buggy)
for output in first second buggy; do
  test "$(cut -d : -f 2 $output)" = " seat $seat diverged at tick 40"
done
test "$(cut -d ' ' -f 6 first)" = "$(cut -d ' ' -f 6 second)"
test "$(cut -d ' ' -f 6 first)" != "$(cut -d ' ' -f 6 buggy)"
grep -q "match final: seat $seat diverged at tick 40" log
