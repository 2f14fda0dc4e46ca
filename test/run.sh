#!/bin/bash
# Runs the built client against the built server, through a kill and a clean stop.
set -e
trap 'kill $(jobs -p) 2> /dev/null || true' EXIT

client() { timeout 20 "$BIN/client" --server "127.0.0.1:$PORT" "$@"; }

start_server() {
  "$PROGRAM" --listen "127.0.0.1:$PORT" --data data --test ecoli=8h &
  server=$!
  for _ in $(seq 100); do
    client batches > /dev/null 2>&1 && return
    sleep 0.1
  done
  exit 1
}

# Compares the first three words of each line of standard input with $1.
expect() {
  actual=$(cut -d ' ' -f 1-3 | paste -sd ,)
  [ "$actual" = "$1" ] || { echo "expected '$1', and got '$actual'"; exit 1; }
}

start_server
client next ecoli 8 ana > batch.txt &
analyst=$!

now=$(date -u +%Y-%m-%dT%H:%M:%SZ)
client receive > /dev/null << END
sample E1 ecoli $now
sample E2 ecoli 2020-01-01T00:00:00Z
blank B1 ecoli $now
END
wait "$analyst"
expect 'batch 1 ecoli,1 blank B1,2 sample E1,3 duplicate E1' < batch.txt

kill -9 "$server"
wait "$server" 2> /dev/null || true
start_server
client show 1 | cmp - batch.txt
client lapsed | expect 'sample E2 ecoli'
client return 1 ana | expect 'blank B1 ecoli,sample E1 ecoli'

kill "$server"
wait "$server"
start_server
client pending | expect 'blank B1 ecoli,sample E1 ecoli'

client next ecoli 8 ana > /dev/null
client start 2 ana | expect 'batch 2 ecoli,1 blank B1,2 sample E1,3 duplicate E1'
client done 2 ana
client trace E1 | expect 'sample E1 ecoli,batch 2 ecoli,1 blank B1,2 sample E1,3 duplicate E1'
