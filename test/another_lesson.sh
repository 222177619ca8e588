#!/bin/sh
# Sends a second lesson on a laptop's port. The laptop keeps to its first, and says that there's
# another only once its own has been silent for ten seconds.
set -eu

work=$(mktemp -d)
trap 'wait; rm -rf "$work"' EXIT

stet build --lib c classcast.stet -o "$work"
for program in teacher laptop; do
  cc -O2 -I"$work" hosts/c/$program.c "$work/libclasscast.a" -pthread -o "$work/$program"
done
cd "$work"

channel="127.255.255.255 ${PORT:-47430}"
notice="another lesson is being sent; start again to receive it"
head -c 2000000 /dev/urandom >first
head -c 2000000 /dev/urandom >second
touch log complaints
other=

fail() {
  cat log complaints
  echo "FAILED: $1"
  kill $laptop $teacher $other 2>/dev/null
  exit 1
}

# Takes what should happen, and a command that succeeds once it has.
await() {
  for _ in $(seq 1000); do
    if eval "$2"; then return; fi
    sleep 0.02
  done
  fail "waited in vain for $1"
}

milliseconds() { date +%s%3N; }

# This teacher only polls for the first twelve seconds, since the second laptop never joins.
timeout 90 ./laptop $channel copy 0 >/dev/null 2>complaints &
laptop=$!
timeout 90 ./teacher $channel first 2 12 >log &
teacher=$!
await "the laptop to join" 'grep -qx "laptop 0 joined" log'

echo "Another lesson is sent while the laptop's own still is"
timeout 90 ./teacher $channel second 1 0 >/dev/null &
other=$!
await "the first block" 'cmp -s -n 1400 first copy.part'
if [ -s complaints ]; then fail "the laptop spoke up while its own lesson was being sent"; fi

# The draft changes after this time, so the laptop's last block comes later.
echo "Its own lesson stops partway"
last_block=$(milliseconds)
cp copy.part earlier
await "another block" '! cmp -s earlier copy.part'
kill $teacher
wait $teacher || true
await "the notice" '[ -s complaints ]'
waited=$(($(milliseconds) - last_block))
if [ $waited -lt 10000 ]; then fail "the notice came after only $waited ms"; fi

# The other lesson is announced five more times.
sleep 1
kill $other
wait $other || true

echo "Its own lesson is sent again"
timeout 90 ./teacher $channel first 1 9 >log &
teacher=$!
wait $laptop || fail "the laptop gave up"
cmp first copy || fail "the laptop's file is spoiled"
wait $teacher || fail "the laptop isn't listed as finished"
test "$(cat complaints)" = "$notice" || fail "the laptop didn't give just the notice, once"
