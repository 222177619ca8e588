#!/bin/sh
# Builds the library and its C callers, and runs real lessons over UDP on the loopback address.
set -eu

work=$(mktemp -d)
trap 'wait; rm -rf "$work"' EXIT

stet build --lib c classcast.stet -o "$work"
for program in hosts/c/teacher hosts/c/laptop test/limits; do
  cc -O2 -Wall -Wextra -Werror -I"$work" $program.c "$work/libclasscast.a" -pthread \
    -o "$work/$(basename $program)"
done
cd "$work"

echo "The largest class, and large files"
timeout 300 ./limits

channel="127.255.255.255 ${PORT:-47400}"
laptops=

# Takes its number, and how many packets in a hundred it loses.
start_laptop() {
  timeout 90 ./laptop $channel "copy$1" "$1" "$2" >/dev/null &
  laptops="$laptops $!"
}

# Takes the number of the last laptop.
expect_copies() {
  for id in $laptops; do wait "$id"; done
  laptops=
  for number in $(seq 0 "$1"); do cmp lesson "copy$number"; done
  rm copy*
}

# Waits for a line from the teacher.
await() {
  for _ in $(seq 600); do
    if grep -qx "$1" log; then return; fi
    sleep 0.1
  done
  cat log
  echo "FAILED: the teacher never said: $1"
  exit 1
}

echo "Forty laptops, of which one is weak and one is late"
head -c 3000001 /dev/urandom >lesson
for number in $(seq 0 37); do start_laptop "$number" 2; done
start_laptop 38 50
timeout 90 ./teacher $channel lesson 40 2 >log &
teacher=$!
await "laptop 0 finished"
start_laptop 39 0
wait $teacher
await "laptop 39 is catching up"
await "40 of 40 laptops finished"
expect_copies 39

echo "An empty file, and a laptop that never comes"
: >lesson
start_laptop 0 0
timeout 90 ./teacher $channel lesson 2 0 >log &
teacher=$!
expect_copies 0
kill $teacher
status=0
wait $teacher || status=$?
test $status = 1
await "laptop 1 never joined"
await "1 of 2 laptops finished"

echo "A laptop that can't put the file in place never confirms it"
head -c 100000 /dev/urandom >lesson
mkdir taken
timeout 90 ./teacher $channel lesson 1 9 >log &
teacher=$!
status=0
timeout 90 ./laptop $channel taken 0 2>complaint || status=$?
sleep 1
kill $teacher
wait $teacher || true
test $status = 1
grep -q "can't save taken" complaint
grep -qx "0 of 1 laptops finished" log

echo "A teacher who restarts carries on"
head -c 1000000 /dev/urandom >lesson
start_laptop 0 5
timeout 90 ./teacher $channel lesson 1 9 >log &
teacher=$!
await "laptop 0 joined"
sleep 1
kill $teacher
wait $teacher || await "0 of 1 laptops finished"
timeout 90 ./teacher $channel lesson 1 9 >log
expect_copies 0
