#!/bin/sh
# Runs real lessons with combined repairs, in which each laptop throws away a tenth of its packets.
set -eu

work=$(mktemp -d)
trap 'wait; rm -rf "$work"' EXIT

stet build --lib c classcast.stet -o "$work"
for program in teacher laptop; do
  cc -O2 -I"$work" hosts/c/$program.c test/bad_reads.c "$work/libclasscast.a" -pthread \
    -o "$work/$program" -Wl,--wrap=pread64,--wrap=sendto
done
cd "$work"

channel="127.255.255.255 ${PORT:-47440}"
laptops=

fail() {
  cat log
  echo "FAILED: $1"
  kill $laptops 2>/dev/null
  exit 1
}

# Takes the first and last laptops' numbers, and how their reads are spoiled, if at all.
start_laptops() {
  for number in $(seq "$1" "$2"); do
    BAD_READS=${3:-} timeout 120 ./laptop $channel "copy$number" "$number" 10 >/dev/null &
    laptops="$laptops $!"
  done
}

# Takes the size of the class. Leaves the teacher's line about what it sent in $line.
teach() {
  timeout 120 ./teacher $channel lesson "$1" 60 >log || fail "the teacher gave up"
  for id in $laptops; do wait "$id" || fail "a laptop gave up"; done
  laptops=
  for number in $(seq 0 $(($1 - 1))); do cmp lesson "copy$number" || fail "a copy is spoiled"; done
  rm copy*
  test "$(tail -n 1 log)" = "$1 of $1 laptops finished" || fail "the last line is wrong"
  line=$(tail -n 2 log | head -n 1)
  echo "$line"
}

# Takes the number of blocks in the lesson. Each of them first goes out plain.
expect_some_combined() {
  echo "$line" | grep -qxE "sent [0-9]+ packets for $1 blocks, [1-9][0-9]* of them combined" ||
    fail "the teacher didn't say that it combined any"
  test $(($(echo "$line" | cut -d' ' -f2) - $(echo "$line" | cut -d' ' -f7))) -ge "$1" ||
    fail "the teacher's count is too low"
}

echo "Forty laptops"
head -c 5000000 /dev/urandom >lesson
start_laptops 0 39
teach 40
expect_some_combined 3572

echo "An empty lesson"
: >lesson
start_laptops 0 1
teach 2
test "$line" = "sent 0 packets for 0 blocks, 0 of them combined" || fail "the count is wrong"

echo "Some laptops' reads fail, and some are short"
head -c 500001 /dev/urandom >lesson
start_laptops 0 3
start_laptops 4 5 failing
start_laptops 6 7 short
teach 8
expect_some_combined 358

echo "A block has changed by the time that it's combined with an earlier one"
start_laptops 0 7
status=0
BAD_READS=changed timeout 120 ./teacher $channel lesson 8 60 >log 2>&1 || status=$?
if [ $status != 1 ] || ! grep -q "lesson has changed" log; then fail "the teacher didn't stop"; fi
kill $laptops
