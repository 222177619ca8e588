#!/bin/sh
# Kills laptops in the middle of real lessons of 3572 blocks, and starts them again.
set -eu

work=$(mktemp -d)
trap 'wait; rm -rf "$work"' EXIT

stet build --lib c classcast.stet -o "$work"
for program in teacher laptop; do
  cc -O2 -I"$work" hosts/c/$program.c "$work/libclasscast.a" -pthread -o "$work/$program"
  cc -O2 -U_FORTIFY_SOURCE -I"$work" hosts/c/$program.c test/lockstep.c "$work/libclasscast.a" \
    -pthread -o "$work/lockstep_$program" -Wl,--wrap=recv,--wrap=sendto
done
cd "$work"

channel="127.255.255.255 ${PORT:-47460}"
head -c 5000000 /dev/urandom >lesson
mkdir desks
mkfifo pipe
export LOCKSTEP=pipe
teacher=

fail() {
  cat log printed*
  echo "FAILED: $1"
  kill $teacher $(cat job*) 2>/dev/null
  exit 1
}

# Takes the program, the laptop's number, and how many packets in a hundred it loses.
start() {
  timeout 120 sh -c 'echo $$ >"pid$0"; exec "$@"' "$2" "$1" $channel "desks/copy$2" "$2" "$3" \
    >"printed$2" 2>&1 &
  echo $! >"job$2"
}

# Takes the laptop's number, and returns once it has let go of its lock.
kill_laptop() {
  kill -KILL "$(cat "pid$1")"
  if wait "$(cat "job$1")" 2>/dev/null; then fail "laptop $1 had already finished"; fi
}

# Takes the laptop's number, and each line that it should print before it says "saved".
expect_saved() {
  number=$1
  shift
  wait "$(cat "job$number")" || fail "laptop $number gave up"
  cmp lesson "desks/copy$number" || fail "a copy is spoiled"
  test "$(cat "printed$number")" = "$(printf '%s\n' "$@" "saved desks/copy$number")" ||
    fail "laptop $number printed the wrong lines"
  rm "desks/copy$number"
}

echo "The teacher and its one laptop are both started again, after 2000 blocks"
start ./lockstep_laptop 0 0
if STOP_AFTER=2000 timeout 120 ./lockstep_teacher $channel lesson 1 60 >log; then
  fail "the teacher wasn't stopped"
fi
sleep 3
kill_laptop 0
start ./lockstep_laptop 0 0
timeout 120 ./lockstep_teacher $channel lesson 1 60 >log || fail "the teacher gave up"
expect_saved 0 "carrying on with 2000 of 3572 blocks"
grep -qx "sent 1572 packets for 3572 blocks, 0 of them combined" log || fail "the teacher sent others"

echo "Five of forty laptops are killed halfway, and started again at once"
for number in $(seq 0 39); do start ./laptop "$number" 10; done
timeout 120 ./teacher $channel lesson 40 60 >log &
teacher=$!

# Whether a draft has any of the twenty blocks just before the middle.
is_halfway() {
  test -s "$1" && ! cmp -s -n 28000 -i 2472000:0 "$1" /dev/zero
}

for number in 0 1 2 3 4; do
  tries=0
  until is_halfway "desks/copy$number.part"; do
    test $((tries += 1)) -lt 3000 || fail "laptop $number never got halfway"
    sleep 0.02
  done
  kill_laptop $number
  start ./laptop $number 10
done

wait $teacher || fail "the teacher gave up"
test "$(tail -n 1 log)" = "40 of 40 laptops finished" || fail "not everyone is listed as finished"
for number in 0 1 2 3 4; do
  line=$(grep -xE "carrying on with [1-3][0-9]{3} of 3572 blocks" printed$number) ||
    fail "laptop $number didn't carry on"
  echo "$line"
  expect_saved $number "$line"
done
for number in $(seq 5 39); do expect_saved "$number"; done
test -z "$(ls -A desks)" || fail "these are left beside the copies: $(ls -A desks)"
