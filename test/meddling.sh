#!/bin/sh
# Meddles with the files in the middle of a real lesson. Whatever is done to them, a laptop either
# ends up with the file that the teacher began with, or has no file and isn't listed as finished.
set -eu

work=$(mktemp -d)
trap 'wait; rm -rf "$work"' EXIT

stet build --lib c classcast.stet -o "$work"
for program in teacher laptop; do
  cc -O2 -I"$work" hosts/c/$program.c "$work/libclasscast.a" -pthread -o "$work/$program"
done
cd "$work"

channel="127.255.255.255 ${PORT:-47410}"
head -c 1000000 /dev/urandom >original
head -c 1000000 /dev/urandom >other

fail() {
  cat log complaints
  echo "FAILED: $1"
  kill $teacher $laptop 2>/dev/null
  exit 1
}

# Returns once the laptop has written the first block, with some three seconds of the lesson to go.
begin() {
  echo "$1"
  rm -f lesson copy copy.part complaints
  cp original lesson
  timeout 30 ./laptop $channel copy 0 >/dev/null 2>>complaints &
  laptop=$!
  timeout 30 ./teacher $channel lesson 1 9 >log 2>>complaints &
  teacher=$!
  for _ in $(seq 1000); do
    if cmp -s -n 1400 original copy.part; then return; fi
    sleep 0.02
  done
  fail "the lesson never began"
}

# Takes the process that should give up, what it should say, and the process that's left.
expect_refusal() {
  status=0
  wait "$1" || status=$?
  if grep -qx "laptop 0 finished" log; then fail "the laptop is listed as finished"; fi
  if [ -e copy ]; then fail "the laptop has put a file in place"; fi
  if [ $status != 1 ] || ! grep -q "$2" complaints; then fail "nobody said: $2"; fi
  kill "$3"
  wait "$3" 2>/dev/null || true
}

expect_original() {
  wait $laptop || fail "the laptop gave up"
  cmp original copy || fail "the laptop's file is spoiled"
  kill $teacher
  wait $teacher || fail "the laptop isn't listed as finished"
}

# Changes a byte in the second half, which is yet to be sent, and hides the time of that.
change_one_byte() {
  at=$(shuf -i 500000-999999 -n 1)
  touch -r lesson stamp
  tail -c +$((at + 1)) original | head -c 1 | tr '\000-\377' '\001-\377\000' |
    dd of=lesson bs=1 seek="$at" conv=notrunc status=none
  touch -r stamp lesson
}

# The last is what a file does that's still being copied from a memory stick.
for change in "cp other lesson" change_one_byte "truncate -s -1 lesson" "cat other >>lesson"; do
  begin "The lesson changes: $change"
  eval "$change"
  expect_refusal $teacher "lesson has changed" $laptop
done

begin "The lesson is touched and then replaced, which leaves the open file's bytes alone"
touch lesson
cp other newer
mv newer lesson
expect_original

# Runs the laptop program again for the same file, and stops it if it's still going after a moment.
start_again() { timeout 0.3 ./laptop $channel "$1" 0 >/dev/null 2>>complaints || true; }

begin "The laptop program is started again, by either name for the file"
start_again copy
start_again "$work/copy"
expect_original
test "$(grep -c "already being received" complaints)" = 2

# The name no longer leads to the file that the laptop has been writing.
for change in "rm copy.part" "rm copy.part; start_again copy" "cp other newer; mv newer copy.part"; do
  begin "The draft is taken away: $change"
  eval "$change"
  expect_refusal $laptop "can't save copy" $teacher
done

begin "A laptop program that was killed leaves a longer draft, and is started again"
kill $laptop
wait $laptop 2>/dev/null || true
cat other >>copy.part
timeout 30 ./laptop $channel copy 0 >/dev/null 2>>complaints &
laptop=$!
expect_original
