#!/bin/sh
# Meddles with the files in the middle of a real lesson. Whatever is done to them, a laptop either
# ends up with the file that the teacher began with, or has no file and isn't listed as finished.
. test/common.sh

time_limit=30
copy=desk/copy0
draft=$copy.part
head -c 1000000 /dev/urandom >original
head -c 1000000 /dev/urandom >other

# Returns once the laptop has written the first block, with some three seconds of the lesson to go.
begin() {
  echo "$1"
  rm -f lesson $copy $draft again.err
  cp original lesson
  start_laptop 0
  start_teacher 1 9
  await "the lesson to begin" "cmp -s -n 1400 original $draft"
}

# Takes the job that should give up, what it should say, and the job that's left.
expect_refusal() {
  expect_exit "$1" 1
  if teacher_said "laptop 0 finished"; then fail "the laptop is listed as finished"; fi
  if [ -e $copy ]; then fail "the laptop has put a file in place"; fi
  grep -q "$2" "$1.err" || fail "$1 didn't say: $2"
  interrupt "$3"
}

expect_original() {
  expect_exit laptop0 0
  cmp original $copy || fail "the laptop's file is spoiled"
  stop teacher
  test $status = 0 || fail "the laptop isn't listed as finished"
}

# Changes a byte in the second half, which is yet to be sent, and hides the time of that.
change_one_byte() {
  at=$(shuf -i 500000-999999 -n 1)
  touch -r lesson stamp
  tail -c +$((at + 1)) original | head -c 1 | tr '\000-\377' '\001-\377\000' |
    dd of=lesson bs=1 seek="$at" conv=notrunc status=none
  touch -r stamp lesson
}

# The last is what a file does that's still being copied from a memory stick.
for change in "cp other lesson" change_one_byte "truncate -s -1 lesson" "cat other >>lesson"; do
  begin "The lesson changes: $change"
  eval "$change"
  expect_refusal teacher "lesson has changed" laptop0
done

begin "The lesson is touched and then replaced, which leaves the open file's bytes alone"
touch lesson
cp other newer
mv newer lesson
expect_original

# Runs the laptop program again for the same file, and stops it if it's still going after a moment.
start_again() { timeout 0.3 ./laptop $channel "$1" 0 >/dev/null 2>>again.err || true; }

begin "The laptop program is started again, by either name for the file"
start_again $copy
start_again "$work/$copy"
expect_original
test "$(grep -c "already being received" again.err)" = 2 || fail "a second run wasn't refused"

# The name no longer leads to the file that the laptop has been writing.
for change in "rm $draft" "rm $draft; start_again $copy" "cp other newer; mv newer $draft"; do
  begin "The draft is taken away: $change"
  eval "$change"
  expect_refusal laptop0 "can't save $copy" teacher
done

begin "A laptop program that was killed leaves a longer draft, and is started again"
interrupt laptop0
cat other >>$draft
start_laptop 0
expect_original
