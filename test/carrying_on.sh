#!/bin/sh
# Stops the laptop program and starts it again, in a lesson of four blocks whose packets are chosen
# one by one.
. test/common.sh

time_limit=60
build test/prompter.c
file=desk/copy

# Takes the case's title, and where the lesson's bytes come from.
begin() {
  echo "$1"
  rm -rf desk
  mkdir desk
  head -c 4300 "${2:-/dev/urandom}" >lesson
}

start_run() { start laptop ./laptop $channel "$file" 0 "2>&1"; }

# Takes each line that this run should have printed so far.
expect_printed() { expect_lines laptop.out "$@"; }

# Takes each line that the laptop should print before it says that the file is saved.
expect_saved() {
  prompt confirms
  expect_exit laptop 0
  expect_printed "$@" "saved $file"
  cmp lesson "$file" || fail "the copy is spoiled"
  test "$(ls -A desk)" = "$(basename "$file")" || fail "a file is left beside the copy"
}

# Leaves a laptop running that has only blocks 1 and 3.
get_1_and_3() {
  start_run
  prompt "lacks 4, asks for 0 1 2 3" 1 3
  prompt "lacks 2, asks for 0 2"
}

for bytes in /dev/urandom /dev/zero; do
  begin "It's closed by Ctrl-C with two blocks from $bytes" $bytes
  get_1_and_3
  sleep 3
  interrupt laptop INT
  expect_printed
  start_run
  prompt "lacks 2, asks for 0 2"
  expect_printed "carrying on with 2 of 4 blocks"
  prompt "lacks 2, asks for 0 2" 0 2
  expect_saved "carrying on with 2 of 4 blocks"
done

begin "Its second run hears nothing, and its third rebuilds a block from one that it kept"
get_1_and_3
interrupt laptop INT
start_run
sleep 3
interrupt laptop KILL
expect_printed
start_run
prompt "lacks 2, asks for 0 2" 0+3
sleep 3
interrupt laptop KILL
expect_printed "carrying on with 2 of 4 blocks"
start_run
prompt "lacks 1, asks for 2" 2
expect_saved "carrying on with 3 of 4 blocks"

begin "It has nothing to carry on with, as it got no block, or had finished" /dev/zero
start_run
prompt "lacks 4, asks for 0 1 2 3"
interrupt laptop KILL
for _ in 1 2; do
  start_run
  prompt "lacks 4, asks for 0 1 2 3" 0 1 2 3
  expect_saved
done

begin "Its first run is for an empty lesson" /dev/null
start_run
expect_saved

begin "It's started a second time while it's carrying on"
get_1_and_3
interrupt laptop KILL
start_run
prompt "lacks 2, asks for 0 2"
cp -r desk before
start second ./laptop $channel $file 0 "2>&1"
expect_exit second 1
expect_lines second.out "laptop: $file is already being received"
diff -r before desk || fail "the second run changed a file"
prompt "lacks 2, asks for 0 2" 0 2
expect_saved "carrying on with 2 of 4 blocks"

# Takes a change to make between two runs, and the blocks that the second has to ask for.
change_between_runs() {
  begin "Between its runs: $1"
  cp -r stopped/* .
  (cd desk && eval "$1")
  shift
  start_run
  prompt "lacks $#, asks for $*" "$@"
  if [ $# = 4 ]; then expect_saved; else expect_saved "carrying on with $((4 - $#)) of 4 blocks"; fi
}

# Takes a file, an offset, a number of bytes, and where those come from.
overwrite() { head -c "$3" "$4" | dd of="$1" bs=1 seek="$2" conv=notrunc status=none; }

begin "It's killed with two blocks, for the changes below"
get_1_and_3
interrupt laptop KILL
mkdir stopped
cp -r lesson desk stopped

# A power cut may leave either file without some of what was written to it.
change_between_runs "overwrite copy.part 2048 512 /dev/zero" 0 1 2
change_between_runs "truncate -s 4299 copy.part" 0 2 3
change_between_runs "truncate -s -1 copy.part.kept" 0 2 3
change_between_runs "truncate -s 0 copy.part.kept" 0 1 2 3

# Someone may have meddled, and the program that didn't carry on left no record.
change_between_runs "cat ../lesson >>copy.part" 0 2
change_between_runs "rm copy.part" 0 1 2 3
change_between_runs "rm copy.part.kept" 0 1 2 3
change_between_runs "overwrite copy.part.kept 0 32 /dev/urandom" 0 1 2 3

# The teacher may have gone on to another lesson, even one that has some of the same blocks.
change_between_runs "overwrite ../lesson 0 16 /dev/urandom" 0 1 2 3

begin "The next lesson is empty"
cp stopped/desk/* desk
: >lesson
start_run
expect_saved

begin "It's killed in the next lesson too, and carries on with that one"
cp stopped/desk/* desk
start_run
prompt "lacks 4, asks for 0 1 2 3" 2
prompt "lacks 3, asks for 0 1 3"
interrupt laptop KILL
start_run
prompt "lacks 3, asks for 0 1 3" 0 1 3
expect_saved "carrying on with 1 of 4 blocks"

begin "The draft's name is as long as a name can be, so there can be no record"
file=desk/$(printf %0250d 0)
start_run
prompt "lacks 4, asks for 0 1 2 3" 0 1 2 3
expect_saved "laptop: can't write $file.part.kept, so a later run may not carry on: File name too long"
