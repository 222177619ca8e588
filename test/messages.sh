#!/bin/sh
# Checks the programs' exact words and exit codes, which people and their scripts go by.
. test/common.sh

# Takes an exit code, a complaint, and a command that should end with just those, and create no file.
expect_refusal() {
  code=$1
  complaint=$2
  shift 2
  echo "$*"
  start refused env -C desk "../$*"
  expect_exit refused "$code"
  expect_lines refused.err "$1: $complaint"
  expect_lines refused.out
  test "$(ls -A desk)" = folder || fail "it created a file"
}

mkdir desk/folder
make_lesson 4300
address=${channel% *}
port=${channel#* }

expect_refusal 2 "usage: teacher ADDRESS PORT FILE CLASS_SIZE SECONDS_TO_JOIN" teacher
expect_refusal 2 "usage: laptop ADDRESS PORT FILE NUMBER [LOSS_PERCENT]" laptop

expect_refusal 2 "CLASS_SIZE must be a number from 1 to 1400" teacher $channel ../lesson 0 9
expect_refusal 2 "CLASS_SIZE must be a number from 1 to 1400" teacher $channel ../lesson 1401 9
expect_refusal 2 "NUMBER must be a number from 0 to 1399" laptop $channel copy 1400
expect_refusal 2 "LOSS_PERCENT must be a number from 0 to 100" laptop $channel copy 0 101
expect_refusal 2 "PORT must be a number from 1 to 65535" teacher $address 0 ../lesson 1 9
expect_refusal 2 "PORT must be a number from 1 to 65535" laptop $address 0 copy 0
expect_refusal 2 "school isn't an IPv4 address" teacher school $port ../lesson 1 9
expect_refusal 2 "school isn't an IPv4 address" laptop school $port copy 0

expect_refusal 1 "can't open missing: No such file or directory" teacher $channel missing 1 9
expect_refusal 1 "folder isn't an ordinary file" teacher $channel folder 1 9
expect_refusal 1 "can't create missing/copy.part: No such file or directory" \
  laptop $channel missing/copy 0

echo "The teacher is stopped by Ctrl-C while it waits for the second laptop"
start_laptop 0
start_teacher 2 60
await "laptop 0 to join" 'teacher_said "laptop 0 joined"'
interrupt teacher INT
test $status = 1 || fail "the teacher ended with $status"
expect_lines teacher.out \
  "laptop 0 joined" \
  "laptop 0 lacked 4 blocks at its last report" \
  "laptop 1 never joined" \
  "sent 0 packets for 4 blocks, 0 of them combined" \
  "0 of 2 laptops finished"
expect_lines teacher.err
interrupt laptop0

echo "One laptop is there from the start, and the other is three seconds late"
rm desk/copy0.part*
make_lesson 5000000
start_laptop 0
await "laptop 0 to listen" 'test -e desk/copy0.part'
start_teacher 2 1
sleep 3
start_laptop 1
expect_all_listed 2
for_laptops 0 1 expect_copy
head -n 5 teacher.out >first_lines
expect_lines first_lines \
  "laptop 0 joined" \
  "laptop 1 waits for catch-up" \
  "laptop 0 finished" \
  "laptop 1 is catching up" \
  "laptop 1 finished"
