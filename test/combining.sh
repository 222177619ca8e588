#!/bin/sh
# Runs real lessons with combined repairs, in which each laptop throws away a tenth of its packets.
. test/common.sh

time_limit=120
build hosts/c/teacher.c test/bad_reads.c
build hosts/c/laptop.c test/bad_reads.c

# Takes how the reads are spoiled, and a command that starts the jobs whose reads those are.
with_reads() {
  export BAD_READS="$1"
  shift
  "$@"
  unset BAD_READS
}

# Takes the size of the class. Leaves the teacher's line about what it sent in $sent.
teach() {
  start_teacher "$1" 60
  expect_all_listed "$1"
  for_laptops 0 $(($1 - 1)) expect_copy
  sent=$(tail -n 2 teacher.out | head -n 1)
  echo "$sent"
}

# Takes the number of blocks in the lesson. Each of them first goes out plain.
expect_some_combined() {
  echo "$sent" | grep -qxE "sent [0-9]+ packets for $1 blocks, [1-9][0-9]* of them combined" ||
    fail "the teacher didn't say that it combined any"
  test $(($(echo "$sent" | cut -d' ' -f2) - $(echo "$sent" | cut -d' ' -f7))) -ge "$1" ||
    fail "the teacher's count is too low"
}

echo "Forty laptops"
make_lesson 5000000
for_laptops 0 39 start_laptop 10
teach 40
expect_some_combined 3572

echo "An empty lesson"
make_lesson 0
for_laptops 0 1 start_laptop 10
teach 2
test "$sent" = "sent 0 packets for 0 blocks, 0 of them combined" || fail "the count is wrong"

echo "Some laptops' reads fail, and some are short"
make_lesson 500001
for_laptops 0 3 start_laptop 10
with_reads failing for_laptops 4 5 start_laptop 10
with_reads short for_laptops 6 7 start_laptop 10
teach 8
expect_some_combined 358

echo "A block has changed by the time that it's combined with an earlier one"
for_laptops 0 7 start_laptop 10
with_reads changed start_teacher 8 60
expect_exit teacher 1
grep -q "lesson has changed" teacher.err || fail "the teacher didn't say why it stopped"
