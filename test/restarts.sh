#!/bin/sh
# Kills laptops in the middle of real lessons of 3572 blocks, and starts them again.
. test/common.sh

time_limit=120
make_lesson 5000000

# Takes the laptop's number, and each line that it should print before it says "saved".
expect_saved() {
  laptop=$1
  shift
  expect_copy $laptop
  expect_lines laptop$laptop.out "$@" "saved desk/copy$laptop"
  expect_lines laptop$laptop.err
}

# Takes the laptop's number. Says whether it has any of the twenty blocks just before the middle.
is_halfway() {
  test -s "desk/copy$1.part" && ! cmp -s -n 28000 -i 2472000:0 "desk/copy$1.part" /dev/zero
}

echo "Five of forty laptops are killed halfway, and started again at once"
for_laptops 0 39 start_laptop 10
start_teacher 40 60
for laptop in 0 1 2 3 4; do
  await "laptop $laptop to get halfway" "is_halfway $laptop" 60
  interrupt laptop$laptop KILL
  start_laptop $laptop 10
done

expect_all_listed 40
for laptop in 0 1 2 3 4; do
  notice=$(grep -xE "carrying on with [1-3][0-9]{3} of 3572 blocks" laptop$laptop.out) ||
    fail "laptop $laptop didn't carry on"
  echo "$notice"
  expect_saved $laptop "$notice"
done
for_laptops 5 39 expect_saved
test -z "$(ls -A desk)" || fail "these are left beside the copies: $(ls -A desk)"

echo "The teacher and its one laptop are both started again, after 2000 blocks"
build hosts/c/teacher.c test/lockstep.c
build hosts/c/laptop.c test/lockstep.c
mkfifo pipe
export LOCKSTEP=pipe
start_laptop 0
start teacher env STOP_AFTER=2000 ./teacher $channel lesson 1 60
expect_exit teacher 1
sleep 3
interrupt laptop0 KILL
start_laptop 0
start_teacher 1 60
expect_all_listed 1
expect_saved 0 "carrying on with 2000 of 3572 blocks"
expect_teacher_said "sent 1572 packets for 3572 blocks, 0 of them combined"
