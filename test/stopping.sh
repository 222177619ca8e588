#!/bin/sh
# A laptop that has the whole file, and isn't listed as finished, stops when it has listened for ten
# seconds and heard nothing from its own teacher.
. test/common.sh

time_limit=60
build test/patience.c
build test/prompter.c
build test/neighbor.c

echo "Whatever is on the air, and however slow its disk is, on a made-up clock"
for seed in $(seq 500); do
  ./patience "$seed" $channel >patience.out 2>patience.err || fail "with seed $seed"
  rm copy
done

# Takes a command that goes on sending packets after the teacher has sent its one block and gone.
expect_it_stops_despite() {
  start_laptop 0 "2>&1"
  before_block=$(milliseconds)
  prompt "lacks 1, asks for 0" 0
  after_block=$(milliseconds)
  start other "$@"
  expect_copy 0
  test $(($(milliseconds) - before_block)) -ge 10000 || fail "it stopped too soon"
  test $(($(milliseconds) - after_block)) -le 12000 || fail "it stopped too late"
  expect_lines laptop0.out "laptop: the file is whole, but the teacher may not know it" "saved desk/copy0"
  interrupt other
}

printf first >lesson
printf other >other

echo "Its teacher goes after the last block, and another lesson is announced"
expect_it_stops_despite ./teacher $channel other 2 60

echo "Its teacher goes after the last block, and a neighbor keeps reporting on the same lesson"
expect_it_stops_despite ./neighbor $channel lesson

echo "Six laptops lose 40% of their packets, and take eleven seconds to sync"
build hosts/c/laptop.c test/slow_sync.c
make_lesson 300000
for_laptops 0 5 start_laptop 40 "2>&1"
start_teacher 6 30
for laptop in $(seq 0 5); do
  expect_copy $laptop
  expect_lines laptop$laptop.out "saved desk/copy$laptop"
done
expect_all_listed 6
