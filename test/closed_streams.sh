#!/bin/sh
# Runs the programs with their standard streams closed, as a script might. They work as usual, and
# nothing that they print gets into a copy.
. test/common.sh

# Takes the redirections for each laptop in the class.
restart_class() {
  start_teacher $# 60
  for run in 1 2; do
    laptop=0
    for streams; do
      if [ $run = 2 ]; then interrupt laptop$laptop KILL; fi
      start_laptop $laptop "$streams"
      laptop=$((laptop + 1))
    done
    if [ $run = 1 ]; then sleep 3; fi
  done

  for_laptops 0 $(($# - 1)) expect_copy
  expect_all_listed $#
}

make_lesson 5000000

echo "A laptop with all three closed is killed, and carries on"
restart_class "<&- >&- 2>&-"

echo "So does one for each other choice"
restart_class "<&-" ">&-" "2>&-" "<&- >&-" "<&- 2>&-" ">&- 2>&-"

echo "A laptop with no output or error hears another lesson while its own has stopped"
make_lesson 2000000
head -c 2000000 /dev/urandom >other
start_laptop 0 ">&- 2>&-"
start_teacher 1 60
sleep 3
stop teacher
start teacher ./teacher $channel other 1 0
sleep 13
stop teacher
start_teacher 1 60 "<&- >&- 2>&-"
expect_copy 0
expect_exit teacher 0
