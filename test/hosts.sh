#!/bin/sh
# Runs the library from C at its limits, and real lessons over UDP on the loopback address.
. test/common.sh

echo "The largest class, and large files"
build test/limits.c
timeout 300 ./limits

echo "Forty laptops, of which one is weak and one is late"
make_lesson 3000001
for_laptops 0 37 start_laptop 2
start_laptop 38 50
start_teacher 40 2
await "laptop 0 to finish" 'teacher_said "laptop 0 finished"' 60
start_laptop 39
expect_all_listed 40
expect_teacher_said "laptop 39 is catching up"
for_laptops 0 39 expect_copy

echo "An empty file, and a laptop that never comes"
make_lesson 0
start_laptop 0
start_teacher 2 0
expect_copy 0
interrupt teacher
test $status = 1 || fail "the teacher ended with $status"
expect_teacher_said "laptop 1 never joined"
expect_teacher_said "1 of 2 laptops finished"

echo "A laptop that can't put the file in place never confirms it"
make_lesson 100000
mkdir taken
start_teacher 1 9
start laptop0 ./laptop $channel taken 0
expect_exit laptop0 1
sleep 1
interrupt teacher
grep -q "can't save taken" laptop0.err || fail "the laptop didn't say why"
expect_teacher_said "0 of 1 laptops finished"

echo "A teacher who restarts carries on"
make_lesson 1000000
start_laptop 0 5
start_teacher 1 9
await "laptop 0 to join" 'teacher_said "laptop 0 joined"' 60
sleep 1
stop teacher
test $status = 0 || expect_teacher_said "0 of 1 laptops finished"
start_teacher 1 9
expect_all_listed 1
expect_copy 0
