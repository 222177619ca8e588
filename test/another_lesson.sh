#!/bin/sh
# Sends a second lesson on a laptop's port. The laptop keeps to its first, and says that there's
# another only once its own has been silent for ten seconds.
. test/common.sh

make_lesson 2000000
head -c 2000000 /dev/urandom >other

# This teacher only polls for the first twelve seconds, since the second laptop never joins.
start_laptop 0
start_teacher 2 12
await "the laptop to join" 'teacher_said "laptop 0 joined"'

echo "Another lesson is sent while the laptop's own still is"
start other_teacher ./teacher $channel other 1 0
await "the first block" 'cmp -s -n 1400 lesson desk/copy0.part'
if [ -s laptop0.err ]; then fail "the laptop spoke up while its own lesson was being sent"; fi

# The draft changes after this time, so the laptop's last block comes later.
echo "Its own lesson stops partway"
last_block=$(milliseconds)
cp desk/copy0.part earlier
await "another block" '! cmp -s earlier desk/copy0.part'
interrupt teacher
await "the notice" '[ -s laptop0.err ]'
waited=$(($(milliseconds) - last_block))
if [ $waited -lt 10000 ]; then fail "the notice came after only $waited ms"; fi

# The other lesson is announced five more times.
sleep 1
interrupt other_teacher

echo "Its own lesson is sent again"
start_teacher 1 9
expect_copy 0
expect_all_listed 1
expect_lines laptop0.err "another lesson is being sent; start again to receive it"
