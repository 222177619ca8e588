#!/bin/sh
# Watches the laptop program's calls in real lessons. It has to put the file's contents and its name
# on the disk before it confirms, and give up if it can't.
. test/common.sh

time_limit=30
build hosts/c/laptop.c test/spy.c

# Takes the code that the laptop should end with, and the path whose sync should fail, if any.
run_again() {
  rm -f steps.out
  start_teacher 1 9
  start laptop env FAILING_SYNC="${2:-}" ./laptop $channel "$file" 0
  expect_exit laptop "$1"
  stop teacher
}

# The same, with no draft from an earlier run.
run_lesson() {
  rm -f "$file" "$file.part"
  run_again "$@"
}

# Takes each step that should come before the draft's sync.
expect_confirmed() {
  printf '%s\n' "$@" "sync $draft" "rename to $file" "sync $folder" confirm >expected
  uniq steps.out | diff expected - || fail "a power cut could undo what it confirmed"
  cmp lesson $file || fail "the laptop has no exact copy"
  expect_teacher_said "1 of 1 laptops finished"
}

for size in 300000 0; do
  make_lesson $size
  for file in copy desk/copy; do
    folder=$(cd "$(dirname $file)" && pwd -P)
    draft=$folder/copy.part

    echo "$size bytes to $file"
    run_lesson 0
    if [ $size = 0 ]; then expect_confirmed; else expect_confirmed write; fi

    for failing in "$draft" "$folder"; do
      echo "The same, but it can't sync $failing"
      run_lesson 1 "$failing"
      if grep -qx confirm steps.out; then fail "the laptop confirmed"; fi
      grep -q "can't save $file: Input/output error" laptop.err || fail "the laptop didn't say why"
      expect_teacher_said "0 of 1 laptops finished"
    done
  done
done

make_lesson 300000

echo "A run that follows a failed sync writes every block again"
run_lesson 1 "$draft"
run_again 0
expect_confirmed write
test "$(cat laptop.out)" = "saved $file" || fail "it trusted blocks that may not be on the disk"

echo "A run that has kept every block still puts the file on the disk before it confirms"
rm $file
mkdir $file
run_again 1
rmdir $file
run_again 0
expect_confirmed write
test "$(grep -cx write steps.out)" = 1 || fail "it wrote more than the record's heading"
grep -qx "carrying on with 215 of 215 blocks" laptop.out || fail "it didn't carry on"
teacher_said "sent 0 packets for 215 blocks, 0 of them combined" || fail "it asked for blocks"
test "$(ls -A desk)" = copy || fail "a file is left beside the copy"
