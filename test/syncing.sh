#!/bin/sh
# Watches the laptop program's calls in real lessons. It has to put the file's contents and its name
# on the disk before it confirms, and give up if it can't.
set -eu

work=$(mktemp -d)
trap 'wait; rm -rf "$work"' EXIT

stet build --lib c classcast.stet -o "$work"
cc -O2 -I"$work" hosts/c/teacher.c "$work/libclasscast.a" -pthread -o "$work/teacher"
cc -O2 -I"$work" hosts/c/laptop.c test/spy.c "$work/libclasscast.a" -pthread -o "$work/laptop" \
  -Wl,--wrap=pwrite64,--wrap=fsync,--wrap=rename,--wrap=sendto
cd "$work"
mkdir folder

channel="127.255.255.255 ${PORT:-47420}"

fail() {
  uniq steps
  cat log complaints
  echo "FAILED: $1"
  exit 1
}

# Takes the path whose sync should fail, if any, and leaves the laptop's exit code in $status.
run_again() {
  rm -f steps
  timeout 30 ./teacher $channel lesson 1 9 >log &
  teacher=$!
  status=0
  FAILING_SYNC=$1 timeout 30 ./laptop $channel "$file" 0 >printed 2>complaints || status=$?
  kill $teacher 2>/dev/null || true
  wait $teacher || true
}

# The same, with no draft from an earlier run.
run_lesson() {
  rm -f "$file" "$file.part"
  run_again "$1"
}

# Takes each step that should come before the draft's sync.
expect_confirmed() {
  printf '%s\n' "$@" "sync $draft" "rename to $file" "sync $folder" confirm >expected
  uniq steps | diff expected - || fail "a power cut could undo what it confirmed"
  if [ $status != 0 ] || ! cmp lesson $file; then fail "the laptop has no exact copy"; fi
  grep -qx "1 of 1 laptops finished" log || fail "the laptop isn't listed as finished"
}

for size in 300000 0; do
  head -c $size /dev/urandom >lesson
  for file in copy folder/copy; do
    folder=$(cd "$(dirname $file)" && pwd -P)
    draft=$folder/copy.part

    echo "$size bytes to $file"
    run_lesson ""
    if [ $size = 0 ]; then expect_confirmed; else expect_confirmed write; fi

    for failing in "$draft" "$folder"; do
      echo "The same, but it can't sync $failing"
      run_lesson "$failing"
      if grep -qx confirm steps; then fail "the laptop confirmed"; fi
      test $status = 1 || fail "the laptop ended with $status"
      grep -q "can't save $file: Input/output error" complaints || fail "the laptop didn't say why"
      grep -qx "0 of 1 laptops finished" log || fail "the laptop is listed as finished"
    done
  done
done

head -c 300000 /dev/urandom >lesson

echo "A run that follows a failed sync writes every block again"
run_lesson "$draft"
run_again ""
expect_confirmed write
test "$(cat printed)" = "saved $file" || fail "it trusted blocks that may not be on the disk"

echo "A run that has kept every block still puts the file on the disk before it confirms"
rm $file
mkdir $file
run_again ""
test $status = 1 || fail "the laptop ended with $status"
rmdir $file
run_again ""
expect_confirmed write
test "$(grep -cx write steps)" = 1 || fail "it wrote more than the record's heading"
grep -qx "carrying on with 215 of 215 blocks" printed || fail "it didn't carry on"
grep -qx "sent 0 packets for 215 blocks, 0 of them combined" log || fail "it asked for blocks"
test "$(ls -A folder)" = copy || fail "a file is left beside the copy"
