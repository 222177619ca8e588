#!/bin/sh
# Watches the laptop program's calls in real lessons. It has to put the file's contents and its name
# on the disk before it confirms, and give up if it can't.
set -eu

work=$(mktemp -d)
trap 'wait; rm -rf "$work"' EXIT

stet build --lib c classcast.stet -o "$work"
cc -O2 -I"$work" hosts/c/teacher.c "$work/libclasscast.a" -pthread -o "$work/teacher"
cc -O2 -I"$work" hosts/c/laptop.c test/spy.c "$work/libclasscast.a" -pthread -o "$work/laptop" \
  -Wl,--wrap=pwrite64,--wrap=fsync,--wrap=rename,--wrap=sendto
cd "$work"
mkdir folder

channel="127.255.255.255 ${PORT:-47420}"

fail() {
  uniq steps
  cat log complaints
  echo "FAILED: $1"
  exit 1
}

# Takes the path whose sync should fail, if any, and leaves the laptop's exit code in $status.
run_lesson() {
  rm -f steps "$file" "$file.part"
  timeout 30 ./teacher $channel lesson 1 9 >log &
  teacher=$!
  status=0
  FAILING_SYNC=$1 timeout 30 ./laptop $channel "$file" 0 >/dev/null 2>complaints || status=$?
  kill $teacher 2>/dev/null || true
  wait $teacher || true
}

for size in 300000 0; do
  head -c $size /dev/urandom >lesson
  for file in copy folder/copy; do
    folder=$(cd "$(dirname $file)" && pwd -P)
    draft=$folder/copy.part

    echo "$size bytes to $file"
    run_lesson ""
    if [ $size != 0 ]; then echo write; fi >expected
    printf '%s\n' "sync $draft" "rename to $file" "sync $folder" confirm >>expected
    uniq steps | diff expected - || fail "a power cut could undo what it confirmed"
    if [ $status != 0 ] || ! cmp lesson $file; then fail "the laptop has no exact copy"; fi
    grep -qx "1 of 1 laptops finished" log || fail "the laptop isn't listed as finished"

    for failing in "$draft" "$folder"; do
      echo "The same, but it can't sync $failing"
      run_lesson "$failing"
      if grep -qx confirm steps; then fail "the laptop confirmed"; fi
      test $status = 1 || fail "the laptop ended with $status"
      grep -q "can't save $file: Input/output error" complaints || fail "the laptop didn't say why"
      grep -qx "0 of 1 laptops finished" log || fail "the laptop is listed as finished"
    done
  done
done
