#!/bin/sh
# A laptop that has the whole file, and isn't listed as finished, stops when it has listened for ten
# seconds and heard nothing from its own teacher.
set -eu

work=$(mktemp -d)
trap 'wait; rm -rf "$work"' EXIT

stet build --lib c classcast.stet -o "$work"
for program in hosts/c/teacher hosts/c/laptop test/prompter; do
  cc -O2 -I"$work" $program.c "$work/libclasscast.a" -pthread -o "$work/$(basename $program)"
done
cc -O2 -I"$work" hosts/c/laptop.c test/slow_sync.c "$work/libclasscast.a" -pthread \
  -o "$work/slow_laptop" -Wl,--wrap=fsync
cc -O2 -U_FORTIFY_SOURCE -I"$work" test/patience.c "$work/libclasscast.a" -pthread -o "$work/patience" \
  -Wl,--wrap=clock_gettime,--wrap=poll,--wrap=recv,--wrap=sendto,--wrap=rand,--wrap=pwrite64,--wrap=fsync
cd "$work"

channel="127.255.255.255 ${PORT:-47490}"
teacher=
laptops=

fail() {
  cat log printed*
  echo "FAILED: $1"
  kill $teacher $laptops 2>/dev/null
  exit 1
}

milliseconds() { date +%s%3N; }

echo "Whatever is on the air, and however slow its disk is, on a made-up clock"
for seed in $(seq 500); do
  ./patience "$seed" $channel >log 2>printed || fail "with seed $seed"
  rm copy
done

echo "Its teacher goes after the last block, and another lesson is announced"
printf first >lesson
printf other >other
timeout 60 ./laptop $channel copy 0 >printed 2>&1 &
laptops=$!
before_block=$(milliseconds)
timeout 30 ./prompter $channel lesson 0 >log || fail "the laptop never reported"
after_block=$(milliseconds)
timeout 25 ./teacher $channel other 2 60 >log &
teacher=$!
wait $laptops || fail "the laptop gave up"
test $(($(milliseconds) - before_block)) -ge 10000 || fail "it stopped too soon"
test $(($(milliseconds) - after_block)) -le 12000 || fail "it stopped too late"
printf '%s\n' "laptop: the file is whole, but the teacher may not know it" "saved copy" |
  cmp - printed || fail "it printed the wrong lines"
cmp lesson copy || fail "the copy is spoiled"
kill $teacher
wait $teacher || true

echo "Six laptops lose 40% of their packets, and take eleven seconds to sync"
head -c 300000 /dev/urandom >lesson
laptops=
for number in $(seq 0 5); do
  timeout 60 ./slow_laptop $channel "copy$number" "$number" 40 >"printed$number" 2>&1 &
  laptops="$laptops $!"
done
timeout 60 ./teacher $channel lesson 6 30 >log &
teacher=$!
for laptop in $laptops; do wait "$laptop" || fail "a laptop gave up"; done
for number in $(seq 0 5); do
  test "$(cat "printed$number")" = "saved copy$number" || fail "laptop $number stopped unlisted"
  cmp lesson "copy$number" || fail "a copy is spoiled"
done
wait $teacher || fail "the teacher gave up"
test "$(tail -n 1 log)" = "6 of 6 laptops finished" || fail "not everyone is listed as finished"
