#!/bin/sh
# Runs the programs with their standard streams closed, as a script might. They work as usual, and
# nothing that they print gets into a copy.
set -eu

work=$(mktemp -d)
trap 'wait; rm -rf "$work"' EXIT

stet build --lib c classcast.stet -o "$work"
for program in teacher laptop; do
  cc -O2 -I"$work" hosts/c/$program.c "$work/libclasscast.a" -pthread -o "$work/$program"
done
cd "$work"

channel="127.255.255.255 ${PORT:-47470}"
teacher=

fail() {
  cat log
  echo "FAILED: $1"
  kill $teacher $(cat job*) 2>/dev/null
  exit 1
}

# Takes the program, the laptop's number, and the redirections to start it with.
start() {
  timeout 90 sh -c "echo \$\$ >pid$2; exec $1 $channel copy$2 $2 >/dev/null $3" &
  echo $! >"job$2"
}

# Takes the laptop's number, and returns once it has let go of its lock.
kill_laptop() {
  kill -KILL "$(cat "pid$1")"
  if wait "$(cat "job$1")" 2>/dev/null; then fail "laptop $1 had already finished"; fi
}

# Takes the laptop's number.
expect_copy() {
  wait "$(cat "job$1")" || fail "laptop $1 gave up"
  cmp lesson "copy$1" || fail "laptop $1 has a spoiled copy"
  rm "copy$1"
}

# Takes the redirections for each laptop in the class.
restart_class() {
  timeout 90 ./teacher $channel lesson $# 60 >log &
  teacher=$!
  for run in 1 2; do
    number=0
    for streams; do
      if [ $run = 2 ]; then kill_laptop $number; fi
      start ./laptop $number "$streams"
      number=$((number + 1))
    done
    if [ $run = 1 ]; then sleep 3; fi
  done

  for number in $(seq 0 $(($# - 1))); do expect_copy "$number"; done
  wait $teacher || fail "the teacher gave up"
  test "$(tail -n 1 log)" = "$# of $# laptops finished" || fail "not everyone is listed as finished"
}

head -c 5000000 /dev/urandom >lesson

echo "A laptop with all three closed is killed, and carries on"
restart_class "<&- >&- 2>&-"

echo "So does one for each other choice"
restart_class "<&-" ">&-" "2>&-" "<&- >&-" "<&- 2>&-" ">&- 2>&-"

echo "A laptop with no output or error hears another lesson while its own has stopped"
head -c 2000000 /dev/urandom >lesson
head -c 2000000 /dev/urandom >other
start ./laptop 0 ">&- 2>&-"
timeout 3 ./teacher $channel lesson 1 60 >log || true
timeout 13 ./teacher $channel other 1 0 >log || true
timeout 90 ./teacher $channel lesson 1 60 <&- >&- 2>&- &
teacher=$!
expect_copy 0
wait $teacher || fail "the teacher, with all three closed, gave up"
