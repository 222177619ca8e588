#!/bin/sh
# Makes both programs print all the time. However their standard streams were set up, the copy is
# exact, and whatever is printed to an ordinary stream still arrives.
set -eu

work=$(mktemp -d)
trap 'wait; rm -rf "$work"' EXIT

stet build --lib c classcast.stet -o "$work"
for program in teacher laptop; do
  cc -O2 -U_FORTIFY_SOURCE -I"$work" hosts/c/$program.c test/chatter.c "$work/libclasscast.a" \
    -pthread -o "$work/$program" -Wl,--wrap=recv
done
cd "$work"

channel="127.255.255.255 ${PORT:-47480}"
head -c 30000 /dev/urandom >lesson

fail() {
  echo "FAILED: $1"
  kill $teacher 2>/dev/null
  exit 1
}

# Takes the laptop's redirections, and then the teacher's.
run_lesson() {
  echo "laptop $1, teacher $2"
  rm -f copy ./*.log
  timeout 30 sh -c "exec ./teacher $channel lesson 1 9 $2" &
  teacher=$!
  timeout 30 sh -c "exec ./laptop $channel copy 0 $1" || fail "the laptop gave up"
  cmp lesson copy || fail "the copy is spoiled"
  wait $teacher || fail "the laptop isn't listed as finished"
  for log in ./*.log; do
    if [ -e "$log" ]; then grep -qx chatter "$log" || fail "nothing reached $log"; fi
  done
}

# The shell fills in $$, so each program has logs of its own.
for input in "</dev/null" "<&-"; do
  for output in '>out$$.log' ">&-"; do
    for error in '2>error$$.log' "2>&-"; do
      run_lesson "$input $output $error" "$input $output $error"
    done
  done
done

for streams in ">copy.part 2>error.log" ">out.log 2>>copy.part" ">copy 2>&1"; do
  run_lesson "$streams" ">/dev/null 2>&1"
done
