#!/bin/sh
# Makes both programs print all the time. However their standard streams were set up, the copy is
# exact, and whatever is printed to an ordinary stream still arrives.
. test/common.sh

time_limit=30
build hosts/c/teacher.c test/chatter.c
build hosts/c/laptop.c test/chatter.c
make_lesson 30000

# Takes the laptop's redirections, and then the teacher's.
run_lesson() {
  echo "laptop $1, teacher $2"
  rm -f ./*.log
  start_teacher 1 9 "$2"
  start_laptop 0 "$1"
  expect_copy 0
  expect_exit teacher 0
  for log in ./*.log; do
    if [ -e "$log" ]; then grep -qx chatter "$log" || fail "nothing reached $log"; fi
  done
}

# The shell fills in $$, so each program has logs of its own.
for input in "</dev/null" "<&-"; do
  for output in '>out$$.log' ">&-"; do
    for error in '2>error$$.log' "2>&-"; do
      run_lesson "$input $output $error" "$input $output $error"
    done
  done
done

for streams in ">desk/copy0.part 2>error.log" ">out.log 2>>desk/copy0.part" ">desk/copy0 2>&1"; do
  run_lesson "$streams" ">/dev/null 2>&1"
done
