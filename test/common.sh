# What the scripts that run the C programs share. Each begins with `. test/common.sh`, and is then in
# a new folder that has the library, both programs, and desk/ for the laptops' copies. When the
# script ends, its jobs are stopped and the folder is removed.
set -eu

project=$PWD
work=$(mktemp -d)
channel="127.255.255.255 ${PORT:-$((20000 + $$ % 10000))}"

# A job is stopped after this many seconds. A script may change it.
time_limit=90

clean_up() {
  kill $(cat "$work"/*.job 2>/dev/null) 2>/dev/null || true
  wait
  rm -rf "$work"
}

# Takes a program's C file, which gives it its name, and any others to link into it. A function in
# them that's called __wrap_NAME takes the place of the C library's NAME.
build() (
  cd "$project"
  wraps=$(grep -oh '__wrap_[a-z0-9_]*' "$@" | sed 's/__wrap_/-U_FORTIFY_SOURCE -Wl,--wrap=/')
  cc -O2 -Wall -Wextra -Werror $wraps -I"$work" "$@" "$work/libclasscast.a" -pthread \
    -o "$work/$(basename "$1" .c)"
)

# Shows the end of what each job printed, and takes what went wrong.
fail() {
  for printed in *.out *.err; do
    if [ -s "$printed" ]; then tail -v -n 100 "$printed"; fi
  done
  echo "FAILED: $1"
  exit 1
}

milliseconds() { date +%s%3N; }

# Takes what should happen, a command that succeeds once it has, and the seconds to allow.
await() {
  for _ in $(seq $((${3:-20} * 50))); do
    if eval "$2"; then return; fi
    sleep 0.02
  done
  fail "waited in vain for $1"
}

# Takes a file, and each line that it should have.
expect_lines() {
  actual=$1
  shift
  for line; do printf '%s\n' "$line"; done | cmp -s - "$actual" || fail "$actual should have just: $*"
}

# ---- Jobs ----

# Takes a name for the job, and the words of a command to run in the background. It prints to
# NAME.out and NAME.err, unless those words end in redirections.
start() {
  job=$1
  shift
  rm -f "$job.pid" "$job.out" "$job.err"
  timeout $time_limit sh -c "echo \$\$ >$job.pid; exec $*" >"$job.out" 2>"$job.err" &
  echo $! >"$job.job"
}

# Takes a job's name, waits for it to end, and leaves its exit code in $status.
finish() {
  status=0
  wait "$(cat "$1.job")" 2>/dev/null || status=$?
  rm "$1.job"
}

# Takes a job's name, and the code that it should end with.
expect_exit() {
  finish "$1"
  test $status = "$2" || fail "$1 ended with $status, and not $2"
}

# Takes the name of a job that may have ended, and a signal in place of TERM. That goes to the program
# itself and not to `timeout`, so that by the time that this returns, a laptop has let go of its lock.
stop() {
  await "$1 to begin" "test -s $1.pid"
  is_stopped=true
  kill -s "${2:-TERM}" "$(cat "$1.pid")" 2>/dev/null || is_stopped=false
  finish "$1"
}

# The same, for a job that should still have work to do.
interrupt() {
  stop "$@"
  if ! $is_stopped || [ $status = 0 ]; then fail "$1 had already ended"; fi
}

# ---- The teacher, whose job is called "teacher" and whose file is "lesson" ----

# Takes the lesson's size in bytes.
make_lesson() { head -c "$1" /dev/urandom >lesson; }

# Takes CLASS_SIZE, SECONDS_TO_JOIN and any redirections.
start_teacher() { start teacher ./teacher $channel lesson "$@"; }

# Takes a whole line.
teacher_said() { grep -qsx "$1" teacher.out; }

expect_teacher_said() { teacher_said "$1" || fail "the teacher never said: $1"; }

# Takes the size of the class, and waits for the teacher to end.
expect_all_listed() {
  expect_exit teacher 0
  test "$(tail -n 1 teacher.out)" = "$1 of $1 laptops finished" || fail "the last line is wrong"
}

# ---- The laptops, where number 7 has the job "laptop7" and the file "desk/copy7" ----

# Takes NUMBER, and any LOSS_PERCENT or redirections.
start_laptop() { start "laptop$1" ./laptop $channel "desk/copy$1" "$@"; }

# Takes a laptop's number, waits for it to end, and checks and removes its copy.
expect_copy() {
  expect_exit "laptop$1" 0
  cmp lesson "desk/copy$1" || fail "laptop $1 has a spoiled copy"
  rm "desk/copy$1"
}

# Takes the first and last laptops' numbers, and a command to run for each, such as `start_laptop 10`.
# The number becomes its first argument.
for_laptops() {
  numbers=$(seq "$1" "$2")
  command=$3
  shift 3
  for number in $numbers; do $command "$number" "$@"; done
}

# Takes what laptop 0 should report, and then the packets to send it. Build test/prompter.c first.
prompt() {
  expected=$1
  shift
  report=$(timeout 30 ./prompter $channel lesson "$@") || fail "the laptop never reported"
  test "$report" = "$expected" || fail "expected '$expected', but it $report"
}

trap clean_up EXIT
stet build --lib c classcast.stet -o "$work"
build hosts/c/teacher.c
build hosts/c/laptop.c
cd "$work"
mkdir desk
