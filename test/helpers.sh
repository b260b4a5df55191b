# What the scripts here share. Each starts in an empty folder, and tests the built program, $PROGRAM.
# A quiz that has to be counted goes in large*.sh or long_quizzes.sh, and one that has to be refused
# for its size goes in too_large*.sh.
#
# A case is one `run`, and then the `expect_` lines about it. A script goes on after a failure, and
# exits with 1 at its end. The results are kept in files, so that `run` can end a pipeline.
set -eu

trap 'if [ -e failed ]; then exit 1; fi' EXIT

# ---- Running a case

# run_within SECONDS NAME [ARGUMENT...] runs the program on this function's standard input. What it
# prints goes to the file `out`, unless $output names another.
run_within() {
  seconds=$1
  echo "$2" > case
  shift 2
  : > out
  code=0
  timeout "$seconds" "$PROGRAM" "$@" > "${output:-out}" 2> err || code=$?
  echo "$code" > code
}

# run NAME [ARGUMENT...]
run() { run_within "${TIME_LIMIT:-30}" "$@"; }

# ---- Checking the last case

# Says what was expected and what happened. Exit code 124 means that the time ran out.
fail() {
  echo "$(cat case): expected $1, but got exit code $(cat code): $(head -c 500 err)"
  grep -v '^ *[0-9.]*  ' out | head -c 1000  # The score table may be huge.
  touch failed
}

exited_with() { [ "$(cat code)" = "$1" ]; }

# The program succeeded, and printed this text.
expect_text() { { exited_with 0 && grep -qF -- "$1" out; } || fail "'$1'"; }

# It succeeded, and a whole line matches this pattern once each run of spaces is made one.
expect_row() { { exited_with 0 && tr -s ' ' < out | grep -qx -- "$1"; } || fail "the row '$1'"; }

expect_checksum() { [ "$(cksum < out)" = "$1" ] || fail "the checksum $1"; }

# expect_error CODE PATTERN: it printed no report, and its message matches.
expect_error() {
  { exited_with "$1" && [ ! -s out ] && grep -q -- "$2" err; } || fail "exit code $1 and '$2'"
}

# It named the exercise whose heading is on this line as too large.
expect_refusal() { expect_error 1 "line $1: .*too large.*splitting"; }

# ---- Exercises that several scripts use

# A sentence of $1 words, in which each is there twice.
repeated_words() {
  half=$(seq -s ' ' -f 'w%.0f' $(($1 / 2)))
  printf 'ordering: Repeated\nsentence: %s %s\n' "$half" "$half"
}

# A bank of $1 words, whose $2 blanks each accept the first $3. The words all start with $4.
same_answers() {
  echo 'word bank: Any of them'
  echo "words: $(seq -s ' | ' -f "${4:-w}%.0f" "$1")"
  answers=$(seq -s ' | ' -f "${4:-w}%.0f" "$3")
  for _ in $(seq "$2"); do echo "- prompt = $answers"; done
}

# A selection with $1 right options and $2 wrong ones.
selection() {
  echo 'selection: Real words'
  echo "right: $(seq -s ' | ' -f 'r%.0f' "$1")"
  echo "wrong: $(seq -s ' | ' -f 'w%.0f' "$2")"
}

# A bank with reuse that's too large only for `one word`. Each word fits half of its 1,500 blanks.
two_genders() {
  printf 'word bank: Genders\nreuse: yes\n'
  for gender in 1 2; do echo "group g$gender: $(seq -s ' | ' -f 'w%.0f' "$gender" 2 1500)"; done
  for i in $(seq 1500); do printf -- '- prompt = w%s\nonly: g%s\n' "$i" $((2 - i % 2)); done
}
