# What the scripts share. They run the built program, $PROGRAM, and start in an empty folder.
top=$PWD
scripts=$(cd "$(dirname "$0")" && pwd)

# start_case TITLE PATH...: starts a case in a new folder. Standard input has its list of stages. A
# path that ends in a slash is made as an empty folder, and any other as a file that holds "old".
start_case() {
  title=$1
  shift
  cd "$(mktemp -d "$top/case.XXXXXX")"
  cat > stages.json
  for path in "$@"; do
    case $path in
      */) mkdir -p "$path" ;;
      *) mkdir -p "$(dirname "$path")"; echo old > "$path" ;;
    esac
  done
}

# The next three start a case with one of the usual projects.

# firmware_case TITLE: it has every kind of entry in its list, and is built by a COMMAND.
firmware_case() {
  start_case "$1" linux/main.c linux/net/ip.c include/board.h apps/httpd.c rootfs/motd Makefile \
    out/kernel/ out/apps/ <<'END'
{
  "stages": [
    {"name": "kernel", "inputs": ["linux", "include"], "outputs": ["out/kernel"],
     "generated": ["linux/**/*.o", "include/version.h"]},
    {"name": "apps", "inputs": ["apps", "include"], "outputs": ["out/apps"]},
    {"name": "image", "inputs": ["rootfs", "out/apps", "Makefile"], "from": ["kernel"]}
  ],
  "ignore": ["**/.git"]
}
END
}

# incremental_case TITLE: an earlier build has left an object, and a COMMAND builds the rest.
incremental_case() {
  start_case "$1" linux/main.c src/a.c src/b.c out/a.o <<'END'
{
  "stages": [
    {"name": "kernel", "inputs": ["linux"], "generated": ["linux/**/*.o"]},
    {"name": "apps", "inputs": ["src"], "outputs": ["out"]},
    {"name": "image", "from": ["kernel", "apps"]}
  ],
  "ignore": ["**/*~"]
}
END
}

# staged_case TITLE KERNEL APPS IMAGE: its stages have these command lines, or none for an empty one.
staged_case() {
  start_case "$1" linux/main.c inc/board.h src/a.c src/b.c out/kernel/main.o out/apps/a.o <<END
{"stages": [
  {"name": "kernel", "inputs": ["linux", "inc"], "outputs": ["out/kernel"]$(run_key "$2")},
  {"name": "apps", "inputs": ["src", "inc"], "outputs": ["out/apps"]$(run_key "$3")},
  {"name": "image", "from": ["kernel", "apps"]$(run_key "$4")}]}
END
}

# Prints the JSON that gives a stage this command line.
run_key() {
  [ -z "$1" ] || python3 -c 'import json, sys; print(", \"run\":", json.dumps(sys.argv[1]))' "$1"
}

give_up() {
  echo "$title: $1"
  cat stdout stderr
  exit 1
}

# expect_exit CODE ARGUMENT...
expect_exit() {
  expected_code=$1
  shift
  code=0
  "$PROGRAM" "$@" > stdout 2> stderr || code=$?
  [ "$code" = "$expected_code" ] || give_up "expected exit code $expected_code, but got $code"
}

# expect_output CODE ARGUMENT...: the same, and standard input has all that should be printed.
expect_output() {
  cat > expected
  expect_exit "$@"
  diff expected stdout || give_up 'expected other output'
}

# expect_refusal MESSAGE ARGUMENT...
expect_refusal() {
  message=$1
  shift
  expect_exit 2 "$@"
  expect_error "$message"
  if [ -s stdout ] || grep -q running stderr; then give_up 'expected nothing to run'; fi
}

# expect_verdict VERDICT STAGES SCRIPT: the script plays both the build and the engineer.
expect_verdict() {
  case $1 in clean) code=0 ;; mixed) code=1 ;; unknown) code=3 ;; esac
  expect_exit $code stages.json sh -ec "$tools$3"
  expect_line 'The build succeeded.'
  [ "$(tail -n 2 stdout)" = "verdict: $1
repeat:${2:+ $2}" ] || give_up "expected $1, and to repeat '$2'"
}

# expect_started STAGE...: these were started, in this order.
expect_started() {
  [ "$(cat stderr)" = "$(printf 'holdstill: running %s\n' "$@")" ] || give_up "expected to run $*"
}

expect_line() { grep -qxF -- "$1" stdout || give_up "expected the line '$1'"; }
expect_error() { grep -qF -- "$1" stderr || give_up "expected the message '$1'"; }

# expect_unopened PATH STAGES, and the same for the doubt about a link.
expect_unopened() { expect_line "  $1: changed and never opened, so the build may have skipped it [$2]"; }
expect_unseen_uses() { expect_line "  $1: changed, and as a link it can be used without being seen [$2]"; }

# For a build's script: `watched FOLDER` waits until the program has a watch on the folder and has
# gone back to waiting, and `paused COMMAND...` runs a command while the program is stopped.
tools='
  watched() {
    inode=$(printf %x "$(stat -c %i "$1")")
    for _ in $(seq 200); do
      if cat /proc/$PPID/fdinfo/* 2> /dev/null | grep -q "^inotify.* ino:$inode "; then
        sleep 0.3
        return
      fi
      sleep 0.05
    done
    return 1
  }
  paused() { kill -STOP $PPID; sleep 0.2; "$@"; kill -CONT $PPID; }
'

# The starts of two command lines: `$exchange FIRST SECOND` and `$write_mapped FILE`.
exchange="python3 '$scripts/exchange.py'"
write_mapped="python3 '$scripts/write_mapped.py'"
