# What the scripts share. They run the built program, $PROGRAM, and start in an empty folder.
top=$PWD

# Starts a case in a new firmware tree.
scenario() {
  title=$1
  cd "$(mktemp -d "$top/case.XXXXXX")"
  mkdir -p linux/net include apps rootfs out/kernel out/apps
  for file in linux/main.c linux/net/ip.c include/board.h apps/httpd.c rootfs/motd Makefile; do
    echo old > $file
  done
  cat > stages.json <<'END'
{
  "stages": [
    {"name": "kernel", "inputs": ["linux", "include"], "outputs": ["out/kernel"],
     "generated": ["linux/**/*.o", "include/version.h"]},
    {"name": "apps", "inputs": ["apps", "include"], "outputs": ["out/apps"]},
    {"name": "image", "inputs": ["rootfs", "out/apps", "Makefile"], "from": ["kernel"]}
  ],
  "ignore": ["**/.git"]
}
END
}

# staged_scenario TITLE KERNEL APPS IMAGE: starts a case whose stages have these command lines.
staged_scenario() {
  title=$1
  shift
  cd "$(mktemp -d "$top/case.XXXXXX")"
  mkdir -p linux inc src out/kernel out/apps
  for file in linux/main.c inc/board.h src/a.c src/b.c out/kernel/main.o out/apps/a.o; do
    echo old > $file
  done
  python3 - "$@" > stages.json <<'END'
import json, sys
stages = [
    {"name": "kernel", "inputs": ["linux", "inc"], "outputs": ["out/kernel"]},
    {"name": "apps", "inputs": ["src", "inc"], "outputs": ["out/apps"]},
    {"name": "image", "from": ["kernel", "apps"]},
]
for stage, line in zip(stages, sys.argv[1:]):
    stage["run"] = line
print(json.dumps({"stages": stages}))
END
}

give_up() {
  echo "$title: $1"
  cat stdout stderr
  exit 1
}

# expect_exit CODE ARGUMENT...
expect_exit() {
  expected_code=$1
  shift
  code=0
  "$PROGRAM" "$@" > stdout 2> stderr || code=$?
  [ "$code" = "$expected_code" ] || give_up "expected exit code $expected_code, but got $code"
}

# expect_verdict VERDICT STAGES SCRIPT: the script plays both the build and the engineer.
expect_verdict() {
  case $1 in clean) code=0 ;; mixed) code=1 ;; unknown) code=3 ;; esac
  expect_exit $code stages.json sh -ec "$tools$3"
  expect_line 'The build succeeded.'
  [ "$(tail -n 2 stdout)" = "verdict: $1
repeat:${2:+ $2}" ] || give_up "expected $1, and to repeat '$2'"
}

# expect_output CODE [COMMAND...]: standard input has all that should be printed.
expect_output() {
  cat > expected
  wanted_code=$1
  shift
  expect_exit "$wanted_code" stages.json "$@"
  diff expected stdout || give_up 'expected other output'
}

# expect_redo CODE NAMES: the same, for --redo.
expect_redo() {
  cat > expected
  expect_exit "$1" --redo "$2" stages.json
  diff expected stdout || give_up 'expected other output'
}

expect_line() { grep -qxF -- "$1" stdout || give_up "expected the line '$1'"; }
expect_error() { grep -qF -- "$1" stderr || give_up "expected the message '$1'"; }

# expect_unopened PATH STAGES, and the same for the doubt about a link.
expect_unopened() { expect_line "  $1: changed and never opened, so the build may have skipped it [$2]"; }
expect_unseen_uses() { expect_line "  $1: changed, and as a link it can be used without being seen [$2]"; }

# For a build's script: `watched FOLDER` waits until the program has a watch on the folder and has
# gone back to waiting, and `paused COMMAND...` runs a command while the program is stopped.
tools='
  watched() {
    inode=$(printf %x "$(stat -c %i "$1")")
    for _ in $(seq 200); do
      if cat /proc/$PPID/fdinfo/* 2> /dev/null | grep -q "^inotify.* ino:$inode "; then
        sleep 0.3
        return
      fi
      sleep 0.05
    done
    return 1
  }
  paused() { kill -STOP $PPID; sleep 0.2; "$@"; kill -CONT $PPID; }
'
