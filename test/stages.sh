#!/bin/sh
# Compares whole reports on stages that are run one by one, with the real kernel.
set -eu
. "$(dirname "$0")/helpers"

staged_case 'an edit by sed while an earlier stage runs' \
  'cat linux/main.c > out/kernel/main.o; sed -i s/old/new/ src/a.c src/b.c' \
  'cat src/a.c > out/apps/a.o' \
  'echo image built'
expect_output 0 stages.json <<'END'
image built

The build succeeded.
Edited before first use:
  src/a.c
Stages:
  kernel  keep    1 source opened, 1 output written
  apps    keep    1 source opened, 1 output written
  image   keep    0 sources opened, 0 outputs written
verdict: clean
repeat:
END
expect_started kernel apps image

staged_case 'a shared header that a stage skipped, and a later one reads' \
  'test inc/board.h -nt out/kernel/main.o; true' \
  'echo new > inc/board.h; cat inc/board.h src/a.c > out/apps/a.o' \
  'echo image built'
expect_output 3 stages.json <<'END'
image built

The build succeeded.
In doubt:
  inc/board.h: changed and not opened while the stage ran, so it may have been skipped [kernel]
Stages:
  kernel  repeat  0 sources opened, 0 outputs written
  apps    keep    2 sources opened, 1 output written
  image   repeat  0 sources opened, 0 outputs written
verdict: unknown
repeat: kernel image
END

staged_case 'a tainted stage, which holds back just those that are built from it' \
  'cat inc/board.h linux/main.c > out/kernel/main.o; echo new > inc/board.h' \
  'cat inc/board.h src/a.c > out/apps/a.o; echo apps built' \
  'echo image built'
expect_output 1 stages.json <<'END'
apps built

The build stopped short.
Edited too late:
  inc/board.h: changed after it was first opened [kernel]
Stages:
  kernel  repeat  2 sources opened, 1 output written
  apps    keep    2 sources opened, 1 output written
  image   repeat  not run
verdict: mixed
repeat: kernel image
END

staged_case 'edits after a stage has finished' \
  'cat linux/main.c > out/kernel/main.o' \
  'cat src/a.c > out/apps/a.o' \
  'echo new > src/a.c; echo old > src/a.c; cat src/b.c > /dev/null; echo new > src/b.c'
expect_output 1 stages.json <<'END'

The build succeeded.
Edited too late:
  src/a.c: changed after it was first opened [apps]
In doubt:
  src/b.c: changed and not opened while the stage ran, so it may have been skipped [apps]
Stages:
  kernel  keep    1 source opened, 1 output written
  apps    repeat  1 source opened, 1 output written
  image   repeat  0 sources opened, 0 outputs written
verdict: mixed
repeat: apps image
END

start_case 'a fresh staging tree' inc/board.h src/a.c out/apps/a.o <<'END'
{"stages": [
  {"name": "libs", "inputs": ["inc"], "outputs": ["staging"],
   "run": "mkdir -p staging/usr/include; cat inc/board.h > staging/usr/include/board.h; cat staging/usr/include/board.h > /dev/null; echo stripped > staging/usr/include/board.h"},
  {"name": "apps", "inputs": ["src", "staging"], "outputs": ["out/apps"],
   "run": "cat staging/usr/include/board.h src/a.c > out/apps/a.o"}]}
END
expect_output 0 stages.json <<'END'

The build succeeded.
Stages:
  libs  keep    1 source opened, 1 output written
  apps  keep    2 sources opened, 1 output written
verdict: clean
repeat:
END

start_case 'a stage that fails' \
  linux/main.c inc/board.h src/a.c out/kernel/main.o out/apps/a.o <<'END'
{"stages": [
  {"name": "kernel", "inputs": ["linux", "inc"], "outputs": ["out/kernel"],
   "run": "cat linux/main.c > out/kernel/main.o"},
  {"name": "apps", "inputs": ["src", "inc"], "outputs": ["out/apps"],
   "run": "cat src/a.c > out/apps/a.o; exit 7"},
  {"name": "image", "from": ["kernel", "apps"],
   "run": "echo image built"},
  {"name": "tools", "inputs": ["src"],
   "run": "echo tools built"}]}
END
expect_output 4 stages.json <<'END'

Stage apps failed with exit code 7.
Stages:
  kernel  keep    1 source opened, 1 output written
  apps    repeat  1 source opened, 1 output written
  image   repeat  not run
  tools   repeat  not run
verdict: clean
repeat: apps image tools
END

staged_case 'a stage that has no command line' \
  'echo kernel built' \
  'cat src/a.c > out/apps/a.o' \
  ''
expect_refusal 'stages.json: a command is needed, or else "run" for image' stages.json

staged_case 'a command for the whole build' \
  'echo kernel built' \
  'cat src/a.c > out/apps/a.o' \
  ''
expect_output 1 stages.json sh -c \
  'cat inc/board.h > out/kernel/main.o; echo new > inc/board.h; cat inc/board.h > out/apps/a.o' <<'END'

The build succeeded.
Edited too late:
  inc/board.h: changed after it was first opened [kernel, apps]
Stages:
  kernel  repeat  1 source opened, 1 output written
  apps    repeat  1 source opened, 1 output written
  image   repeat  0 sources opened, 0 outputs written
verdict: mixed
repeat: kernel apps image
END

# Each of these stops the program, which then takes the stage's last events and later ones together.
later='(sleep 0.3; cat src/a.c > /dev/null; kill -CONT $PPID) &'
skipped='  src/a.c: changed and not opened while the stage ran, so it may have been skipped [apps]'
for line in "echo new > src/a.c; sleep 0.2; kill -STOP \$PPID" "kill -STOP \$PPID; echo new > src/a.c"; do
  staged_case "an opening that follows the stage's end unnoticed, after $line" true "$line; $later" true
  expect_exit 3 stages.json
  expect_line "$skipped"
done

staged_case "an opening that may have been the stage's, and then an edit" \
  true "kill -STOP \$PPID; $later" 'echo new > src/a.c'
expect_exit 1 stages.json
expect_line '  src/a.c: changed after it was first opened [apps]'

staged_case 'an opening that is handled late, but while the stage still runs' \
  true "kill -STOP \$PPID; echo new > src/a.c; $later wait; sleep 1" true
expect_exit 0 stages.json

staged_case 'an opening in the last instant of a stage that has long been quiet' \
  true 'sleep 0.5; echo new > src/a.c; : < src/a.c' true
expect_exit 0 stages.json

while read -r edit; do
  staged_case "an edit before the stage starts: $edit" "$edit" 'cat src/a.c' true
  expect_exit 0 stages.json < /dev/null
  expect_line '  src/a.c'

  staged_case "an edit after the stage has ended: $edit" true true "sleep 0.1; $edit; cat src/a.c"
  expect_exit 3 stages.json < /dev/null
  expect_line "$skipped"
done <<END
cat src/a.c; mv src/a.c src/a.c~; echo new > src/a.c; chmod 644 src/a.c; rm src/a.c~
cat src/a.c; ln src/a.c backup; echo new > src/a.c; rm backup
ln -s me@here.1 'src/.#a.c'; echo new >> src/a.c; sleep 0.1; rm 'src/.#a.c'
sleep 0.1; $write_mapped src/a.c; sleep 0.1
echo new > new; ln -f new src/a.c
cp -r src new; mv src old; mv new src
END

if command -v vim > /dev/null; then
  staged_case 'an edit in vim while an earlier stage runs' \
    'vim -u NONE -N -es -c "set backup swapfile" -c s/old/new/ -c wq src/a.c' 'grep new src/a.c' true
  expect_exit 0 stages.json < /dev/null
fi

staged_case 'a write with no event, between two stages that share the source' \
  'cat inc/board.h; sleep 0.1; echo new > elsewhere' 'cat inc/board.h' true
ln inc/board.h elsewhere
expect_exit 3 stages.json
expect_line '  inc/board.h: changed with no write reported [kernel]'

staged_case 'a folder that is moved into a new one before the stage starts is still watched' \
  "$tools paused sh -c 'mkdir src/new; mv src/net src/new'" 'cat src/new/net/a.c; echo new > src/new/net/a.c' true
mkdir src/net
echo old > src/net/a.c
expect_output 1 stages.json <<'END'
old

The build stopped short.
Edited too late:
  src/new/net/a.c: changed after it was first opened [apps]
Stages:
  kernel  keep    0 sources opened, 0 outputs written
  apps    repeat  1 source opened, 0 outputs written
  image   repeat  not run
verdict: mixed
repeat: apps image
END

staged_case 'a source that becomes a link before the stage starts' 'ln -sf b.c src/a.c' 'cat src/a.c' true
expect_exit 0 stages.json

staged_case 'a link that leaves the inputs, made before the stage starts' 'ln -s ../linux src/os' true true
expect_exit 3 stages.json
expect_line "  src/os: leads outside the stage's inputs (list its target, or ignore it) [apps]"

staged_case "an input's link that is pointed elsewhere before the stage starts" \
  'ln -sfn src-2 src' 'cat src/a.c; echo new > src/a.c' true
mv src src-1
cp -r src-1 src-2
ln -s src-1 src
expect_exit 3 stages.json
expect_line "  src: leads outside the stage's inputs (list its target, or ignore it) [apps]"

staged_case 'events that are lost before a stage starts' "$tools"'
  flood() { for _ in $(seq "$1"); do : < linux/main.c; done; }
  paused flood "$(cat /proc/sys/fs/inotify/max_queued_events)"' true 'echo image built'
expect_exit 3 stages.json
expect_line 'image built'
expect_line 'repeat: kernel apps image'

staged_case 'a stage that is killed' true 'kill -KILL $$' true
expect_exit 4 stages.json
expect_line 'Stage apps was killed by signal 9.'

for signal in TERM HUP; do
  staged_case "a SIG$signal that the running stage outlives" "trap '' $signal; kill -$signal \$PPID" true true
  expect_exit 4 stages.json
  expect_line 'The build stopped short.'
  expect_line 'repeat: apps image'
done

staged_case 'a signal that is passed on' true 'kill -TERM $PPID; exec sleep 30' true
expect_exit 4 stages.json
expect_line 'Stage apps was killed by signal 15.'

start_case "a signal that is passed on to the shell's own command" linux/main.c <<'END'
{"stages": [
  {"name": "kernel", "inputs": ["linux"],
   "run": "sh -c 'kill -TERM $0; sleep 2 && echo still building' $PPID; sleep 2"},
  {"name": "image", "from": ["kernel"], "run": "echo image built"}]}
END
expect_output 4 stages.json <<'END'

Stage kernel was killed by signal 15.
Stages:
  kernel  repeat  0 sources opened, 0 outputs written
  image   repeat  not run
verdict: clean
repeat: kernel image
END
sleep 3
diff expected stdout || give_up 'expected the build to stop'

staged_case "the stages keep the caller's streams and folder" 'read -r line; echo "1 $line"' 'cat' 'pwd -P'
mkdir elsewhere
cd elsewhere
printf 'first\nsecond\n' | expect_exit 0 ../stages.json
expect_line '1 first'
expect_line second
expect_line "$(pwd -P)"
