#!/bin/sh
# Compares whole reports on stages that are run one by one, with the real kernel.
set -eu
. "$(dirname "$0")/helpers"

staged_scenario 'an edit by sed while an earlier stage runs' \
  'cat linux/main.c > out/kernel/main.o; sed -i s/old/new/ src/a.c src/b.c' \
  'cat src/a.c > out/apps/a.o' \
  'echo image built'
expect_output 0 <<'END'
image built

The build succeeded.
Edited before first use:
  src/a.c
Stages:
  kernel  keep    1 source opened, 1 output written
  apps    keep    1 source opened, 1 output written
  image   keep    0 sources opened, 0 outputs written
verdict: clean
repeat:
END
[ "$(cat stderr)" = "$(printf 'holdstill: running %s\n' kernel apps image)" ] ||
  give_up 'expected a line for each stage'

staged_scenario 'a shared header that a stage skipped, and a later one reads' \
  'test inc/board.h -nt out/kernel/main.o; true' \
  'echo new > inc/board.h; cat inc/board.h src/a.c > out/apps/a.o' \
  'echo image built'
expect_output 3 <<'END'
image built

The build succeeded.
In doubt:
  inc/board.h: changed and not opened while the stage ran, so it may have been skipped [kernel]
Stages:
  kernel  repeat  0 sources opened, 0 outputs written
  apps    keep    2 sources opened, 1 output written
  image   repeat  0 sources opened, 0 outputs written
verdict: unknown
repeat: kernel image
END

staged_scenario 'a tainted stage, which holds back just those that are built from it' \
  'cat inc/board.h linux/main.c > out/kernel/main.o; echo new > inc/board.h' \
  'cat inc/board.h src/a.c > out/apps/a.o; echo apps built' \
  'echo image built'
expect_output 1 <<'END'
apps built

The build stopped short.
Edited too late:
  inc/board.h: changed after it was first opened [kernel]
Stages:
  kernel  repeat  2 sources opened, 1 output written
  apps    keep    2 sources opened, 1 output written
  image   repeat  not run
verdict: mixed
repeat: kernel image
END

staged_scenario 'edits after a stage has finished' \
  'cat linux/main.c > out/kernel/main.o' \
  'cat src/a.c > out/apps/a.o' \
  'echo new > src/a.c; echo old > src/a.c; cat src/b.c > /dev/null; echo new > src/b.c'
expect_output 1 <<'END'

The build succeeded.
Edited too late:
  src/a.c: changed after it was first opened [apps]
In doubt:
  src/b.c: changed and not opened while the stage ran, so it may have been skipped [apps]
Stages:
  kernel  keep    1 source opened, 1 output written
  apps    repeat  1 source opened, 1 output written
  image   repeat  0 sources opened, 0 outputs written
verdict: mixed
repeat: apps image
END

staged_scenario 'a fresh staging tree'
cat > stages.json <<'END'
{"stages": [
  {"name": "libs", "inputs": ["inc"], "outputs": ["staging"],
   "run": "mkdir -p staging/usr/include; cat inc/board.h > staging/usr/include/board.h; cat staging/usr/include/board.h > /dev/null; echo stripped > staging/usr/include/board.h"},
  {"name": "apps", "inputs": ["src", "staging"], "outputs": ["out/apps"],
   "run": "cat staging/usr/include/board.h src/a.c > out/apps/a.o"}]}
END
expect_output 0 <<'END'

The build succeeded.
Stages:
  libs  keep    1 source opened, 1 output written
  apps  keep    2 sources opened, 1 output written
verdict: clean
repeat:
END

staged_scenario 'a stage that fails'
cat > stages.json <<'END'
{"stages": [
  {"name": "kernel", "inputs": ["linux", "inc"], "outputs": ["out/kernel"],
   "run": "cat linux/main.c > out/kernel/main.o"},
  {"name": "apps", "inputs": ["src", "inc"], "outputs": ["out/apps"],
   "run": "cat src/a.c > out/apps/a.o; exit 7"},
  {"name": "image", "from": ["kernel", "apps"],
   "run": "echo image built"},
  {"name": "tools", "inputs": ["src"],
   "run": "echo tools built"}]}
END
expect_output 4 <<'END'

Stage apps failed with exit code 7.
Stages:
  kernel  keep    1 source opened, 1 output written
  apps    repeat  1 source opened, 1 output written
  image   repeat  not run
  tools   repeat  not run
verdict: clean
repeat: apps image tools
END

staged_scenario 'a stage that has no command line' \
  'echo kernel built' \
  'cat src/a.c > out/apps/a.o'
expect_output 2 < /dev/null
expect_error '"run" for image'

staged_scenario 'a command for the whole build' \
  'echo kernel built' \
  'cat src/a.c > out/apps/a.o'
expect_output 1 sh -c \
  'cat inc/board.h > out/kernel/main.o; echo new > inc/board.h; cat inc/board.h > out/apps/a.o' <<'END'

The build succeeded.
Edited too late:
  inc/board.h: changed after it was first opened [kernel, apps]
Stages:
  kernel  repeat  1 source opened, 1 output written
  apps    repeat  1 source opened, 1 output written
  image   repeat  0 sources opened, 0 outputs written
verdict: mixed
repeat: kernel apps image
END

# Each of these stops the program, which then takes the stage's last events and later ones together.
later='(sleep 0.3; cat src/a.c > /dev/null; kill -CONT $PPID) &'
skipped='  src/a.c: changed and not opened while the stage ran, so it may have been skipped [apps]'
for line in "echo new > src/a.c; sleep 0.2; kill -STOP \$PPID" "kill -STOP \$PPID; echo new > src/a.c"; do
  staged_scenario "an opening that follows the stage's end unnoticed, after $line" true "$line; $later" true
  expect_exit 3 stages.json
  expect_line "$skipped"
done

staged_scenario "an opening that may have been the stage's, and then an edit" \
  true "kill -STOP \$PPID; $later" 'echo new > src/a.c'
expect_exit 1 stages.json
expect_line '  src/a.c: changed after it was first opened [apps]'

staged_scenario 'an opening that is handled late, but while the stage still runs' \
  true "kill -STOP \$PPID; echo new > src/a.c; $later wait; sleep 1" true
expect_exit 0 stages.json

staged_scenario 'an opening in the last instant of a stage that has long been quiet' \
  true 'sleep 0.5; echo new > src/a.c; : < src/a.c' true
expect_exit 0 stages.json
