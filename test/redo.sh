#!/bin/sh
# Compares whole reports on stages that are redone, with the real kernel.
set -eu
. "$(dirname "$0")/helpers"

kernel='cat inc/board.h linux/main.c > out/kernel/main.o; echo kernel built'
apps='cat src/a.c > out/apps/a.o; echo apps built'
image='echo image built'

staged_case 'a named stage, and one that is built from it' "$kernel" "$apps" "$image"
expect_output 0 --redo kernel stages.json <<'END'
kernel built
image built

The build succeeded.
Stages:
  kernel  keep    2 sources opened, 1 output written
  apps    keep    left out
  image   keep    0 sources opened, 0 outputs written
verdict: clean
repeat:
END
expect_started kernel image

staged_case 'names in any order, and a stage that is left out and has no command line' \
  '' "$apps" "$image"
expect_output 0 --redo ' image apps  apps' stages.json <<'END'
apps built
image built

The build succeeded.
Stages:
  kernel  keep    left out
  apps    keep    1 source opened, 1 output written
  image   keep    0 sources opened, 0 outputs written
verdict: clean
repeat:
END
expect_started apps image

start_case "a stage that is built from a named one's files" \
  lib/z.h staging/z.h linux/main.c inc/board.h src/a.c out/kernel/main.o out/apps/a.o <<END
{"stages": [
  {"name": "libs", "inputs": ["lib"], "outputs": ["staging"],
   "run": "cat lib/z.h > staging/z.h; echo libs built"},
  {"name": "kernel", "inputs": ["linux", "inc"], "outputs": ["out/kernel"], "run": "$kernel"},
  {"name": "apps", "inputs": ["src", "staging"], "outputs": ["out/apps"],
   "run": "cat staging/z.h src/a.c > out/apps/a.o; echo apps built"},
  {"name": "image", "from": ["kernel", "apps"], "run": "$image"}]}
END
expect_output 0 --redo libs stages.json <<'END'
libs built
apps built
image built

The build succeeded.
Stages:
  libs    keep    1 source opened, 1 output written
  kernel  keep    left out
  apps    keep    2 sources opened, 1 output written
  image   keep    0 sources opened, 0 outputs written
verdict: clean
repeat:
END

start_case "a stage that is built from files that it declares too" \
  linux/main.c src/a.c out/main.o <<'END'
{"stages": [
  {"name": "kernel", "inputs": ["linux"], "generated": ["**/*.o"],
   "run": "cat linux/main.c > out/main.o; echo kernel built"},
  {"name": "image", "inputs": ["src", "out"], "generated": ["**/*.o"],
   "run": "cat out/main.o > image; echo new > linux/main.c"}]}
END
expect_output 1 stages.json <<'END'
kernel built

The build succeeded.
Edited too late:
  linux/main.c: changed after it was first opened [kernel]
Stages:
  kernel  repeat  1 source opened, 1 output written
  image   repeat  0 sources opened, 1 output written
verdict: mixed
repeat: kernel image
END
sed -i 's|echo new > linux/main.c|echo image built|' stages.json
expect_output 0 --redo kernel stages.json <<'END'
kernel built
image built

The build succeeded.
Stages:
  kernel  keep    1 source opened, 1 output written
  image   keep    0 sources opened, 1 output written
verdict: clean
repeat:
END
expect_output 0 --redo image stages.json <<'END'
image built

The build succeeded.
Stages:
  kernel  keep    left out
  image   keep    0 sources opened, 0 outputs written
verdict: clean
repeat:
END

staged_case 'a late edit' "$kernel" 'cat src/a.c > out/apps/a.o; echo new > src/a.c' "$image"
expect_output 1 --redo apps stages.json <<'END'

The build stopped short.
Edited too late:
  src/a.c: changed after it was first opened [apps]
Stages:
  kernel  keep    left out
  apps    repeat  1 source opened, 1 output written
  image   repeat  not run
verdict: mixed
repeat: apps image
END

staged_case 'a stage that fails' 'cat linux/main.c > out/kernel/main.o; exit 7' "$apps" "$image"
expect_output 4 --redo 'kernel image' stages.json <<'END'

Stage kernel failed with exit code 7.
Stages:
  kernel  repeat  1 source opened, 1 output written
  apps    keep    left out
  image   repeat  not run
verdict: clean
repeat: kernel image
END

staged_case 'an edit that is early for a redone stage, and after one that is left out' \
  "echo new > inc/board.h; $kernel" "$apps" "$image"
expect_output 3 --redo kernel stages.json <<'END'
kernel built
image built

The build succeeded.
In doubt:
  inc/board.h: changed and not opened while the stage ran, so it may have been skipped [apps]
Stages:
  kernel  keep    2 sources opened, 1 output written
  apps    repeat  left out
  image   repeat  0 sources opened, 0 outputs written
verdict: unknown
repeat: apps image
END
expect_started kernel image
expect_exit 0 --redo "$(sed -n 's/^repeat://p' stdout)" stages.json
expect_started apps image

staged_case 'the option is given twice, and a name starts with a dash' true true true
sed -i 's/"apps"/"-apps"/g' stages.json
expect_exit 0 --redo -apps --redo=kernel stages.json --
expect_started kernel -apps image

staged_case 'nothing runs after a mistake' "$kernel" "$apps" "$image"
expect_refusal 'no stage to redo called modules' --redo 'kernel modules' stages.json
expect_refusal --redo --redo kernel stages.json echo built
expect_refusal --redo --redo kernel stages.json -- echo built
for blank in '' '  ' "$(printf '\n\t')"; do
  expect_refusal --redo --redo "$blank" stages.json
  expect_refusal --redo --redo kernel --redo "$blank" stages.json
done
expect_refusal --redo --redo ' ' stages.json echo built

staged_case 'a stage that is to run and has no command line' "$kernel" "$apps" ''
expect_refusal '--redo needs "run" for image' --redo kernel stages.json

staged_case "after STAGES, the option is the command's" true true true
expect_exit 0 stages.json echo --redo kernel
expect_line '--redo kernel'

expect_exit 0 --help
grep -qF -- '--redo NAMES' stdout || give_up 'expected the option in the help'

start_case 'a new mode and an edit, for sources of stages that are left out' \
  linux/main.c inc/board.h src/a.c www/index.cgi <<'END'
{"stages": [
  {"name": "kernel", "inputs": ["linux", "inc"],
   "run": "chmod +x www/index.cgi; echo new > inc/board.h; cat inc/board.h"},
  {"name": "apps", "inputs": ["src", "inc"]},
  {"name": "web", "inputs": ["www"]},
  {"name": "image", "from": ["kernel", "apps", "web"], "run": "echo image built"}]}
END
expect_output 3 --redo kernel stages.json <<'END'
new
image built

The build succeeded.
In doubt:
  inc/board.h: changed and not opened while the stage ran, so it may have been skipped [apps]
Stages:
  kernel  keep    1 source opened, 0 outputs written
  apps    repeat  left out
  web     keep    left out
  image   repeat  0 sources opened, 0 outputs written
verdict: unknown
repeat: apps image
END

start_case 'an earlier stage is built from a later one, unless it generates those files itself' \
  src/a.c src/gen/z.h lib/z.c <<'END'
{"stages": [
  {"name": "apps", "inputs": ["src"], "run": "echo apps built"},
  {"name": "tools", "inputs": ["src"], "generated": ["src/gen"], "run": "echo tools built"},
  {"name": "libs", "inputs": ["lib"], "outputs": ["src/gen"], "run": "echo libs built"}]}
END
expect_output 0 --redo libs stages.json <<'END'
apps built
libs built

The build succeeded.
Stages:
  apps   keep    0 sources opened, 0 outputs written
  tools  keep    left out
  libs   keep    0 sources opened, 0 outputs written
verdict: clean
repeat:
END

start_case 'a pattern for files makes an input that is a file or is missing, but not a folder' \
  src/a.c main.d init.d/rc <<'END'
{"stages": [
  {"name": "deps", "inputs": ["src"], "generated": ["*.d"], "run": "echo deps built"},
  {"name": "file", "inputs": ["main.d"], "run": "echo file built"},
  {"name": "folder", "inputs": ["init.d"], "run": "echo folder built"},
  {"name": "missing", "inputs": ["new.d"], "run": "echo missing built"}]}
END
expect_output 0 --redo deps stages.json <<'END'
deps built
file built
missing built

The build succeeded.
Stages:
  deps     keep    0 sources opened, 0 outputs written
  file     keep    0 sources opened, 0 outputs written
  folder   keep    left out
  missing  keep    0 sources opened, 0 outputs written
verdict: clean
repeat:
END
