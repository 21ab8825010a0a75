#!/bin/sh
# Tests edits that an incremental build never opens, and so may have skipped, with the real kernel.
set -eu
. "$(dirname "$0")/helpers"

incremental_case 'a source that is skipped and then edited'
expect_output 3 stages.json sh -c '
  test src/a.c -nt out/a.o; echo new > src/a.c; echo new > src/b.c; cat src/b.c > out/b.o' <<'END'

The build succeeded.
Edited before first use:
  src/b.c
In doubt:
  src/a.c: changed and never opened, so the build may have skipped it [apps]
Stages:
  kernel  keep    0 sources opened, 0 outputs written
  apps    repeat  1 source opened, 1 output written
  image   repeat  0 sources opened, 0 outputs written
verdict: unknown
repeat: apps image
END

incremental_case 'unopened sources that are put back, removed and added, in a build that fails'
expect_output 3 stages.json sh -c '
  echo new > src/a.c; echo old > src/a.c; rm src/b.c; echo new > src/c.c; exit 7' <<'END'

The build failed with exit code 7.
In doubt:
  src/a.c: changed and never opened, so the build may have skipped it [apps]
  src/b.c: changed and never opened, so the build may have skipped it [apps]
  src/c.c: changed and never opened, so the build may have skipped it [apps]
Stages:
  kernel  keep    0 sources opened, 0 outputs written
  apps    repeat  0 sources opened, 0 outputs written
  image   repeat  0 sources opened, 0 outputs written
verdict: unknown
repeat: apps image
END

incremental_case 'an unopened edit beside a late one'
expect_output 1 stages.json sh -c '
  cat linux/main.c > linux/main.o; echo new > linux/main.c; echo new > src/a.c' <<'END'

The build succeeded.
Edited too late:
  linux/main.c: changed after it was first opened [kernel]
In doubt:
  src/a.c: changed and never opened, so the build may have skipped it [apps]
Stages:
  kernel  repeat  1 source opened, 1 output written
  apps    repeat  0 sources opened, 0 outputs written
  image   repeat  0 sources opened, 0 outputs written
verdict: mixed
repeat: kernel apps image
END

start_case 'unopened files that are ignored, short-lived or generated' \
  src/a.c src/b.c staging/a.h <<'END'
{
  "stages": [
    {"name": "libs", "inputs": ["src"], "outputs": ["staging"], "generated": ["src/**/*.log"]},
    {"name": "apps", "inputs": ["staging"]}
  ],
  "ignore": ["**/*~"]
}
END
expect_output 0 stages.json sh -c '
  echo old > src/a.c~; echo new > src/a.tmp; mv src/a.tmp src/a.c; cat src/a.c > staging/a.h
  echo new > staging/unused.h; echo done > src/build.log; cat staging/a.h > image' <<'END'

The build succeeded.
Edited before first use:
  src/a.c
Stages:
  libs  keep    1 source opened, 3 outputs written
  apps  keep    1 source opened, 0 outputs written
verdict: clean
repeat:
END

incremental_case 'a source that is used by a hard link in an unwatched folder, and then replaced'
expect_output 3 stages.json sh -c '
  mkdir stage; ln src/a.c stage/a.c; cat stage/a.c > out/a.o
  echo new > new.c; mv new.c src/a.c' <<'END'

The build succeeded.
In doubt:
  src/a.c: changed and never opened, so the build may have skipped it [apps]
Stages:
  kernel  keep    0 sources opened, 0 outputs written
  apps    repeat  0 sources opened, 1 output written
  image   repeat  0 sources opened, 0 outputs written
verdict: unknown
repeat: apps image
END
