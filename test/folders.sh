#!/bin/sh
# Tests folders that appear, move and go during the build, with the real kernel.
set -eu
. "$(dirname "$0")/helpers"

firmware_case 'an early edit in a new folder'
expect_verdict clean '' 'mkdir rootfs/etc; watched rootfs/etc; echo 1 > rootfs/etc/a; cat rootfs/etc/a'

firmware_case 'a late edit in a new folder'
expect_verdict mixed image '
  mkdir rootfs/etc; watched rootfs/etc; echo 1 > rootfs/etc/a; cat rootfs/etc/a; echo 2 > rootfs/etc/a'

firmware_case 'a source folder that fills before it is watched'
expect_verdict unknown image 'paused sh -c "mkdir rootfs/etc; echo 1 > rootfs/etc/a"'
expect_line '  rootfs/etc: appeared and changed before it could be watched [image]'

firmware_case 'a source that comes and goes before its folder is watched'
if [ "$(stat -c %W .)" != 0 ]; then  # Only a disk that keeps times of creation can show this.
  expect_verdict unknown image '
    paused sh -c "mkdir rootfs/etc; sleep 0.1; echo 1 > rootfs/etc/a; cat rootfs/etc/a; rm rootfs/etc/a"'
fi

firmware_case 'a folder that is replaced before it is watched'
expect_verdict unknown image 'paused sh -c "mkdir rootfs/etc; rmdir rootfs/etc; mkdir rootfs/etc"'

firmware_case 'an output tree that is made afresh'
expect_verdict clean '' '
  rm -r out; watched .; mkdir -p out/apps; watched out/apps
  paused sh -c "mkdir -p out/kernel/net; cat linux/net/ip.c > out/kernel/net/ip.o"
  cat apps/httpd.c > out/apps/httpd; cat out/apps/httpd'
expect_line '  kernel  keep    1 source opened, 1 output written'

firmware_case 'a used folder that is moved away and back'
expect_verdict mixed 'apps image' 'cat apps/httpd.c; mv apps away; mv away apps'

firmware_case 'an unused folder that is moved away'
expect_verdict unknown 'apps image' 'mv apps away; cat away/httpd.c; echo new > away/httpd.c'
[ "$(grep '^  apps[/:]' stdout)" = \
  '  apps/httpd.c: changed and never opened, so the build may have skipped it [apps]' ] ||
  give_up 'expected just that doubt'

firmware_case 'a folder above a used file is moved'
expect_verdict mixed image 'echo 1 > out/apps/httpd; cat out/apps/httpd; mv out out.old'

firmware_case 'a folder that is moved in'
mkdir etc
echo 1 | tee etc/a > etc/b
expect_verdict unknown image 'mv etc rootfs; watched rootfs/etc; cat rootfs/etc/a'
expect_line '  rootfs/etc: appeared and changed before it could be watched [image]'
expect_unopened rootfs/etc/b image
[ "$(grep -c 'never opened' stdout)" = 1 ] || give_up 'expected one unopened source'

firmware_case 'an unused folder that is swapped for another in one step, and then edited where it went'
cp -r apps spare
expect_verdict unknown 'apps image' "$exchange spare apps; cat spare/httpd.c; echo new > spare/httpd.c"
expect_line '  apps: appeared and changed before it could be watched [apps]'

firmware_case 'an ignored folder'
expect_verdict clean '' 'paused sh -c "mkdir apps/.git; cd apps/.git; echo 1 > a; cat a; echo 2 > a"'

for pattern in 'linux/gen/**' 'linux/gen/*' '**/gen/**/*'; do
  for key in generated ignore; do
    firmware_case "a new folder whose contents are all in $key, as $pattern"
    sed -i "s|\"$key\": \[|&\"$pattern\", |" stages.json
    expect_verdict clean '' 'paused sh -c "mkdir -p linux/gen/asm; echo 1 > linux/gen/asm/a.h"'
    expect_verdict mixed 'kernel apps image' '
      rm -r linux/gen; echo 1 > linux/gen; cat linux/gen; rm linux/gen'
  done
done

# nest.py TOP NAME SIZE makes folders down to a path of that size, and goes on beyond it.
cat > "$top/nest.py" <<'END'
import os, sys, time
top, name, size = sys.argv[1], os.fsencode(sys.argv[2]), int(sys.argv[3])
os.chdir(top)
while size - len(os.getcwdb()) > 250:
    os.mkdir(name * 200)
    os.chdir(name * 200)
for step in [name * (size - len(os.getcwdb()) - 1), name, name]:
    time.sleep(0.05)
    os.mkdir(step)
    os.chdir(step)
END
for size in 4094 4095 4096; do
  for name in d "$(printf '\377')"; do
    firmware_case "folders that go on beyond a path of $size bytes"
    expect_verdict clean '' "python3 '$top/nest.py' out/kernel $name $size"
    expect_verdict clean '' true
    expect_verdict unknown 'apps image' "python3 '$top/nest.py' out/apps $name $size"
    grep -aq "^  out/apps/.*: couldn't be watched \[apps, image]$" stdout || give_up 'expected that doubt'
    rm -r out/kernel/* out/apps/*
  done
done

firmware_case 'a folder whose name is not text'
mkdir "rootfs/$(printf 'a\377')"
echo old > "rootfs/$(printf 'a\377')/motd"
expect_verdict clean '' 'cat rootfs/a*/motd'
expect_verdict mixed image 'for file in rootfs/a*/motd; do cat "$file"; echo new > "$file"; done'

start_case 'a late edit in a folder whose name fits a pattern for files' \
  src/init.d/rc src/init.d/a.d <<'END'
{"stages": [{"name": "apps", "inputs": ["src"], "generated": ["src/**/*.d"],
  "run": "cat src/init.d/rc src/init.d/a.d; echo new > src/init.d/rc; echo new > src/init.d/a.d"}]}
END
expect_output 1 stages.json <<'END'
old
old

The build succeeded.
Edited too late:
  src/init.d/rc: changed after it was first opened [apps]
Stages:
  apps  repeat  1 source opened, 1 output written
verdict: mixed
repeat: apps
END

start_case 'the same in ignore, beside patterns that do match folders' \
  src/init.d/rc src/a.d src/app.dir/flags src/build-arm/log <<'END'
{"stages": [{"name": "apps", "inputs": ["src"], "generated": ["src/**/*.dir/", "src/build-*"],
  "run": "for f in src/init.d/rc src/a.d src/app.dir/flags src/build-arm/log; do cat $f; echo new > $f; done"}],
 "ignore": ["**/*.{o,d}"]}
END
expect_output 1 stages.json <<'END'
old
old
old
old

The build succeeded.
Edited too late:
  src/init.d/rc: changed after it was first opened [apps]
Stages:
  apps  repeat  1 source opened, 2 outputs written
verdict: mixed
repeat: apps
END

start_case 'folders that are moved away from a running stage, and from one that has yet to start' \
  linux/net/ip.c linux/net/tcp.c src/a.c src/ssh/main.c <<'END'
{"stages": [
  {"name": "kernel", "inputs": ["linux"], "run": "cat linux/net/ip.c; mv linux/net away; mv src/ssh gone"},
  {"name": "apps", "inputs": ["src"], "run": "cat src/a.c"}]}
END
expect_output 1 stages.json <<'END'
old
old

The build succeeded.
Edited too late:
  linux/net/ip.c: changed after it was first opened [kernel]
In doubt:
  linux/net/tcp.c: changed and not opened while the stage ran, so it may have been skipped [kernel]
Stages:
  kernel  repeat  1 source opened, 0 outputs written
  apps    keep    1 source opened, 0 outputs written
verdict: mixed
repeat: kernel
END

start_case 'no choice in braces matches a folder, if one of them is for files' \
  src/a.o src/tmp/a.c src/lib/tmp <<'END'
{"stages": [{"name": "apps", "inputs": ["src"],
  "run": "for f in src/a.o src/tmp/a.c src/lib/tmp; do cat $f; echo new > $f; done"}],
 "ignore": ["**/{*.o,tmp}"]}
END
expect_output 1 stages.json <<'END'
old
old
old

The build succeeded.
Edited too late:
  src/tmp/a.c: changed after it was first opened [apps]
Stages:
  apps  repeat  1 source opened, 0 outputs written
verdict: mixed
repeat: apps
END

incremental_case 'folders that are nested beyond the longest path in an output tree'
expect_output 0 stages.json sh -c '
  cat src/a.c > out/a.o
  deep=out; for i in $(seq 500); do deep=$deep/confdir3; done
  mkdir -p $deep; sleep 1; rm -r out/confdir3' <<'END'

The build succeeded.
Stages:
  kernel  keep    0 sources opened, 0 outputs written
  apps    keep    1 source opened, 1 output written
  image   keep    0 sources opened, 0 outputs written
verdict: clean
repeat:
END
