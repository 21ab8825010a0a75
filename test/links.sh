#!/bin/sh
# Tests symbolic and hard links among the sources, with the real kernel.
set -eu
. "$(dirname "$0")/helpers"

firmware_case 'a source that is used through a link'
ln -s net/ip.c linux/alias.c
ln -s . linux/self
ln -s loop linux/loop
ln -s ../out/kernel rootfs/boot
expect_verdict clean '' 'cat linux/self/alias.c'
expect_verdict mixed 'kernel apps image' 'cat linux/self/alias.c; echo new > linux/net/ip.c'

firmware_case 'a link that is pointed elsewhere'
echo other > rootfs/other
ln -s motd rootfs/issue
expect_verdict unknown image 'cat rootfs/issue; ln -sf other rootfs/issue'
expect_unseen_uses rootfs/issue image
expect_unopened rootfs/issue image

firmware_case "an editor's lock, which is a link to nothing"
expect_verdict clean '' 'ln -s me@here.1 "apps/.#httpd.c"; sleep 0.2; rm "apps/.#httpd.c"'

firmware_case "a link that leaves its stage's inputs"
ln -s ../apps rootfs/src
expect_verdict unknown image true
expect_error "warning: rootfs/src: leads outside the stage's inputs"
sed -i 's|"ignore": \[|&"rootfs/src", |' stages.json
expect_verdict clean '' true

firmware_case "a link that comes back to its stage's inputs by a link outside them"
echo other > rootfs/other
ln -s rootfs/motd hop
ln -s ../hop rootfs/issue
expect_verdict unknown image 'cat rootfs/issue; ln -sf rootfs/other hop'
sed -i 's|"ignore": \[|&"hop", |' stages.json
expect_verdict clean '' 'cat rootfs/issue'

firmware_case 'a link whose target appears during the build'
ln -s ../notes rootfs/notes
expect_verdict unknown image 'echo 1 > notes'

firmware_case 'a link that begins to work during the build, and is then replaced'
ln -s ../out/kernel/vmlinux rootfs/boot
expect_verdict unknown image '
  echo 1 > out/kernel/vmlinux; cat rootfs/boot; rm rootfs/boot; echo 2 > rootfs/boot'
expect_unseen_uses rootfs/boot image

for arrival in 'mkdir linux/v2' 'mkdir v2; mv v2 linux'; do
  firmware_case "a short-lived link to a folder that comes by $arrival"
  expect_verdict unknown 'kernel apps image' "
    ln -s v2 linux/current; sleep 1; $arrival; watched linux/v2
    echo 1 > linux/v2/a.c; cat linux/current/a.c; rm linux/current"
  expect_unseen_uses linux/current kernel
done

firmware_case 'an input that is a link'
mv apps apps-1
cp -r apps-1 apps-2
ln -s apps-1 apps
expect_verdict clean '' 'cat apps/httpd.c'
expect_verdict mixed 'apps image' 'cat apps/httpd.c; echo new > apps-1/httpd.c'
expect_verdict unknown 'apps image' 'ln -sfn apps-2 apps; cat apps/httpd.c; ln -sfn apps-1 apps'
expect_unseen_uses apps apps

firmware_case 'a link that appears above an input'
mv out scratch
expect_verdict unknown image '
  ln -s scratch out; echo 1 > out/apps/httpd; cat out/apps/httpd; echo 2 > out/apps/httpd'

firmware_case 'a source that is used through a hard link'
ln rootfs/motd staged
expect_verdict clean '' 'cat staged'
expect_verdict unknown image 'cat staged; sleep 0.1; echo new > rootfs/motd'
expect_unseen_uses rootfs/motd image
expect_verdict unknown image 'ln Makefile copy; cat copy; sleep 0.1; echo new > Makefile'
expect_unseen_uses Makefile image

firmware_case 'sources that are staged by hard links in an output tree'
expect_verdict unknown 'apps image' '
  cp -al apps out/kernel/staged; watched out/kernel/staged; cat out/kernel/staged/httpd.c
  rm -r out/kernel/staged; echo new > apps/httpd.c'
expect_unseen_uses apps/httpd.c apps
expect_verdict unknown 'apps image' '
  ln apps/httpd.c out/kernel; cat out/kernel/httpd.c
  watched out/kernel; echo new > new; mv new apps/httpd.c'
expect_unseen_uses apps/httpd.c apps

firmware_case 'a new source that gets the inode of a file that had hard links'
expect_verdict clean '' '
  echo 1 > linux/a.o; ln linux/a.o linux/b.o; watched linux; rm linux/a.o linux/b.o
  echo 1 > linux/new.c; watched linux; echo 2 >> linux/new.c; cat linux/new.c'

firmware_case 'a link that takes the place of a new folder before it is watched'
expect_verdict unknown image 'paused sh -c "mkdir rootfs/etc; rmdir rootfs/etc; ln -s ../apps rootfs/etc"'
expect_line '  rootfs/etc: appeared and changed before it could be watched [image]'

firmware_case 'a list of stages that is a link'
mkdir elsewhere
ln -s ../stages.json elsewhere/list.json
expect_exit 1 elsewhere/list.json sh -c 'cat Makefile; echo new > Makefile'
expect_line 'repeat: image'

start_case 'an output that the build makes a link into the sources' linux/include/k.h out/ <<'END'
{"stages": [
  {"name": "kernel", "inputs": ["linux"], "outputs": ["out/include"],
   "run": "ln -sfn ../linux/include out/include; cat linux/include/k.h"},
  {"name": "image", "from": ["kernel"], "run": "echo new >> linux/include/k.h"}]}
END
expect_output 1 stages.json <<'END'
old

The build succeeded.
Edited too late:
  linux/include/k.h: changed after it was first opened [kernel]
Stages:
  kernel  repeat  1 source opened, 1 output written
  image   repeat  0 sources opened, 0 outputs written
verdict: mixed
repeat: kernel image
END
for arguments in stages.json 'stages.json echo built' '--redo image stages.json'; do
  expect_refusal out/include $arguments
done

title='the same link in generated, as the refusal advises'
sed -i 's/"outputs"/"generated"/' stages.json
expect_exit 1 stages.json
expect_line '  linux/include/k.h: changed after it was first opened [kernel]'

start_case "links to a source, an earlier stage's output, an ignored file and another stage's input" \
  linux/main.c out/vmlinux src/a.c docs/guide <<'END'
{"stages": [
  {"name": "kernel", "inputs": ["linux"], "outputs": ["out"],
   "run": "ln -s a.c src/alias.c; ln -s ../out/vmlinux src/boot; ln -s ../docs/guide src/guide; ln -s ../linux src/os"},
  {"name": "apps", "inputs": ["src"], "from": ["kernel"], "run": "cat src/alias.c"}],
 "ignore": ["docs"]}
END
expect_output 3 stages.json <<'END'
old

The build succeeded.
In doubt:
  src/os: leads outside the stage's inputs (list its target, or ignore it) [apps]
Stages:
  kernel  keep    0 sources opened, 0 outputs written
  apps    repeat  1 source opened, 0 outputs written
verdict: unknown
repeat: apps
END

incremental_case 'a source that gets a hard link in an unwatched folder, and is then saved and opened'
expect_output 3 stages.json sh -c '
  mkdir stage; ln src/a.c stage/a.c; cat stage/a.c > out/a.o
  echo new > src/a.c; cat src/a.c > out/b.o' <<'END'

The build succeeded.
Edited before first use:
  src/a.c
In doubt:
  src/a.c: changed, and as a link it can be used without being seen [apps]
Stages:
  kernel  keep    0 sources opened, 0 outputs written
  apps    repeat  1 source opened, 2 outputs written
  image   repeat  0 sources opened, 0 outputs written
verdict: unknown
repeat: apps image
END

incremental_case 'a short-lived link whose target is renamed into place'
expect_output 3 stages.json sh -c '
  ln -s t.c src/l.c; sleep 1; echo new > new.c; mv new.c src/t.c
  cat src/l.c > out/l.o; sleep 1; rm src/l.c' <<'END'

The build succeeded.
Edited before first use:
  src/t.c
In doubt:
  src/l.c: changed, and as a link it can be used without being seen [apps]
Stages:
  kernel  keep    0 sources opened, 0 outputs written
  apps    repeat  1 source opened, 1 output written
  image   repeat  0 sources opened, 0 outputs written
verdict: unknown
repeat: apps image
END
