#!/bin/sh
# Tests the rules of SPEC.md and the command line, with the real kernel.
set -eu
. "$(dirname "$0")/helpers"

firmware_case 'a quiet build'
expect_verdict clean '' 'cat linux/main.c linux/net/ip.c include/board.h > out/kernel/vmlinux'
expect_line '  kernel  keep    3 sources opened, 1 output written'

firmware_case 'edits before the first use'
expect_verdict clean '' '
  cat linux/main.c
  echo new > linux/net/ip.c; echo newer >> linux/net/ip.c
  echo new > apps/.saving; mv apps/.saving apps/httpd.c
  cat linux/net/ip.c apps/httpd.c'
expect_line '  linux/net/ip.c'
expect_line '  apps/httpd.c'

firmware_case 'an edit after the first use'
expect_verdict mixed 'apps image' 'cat apps/httpd.c; echo new >> apps/httpd.c'
expect_line '  apps/httpd.c: changed after it was first opened [apps]'

firmware_case 'a reverted edit'
cp -p linux/net/ip.c saved
expect_verdict mixed 'kernel apps image' '
  cat linux/net/ip.c; echo new > linux/net/ip.c; cp -p saved linux/net/ip.c'

for edit in 'echo new > new; mv new Makefile' 'rm Makefile' 'mv Makefile gone' 'truncate -s 1 Makefile'; do
  firmware_case "a late edit by $edit"
  expect_verdict mixed image "cat Makefile; $edit"
done

firmware_case 'an edit while the build has the file open'
expect_verdict mixed image 'exec 3< rootfs/motd; echo new >> rootfs/motd; cat <&3'

firmware_case 'a write to a file that has been replaced already'
expect_verdict clean '' '
  exec 3>> rootfs/motd; echo early >&3
  echo new > new; mv new rootfs/motd; cat rootfs/motd; echo late >&3'

firmware_case 'edits to files that are never opened'
expect_verdict unknown 'apps image' 'echo new > apps/.saving; mv apps/.saving apps/httpd.c; rm rootfs/motd'
expect_unopened apps/httpd.c apps
expect_unopened rootfs/motd image
[ "$(grep -c 'never opened' stdout)" = 2 ] || give_up 'expected two edits'

firmware_case 'a change of mode or time'
expect_verdict clean '' 'chmod +x apps/httpd.c; touch linux/main.c; : >> Makefile'
expect_verdict clean '' 'chmod +x rootfs/motd; touch Makefile; cat rootfs/motd Makefile'
expect_verdict unknown image 'cat rootfs/motd; sleep 0.1; chmod -x rootfs/motd'
expect_line '  rootfs/motd: changed with no write reported [image]'

firmware_case 'an opening for writing after the first use'
expect_verdict unknown image 'cat rootfs/motd; : <> rootfs/motd'
expect_line '  rootfs/motd: open for writing after it was first opened [image]'

firmware_case 'a reader whose opening is merged with the one that a save goes through'
expect_verdict unknown image '
  overlap() {
    exec 3< rootfs/motd 4>> rootfs/motd
    echo new >&4; cat <&3; echo newer >&4
    exec 4>&-; cat rootfs/motd; cat Makefile; exec 3<&-
  }
  paused overlap'
expect_line '  rootfs/motd: changed around the time it was first opened [image]'

firmware_case 'a write through a mapping'
expect_verdict unknown image "cat rootfs/motd; $write_mapped rootfs/motd"
expect_verdict clean '' "$write_mapped rootfs/motd; cat rootfs/motd"
expect_verdict unknown image "sleep 0.1; $write_mapped rootfs/motd"
expect_unopened rootfs/motd image

firmware_case 'a write that has no event here, with the bytes and the time put back'
cp -p rootfs/motd saved
ln rootfs/motd elsewhere
expect_verdict unknown image 'cat rootfs/motd; sleep 0.1; echo new > elsewhere; cp -p saved elsewhere'

firmware_case 'generated files'
expect_verdict clean '' '
  for file in linux/net/ip.o out/kernel/vmlinux; do echo 1 > $file; cat $file; echo 2 > $file; done
  echo 1 > include/version.h; cat include/version.h'

for key in generated ignore; do
  firmware_case "a source whose name fits a pattern for folders in $key"
  mkdir linux/build-arm
  echo old | tee linux/build.sh > linux/build-arm/a.c
  sed -i "s|\"$key\": \[|&\"linux/build*/\", |" stages.json
  expect_verdict clean '' 'cat linux/build-arm/a.c; echo new > linux/build-arm/a.c'
  expect_verdict mixed 'kernel apps image' 'cat linux/build.sh; echo new > linux/build.sh'
done

firmware_case 'a generated file that feeds another stage'
expect_verdict mixed image 'echo 1 > out/apps/httpd; cat out/apps/httpd; echo 2 > out/apps/httpd'

start_case "an input that is one of another stage's source files" linux/main.c linux/net/ip.c <<'END'
{"stages": [
  {"name": "kernel", "inputs": ["linux"], "generated": ["linux/**/*.o"]},
  {"name": "manual", "inputs": ["linux/main.c"]}]}
END
expect_verdict mixed kernel 'cat linux/net/ip.c; echo new > linux/net/ip.c'

firmware_case 'a name that is not text'
expect_verdict mixed image 'file=rootfs/$(printf "a\377\nb"); echo 1 > "$file"; cat "$file"; rm "$file"'

firmware_case 'lost events'
expect_verdict unknown 'kernel apps image' '
  flood() { for _ in $(seq "$1"); do : < linux/main.c; done; }
  paused flood "$(cat /proc/sys/fs/inotify/max_queued_events)"'

firmware_case 'the end of the build is noticed while events keep coming'
cat > flood.py <<'END'
import os, time
while not os.path.exists("stop"):
    open("linux/main.c").close()
    time.sleep(0.00001)
open("stopped", "w").close()
END
timeout 60 python3 flood.py &
code=0
timeout 30 "$PROGRAM" stages.json sh -c 'cat Makefile; echo new > Makefile; sleep 0.3' \
  > stdout 2> stderr || code=$?
: > stop
wait
[ $code = 1 ] && [ -e stopped ] || give_up "expected exit code 1, but got $code"

firmware_case 'the build keeps its arguments and streams'
echo typed | expect_exit 0 stages.json -- sh -c 'cat; echo "$1" >&2' sh '--help me'
expect_line typed
expect_error '--help me'

firmware_case 'a failed build'
expect_exit 4 stages.json sh -c 'exit 7'
expect_line 'The build failed with exit code 7.'
expect_line 'verdict: clean'
expect_exit 1 stages.json sh -c 'cat Makefile; echo > Makefile; kill -KILL $$'
expect_line 'The build was killed by signal 9.'

firmware_case 'nothing runs after a mistake'
expect_exit 2 stages.json
expect_error 'a command is needed'
expect_exit 2 stages.json no-such-program
expect_error "can't run no-such-program"
expect_exit 2 missing.json touch ran
expect_error 'missing.json: no such file or folder'
sed 's|"outputs": \["out/apps"|"outputs": ["out/a*"|' stages.json > pattern.json
expect_exit 2 pattern.json touch ran
expect_error 'stage apps lists out/a* in "outputs", but patterns go in "generated"'
rm -r apps
expect_exit 2 stages.json touch ran
expect_error "apps, which doesn't exist"
test ! -e ran

start_case 'an input that its own stage wholly generates' src/a.c <<'END'
{"stages": [{"name": "apps", "inputs": ["src"], "generated": ["src/**"], "run": "echo apps built"}]}
END
expect_refusal generates stages.json

start_case 'a new mode before and after the first use, and an opening for writing, in a killed build' \
  linux/main.c src/a.c src/b.c <<'END'
{"stages": [{"name": "kernel", "inputs": ["linux"]}, {"name": "apps", "inputs": ["src"]}]}
END
expect_output 3 stages.json -- sh -c '
  chmod +x linux/main.c; cat linux/main.c src/a.c src/b.c; sleep 1
  chmod +x src/a.c; : <> src/b.c; kill -KILL $$' <<'END'
old
old
old

The build was killed by signal 9.
In doubt:
  src/a.c: changed with no write reported [apps]
  src/b.c: open for writing after it was first opened [apps]
Stages:
  kernel  keep    1 source opened, 0 outputs written
  apps    repeat  2 sources opened, 0 outputs written
verdict: unknown
repeat: apps
END
