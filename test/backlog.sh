#!/bin/sh
# Tests events that are lost after the kernel has queued them, on their way through src/inotify.c.
set -eu
. "$(dirname "$0")/helpers"

cc -shared -fPIC -o faults.so "$(dirname "$0")/faults.c" -ldl
export LD_PRELOAD="$top/faults.so"

firmware_case 'no call fails'
expect_verdict clean '' 'cat rootfs/motd'

for call in ioctl read realloc; do
  firmware_case "one $call fails, and the build goes on quietly"
  expect_verdict unknown 'kernel apps image' "
    : > fail-$call"'
    for _ in $(seq 200); do
      [ -e fail-* ] || break
      cat rootfs/motd; sleep 0.05
    done
    test ! -e fail-*
    cat Makefile; sleep 0.2; cat Makefile'
  expect_line '  /: the kernel dropped events (see fs.inotify.max_queued_events) [kernel, apps, image]'
done
