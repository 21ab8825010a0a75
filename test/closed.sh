#!/bin/sh
# Tests inputs below a folder that can be entered but not listed, with the real kernel.
set -eu
. "$(dirname "$0")/helpers"

mkdir -m 311 probe
if ls probe > /dev/null 2>&1; then  # Root has to give up its right to list any folder.
  rmdir probe
  limited='setpriv --bounding-set=-dac_override,-dac_read_search'
  if [ $# = 0 ] && $limited true; then exec $limited sh "$0" limited; fi
  echo "no folder can be closed to this user" > "$SKIP_FILE"
  exit 0
fi
trap 'chmod -R u+r "$top"' EXIT

# sdk_scenario TITLE KERNEL APPS: the apps are fed by sdk/inc, and sdk is closed.
sdk_scenario() {
  title=$1
  cd "$(mktemp -d "$top/case.XXXXXX")"
  mkdir -p linux sdk/inc sdk/next
  echo old > sdk/inc/s.h
  echo new > sdk/next/s.h
  chmod 311 sdk
  cat > stages.json <<END
{"stages": [{"name": "kernel", "inputs": ["linux"], "run": "cd sdk; $2"},
            {"name": "apps", "inputs": ["sdk/inc"], "run": "cd sdk; $3"}]}
END
}

swap='mv inc prev; mv next inc'
put_back='mv inc next; mv prev inc'

sdk_scenario 'an input that is swapped and put back' \
  true "cat inc/s.h; $swap; cat inc/s.h; sleep 1; $put_back"
expect_exit 1 stages.json
expect_line '  sdk/inc/s.h: changed after it was first opened [apps]'
expect_line 'repeat: apps'
