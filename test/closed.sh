#!/bin/sh
# Tests inputs below a folder that can be entered but not listed, with the real kernel.
set -eu
. "$(dirname "$0")/helpers"

mkdir -m 311 probe
if ls probe > /dev/null 2>&1; then  # Root has to give up its right to list any folder.
  rmdir probe
  limited='setpriv --bounding-set=-dac_override,-dac_read_search'
  if [ $# = 0 ] && $limited true; then exec $limited sh "$0" limited; fi
  echo "no folder can be closed to this user" > "$SKIP_FILE"
  exit 0
fi
trap 'chmod -R u+r "$top"' EXIT

# sdk_case TITLE KERNEL APPS: the apps are fed by sdk/inc, and sdk is closed.
sdk_case() {
  start_case "$1" linux/ sdk/inc/s.h sdk/next/ <<END
{"stages": [{"name": "kernel", "inputs": ["linux"]$(run_key "cd sdk; $2")},
            {"name": "apps", "inputs": ["sdk/inc"]$(run_key "cd sdk; $3")}]}
END
  echo new > sdk/next/s.h
  chmod 311 sdk
}

swap='mv inc prev; mv next inc'
put_back='mv inc next; mv prev inc'

sdk_case 'an input that is swapped and put back' \
  true "cat inc/s.h; $swap; cat inc/s.h; sleep 1; $put_back"
expect_exit 1 stages.json
expect_line '  sdk/inc/s.h: changed after it was first opened [apps]'
expect_line 'repeat: apps'

# Each of these puts another folder, with the new header, in the place of inc.
for change in "$swap" "$exchange next inc" 'rm -r inc; mv next inc' 'rm -f inc/*; mv -T next inc'; do
  for closed in sdk '. sdk'; do
    sdk_case "$change, while the stage runs, with $closed closed" true "cat inc/s.h; $change"
    chmod 311 $closed
    expect_exit 1 stages.json
    expect_line 'repeat: apps'
  done

  sdk_case "$change, above the input" true "cat inc/s.h; $change"
  sed -i 's|"sdk/inc"|"sdk/inc/s.h"|' stages.json
  expect_exit 1 stages.json

  sdk_case "$change, before the stage starts" "cat inc/s.h; $change" 'cat inc/s.h'
  expect_exit 0 stages.json

  sdk_case "$change, before the stage starts, and a late edit" "$change" 'cat inc/s.h; echo 1 > inc/s.h'
  expect_exit 1 stages.json

  sdk_case "$change, for a stage that is left out" "$change" true
  expect_exit 3 --redo kernel stages.json
  expect_line 'repeat: apps'

  sdk_case "$change, for an input that was empty" true true
  rm sdk/inc/s.h
  expect_verdict unknown apps "cd sdk; $change; cat inc/s.h; echo 1 > inc/s.h"
  expect_line "  sdk/inc: couldn't be watched [apps]"
done

sdk_case 'a swap that is over before the program hears of it' true true
expect_verdict unknown apps "cd sdk; paused sh -c '$swap; cat inc/s.h; $put_back'; cat inc/s.h"

sdk_case 'an untouched build, while other things come and go in the closed folders' \
  true 'cat inc/s.h; mv next other; mkdir new ../new; touch notes ../notes; rm -r other; cat inc/s.h'
chmod 311 .
expect_exit 0 stages.json
if grep -q warning stderr; then give_up 'expected no warning'; fi

sdk_case 'an output that feeds no stage is made afresh in a closed folder' \
  'rm -r next; mkdir next' 'cat inc/s.h'
sed -i 's|\["linux"]|&, "outputs": ["sdk/next"]|' stages.json
expect_exit 0 stages.json
