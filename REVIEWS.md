# Reviews

## 2027-01-07, at bce8f2b
I ran the built program on the real kernel: stage by stage, with a COMMAND and with `--redo`. I tried
vim, `sed -i` and `git checkout`, 14 things done to a left-out stage's sources, odd names and links,
random changes to source and output trees, signals, `nohup`, 400 stages (7 s) and a copy of 100,000
sources (3 s). I didn't try mounts, closed folders or an overflow. None of the bugs needs `--redo`.

Each input below is a stages.json, run by `holdstill stages.json` in a new folder, after:

```sh
mkdir -p linux/include src/lib out
echo old | tee linux/main.c linux/include/k.h src/lib/z.c > /dev/null
```

### Bug 1: a late edit is called clean once an output is a link into the sources
```json
{"stages": [
  {"name": "kernel", "inputs": ["linux"], "outputs": ["out/include"],
   "run": "ln -sfn ../linux/include out/include; cat linux/include/k.h"},
  {"name": "image", "from": ["kernel"], "run": "echo new >> linux/include/k.h"}]}
```
Run it twice.

- **Right:** mixed both times, or else a doubt or a refusal. The header is written after its opening,
  and no stage generates it.
- **Seen:** the first run is mixed. The second says `verdict: clean`, keeps both stages and exits with
  0, with no warning. So does the same edit under a COMMAND.

### Bug 2: a stage that's built from a tainted one is kept if they list the same pattern
```json
{"stages": [
  {"name": "kernel", "inputs": ["linux"], "generated": ["**/*.o"],
   "run": "cat linux/main.c > out/main.o"},
  {"name": "image", "inputs": ["src", "out"], "generated": ["**/*.o"],
   "run": "cat out/main.o > image; echo new > linux/main.c"}]}
```
- **Right:** `repeat: kernel image`. NOTES.md says that a stage is built from any other whose patterns
  could match in one of its input folders, and here the image really reads the kernel's object.
- **Seen:** `repeat: kernel`. Then `--redo kernel` leaves the image out, and is clean with exit code
  0, while `image` holds `old` and `out/main.o` holds `new`.

src/plan.tests expects this of two stages that declare the same single file, so it may be half meant.
Neither README.md nor NOTES.md has the exception.

### Bug 3: SIGTERM and SIGHUP don't stop a stage's `make`
```json
{"stages": [{"name": "kernel", "inputs": ["linux"], "run": "make -C linux"}]}
```
First run `printf 'all:\n\tsleep 3\n\ttouch late\n' > linux/Makefile`. A second after starting
holdstill, send either signal to it alone, by `kill`. Here `sh` is dash.

- **Right:** `make` stops. NOTES.md says that both signals are passed on to the build, and it does
  stop with `holdstill stages.json make -C linux`.
- **Seen:** the report says `Stage kernel was killed by signal 15.` and the program exits, but `make`
  builds on unwatched, and writes `linux/late`. A `--redo` would run beside it in the same tree.

### Bug 4: a folder that's replaced by a link before its stage starts is held against the stage
```json
{"stages": [
  {"name": "kernel", "inputs": ["linux"], "run": "mv src/lib src/lib-1; ln -s lib-1 src/lib; sleep 1"},
  {"name": "apps", "inputs": ["src"], "run": "cat src/lib/z.c"}]}
```
- **Right:** clean, by rule 8 in NOTES.md. The edit ends a second before the apps start, and the link
  stays among their inputs.
- **Seen:** unknown and `repeat: apps`, for `src/lib/z.c: changed with no write reported [apps]`.

### Bug 5: clearing away a folder of links in an output tree can make an untouched build unknown
```json
{"stages": [{"name": "apps", "inputs": ["src"], "outputs": ["out"],
             "run": "mv out/bin out/old; rm -r out/old"}]}
```
Before each run:
`mkdir out/bin; echo x > out/bin/busybox; for i in $(seq 300); do ln -s busybox out/bin/l$i; done`.

- **Right:** clean. No source changed, and NOTES.md says that nothing was lost if such a folder feeds
  no stage.
- **Seen:** in 10 runs of 30, unknown and `repeat: apps`, for `out/old: couldn't be watched [apps]`.
  With plain files in place of the links, all 30 were clean.

### For the owner to decide
README.md or NOTES.md names each of these gaps. I tried them, and each gave clean.

- **An edit between two runs.** Change a shared header after a build, and run `--redo kernel`. The
  image has a new kernel and old apps.
- **`--redo` without cleaning.** After a mixed build, `make` took the old object for up to date, and
  the image was built from it. The report's only hint is `0 sources opened, 0 outputs written`.
- **A generated file that's edited by hand,** such as a staged header, after the stage that it feeds
  has skipped it or been left out. This is the open question in NOTES.md.
- **A `grep` after an edit** passes for the stage's use of a source that it skipped.
- **Work left in the background** by the last stage can read a source that's then edited.
- **A link's target outside the inputs** can appear, be read, change, be read again and go.

## 2027-01-07, a second look, at 1c8638c
I looked where the review above didn't: closed folders, a real overflow, Ctrl-C and Ctrl-Z at a
terminal, what the build inherits, closed and full streams, patterns, 10,000 inputs that are files,
Go, Cargo and gcc, 25 ways of saving a file, and 1,200 random series of folder moves and swaps with
the program paused at random. I didn't try mounts. The five bugs below are new, and are numbered on
from those above.

The inputs are run as above, after the same two lines. For a closed folder, root has to put
`setpriv --bounding-set=-dac_override,-dac_read_search` before `holdstill`. Bugs 7 and 8 start from
this tree and list, in which ten stages share 100,000 sources:

```python
import json, os
for i in range(100000):
    os.makedirs(f"linux/{i // 15}", exist_ok=True)
    open(f"linux/{i // 15}/{i}.c", "w").close()
stages = [{"name": f"s{i}", "inputs": ["linux"], "run": "true"} for i in range(10)]
stages[0]["outputs"] = ["out"]
json.dump({"stages": stages}, open("stages.json", "w"))
```

### Bug 6: an input that's swapped and put back is called clean if the folder above it is closed
```json
{"stages": [{"name": "apps", "inputs": ["sdk/inc"],
  "run": "cd sdk; cat inc/s.h; mv inc prev; mv next inc; cat inc/s.h; sleep 1; mv inc next; mv prev inc"}]}
```
First run `mkdir -p sdk/inc sdk/next; echo old > sdk/inc/s.h; echo new > sdk/next/s.h; chmod 311 sdk`.
That's like a shared SDK whose owner lets others enter its folder, but not list it.

- **Right:** mixed, or at least unknown. The stage reads `old` and then `new` from one path. NOTES.md
  says that a folder that can't be watched or listed puts in doubt the stages that have a tree there,
  and README.md has no such gap.
- **Seen:** `verdict: clean` and exit code 0, with no warning. It's mixed after `chmod 755 sdk`.

### Bug 7: a signal just after the last stage loses the whole report
In the large list, set the last stage's `run` to `cat linux/main.c; echo new > linux/main.c; touch done`.
A second after `done` appears, send SIGINT, SIGTERM or SIGHUP to holdstill.

- **Right:** a report that ends with `verdict: mixed`. NOTES.md says of these signals that the report
  still follows, and the only way to get it again is another build.
- **Seen:** the signal kills the program, with no report. Left alone, it's silent for 3.7 s after the
  last stage ends, which is when someone would press Ctrl-C, or press it again. With one such stage,
  it's under half a second.

### Bug 8: renaming output folders adds minutes to a build with a large tree
In the large list, set the first stage's `run` to
`for i in $(seq 5000); do mkdir out/new; mv out/new out/$i; done`.

- **Right:** about half a minute. That command takes 11 s unwatched, and the whole run takes 17 s with
  a plain `mkdir out/$i` in the loop. The folders are empty, and feed no stage.
- **Seen:** clean, after 3 min 42 s. With only one stage, 5,000 renames add about 5 s.

### Bug 9: a file that was opened before its stage started counts as the stage's use
```json
{"stages": [
  {"name": "kernel", "inputs": ["linux"], "run": "sleep 2"},
  {"name": "apps", "inputs": ["src"], "run": "sleep 2; cat src/lib/z.c"},
  {"name": "image", "from": ["apps"], "run": "true"}]}
```
Just before starting, run `(sleep 3 < src/lib/z.c; echo new > src/lib/z.c) &`. It's the same if you
open the file in `less` during the kernel's stage, and quit and save it during the apps'.

- **Right:** clean. NOTES.md's rule 2 holds for a stage "with only the openings made while it runs",
  and README.md says that no opening from before its start is recorded against it. The only such
  openings here are the save's and then the stage's own.
- **Seen:** mixed, for `src/lib/z.c: changed after it was first opened [apps]`, and the image isn't run.

### Bug 10: a final `/` doesn't mean "only folders", as README.md says it does
```json
{"stages": [{"name": "apps", "inputs": ["src"], "run": "true"}], "ignore": ["**/lost+found/"]}
```
First run `mkdir -m 0 src/lost+found`, which is a closed folder.

- **Right:** clean, as it is without the slash, since what's ignored isn't watched at all.
- **Seen:** unknown, for `src/lost+found: couldn't be watched [apps]`.

Likewise, a link to a folder that's ignored by `**/toolchain/` is a doubt, and an input that another
stage generates by `**/staging/` is refused as one that no stage makes. With no wildcard it errs the
other way: `src/build/` in `ignore` hides a *file* of that name, so a late edit of it is clean.

### For the owner to decide
Each of these gave clean, with no warning. Neither README.md nor NOTES.md names the first four.

- **A pattern for files also takes in folders.** With `"generated": ["src/**/*.d"]`, for the
  compiler's dependency files, all of `src/init.d` counts as generated, and a late edit of a script
  there is missed. Router firmware has many such folders, and a pattern can't ask for files only.
- **An edit of the list of stages.** If a later stage's `run` is changed during the build, the old
  line runs, and the stage is kept even if stages.json is among its inputs.
- **Empty folders, and a folder's mode.** After a stage has copied a root file system, `rmdir`,
  `mkdir` and `chmod` of its folders aren't changes.
- **`!` in a pattern** is accepted, and makes no exception. With `["**/*.c", "!**/z.c"]` in `ignore`, a
  late edit of z.c is missed.
- **A stage that's listed before the one that makes its input** is kept if it skipped the old file,
  though the later stage then rewrites it.
- **A source that comes and goes,** or goes and comes back before it's opened, around a wildcard's
  listing of its folder.
- **A hard link outside the watched folders,** if the source is read through it, replaced and opened.
- **A link that's made, used and removed while the program is held up.** README.md's "within moments"
  lasts as long as the delay, which bug 8 can make minutes.
