# Reviews

## 2027-01-07, at bce8f2b
I ran the built program on the real kernel: stage by stage, with a COMMAND and with `--redo`. I tried
vim, `sed -i` and `git checkout`, 14 things done to a left-out stage's sources, odd names and links,
random changes to source and output trees, signals, `nohup`, 400 stages (7 s) and a copy of 100,000
sources (3 s). I didn't try mounts, closed folders or an overflow. None of the bugs needs `--redo`.

Each input below is a stages.json, run by `holdstill stages.json` in a new folder, after:

```sh
mkdir -p linux/include src/lib out
echo old | tee linux/main.c linux/include/k.h src/lib/z.c > /dev/null
```

### Bug 1: a late edit is called clean once an output is a link into the sources
```json
{"stages": [
  {"name": "kernel", "inputs": ["linux"], "outputs": ["out/include"],
   "run": "ln -sfn ../linux/include out/include; cat linux/include/k.h"},
  {"name": "image", "from": ["kernel"], "run": "echo new >> linux/include/k.h"}]}
```
Run it twice.

- **Right:** mixed both times, or else a doubt or a refusal. The header is written after its opening,
  and no stage generates it.
- **Seen:** the first run is mixed. The second says `verdict: clean`, keeps both stages and exits with
  0, with no warning. So does the same edit under a COMMAND.

### Bug 2: a stage that's built from a tainted one is kept if they list the same pattern
```json
{"stages": [
  {"name": "kernel", "inputs": ["linux"], "generated": ["**/*.o"],
   "run": "cat linux/main.c > out/main.o"},
  {"name": "image", "inputs": ["src", "out"], "generated": ["**/*.o"],
   "run": "cat out/main.o > image; echo new > linux/main.c"}]}
```
- **Right:** `repeat: kernel image`. NOTES.md says that a stage is built from any other whose patterns
  could match in one of its input folders, and here the image really reads the kernel's object.
- **Seen:** `repeat: kernel`. Then `--redo kernel` leaves the image out, and is clean with exit code
  0, while `image` holds `old` and `out/main.o` holds `new`.

src/plan.tests expects this of two stages that declare the same single file, so it may be half meant.
Neither README.md nor NOTES.md has the exception.

### Bug 3: SIGTERM and SIGHUP don't stop a stage's `make`
```json
{"stages": [{"name": "kernel", "inputs": ["linux"], "run": "make -C linux"}]}
```
First run `printf 'all:\n\tsleep 3\n\ttouch late\n' > linux/Makefile`. A second after starting
holdstill, send either signal to it alone, by `kill`. Here `sh` is dash.

- **Right:** `make` stops. NOTES.md says that both signals are passed on to the build, and it does
  stop with `holdstill stages.json make -C linux`.
- **Seen:** the report says `Stage kernel was killed by signal 15.` and the program exits, but `make`
  builds on unwatched, and writes `linux/late`. A `--redo` would run beside it in the same tree.

### Bug 4: a folder that's replaced by a link before its stage starts is held against the stage
```json
{"stages": [
  {"name": "kernel", "inputs": ["linux"], "run": "mv src/lib src/lib-1; ln -s lib-1 src/lib; sleep 1"},
  {"name": "apps", "inputs": ["src"], "run": "cat src/lib/z.c"}]}
```
- **Right:** clean, by rule 8 in NOTES.md. The edit ends a second before the apps start, and the link
  stays among their inputs.
- **Seen:** unknown and `repeat: apps`, for `src/lib/z.c: changed with no write reported [apps]`.

### Bug 5: clearing away a folder of links in an output tree can make an untouched build unknown
```json
{"stages": [{"name": "apps", "inputs": ["src"], "outputs": ["out"],
             "run": "mv out/bin out/old; rm -r out/old"}]}
```
Before each run:
`mkdir out/bin; echo x > out/bin/busybox; for i in $(seq 300); do ln -s busybox out/bin/l$i; done`.

- **Right:** clean. No source changed, and NOTES.md says that nothing was lost if such a folder feeds
  no stage.
- **Seen:** in 10 runs of 30, unknown and `repeat: apps`, for `out/old: couldn't be watched [apps]`.
  With plain files in place of the links, all 30 were clean.

### For the owner to decide
README.md or NOTES.md names each of these gaps. I tried them, and each gave clean.

- **An edit between two runs.** Change a shared header after a build, and run `--redo kernel`. The
  image has a new kernel and old apps.
- **`--redo` without cleaning.** After a mixed build, `make` took the old object for up to date, and
  the image was built from it. The report's only hint is `0 sources opened, 0 outputs written`.
- **A generated file that's edited by hand,** such as a staged header, after the stage that it feeds
  has skipped it or been left out. This is the open question in NOTES.md.
- **A `grep` after an edit** passes for the stage's use of a source that it skipped.
- **Work left in the background** by the last stage can read a source that's then edited.
- **A link's target outside the inputs** can appear, be read, change, be read again and go.
