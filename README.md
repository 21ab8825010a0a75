# holdstill
Runs a long build, and tells you whether edits made during it could have left the output mixing old
and new sources, and which stages to repeat. It's for Linux, and doesn't need root.

    stet build -o out/holdstill    # needs a C compiler. Keep out/holdstill.foreign beside it
    holdstill STAGES COMMAND [ARGUMENT...]

Try it in an empty folder. Here one script plays both the build and the engineer:

```sh
mkdir linux apps rootfs
echo old | tee linux/main.c apps/httpd.c rootfs/motd > /dev/null
cat > stages.json <<'END'
{
  "stages": [
    {"name": "kernel", "inputs": ["linux"], "generated": ["linux/**/*.o"]},
    {"name": "apps", "inputs": ["apps"], "outputs": ["out/apps"]},
    {"name": "image", "inputs": ["rootfs"], "from": ["kernel", "apps"]}
  ],
  "ignore": ["**/.git", "**/*.swp"]
}
END
holdstill stages.json sh -c '
  echo new > linux/main.c
  cp linux/main.c linux/main.o
  mkdir -p out/apps; cp apps/httpd.c out/apps/httpd
  echo new > apps/httpd.c; echo old > apps/httpd.c
  cat linux/main.o out/apps/httpd rootfs/motd > image'
```
```text

The build succeeded.
Edited before first use:
  linux/main.c
Edited too late:
  apps/httpd.c: changed after it was first opened [apps]
Stages:
  kernel  keep    1 source opened, 1 output written
  apps    repeat  1 source opened, 1 output written
  image   repeat  1 source opened, 0 outputs written
verdict: mixed
repeat: apps image
```

The report follows the build's own output, and always ends with those two lines.

| Exit code | Meaning |
|-|-|
| 0 | **clean:** no source changed after its first opening, and the build succeeded |
| 1 | **mixed:** a source was written, replaced or removed after its first opening |
| 3 | **unknown:** no late edit was seen, but one could have been missed. The report says why |
| 4 | clean, but the build failed |
| 2 | the build couldn't be started, or the report couldn't be written |

## The list of stages
List the stages in build order. Paths start from the folder that the list is in.

| Key | Meaning |
|-|-|
| `inputs` | The folders and files that feed the stage |
| `from` | The earlier stages that it's built from |
| `outputs` | The trees that it writes. Everything in them counts as generated |
| `generated` | Paths or patterns for what it writes among its sources. These don't taint it |
| `ignore` | Beside `stages`: paths or patterns that aren't watched at all |

A pattern may use `*`, `?`, `[a-z]`, `{a,b}`, and `**` for any number of folders.

A stage is also built from any other whose files are among its inputs. Those files are then its
sources, so rewriting one after it's been read, as `strip` does, taints it. So prefer `from`.

## What it can't see
- **Who opened a file.** Any program's opening counts as a use. An edit by `sed -i`, or in an editor
  that loaded the file during the build, is late even if the build hadn't reached the file.
- **What follows the command's exit,** such as work that it left in the background.
- **Writes with no event,** as from another machine. The files' change times are compared at the
  end, which gives unknown. That can miss a write within moments of the start or of an early edit.
- **Some overlaps of a few microseconds,** since the kernel merges two like events in a row. A
  reader that opens a file together with its writer can be missed if a second reader overlaps it.

It takes one inotify watch for each folder. If the report says that watches or events ran out, raise
the `fs.inotify` setting that it names. A tree of 100,000 sources adds about half a second and takes
about 45 MB.

## What's proved
- In a file's events, a write, replacement or removal that follows a reading is marked late,
  whatever else happens. A reading is a read-only close, or a read straight after an opening.
- Every edit that's marked late becomes a finding, and so does at least one of any recorded gaps.
- The verdict is clean exactly when there are no findings, and mixed exactly when one is a late edit.
- The stages to repeat are exactly those that a finding names and those built from them.
- The stages that are picked for a path are exactly those that it feeds and that don't generate it.
- A verdict and the build's result give exit code 0 only if one is clean and the other a success.

The rest is only tested: that early edits are harmless, that an opening counts before anything is
read, matching paths to stages, working out what's built from what, noticing lost events and other
gaps, passing each part's answer to the next, the report, and the C that calls inotify. That C runs
inside the program, and the proofs assume that it leaves the program's memory alone. The scripts in
test/ use the real kernel, with a real overflow, signals, a compiler and a large parallel build.
