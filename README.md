# holdstill
Runs a long build, and tells you whether edits made during it could have left the output mixing old
and new sources, and which stages to repeat. It's for Linux, and doesn't need root.

    stet build -o out/holdstill    # needs a C compiler. Keep out/holdstill.foreign beside it
    holdstill STAGES COMMAND [ARGUMENT...]

Try it in an empty folder. Here one script plays both the build and the engineer:

```sh
mkdir linux apps rootfs
echo old | tee linux/main.c apps/httpd.c rootfs/motd > /dev/null
cat > stages.json <<'END'
{
  "stages": [
    {"name": "kernel", "inputs": ["linux"], "generated": ["linux/**/*.o"]},
    {"name": "apps", "inputs": ["apps"], "outputs": ["out/apps"]},
    {"name": "image", "inputs": ["rootfs"], "from": ["kernel", "apps"]}
  ],
  "ignore": ["**/.git", "**/*.swp"]
}
END
holdstill stages.json sh -c '
  echo new > linux/main.c
  cp linux/main.c linux/main.o
  mkdir -p out/apps; cp apps/httpd.c out/apps/httpd
  echo new > apps/httpd.c; echo old > apps/httpd.c
  cat linux/main.o out/apps/httpd rootfs/motd > image'
```
```text

The build succeeded.
Edited before first use:
  linux/main.c
Edited too late:
  apps/httpd.c: changed after it was first opened [apps]
Stages:
  kernel  keep    1 source opened, 1 output written
  apps    repeat  1 source opened, 1 output written
  image   repeat  1 source opened, 0 outputs written
verdict: mixed
repeat: apps image
```

The report follows the build's own output, and always ends with those two lines.

| Exit code | Meaning |
|-|-|
| 0 | **clean:** no source changed after its first opening or without one, and the build succeeded |
| 1 | **mixed:** a source was written, replaced or removed after its first opening |
| 3 | **unknown:** no late edit was seen, but the build may have skipped an edit, or a late one could have been missed. The report says why |
| 4 | clean, but the build failed |
| 2 | the build couldn't be started, or the report couldn't be written |

An early save is harmless only if the source is opened afterwards, since `make` may already have
found it up to date. So a source that's written, added, replaced or removed, and never opened except
to be written, puts the stages that it feeds in doubt, even if its bytes are put back:

    src/a.c: changed and never opened, so the build may have skipped it [apps]

A file is let off if it's there neither at the start nor at the end, if any stage generates it, or if
it's ignored. **So list documents, and editors' backups, swap files and locks, in `ignore`,** as in
`["**/*.md", "**/*~", "**/*.swp", "**/.#*"]`, or saving one will make the build unknown.

## The list of stages
List the stages in build order. Paths start from the folder that the list is in.

| Key | Meaning |
|-|-|
| `inputs` | The folders and files that feed the stage |
| `from` | The earlier stages that it's built from |
| `outputs` | The trees that it writes. Everything in them counts as generated |
| `generated` | Paths or patterns for what it writes among its sources. These don't taint it |
| `ignore` | Beside `stages`: paths or patterns that aren't watched at all |

A pattern may use `*`, `?`, `[a-z]`, `{a,b}`, and `**` for any number of folders. One that ends in
`/` matches only folders. A wildcard doesn't reach through a link, so if `linux` is a link, write
`linux/**/*.o` and not `**/*.o`, or its objects will count as sources.

A folder that the build makes and quickly fills among its sources puts their stages in doubt, unless
all that could be in it is generated or ignored. A folder whose path is too long to watch, as some
configure scripts make, is a doubt only if something in it could be a source of any stage.

A stage is also built from any other whose files are among its inputs. Those files are then its
sources, so rewriting one after it's been read, as `strip` does, taints it. So prefer `from`.

## What it can't see
- **Who opened a file.** Anyone's opening counts as a use, apart from the one that an edit is written
  through. An edit by `sed -i`, or in an editor that loaded the file during the build, is late even if
  the build hadn't reached the file.
- **A file that `make` skips, if it's opened later.** Looking at a file's time isn't an opening. If
  `make` skips a file, you edit it, and something opens it afterwards, as another stage does with a
  shared header, the verdict is still clean. Even `touch` opens it. A write through a mapping is taken
  for such an opening if it follows another edit, or comes within moments of a change of mode or times.
- **What follows the command's exit,** such as work that it left in the background.
- **Writes with no event,** as from another machine. The files' change times are compared at the
  end, which gives unknown. That can miss a write within moments of the start or of an early edit,
  one before an early change of mode or times, or one to a file that's edited again within moments of
  the end.
- **A hard link that the build makes outside the watched folders,** if the source is then replaced,
  or is edited once the link has gone, and is opened afterwards. Seeing it would take a watch on every
  source, and there's none. So list the folder that it stages sources in under `outputs`.
- **A link that changes within moments of being made.** For a hard link, that includes its source
  being replaced.
- **A link's target outside the inputs** that's there for only part of the build.
- **Some overlaps of a few microseconds,** since the kernel merges two like events in a row. A
  reader that opens a file together with its writer can be missed if a second reader overlaps it,
  or if the file is then replaced before it has closed it.
- **A reader that's taken for a writer.** If a file is cut short by its name, with no opening, while
  a reader has it open but hasn't read yet, that looks like an early save. It's missed if the file is
  replaced before the reader closes it.

What's too quick to tell apart isn't doubted, since harmless things have the same events, such as
`ln -sf`, or two early saves in a row.

It takes one inotify watch for each folder. If the report says that watches or events ran out, raise
the `fs.inotify` setting that it names. A tree of 100,000 sources adds about half a second and takes
about 45 MB.

## What's proved
For any list of stages and any series of events:

- **Lost events rule out clean.** If any record that the program takes tells of an overflow, the
  verdict that it reports isn't clean, every stage is to be repeated, and the exit code isn't 0. The
  proof starts at the records that the C hands over, and stops at the verdict and the exit code
  that are worked out. Printing and returning them are only tested.
- **A late edit taints.** If a source is written, replaced or removed after a reading, the verdict is
  mixed and each stage that it feeds is repeated, whatever happens later. A reading is a read-only
  close, or a read straight after an opening.
- **An opening counts before anything is read.** If it's followed at once by a second opening or by
  the file's replacement, an edit from then on rules out clean and repeats those stages.
- **An unopened edit rules out clean.** If a source that isn't let off is seen to change, is never
  read, and each opening is written through at once or makes an empty file, the verdict isn't clean
  and each stage that it feeds is repeated.
- **Early saves are harmless once the source is opened.** A source that's saved, one save after
  another, and from then on only read, is never held against a stage for its events, if it's opened
  after the saves, is let off, or was never seen to change. If all the sources are like that and
  there's no gap, the verdict is clean. A gap is any other doubt, such as a folder that can't be
  watched. Such saves never make a build mixed, even if no opening follows.
- **Generated files don't taint their stage.** A file's events are held only against stages that it
  feeds and that don't generate it, and only an edit of a source makes a build mixed.
- **Nothing that was noticed is dropped.** An event or a gap is never forgotten. Every gap, and every
  source that's in doubt, rules out clean and has its stages repeated.
- **The stages to repeat** are exactly those in question and those built from them, which includes
  every `from`.
- **Exit code 0** is worked out only if the verdict is clean and the build succeeded.

The rules about a source's events are proved in two parts: that a record's mask is read rightly and
its event is added to the history of the path that the watcher has for it, and that the verdict
follows from those histories. It's also proved that events are taken once more after the build ends.

## What's only tested
- That the watcher has the right path for each record, and handles the records in order. That the
  report shows the ledger's own verdict, when no events were lost.
- Which folders are watched, and noticing gaps other than an overflow: new and moved folders, paths
  that are too long, links, and changes that have no event. That no gap is recorded needlessly.
- Whether a file was there at the start or at the end, and which cause a doubt is given. Finding an
  unopened edit that has no event, such as a write through a mapping or a file that came inside a
  folder, and telling that from a change of mode or times.
- Matching patterns, and working out which stages are built from each other's files.
- Other orders of events, such as a writer that reads back its work, or openings that were merged.
- Reading the list of stages, passing on signals, and the report's words.
- The C that calls inotify, including that it reports what it loses itself. That C runs inside the
  program, and the proofs assume that it leaves the program's memory alone.

src/main.tests draws lists of stages and builds, runs the command on a fake kernel, and compares the
verdict, the stages to repeat and the exit code with a model. The scripts in test/ use the real
kernel, with a real overflow, calls that fail in the C, signals, a compiler and a large parallel
build. The proofs don't rule out a panic, and no rule relies on a check at run time.
