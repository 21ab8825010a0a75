# holdstill
Runs a long build, and tells you whether edits made during it could have left the output mixing old
and new sources, and which stages to repeat. It's for Linux, and doesn't need root.

    stet build -o out/holdstill    # needs a C compiler. Keep out/holdstill.foreign beside it
    holdstill STAGES                          # runs the stages one by one
    holdstill STAGES COMMAND [ARGUMENT...]    # or one command for the whole build
    holdstill --redo NAMES STAGES             # or just these stages, and those built from them

Try it in an empty folder. Here the commands play the engineer too, who edits an app while the kernel
compiles, and then a shared header once the kernel is done:

```sh
mkdir linux apps include
echo old | tee linux/main.c apps/httpd.c include/board.h > /dev/null
cat > stages.json <<'END'
{
  "stages": [
    {"name": "kernel", "inputs": ["linux", "include"], "generated": ["linux/**/*.o"],
     "run": "cat include/board.h linux/main.c > linux/main.o; sed -i s/old/new/ apps/httpd.c"},
    {"name": "apps", "inputs": ["apps", "include"], "outputs": ["out/apps"],
     "run": "echo new > include/board.h; mkdir -p out/apps; cat include/* apps/* > out/apps/httpd"},
    {"name": "image", "from": ["kernel", "apps"], "run": "cat linux/main.o out/apps/httpd > image"}
  ],
  "ignore": ["**/.git", "**/*.swp"]
}
END
holdstill stages.json
```
```text
holdstill: running kernel
holdstill: running apps

The build stopped short.
Edited before first use:
  apps/httpd.c
Edited too late:
  include/board.h: changed after it was first opened [kernel]
Stages:
  kernel  repeat  2 sources opened, 1 output written
  apps    keep    2 sources opened, 1 output written
  image   repeat  not run
verdict: mixed
repeat: kernel image
```

The report follows the build's own output, and always ends with those two lines.

| Exit code | Meaning |
|-|-|
| 0 | **clean:** no source changed after its first opening or without one, and the build succeeded |
| 1 | **mixed:** a source was written, replaced or removed after its first opening |
| 3 | **unknown:** no late edit was seen, but the build may have skipped an edit, or a late one could have been missed. The report says why |
| 4 | clean, but the build failed, or a stage that was to run didn't |
| 2 | the build couldn't be started, or the report couldn't be written |

## Stage by stage
Each stage's `run` is given to `sh -c` in the current folder, in the order of the list. Once a stage
fails, or a signal asks the build to stop, no other starts. A stage doesn't run if one that it's built
from is tainted by then, but a doubt stops nothing. A stage that failed, or was to run and didn't, is
to be repeated, with those built from it.

Each stage is judged from its own start:

- **Before it starts,** edit as you like, in any editor. New folders and links do no harm either,
  apart from the cases under "Known bugs".
- **While it runs,** openings of its sources are its uses.
- **From its start until the whole build ends,** a change after its opening taints it.

A save in that time is harmless only if the stage opens the source afterwards, since `make` may
already have found it up to date. So a source that's written, added, replaced or removed, and that the
stage doesn't open except to write it, puts the stage in doubt, even if its bytes are put back:

    inc/board.h: changed and not opened while the stage ran, so it may have been skipped [kernel]

A file is let off if it's there neither at the stage's start nor at the end, if any stage generates
it, or if it's ignored. **So list documents, and editors' backups, swap files and locks, in
`ignore`,** as in `["**/*.md", "**/*~", "**/*.swp", "**/.#*"]`, or saving one will make the build
unknown.

Lost events, folders that can't be watched and links that lead outside a stage's inputs are doubts
whenever they arise. There are two limits to keep in mind:

- **Each command must build only its own stage.** If the kernel's command also builds some apps, an
  edit between then and the apps' start isn't held against them.
- **Anyone's opening still counts while a stage runs.** Editing that stage's own sources in vim or by
  `sed -i` taints it, and a `grep` can pass for its reading a source that it skipped.

## Redoing some stages
When a report ends with `repeat: kernel image`, hand the names back, before STAGES and with no COMMAND:

    holdstill --redo "kernel image" stages.json

**Clean those stages' outputs first.** Redoing a stage only runs its command again, and `make` may
take a mixed object for up to date.

The named stages, and every stage built from one of them, directly or not, run one by one as above, in
the order of the list. So `--redo kernel` runs the image too. The others need no `run`, and are left
out:

```text
Stages:
  kernel  keep    2 sources opened, 1 output written
  apps    keep    left out
  image   keep    0 sources opened, 0 outputs written
```

A stage that's left out counts as having been built just before this run began. So **an edit between
the two runs isn't noticed,** and you have to name that stage yourself. Its sources are still watched,
as those of a finished stage that opened none of them: changing one during this run puts it in doubt,
unless the file is let off.

Nothing runs, and the exit code is 2, if there's no name, if a name isn't a stage's, or if a stage
that's to run has no `run`.

## One command for the whole build
With a COMMAND, `run` is unused. There's no telling when a stage runs, so all of them are judged from
the command's start, and any opening until its end is a use by every stage that the file feeds. The
doubt above then reads `changed and never opened, so the build may have skipped it`.

## Stopping a build
The build shares holdstill's terminal, so prompts, Ctrl-C and Ctrl-Z work as usual. SIGTERM and SIGHUP
are passed on to the running stage or the COMMAND, and to every process under it, as in
`cd linux && make | tee log`. Once the stage's shell or the COMMAND has ended, the report waits up to
3 s for the rest to end. Any that ignore the signal run on. A signal that comes after the last command
has ended kills holdstill, and the report is lost.

A process whose parent has gone is signaled only if it started after that stage did, and is still in
holdstill's session. So what an earlier stage left running is spared, and so is a server that has
detached itself. Processes are found in /proc, and without it only the first is signaled.

## The list of stages
List the stages in build order. Paths start from the folder that the list is in.

| Key | Meaning |
|-|-|
| `run` | The command line that builds it. Every stage needs one, unless there's a COMMAND or `--redo` leaves it out |
| `inputs` | The folders and files that feed the stage |
| `from` | The earlier stages that it's built from |
| `outputs` | The trees that it writes. Everything in them counts as generated |
| `generated` | Paths or patterns for what it writes among its sources. These don't taint it |
| `ignore` | Beside `stages`: paths or patterns that aren't watched at all |

A pattern may use `*`, `?`, `[a-z]`, `{a,b}`, and `**` for any number of folders. One that ends in
`/` matches what's inside the folders that it fits, but not those folders themselves. Otherwise, one
with `*.` in its last name matches only files and links, so `src/**/*.d` doesn't take in `src/init.d`.
Any other, such as `**/.git` or `build-*`, matches folders too, with all that's in them. On a path
with no wildcard, a final `/` makes no difference.

A wildcard doesn't reach through a link, so if `linux` is a link, write `linux/**/*.o` and not
`**/*.o`, or its objects will count as sources.

The list is refused if, at the start, an entry of `outputs` leads through a symbolic link to or into
any stage's input, unless that input's own path goes through the link too. So if the build links
`out/include` to `linux/include`, put `out/include` in `generated`, where it names just the link.
**Don't write `out/include/**` in `generated` or `ignore`.** Links before the last name or the first
wildcard are followed, so that covers the link's target, and hides edits of those headers. Other
linked outputs, such as an `out` on another disk, are fine.

A folder that the build makes and quickly fills among its sources puts their stages in doubt, unless
they have yet to start, or all that could be in it is generated or ignored. A folder whose path is too
long to watch, as some configure scripts make, is a doubt only if something in it could be a source of
any stage.

A stage is also built from any other whose files are among its inputs. Those files are then its
sources, so rewriting one after it's been read, as `strip` does, taints it. So prefer `from`.

If it declares those files too, by path or pattern, they don't taint it. It's still built from an
earlier stage that could make them, but not from a later one. So a stage that lists `**/*.o` has every
later stage with an input folder in the project built from it. **Write patterns like `linux/**/*.o`**
to keep stages apart.

## What it can't see
- **Who opened a file.** Anyone's opening counts as a use, apart from the one that an edit is written
  through. An edit by `sed -i`, or in an editor that loaded the file while its stage or the COMMAND
  ran, is late even if the build hadn't reached the file.
- **A file that `make` skips, if it's opened later.** Looking at a file's time isn't an opening. If
  `make` skips a file, you edit it, and something opens it before that stage or the COMMAND ends, the
  verdict is still clean. Even `touch` opens it. A write through a mapping is taken for such an opening
  if it follows another edit. Within moments of a change of mode or times, it's taken for `touch`.
- **Just when a stage starts and ends.** An edit in the last moments before its `running` line may
  count as after its start. An opening just after its end can count as its own: usually for about a
  millisecond, and for at most 0.1 s. If the program is held up for longer, it assumes the worse.
- **What follows a command's exit,** such as work that it left in the background. What that opens
  isn't its stage's use, and nothing is seen once the last command has ended.
- **What a stage that's left out had opened.** It's taken to have opened nothing. So it's kept if a
  source only gets a new mode or times, or if you edit a generated file that feeds it, such as a staged
  header.
- **Writes with no event,** as from another machine. The files' change times are compared at the
  end, which gives unknown. That can miss a write within moments of the start or of an early edit,
  one before an early change of mode or times, or one to a file that's edited again within moments of
  the end.
- **A hard link that the build makes outside the watched folders,** if the source is then replaced,
  or is edited once the link has gone, and is opened afterwards. Seeing it would take a watch on every
  source, and there's none. So list the folder that it stages sources in under `outputs`.
- **Some swaps in a closed folder,** which is one that you can enter but not list. A folder that's
  moved or removed from there is noticed, with two exceptions. One is a folder that's closed too, such
  as `sdk` in `opt/sdk/inc` if `opt` and `sdk` are both closed. That swap is found only if a source
  differs at the end, and so not if it's put back. The other is an emptied folder that's removed while
  some process has it open or works in it until the build ends. What takes its place is then unwatched.
- **A link that changes within moments of being made.** For a hard link, that includes its source
  being replaced. While holdstill is held up, a link can be made, used and removed unseen, however
  long that takes.
- **An edit of the list of stages during the build.** The list is read once, so the old `run` is used,
  and its stage can be kept even if the list is among its inputs.
- **Empty folders, and a folder's mode.** Making or removing an empty folder isn't a change, and nor
  is `chmod` on a folder.
- **An exception in a pattern.** `!` is accepted, but excepts nothing. With `["**/*.c", "!**/z.c"]` in
  `ignore`, a late edit of z.c is missed.
- **A stage that's listed before the one that makes its input.** If it skipped the old file, it's
  kept, though the later stage then rewrites that file.
- **A source that comes and goes,** or goes and comes back before it's opened, while the build lists
  its folder, as for a wildcard.
- **A left-out stage whose outputs have been removed.** It's still kept.
- **A link's target outside the inputs** that's there for only part of the build.
- **Some overlaps of a few microseconds,** since the kernel merges two like events in a row. A
  reader that opens a file together with its writer can be missed if a second reader overlaps it,
  or if the file is then replaced before it has closed it.
- **A reader that's taken for a writer.** If a file is cut short by its name, with no opening, while
  a reader has it open but hasn't read yet, that looks like an early save. It's missed if the file is
  replaced before the reader closes it. So is a write through an opening from before the start, which
  is also missed if the writer closes the file before anything reads it, and a second reader follows.

What's too quick to tell apart isn't doubted, since harmless things have the same events, such as
`ln -sf`, or two early saves in a row.

It takes one inotify watch for each folder. If the report says that watches or events ran out, raise
the `fs.inotify` setting that it names. A tree of 100,000 sources in 20 stages adds about a second and
takes about 45 MB. When the stages are run one by one, a source costs that again for each further
stage that it feeds: if all 20 share the whole tree, it's 13 s and 500 MB.

Two harmless things are held against you:

- **An absolute link in a project that's reached through a link.** If a link among the sources goes by
  that same link, it counts as leading outside the inputs, and is a doubt. Make it relative.
- **A missing input that's above an output.** A missing input `out` is refused even if a stage makes
  `out/kernel`. Make the folder first, or list `out/kernel`.

## Known bugs
- **A final `/` doesn't mean "only folders".** With no wildcard it's dropped, so `src/build/` in
  `ignore` hides a file of that name, and a late edit of that file is called clean. With a wildcard it
  leaves out the folder itself. So a closed folder that's ignored by `**/lost+found/` is still a doubt,
  as is a link to a folder that's ignored by `**/toolchain/`, and a missing input that's generated by
  `**/staging/` is refused. Leave the slash off those patterns.
- **A signal just after the last command loses the report.** With a large tree, holdstill is silent
  for some seconds while it takes a last look at the sources, and Ctrl-C then kills it.
- **A file that's opened before its stage starts, and closed after, counts as that stage's use.** So
  if you have a source open in `less` as its stage starts, and then quit and save it, the build is
  mixed.
- **A folder that's replaced by a link before its stage starts is held against the stage.** After
  `mv src/lib src/lib-1; ln -s lib-1 src/lib`, its files are reported as `changed with no write
  reported`, and the build is unknown.
- **Clearing away a folder of links in an output tree can make an untouched build unknown.** After
  `mv out/bin out/old; rm -r out/old`, the report sometimes says that `out/old` couldn't be watched.
- **Renaming many folders is slow in a large tree,** even if they're outputs. With ten stages that
  share 100,000 sources, 5,000 renames add over three minutes, during which holdstill is held up.

## What's proved
These rules are proved for any list of stages and any series of events. The proofs take the program's
word for four things, which are only tested:

- Which files are a stage's sources, and which are generated or ignored.
- Which stages are built from each other's files. Only that every `from` counts is proved.
- Which file an event is about, and what happens to the files in a folder that moves.
- When a stage starts and ends. Its openings count between the two, and changes count from its start.

The verdict:

- **Lost events rule out clean.** Once the program is told of a loss, the verdict isn't clean, every
  stage is to be repeated, and the exit code isn't 0.
- **A late edit taints.** If a source is written, replaced or removed after it was read, the verdict is
  mixed and the stage is repeated, whatever happens later. "Read" means that a reader has closed it,
  or that it was opened and read straight away.
- **An opening counts before anything is read.** If a source is opened, and the next thing is that
  it's opened again or replaced, an edit from then on rules out clean and repeats the stage.
- **An unopened edit rules out clean.** If a source that isn't let off is seen to change, and is only
  ever opened to save it, the verdict isn't clean and the stage is repeated.
- **No later opening makes up for a change.** If a source that isn't let off has an unopened edit when
  its stage ends, or is written, replaced or removed after that, the verdict isn't clean and that
  stage is repeated.
- **Early saves are harmless.** If a source is saved, one save after another, and from then on only
  read, that never makes a build mixed. The saves are no doubt either if the stage opens the source
  after them, or it's let off. If all changes are like that and there's no other doubt, the verdict is
  clean. That the saves stay harmless if the source is read again after its stage ends is only tested.
- **A stage starts afresh.** No event from before its start is recorded against it. A later event can
  still tell of an earlier opening (see "Known bugs"). That an earlier change causes no other doubt, as
  about a new folder or a link, is only tested, and has a known exception too.
- **Generated files don't taint their stage.** A file's openings and writes are held only against
  stages that it feeds and that don't generate it. Only an edit of a source makes a build mixed.
- **Nothing that's recorded is forgotten.** That goes for a source's events, and for doubts about what
  couldn't be seen. Every doubt rules out clean and has its stages repeated.
- **The stages to repeat** are exactly those that are tainted, in doubt or unfinished, and those built
  from them.
- **Exit code 0** needs a clean verdict, and the success of the COMMAND or of every stage that isn't
  left out.

Running the stages one by one:

- **No stage starts** once one has failed, or once the program has noticed a signal to stop.
- **No stage is kept** unless its command succeeded, or `--redo` leaves it out.
- **No stage starts twice,** or out of the list's order, or with anything but its own `run`.
- **`--redo` runs nothing that wasn't asked for.** No stage is started unless it's named or built from
  one that is, directly or not.
- **`--redo` leaves out no stage that was asked for.** A stage that's left out isn't named, and is
  built only from others that are left out. It never counts as unfinished.

## What's only tested
Besides the four things above:

- That events are handled in order. That the verdict, the stages to repeat and the exit code that you
  get are the ones that were worked out.
- Which folders are watched, and noticing what could hide an edit: new, moved and closed folders, paths
  that are too long, links, and changes that have no event. That no such doubt is raised needlessly.
- Whether a file was there at the start or at the end, and which cause a doubt is given. Finding an
  unopened edit that has no event, such as a write through a mapping or a file that came inside a
  folder, and telling that from a change of mode or times.
- That a stage's sources are listed afresh when it starts, and that its command line reaches the shell
  unchanged. That it's held back just when one that it's built from is tainted, and that one that
  succeeded counts as finished.
- Splitting `--redo`'s value into names. That a stage that's left out is watched from the start of the
  run, is in doubt just when a finished one would be, and never makes the build mixed.
- Other orders of events, such as a writer that reads back its work, or openings that were merged.
- Reading the list of stages, refusing an output that's linked into an input, matching patterns,
  noticing signals, which processes they're passed on to, and the report's words.
- The C that calls inotify, including that it reports what it loses itself. That C runs inside the
  program, and the proofs assume that it leaves the program's memory alone.

src/main.tests draws lists of stages and builds, runs the command on a fake kernel, and compares the
verdict, the stages to repeat and the exit code with a model. Stage by stage, with or without
`--redo`, it compares the findings and which stages ran too. The scripts in test/ use the real kernel,
with a real overflow, calls that fail in the C, closed folders, signals, editors, a compiler and a
large parallel build. The proofs don't rule out a panic, and no rule relies on a check at run time.
