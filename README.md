# holdstill
Router firmware takes an hour to build, and people keep editing while it runs. If a file changes after
the compiler has read it, the image can hold a mix of old and new sources, and nothing says so.

holdstill runs your build and watches which files are opened and written. At the end it tells you
whether the build was **clean**, **mixed** or **unknown**, and which stages to repeat. It runs on Linux,
and doesn't need root.

## Try it
Build it from this folder, which takes Stet and a C compiler. If you move the program, keep
holdstill.foreign beside it.

```sh
stet build -o out/holdstill
export PATH="$PWD/out:$PATH"
```

You describe your build as a list of stages, each with its inputs and its command line. Run this
example in an empty folder. Its commands also play an engineer, who edits an app while the kernel
compiles, and then a shared header once the kernel is done.

```sh
mkdir linux apps include
echo old | tee linux/main.c apps/httpd.c include/board.h > /dev/null
echo 'if grep -q old apps/httpd.c; then sed -i s/old/new/ apps/httpd.c; fi' > edit-app
cat > stages.json <<'END'
{
  "stages": [
    {"name": "kernel", "inputs": ["linux", "include"], "generated": ["linux/**/*.o"],
     "run": "cat include/board.h linux/main.c > linux/main.o; sh edit-app"},
    {"name": "apps", "inputs": ["apps", "include"], "outputs": ["out/apps"],
     "run": "echo new > include/board.h; mkdir -p out/apps; cat include/* apps/* > out/apps/httpd"},
    {"name": "image", "from": ["kernel", "apps"], "run": "cat linux/main.o out/apps/httpd > image"}
  ],
  "ignore": ["**/.git", "**/*.swp"]
}
END
holdstill stages.json
```
```text
holdstill: running kernel
holdstill: running apps

The build stopped short.
Edited before first use:
  apps/httpd.c
Edited too late:
  include/board.h: changed after it was first opened [kernel]
Stages:
  kernel  repeat  2 sources opened, 1 output written
  apps    keep    2 sources opened, 1 output written
  image   repeat  not run
verdict: mixed
repeat: kernel image
```

The edit of httpd.c did no harm, since the apps hadn't started. But the kernel was built from the old
header, so it has to be built again, and so does the image, which was held back. To do that, hand the
names on the last line back:

```sh
holdstill --redo "kernel image" stages.json
```
```text
holdstill: running kernel
holdstill: running image

The build succeeded.
Stages:
  kernel  keep    2 sources opened, 1 output written
  apps    keep    left out
  image   keep    0 sources opened, 0 outputs written
verdict: clean
repeat:
```

## Reading the report
The report follows the build's own output, and ends with the verdict and the stages to repeat.

- A stage's **sources** are the files among its inputs that it doesn't generate and that aren't ignored.
- A stage is **tainted** if one of its sources changed after it was first opened, even if the bytes
  were put back. So are the stages that are built from it.
- A stage is **in doubt** if it may have skipped an edit, or if holdstill could have missed one. The
  report says why.

| Exit code | Meaning |
|-|-|
| 0 | The build is **clean**, and it succeeded. No stage is tainted or in doubt. |
| 1 | The build is **mixed**. A source was written, replaced or removed after its first opening. |
| 2 | The build couldn't be started, or the report couldn't be written. |
| 3 | The verdict is **unknown**. No stage is tainted, but some are in doubt. |
| 4 | The build is clean, but it failed, or a stage that was to run didn't. |

## The list of stages
List the stages in build order. Paths start from the folder that the list is in.

| Key | What it holds |
|-|-|
| `name` | The stage's name, which is one word. |
| `run` | The command line that builds it. Every stage needs one, unless there's a COMMAND or `--redo` leaves it out. |
| `inputs` | The folders and files that feed it. |
| `from` | The earlier stages that it's built from. |
| `outputs` | The trees that it writes. Everything in them counts as generated. |
| `generated` | Paths or patterns for what it writes among its sources. These don't taint it. |
| `ignore` | Paths or patterns that aren't watched at all. This key goes beside `stages`. |

A pattern may use `*`, `?`, `[a-z]`, `{a,b}`, and `**` for any number of folders. Two habits will save
you from needless repeats:

- **List documents, and editors' backups, swap files and locks, in `ignore`,** as in
  `["**/*.md", "**/*~", "**/*.swp", "**/.#*"]`. Otherwise saving one can make the build unknown.
- **Start a generated pattern with its folder,** as in `linux/**/*.o`. A stage is also built from any
  other whose files could be among its inputs, so a bare `**/*.o` ties the later stages to it.

## Running a build
    holdstill STAGES                          # Runs the stages one by one.
    holdstill --redo NAMES STAGES             # Runs just these, and those built from them.
    holdstill STAGES COMMAND [ARGUMENT...]    # Runs one command for the whole build.

### Stage by stage
Each stage's `run` is given to `sh -c` in the current folder, in the order of the list. Once a stage
fails, or a signal asks the build to stop, no other starts. A stage doesn't run if one that it's built
from is tainted by then, but a doubt stops nothing. A stage that failed, or was to run and didn't, is
to be repeated, with those built from it.

Each stage is judged from its own start:

- **Before it starts,** edit as you like, in any editor. New folders and links do no harm either,
  apart from the cases under "Known bugs".
- **While it runs,** openings of its sources are its uses.
- **From its start until the whole build ends,** a change after its opening taints it.

A save in that time is harmless only if the stage opens the source afterwards, since `make` may
already have found it up to date. So a source that's written, added, replaced or removed, and that the
stage doesn't open except to write it, puts the stage in doubt, even if its bytes are put back:

    inc/board.h: changed and not opened while the stage ran, so it may have been skipped [kernel]

A file is **let off** this doubt if it's there neither at the stage's start nor at the end, if any stage
generates it, or if it's ignored.

Lost events, folders that can't be watched and links that lead outside a stage's inputs are doubts
whenever they arise. There are two limits to keep in mind:

- **Each command must build only its own stage.** If the kernel's command also builds some apps, an
  edit between then and the apps' start isn't held against them.
- **Anyone's opening still counts while a stage runs.** Editing that stage's own sources in vim or by
  `sed -i` taints it, and a `grep` can pass for its reading a source that it skipped.

### Redoing some stages
Give `--redo` the names from the report's last line, before STAGES and with no COMMAND.

**Clean those stages' outputs first.** Redoing a stage only runs its command again, and `make` may
take a mixed object for up to date.

The named stages, and every stage built from one of them, directly or not, run one by one as above, in
the order of the list. So in the example, `--redo kernel` runs the image too. The others are left out,
and need no `run`.

A stage that's left out counts as having been built just before this run began. So **an edit between
the two runs isn't noticed,** and you have to name that stage yourself. Its sources are still watched,
as those of a finished stage that opened none of them: changing one during this run puts it in doubt,
unless the file is let off.

Nothing runs, and the exit code is 2, if there's no name, if a name isn't a stage's, or if a stage
that's to run has no `run`.

### One command for the whole build
With a COMMAND, `run` is unused. There's no telling when a stage runs, so all of them are judged from
the command's start, and any opening until its end is a use by every stage that the file feeds. The
doubt above then reads `changed and never opened, so the build may have skipped it`.

### Stopping a build
The build shares holdstill's terminal, so prompts, Ctrl-C and Ctrl-Z work as usual. SIGTERM and SIGHUP
are passed on to the running stage or the COMMAND, and to every process under it, as in
`cd linux && make | tee log`. Once the stage's shell or the COMMAND has ended, the report waits up to
3 s for the rest to end. Any that ignore the signal run on. A signal that comes after the last command
has ended kills holdstill, and the report is lost.

## What's proved
These rules are proved for any list of stages and any series of events. The proofs take the program's
word for four things, which are only tested:

- It works out which files are a stage's sources, and which are generated or ignored.
- It works out which stages are built from each other's files. Only that every `from` counts is proved.
- It tells which file an event is about, and what happens to the files in a folder that moves.
- It tells when a stage starts and ends. Its openings count between the two, and changes count from
  its start.

This is proved of the verdict:

- **Lost events rule out clean.** Once the program is told of a loss, the verdict isn't clean, every
  stage is to be repeated, and the exit code isn't 0.
- **A late edit taints.** If a source is written, replaced or removed after it was read, the verdict is
  mixed and the stage is repeated, whatever happens later. "Read" means that a reader has closed it,
  or that it was opened and read straight away.
- **An opening counts before anything is read.** If a source is opened, and the next thing is that
  it's opened again or replaced, an edit from then on rules out clean and repeats the stage.
- **An unopened edit rules out clean.** If a source that isn't let off is seen to change, and is only
  ever opened to save it, the verdict isn't clean and the stage is repeated.
- **No later opening makes up for a change.** If a source that isn't let off has an unopened edit when
  its stage ends, or is written, replaced or removed after that, the verdict isn't clean and that
  stage is repeated.
- **Early saves are harmless.** If a source is saved, one save after another, and from then on only
  read, that never makes a build mixed. The saves are no doubt either if the stage opens the source
  after them, or it's let off. If all changes are like that and there's no other doubt, the verdict is
  clean. That the saves stay harmless if the source is read again after its stage ends is only tested.
- **A stage starts afresh.** No event from before its start is recorded against it. A later event can
  still tell of an earlier opening (see "Known bugs"). That an earlier change causes no other doubt, as
  about a new folder or a link, is only tested, and has a known exception too.
- **Generated files don't taint their stage.** A file's openings and writes are held only against
  stages that it feeds and that don't generate it. Only an edit of a source makes a build mixed.
- **Nothing that's recorded is forgotten.** That goes for a source's events, and for doubts about what
  couldn't be seen. Every doubt rules out clean and has its stages repeated.
- **The stages to repeat** are exactly those that are tainted, in doubt or unfinished, and those built
  from them.
- **Exit code 0** needs a clean verdict, and the success of the COMMAND or of every stage that isn't
  left out.

This is proved when the stages are run one by one:

- **No stage starts** once one has failed, or once the program has noticed a signal to stop.
- **No stage is kept** unless its command succeeded, or `--redo` leaves it out.
- **No stage starts twice,** or out of the list's order, or with anything but its own `run`.
- **`--redo` runs nothing that wasn't asked for.** No stage is started unless it's named or built from
  one that is, directly or not.
- **`--redo` leaves out no stage that was asked for.** A stage that's left out isn't named, and is
  built only from others that are left out. It never counts as unfinished.

## What's only tested
Besides the four things above, only tests check the following.

- Events are handled in order. The verdict, the stages to repeat and the exit code that you get are
  the ones that were worked out.
- The right folders are watched. What could hide an edit is noticed, and puts just the right stages in
  doubt: new, moved and closed folders, paths that are too long, links, and changes that have no event.
- The program knows whether a file was there at the start or at the end, and gives each doubt its
  cause. It finds an unopened edit that has no event, such as a write through a mapping or a file that
  came inside a folder, and tells that from a change of mode or times.
- A stage's sources are listed afresh when it starts, and its command line reaches the shell
  unchanged. It's held back just when one that it's built from is tainted, and it counts as finished
  if it succeeded.
- `--redo`'s value is split into names. A stage that's left out is watched from the start of the run,
  is in doubt just when a finished one would be, and never makes the build mixed.
- Other orders of events are judged rightly, such as a writer that reads back its work, or openings
  that were merged.
- The list of stages is read, its patterns are matched, and an output that's linked into an input is
  refused. Signals are noticed and passed on to the right processes, and the report has the right words.
- The C that calls inotify passes its events on, and reports what it loses itself. That C runs inside
  the program, and the proofs assume that it leaves the program's memory alone.

src/main.tests draws lists of stages and builds, runs the command on a fake kernel, and compares the
verdict, the stages to repeat and the exit code with a model. Stage by stage, with or without
`--redo`, it compares the findings and which stages ran too. The scripts in test/ use the real kernel,
with a real overflow, calls that fail in the C, closed folders, signals, editors, a compiler and a
large parallel build. The proofs don't rule out a panic, and no rule relies on a check at run time.

## Finer points
### Patterns and links in the list
A pattern that ends in `/` matches what's inside the folders that it fits, but not those folders
themselves. Otherwise, one with `*.` in its last name matches only files and links, so `src/**/*.d`
doesn't take in `src/init.d`. Any other, such as `**/.git` or `build-*`, matches folders too, with all
that's in them. On a path with no wildcard, a final `/` makes no difference.

A wildcard doesn't reach through a link, so if `linux` is a link, write `linux/**/*.o` and not
`**/*.o`, or its objects will count as sources.

The list is refused if, at the start, an entry of `outputs` leads through a symbolic link to or into
any stage's input, unless that input's own path goes through the link too. So if the build links
`out/include` to `linux/include`, put `out/include` in `generated`, where it names just the link.
**Don't write `out/include/**` in `generated` or `ignore`.** Links before the last name or the first
wildcard are followed, so that covers the link's target, and hides edits of those headers. Other
linked outputs, such as an `out` on another disk, are fine.

### Stages that are built from each other's files
A stage is built from any other whose files are among its inputs, even if that isn't in its `from`.
Those files are then its sources, so rewriting one after it's been read, as `strip` does, taints it. So
prefer `from`.

If it declares those files too, by path or pattern, they don't taint it. It's still built from an
earlier stage that could make them, but not from a later one. So a stage that lists `**/*.o` has every
later stage with an input folder in the project built from it.

### New and deep folders
A folder that the build makes and quickly fills among its sources puts their stages in doubt, unless
they have yet to start, or all that could be in it is generated or ignored. A folder whose path is too
long to watch, as some configure scripts make, is a doubt only if something in it could be a source of
any stage.

### Which processes get a signal
A process whose parent has gone is signaled only if it started after that stage did, and is still in
holdstill's session. So what an earlier stage left running is spared, and so is a server that has
detached itself. Processes are found in /proc, and without it only the first is signaled.

### Large trees
holdstill takes one inotify watch for each folder. If the report says that watches or events ran out,
raise the `fs.inotify` setting that it names. A tree of 100,000 sources in 20 stages adds about a second
and takes about 45 MB. When the stages are run one by one, a source costs that again for each further
stage that it feeds: if all 20 share the whole tree, it's 13 s and 500 MB.

## Known limits
These are the things that holdstill can't see. Most of them can make it call a build clean that isn't,
with no warning.

### Openings and timing
- **It can't tell who opened a file.** Anyone's opening counts as a use, apart from the one that an edit
  is written through. An edit by `sed -i`, or in an editor that loaded the file while its stage or the
  COMMAND ran, is late even if the build hadn't reached the file.
- **It misses a file that `make` skips, if that's opened later.** Looking at a file's time isn't an
  opening. If `make` skips a file, you edit it, and something opens it before that stage or the COMMAND
  ends, the verdict is still clean. Even `touch` opens it. A write through a mapping is taken for such
  an opening if it follows another edit. Within moments of a change of mode or times, it's taken for
  `touch`.
- **It doesn't know just when a stage starts and ends.** An edit in the last moments before its
  `running` line may count as after its start. An opening just after its end can count as its own:
  usually for about a millisecond, and for at most 0.1 s. If the program is held up for longer, it
  assumes the worse.
- **It doesn't follow work that a command leaves in the background.** What that opens isn't its stage's
  use, and nothing is seen once the last command has ended.
- **It misses a source that comes and goes around a listing** of its folder, as for a wildcard. So it
  does one that goes and comes back before it's opened.
- **It can miss a write that has no event,** as from another machine. The files' change times are
  compared at the end, which gives unknown. That can miss a write within moments of the start or of an
  early edit, one before an early change of mode or times, or one to a file that's edited again within
  moments of the end.
- **It can miss an overlap of a few microseconds,** since the kernel merges two like events in a row. A
  reader that opens a file together with its writer can be missed if a second reader overlaps it, or
  if the file is then replaced before it has closed it.
- **It can take a reader for a writer.** If a file is cut short by its name, with no opening, while a
  reader has it open but hasn't read yet, that looks like an early save. It's missed if the file is
  replaced before the reader closes it. So is a write through an opening from before the start, which
  is also missed if the writer closes the file before anything reads it, and a second reader follows.

What's too quick to tell apart isn't doubted, since harmless things have the same events, such as
`ln -sf`, or two early saves in a row.

### The list and `--redo`
- **An edit of the list of stages during the build has no effect.** The old `run` is used, and its
  stage can be kept even if the list is among its inputs.
- **`!` in a pattern is accepted, but makes no exception.** With `["**/*.c", "!**/z.c"]` in `ignore`, a
  late edit of z.c is missed.
- **A stage that's listed before the one that makes its input can be kept.** That happens if it skipped
  the old file, though the later stage then rewrites it.
- **A stage that's left out is taken to have opened nothing.** So it's kept if a source only gets a new
  mode or times, or if you edit a generated file that feeds it, such as a staged header.
- **A stage that's left out is kept even if its outputs have been removed.**

### Folders and links
- **Empty folders and a folder's mode don't count.** Making or removing an empty folder isn't a change,
  and nor is `chmod` on a folder.
- **Two kinds of swap are missed in a closed folder,** which is one that you can enter but not list. One
  is of a folder that's closed too, such as `sdk` in `opt/sdk/inc` if `opt` and `sdk` are both closed.
  That swap is found only if a source differs at the end, and so not if it's put back. The other is of
  an emptied folder that's removed while some process has it open or works in it until the build ends.
  What takes its place is then unwatched. Any other folder that's moved or removed from there is noticed.
- **A hard link that the build makes outside the watched folders is missed** if the source is then
  replaced, or is edited once the link has gone, and is opened afterwards. Seeing it would take a watch
  on every source, and there's none. So list the folder that it stages sources in under `outputs`.
- **A link that changes within moments of being made is missed.** For a hard link, that includes its
  source being replaced. While holdstill is held up, a link can be made, used and removed unseen,
  however long that takes.
- **A link's target outside the inputs is missed** if it's there for only part of the build.

### Harmless things that are held against you
- **In a project that's reached through a link, an absolute link can be a doubt.** If a link among the
  sources goes the same way, it counts as leading outside the inputs. Make it relative.
- **A missing input `out` is refused even if a stage makes `out/kernel`.** Make the folder first, or
  list `out/kernel`.

## Known bugs
- **A final `/` doesn't mean "only folders".** With no wildcard it's dropped, so `src/build/` in
  `ignore` hides a file of that name, and a late edit of that file is called clean. With a wildcard it
  leaves out the folder itself. So a closed folder that's ignored by `**/lost+found/` is still a doubt,
  as is a link to a folder that's ignored by `**/toolchain/`, and a missing input that's generated by
  `**/staging/` is refused. Leave the slash off those patterns.
- **A signal just after the last command loses the report.** With a large tree, holdstill is silent
  for some seconds while it takes a last look at the sources, and Ctrl-C then kills it.
- **A file that's opened before its stage starts, and closed after, counts as that stage's use.** So
  if you have a source open in `less` as its stage starts, and then quit and save it, the build is
  mixed.
- **A folder that's replaced by a link before its stage starts is held against the stage.** After
  `mv src/lib src/lib-1; ln -s lib-1 src/lib`, its files are reported as `changed with no write
  reported`, and the build is unknown.
- **Clearing away a folder of links in an output tree can make an untouched build unknown.** After
  `mv out/bin out/old; rm -r out/old`, the report sometimes says that `out/old` couldn't be watched.
- **Renaming many folders is slow in a large tree,** even if they're outputs. With ten stages that
  share 100,000 sources, 5,000 renames add over three minutes, during which holdstill is held up.

## Finding your way in the code
NOTES.md has the rules that must always hold, and the finer ones that this page leaves out. Run
`stet prove` and `stet test --scripts` after a change.

- src/stages_file.stet reads the list into a `Plan`, which says what each path means to each stage.
- src/schedule.stet decides how the build is run, and src/build.stet runs it.
- src/watcher.stet and its parts in src/watcher/ enter the kernel's events in the `Ledger`.
  src/blind_spot.stet lists the ways that they can lose sight of a path.
- The `Ledger` has a `Turn` for each command, and that has a `History` for each source.
- src/verdict.stet turns their findings into a verdict, and src/report.stet words it.
- Each module's tests are beside it. The scripts in test/ share test/helpers and test/stand_ins.py.
