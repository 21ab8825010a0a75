# Notes

## Open questions
None.

## Rules that must always hold
With a COMMAND, every stage starts and ends with it. When the stages are run one by one, the rules
hold for each stage from its own start, with only the openings made while it runs. A stage that
`--redo` leaves out counts as having started and finished just before the run.

The exceptions are bugs that remain, and README.md lists them under "Known bugs".

1. If I change a source after it was first opened, its stage is tainted, even if I put the bytes
   back, whatever its folder is named and whichever output links to it.
   *Exception:* a path with no wildcard and a final `/`, such as `src/build/` in `ignore`, hides a
   file of that name too.
2. If I only save a source before its first use, and it's opened afterwards, nothing is tainted.
   *Exception:* a file that's opened before its stage starts, and closed after, counts as used.
3. An edit that I finish before a stage starts never counts as an edit of that stage's sources,
   whichever editor I use.
   *Exception:* replacing a folder with a link to where it has moved puts the stage in doubt.
4. If I change a source after its stage starts, that stage is kept only if it then opened the source
   while running, and hadn't before, or the file is let off. So if nothing ever opens it, the build
   isn't called clean, and no stage that it feeds is kept. That alone never makes a build mixed.
   *Exception:* the same as in rule 1.
5. I'm told to repeat every stage that's in question and every stage built from one, and no other.
   A stage is never kept if an earlier one whose files could be among its inputs is to be repeated.
   A stage that failed, or was to run and didn't, is in question. Being left out doesn't make it so.
   *Exception:* moving and then removing an output folder that holds links can put its stage in
   question for no reason, and so can a folder that's ignored only by a pattern with a final `/`.
6. A stage's declared generated files never taint that stage.
7. If events were lost, the build is never called clean.
8. With `--redo`, no stage runs unless I named it or it's built from one that I named, and none runs
   twice.

## Other rules
These are the rules that neither SPEC.md nor README.md gives.

### Uses and changes
- Listing a folder isn't a use.
- Moving a folder replaces every file in it, and a file that's found in a new folder counts as added.
- A file that's created, read and removed among a stage's sources taints the stage, unless it's
  generated or ignored.
- Once a stage has used a source, opening that for writing puts the stage in doubt, even if no write
  is seen or the stage has finished. So does a change of its mode or times. Linux reports `touch -m`
  as a write, so that's an edit.
- An opening counts as a stage's own if it's taken within 0.1 s of the stage's last being seen to
  run, even in rule 4. Any other that may have come after the stage's end is a use if the source is
  changed later, but doesn't excuse an earlier change.
- A stage's sources are listed afresh when it starts, so even an earlier change that had no event
  isn't held against it.

### Doubts that count whenever they arise
These count even against a stage that has yet to start, has finished or is left out. Those that are
known before the build starts are printed as warnings, and the build still runs.

- An overflow of the kernel's queue counts even if it's reported just after the build's end.
- A folder that can't be watched or listed, or that's unmounted, puts in doubt the stages that have a
  tree there. A closed folder above the trees is no doubt if each way down from it is by a folder
  that exists, and a file whose path is too long is a doubt only if it's a source.
- A symbolic link that leads outside its stage's inputs is no doubt if either end is ignored, or if
  the stage or one in its `from` generates the target. Each link on the way to the target counts as a
  target too.
- The inputs are those that the list named when the build began. If a link on the way to one leads
  somewhere else by the time its stage starts, it leads outside the inputs, unless that's listed too.

### Doubts that count from a stage's start
- A new folder that changes before it can be watched puts in doubt the stages that it feeds. So does
  a folder that's moved in, and one that's moved or removed from a closed folder above the trees. If
  it feeds no stage, as with most output folders, nothing was lost (but see rule 5's exception).
- Changing a source that's a symbolic link or has other hard links puts its stages in doubt, even if
  it wasn't seen to be opened. So does changing a link on the way to an input, or making a new hard
  link to a source, within README.md's known limits.
- A link to a name in its own folder that hasn't existed, such as an editor's lock, is let off that
  doubt. If it's there at the start or the end, changing it is still an unopened edit.

### The list of stages
- It's refused if it has an unknown key, a name that's repeated or isn't one word, a stage with
  neither `inputs` nor `from`, a tree that's ignored, an input that its own stage wholly generates, a
  missing input that no stage makes, or a pattern in `outputs`. So it is for a `run` that's empty or
  has a zero byte, even one that wouldn't be used.
- If the list is a link, its paths start from its target's folder.
- A stage is built from another whose patterns could match in one of its input folders, whether or
  not they do. If the other is a later one, that's unless this one lists the same pattern or
  generates that folder.
- If any choice in a pattern's braces has `*.` in its last name, as in `{*.o,tmp}`, none of them
  matches a folder. An input or output that doesn't exist yet isn't refused for fitting such a pattern.

### Running the build
- The build runs in the current folder, with the caller's streams, and its variables apart from those
  that begin with `STET_`. A script needs a `#!` line.
- If the shell can't be started for the first stage that's to run, the exit code is 2. If a later
  one's can't, that's printed, no other stage starts, and the report follows.
- SIGINT and SIGQUIT are passed on as SIGTERM and SIGHUP are, unless this is a terminal's foreground
  job, where the terminal does that. The report follows any of them that comes before the last
  command has ended.
- A process that's orphaned by the time a signaled command ends gets the signal then, if it hasn't
  had one. So cleanup that a `trap` leaves in the background is stopped too.
- Tabs and line breaks separate `--redo`'s names too. If the option is given twice, both values
  count, and each needs a name.

### The report
- A stage's "outputs written" counts its files that were written at any time in the build.
- A file in a new folder that isn't then seen to be opened is listed as never opened, beside the
  doubt about its folder.
- A stage that's left out never makes the build mixed. If it's in doubt, its row says
  `repeat  left out`, and it still doesn't run.
