# Notes

## Open questions
None.

## Rules that must always hold
1. If I change a source after it was first opened, its stage is tainted, even if I put the bytes
   back, whatever its folder is named and whichever output links to it.
2. If I only save a source before its first use, and it's opened afterwards, nothing is tainted.
3. I'm told to repeat every stage that's in question and every stage built from one, and no other.
   A stage is never kept if an earlier one whose files could be among its inputs is to be repeated.
4. A stage's declared generated files never taint that stage.
5. If events were lost, the build is never called clean.
6. If I change a source during the build and nothing ever opens it, the build isn't called clean, and
   no stage that it feeds is kept. That alone never makes a build mixed.

When the stages are run one by one, rules 1, 2 and 6 hold for each stage from its own start, with
only the openings made while it runs. A stage that failed, or was to run and didn't, is in
question. Also:

7. If I change a source after its stage starts, that stage is kept only if it then opened the source
   while running, and hadn't before, or the file is let off.
8. An edit that I finish before a stage starts never counts as an edit of that stage's sources,
   whichever editor I use.

With `--redo`, a stage that's left out counts as having started and finished just before the run.
Being left out doesn't put it in question. Also:

9. No stage runs unless I named it or it's built from one that I named, and none runs twice.

## Other rules
- Mixed outranks unknown. A mixed build's stages to repeat include those that are only in doubt.
- An overflow of the kernel's queue puts every stage in doubt, even one that's reported just after
  the build's end. A folder that can't be watched or listed, or that's unmounted, puts in doubt the
  stages that have a tree there. README.md has the exception for a folder whose path is too long.
  A file with such a path is a doubt only if it's a source. The next rule is the other exception.
- A closed folder above the trees is no doubt if each way down from it is by a folder that exists. If
  one of those is moved or removed, the stages that it feeds and that have started are in doubt.
- A new folder that changes before it can be watched puts in doubt the stages that it feeds, and so
  does one that's moved in. If it feeds no stage, as with most output folders, nothing was lost.
- A stage is built from an earlier one whose patterns could match in one of its input folders, whether
  or not they do. So it is from a later one, unless it lists the same pattern or generates that folder.
- If any choice in a pattern's braces has `*.` in its last name, as in `{*.o,tmp}`, none of them
  matches a folder. An input or output that doesn't exist yet isn't refused for fitting such a pattern.
- Moving a folder replaces every file in it. A file that's created, read and removed among a stage's
  sources taints the stage, unless it's generated or ignored.
- A file that's found in a new folder counts as added. Unless it's then seen to be opened, it's listed
  as never opened, beside the doubt about its folder.
- Listing a folder, or looking at a file's time, isn't a use.
- An opening for writing after a source's first use puts its stages in doubt even if no write is
  seen. So does a change of its mode or times then, or a new hard link to it at any time (but see
  README.md's "What it can't see"). Linux reports `touch -m` as a write, so that's an edit.
- A symbolic link that leads to something outside its stage's inputs puts that stage in doubt,
  unless either end is ignored, or the stage or one in its `from` generates the target. Each link
  on the way to the target counts as a target too.
- Changing a source that's a symbolic link, or that has other hard links, puts its stages in doubt
  even if it wasn't seen to be opened. So does changing a link on the way to an input. A link to a
  name in its own folder that hasn't existed, such as an editor's lock, is let off this doubt. If
  it's there at the start or the end, changing it is still an unopened edit.
- Doubts that are known before the build starts are printed as warnings, and the build still runs.
- The list of stages is refused if it has an unknown key, a name that's repeated or isn't one word, a
  stage with neither `inputs` nor `from`, a tree that's ignored, an input that its own stage wholly
  generates, a missing input that no stage makes, or a pattern in `outputs`. If the list is a link,
  its paths start from its target's folder.
- The build runs in the current folder, with the caller's streams, and its variables apart from those
  that begin with `STET_`. A script needs a `#!` line.
- SIGTERM and SIGHUP are passed on to the build, and so are SIGINT and SIGQUIT unless this is a
  terminal's foreground job, where the terminal does that. The report still follows.
- A process that's orphaned by the time a signaled command ends gets the signal then, if it hasn't
  had one. So cleanup that a `trap` leaves in the background is stopped too.

When the stages are run one by one:
- The rules above on new folders, changed links, modes and hard links hold only from a stage's start.
- A stage starts just before its `holdstill: running` line. Its sources are listed afresh then, so
  even an earlier change that had no event isn't held against it.
- An opening counts as a stage's own if it's taken within 0.1 s of the stage's last being seen to
  run, even in rule 7. Any other that may have come after the stage's end is a use if the source is
  changed later, but doesn't excuse an earlier change.
- An opening for writing puts a finished stage in doubt if the stage had used that source.
- The inputs are those that the list named when the build began. If a link on the way to one leads
  somewhere else by the time its stage starts, it leads outside the inputs, unless that's listed too.
- A stage's "outputs written" counts its files that were written at any time in the build.
- If the shell can't be started for the first stage that's to run, the exit code is 2. If a later
  one's can't, that's printed, no other stage starts, and the report follows.
- An empty `run`, or one with a zero byte, is refused even with a COMMAND, or if its stage is left
  out.

With `--redo`:
- Tabs and line breaks separate names too. If the option is given twice, both values count, and each
  needs a name.
- A stage that's left out is judged as one that has finished and opened nothing: a change to one of
  its sources is a doubt, and never makes the build mixed. A change of mode or times is harmless, and
  a file that some stage generates is let off.
- Every doubt that a finished stage can have applies to one that's left out, such as lost events or a
  link that leads outside its inputs. Its row then says `repeat  left out`, and it still doesn't run.
