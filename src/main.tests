// Draws a list of stages and what happens during the build, runs the whole command on them, and
// compares its verdict with a model that's written from the rules and shares no code with it.
import exec { FakeExec, FakeStreams, Script, Scripts }
import sim
import sockets { FakeSignals }
import system { FakeDisk, FakeStdout }
import tasks
import unix { SignalKind }
import ./fake_inotify { FakeInotify }
import ./inotify {
  Record, in_access, in_close_nowrite, in_close_write, in_create, in_delete, in_modify,
  in_moved_from, in_moved_to, in_open, in_q_overflow,
}
import ./stage_lists { Listed, list_of }

with Fs, Disk, FileInfo, FileControl = FakeDisk.new(), Inotify = FakeInotify {}
with Exec, Scripts = FakeExec.new(), Net = FakeStreams.new(), Stdout, Console = FakeStdout.new()
with Signals = FakeSignals.new()

// One folder is inside another, and one's name starts with another's.
table Folder | path: Str {
  lib        | "lib"
  lib_net    | "lib/net"
  libc       | "libc"
  out_0      | "out/s0"
  out_1      | "out/s1"
}

// Every file is there at the start, except a new source.
table Name     | text: Str {
  source       | "a.c"
  new_source   | "b.c"
  object       | "a.o"
  other_object | "b.o"
  swap         | "a.swp"
}

data File { folder: Folder, name: Name }

fn File.path(self) -> Text { "/fw/{@folder.path}/{@name.text}" }

fn all_files() -> List<File> {
  Folder.all.flat_map(folder => Name.all.map(name => File { folder, name }))
}

type Generated = nothing | objects_in(Folder) | one_object_in(Folder)

// The stage at position n is named sn, and its output tree is out/sn.
data DrawnStage { inputs: List<Folder>, generated: Generated, from: List<Position> }
  where inputs.size <= 2 and from.size <= 2

type Position = Int where 0 <= it <= 2
type DrawnStages = List<DrawnStage> where 1 <= it.size <= 4

// A step names one of three files, so that steps often meet.
type Step =
  | compile(Position)
  | start_reading(Position)
  | save(Position)
  | save_by_renaming(Position)
  | remove(Position)
  | write_with_no_event(Position)
  | lose_events
  | pause

type Steps = List<Step> where it.size <= 12

// Leaves out what a list is refused for: a later stage in `from`, or its own output as an input.
// Each stage is also fed by an empty folder of its own, since it has to have some input.
fn listing(stages: [DrawnStage]) -> Text {
  var entries = List<Listed>()
  for at, stage in stages {
    entries.push(Listed {
      name: "s{at}",
      inputs: stage.inputs.map(input => Text(input.path)).filter(input => input != "out/s{at}")
        + ["own/s{at}"],
      outputs: ["out/s{at}"],
      generated: match stage.generated {
        :nothing => []
        :objects_in(folder) => ["{folder.path}/*.o"]
        :one_object_in(folder) => ["{folder.path}/a.o"]
      },
      from: stage.from.filter(origin => origin < at).map(origin => "s{origin}"),
      run: "make s{at}",
    })
  }

  list_of(entries, ignore: ["**/*.swp"])
}

fn generates(stages: [DrawnStage], at: Int, file: File) -> Bool {
  file.folder.path == "out/s{at}" or match stages[at].generated {
    :nothing => false
    :objects_in(folder) => file.folder == folder and file.name is :object | :other_object
    :one_object_in(folder) => file.folder == folder and file.name is :object
  }
}

fn is_input(stages: [DrawnStage], at: Int, file: File) -> Bool {
  inputs = stages[at].inputs.filter(input => input.path != "out/s{at}")  // As in `listing`.
  inputs.has(file.folder) or (file.folder is :lib_net and inputs.has(:lib))
}

fn is_source(stages: [DrawnStage], at: Int, file: File) -> Bool {
  is_input(stages, at, file) and file.name is not :swap and not generates(stages, at, file)
}

fn is_built_from(stages: [DrawnStage], at: Int, origin: Int) -> Bool {
  (origin < at and stages[at].from.any(named => named == origin)) or all_files().any(file => {
    generates(stages, origin, file)
      and if origin < at { is_input(stages, at, file) } else { is_source(stages, at, file) }
  })
}

fn and_those_built_from(stages: [DrawnStage], first: [Int]) -> List<Int> {
  var found = Set.of(first)
  for _ in stages {
    for at in 0..stages.size {
      if found.any(origin => is_built_from(stages, at, origin)) { found.add(at) }
    }
  }

  found.keys().sorted()
}

type Fact = opened(File) | edited(File) | edited_unseen(File)

// What really happened, as somebody who saw everything would tell it.
data Truth {
  missing: Set<File>,
  opened: Set<File> = Set(),
  edited: Set<File> = Set(),
  edited_late: Set<File> = Set(),
  edited_unseen: Set<File> = Set(),
  has_lost_events: Bool = false,
  facts: List<Fact> = [],
}

fn Truth.note_edit(edit self, file: File) {
  @facts.push(:edited(file))
  @edited.add(file)
  if @opened.has(file) { @edited_late.add(file) } else { @edited_unseen.swap_remove(file) }
}

fn Truth.may_have_skipped(self, stages: [DrawnStage], file: File) -> Bool {
  came_and_went = file.name is :new_source and @missing.has(file)
  is_generated = any at in 0..stages.size { generates(stages, at, file) }
  @edited.has(file) and not @opened.has(file) and not came_and_went and not is_generated
}

data Outcome { last_lines: List<Text>, exit_code: u8 }

fn expected_outcome(stages: [DrawnStage], truth: Truth, has_succeeded: Bool) -> Outcome {
  var is_mixed = false, in_question = List<Int>()
  for at in 0..stages.size {
    is_tainted = truth.edited_late.any(file => is_source(stages, at, file))
    is_in_doubt = truth.has_lost_events or all_files().any(file => {
      is_source(stages, at, file)
        and (truth.edited_unseen.has(file) or truth.may_have_skipped(stages, file))
    })

    if is_tainted { is_mixed = true }
    if is_tainted or is_in_doubt { in_question.push(at) }
  }

  names = and_those_built_from(stages, in_question).map(at => " s{at}").join("")
  if is_mixed {
    return Outcome { last_lines: ["verdict: mixed", "repeat:{names}"], exit_code: 1 }
  }

  if not in_question.is_empty() {
    return Outcome { last_lines: ["verdict: unknown", "repeat:{names}"], exit_code: 3 }
  }

  Outcome {
    last_lines: ["verdict: clean", "repeat:"],
    exit_code: if has_succeeded { 0 } else { 4 },
  }
}

fn first_truth(files: [File]) -> Truth {
  Truth { missing: Set.of(files.filter(file => file.name is :new_source)) }
}

// Takes the steps on the disk, and sends the events that Linux would.
fn play(take truth: Truth, files: [File], steps: [Step]) -> Truth {
  for step in steps {
    contents = "x".repeat(truth.facts.size + 1)
    match step {
      :compile(at) | :start_reading(at) => if not truth.missing.has(files[at]) {
        Inotify.send(files[at].path(), [in_open])
        if step is :compile(_) {
          Inotify.send(files[at].path(), [in_access, in_close_nowrite])
        }

        truth.opened.add(files[at])
        truth.facts.push(:opened(files[at]))
      }
      :save(at) => {
        if truth.missing.swap_remove(files[at]) { Inotify.send(files[at].path(), [in_create]) }
        Fs.write_file(files[at].path(), contents)
        Inotify.send(files[at].path(), [in_open, in_modify, in_close_write])
        truth.note_edit(files[at])
      }
      :save_by_renaming(at) => {
        truth.missing.swap_remove(files[at])
        Fs.write_file(files[at].path(), contents)
        Inotify.send("{files[at].path()}~", [
          in_create,
          in_open,
          in_modify,
          in_close_write,
          in_moved_from,
        ])
        Inotify.send(files[at].path(), [in_moved_to])
        truth.note_edit(files[at])
      }
      :remove(at) => if truth.missing.add(files[at]) {
        io.remove(system.any_path(files[at].path()))
        Inotify.send(files[at].path(), [in_delete])
        truth.note_edit(files[at])
      }
      :write_with_no_event(at) => {
        // README.md says that such a write can be missed within moments of an early edit.
        _ = tasks.sleep(1s)
        if not truth.missing.has(files[at]) {
          Fs.write_file(files[at].path(), contents)
          truth.edited_unseen.add(files[at])
          truth.facts.push(:edited_unseen(files[at]))
        }
      }
      :lose_events => {
        Inotify.records.push(Record { watch: -1, mask: in_q_overflow })
        truth.has_lost_events = true
      }
      :pause => { _ = tasks.sleep(1s) }
    }
  }

  truth
}

fn make_tree(stages: [DrawnStage]) {
  for file in all_files() {
    if file.name is not :new_source { Fs.write_file(file.path(), "") }
  }

  for at in 0..stages.size { io.make_folders("/fw/own/s{at}") }
  Fs.write_file("/fw/stages.json", listing(stages))
}

fn duration_of(steps: [Step]) -> Duration {
  1s * steps.count(step => step is :pause | :write_with_no_event(_)) + 20ms
}

fn check_against_model(
  stages: [DrawnStage],
  files: [File],
  steps: [Step],
  has_succeeded: Bool,
) -> Outcome {
  make_tree(stages)

  // The steps stand for the build, so they have to fall between its start and its end. It ends just
  // after the last, before the watcher would next have woken.
  sim.set_max_delay(0ms)
  code = if has_succeeded { 0 } else { 2 }
  Exec.register("make", Script { code, steps: [:sleep(duration_of(steps))] })
  (exit_code, truth) = tasks.all(
    () => run("/fw/stages.json", ["make"]),
    () => {
      _ = tasks.sleep(10ms)
      expect Exec.calls == [["make"]]
      play(first_truth(files), files, steps)
    },
  )

  lines = Stdout.out.utf8_lossy().lines().map(line => Text(line))
  outcome = Outcome { last_lines: copy lines.last_items(2), exit_code }
  expect outcome == expected_outcome(stages, truth, has_succeeded)
  outcome
}

test "the verdict, the stages to repeat and the exit code agree with a model" (
  stages: DrawnStages,
  files: [File; 3],
  steps: Steps,
  has_succeeded: Bool,
) {
  _ = check_against_model(stages, files, steps, has_succeeded)
}

test "the model and the command both follow a late edit through an output to the last stage" {
  stages = [
    DrawnStage { inputs: [:lib], generated: :objects_in(:lib), from: [] },
    DrawnStage { inputs: [:libc], generated: :nothing, from: [] },
    DrawnStage { inputs: [:out_0], generated: :nothing, from: [] },
    DrawnStage { inputs: [], generated: :nothing, from: [2] },
  ]

  files = [
    File { folder: :lib_net, name: :source },
    File { folder: :lib, name: :object },
    File { folder: :libc, name: :source },
  ]

  harmless: List<Step> = [:save(2), :compile(2), :compile(1), :save(1), :compile(0), :pause]
  (last, verdict_line, repeat_line) = each(
    (Step.pause, "verdict: clean", "repeat:"),
    (Step.save(0), "verdict: mixed", "repeat: s0 s2 s3"),
    (Step.write_with_no_event(2), "verdict: unknown", "repeat: s1"),
    (Step.lose_events, "verdict: unknown", "repeat: s0 s1 s2 s3"),
  )

  outcome = check_against_model(stages, files, harmless + [last], true)
  expect outcome.last_lines == [verdict_line, repeat_line]
}

// The rest is about stages that are run one by one.

// What's done while a stage runs, and how it ends.
data Shift { steps: List<Step>, votes_to_fail: [Bool; 3] } where steps.size <= 5

// It takes all three votes, so that only about one stage in eight fails, and later ones get to run.
fn Shift.is_failure(self) -> Bool { @votes_to_fail.all(vote => vote) }

// The facts from while a stage ran, and the files that weren't there when it started.
data Span { start: Size, end: Size, missing: Set<File> }

// The words for each thing that's held against a stage on account of one file.
fn charges(stages: [DrawnStage], truth: Truth, span: Span, file: File) -> List<Text> {
  since_start = truth.facts[span.start..]
  opening = truth.facts[span.start..span.end].find(:opened(file))
  if opening is some(at) and since_start[at..].has(:edited(file)) {
    return ["changed after it was first opened"]
  }

  var found = List<Text>()
  is_let_off = (span.missing.has(file) and truth.missing.has(file))
    or any at in 0..stages.size { generates(stages, at, file) }
  if opening is none and since_start.has(:edited(file)) and not is_let_off {
    found.push("changed and not opened while the stage ran, so it may have been skipped")
  }

  changes = since_start.filter(fact => fact == :edited(file) or fact == :edited_unseen(file))
  if changes.last() == :edited_unseen(file) { found.push("changed with no write reported") }
  found
}

// The stages that each path and charge are held against.
fn all_charges(
  stages: [DrawnStage],
  truth: Truth,
  spans: Map<Int, Span>,
) -> Map<(File, Text), List<Int>> {
  var found = Map<(File, Text), List<Int>>()
  for at, span in spans {
    for file in all_files().filter(file => is_source(stages, at, file)) {
      for charge in charges(stages, truth, span, file) {
        found.get_or_insert((file, charge), []).push(at)
      }
    }
  }

  found
}

fn tainted_stages(stages: [DrawnStage], truth: Truth, spans: Map<Int, Span>) -> List<Int> {
  var late = List<Int>()
  for (_, charge), named in all_charges(stages, truth, spans) {
    if charge.starts_with("changed after") { late.extend(named) }
  }

  and_those_built_from(stages, late)
}

// The report, without its headings and the table of stages, and in no particular order.
fn expected_lines(
  stages: [DrawnStage],
  truth: Truth,
  spans: Map<Int, Span>,
  failed: Int?,
) -> (List<Text>, u8) {
  all = List.filled_by(stages.size, at => at)
  var charged = all_charges(stages, truth, spans), lines = List<Text>()
  var in_question = all.filter(at => not spans.has(at) or failed == at or truth.has_lost_events)
  for (file, charge), named in charged {
    lines.push("  {file.folder.path}/{file.name.text}: {charge} {names_of(named)}")
    in_question.extend(named)
  }

  if truth.has_lost_events {
    lines.push("  /: the kernel dropped events (see fs.inotify.max_queued_events) {names_of(all)}")
  }

  for file in all_files() {
    is_early = spans.any((at, span) => {
      is_source(stages, at, file)
        and truth.facts[span.start..span.end].has(:opened(file))
        and truth.facts[..span.end].has(:edited(file))
    })

    if is_early
        and not all.any(at => generates(stages, at, file))
        and not charged.any(((other, _), _) => other == file) {
      lines.push("  {file.folder.path}/{file.name.text}")
    }
  }

  lines.push(
    if failed is some(at) {
      "Stage s{at} failed with exit code 7."
    } else if spans.size < stages.size {
      "The build stopped short."
    } else {
      "The build succeeded."
    }
  )

  (name, code): (Str, u8) = if not tainted_stages(stages, truth, spans).is_empty() {
    ("mixed", 1)
  } else if truth.has_lost_events or not charged.is_empty() {
    ("unknown", 3)
  } else {
    ("clean", if in_question.is_empty() { 0 } else { 4 })
  }

  lines.push("verdict: {name}")
  lines.push("repeat:{and_those_built_from(stages, in_question).map(at => " s{at}").join("")}")
  (lines.sorted(), code)
}

fn names_of(stages: [Int]) -> Text { "[{stages.sorted().map(at => "s{at}").join(", ")}]" }

// Plays each stage that the model expects to start, once it has.
fn play_shifts(
  stages: [DrawnStage],
  files: [File],
  shifts: [Shift],
  left_out: [Int],
) -> (Truth, Map<Int, Span>, Int?) {
  var truth = first_truth(files), spans = Map<Int, Span>()

  // A stage that's left out was built just before anything here happened.
  for at in left_out {
    spans[at] = Span { start: 0, end: 0, missing: truth.missing }
  }

  _ = tasks.sleep(5ms)
  for at in 0..stages.size {
    if left_out.has(at) or tainted_stages(stages, truth, spans).has(at) { continue }
    expect Exec.calls.last() == ["sh", "-c", "make s{at}"]
    (start, missing) = (truth.facts.size, copy truth.missing)
    truth = play(truth, files, shifts[at].steps)
    spans[at] = Span { start, end: truth.facts.size, missing }
    if shifts[at].is_failure() { return (truth, spans, at) }
    _ = tasks.sleep(20ms)
  }

  (truth, spans, none)
}

// `named` has the stages that are given to --redo.
fn check_stages_against_model(
  stages: [DrawnStage],
  files: [File],
  shifts: [Shift],
  named: [Int] = [],
) -> u8 {
  all = List.filled_by(stages.size, at => at)
  redone = and_those_built_from(stages, named)
  left_out = all.filter(at => not named.is_empty() and not redone.has(at))
  make_tree(stages)
  sim.set_max_delay(0ms)
  for at in 0..stages.size {
    code = if shifts[at].is_failure() { 7 } else { 0 }
    script = Script { code, steps: [:sleep(duration_of(shifts[at].steps))] }
    Exec.register("sh", script, ["-c", "make s{at}"])
  }

  (exit_code, (truth, spans, failed)) = tasks.all(
    () => run("/fw/stages.json", [], named.map(at => "s{at}")),
    () => play_shifts(stages, files, shifts, left_out),
  )
  started = all.filter(at => spans.has(at) and not left_out.has(at))
  expect Exec.calls.map(call => call.join(" ")) == started.map(at => "sh -c make s{at}")

  lines = Stdout.out.utf8_lossy().lines().map(line => Text(line))
  for at in 0..stages.size {
    row = lines.first_where(line => line.starts_with("  s{at} ")) else panic("each has a row")
    opened = spans.get(at).map(span => all_files().count(file => {
      is_source(stages, at, file) and truth.facts[span.start..span.end].has(:opened(file))
    }))

    counts = if opened is some(count) { "  {count} source" } else { "  not run" }
    expect row.contains(if left_out.has(at) { "  left out" } else { counts })
  }

  told = lines.filter(
    line => line == "repeat:" or not (line == "" or line.ends_with(":") or line.starts_with("  s"))
  )
  expect (told.sorted(), exit_code) == expected_lines(stages, truth, spans, failed)
  exit_code
}

test "the report on stages that are run one by one agrees with a model" (
  stages: DrawnStages,
  files: [File; 3],
  shifts: [Shift; 4],
) {
  _ = check_stages_against_model(stages, files, shifts)
}

// Drawn stages seldom share a source, so here they all do.
test "the same holds for a source that feeds every stage" (shifts: [Shift; 3], is_new: Bool) {
  alone = DrawnStage { inputs: [:lib], generated: :nothing, from: [] }
  stages = [alone, alone, DrawnStage { ..alone, from: [0] }]
  file = File { folder: :lib, name: if is_new { :new_source } else { :source } }
  _ = check_stages_against_model(stages, [file, file, file], shifts)
}

type Named = List<Size> where 1 <= it.size <= 3

test "the report on stages that are redone agrees with the model" (
  stages: DrawnStages,
  files: [File; 3],
  shifts: [Shift; 4],
  named: Named,
) {
  _ = check_stages_against_model(stages, files, shifts, named.map(at => at % stages.size))
}

test "the same holds for a source that also feeds the stages that are left out" (
  shifts: [Shift; 3],
  is_new: Bool,
  named: Position,
) {
  alone = DrawnStage { inputs: [:lib], generated: :nothing, from: [] }
  stages = [alone, alone, DrawnStage { ..alone, from: [0] }]
  file = File { folder: :lib, name: if is_new { :new_source } else { :source } }
  _ = check_stages_against_model(stages, [file, file, file], shifts, [named])
}

test "a signal stops later stages from starting, even if the one that's running succeeds" {
  make_tree(List.filled(2, DrawnStage { inputs: [], generated: :nothing, from: [] }))
  sim.set_max_delay(0ms)
  Exec.register("sh", Script { ignores_signals: true, steps: [:sleep(1s)] })
  Signals.after(each(500ms, 999ms, 1s), each(SignalKind.int, :quit, :term, :hup))
  expect run("/fw/stages.json", []) == 4
  expect Exec.calls == [["sh", "-c", "make s0"]]
  expect Stdout.out.starts_with("\nThe build stopped short.\n")
  expect Stdout.out.ends_with("  s1  repeat  not run\nverdict: clean\nrepeat: s1\n")
}

test "a shell that can't be started loses the report only if no stage has run" {
  make_tree(List.filled(3, DrawnStage { inputs: [], generated: :nothing, from: [] }))
  expect run("/fw/stages.json", []) fails build.CannotRun { .. }

  for at in [0, 2] { Exec.register("sh", Script {}, ["-c", "make s{at}"]) }
  expect run("/fw/stages.json", []) == 4
  expect Stdout.out.ends_with("verdict: clean\nrepeat: s1 s2\n")
}

test "with --redo too, a shell that can't be started loses the report only if no stage has run" {
  make_tree(List.filled(3, DrawnStage { inputs: [], generated: :nothing, from: [] }))
  expect run("/fw/stages.json", [], ["s1", "s2"]) fails build.CannotRun { .. }

  Exec.register("sh", Script {}, ["-c", "make s1"])
  expect run("/fw/stages.json", [], ["s1", "s2"]) == 4
  expect Stdout.out.ends_with("verdict: clean\nrepeat: s2\n")
}
