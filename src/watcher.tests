// Has what all the watcher's tests share, and the tests of events. Each part in watcher/ has its
// own.
import io
import system { FakeDisk }
import ./fake_inotify { FakeInotify }
import ./fixtures { by_stage, firmware, one_command }
import ./inotify {
  in_access, in_attrib, in_close_nowrite, in_close_write, in_create, in_delete, in_isdir, in_modify,
  in_moved_to, in_open, in_q_overflow,
}
import ./stage_lists { Listed, list_of }
import ./stages_file
import ./verdict { Finding }

fn firmware_disk() -> FakeDisk {
  var fake = FakeDisk.new()
  for path in ["linux/net/ip.c", "linux/.git/index", "include/board.h", "apps/httpd.c", "docs/a"] {
    fake.write_file("/fw/{path}", "old")
  }

  fake.write_file("/fw/out/kernel/vmlinux", "old")
  fake
}

with Fs, Disk, FileInfo, FileControl = firmware_disk(), Inotify = FakeInotify {}

// What the build and the engineer do.

fn compile(path: Str) { Inotify.send(path, [in_open, in_access, in_close_nowrite]) }

fn save(path: Str) {
  Fs.write_file(path, "newer")
  Inotify.send(path, [in_open, in_modify, in_close_write])
}

fn remove(path: Str) {
  io.remove(system.any_path(path))
  Inotify.send(path, [in_delete])
}

fn announce_folder(path: Str) { Inotify.send(path, [in_create | in_isdir]) }

// What may be done to a source before its first use, and whether that's an edit.
table Deed        | is_edit: Bool {
  saving          | true
  renaming_over   | true
  mapped_writing  | true
  adding          | true
  adding_a_folder | true
  changing_mode   | false
  touching        | false
  opening_idly    | false
}

fn Deed.carry_out(self) -> Text {
  path = match self {
    :adding => "/fw/apps/new.c"
    :adding_a_folder => "/fw/apps/ssh/new.c"
    else => "/fw/apps/httpd.c"
  }

  if self is not :opening_idly { Fs.write_file(path, "restamped") }
  match self {
    :saving => Inotify.send(path, [in_open, in_modify, in_close_write])
    :renaming_over => Inotify.send(path, [in_moved_to])
    :mapped_writing | :opening_idly => Inotify.send(path, [in_open, in_close_write])
    :adding => Inotify.send(path, [in_create, in_open, in_close_write])
    :adding_a_folder => announce_folder("/fw/apps/ssh")
    :changing_mode => Inotify.send(path, [in_attrib])
    :touching => Inotify.send(path, [in_open, in_attrib, in_close_write])
  }

  path
}

// Driving the watcher.

fn watch_whole_build(plan: Plan = firmware()) -> Watcher { Watcher.start(plan, one_command()) }

fn watch_by_stage(left_out: [Size] = []) -> Watcher {
  Watcher.start(firmware(), by_stage(left_out))
}

fn watch_one_stage(inputs: [Text], made: [Text] = [], ignore: [Text] = []) -> Watcher {
  list = list_of([Listed { name: "a", inputs, generated: made }], ignore)
  Watcher.start(stages_file.parse("/fw", list), :by_stage([:run("make")]))
}

fn Watcher.begin(edit self, stage: Size) {
  @prepare(stage)
  @advance(stage, :running)
}

fn Watcher.finish(edit self, stage: Size) {
  @catch_up()
  @advance(stage, :finished)
}

fn Watcher.findings(edit self) -> List<Finding> {
  @catch_up()
  @ledger.findings()
}

fn Watcher.last_findings(edit self) -> List<Finding> {
  @catch_up()
  @audit()
  @ledger.findings()
}

// This leaves out the doubt about an unopened edit, which would hide the lack of any other.
fn Watcher.questions_stage(edit self, stage: Size) -> Bool {
  @catch_up()
  @audit()
  others = @ledger.findings().filter(finding => finding.cause is not :unopened_edit)
  verdict.judge(@ledger.plan.built_from(), others).repeat.has(stage)
}

// Common findings.

fn unopened_edit(path: Str, stages: [Size]) -> Finding {
  Finding { cause: :unopened_edit, path, stages }
}

fn unopened_in_stage(path: Str, stage: Size) -> Finding {
  Finding { cause: :unopened_in_stage, path, stages: [stage] }
}

fn watched_late(path: Str, stages: [Size]) -> Finding {
  Finding { cause: :watched_late, path, stages }
}

// Events.

test "events reach the ledger under their whole path" {
  var watcher = watch_whole_build()
  compile("/fw/linux/net/ip.c")
  save("/fw/linux/net/ip.c")
  expect watcher.findings()
    == [Finding { cause: :late_edit, path: "/fw/linux/net/ip.c", stages: [0] }]
}

test "a source is listed as never opened exactly if it was edited, by any means, and then left" (
  deed: Deed,
  had_new_mode: Bool,
) {
  var watcher = watch_whole_build()
  if had_new_mode {
    Fs.write_file("/fw/apps/httpd.c", "a new stamp")
    Inotify.send("/fw/apps/httpd.c", [in_attrib])
    watcher.catch_up()
  }

  path = deed.carry_out()
  watcher.catch_up()
  afterwards = each<List<u32>>([], [in_open], [in_open, in_access, in_close_nowrite])
  Inotify.send(path, afterwards)
  expect watcher.findings().filter(finding => finding.cause is not :watched_late)
    == if deed.is_edit and afterwards.is_empty() { [unopened_edit(path, [1])] } else { [] }
}

test "an overflow puts every stage in doubt" {
  var watcher = watch_whole_build()
  Inotify.records.push(Record { watch: -1, mask: in_q_overflow })
  expect watcher.findings() == [Finding { cause: :events_lost, path: "/", stages: [0, 1, 2] }]
}

test "an overflow counts even if it's only reported during the last look at the sources" {
  var watcher = watch_whole_build()
  watcher.catch_up()
  Inotify.records.push(Record { watch: -1, mask: in_q_overflow })
  watcher.audit()
  expect watcher.ledger.findings()
    == [Finding { cause: :events_lost, path: "/", stages: [0, 1, 2] }]
}
