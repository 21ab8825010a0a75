import system
import ./fixtures { by_stage, firmware, one_command }
import ./turn { Stamp }
import ./verdict { Finding }

fn Ledger.compile(edit self, path: Str) {
  for event in [Event.opened, :read_from, :closed_read_only] { @record(path, event) }
}

fn Ledger.save(edit self, path: Str) {
  for event in [Event.opened, :written, :closed_writable] { @record(path, event) }
}

fn late_edit(path: Str, stages: [Size]) -> Finding { Finding { cause: :late_edit, path, stages } }

test "a late edit is held against every stage that the file feeds" {
  var ledger = Ledger.new(firmware(), one_command())
  ledger.compile("/fw/include/board.h")
  ledger.save("/fw/include/board.h")
  expect ledger.findings() == [late_edit("/fw/include/board.h", [0, 1])]
}

test "an opening for writing after the first use leaves a doubt, until a write settles it" {
  var ledger = Ledger.new(firmware(), one_command())
  path = "/fw/include/board.h"
  ledger.compile(path)
  for event in [Event.opened, :closed_writable] { ledger.record(path, event) }
  expect ledger.findings() == [Finding { cause: :writable_late, path, stages: [0, 1] }]

  ledger.save(path)
  expect ledger.findings() == [late_edit(path, [0, 1])]
}

test "a reader that may have overlapped a save leaves a doubt" {
  var ledger = Ledger.new(firmware(), one_command())
  path = "/fw/apps/httpd.c"
  for event in [Event.opened, :written, :read_from, :written, :closed_writable] {
    ledger.record(path, event)
  }

  ledger.compile(path)
  expect ledger.findings() == []

  // This close has no opening of its own, so that may have been merged with the writer's.
  ledger.record(path, :closed_read_only)
  expect ledger.findings() == [Finding { cause: :unplaced_reader, path, stages: [1] }]
  expect ledger.summary().early_edits == []
}

test "one file's use doesn't make another's edit late" {
  var ledger = Ledger.new(firmware(), one_command())
  ledger.compile("/fw/linux/a.c")
  ledger.save("/fw/linux/b.c")
  ledger.compile("/fw/linux/b.c")
  ledger.save("/fw/linux/b.o")
  expect ledger.summary() == Summary {
    early_edits: ["/fw/linux/b.c"],
    activity: [Activity { sources_opened: 2, outputs_written: 1 }, Activity {}, Activity {}],
  }
}

test "a rewritten generated file taints only the other stages that it feeds" {
  var ledger = Ledger.new(firmware(), one_command())
  for path in ["/fw/linux/a.o", "/fw/out/kernel/vmlinux", "/fw/include/version.h"] {
    ledger.compile(path)
    ledger.save(path)
  }

  expect ledger.findings() == [late_edit("/fw/include/version.h", [1])]
}

test "a file that one stage makes for another isn't listed as an edit" {
  var ledger = Ledger.new(firmware(), one_command())
  ledger.save("/fw/include/version.h")
  ledger.compile("/fw/include/version.h")
  expect ledger.summary().early_edits == []
}

test "ignored and unlisted files don't count" {
  var ledger = Ledger.new(firmware(), one_command())
  path = each("/fw/linux/.git/index", "/fw/README", "/fw/out/kernel/.git/index")
  ledger.compile(path)
  ledger.save(path)
  expect ledger.summary() == Ledger.new(firmware(), one_command()).summary()
}

test "moving a folder changes the files in it" {
  var ledger = Ledger.new(firmware(), one_command())
  ledger.compile("/fw/linux/net/ip.c")
  ledger.compile("/fw/linux/network.c")
  ledger.record_move_of("/fw/linux/net")
  expect ledger.findings() == [late_edit("/fw/linux/net/ip.c", [0])]
}

test "gaps with the same cause and path add up" {
  var ledger = Ledger.new(firmware(), one_command())
  ledger.record_gap(:unwatchable, "/fw/out", [1, 2])
  ledger.record_gap(:unwatchable, "/fw/out", [0, 2])
  expect ledger.findings() == [Finding { cause: :unwatchable, path: "/fw/out", stages: [0, 1, 2] }]
}

test "a gap is reported once" {
  var ledger = Ledger.new(firmware(), one_command())
  for _ in 0..2 { ledger.record_gap(:events_lost, "/", [0, 1, 2]) }
  expect ledger.findings() == [Finding { cause: :events_lost, path: "/", stages: [0, 1, 2] }]
}

// In the firmware, this feeds the kernel and the apps.
const header = "/fw/include/board.h"

// Each stage's turn is waiting, unless it's left out, and the header is there.
fn ledger_by_stage(left_out: [Size] = []) -> Ledger {
  var ledger = Ledger.new(firmware(), by_stage(left_out))
  stamp = Stamp {
    file: FileId { device: 1, inode: 1 },
    size: 0,
    changed: system.FileTime.from_seconds(0),
  }

  for turn in 0..3 { ledger.record_existing(turn, header, Sighting { stamp }) }
  ledger
}

fn unopened(stage: Size) -> Finding {
  Finding { cause: :unopened_in_stage, path: header, stages: [stage] }
}

test "nothing that happens before a stage starts is held against it" (events: List<Event>) {
  var ledger = ledger_by_stage()
  for event in events { ledger.record(header, event) }
  ledger.advance(1, :running)
  is_used = each(true, false)
  if is_used { ledger.compile(header) }
  summary = ledger.summary()
  expect summary.findings == []
  expect summary.activity.map(it => it.sources_opened) == [0, if is_used { 1 } else { 0 }, 0]
  was_edited = events.any(event => event is :written | :created | :replaced)
  expect summary.early_edits == if is_used and was_edited { [header] } else { [] }
}

test "an edit is late for a stage that has finished, and early for the one that opens it next" {
  var ledger = ledger_by_stage()
  ledger.advance(0, :running)
  ledger.compile(header)
  ledger.advance(0, :finished)
  ledger.advance(1, :running)
  ledger.save(header)
  ledger.compile(header)
  expect ledger.findings() == [late_edit(header, [0])]
  expect ledger.summary().early_edits == []
}

test "no opening after a stage's end makes up for an edit" (later: List<Event>) {
  var ledger = ledger_by_stage()
  ledger.advance(0, :running)
  is_during = each(true, false)
  if is_during { ledger.save(header) }
  ledger.advance(0, :finished)
  if not is_during { ledger.save(header) }
  for event in later { ledger.record(header, event) }
  expect ledger.findings() == [unopened(0)]
  expect ledger.summary().activity[0].sources_opened == 0
}

test "an opening that outlasts its stage is still a use" {
  var ledger = ledger_by_stage()
  ledger.advance(0, :running)
  ledger.record(header, :opened)
  ledger.advance(0, :finished)
  ledger.save(header)
  expect ledger.findings() == [late_edit(header, [0])]
  expect ledger.summary().activity[0].sources_opened == 1
}

test "an opening for writing after a stage's end is a doubt only if the stage used the source" {
  var ledger = ledger_by_stage()
  for turn in 0..2 {
    ledger.advance(turn, :running)
    if turn == 1 { ledger.compile(header) }
    ledger.advance(turn, :finished)
  }

  for event in [Event.opened, :closed_writable] { ledger.record(header, event) }
  expect ledger.findings() == [Finding { cause: :writable_late, path: header, stages: [1] }]
}

test "an opening that may have followed a stage's end can do harm, but no good" {
  var ledger = ledger_by_stage()
  ledger.advance(0, :running)
  is_saved_in_time = each(true, false)
  if is_saved_in_time { ledger.save(header) }
  ledger.advance(0, :ending)
  if not is_saved_in_time { ledger.save(header) }
  ledger.compile(header)
  ledger.advance(0, :finished)
  expect ledger.findings() == [unopened(0)]

  ledger.save(header)
  expect ledger.findings() == [late_edit(header, [0])]
}

test "a stage that's left out is in doubt just if a source changes" (events: List<Event>) {
  var ledger = ledger_by_stage(left_out: [1])
  for event in events { ledger.record(header, event) }
  summary = ledger.summary()
  was_edited = events.any(event => event is :written | :created | :replaced)
  expect summary.findings == if was_edited { [unopened(1)] } else { [] }
  expect summary.early_edits == []
  expect summary.activity.map(it => it.status) == [:not_run, :left_out, :not_run]
}
