import ./fixtures { firmware }
import ./verdict { Finding }

fn Ledger.compile(edit self, path: Str) {
  for event in [Event.opened, :read_from, :closed_read_only] { @record(path, event) }
}

fn Ledger.save(edit self, path: Str) {
  for event in [Event.opened, :written, :closed_writable] { @record(path, event) }
}

fn late_edit(path: Str, stages: [Size]) -> Finding { Finding { cause: :late_edit, path, stages } }

test "a late edit is held against every stage that the file feeds" {
  var ledger = Ledger.new(firmware())
  ledger.compile("/fw/include/board.h")
  ledger.save("/fw/include/board.h")
  expect ledger.findings() == [late_edit("/fw/include/board.h", [0, 1])]
}

test "an opening for writing after the first use leaves a doubt, until a write settles it" {
  var ledger = Ledger.new(firmware())
  path = "/fw/include/board.h"
  ledger.compile(path)
  for event in [Event.opened, :closed_writable] { ledger.record(path, event) }
  expect ledger.findings() == [Finding { cause: :writable_late, path, stages: [0, 1] }]

  ledger.save(path)
  expect ledger.findings() == [late_edit(path, [0, 1])]
}

test "a reader that may have overlapped a save leaves a doubt" {
  var ledger = Ledger.new(firmware())
  path = "/fw/apps/httpd.c"
  for event in [Event.opened, :written, :read_from, :written, :closed_writable] {
    ledger.record(path, event)
  }

  ledger.compile(path)
  expect ledger.findings() == []

  // This close has no opening of its own, so that may have been merged with the writer's.
  ledger.record(path, :closed_read_only)
  expect ledger.findings() == [Finding { cause: :unplaced_reader, path, stages: [1] }]
  expect ledger.summary().early_edits == []
}

test "one file's use doesn't make another's edit late" {
  var ledger = Ledger.new(firmware())
  ledger.compile("/fw/linux/a.c")
  ledger.save("/fw/linux/b.c")
  ledger.compile("/fw/linux/b.c")
  ledger.save("/fw/linux/b.o")
  expect ledger.summary() == Summary {
    early_edits: ["/fw/linux/b.c"],
    activity: [Activity { sources_opened: 2, outputs_written: 1 }, Activity {}, Activity {}],
  }
}

test "a rewritten generated file taints only the other stages that it feeds" {
  var ledger = Ledger.new(firmware())
  for path in ["/fw/linux/a.o", "/fw/out/kernel/vmlinux", "/fw/include/version.h"] {
    ledger.compile(path)
    ledger.save(path)
  }

  expect ledger.findings() == [late_edit("/fw/include/version.h", [1])]
}

test "a file that one stage makes for another isn't listed as an edit" {
  var ledger = Ledger.new(firmware())
  ledger.save("/fw/include/version.h")
  ledger.compile("/fw/include/version.h")
  expect ledger.summary().early_edits == []
}

test "ignored and unlisted files don't count" {
  var ledger = Ledger.new(firmware())
  path = each("/fw/linux/.git/index", "/fw/README", "/fw/out/kernel/.git/index")
  ledger.compile(path)
  ledger.save(path)
  expect ledger.summary() == Ledger.new(firmware()).summary()
}

test "moving a folder changes the files in it" {
  var ledger = Ledger.new(firmware())
  ledger.compile("/fw/linux/net/ip.c")
  ledger.compile("/fw/linux/network.c")
  ledger.record_move_of("/fw/linux/net")
  expect ledger.findings() == [late_edit("/fw/linux/net/ip.c", [0])]
}

test "gaps with the same cause and path add up" {
  var ledger = Ledger.new(firmware())
  ledger.record_gap(:unwatchable, "/fw/out", [1, 2])
  ledger.record_gap(:unwatchable, "/fw/out", [0, 2])
  expect ledger.findings() == [Finding { cause: :unwatchable, path: "/fw/out", stages: [0, 1, 2] }]
}

test "a gap is reported once" {
  var ledger = Ledger.new(firmware())
  for _ in 0..2 { ledger.record_gap(:events_lost, "/", [0, 1, 2]) }
  expect ledger.findings() == [Finding { cause: :events_lost, path: "/", stages: [0, 1, 2] }]
}
