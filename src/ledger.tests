import ./fixtures { firmware }
import ./verdict { Finding }

fn Ledger.compile(edit self, path: Str) {
  for event in [Event.opened, :read_from, :closed_read_only] { @record(path, event) }
}

fn Ledger.save(edit self, path: Str) {
  for event in [Event.opened, :written, :closed_writable] { @record(path, event) }
}

fn late_edit(path: Str, stages: [Size]) -> Finding { Finding { cause: :late_edit, path, stages } }

test "a late edit is held against every stage that the file feeds" {
  var ledger = Ledger.new(firmware())
  ledger.compile("/fw/include/board.h")
  ledger.save("/fw/include/board.h")
  expect ledger.findings() == [late_edit("/fw/include/board.h", [0, 1])]
}

test "one file's use doesn't make another's edit late" {
  var ledger = Ledger.new(firmware())
  ledger.compile("/fw/linux/a.c")
  ledger.save("/fw/linux/b.c")
  ledger.compile("/fw/linux/b.c")
  ledger.save("/fw/linux/b.o")
  expect ledger.summary() == Summary {
    early_edits: ["/fw/linux/b.c"],
    activity: [Activity { sources_opened: 2, outputs_written: 1 }, Activity {}, Activity {}],
  }
}

test "a rewritten generated file taints only the other stages that it feeds" {
  var ledger = Ledger.new(firmware())
  for path in ["/fw/linux/a.o", "/fw/out/kernel/vmlinux", "/fw/include/version.h"] {
    ledger.compile(path)
    ledger.save(path)
  }

  expect ledger.findings() == [late_edit("/fw/include/version.h", [1])]
}

test "ignored and unlisted files don't count" {
  var ledger = Ledger.new(firmware())
  path = each("/fw/linux/.git/index", "/fw/README", "/fw/out/kernel/.git/index")
  ledger.compile(path)
  ledger.save(path)
  expect ledger.summary() == Ledger.new(firmware()).summary()
}

test "moving a folder changes the files in it" {
  var ledger = Ledger.new(firmware())
  ledger.compile("/fw/linux/net/ip.c")
  ledger.compile("/fw/linux/network.c")
  ledger.record_move_of("/fw/linux/net")
  expect ledger.findings() == [late_edit("/fw/linux/net/ip.c", [0])]
}

test "gaps with the same cause and path add up" {
  var ledger = Ledger.new(firmware())
  ledger.record_gap(:unwatchable, "/fw/out", [1, 2])
  ledger.record_gap(:unwatchable, "/fw/out", [0, 2])
  expect ledger.findings() == [Finding { cause: :unwatchable, path: "/fw/out", stages: [0, 1, 2] }]
}

test "a gap is reported once" {
  var ledger = Ledger.new(firmware())
  for _ in 0..2 { ledger.record_gap(:events_lost, "/", [0, 1, 2]) }
  expect ledger.findings() == [Finding { cause: :events_lost, path: "/", stages: [0, 1, 2] }]
}
