import ../fake_inotify { FakeInotify }
import ../verdict { Finding }

with Fs, Disk, FileInfo, FileControl = firmware_disk(), Inotify = FakeInotify {}

test "nothing that's done to a source before its stage starts is held against it" (
  deed: Deed,
  was_read: Bool,
  is_prompt: Bool,
) {
  var watcher = watch_by_stage()
  watcher.begin(0)
  if was_read { compile("/fw/apps/httpd.c") }
  path = deed.carry_out()
  if is_prompt { watcher.catch_up() }
  watcher.begin(1)
  expect watcher.findings() == []

  compile(path)
  expect watcher.last_findings() == []
  if is_prompt {
    expect watcher.ledger.summary().early_edits == if deed.is_edit { [path] } else { [] }
  }
}

test "an edit by any means after a stage's end puts it in doubt, whoever opens the source later" (
  deed: Deed,
) {
  var watcher = watch_by_stage()
  watcher.begin(1)
  is_during = each(true, false)
  if not is_during { watcher.finish(1) }
  path = deed.carry_out()
  watcher.finish(1)
  compile(path)
  expect watcher.last_findings().filter(finding => finding.cause is not :watched_late)
    == if deed.is_edit { [unopened_in_stage(path, 1)] } else { [] }
}

test "a file is let off if it's there neither at its stage's start nor at the end" {
  var watcher = watch_by_stage()
  watcher.begin(0)
  save("/fw/include/new.h")
  remove("/fw/include/board.h")
  watcher.finish(0)
  watcher.begin(1)
  save("/fw/include/board.h")
  for name in ["board.h", "new.h"] { remove("/fw/include/{name}") }
  expect watcher.last_findings()
    == [unopened_in_stage("/fw/include/board.h", 0), unopened_in_stage("/fw/include/new.h", 1)]
}

test "a stage that's left out is judged from before the first one starts" {
  var watcher = watch_by_stage(left_out: [0])
  save("/fw/include/board.h")
  watcher.begin(1)
  compile("/fw/include/board.h")
  remove("/fw/linux/net/ip.c")
  expect watcher.last_findings().sorted_by(finding => finding.path)
    == [unopened_in_stage("/fw/include/board.h", 0), unopened_in_stage("/fw/linux/net/ip.c", 0)]
}

test "a stage that's left out is in doubt if a change could have been missed" {
  var watcher = watch_by_stage(left_out: [0])
  Fs.write_file("/fw/linux/net/ip.c", "from afar")
  Fs.write_file("/fw/include/asm/io.h", "new")
  announce_folder("/fw/include/asm")
  expect watcher.last_findings() == [
    unopened_in_stage("/fw/include/asm/io.h", 0),
    watched_late("/fw/include/asm", [0]),
    Finding { cause: :unreported_change, path: "/fw/linux/net/ip.c", stages: [0] },
  ]
}
