import io
import ../fake_inotify { FakeInotify }
import ../inotify {
  in_access, in_attrib, in_close_nowrite, in_close_write, in_create, in_delete, in_modify,
  in_moved_to, in_open,
}
import ../verdict { Finding }

with Fs, Disk, FileInfo, FileControl = firmware_disk(), Inotify = FakeInotify {}

test "a change with no event is found at the end" {
  var watcher = watch_whole_build()
  save("/fw/apps/httpd.c")
  compile("/fw/apps/httpd.c")
  watcher.catch_up()
  Fs.write_file("/fw/apps/httpd.c", "from another machine")
  watcher.audit()
  expect watcher.findings()
    == [Finding { cause: :unreported_change, path: "/fw/apps/httpd.c", stages: [1] }]
}

test "a change with no event is held only against the stages that had started" {
  var watcher = watch_by_stage()
  watcher.begin(0)
  watcher.finish(0)
  for path in ["include/board.h", "apps/new.c"] { Fs.write_file("/fw/{path}", "from afar") }
  io.remove("/fw/apps/httpd.c")
  watcher.begin(1)
  for path in ["include/board.h", "apps/new.c"] { compile("/fw/{path}") }
  expect watcher.last_findings()
    == [Finding { cause: :unreported_change, path: "/fw/include/board.h", stages: [0] }]
}

test "an unopened edit doesn't hide a later change that had no event" {
  var watcher = watch_whole_build()
  save("/fw/apps/httpd.c")
  watcher.catch_up()
  Fs.write_file("/fw/apps/httpd.c", "from another machine")
  watcher.audit()
  expect watcher.findings() == [
    unopened_edit("/fw/apps/httpd.c", [1]),
    Finding { cause: :unreported_change, path: "/fw/apps/httpd.c", stages: [1] },
  ]
}

test "using a file after the build's end doesn't excuse a change that had no event" {
  var watcher = watch_whole_build()
  compile("/fw/apps/httpd.c")
  watcher.catch_up()
  Fs.write_file("/fw/apps/httpd.c", "from another machine")
  Inotify.send("/fw/apps/httpd.c", [each(in_open, in_access, in_close_nowrite, in_close_write)])
  save("/fw/include/board.h")  // Nor does an edit of another file.
  watcher.audit()
  expect watcher.ledger.findings()
    == [Finding { cause: :unreported_change, path: "/fw/apps/httpd.c", stages: [1] }]
}

test "any kind of change after the build's end explains a new stamp" {
  var watcher = watch_whole_build()
  compile("/fw/apps/httpd.c")
  watcher.catch_up()
  Fs.write_file("/fw/apps/httpd.c", "newer")
  Inotify.send("/fw/apps/httpd.c", [each(in_modify, in_create, in_moved_to, in_delete, in_attrib)])
  watcher.audit()
  expect watcher.ledger.findings() == []
}

test "a source that went, came or can't be looked at with no event is in doubt at the end" {
  var watcher = watch_whole_build()
  for path in ["/fw/apps/httpd.c", "/fw/apps/new.c"] { compile(path) }
  watcher.catch_up()
  io.remove("/fw/apps/httpd.c")
  Fs.write_file("/fw/apps/new.c", "from another machine")
  Fs.denied = ["/fw/linux/net/ip.c"]
  watcher.audit()
  expect watcher.ledger.findings().map(finding => (finding.path, finding.cause.name)).sorted() == [
    ("/fw/apps/httpd.c", "unreported_change"),
    ("/fw/apps/new.c", "unreported_change"),
    ("/fw/linux/net/ip.c", "unreported_change"),
    ("/fw/linux/net/ip.c", "unwatchable"),
  ]
}

test "a change of mode explains a new stamp only before the first use" {
  var watcher = watch_whole_build()
  if each(true, false) {
    compile("/fw/apps/httpd.c")
  } else {
    Inotify.send("/fw/apps/httpd.c", [in_open])
  }

  for path in ["/fw/apps/httpd.c", "/fw/include/board.h"] {
    Fs.write_file(path, "restamped")
    Inotify.send(path, [in_attrib])
  }

  watcher.catch_up()
  watcher.audit()
  expect watcher.ledger.findings()
    == [Finding { cause: :unreported_change, path: "/fw/apps/httpd.c", stages: [1] }]
}

test "neither an early edit nor one after the build's end is an unreported change" {
  var watcher = watch_whole_build()
  save("/fw/include/board.h")
  compile("/fw/include/board.h")
  compile("/fw/apps/httpd.c")
  watcher.catch_up()
  save("/fw/apps/httpd.c")
  watcher.audit()
  expect watcher.findings() == []
}

test "a write through a mapping before the first use is harmless once read, and that opening is a use" {
  var watcher = watch_whole_build()
  Fs.write_file("/fw/apps/httpd.c", "newer")
  Inotify.send("/fw/apps/httpd.c", [in_open, in_close_write])
  watcher.catch_up()
  watcher.audit()
  expect watcher.findings() == [unopened_edit("/fw/apps/httpd.c", [1])]

  if each(true, false) {
    compile("/fw/apps/httpd.c")
    expect watcher.findings() == []
  }

  save("/fw/apps/httpd.c")
  expect watcher.findings()
    == [Finding { cause: :late_edit, path: "/fw/apps/httpd.c", stages: [1] }]
}
