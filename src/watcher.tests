import system { FakeDisk }
import ./fake_inotify { FakeInotify }
import ./fixtures { firmware }
import ./inotify { in_access, in_close_nowrite, in_close_write, in_modify, in_open }
import ./verdict { Finding }

fn firmware_disk() -> FakeDisk {
  var fake = FakeDisk.new()
  for path in ["linux/net/ip.c", "linux/.git/index", "include/board.h", "apps/httpd.c", "docs/a"] {
    fake.write_file("/fw/{path}", "old")
  }

  fake.write_file("/fw/out/kernel/vmlinux", "old")
  fake
}

with Fs, Disk, FileInfo, FileControl = firmware_disk(), Inotify = FakeInotify {}

fn compile(path: Str) { Inotify.send(path, [in_open, in_access, in_close_nowrite]) }

fn save(path: Str) {
  Fs.write_file(path, "newer")
  Inotify.send(path, [in_open, in_modify, in_close_write])
}

fn Watcher.findings(edit self) -> List<Finding> {
  @catch_up()
  @ledger.findings()
}

test "the trees are watched, along with the folders above them" {
  _ = Watcher.start(firmware())
  expect Inotify.ids.keys().sorted().join(" ")
    == "/ /fw /fw/apps /fw/include /fw/linux /fw/linux/net /fw/out /fw/out/kernel"
}

test "events reach the ledger under their whole path" {
  var watcher = Watcher.start(firmware())
  compile("/fw/linux/net/ip.c")
  save("/fw/linux/net/ip.c")
  expect watcher.findings()
    == [Finding { cause: :late_edit, path: "/fw/linux/net/ip.c", stages: [0] }]
}

test "an overflow puts every stage in doubt" {
  var watcher = Watcher.start(firmware())
  Inotify.records.push(Record { watch: -1, mask: inotify.in_q_overflow })
  expect watcher.findings() == [Finding { cause: :events_lost, path: "/", stages: [0, 1, 2] }]
}

test "a folder that can't be watched puts its stages in doubt" {
  (code, cause) = each((enospc, Cause.out_of_watches), (eacces, Cause.unwatchable))
  path = each("/fw/linux/net", "/fw/out/kernel")
  Inotify.refusals[path] = code
  var watcher = Watcher.start(firmware())
  expect watcher.findings() == [Finding { cause, path, stages: [0] }]
}

test "a folder that can't be listed or is unmounted puts its stages in doubt" {
  Fs.denied = ["/fw/apps"]
  var watcher = Watcher.start(firmware())
  Inotify.records.push(Record { watch: Inotify.ids["/fw/linux"], mask: inotify.in_unmount })
  expect watcher.findings().map(finding => finding.cause) == [:unwatchable, :unwatchable]
}

test "a folder with two paths puts the stages of both in doubt" {
  for path in ["/fw/apps", "/fw/linux/net"] { Inotify.ids[path] = 100 }
  var watcher = Watcher.start(firmware())
  expect watcher.findings().map(finding => finding.path).sorted() == ["/fw/apps", "/fw/linux/net"]
}

test "a closed folder above the trees is passed over, unless a tree may yet appear in it" {
  for path in ["/", "/fw/out"] { Inotify.refusals[path] = eacces }
  var watcher = Watcher.start(firmware())
  expect watcher.findings() == [Finding { cause: :unwatchable, path: "/fw/out", stages: [0, 1, 2] }]
}
