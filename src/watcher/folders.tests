import file_details
import io
import system
import ../fake_inotify { FakeInotify, eacces, enoent, enospc, enotdir }
import ../fixtures { firmware, generated, input }
import ../inotify {
  in_create, in_delete, in_ignored, in_isdir, in_move_self, in_moved_from, in_q_overflow,
  in_unmount,
}
import ../verdict { Cause, Finding }

with Fs, Disk, FileInfo, FileControl = firmware_disk(), Inotify = FakeInotify {}

// The ways that a pattern can go on after a folder's name.
table Tail          | text: Str {
  no_tail           | ""
  any_name          | "/*"
  any_depth         | "/**"
  any_depth_name    | "/**/*"
  second_level      | "/*/*"
  objects           | "/*.o"
  objects_any_depth | "/**/*.o"
}

// The pattern is ignored, or else the kernel generates it.
fn firmware_with(pattern: Str, is_ignored: Bool) -> Plan {
  var plan = firmware()
  made = generated("/fw", pattern)
  if is_ignored { plan.ignored.push(made.place) } else { plan.stages[0].generated.push(made) }
  plan
}

// The kinds of tree that a path may be in.
table Tree      | top: Str {
  sources       | "/fw/linux"
  unused_output | "/fw/out/kernel"
  used_output   | "/fw/out/apps"
}

type Arrival = before_start | with_parent | alone

// Makes folders below `top`, down to one whose path has this size.
fn make_deep_folder(top: Str, size: Int) -> Text {
  var path = Text(top)
  while size - path.size > 250 { path.add("/" + "d".repeat(200)) }
  path.add("/" + "d".repeat(size - path.size - 1))
  io.make_folders(system.any_path(path))
  path
}

// Its whole path may be too long to name it by.
fn make_entry(parent: Str, name: Str, is_folder: Bool) {
  folder = io.Folder.open_to_edit(system.any_path(parent))
  if is_folder { folder.make_folders(name) } else { folder.save(name, "new") }
}

// Each has `*.` in its last name, and fits init.d in any folder of /fw.
const file_patterns: List<Text> = [
  "**/*.d",
  `**/*.{o,d}`,
  "**/i*.?",
  "**/*.*",
  `**/{*.d,tmp}`,
  `{**/*.d,tmp/a}`,
]

fn watch_with_pattern(pattern: Str, path: Str) -> Watcher {
  if each(true, false) {
    watch_one_stage([path], made: [pattern])
  } else {
    watch_one_stage([path], ignore: [pattern])
  }
}

// The ways that a folder can keep its files from being watched.
table Hiding   | cause: Cause {
  new_and_full | :watched_late
  closed       | :unwatchable
  too_long     | :unwatchable
  behind_link  | :link_leaves
  behind_input | :link_leaves
}

// Setting watches.

test "the trees are watched, along with the folders above them" {
  _ = watch_whole_build()
  expect Inotify.ids.keys().sorted().join(" ")
    == "/ /fw /fw/apps /fw/include /fw/linux /fw/linux/net /fw/out /fw/out/kernel"
}

test "a folder that can't be watched puts its stages in doubt" {
  (code, cause) = each((enospc, Cause.out_of_watches), (eacces, Cause.unwatchable))
  path = each("/fw/linux/net", "/fw/out/kernel")
  Inotify.refusals[path] = code
  var watcher = watch_whole_build()
  expect watcher.findings() == [Finding { cause, path, stages: [0] }]
}

test "a folder that can't be listed or is unmounted puts its stages in doubt" {
  Fs.denied = ["/fw/apps"]
  var watcher = watch_whole_build()
  Inotify.records.push(Record { watch: Inotify.ids["/fw/linux"], mask: in_unmount })
  expect watcher.findings().map(finding => finding.cause) == [:unwatchable, :unwatchable]
}

test "a later, smaller doubt about a folder doesn't clear any of its stages" {
  Inotify.refusals["/fw/out"] = eacces
  var watcher = watch_whole_build()
  Inotify.send("/fw/out", [in_create])
  expect watcher.findings() == [Finding { cause: :unwatchable, path: "/fw/out", stages: [0, 1, 2] }]
}

test "lost events and folders that can't be watched are doubts for stages that haven't started" {
  var watcher = watch_by_stage()
  Inotify.records.push(Record { watch: -1, mask: in_q_overflow })
  Inotify.refusals["/fw/apps/ssh"] = enospc
  announce_folder("/fw/apps/ssh")
  expect watcher.last_findings() == [
    Finding { cause: :events_lost, path: "/", stages: [0, 1, 2] },
    Finding { cause: :out_of_watches, path: "/fw/apps/ssh", stages: [1] },
  ]
}

test "a folder with two paths puts the stages of both in doubt" {
  for path in ["/fw/apps", "/fw/linux/net"] { Inotify.ids[path] = 100 }
  var watcher = watch_whole_build()
  expect watcher.findings().map(finding => finding.path).sorted() == ["/fw/apps", "/fw/linux/net"]
}

test "a folder that has two paths when its stage starts is a doubt, and one that had moved isn't" {
  Fs.write_file("/fw/apps/ssh/main.c", "old")
  var watcher = watch_by_stage()
  Fs.write_file("/fw/apps/new/ssh/main.c", "old")
  Inotify.ids["/fw/apps/new/ssh"] = Inotify.ids["/fw/apps/ssh"]
  announce_folder("/fw/apps/new")
  has_moved = each(true, false)
  if has_moved {
    io.remove_tree("/fw/apps/ssh")
    _ = Inotify.ids.swap_remove("/fw/apps/ssh")
    Inotify.send("/fw/apps/ssh", [in_moved_from | in_isdir])
  }

  watcher.catch_up()
  watcher.begin(1)
  if has_moved {
    compile("/fw/apps/new/ssh/main.c")
    save("/fw/apps/new/ssh/main.c")
  }

  expect watcher.last_findings().map(finding => finding.cause)
    == if has_moved { [:late_edit] } else { [:unwatchable, :unwatchable] }
}

// Closed folders.

test "a closed folder above the trees is passed over, unless a tree may yet appear in it" {
  for path in ["/", "/fw/out"] { Inotify.refusals[path] = eacces }
  var watcher = watch_whole_build()
  expect watcher.findings() == [Finding { cause: :unwatchable, path: "/fw/out", stages: [0, 1, 2] }]
}

test "a closed folder above the trees doesn't hide a stage's sources when it starts" {
  Inotify.refusals["/"] = eacces
  var watcher = watch_by_stage()
  watcher.begin(1)
  remove("/fw/apps/httpd.c")
  expect watcher.last_findings() == [unopened_in_stage("/fw/apps/httpd.c", 1)]
}

test "a folder that leaves a closed one is a doubt, unless that's known before its stage is prepared" {
  Inotify.refusals["/fw"] = eacces
  var watcher = watch_one_stage(["apps"])
  id = Inotify.ids["/fw/apps"]
  Inotify.records.push(Record { watch: id, mask: each(in_move_self, in_ignored) })
  is_prompt = each(true, false)
  if is_prompt { watcher.catch_up() }
  watcher.begin(0)
  expect watcher.last_findings()
    == if is_prompt {
      []
    } else {
      [Finding { cause: :unwatchable, path: "/fw/apps", stages: [0] }]
    }
}

// Folders that come.

test "a new empty folder is watched from then on" {
  var watcher = watch_whole_build()
  io.make_folders("/fw/apps/ssh")
  announce_folder("/fw/apps/ssh")
  expect watcher.findings() == []

  compile("/fw/apps/ssh/main.c")
  save("/fw/apps/ssh/main.c")
  expect watcher.findings().map(finding => finding.cause) == [:late_edit]
}

test "a source folder that fills or goes before it's watched is a gap" {
  var watcher = watch_whole_build()
  added = each<List<Text>>(["/fw/apps/ssh/main.c"], [])
  for path in added { save(path) }
  announce_folder("/fw/apps/ssh")
  expect watcher.findings()
    == added.map(path => unopened_edit(path, [1])) + [watched_late("/fw/apps/ssh", [1])]
}

test "a folder that fills before it's watched is a gap only for the stages that had started" {
  var watcher = watch_by_stage()
  watcher.begin(0)
  save("/fw/include/asm/io.h")
  announce_folder("/fw/include/asm")
  watcher.begin(1)
  expect watcher.last_findings()
    == [unopened_in_stage("/fw/include/asm/io.h", 0), watched_late("/fw/include/asm", [0])]
}

test "an output folder that fills before it's watched is a gap only for the stages it feeds" {
  var watcher = watch_whole_build()
  save("/fw/out/kernel/net/ip.o")
  announce_folder("/fw/out/kernel/net")
  expect watcher.findings() == []
  expect watcher.ledger.summary().activity[0].outputs_written == 1

  save("/fw/out/apps/httpd")
  announce_folder("/fw/out/apps")
  expect watcher.findings() == [watched_late("/fw/out/apps", [2])]
}

test "an input that's a file is in doubt if it's there before its folder is watched" {
  var plan = firmware()
  plan.stages[2].inputs = [input("/fw/out/apps/httpd")]
  var watcher = watch_whole_build(plan)
  save("/fw/out/apps/httpd")
  announce_folder("/fw/out/apps")
  watcher.catch_up()
  watcher.audit()
  expect watcher.findings() == [watched_late("/fw/out/apps/httpd", [2])]
}

test "a folder that's gone or has become a file before it's watched is a gap" {
  var watcher = watch_whole_build()
  Inotify.refusals["/fw/apps/ssh"] = each(enoent, enotdir)
  announce_folder("/fw/apps/ssh")
  expect watcher.findings() == [watched_late("/fw/apps/ssh", [1])]
}

test "a folder that was replaced before it was watched is a gap" {
  var watcher = watch_whole_build()
  io.make_folders("/fw/apps/ssh")
  went = each(in_delete, in_moved_from)
  Inotify.send("/fw/apps/ssh", [in_create | in_isdir, went | in_isdir, in_create | in_isdir])
  expect watcher.findings() == [watched_late("/fw/apps/ssh", [1])]
}

test "a new folder is a gap exactly if a source could have been in it" (
  tail: Tail,
  is_ignored: Bool,
  is_gone: Bool,
) {
  plan = firmware_with(each("linux/gen", "**/gen", "*/g?n", "linux/lib") + tail.text, is_ignored)
  var watcher = watch_whole_build(plan)
  if is_gone { Inotify.refusals["/fw/linux/gen"] = enoent } else { save("/fw/linux/gen/a/b.c") }
  announce_folder("/fw/linux/gen")

  could_hold_source = ["a.c", "a/b.c", "a/b/c.c"].any(name => {
    path = "/fw/linux/gen/{name}"
    plan.consumers_of_file(path).has(0) and not plan.ignores(path, :file)
  })

  expect watcher.questions_stage(0) == could_hold_source
}

// Folders that go.

test "a folder that moves away is no longer watched" {
  var watcher = watch_whole_build()
  Inotify.refusals["/fw/linux"] = enoent
  Inotify.send("/fw/linux", [in_moved_from | in_isdir])
  expect watcher.findings() == [unopened_edit("/fw/linux/net/ip.c", [0])]
  expect not Inotify.ids.has("/fw/linux") and not Inotify.ids.has("/fw/linux/net")
}

test "the end of an old watch doesn't disturb a newer one on the same path" {
  io.make_folders("/fw/apps/ssh")
  var watcher = watch_whole_build()
  old_id = Inotify.ids.swap_remove("/fw/apps/ssh") else panic("it's watched")
  Inotify.send("/fw/apps/ssh", [in_delete | in_isdir, in_create | in_isdir])
  Inotify.records.push(Record { watch: old_id, mask: in_ignored })
  expect watcher.findings() == []
  expect not watcher.watches.folders.has(old_id)
  expect watcher.watches.ids.get("/fw/apps/ssh") == Inotify.ids["/fw/apps/ssh"]
}

// Paths that are too long.

test "a folder that's too long to watch is a doubt exactly if a source could be in it" (
  tree: Tree,
  tail: Tail,
  is_ignored: Bool,
  arrival: Arrival,
) {
  plan = firmware_with(each("**/gen", "**/lib") + tail.text, is_ignored)
  parent = make_deep_folder(tree.top, 4092)
  deep = "{parent}/gen"
  if arrival is :with_parent { io.remove(system.any_path(parent)) }
  if arrival is :before_start { make_entry(parent, "gen", true) }
  var watcher = watch_whole_build(plan)
  if arrival is not :before_start {
    io.make_folders(system.any_path(parent))
    make_entry(parent, "gen", true)
    announce_folder(if arrival is :alone { deep } else { parent })
  }

  could_hold_source = ["a.c", "a/b.c", "a/b/c.c"].any(name => {
    not plan.consumers_of_file("{deep}/{name}").is_empty()
      and not plan.ignores("{deep}/{name}", :file)
  })

  stages = plan.stages_touching(deep)
  expect watcher.findings().filter(finding => finding.cause is :unwatchable).map(it => it.stages)
    == if could_hold_source { [stages] } else { [] }
}

test "a file that's too long to look at is a doubt if it's a source, whatever a folder there would be" {
  var plan = firmware()
  plan.stages[0].generated.push(generated("/fw/linux", "**/gen/**"))
  parent = make_deep_folder("/fw/linux", 4092)
  (name, is_source) = each(("gen", true), ("a.c", true), ("a.o", false))
  make_entry(parent, name, false)
  var watcher = watch_whole_build(plan)
  expect watcher.findings()
    == if is_source { [Finding { cause: :unwatchable, path: parent, stages: [0] }] } else { [] }
}

test "what's beside a folder that's too long is still watched, and in doubt if that fails" {
  parent = make_deep_folder("/fw/out/kernel", 4000)
  for name in ["a".repeat(100), "zz"] { make_entry(parent, name, true) }
  (code, cause) = each((enospc, Cause.out_of_watches), (eacces, Cause.unwatchable))
  Inotify.refusals["{parent}/zz"] = code
  var watcher = watch_whole_build()
  expect watcher.findings() == [Finding { cause, path: "{parent}/zz", stages: [0] }]
}

// Folders whose names fit a pattern for files.

test "a pattern for files hides no change in a folder, wherever that is on a source's path" {
  source = "/fw/apps/init.d/net/rc"
  Fs.write_file(source, "old")
  input = each("apps", "apps/init.d", "apps/init.d/net", "apps/init.d/net/rc")
  var watcher = watch_with_pattern(each(file_patterns), input)
  watcher.begin(0)
  was_read = each(true, false)
  if was_read { compile(source) }
  if each(true, false) {
    save(source)
  } else {
    io.remove_tree("/fw/apps/init.d")
    Inotify.refusals["/fw/apps/init.d"] = enoent
    Inotify.send("/fw/apps/init.d", [in_moved_from | in_isdir])
  }

  cause: Cause = if was_read { :late_edit } else { :unopened_in_stage }
  expect watcher.last_findings() == [Finding { cause, path: source, stages: [0] }]
}

test "nor does it hide a doubt about a folder" {
  hiding = each(Hiding.all)
  file_details.make_symlink("apps", "/fw/current")
  Fs.write_file("/fw/docs/init.d/rc", "old")
  match hiding {
    :closed => {
      io.make_folders("/fw/apps/init.d")
      Inotify.refusals["/fw/apps/init.d"] = eacces
    }
    :too_long => make_entry(make_deep_folder("/fw/apps", 4092), "init.d", true)
    :behind_link => file_details.make_symlink("../docs/init.d", "/fw/apps/etc")
    :new_and_full | :behind_input => {}
  }

  var watcher = watch_with_pattern(each(file_patterns), "current")
  if hiding is :behind_input {
    remove("/fw/current")
    file_details.make_symlink("docs/init.d", "/fw/current")
  }

  watcher.begin(0)
  if hiding is :new_and_full {
    save("/fw/apps/init.d/rc")
    announce_folder("/fw/apps/init.d")
  }

  expect watcher.last_findings().any(finding => finding.cause == hiding.cause)
}

test "but it does match a file or a link of the same name, even a link to a folder" {
  make_entry(make_deep_folder("/fw/apps", 4092), "init.d", false)
  Fs.write_file("/fw/docs/init.d", "old")
  file_details.make_symlink("../docs/init.d", "/fw/apps/deps")
  file_details.make_symlink("../docs", "/fw/apps/init.d")
  var watcher = watch_with_pattern(each(file_patterns), "apps")
  watcher.begin(0)
  remove("/fw/apps/init.d")
  for _ in 0..2 {
    save("/fw/apps/init.d")
    compile("/fw/apps/init.d")
  }

  expect watcher.last_findings() == []
}
