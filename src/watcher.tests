import file_details
import io
import system { FakeDisk }
import ./fake_inotify { FakeInotify, eacces, enoent, enospc, enotdir }
import ./fixtures { by_stage, firmware, generated, input, one_command }
import ./inotify {
  in_access, in_attrib, in_close_nowrite, in_close_write, in_create, in_delete, in_isdir, in_modify,
  in_moved_from, in_moved_to, in_open,
}
import ./stage_lists { Listed, list_of }
import ./stages_file
import ./verdict { Cause, Finding }

fn firmware_disk() -> FakeDisk {
  var fake = FakeDisk.new()
  for path in ["linux/net/ip.c", "linux/.git/index", "include/board.h", "apps/httpd.c", "docs/a"] {
    fake.write_file("/fw/{path}", "old")
  }

  fake.write_file("/fw/out/kernel/vmlinux", "old")
  fake
}

with Fs, Disk, FileInfo, FileControl = firmware_disk(), Inotify = FakeInotify {}

fn compile(path: Str) { Inotify.send(path, [in_open, in_access, in_close_nowrite]) }

fn save(path: Str) {
  Fs.write_file(path, "newer")
  Inotify.send(path, [in_open, in_modify, in_close_write])
}

fn Watcher.findings(edit self) -> List<Finding> {
  @catch_up()
  @ledger.findings()
}

fn unopened_edit(path: Str, stages: [Size]) -> Finding {
  Finding { cause: :unopened_edit, path, stages }
}

test "the trees are watched, along with the folders above them" {
  _ = Watcher.start(firmware(), one_command())
  expect Inotify.ids.keys().sorted().join(" ")
    == "/ /fw /fw/apps /fw/include /fw/linux /fw/linux/net /fw/out /fw/out/kernel"
}

test "events reach the ledger under their whole path" {
  var watcher = Watcher.start(firmware(), one_command())
  compile("/fw/linux/net/ip.c")
  save("/fw/linux/net/ip.c")
  expect watcher.findings()
    == [Finding { cause: :late_edit, path: "/fw/linux/net/ip.c", stages: [0] }]
}

test "an overflow puts every stage in doubt" {
  var watcher = Watcher.start(firmware(), one_command())
  Inotify.records.push(Record { watch: -1, mask: inotify.in_q_overflow })
  expect watcher.findings() == [Finding { cause: :events_lost, path: "/", stages: [0, 1, 2] }]
}

test "an overflow counts even if it's only reported during the last look at the sources" {
  var watcher = Watcher.start(firmware(), one_command())
  watcher.catch_up()
  Inotify.records.push(Record { watch: -1, mask: inotify.in_q_overflow })
  watcher.audit()
  expect watcher.ledger.findings()
    == [Finding { cause: :events_lost, path: "/", stages: [0, 1, 2] }]
}

test "a folder that can't be watched puts its stages in doubt" {
  (code, cause) = each((enospc, Cause.out_of_watches), (eacces, Cause.unwatchable))
  path = each("/fw/linux/net", "/fw/out/kernel")
  Inotify.refusals[path] = code
  var watcher = Watcher.start(firmware(), one_command())
  expect watcher.findings() == [Finding { cause, path, stages: [0] }]
}

test "a folder that can't be listed or is unmounted puts its stages in doubt" {
  Fs.denied = ["/fw/apps"]
  var watcher = Watcher.start(firmware(), one_command())
  Inotify.records.push(Record { watch: Inotify.ids["/fw/linux"], mask: inotify.in_unmount })
  expect watcher.findings().map(finding => finding.cause) == [:unwatchable, :unwatchable]
}

test "a folder with two paths puts the stages of both in doubt" {
  for path in ["/fw/apps", "/fw/linux/net"] { Inotify.ids[path] = 100 }
  var watcher = Watcher.start(firmware(), one_command())
  expect watcher.findings().map(finding => finding.path).sorted() == ["/fw/apps", "/fw/linux/net"]
}

test "a closed folder above the trees is passed over, unless a tree may yet appear in it" {
  for path in ["/", "/fw/out"] { Inotify.refusals[path] = eacces }
  var watcher = Watcher.start(firmware(), one_command())
  expect watcher.findings() == [Finding { cause: :unwatchable, path: "/fw/out", stages: [0, 1, 2] }]
}

test "a later, smaller doubt about a folder doesn't clear any of its stages" {
  Inotify.refusals["/fw/out"] = eacces
  var watcher = Watcher.start(firmware(), one_command())
  Inotify.send("/fw/out", [in_create])
  expect watcher.findings() == [Finding { cause: :unwatchable, path: "/fw/out", stages: [0, 1, 2] }]
}

test "a change with no event is found at the end" {
  var watcher = Watcher.start(firmware(), one_command())
  save("/fw/apps/httpd.c")
  compile("/fw/apps/httpd.c")
  watcher.catch_up()
  Fs.write_file("/fw/apps/httpd.c", "from another machine")
  watcher.audit()
  expect watcher.findings()
    == [Finding { cause: :unreported_change, path: "/fw/apps/httpd.c", stages: [1] }]
}

test "an unopened edit doesn't hide a later change that had no event" {
  var watcher = Watcher.start(firmware(), one_command())
  save("/fw/apps/httpd.c")
  watcher.catch_up()
  Fs.write_file("/fw/apps/httpd.c", "from another machine")
  watcher.audit()
  expect watcher.findings() == [
    unopened_edit("/fw/apps/httpd.c", [1]),
    Finding { cause: :unreported_change, path: "/fw/apps/httpd.c", stages: [1] },
  ]
}

test "using a file after the build's end doesn't excuse a change that had no event" {
  var watcher = Watcher.start(firmware(), one_command())
  compile("/fw/apps/httpd.c")
  watcher.catch_up()
  Fs.write_file("/fw/apps/httpd.c", "from another machine")
  Inotify.send("/fw/apps/httpd.c", [each(in_open, in_access, in_close_nowrite, in_close_write)])
  save("/fw/include/board.h")  // Nor does an edit of another file.
  watcher.audit()
  expect watcher.ledger.findings()
    == [Finding { cause: :unreported_change, path: "/fw/apps/httpd.c", stages: [1] }]
}

test "any kind of change after the build's end explains a new stamp" {
  var watcher = Watcher.start(firmware(), one_command())
  compile("/fw/apps/httpd.c")
  watcher.catch_up()
  Fs.write_file("/fw/apps/httpd.c", "newer")
  Inotify.send("/fw/apps/httpd.c", [each(in_modify, in_create, in_moved_to, in_delete, in_attrib)])
  watcher.audit()
  expect watcher.ledger.findings() == []
}

test "a source that went, came or can't be looked at with no event is in doubt at the end" {
  var watcher = Watcher.start(firmware(), one_command())
  for path in ["/fw/apps/httpd.c", "/fw/apps/new.c"] { compile(path) }
  watcher.catch_up()
  io.remove("/fw/apps/httpd.c")
  Fs.write_file("/fw/apps/new.c", "from another machine")
  Fs.denied = ["/fw/linux/net/ip.c"]
  watcher.audit()
  expect watcher.ledger.findings().map(finding => (finding.path, finding.cause.name)).sorted() == [
    ("/fw/apps/httpd.c", "unreported_change"),
    ("/fw/apps/new.c", "unreported_change"),
    ("/fw/linux/net/ip.c", "unreported_change"),
    ("/fw/linux/net/ip.c", "unwatchable"),
  ]
}

test "a change of mode explains a new stamp only before the first use" {
  var watcher = Watcher.start(firmware(), one_command())
  if each(true, false) {
    compile("/fw/apps/httpd.c")
  } else {
    Inotify.send("/fw/apps/httpd.c", [in_open])
  }

  for path in ["/fw/apps/httpd.c", "/fw/include/board.h"] {
    Fs.write_file(path, "restamped")
    Inotify.send(path, [in_attrib])
  }

  watcher.catch_up()
  watcher.audit()
  expect watcher.ledger.findings()
    == [Finding { cause: :unreported_change, path: "/fw/apps/httpd.c", stages: [1] }]
}

test "neither an early edit nor one after the build's end is an unreported change" {
  var watcher = Watcher.start(firmware(), one_command())
  save("/fw/include/board.h")
  compile("/fw/include/board.h")
  compile("/fw/apps/httpd.c")
  watcher.catch_up()
  save("/fw/apps/httpd.c")
  watcher.audit()
  expect watcher.findings() == []
}

test "a write through a mapping before the first use is harmless once read, and that opening is a use" {
  var watcher = Watcher.start(firmware(), one_command())
  Fs.write_file("/fw/apps/httpd.c", "newer")
  Inotify.send("/fw/apps/httpd.c", [in_open, in_close_write])
  watcher.catch_up()
  watcher.audit()
  expect watcher.findings() == [unopened_edit("/fw/apps/httpd.c", [1])]

  if each(true, false) {
    compile("/fw/apps/httpd.c")
    expect watcher.findings() == []
  }

  save("/fw/apps/httpd.c")
  expect watcher.findings()
    == [Finding { cause: :late_edit, path: "/fw/apps/httpd.c", stages: [1] }]
}

test "a link among the sources is in doubt once it's removed or replaced, though it had no opening" {
  if each(true, false) {
    file_details.make_symlink("httpd.c", "/fw/apps/alias.c")
  } else {
    file_details.make_hard_link("/fw/docs/a", "/fw/apps/alias.c")
  }

  var watcher = Watcher.start(firmware(), one_command())
  Inotify.send("/fw/apps/alias.c", [in_attrib])  // This leaves its stamp as it was.
  expect watcher.findings() == []

  io.remove("/fw/apps/alias.c")
  Inotify.send("/fw/apps/alias.c", [in_delete])
  if each(true, false) { save("/fw/apps/alias.c") }
  expect watcher.findings() == [
    unopened_edit("/fw/apps/alias.c", [1]),
    Finding { cause: :unseen_uses, path: "/fw/apps/alias.c", stages: [1] },
  ]
}

fn remove(path: Str) {
  io.remove(system.any_path(path))
  Inotify.send(path, [in_delete])
}

// This leaves out the doubt about an unopened edit, which would hide the lack of any other.
fn Watcher.questions_stage(edit self, stage: Size) -> Bool {
  @catch_up()
  @audit()
  others = @ledger.findings().filter(finding => finding.cause is not :unopened_edit)
  verdict.judge(@ledger.plan.built_from(), others).repeat.has(stage)
}

// Where /fw/linux/link points, and the file that the build reads by way of it.
table Target       | text: Str         | file: Str {
  source_beside    | "b.c"             | "/fw/linux/b.c"
  generated_beside | "b.o"             | "/fw/linux/b.o"
  folder_beside    | "v2"              | "/fw/linux/v2/b.o"
  source_below     | "net/b.c"         | "/fw/linux/net/b.c"
  output           | "../out/kernel/b" | "/fw/out/kernel/b"
  ignored          | ".git/b"          | "/fw/linux/.git/b"
  outside          | "../docs/b"       | "/fw/docs/b"
}

type LinkStep = make_target | remove_target | follow | remove_link | save_over_link | catch_up
type LinkSteps = List<LinkStep> where it.size <= 8

test "a link that the build has followed can't be changed unnoticed, whenever its target was made" (
  target: Target,
  steps: LinkSteps,
) {
  link = "/fw/linux/link"
  file_details.make_symlink(system.any_path(target.text), system.any_path(link))
  var watcher = Watcher.start(firmware(), one_command())
  var has_target = false, has_link = true, was_followed = false
  for step in steps {
    match step {
      :make_target => if not has_target {
        if target is :folder_beside and not disk.is_folder("/fw/linux/v2") {
          io.make_folders("/fw/linux/v2")
          announce_folder("/fw/linux/v2")
          watcher.catch_up()
        }

        Inotify.send(target.file, [in_create])
        save(target.file)
        has_target = true
      }
      :remove_target => if replace(edit has_target, false) {
        remove(target.file)
        if target is :folder_beside {
          io.remove("/fw/linux/v2")
          Inotify.send("/fw/linux/v2", [in_delete | in_isdir])
          Inotify.ids.retain((folder, _) => folder != "/fw/linux/v2")
        }
      }
      :follow => if has_link and has_target {
        compile(target.file)
        was_followed = true
      }
      :remove_link | :save_over_link => if replace(edit has_link, false) {
        remove(link)
        if step is :save_over_link { save(link) }
      }
      :catch_up => watcher.catch_up()
    }
  }

  if was_followed and not has_link { expect watcher.questions_stage(0) }
}

test "a link is in doubt once it's changed, however its target arrived, and even if that has gone" {
  link = "/fw/linux/link"
  target = "/fw/linux/b.o"
  file_details.make_symlink("b.o", system.any_path(link))
  var watcher = Watcher.start(firmware(), one_command())
  kind = each(0, in_isdir)
  Inotify.send(target, [each(in_create, in_moved_to) | kind])
  if each(true, false) {
    Inotify.send(target, [in_delete | kind])
  } else if kind == in_isdir {
    io.make_folders(system.any_path(target))
  } else {
    Fs.write_file(target, "new")
  }

  if each(true, false) { watcher.catch_up() }
  remove(link)
  expect watcher.findings().has(Finding { cause: :unseen_uses, path: link, stages: [0] })
}

test "an editor's lock, whose target never appears, is in doubt only if it was there at the start" {
  lock = "/fw/apps/.#httpd.c"
  was_there = each(true, false)
  if was_there {
    file_details.make_symlink("me@here.1", system.any_path(lock))
  }

  var watcher = Watcher.start(firmware(), one_command())
  if not was_there {
    file_details.make_symlink("me@here.1", system.any_path(lock))
    Inotify.send(lock, [in_create])
    watcher.catch_up()
  }

  save("/fw/apps/httpd.c")
  compile("/fw/apps/httpd.c")
  remove(lock)
  expect not watcher.questions_stage(1)
  expect watcher.findings() == if was_there { [unopened_edit(lock, [1])] } else { [] }
}

// A second name for /fw/apps/httpd.c, in each kind of folder that's watched.
table OtherName | path: Str {
  output        | "/fw/out/kernel/httpd.c"
  in_new_folder | "/fw/out/kernel/staged/httpd.c"
  generated     | "/fw/linux/httpd.o"
  other_source  | "/fw/linux/httpd.c"
  above_trees   | "/fw/httpd.c"
}

type NameStep = link | link_by_renaming | unlink | compile_link | save | save_by_renaming | remove
type NameSteps = List<(NameStep, Bool)> where it.size <= 8

test "a source that was used by another name can't be changed unnoticed, and otherwise it can" (
  other: OtherName,
  steps: NameSteps,
) {
  source = "/fw/apps/httpd.c"
  var watcher = Watcher.start(firmware(), one_command())
  var was_linked = false, was_used = false, is_mixed = false
  for number, (step, is_prompt) in steps {
    has_source = disk.metadata(source) is not none
    has_other = disk.metadata(other.path) is not none
    match step {
      :link | :link_by_renaming => if has_source and not has_other {
        if other is :in_new_folder and not was_linked {
          io.make_folders("/fw/out/kernel/staged")
          announce_folder("/fw/out/kernel/staged")
        }

        file_details.make_hard_link("/fw/apps/httpd.c", system.any_path(other.path))
        Inotify.send(other.path, [if step is :link { in_create } else { in_moved_to }])
        watcher.catch_up()  // README.md says that a link can be missed if it lasts only moments.
        was_linked = true
      }
      :unlink => if has_other { remove(other.path) }
      :compile_link => if has_other {
        compile(other.path)
        was_used = true
      }
      :save | :save_by_renaming | :remove => if has_source {
        if step is not :save { remove(source) }
        if step is not :remove {
          Fs.write_file(source, "x".repeat(10 + number))
          Inotify.send(source, if step is :save { [in_modify] } else { [in_moved_to] })
        }

        if was_used { is_mixed = true }
      }
    }

    if is_prompt { watcher.catch_up() }
  }

  if is_mixed { expect watcher.questions_stage(1) }
  if not was_linked { expect not watcher.questions_stage(1) }
}

test "a source that's saved while it has another name is in doubt, wherever and whenever that was made" {
  source = "/fw/apps/httpd.c"
  other = each("/fw/docs/httpd.c", "/fw/linux/.git/httpd.c", "/fw/out/kernel/httpd.c")
  was_there = each(true, false)
  if was_there {
    file_details.make_hard_link("/fw/apps/httpd.c", system.any_path(other))
  }

  var watcher = Watcher.start(firmware(), one_command())
  if not was_there {
    file_details.make_hard_link("/fw/apps/httpd.c", system.any_path(other))
    Inotify.send(other, [in_create])
  }

  compile(other)
  save(source)
  compile(source)
  expect watcher.findings() == [Finding { cause: :unseen_uses, path: source, stages: [1] }]
}

fn announce_folder(path: Str) { Inotify.send(path, [in_create | in_isdir]) }

// What may be done to a source before its first use, and whether that's an edit.
table Deed        | is_edit: Bool {
  saving          | true
  renaming_over   | true
  mapped_writing  | true
  adding          | true
  adding_a_folder | true
  changing_mode   | false
  touching        | false
  opening_idly    | false
}

fn Deed.carry_out(self) -> Text {
  path = match self {
    :adding => "/fw/apps/new.c"
    :adding_a_folder => "/fw/apps/ssh/new.c"
    else => "/fw/apps/httpd.c"
  }

  if self is not :opening_idly { Fs.write_file(path, "restamped") }
  match self {
    :saving => Inotify.send(path, [in_open, in_modify, in_close_write])
    :renaming_over => Inotify.send(path, [in_moved_to])
    :mapped_writing | :opening_idly => Inotify.send(path, [in_open, in_close_write])
    :adding => Inotify.send(path, [in_create, in_open, in_close_write])
    :adding_a_folder => announce_folder("/fw/apps/ssh")
    :changing_mode => Inotify.send(path, [in_attrib])
    :touching => Inotify.send(path, [in_open, in_attrib, in_close_write])
  }

  path
}

test "a source is listed as never opened exactly if it was edited, by any means, and then left" (
  deed: Deed,
  had_new_mode: Bool,
) {
  var watcher = Watcher.start(firmware(), one_command())
  if had_new_mode {
    Fs.write_file("/fw/apps/httpd.c", "a new stamp")
    Inotify.send("/fw/apps/httpd.c", [in_attrib])
    watcher.catch_up()
  }

  path = deed.carry_out()
  watcher.catch_up()
  afterwards = each<List<u32>>([], [in_open], [in_open, in_access, in_close_nowrite])
  Inotify.send(path, afterwards)
  expect watcher.findings().filter(finding => finding.cause is not :watched_late)
    == if deed.is_edit and afterwards.is_empty() { [unopened_edit(path, [1])] } else { [] }
}

fn watched_late(path: Str, stages: [Size]) -> Finding {
  Finding { cause: :watched_late, path, stages }
}

test "a new empty folder is watched from then on" {
  var watcher = Watcher.start(firmware(), one_command())
  io.make_folders("/fw/apps/ssh")
  announce_folder("/fw/apps/ssh")
  expect watcher.findings() == []

  compile("/fw/apps/ssh/main.c")
  save("/fw/apps/ssh/main.c")
  expect watcher.findings().map(finding => finding.cause) == [:late_edit]
}

test "a source folder that fills or goes before it's watched is a gap" {
  var watcher = Watcher.start(firmware(), one_command())
  added = each<List<Text>>(["/fw/apps/ssh/main.c"], [])
  for path in added { save(path) }
  announce_folder("/fw/apps/ssh")
  expect watcher.findings()
    == added.map(path => unopened_edit(path, [1])) + [watched_late("/fw/apps/ssh", [1])]
}

test "an output folder that fills before it's watched is a gap only for the stages it feeds" {
  var watcher = Watcher.start(firmware(), one_command())
  save("/fw/out/kernel/net/ip.o")
  announce_folder("/fw/out/kernel/net")
  expect watcher.findings() == []
  expect watcher.ledger.summary().activity[0].outputs_written == 1

  save("/fw/out/apps/httpd")
  announce_folder("/fw/out/apps")
  expect watcher.findings() == [watched_late("/fw/out/apps", [2])]
}

// The ways that a pattern can go on after a folder's name.
table Tail          | text: Str {
  no_tail           | ""
  any_name          | "/*"
  any_depth         | "/**"
  any_depth_name    | "/**/*"
  second_level      | "/*/*"
  objects           | "/*.o"
  objects_any_depth | "/**/*.o"
}

// The pattern is ignored, or else the kernel generates it.
fn firmware_with(pattern: Str, is_ignored: Bool) -> Plan {
  var plan = firmware()
  made = generated("/fw", pattern)
  if is_ignored { plan.ignored.push(made.place) } else { plan.stages[0].generated.push(made) }
  plan
}

test "a new folder is a gap exactly if a source could have been in it" (
  tail: Tail,
  is_ignored: Bool,
  is_gone: Bool,
) {
  plan = firmware_with(each("linux/gen", "**/gen", "*/g?n", "linux/lib") + tail.text, is_ignored)
  var watcher = Watcher.start(plan, one_command())
  if is_gone { Inotify.refusals["/fw/linux/gen"] = enoent } else { save("/fw/linux/gen/a/b.c") }
  announce_folder("/fw/linux/gen")

  could_hold_source = ["a.c", "a/b.c", "a/b/c.c"].any(name => {
    path = "/fw/linux/gen/{name}"
    plan.consumers_of_file(path).has(0) and not plan.ignores(path, :file)
  })

  expect watcher.questions_stage(0) == could_hold_source
}

// The kinds of tree that a path may be in.
table Tree      | top: Str {
  sources       | "/fw/linux"
  unused_output | "/fw/out/kernel"
  used_output   | "/fw/out/apps"
}

type Arrival = before_start | with_parent | alone

// Makes folders below `top`, down to one whose path has this size.
fn make_deep_folder(top: Str, size: Int) -> Text {
  var path = Text(top)
  while size - path.size > 250 { path.add("/" + "d".repeat(200)) }
  path.add("/" + "d".repeat(size - path.size - 1))
  io.make_folders(system.any_path(path))
  path
}

// Its whole path may be too long to name it by.
fn make_entry(parent: Str, name: Str, is_folder: Bool) {
  folder = io.Folder.open_to_edit(system.any_path(parent))
  if is_folder { folder.make_folders(name) } else { folder.save(name, "new") }
}

test "a folder that's too long to watch is a doubt exactly if a source could be in it" (
  tree: Tree,
  tail: Tail,
  is_ignored: Bool,
  arrival: Arrival,
) {
  plan = firmware_with(each("**/gen", "**/lib") + tail.text, is_ignored)
  parent = make_deep_folder(tree.top, 4092)
  deep = "{parent}/gen"
  if arrival is :with_parent { io.remove(system.any_path(parent)) }
  if arrival is :before_start { make_entry(parent, "gen", true) }
  var watcher = Watcher.start(plan, one_command())
  if arrival is not :before_start {
    io.make_folders(system.any_path(parent))
    make_entry(parent, "gen", true)
    announce_folder(if arrival is :alone { deep } else { parent })
  }

  could_hold_source = ["a.c", "a/b.c", "a/b/c.c"].any(name => {
    not plan.consumers_of_file("{deep}/{name}").is_empty()
      and not plan.ignores("{deep}/{name}", :file)
  })

  stages = plan.stages_touching(deep)
  expect watcher.findings().filter(finding => finding.cause is :unwatchable).map(it => it.stages)
    == if could_hold_source { [stages] } else { [] }
}

test "a file that's too long to look at is a doubt if it's a source, whatever a folder there would be" {
  var plan = firmware()
  plan.stages[0].generated.push(generated("/fw/linux", "**/gen/**"))
  parent = make_deep_folder("/fw/linux", 4092)
  (name, is_source) = each(("gen", true), ("a.c", true), ("a.o", false))
  make_entry(parent, name, false)
  var watcher = Watcher.start(plan, one_command())
  expect watcher.findings()
    == if is_source { [Finding { cause: :unwatchable, path: parent, stages: [0] }] } else { [] }
}

test "what's beside a folder that's too long is still watched, and in doubt if that fails" {
  parent = make_deep_folder("/fw/out/kernel", 4000)
  for name in ["a".repeat(100), "zz"] { make_entry(parent, name, true) }
  (code, cause) = each((enospc, Cause.out_of_watches), (eacces, Cause.unwatchable))
  Inotify.refusals["{parent}/zz"] = code
  var watcher = Watcher.start(firmware(), one_command())
  expect watcher.findings() == [Finding { cause, path: "{parent}/zz", stages: [0] }]
}

test "a folder that was replaced before it was watched is a gap" {
  var watcher = Watcher.start(firmware(), one_command())
  io.make_folders("/fw/apps/ssh")
  went = each(in_delete, in_moved_from)
  Inotify.send("/fw/apps/ssh", [in_create | in_isdir, went | in_isdir, in_create | in_isdir])
  expect watcher.findings() == [watched_late("/fw/apps/ssh", [1])]
}

test "a folder that moves away is no longer watched" {
  var watcher = Watcher.start(firmware(), one_command())
  Inotify.refusals["/fw/linux"] = enoent
  Inotify.send("/fw/linux", [in_moved_from | in_isdir])
  expect watcher.findings() == [unopened_edit("/fw/linux/net/ip.c", [0])]
  expect not Inotify.ids.has("/fw/linux") and not Inotify.ids.has("/fw/linux/net")
}

test "a folder that's gone or has become a file before it's watched is a gap" {
  var watcher = Watcher.start(firmware(), one_command())
  Inotify.refusals["/fw/apps/ssh"] = each(enoent, enotdir)
  announce_folder("/fw/apps/ssh")
  expect watcher.findings() == [watched_late("/fw/apps/ssh", [1])]
}

test "an input that's a file is in doubt if it's there before its folder is watched" {
  var plan = firmware()
  plan.stages[2].inputs = [input("/fw/out/apps/httpd")]
  var watcher = Watcher.start(plan, one_command())
  save("/fw/out/apps/httpd")
  announce_folder("/fw/out/apps")
  watcher.catch_up()
  watcher.audit()
  expect watcher.findings() == [watched_late("/fw/out/apps/httpd", [2])]
}

test "a link that's made or moved in above an input is a gap" {
  io.remove_tree("/fw/out")
  var watcher = Watcher.start(firmware(), one_command())
  Inotify.send("/fw/out", [each(in_create, in_moved_to)])
  expect watcher.findings() == [Finding { cause: :unwatchable, path: "/fw/out", stages: [2] }]
}

test "the end of an old watch doesn't disturb a newer one on the same path" {
  io.make_folders("/fw/apps/ssh")
  var watcher = Watcher.start(firmware(), one_command())
  old_id = Inotify.ids.swap_remove("/fw/apps/ssh") else panic("it's watched")
  Inotify.send("/fw/apps/ssh", [in_delete | in_isdir, in_create | in_isdir])
  Inotify.records.push(Record { watch: old_id, mask: inotify.in_ignored })
  expect watcher.findings() == []
  expect not watcher.watches.folders.has(old_id)
  expect watcher.watches.ids.get("/fw/apps/ssh") == Inotify.ids["/fw/apps/ssh"]
}

fn Watcher.begin(edit self, stage: Size) {
  @prepare(stage)
  @advance(stage, :running)
}

fn Watcher.finish(edit self, stage: Size) {
  @catch_up()
  @advance(stage, :finished)
}

fn Watcher.last_findings(edit self) -> List<Finding> {
  @catch_up()
  @audit()
  @ledger.findings()
}

fn unopened_in_stage(path: Str, stage: Size) -> Finding {
  Finding { cause: :unopened_in_stage, path, stages: [stage] }
}

test "nothing that's done to a source before its stage starts is held against it" (
  deed: Deed,
  was_read: Bool,
  is_prompt: Bool,
) {
  var watcher = Watcher.start(firmware(), by_stage())
  watcher.begin(0)
  if was_read { compile("/fw/apps/httpd.c") }
  path = deed.carry_out()
  if is_prompt { watcher.catch_up() }
  watcher.begin(1)
  expect watcher.findings() == []

  compile(path)
  expect watcher.last_findings() == []
  if is_prompt {
    expect watcher.ledger.summary().early_edits == if deed.is_edit { [path] } else { [] }
  }
}

test "an edit by any means after a stage's end puts it in doubt, whoever opens the source later" (
  deed: Deed,
) {
  var watcher = Watcher.start(firmware(), by_stage())
  watcher.begin(1)
  is_during = each(true, false)
  if not is_during { watcher.finish(1) }
  path = deed.carry_out()
  watcher.finish(1)
  compile(path)
  expect watcher.last_findings().filter(finding => finding.cause is not :watched_late)
    == if deed.is_edit { [unopened_in_stage(path, 1)] } else { [] }
}

test "a change with no event is held only against the stages that had started" {
  var watcher = Watcher.start(firmware(), by_stage())
  watcher.begin(0)
  watcher.finish(0)
  for path in ["include/board.h", "apps/new.c"] { Fs.write_file("/fw/{path}", "from afar") }
  io.remove("/fw/apps/httpd.c")
  watcher.begin(1)
  for path in ["include/board.h", "apps/new.c"] { compile("/fw/{path}") }
  expect watcher.last_findings()
    == [Finding { cause: :unreported_change, path: "/fw/include/board.h", stages: [0] }]
}

test "a file is let off if it's there neither at its stage's start nor at the end" {
  var watcher = Watcher.start(firmware(), by_stage())
  watcher.begin(0)
  save("/fw/include/new.h")
  remove("/fw/include/board.h")
  watcher.finish(0)
  watcher.begin(1)
  save("/fw/include/board.h")
  for name in ["board.h", "new.h"] { remove("/fw/include/{name}") }
  expect watcher.last_findings()
    == [unopened_in_stage("/fw/include/board.h", 0), unopened_in_stage("/fw/include/new.h", 1)]
}

test "a folder that fills before it's watched is a gap only for the stages that had started" {
  var watcher = Watcher.start(firmware(), by_stage())
  watcher.begin(0)
  save("/fw/include/asm/io.h")
  announce_folder("/fw/include/asm")
  watcher.begin(1)
  expect watcher.last_findings()
    == [unopened_in_stage("/fw/include/asm/io.h", 0), watched_late("/fw/include/asm", [0])]
}

test "a link that's changed before its stage starts is no doubt, unless it led outside the inputs" {
  link = "/fw/apps/alias.c"
  file_details.make_symlink("httpd.c", "/fw/apps/alias.c")
  var watcher = Watcher.start(firmware(), by_stage())
  (target, leaves) = each(("../include/board.h", false), ("../docs/a", true))
  remove(link)
  file_details.make_symlink(system.any_path(target), "/fw/apps/alias.c")
  watcher.catch_up()
  if each(true, false) { remove(link) }
  watcher.begin(1)
  expect watcher.last_findings()
    == if leaves { [Finding { cause: :link_leaves, path: link, stages: [1] }] } else { [] }
}

test "lost events and folders that can't be watched are doubts for stages that haven't started" {
  var watcher = Watcher.start(firmware(), by_stage())
  Inotify.records.push(Record { watch: -1, mask: inotify.in_q_overflow })
  Inotify.refusals["/fw/apps/ssh"] = enospc
  announce_folder("/fw/apps/ssh")
  expect watcher.last_findings() == [
    Finding { cause: :events_lost, path: "/", stages: [0, 1, 2] },
    Finding { cause: :out_of_watches, path: "/fw/apps/ssh", stages: [1] },
  ]
}

test "a folder that has two paths when its stage starts is a doubt, and one that had moved isn't" {
  Fs.write_file("/fw/apps/ssh/main.c", "old")
  var watcher = Watcher.start(firmware(), by_stage())
  Fs.write_file("/fw/apps/new/ssh/main.c", "old")
  Inotify.ids["/fw/apps/new/ssh"] = Inotify.ids["/fw/apps/ssh"]
  announce_folder("/fw/apps/new")
  has_moved = each(true, false)
  if has_moved {
    io.remove_tree("/fw/apps/ssh")
    _ = Inotify.ids.swap_remove("/fw/apps/ssh")
    Inotify.send("/fw/apps/ssh", [in_moved_from | in_isdir])
  }

  watcher.catch_up()
  watcher.begin(1)
  if has_moved {
    compile("/fw/apps/new/ssh/main.c")
    save("/fw/apps/new/ssh/main.c")
  }

  expect watcher.last_findings().map(finding => finding.cause)
    == if has_moved { [:late_edit] } else { [:unwatchable, :unwatchable] }
}

test "a closed folder above the trees doesn't hide a stage's sources when it starts" {
  Inotify.refusals["/"] = eacces
  var watcher = Watcher.start(firmware(), by_stage())
  watcher.begin(1)
  remove("/fw/apps/httpd.c")
  expect watcher.last_findings() == [unopened_in_stage("/fw/apps/httpd.c", 1)]
}

test "a folder that leaves a closed one is a doubt, unless that's known before its stage is prepared" {
  Inotify.refusals["/fw"] = eacces
  var watcher = watch_one_stage(["apps"])
  id = Inotify.ids["/fw/apps"]
  Inotify.records.push(Record { watch: id, mask: each(inotify.in_move_self, inotify.in_ignored) })
  is_prompt = each(true, false)
  if is_prompt { watcher.catch_up() }
  watcher.begin(0)
  expect watcher.last_findings()
    == if is_prompt {
      []
    } else {
      [Finding { cause: :unwatchable, path: "/fw/apps", stages: [0] }]
    }
}

fn watch_one_stage(inputs: [Text], made: [Text] = [], ignore: [Text] = []) -> Watcher {
  list = list_of([Listed { name: "a", inputs, generated: made }], ignore)
  Watcher.start(stages_file.parse("/fw", list), :by_stage([:run("make")]))
}

test "an input's link that's changed before the stage starts is a doubt if it has left the inputs" {
  file_details.make_symlink("linux", "/fw/current")
  var watcher = watch_one_stage(["apps", each("current", "/fw/current/net")])
  remove("/fw/current")
  (target, leaves) = each(("linux", false), ("apps", false), ("docs", true), ("", true))
  if target == "" {
    Fs.write_file("/fw/current/net/ip.c", "new")
    announce_folder("/fw/current")
  } else {
    file_details.make_symlink(system.any_path(target), "/fw/current")
    Inotify.send("/fw/current", [in_create])
  }

  watcher.begin(0)
  expect watcher.last_findings()
    == if leaves {
      [Finding { cause: :link_leaves, path: "/fw/current", stages: [0] }]
    } else {
      []
    }
}

test "a link that came above an input inside a new folder is a doubt when the stage starts" {
  Fs.write_file("/fw/new/current/bin/sh", "old")
  var watcher = watch_one_stage(["new/current/bin"])
  io.remove_tree("/fw/new")
  Inotify.ids.retain((folder, _) => not folder.starts_with("/fw/new"))
  io.make_folders("/fw/new")
  file_details.make_symlink("../docs", "/fw/new/current")
  announce_folder("/fw/new")
  watcher.begin(0)
  expect watcher.last_findings()
    == [Finding { cause: :unwatchable, path: "/fw/new/current", stages: [0] }]
}

test "a stage that's left out is judged from before the first one starts" {
  var watcher = Watcher.start(firmware(), by_stage(left_out: [0]))
  save("/fw/include/board.h")
  watcher.begin(1)
  compile("/fw/include/board.h")
  remove("/fw/linux/net/ip.c")
  expect watcher.last_findings().sorted_by(finding => finding.path)
    == [unopened_in_stage("/fw/include/board.h", 0), unopened_in_stage("/fw/linux/net/ip.c", 0)]
}

test "a stage that's left out is in doubt if a change could have been missed" {
  var watcher = Watcher.start(firmware(), by_stage(left_out: [0]))
  Fs.write_file("/fw/linux/net/ip.c", "from afar")
  Fs.write_file("/fw/include/asm/io.h", "new")
  announce_folder("/fw/include/asm")
  expect watcher.last_findings() == [
    unopened_in_stage("/fw/include/asm/io.h", 0),
    watched_late("/fw/include/asm", [0]),
    Finding { cause: :unreported_change, path: "/fw/linux/net/ip.c", stages: [0] },
  ]
}

// Each has `*.` in its last name, and fits init.d in any folder of /fw.
const file_patterns: List<Text> = [
  "**/*.d",
  `**/*.{o,d}`,
  "**/i*.?",
  "**/*.*",
  `**/{*.d,tmp}`,
  `{**/*.d,tmp/a}`,
]

fn watch_with_pattern(pattern: Str, path: Str) -> Watcher {
  if each(true, false) {
    watch_one_stage([path], made: [pattern])
  } else {
    watch_one_stage([path], ignore: [pattern])
  }
}

test "a pattern for files hides no change in a folder, wherever that is on a source's path" {
  source = "/fw/apps/init.d/net/rc"
  Fs.write_file(source, "old")
  input = each("apps", "apps/init.d", "apps/init.d/net", "apps/init.d/net/rc")
  var watcher = watch_with_pattern(each(file_patterns), input)
  watcher.begin(0)
  was_read = each(true, false)
  if was_read { compile(source) }
  if each(true, false) {
    save(source)
  } else {
    io.remove_tree("/fw/apps/init.d")
    Inotify.refusals["/fw/apps/init.d"] = enoent
    Inotify.send("/fw/apps/init.d", [in_moved_from | in_isdir])
  }

  cause: Cause = if was_read { :late_edit } else { :unopened_in_stage }
  expect watcher.last_findings() == [Finding { cause, path: source, stages: [0] }]
}

// The ways that a folder can keep its files from being watched.
table Hiding   | cause: Cause {
  new_and_full | :watched_late
  closed       | :unwatchable
  too_long     | :unwatchable
  behind_link  | :link_leaves
  behind_input | :link_leaves
}

test "nor does it hide a doubt about a folder" {
  hiding = each(Hiding.all)
  file_details.make_symlink("apps", "/fw/current")
  Fs.write_file("/fw/docs/init.d/rc", "old")
  match hiding {
    :closed => {
      io.make_folders("/fw/apps/init.d")
      Inotify.refusals["/fw/apps/init.d"] = eacces
    }
    :too_long => make_entry(make_deep_folder("/fw/apps", 4092), "init.d", true)
    :behind_link => file_details.make_symlink("../docs/init.d", "/fw/apps/etc")
    :new_and_full | :behind_input => {}
  }

  var watcher = watch_with_pattern(each(file_patterns), "current")
  if hiding is :behind_input {
    remove("/fw/current")
    file_details.make_symlink("docs/init.d", "/fw/current")
  }

  watcher.begin(0)
  if hiding is :new_and_full {
    save("/fw/apps/init.d/rc")
    announce_folder("/fw/apps/init.d")
  }

  expect watcher.last_findings().any(finding => finding.cause == hiding.cause)
}

test "but it does match a file or a link of the same name, even a link to a folder" {
  make_entry(make_deep_folder("/fw/apps", 4092), "init.d", false)
  Fs.write_file("/fw/docs/init.d", "old")
  file_details.make_symlink("../docs/init.d", "/fw/apps/deps")
  file_details.make_symlink("../docs", "/fw/apps/init.d")
  var watcher = watch_with_pattern(each(file_patterns), "apps")
  watcher.begin(0)
  remove("/fw/apps/init.d")
  for _ in 0..2 {
    save("/fw/apps/init.d")
    compile("/fw/apps/init.d")
  }

  expect watcher.last_findings() == []
}
