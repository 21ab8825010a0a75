import file_details
import io
import system
import ../fake_inotify { FakeInotify }
import ../inotify { in_attrib, in_create, in_delete, in_isdir, in_modify, in_moved_to }
import ../verdict { Finding }

with Fs, Disk, FileInfo, FileControl = firmware_disk(), Inotify = FakeInotify {}

// Where /fw/linux/link points, and the file that the build reads by way of it.
table Target       | text: Str         | file: Str {
  source_beside    | "b.c"             | "/fw/linux/b.c"
  generated_beside | "b.o"             | "/fw/linux/b.o"
  folder_beside    | "v2"              | "/fw/linux/v2/b.o"
  source_below     | "net/b.c"         | "/fw/linux/net/b.c"
  output           | "../out/kernel/b" | "/fw/out/kernel/b"
  ignored          | ".git/b"          | "/fw/linux/.git/b"
  outside          | "../docs/b"       | "/fw/docs/b"
}

type LinkStep = make_target | remove_target | follow | remove_link | save_over_link | catch_up
type LinkSteps = List<LinkStep> where it.size <= 8

// A second name for /fw/apps/httpd.c, in each kind of folder that's watched.
table OtherName | path: Str {
  output        | "/fw/out/kernel/httpd.c"
  in_new_folder | "/fw/out/kernel/staged/httpd.c"
  generated     | "/fw/linux/httpd.o"
  other_source  | "/fw/linux/httpd.c"
  above_trees   | "/fw/httpd.c"
}

type NameStep = link | link_by_renaming | unlink | compile_link | save | save_by_renaming | remove
type NameSteps = List<(NameStep, Bool)> where it.size <= 8

// Symbolic links among the sources.

test "a link among the sources is in doubt once it's removed or replaced, though it had no opening" {
  if each(true, false) {
    file_details.make_symlink("httpd.c", "/fw/apps/alias.c")
  } else {
    file_details.make_hard_link("/fw/docs/a", "/fw/apps/alias.c")
  }

  var watcher = watch_whole_build()
  Inotify.send("/fw/apps/alias.c", [in_attrib])  // This leaves its stamp as it was.
  expect watcher.findings() == []

  io.remove("/fw/apps/alias.c")
  Inotify.send("/fw/apps/alias.c", [in_delete])
  if each(true, false) { save("/fw/apps/alias.c") }
  expect watcher.findings() == [
    unopened_edit("/fw/apps/alias.c", [1]),
    Finding { cause: :unseen_uses, path: "/fw/apps/alias.c", stages: [1] },
  ]
}

test "a link that the build has followed can't be changed unnoticed, whenever its target was made" (
  target: Target,
  steps: LinkSteps,
) {
  link = "/fw/linux/link"
  file_details.make_symlink(system.any_path(target.text), system.any_path(link))
  var watcher = watch_whole_build()
  var has_target = false, has_link = true, was_followed = false
  for step in steps {
    match step {
      :make_target => if not has_target {
        if target is :folder_beside and not disk.is_folder("/fw/linux/v2") {
          io.make_folders("/fw/linux/v2")
          announce_folder("/fw/linux/v2")
          watcher.catch_up()
        }

        Inotify.send(target.file, [in_create])
        save(target.file)
        has_target = true
      }
      :remove_target => if replace(edit has_target, false) {
        remove(target.file)
        if target is :folder_beside {
          io.remove("/fw/linux/v2")
          Inotify.send("/fw/linux/v2", [in_delete | in_isdir])
          Inotify.ids.retain((folder, _) => folder != "/fw/linux/v2")
        }
      }
      :follow => if has_link and has_target {
        compile(target.file)
        was_followed = true
      }
      :remove_link | :save_over_link => if replace(edit has_link, false) {
        remove(link)
        if step is :save_over_link { save(link) }
      }
      :catch_up => watcher.catch_up()
    }
  }

  if was_followed and not has_link { expect watcher.questions_stage(0) }
}

test "a link is in doubt once it's changed, however its target arrived, and even if that has gone" {
  link = "/fw/linux/link"
  target = "/fw/linux/b.o"
  file_details.make_symlink("b.o", system.any_path(link))
  var watcher = watch_whole_build()
  kind = each(0, in_isdir)
  Inotify.send(target, [each(in_create, in_moved_to) | kind])
  if each(true, false) {
    Inotify.send(target, [in_delete | kind])
  } else if kind == in_isdir {
    io.make_folders(system.any_path(target))
  } else {
    Fs.write_file(target, "new")
  }

  if each(true, false) { watcher.catch_up() }
  remove(link)
  expect watcher.findings().has(Finding { cause: :unseen_uses, path: link, stages: [0] })
}

test "an editor's lock, whose target never appears, is in doubt only if it was there at the start" {
  lock = "/fw/apps/.#httpd.c"
  was_there = each(true, false)
  if was_there {
    file_details.make_symlink("me@here.1", system.any_path(lock))
  }

  var watcher = watch_whole_build()
  if not was_there {
    file_details.make_symlink("me@here.1", system.any_path(lock))
    Inotify.send(lock, [in_create])
    watcher.catch_up()
  }

  save("/fw/apps/httpd.c")
  compile("/fw/apps/httpd.c")
  remove(lock)
  expect not watcher.questions_stage(1)
  expect watcher.findings() == if was_there { [unopened_edit(lock, [1])] } else { [] }
}

test "a link that's changed before its stage starts is no doubt, unless it led outside the inputs" {
  link = "/fw/apps/alias.c"
  file_details.make_symlink("httpd.c", "/fw/apps/alias.c")
  var watcher = watch_by_stage()
  (target, leaves) = each(("../include/board.h", false), ("../docs/a", true))
  remove(link)
  file_details.make_symlink(system.any_path(target), "/fw/apps/alias.c")
  watcher.catch_up()
  if each(true, false) { remove(link) }
  watcher.begin(1)
  expect watcher.last_findings()
    == if leaves { [Finding { cause: :link_leaves, path: link, stages: [1] }] } else { [] }
}

// Symbolic links on the way to an input.

test "a link that's made or moved in above an input is a gap" {
  io.remove_tree("/fw/out")
  var watcher = watch_whole_build()
  Inotify.send("/fw/out", [each(in_create, in_moved_to)])
  expect watcher.findings() == [Finding { cause: :unwatchable, path: "/fw/out", stages: [2] }]
}

test "an input's link that's changed before the stage starts is a doubt if it has left the inputs" {
  file_details.make_symlink("linux", "/fw/current")
  var watcher = watch_one_stage(["apps", each("current", "/fw/current/net")])
  remove("/fw/current")
  (target, leaves) = each(("linux", false), ("apps", false), ("docs", true), ("", true))
  if target == "" {
    Fs.write_file("/fw/current/net/ip.c", "new")
    announce_folder("/fw/current")
  } else {
    file_details.make_symlink(system.any_path(target), "/fw/current")
    Inotify.send("/fw/current", [in_create])
  }

  watcher.begin(0)
  expect watcher.last_findings()
    == if leaves {
      [Finding { cause: :link_leaves, path: "/fw/current", stages: [0] }]
    } else {
      []
    }
}

test "a link that came above an input inside a new folder is a doubt when the stage starts" {
  Fs.write_file("/fw/new/current/bin/sh", "old")
  var watcher = watch_one_stage(["new/current/bin"])
  io.remove_tree("/fw/new")
  Inotify.ids.retain((folder, _) => not folder.starts_with("/fw/new"))
  io.make_folders("/fw/new")
  file_details.make_symlink("../docs", "/fw/new/current")
  announce_folder("/fw/new")
  watcher.begin(0)
  expect watcher.last_findings()
    == [Finding { cause: :unwatchable, path: "/fw/new/current", stages: [0] }]
}

// Hard links.

test "a source that was used by another name can't be changed unnoticed, and otherwise it can" (
  other: OtherName,
  steps: NameSteps,
) {
  source = "/fw/apps/httpd.c"
  var watcher = watch_whole_build()
  var was_linked = false, was_used = false, is_mixed = false
  for number, (step, is_prompt) in steps {
    has_source = disk.metadata(source) is not none
    has_other = disk.metadata(other.path) is not none
    match step {
      :link | :link_by_renaming => if has_source and not has_other {
        if other is :in_new_folder and not was_linked {
          io.make_folders("/fw/out/kernel/staged")
          announce_folder("/fw/out/kernel/staged")
        }

        file_details.make_hard_link("/fw/apps/httpd.c", system.any_path(other.path))
        Inotify.send(other.path, [if step is :link { in_create } else { in_moved_to }])
        watcher.catch_up()  // README.md says that a link can be missed if it lasts only moments.
        was_linked = true
      }
      :unlink => if has_other { remove(other.path) }
      :compile_link => if has_other {
        compile(other.path)
        was_used = true
      }
      :save | :save_by_renaming | :remove => if has_source {
        if step is not :save { remove(source) }
        if step is not :remove {
          Fs.write_file(source, "x".repeat(10 + number))
          Inotify.send(source, if step is :save { [in_modify] } else { [in_moved_to] })
        }

        if was_used { is_mixed = true }
      }
    }

    if is_prompt { watcher.catch_up() }
  }

  if is_mixed { expect watcher.questions_stage(1) }
  if not was_linked { expect not watcher.questions_stage(1) }
}

test "a source that's saved while it has another name is in doubt, wherever and whenever that was made" {
  source = "/fw/apps/httpd.c"
  other = each("/fw/docs/httpd.c", "/fw/linux/.git/httpd.c", "/fw/out/kernel/httpd.c")
  was_there = each(true, false)
  if was_there {
    file_details.make_hard_link("/fw/apps/httpd.c", system.any_path(other))
  }

  var watcher = watch_whole_build()
  if not was_there {
    file_details.make_hard_link("/fw/apps/httpd.c", system.any_path(other))
    Inotify.send(other, [in_create])
  }

  compile(other)
  save(source)
  compile(source)
  expect watcher.findings() == [Finding { cause: :unseen_uses, path: source, stages: [1] }]
}
