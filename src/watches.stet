// The kernel's watches, and the folder that each is on.
//
// Only this module knows about closed folders, which can be entered but not listed, and so can't be
// watched. On a shared machine there's often one above every project, such as /home. It's passed
// over where it can be, and the watches then start below it.
import system
import ./disk
import ./inotify { Inotify, Record }
import ./places
import ./plan { Plan }

// Values of errno.
const enoent = 2
const eacces = 13
const enotdir = 20
const enospc = 28
const enametoolong = 36

pub type Watches {
  plan: Frozen<Plan>,
  // The watched folders, by the id of their watch.
  pub readonly folders: Map<Int, Text> = Map(),
  // The latest watch that was set on each path.
  pub readonly ids: Map<Text, Int> = Map(),
}

pub fn Watches.new(take plan: Frozen<Plan>) -> Watches { Watches { plan } }

pub type Attempt =
  | added
  | passed_over
  | watched_already(Text)  // It's known by this path, which may be another.
  | gone
  | too_long
  | out_of_watches
  | refused

pub fn Watches.add(edit self, folder: Str) -> Attempt {
  id = Inotify.watch(system.raw_name_bytes(folder)) catch failure {
    return match failure.code {
      watches.eacces if @can_pass_over(folder) => :passed_over
      watches.enoent | watches.enotdir => :gone
      watches.enametoolong => :too_long
      watches.enospc => :out_of_watches
      else => :refused
    }
  }

  if @folders.get(id) is some(known) { return :watched_already(known) }
  @ids[folder] = id
  @folders[id] = folder
  :added
}

// The folder is above the trees, and nothing that leads to one has yet to appear in it.
fn Watches.can_pass_over(self, folder: Str) -> Bool {
  not @plan.is_in_tree(folder)
    and @plan.steps_below(folder).all(step => disk.is_folder(step) catch _ { false })
}

// The folder has a watch, or can do without one.
pub fn Watches.covers(self, folder: Str) -> Bool { @ids.has(folder) or @can_pass_over(folder) }

// The watches start at this folder, as they do below a closed one. So no parent's watch will tell
// of its going, and its own has to.
pub fn Watches.start_at(self, folder: Str) -> Bool {
  parent = places.split(folder).0
  not @ids.has(parent) and not @plan.is_in_tree(parent)
}

// A watch that was given up may still have events on the way, and they have no path.
pub fn Watches.path_of(self, record: Record) -> Text? {
  folder = try @folders.get(record.watch)
  if record.name.is_empty() {
    folder
  } else {
    places.join(folder, system.decode_file_name(record.name))
  }
}

// Whether the latest watch on this path is on the folder that's there now.
pub fn Watches.is_current(self, folder: Str) -> Bool {
  id = @ids.get(folder) else return false
  current_id = Inotify.watch(system.raw_name_bytes(folder)) catch _ { return false }
  current_id == id
}

pub fn Watches.remove_within(edit self, top: Str) {
  // A swap reports the new folder's arrival first, so a path can have two watches.
  for id, folder in @folders {
    if places.is_within(folder, top) { Inotify.unwatch(id) }
  }

  @folders.retain((_, folder) => not places.is_within(folder, top))
  @ids.retain((folder, _) => not places.is_within(folder, top))
}

// Forgets a watch that has ended. Returns its path, unless that has a newer one.
pub fn Watches.forget(edit self, id: Int) -> Text? {
  folder = try @folders.swap_remove(id)
  if @ids.get(folder) != id { return none }
  _ = @ids.swap_remove(folder)
  folder
}
