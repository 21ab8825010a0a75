// Keeps a watch on every folder that matters, and enters what happens there in the ledger.
//
// Once it has started it never fails, since that would kill the build. What it can't see is
// recorded as a gap.
import system
import ./disk
import ./inotify { Inotify, Record }
import ./ledger { Ledger }
import ./places
import ./plan { Plan }
import ./verdict { Cause }

// Values of errno.
const enoent = 2
const eacces = 13
const enotdir = 20
const enospc = 28

pub type Watcher {
  pub readonly ledger: Ledger,
  // The watched folders, by the id of their watch.
  folders: Map<Int, Text> = Map(),
}

pub fn Watcher.start(take plan: Plan) -> Watcher {
  Inotify.start()
  var watcher = Watcher { ledger: Ledger.new(plan) }
  watcher.watch_tree("/")
  watcher
}

// Handles every event that happened before this call.
pub fn Watcher.catch_up(edit self) {
  for record in Inotify.take_records() { @handle(record) }
}

fn Watcher.handle(edit self, record: Record) {
  notice = record.notice()
  if notice is :overflowed {
    return @ledger.record_gap(:events_lost, "/", @ledger.plan.all_stages())
  }

  // A watch that was given up may still have events on the way.
  folder = @folders.get(record.watch) else return
  path = places.join(folder, system.decode_file_name(record.name))
  match notice {
    :file(event) => @ledger.record(path, event)
    :folder_arrived | :folder_moved_away => if @ledger.plan.needs_watch(path) {
      @record_blind_spot(:unwatchable, path)
    }
    :watch_ended => _ = @folders.swap_remove(record.watch)
    :unmounted => @record_blind_spot(:unwatchable, copy folder)
    :folder_removed | :metadata_changed | :overflowed | :irrelevant => {}
  }
}

// Each folder is watched before it's listed, so that nothing can arrive unseen between the two.
fn Watcher.watch_tree(edit self, top: Str) {
  var pending: List<Text> = [top]
  while pending.pop() is some(folder) {
    if not @watch(folder) { continue }
    @look_inside(folder, edit pending) catch _ { @record_blind_spot(:unwatchable, folder) }
  }
}

// Returns whether to go on to what's in the folder.
fn Watcher.watch(edit self, folder: Str) -> Bool {
  id = Inotify.watch(system.raw_name_bytes(folder)) catch failure {
    if failure.code == eacces and @can_pass_over(folder) { return true }
    if failure.code != enoent and failure.code != enotdir {
      @record_blind_spot(
        if failure.code == enospc { :out_of_watches } else { :unwatchable },
        folder,
      )
    }

    return false
  }

  // One folder has two paths, as after a bind mount, and its events don't say which was used.
  if @folders.get(id) is some(other) {
    @record_blind_spot(:unwatchable, copy other)
    @record_blind_spot(:unwatchable, folder)
    return false
  }

  @folders[id] = folder
  true
}

// On a shared machine, a folder such as /home may be closed to listing, and so to watching.
fn Watcher.can_pass_over(self, folder: Str) -> Bool {
  not @ledger.plan.is_in_tree(folder)
    and @ledger.plan.steps_below(folder).all(step => disk.is_folder(step) catch _ { false })
}

fn Watcher.look_inside(edit self, folder: Str, edit pending: List<Text>) {
  plan = @ledger.plan
  entries = if plan.is_in_tree(folder) { disk.list(folder) } else { plan.steps_below(folder) }
  for path in entries {
    if not plan.ignores(path) and disk.is_folder(path) { pending.push(path) }
  }
}

fn Watcher.record_blind_spot(edit self, cause: Cause, folder: Str) {
  @ledger.record_gap(cause, folder, @ledger.plan.stages_touching(folder))
}
