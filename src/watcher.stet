// Keeps a watch on every folder that matters, and enters what happens there in the ledger.
//
// Once it has started it never fails, since that would kill the build. What it can't see is
// recorded as a gap.
import unix
import ./blind_spot { BlindSpot }
import ./disk
import ./history { Event }
import ./inotify { Inotify, Record, tells_of_loss }
import ./ledger { Ledger }
import ./listing
import ./places
import ./plan { Plan }
import ./turn { FileId, Progress, Sighting, Stamp }
import ./watches { Watches }

pub type Watcher {
  pub readonly ledger: Ledger,
  watches: Watches,
  // The files that have got another name since the last `catch_up`.
  hard_linked: Set<FileId> = Set(),
  // The trees have been listed once, so any other folder arrived during the build.
  has_started: Bool = false,
}
  claim every method { @ledger.remembers(old @ledger) }

pub fn Watcher.start(take plan: Plan, is_by_stage: Bool = false, left_out: [Size] = []) -> Watcher {
  Inotify.start()
  ledger = if is_by_stage { Ledger.by_stage(plan, left_out) } else { Ledger.new(plan) }
  var watcher = Watcher { watches: Watches.new(ledger.plan), ledger }
  watcher.watch_tree("/")
  watcher.has_started = true
  watcher
}

// Takes a stage's sources as they are now for its starting point. Call `advance` once it has begun.
pub fn Watcher.prepare(edit self, stage: Size) {
  claim every Inotify.take_records() returned taken {
    if tells_of_loss(taken) { @ledger.has_lost_events() }
  }

  @ledger.advance(stage, :starting)
  var pending: List<Text> = ["/"]
  while pending.pop() is some(folder) {
    if not @ledger.plan.consumers_of_folder(folder).has(stage) { continue }

    // A folder that was moved into a new one may have been left without a watch.
    @watch_tree(folder)
    if not @watches.covers(folder) { continue }
    @list(folder, :before_stage(stage), edit pending)
  }

  // What's left over counts as after the start. The listing has made many events of its own, so a
  // second, quick round leaves less.
  @catch_up()
  @catch_up()
  for input in copy @ledger.plan.stages[stage].inputs { @check_route(stage, input.listed) }
}

// The watches are where the inputs were when the build began, and a link may lead elsewhere by now.
fn Watcher.check_route(edit self, stage: Size, input: Str) {
  (route, kind) = (disk.route_from(input) catch _ { none })
    else return @ledger.record_gap(:unwatchable, input, [stage])

  for link in route.links { @check_not_above_tree(link) }

  // What doesn't exist yet may turn out to be a folder.
  if @ledger.plan.stray_link(stage, route, kind else :folder) is some(link) {
    @ledger.record_gap(:link_leaves, link, [stage])
  }
}

pub fn Watcher.advance(edit self, stage: Size, progress: Progress) {
  @ledger.advance(stage, progress)
}

// Handles every event that happened before this call.
pub fn Watcher.catch_up(edit self) {
  claim Inotify.take_records called
  claim every Inotify.take_records() returned taken {
    if tells_of_loss(taken) { @ledger.has_lost_events() }
  }

  @handle_all(Inotify.take_records())
}

pub fn Watcher.handle_all(edit self, records: [Record]) {
  claim if tells_of_loss(records) { @ledger.has_lost_events() }

  for record in records { @handle(record) }
  @ledger.note_hard_links(replace(edit @hard_linked, Set()))
  for path, turns in @ledger.take_stale() { @restamp(path, turns) }
}

fn Watcher.restamp(edit self, path: Str, turns: [Size]) {
  sighting = @look_at(path)
  for turn in turns { @ledger.restamp(turn, path, sighting) }
}

// Looks for changes that had no event. Call it last, after the build has ended and `catch_up`.
pub fn Watcher.audit(edit self) {
  claim Inotify.take_records called
  claim every Inotify.take_records() returned taken {
    if tells_of_loss(taken) { @ledger.has_lost_events() }
  }

  var changed = Map<Text, List<Size>>()
  for turn in 0..@ledger.turns.size {
    for (path, expected) in @ledger.turns[turn].expected_stamps() {
      if @look_at(path)?.stamp != expected {
        stages = @ledger.plan.consumers_of_file_or_link(path)
          .filter(stage => @ledger.turns[turn].builds(stage))
        changed.get_or_insert(path, []).append(stages)
      }
    }
  }

  records = Inotify.take_records()
  if records.any(record => record.notice() is :overflowed) { @ledger.record_lost_events() }

  // People go on editing while this runs, and an edit after the build's end does no harm.
  for record in records {
    is_change = record.notice() is :file(:written | :created | :replaced) | :metadata_changed
    if is_change and @watches.path_of(record) is some(path) { _ = changed.swap_remove(path) }
  }

  for path, stages in changed { @ledger.record_gap(:unreported_change, path, stages) }
}

// Returns none if there's no file at the path.
fn Watcher.look_at(edit self, path: Str) -> Sighting? {
  {
    found = try disk.metadata(path)
    if found.kind is :folder { none } else { @inspect(path, found) }
  } catch _ {
    @ledger.record_blind_spot(:unstamped_file, path)
    none
  }
}

// Links aren't followed to set watches, since a firmware's root folder has links to such places as
// /tmp and /proc. So one that leaves its stage's inputs is a gap.
fn Watcher.inspect(edit self, path: Str, found: unix.Metadata) -> Sighting {
  stamp = Stamp { file: id_of(found), size: found.size, changed: found.changed }
  if found.kind is not :link { return Sighting { stamp, has_unseen_uses: found.links > 1 } }
  if disk.route_from(path) is some((route, target)) {
    if target is some(kind) {
      stages = @ledger.plan.blind_to(path, route, kind)
      if not stages.is_empty() { @ledger.record_gap(:link_leaves, path, stages) }
    } else if route.links.size == 1 and places.split(route.end).0 == places.split(path).0 {
      // An editor's lock is like this. Its folder is watched, so the target can't appear unseen.
      @ledger.await_target(route.end)
      return Sighting { stamp, missing_target: route.end }
    }
  }

  Sighting { stamp, has_unseen_uses: true }
}

fn id_of(found: unix.Metadata) -> FileId { FileId { device: found.device, inode: found.inode } }

// A new name may be a hard link to a source, which gets no event of its own for that.
fn Watcher.look_for_hard_link(edit self, path: Str) {
  // The build runs as the same user, so it can't use a name that can't be looked at.
  found = (disk.metadata(path) catch _ { none }) else return
  if found.kind is not :folder and found.links > 1 { @hard_linked.add(id_of(found)) }
}

fn Watcher.handle(edit self, record: Record) {
  claim if tells_of_loss([record]) { @ledger.has_lost_events() }

  // A file's event goes into the history of its path, if that's a source.
  claim if record.notice() is :file(event) and (old @watches).path_of(record) is some(path) {
    @ledger.has_recorded(old @ledger, path, event)
  }

  // A link's missing target is seen to appear, as a file or a folder, by IN_CREATE or IN_MOVED_TO.
  claim if record.mask is 0x100 | 0x80 | 0x4000_0100 | 0x4000_0080
      and (old @watches).path_of(record) is some(path) {
    every at in 0..@ledger.turns.size {
      @ledger.turns[at].has_noted_arrival((old @ledger).turns[at], path)
    }
  }

  notice = record.notice()
  if notice is :overflowed { return @ledger.record_lost_events() }

  path = @watches.path_of(record) else return
  if notice is :file(:created | :replaced) | :folder_arrived { @ledger.note_arrival(path) }
  match notice {
    :file(event) => @handle_file_event(path, event)
    :folder_arrived => if @ledger.plan.needs_watch(path) { @watch_tree(path) }
    :folder_removed => @handle_removal(path)
    :folder_moved_away => @handle_move(path)
    :watched_folder_moved => @handle_own_move(path)
    :watch_ended => @handle_end_of_watch(record.watch)
    :unmounted => @ledger.record_blind_spot(:unwatchable_folder, path)
    :metadata_changed => @ledger.record_metadata_change(path)
    :overflowed | :irrelevant => {}
  }
}

fn Watcher.handle_file_event(edit self, path: Str, event: Event) {
  claim @ledger.has_recorded(old @ledger, path, event)

  @ledger.record(path, event)
  if event is not :created | :replaced { return }
  @look_for_hard_link(path)
  @check_not_above_tree(path)
}

fn Watcher.check_not_above_tree(edit self, path: Str) {
  if not @ledger.plan.steps_below(path).is_empty() {
    @ledger.record_blind_spot(:link_above_tree, path)
  }
}

// If events are handled late, the watch that was meant for a folder can land on a later one of the
// same name. Then the first was never watched, and the watch outlives its removal.
fn Watcher.handle_removal(edit self, folder: Str) {
  if @watches.is_current(folder) { @ledger.record_blind_spot(:late_folder, folder) }
}

// A watch would follow its folder to the new name. If that name matters, it gets a new one.
fn Watcher.handle_move(edit self, top: Str) {
  // No later event from the folders that left can pass for one at their old paths.
  claim if @ledger.plan.needs_watch(top) {
    every _, folder in @watches.folders { not places.is_within(folder, top) }
  }

  if not @ledger.plan.needs_watch(top) { return }
  @handle_removal(top)
  @ledger.record_move_of(top)
  @watches.remove_within(top)
}

// A folder's own watch tells of its move, which is news only where the watches start.
fn Watcher.handle_own_move(edit self, folder: Str) {
  if not @watches.start_at(folder) { return }
  @handle_move(folder)
  @ledger.record_blind_spot(:departed_folder, folder)
}

// The same goes for its removal, which ends the watch.
fn Watcher.handle_end_of_watch(edit self, id: Int) {
  folder = @watches.forget(id) else return
  if @watches.start_at(folder) { @ledger.record_blind_spot(:departed_folder, folder) }
}

// Each folder is watched before it's listed, so that nothing can arrive unseen between the two.
fn Watcher.watch_tree(edit self, top: Str) {
  var pending: List<Text> = [top]
  while pending.pop() is some(folder) {
    if not @watch(folder) { continue }
    @list(folder, @occasion_of(folder), edit pending)
  }
}

// Returns whether to go on to what's in the folder.
fn Watcher.watch(edit self, folder: Str) -> Bool {
  match @watches.add(folder) {
    :added | :passed_over => return true
    // A new folder can be found both by its event and by a listing, and that's no alias.
    :watched_already(known) => if known != folder {
      alias: BlindSpot = if @has_started { :new_alias } else { :first_alias }
      @ledger.record_blind_spot(alias, known)
      @ledger.record_blind_spot(alias, folder)
    }
    :gone => @ledger.record_blind_spot(:late_folder, folder)
    :too_long if @ledger.plan.consumers_of_folder(folder).is_empty() => {}
    :too_long | :refused => @ledger.record_blind_spot(:unwatchable_folder, folder)
    :out_of_watches => @ledger.record_blind_spot(:out_of_watches, folder)
  }

  false
}

// Why a folder is listed, which decides what the files in it mean.
type Occasion =
  | before_build
  | before_stage(Size)
  | new_source_folder
  | other_new_folder  // It holds only outputs, or is above the inputs.

// For a folder that has just got its watch.
fn Watcher.occasion_of(self, folder: Str) -> Occasion {
  if not @has_started { return :before_build }
  if @ledger.plan.is_source_folder(folder) { :new_source_folder } else { :other_new_folder }
}

// Records the files in a folder, and adds the folders in it to `pending`.
fn Watcher.list(edit self, folder: Str, occasion: Occasion, edit pending: List<Text>) {
  {
    entries = if occasion is :new_source_folder {
      @entries_of_new_folder(folder)
    } else {
      listing.entries(@ledger.plan, folder)
    }

    for path in entries {
      found = listing.look_at(@ledger.plan, path) else continue
      if found.kind is :folder { pending.push(path) } else { @record_listed(path, found, occasion) }
    }
  } catch _ {
    @ledger.record_blind_spot(:unwatchable_folder, folder)
  }
}

// A new folder is watched only once its event has been handled. If it has changed by then, a
// source in it may have been opened and written unseen.
fn Watcher.entries_of_new_folder(edit self, folder: Str) -> List<Text> {
  had_changed = disk.has_changed_since_creation(folder)
  entries = listing.entries(@ledger.plan, folder)
  if had_changed or not entries.is_empty() { @ledger.record_blind_spot(:late_folder, folder) }
  entries
}

fn Watcher.record_listed(edit self, path: Str, found: unix.Metadata, occasion: Occasion) {
  sighting = @inspect(path, found)
  match occasion {
    :before_build => for turn in 0..@ledger.turns.size {
      @ledger.record_existing(turn, path, sighting)
    }
    :before_stage(stage) => @ledger.record_existing(stage, path, sighting)
    :new_source_folder => @record_new_file(path, sighting)
    :other_new_folder => {
      @record_new_file(path, sighting)
      @ledger.record_blind_spot(:late_file, path)
    }
  }
}

fn Watcher.record_new_file(edit self, path: Str, sighting: Sighting) {
  @look_for_hard_link(path)
  @ledger.note_output(path)
  for turn in 0..@ledger.turns.size { @ledger.restamp(turn, path, sighting) }
}
