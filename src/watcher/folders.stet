// Watches and lists folders as they come, and follows them as they go.
part of watcher

// Each folder is watched before it's listed, so that nothing can arrive unseen between the two.
fn Watcher.watch_tree(edit self, top: Str) {
  var pending: List<Text> = [top]
  while pending.pop() is some(folder) {
    if not @watch(folder) { continue }
    @list(folder, @occasion_of(folder), edit pending)
  }
}

// Returns whether to go on to what's in the folder.
fn Watcher.watch(edit self, folder: Str) -> Bool {
  match @watches.add(folder) {
    :added | :passed_over => return true
    // A new folder can be found both by its event and by a listing, and that's no alias.
    :watched_already(known) => if known != folder {
      alias: BlindSpot = if @has_started { :new_alias } else { :first_alias }
      @ledger.record_blind_spot(alias, known)
      @ledger.record_blind_spot(alias, folder)
    }
    :gone => @ledger.record_blind_spot(:late_folder, folder)
    :too_long if @ledger.plan.consumers_of_folder(folder).is_empty() => {}
    :too_long | :refused => @ledger.record_blind_spot(:unwatchable_folder, folder)
    :out_of_watches => @ledger.record_blind_spot(:out_of_watches, folder)
  }

  false
}

// Why a folder is listed, which decides what the files in it mean.
type Occasion =
  | before_build
  | before_turn(Size)
  | new_source_folder
  | other_new_folder  // It holds only outputs, or is above the inputs.

// For a folder that has just got its watch.
fn Watcher.occasion_of(self, folder: Str) -> Occasion {
  if not @has_started { return :before_build }
  if @ledger.plan.is_source_folder(folder) { :new_source_folder } else { :other_new_folder }
}

// Records the files in a folder, and adds the folders in it to `pending`.
fn Watcher.list(edit self, folder: Str, occasion: Occasion, edit pending: List<Text>) {
  {
    entries = if occasion is :new_source_folder {
      @entries_of_new_folder(folder)
    } else {
      listing.entries(@ledger.plan, folder)
    }

    for path in entries {
      found = listing.look_at(@ledger.plan, path) else continue
      if found.kind is :folder { pending.push(path) } else { @record_listed(path, found, occasion) }
    }
  } catch _ {
    @ledger.record_blind_spot(:unwatchable_folder, folder)
  }
}

// A new folder is watched only once its event has been handled. If it has changed by then, a
// source in it may have been opened and written unseen.
fn Watcher.entries_of_new_folder(edit self, folder: Str) -> List<Text> {
  had_changed = disk.has_changed_since_creation(folder)
  entries = listing.entries(@ledger.plan, folder)
  if had_changed or not entries.is_empty() { @ledger.record_blind_spot(:late_folder, folder) }
  entries
}

fn Watcher.record_listed(edit self, path: Str, found: unix.Metadata, occasion: Occasion) {
  sighting = @inspect(path, found)
  match occasion {
    :before_build => for turn in 0..@ledger.turns.size {
      @ledger.record_existing(turn, path, sighting)
    }
    :before_turn(turn) => @ledger.record_existing(turn, path, sighting)
    :new_source_folder => @record_new_file(path, sighting)
    :other_new_folder => {
      @record_new_file(path, sighting)
      @ledger.record_blind_spot(:late_file, path)
    }
  }
}

fn Watcher.record_new_file(edit self, path: Str, sighting: Sighting) {
  @look_for_hard_link(path)
  @ledger.note_output(path)
  for turn in 0..@ledger.turns.size { @ledger.restamp(turn, path, sighting) }
}

// If events are handled late, the watch that was meant for a folder can land on a later one of the
// same name. Then the first was never watched, and the watch outlives its removal.
fn Watcher.handle_removal(edit self, folder: Str) {
  if @watches.is_current(folder) { @ledger.record_blind_spot(:late_folder, folder) }
}

// A watch would follow its folder to the new name. If that name matters, it gets a new one.
fn Watcher.handle_move(edit self, top: Str) {
  // No later event from the folders that left can pass for one at their old paths.
  claim if @ledger.plan.needs_watch(top) {
    every _, folder in @watches.folders { not places.is_within(folder, top) }
  }

  if not @ledger.plan.needs_watch(top) { return }
  @handle_removal(top)
  @ledger.record_move_of(top)
  @watches.remove_within(top)
}

// A folder's own watch tells of its move, which is news only where the watches start.
fn Watcher.handle_own_move(edit self, folder: Str) {
  if not @watches.start_at(folder) { return }
  @handle_move(folder)
  @ledger.record_blind_spot(:departed_folder, folder)
}

// The same goes for its removal, which ends the watch.
fn Watcher.handle_end_of_watch(edit self, id: Int) {
  folder = @watches.forget(id) else return
  if @watches.start_at(folder) { @ledger.record_blind_spot(:departed_folder, folder) }
}
