// Takes the sources' stamps, and compares them to find the changes that had no event.
part of watcher

fn Watcher.restamp(edit self, path: Str, turns: [Size]) {
  sighting = @look_at(path)
  for turn in turns { @ledger.restamp(turn, path, sighting) }
}

// Looks for changes that had no event. Call it last, after the build has ended and `catch_up`.
pub fn Watcher.audit(edit self) {
  claim Inotify.take_records called
  claim every Inotify.take_records() returned taken {
    if tells_of_loss(taken) { @ledger.has_lost_events() }
  }

  var changed = Map<Text, List<Size>>()
  for turn in 0..@ledger.turns.size {
    for (path, expected) in @ledger.turns[turn].expected_stamps() {
      if @look_at(path)?.stamp != expected {
        stages = @ledger.plan.consumers_of_file_or_link(path)
          .filter(stage => @ledger.turns[turn].builds(stage))
        changed.get_or_insert(path, []).append(stages)
      }
    }
  }

  records = Inotify.take_records()
  if records.any(record => record.notice() is :overflowed) { @ledger.record_lost_events() }

  // People go on editing while this runs, and an edit after the build's end does no harm.
  for record in records {
    is_change = record.notice() is :file(:written | :created | :replaced) | :metadata_changed
    if is_change and @watches.path_of(record) is some(path) { _ = changed.swap_remove(path) }
  }

  for path, stages in changed { @ledger.record_gap(:unreported_change, path, stages) }
}

// Returns none if there's no file at the path.
fn Watcher.look_at(edit self, path: Str) -> Sighting? {
  {
    found = try disk.metadata(path)
    if found.kind is :folder { none } else { @inspect(path, found) }
  } catch _ {
    @ledger.record_blind_spot(:unstamped_file, path)
    none
  }
}
