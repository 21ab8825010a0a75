// Keeps a watch on every folder that matters, and enters what happens there in the ledger.
//
// Once it has started it never fails, since that would kill the build. What it can't see is
// recorded as a gap. This file hands each event on, and its parts in watcher/ look at the disk.
import unix
import ./blind_spot { BlindSpot }
import ./disk
import ./history { Event }
import ./inotify { Inotify, Record, tells_of_loss }
import ./ledger { Ledger }
import ./listing
import ./places
import ./plan { Plan }
import ./schedule { Schedule }
import ./turn { FileId, Progress, Sighting, Stamp }
import ./watches { Watches }

part watcher/folders, watcher/links, watcher/stages, watcher/stamps

pub type Watcher {
  pub readonly ledger: Ledger,
  watches: Watches,
  // The files that have got another name since the last `catch_up`.
  hard_linked: Set<FileId> = Set(),
  // The trees have been listed once, so any other folder arrived during the build.
  has_started: Bool = false,
}
  claim every method { @ledger.remembers(old @ledger) }

pub fn Watcher.start(take plan: Plan, take schedule: Schedule) -> Watcher {
  claim if succeeds { result.ledger.plan.stages.size == plan.stages.size }

  Inotify.start()
  ledger = Ledger.new(plan, schedule)
  var watcher = Watcher { watches: Watches.new(ledger.plan), ledger }
  watcher.watch_tree("/")
  watcher.has_started = true
  watcher
}

// Handles every event that happened before this call.
pub fn Watcher.catch_up(edit self) {
  claim Inotify.take_records called
  claim every Inotify.take_records() returned taken {
    if tells_of_loss(taken) { @ledger.has_lost_events() }
  }

  @handle_all(Inotify.take_records())
}

pub fn Watcher.handle_all(edit self, records: [Record]) {
  claim if tells_of_loss(records) { @ledger.has_lost_events() }

  for record in records { @handle(record) }
  @ledger.note_hard_links(replace(edit @hard_linked, Set()))
  for path, turns in @ledger.take_stale() { @restamp(path, turns) }
}

fn Watcher.handle(edit self, record: Record) {
  claim if tells_of_loss([record]) { @ledger.has_lost_events() }

  // A file's event goes into the history of its path, if that's a source.
  claim if record.notice() is :file(event) and (old @watches).path_of(record) is some(path) {
    @ledger.has_recorded(old @ledger, path, event)
  }

  // A link's missing target is seen to appear, as a file or a folder, by IN_CREATE or IN_MOVED_TO.
  claim if record.mask is 0x100 | 0x80 | 0x4000_0100 | 0x4000_0080
      and (old @watches).path_of(record) is some(path) {
    every at in 0..@ledger.turns.size {
      @ledger.turns[at].has_noted_arrival((old @ledger).turns[at], path)
    }
  }

  notice = record.notice()
  if notice is :overflowed { return @ledger.record_lost_events() }

  path = @watches.path_of(record) else return
  if notice is :file(:created | :replaced) | :folder_arrived { @ledger.note_arrival(path) }
  match notice {
    :file(event) => @handle_file_event(path, event)
    :folder_arrived => if @ledger.plan.needs_watch(path) { @watch_tree(path) }
    :folder_removed => @handle_removal(path)
    :folder_moved_away => @handle_move(path)
    :watched_folder_moved => @handle_own_move(path)
    :watch_ended => @handle_end_of_watch(record.watch)
    :unmounted => @ledger.record_blind_spot(:unwatchable_folder, path)
    :metadata_changed => @ledger.record_metadata_change(path)
    :overflowed | :irrelevant => {}
  }
}

fn Watcher.handle_file_event(edit self, path: Str, event: Event) {
  claim @ledger.has_recorded(old @ledger, path, event)

  @ledger.record(path, event)
  if event is not :created | :replaced { return }
  @look_for_hard_link(path)
  @check_not_above_tree(path)
}
