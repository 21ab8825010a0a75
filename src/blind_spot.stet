// The ways that the watcher can lose sight of a path, and which stages each puts in doubt.
import ./plan { Plan }
import ./turn { Progress }
import ./verdict { Cause }

// What couldn't be seen.
pub type Extent =
  | trees         // Anything at or below a folder, whether it's a source or an output.
  | folder        // The sources in a folder. Most output folders have none.
  | file_or_link  // One source, or those behind a link.

// A blind spot counts only against the stages that have got as far as `since`.
//
// - `:waiting` is for one that lasts, so that a stage would meet it whenever it started.
// - `:starting` is for one that's put right, or found again, when a later stage is prepared. A
//   stage that's being prepared now may already have passed the path.
// - `:running` is for changes that were missed for a moment. Before a stage runs, they're harmless.
pub table BlindSpot  | cause: Cause    | extent: Extent | since: Progress {
  // It can't be watched or listed, or it's been unmounted.
  unwatchable_folder | :unwatchable    | :trees         | :waiting
  out_of_watches     | :out_of_watches | :trees         | :waiting
  // A link in place of a folder above a tree puts that tree somewhere that isn't watched.
  link_above_tree    | :unwatchable    | :file_or_link  | :waiting
  // A folder has two paths from the start, as by a bind mount. Events don't say which was used.
  first_alias        | :unwatchable    | :folder        | :waiting
  // It gets a second path later, which may just be a move that has yet to be handled.
  new_alias          | :unwatchable    | :folder        | :starting
  // It has gone from a folder that has no watch, so whatever takes its place won't be noticed.
  departed_folder    | :unwatchable    | :folder        | :starting
  // It can't be looked at to take its stamp.
  unstamped_file     | :unwatchable    | :file_or_link  | :starting
  // It changed, went or was replaced before its watch was set.
  late_folder        | :watched_late   | :folder        | :running
  // It was there before its new folder was watched, and that folder's own doubt doesn't cover it.
  late_file          | :watched_late   | :file_or_link  | :running
}

// The stages that it concerns, however far they've got.
pub fn BlindSpot.stages(self, plan: Plan, path: Str) -> List<Size> {
  match @extent {
    :trees => plan.stages_touching(path)
    :folder => plan.consumers_of_folder(path)
    :file_or_link => plan.consumers_of_file_or_link(path)
  }
}
