// Lists what's in a folder, as far as it matters to the stages.
import unix
import ./disk
import ./places
import ./plan { Plan }

// Above the trees, these are just the ways down to them, whether or not they exist.
pub fn entries(plan: Plan, folder: Str) -> List<Text> {
  if plan.is_in_tree(folder) { disk.list(folder) } else { plan.steps_below(folder) }
}

// Returns none if the entry is ignored or has gone.
pub fn look_at(plan: Plan, path: Str) -> unix.Metadata? {
  if not plan.ignores(path, :file) { return metadata(plan, path) }
  if plan.ignores(path, :folder) { return none }

  // It fits a pattern for files, so it counts only if it's a folder.
  found = try metadata(plan, path)
  if found.kind is :folder { found } else { none }
}

// Some configure scripts nest folders beyond the longest path. An entry whose path is too long is
// `:invalid`, and is taken to be missing if it can neither be a source nor hold one.
fn metadata(plan: Plan, path: Str) -> unix.Metadata? {
  disk.metadata(path) catch failure {
    if failure.reason is not :invalid or could_hide_source(plan, path) { fail failure }
    none
  }
}

fn could_hide_source(plan: Plan, path: Str) -> Bool {
  if_file = not plan.ignores(path, :file) and not plan.consumers_of_file_or_link(path).is_empty()
  if_folder = not plan.consumers_of_folder(path).is_empty()
  if not if_file and not if_folder { return false }

  (parent, name) = places.split(path)
  if disk.holds_folder(parent, name) { if_folder } else { if_file }
}
