// Looks at symbolic and hard links, by which a source can be used or changed unseen.
part of watcher

// Links aren't followed to set watches, since a firmware's root folder has links to such places as
// /tmp and /proc. So one that leaves its stage's inputs is a gap.
fn Watcher.inspect(edit self, path: Str, found: unix.Metadata) -> Sighting {
  stamp = Stamp { file: id_of(found), size: found.size, changed: found.changed }
  if found.kind is not :link { return Sighting { stamp, has_unseen_uses: found.links > 1 } }
  if disk.route_from(path) is some((route, target)) {
    if target is some(kind) {
      stages = @ledger.plan.blind_to(path, route, kind)
      if not stages.is_empty() { @ledger.record_gap(:link_leaves, path, stages) }
    } else if route.links.size == 1 and places.split(route.end).0 == places.split(path).0 {
      // An editor's lock is like this. Its folder is watched, so the target can't appear unseen.
      @ledger.await_target(route.end)
      return Sighting { stamp, missing_target: route.end }
    }
  }

  Sighting { stamp, has_unseen_uses: true }
}

fn id_of(found: unix.Metadata) -> FileId { FileId { device: found.device, inode: found.inode } }

// A new name may be a hard link to a source, which gets no event of its own for that.
fn Watcher.look_for_hard_link(edit self, path: Str) {
  // The build runs as the same user, so it can't use a name that can't be looked at.
  found = (disk.metadata(path) catch _ { none }) else return
  if found.kind is not :folder and found.links > 1 { @hard_linked.add(id_of(found)) }
}

fn Watcher.check_not_above_tree(edit self, path: Str) {
  if not @ledger.plan.steps_below(path).is_empty() {
    @ledger.record_blind_spot(:link_above_tree, path)
  }
}

// The watches are where the inputs were when the build began, and a link may lead elsewhere by now.
fn Watcher.check_route(edit self, stage: Size, input: Str) {
  (route, kind) = (disk.route_from(input) catch _ { none })
    else return @ledger.record_gap(:unwatchable, input, [stage])

  for link in route.links { @check_not_above_tree(link) }

  // What doesn't exist yet may turn out to be a folder.
  if @ledger.plan.stray_link(stage, route, kind else :folder) is some(link) {
    @ledger.record_gap(:link_leaves, link, [stage])
  }
}
