// What has happened to the sources of the stages that one command builds. It uses no ports.
//
// A COMMAND builds every stage in one turn. Without one, each stage has a turn of its own.
import system
import ./history { Event, History }
import ./places
import ./plan { Plan }
import ./verdict { Cause, Finding }

pub data FileId { device: Int, inode: Int }

// A file's identity and its time of last change (ctime), which unlike its time of modification
// can't be put back. Comparing stamps finds the writes that have no event, such as those through
// a mapping or from another machine.
pub data Stamp { file: FileId, size: Int, changed: system.FileTime }

// A use through another hard link has no event here, and neither does following a symbolic link.
// A link with a `missing_target` has no uses for as long as that stays missing.
pub data Sighting { stamp: Stamp, has_unseen_uses: Bool = false, missing_target: Text? = none }

type Source {
  consumers: List<Size>,
  history: History = History.new(),
  // As of the start, or of its latest change before its first use. It's none if there's no file.
  sighting: Sighting? = none,
  existed_at_start: Bool = false,
  // Its mode or times were set since it was stamped, which explains a new stamp.
  has_new_metadata: Bool = false,
  // It once got a new stamp that wasn't explained in that way.
  has_new_contents: Bool = false,
  // This is only for the report.
  was_edited_before_start: Bool = false,
  // It had a change that the stage hadn't opened by its end, so no opening can make up for it.
  was_missed: Bool = false,
  events: ProofOnly<List<Event>> = proof_only([]),
}
  claim @history.sums_up(@events)
  claim if @was_missed { @was_changed() }

fn Source.record(edit self, event: Event) {
  @history.record(event)
  @events = proof_only(@events + [event])
}

// How far a turn has got, in order.
pub type Progress =
  | waiting
  | starting  // Its sources are being listed afresh.
  | running
  | ending  // The events that are being handled may be from either side of its end.
  | finished

pub type Turn {
  pub readonly plan: Frozen<Plan>,
  // It's none if the turn is that of the whole build.
  pub readonly stage: Size?,
  pub readonly progress: Progress,
  // Every path seen so far that feeds one of its stages.
  sources: Map<Text, Source> = Map(),
  // The sources that have changed harmlessly since they were stamped.
  stale: Set<Text> = Set(),
  // Whether each link's missing target has appeared since.
  has_appeared: Map<Text, Bool> = Map(),
}
  claim every path, source in @sources {
    every stage: Size { source.consumers.has(stage) == @has_source(path, stage) }
  }
  claim if @stage is none { @progress is :running }
  // Nothing from before the start is on record, and nothing is missed before the end.
  claim every _, source in @sources {
    (@has_reached(:running) or (source.events == [] and not source.has_new_contents))
      and (@has_reached(:ending) or not source.was_missed)
  }
  claim every pub method { @remembers(old self) }

// No event, arrival or missed change is forgotten.
pub spec fn Turn.remembers(self, earlier: Turn) -> Bool {
  identical(@plan, earlier.plan)
    and @stage == earlier.stage
    and @has_reached(earlier.progress)
    and every path: Text {
      earlier.events_at(path).is_prefix_of(@events_at(path))
        and (@has_missed(path) or not earlier.has_missed(path))
        and (@has_target_appeared(path) is not none or earlier.has_target_appeared(path) is none)
        and (@has_target_appeared(path) == true or earlier.has_target_appeared(path) != true)
    }
}

// The stage is one of this turn's, and the path is its source.
pub spec fn Turn.has_source(self, path: Str, stage: Size) -> Bool {
  @builds(stage) and @plan.is_source_of(path, stage)
}

// Every event that has been recorded for a source, in order.
pub spec fn Turn.events_at(self, path: Text) -> [Event] {
  if @sources.get(path) is some(source) { source.events } else { [] }
}

// The file was there neither at the start nor at the end, or some stage generates it.
spec fn Turn.lets_off(self, path: Text, source: Source) -> Bool {
  (not source.existed_at_start and source.sighting is none)
    or any stage in @plan.stages { stage.generates(path, :file) }
}

// The source had a change that no opening can make up for.
pub spec fn Turn.has_missed(self, path: Text) -> Bool {
  @sources.get(path) is some(source) and (source.was_missed or source.history.was_edited_late)
}

pub spec fn Turn.is_let_off(self, path: Text) -> Bool {
  @sources.get(path) is some(source) and @lets_off(path, source)
}

spec fn Source.was_changed(self) -> Bool { history.has_edit(@events) or @has_new_contents }

spec fn Turn.is_edited_and_never_opened(self, path: Text, source: Source) -> Bool {
  source.was_changed()
    and history.is_only_opened_to_write(source.events)
    and not @lets_off(path, source)
}

pub fn Turn.of_whole_build(take plan: Frozen<Plan>) -> Turn {
  Turn { plan, stage: none, progress: :running }
}

pub fn Turn.of_stage(take plan: Frozen<Plan>, stage: Size) -> Turn {
  Turn { plan, stage, progress: :waiting }
}

// It counts as having finished just before the run, with nothing opened.
pub fn Turn.of_left_out_stage(take plan: Frozen<Plan>, stage: Size) -> Turn {
  Turn { plan, stage, progress: :finished }
}

pub fn Turn.builds(self, stage: Size) -> Bool { @stage is none or @stage == stage }

pub fn Turn.has_reached(self, progress: Progress) -> Bool { Int(@progress) >= Int(progress) }

// A turn never goes back, and the whole build's runs throughout.
pub fn Turn.advance(edit self, progress: Progress) {
  claim @stage is none or @has_reached(progress)

  // A stage starts with nothing against it, and its end alone holds nothing against it.
  claim if not (old self).has_reached(:running) { @is_all_harmless() }
  claim if (old self).is_all_harmless() { @is_all_harmless() }

  // A change that's unopened when the stage ends stays so.
  claim if old @progress is :running and @has_reached(:ending) {
    every path, source in old @sources {
      if source.was_changed() and history.is_only_opened_to_write(source.events) {
        @has_missed(path)
      }
    }
  }

  if @stage is none or @has_reached(progress) { return }
  for _, edit source in @sources {
    if progress is :starting {
      source.sighting = none
      source.existed_at_start = false
    } else if @progress is :running and source.has_unopened_edit() {
      source.was_missed = true
    }
  }

  @progress = progress
}

// A source's event was added to its own history, and to no other. Openings count while the turn
// runs, and changes count from its start on.
pub spec fn Turn.has_recorded(self, earlier: Turn, path: Text, event: Event) -> Bool {
  (every stage: Size {
    counts = @progress is :running | :ending
      or (@has_reached(:finished) and event is :written | :created | :replaced)
    if counts and @has_source(path, stage) { @events_at(path) == earlier.events_at(path) + [event] }
  })
    and every other: Text {
      other == path or @events_at(other) == earlier.events_at(other)
    }
}

pub fn Turn.record(edit self, path: Str, event: Event) {
  claim @has_recorded(old self, path, event)

  // No opening makes up for a change that may have followed the stage's end.
  claim if @has_reached(:ending) and event is :written | :created | :replaced {
    every stage: Size {
      if @has_source(path, stage) { @has_missed(path) }
    }
  }

  may_change = event.changes_file() or event is :closed_writable
  if may_change { @expect_new_stamp(path) }
  progress = @progress
  edit source = @source(path) else return
  match progress {
    :waiting | :starting => if event.changes_file() { source.was_edited_before_start = true }
    :running => source.record(event)
    :ending | :finished => {
      // If the stage opened it, later openings still show whether a write is another process's.
      if progress is :ending or may_change or source.history.was_opened() { source.record(event) }
      if event.changes_file() { source.was_missed = true }
    }
  }
}

// Once a source has been used, its stamp has to stay as it is.
fn Turn.expect_new_stamp(edit self, path: Str) {
  if @source(path) is some(source) and not source.history.is_used { @stale.add(path) }
}

// A change of mode or times is harmless only before any opening. If the opening was that of
// `touch`, its close accounts for the new stamp.
pub fn Turn.record_metadata_change(edit self, path: Str) {
  edit source = @source(path) else return
  source.has_new_metadata = true
  if not source.history.was_opened() { @stale.add(path) }
}

pub fn Turn.take_stale(edit self) -> List<Text> { replace(edit @stale, Set()).keys() }

pub fn Turn.record_existing(edit self, path: Str, sighting: Sighting) {
  edit source = @source(path) else return
  source.sighting = sighting
  source.existed_at_start = true
}

// Whether a link's missing target has appeared, or none if no link has waited for this path.
pub spec fn Turn.has_target_appeared(self, path: Text) -> Bool? { @has_appeared.get(path) }

// What comes and goes before a stage's sources are listed makes no difference to it.
pub spec fn Turn.has_noted_arrival(self, earlier: Turn, path: Text) -> Bool {
  if earlier.has_reached(:starting) and earlier.has_target_appeared(path) is not none {
    @has_target_appeared(path) == true
  }
}

pub fn Turn.await_target(edit self, path: Str) { _ = @has_appeared.get_or_insert(path, false) }

pub fn Turn.note_arrival(edit self, path: Str) {
  if @has_reached(:starting) and @has_appeared.has(path) { @has_appeared[path] = true }
}

// A source stays marked even if its other names go again.
pub fn Turn.note_hard_links(edit self, files: Set<FileId>) {
  if files.is_empty() { return }
  linked = @sources.filter_map((path, source) => {
    if source.sighting is some(seen) and files.has(seen.stamp.file) { copy path } else { none }
  })

  for path in linked {
    if edit @source(path) is some(source) and edit source.sighting is some(seen) {
      seen.has_unseen_uses = true
    }
  }
}

// The source has changed, and it had another name at either look, or was a link whose target has
// appeared.
pub spec fn Turn.could_hide_use(self, path: Text, sighting: Sighting?) -> Bool {
  @has_reached(:running)
    and @sources.get(path)?.sighting is some(earlier)
    and earlier.stamp != sighting?.stamp
    and (earlier.has_unseen_uses
      or (sighting is some(later) and later.has_unseen_uses)
      or (earlier.missing_target is some(target) and @has_target_appeared(target) == true))
}

// Returns the stages that the change puts in doubt, since they could have used the source unseen.
pub fn Turn.restamp(edit self, path: Str, sighting: Sighting?) -> List<Size> {
  claim @has_reached(:running) or result.is_empty()
  claim if (old self).could_hide_use(path, sighting) {
    every stage: Size {
      if @has_source(path, stage) { result.has(stage) }
    }
  }

  (has_started, has_ended) = (@has_reached(:running), @has_reached(:ending))
  edit source = @source(path) else return []
  is_explained = replace(edit source.has_new_metadata, false)
  has_changed = source.sighting?.stamp != sighting?.stamp and not is_explained
  if not has_started {
    if has_changed { source.was_edited_before_start = true }
    source.existed_at_start = sighting is not none
    source.sighting = sighting
    return []
  }

  if has_changed {
    source.has_new_contents = true
    if has_ended { source.was_missed = true }
  }

  before = replace(edit source.sighting, sighting) else return []
  is_in_doubt = before.stamp != sighting?.stamp
    and (@could_be_used_unseen(before) or sighting?.has_unseen_uses == true)
  if is_in_doubt { @consumers(path) } else { [] }
}

fn Turn.could_be_used_unseen(self, sighting: Sighting) -> Bool {
  sighting.has_unseen_uses
    or (sighting.missing_target is some(target) and @has_appeared.get(target) == true)
}

// The stamps that the sources should still have, apart from those that are in question already.
pub fn Turn.expected_stamps(self) -> List<(Text, Stamp?)> {
  if not @has_reached(:running) { return [] }
  @sources.filter_map((path, source) => if source.cause() is none {
    (path, source.sighting?.stamp)
  } else {
    none
  })
}

pub fn Turn.paths_within(self, folder: Str) -> List<Text> {
  @sources.filter_map((path, _) => if places.is_within(path, folder) { copy path } else { none })
}

fn Turn.consumers(self, path: Str) -> List<Size> {
  stage = @stage else return @plan.consumers_of_file(path)
  if @plan.stages[stage].has_source(path) { [stage] } else { [] }
}

fn Turn.source(edit self, path: Str) -> edit Source? {
  if not @sources.has(path) {
    consumers = @consumers(path)
    if consumers.is_empty() or @plan.ignores(path, :file) { return none }
    @sources[path] = Source { consumers }
  }

  @sources.get(path)
}

fn Source.cause(self) -> Cause? {
  if @history.was_edited_late { return :late_edit }
  if @history.was_writable_late { return :writable_late }
  if @history.had_unplaced_reader { :unplaced_reader } else { none }
}

// Only the stamp tells of a file that came inside a folder, or of a write through a mapping, whose
// opening looks like a use.
fn Source.has_unopened_edit(self) -> Bool {
  if @history.was_edited {
    @history.has_unopened_edit()
  } else {
    @has_new_contents and not @history.may_have_reader()
  }
}

// `make` judges a file by its time alone, so it may have skipped this one just before the edit.
fn Turn.may_have_skipped(self, path: Str, source: Source) -> Bool {
  claim if @is_edited_and_never_opened(path, source) { result or source.history.was_edited_late }
  claim if source.was_missed and not @lets_off(path, source) {
    result or source.history.was_edited_late
  }

  claim if result { not @is_harmless(path, source) }

  (source.has_unopened_edit() or (source.was_missed and not source.history.was_edited_late))
    and (source.existed_at_start or source.sighting is not none)
    and @plan.makers(path).is_empty()
}

// Whether one of the findings holds this path against this stage.
pub spec fn blames(findings: [Finding], cause: Cause, path: Text, stage: Size) -> Bool {
  any finding in findings {
    finding.cause == cause and finding.path == path and finding.stages.has(stage)
  }
}

// The source was only saved before its first use. If it was saved at all, it was then opened, or
// it's let off.
spec fn Turn.is_harmless(self, path: Text, source: Source) -> Bool {
  history.is_only_saved_before_use(source.events)
    and (not source.was_changed()
      or (history.is_opened_after_saves(source.events) and not source.was_missed)
      or @lets_off(path, source))
}

pub spec fn Turn.is_all_harmless(self) -> Bool {
  every path, source in @sources { @is_harmless(path, source) }
}

pub spec fn Turn.has_unopened_edit(self, path: Text) -> Bool {
  @sources.get(path) is some(source) and @is_edited_and_never_opened(path, source)
}

// The finding is about a source that isn't harmless, and names only the stages that it's a source
// of. So it names none that generates the file.
pub spec fn Turn.has_events_for(self, finding: Finding) -> Bool {
  source = @sources.get(finding.path) else return false
  not @is_harmless(finding.path, source)
    and (if finding.cause is :late_edit { history.has_edit(source.events) })
    and (if history.is_only_saved_before_use(source.events) {
      finding.cause is :unopened_edit | :unopened_in_stage
    })
    and every stage in finding.stages { @has_source(finding.path, stage) }
}

pub fn Turn.findings(self) -> List<Finding> {
  // Nothing that was noticed is left out.
  claim every path, source in @sources {
    if source.history.was_edited_late {
      result.has(Finding { cause: :late_edit, path, stages: source.consumers })
    }
  }

  claim every path, source in @sources {
    if source.history.is_suspect() {
      any finding in result { finding.path == path and finding.stages == source.consumers }
    }
  }

  // The same, from a source's events and the list of stages.
  claim every path: Text {
    every stage: Size {
      if @has_source(path, stage) and history.has_edit_after_reading(@events_at(path)) {
        blames(result, :late_edit, path, stage)
      }
    }
  }

  claim every path: Text {
    every stage: Size {
      if @has_source(path, stage) and history.has_edit_after_overlap(@events_at(path)) {
        any finding in result { finding.path == path and finding.stages.has(stage) }
      }
    }
  }

  claim every path, source in @sources {
    if @is_edited_and_never_opened(path, source) {
      any finding in result { finding.path == path and finding.stages == source.consumers }
    }
  }

  claim every path: Text, stage: Size {
    if @has_source(path, stage) and @has_missed(path) and not @is_let_off(path) {
      any finding in result { finding.path == path and finding.stages.has(stage) }
    }
  }

  // Nothing is made up.
  claim every finding in result { @has_events_for(finding) }

  unopened: Cause = if @stage is none { :unopened_edit } else { :unopened_in_stage }
  var found = List<Finding>()
  for path, source in @sources {
    if source.cause() is some(cause) {
      found.push(Finding { cause, path, stages: source.consumers })
    }

    if @may_have_skipped(path, source) {
      found.push(Finding { cause: unopened, path, stages: source.consumers })
    }
  }

  found
}

// Calls `count` with a stage for each of its sources that was opened.
pub fn Turn.count_openings(self, count: fn(Size)) {
  for _, source in @sources {
    // A late edit can be the only trace of an opening that nothing was read through.
    if source.history.was_opened() or (source.history.was_edited_late and @stage is not none) {
      for stage in source.consumers { count(stage) }
    }
  }
}

// The sources that were edited only before their first use.
pub fn Turn.early_edits(self) -> List<Text> {
  @sources.filter_map((path, source) => {
    was_edited = source.history.was_edited
      or source.was_edited_before_start
      or (source.has_new_contents and @stage is not none)
    is_early = was_edited and source.history.was_opened() and source.cause() is none
    if is_early { copy path } else { none }
  })
}
