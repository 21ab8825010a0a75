// Everything that's known about the build's files so far. It uses no ports.
import system
import ./history { Event, History }
import ./places
import ./plan { Plan }
import ./verdict { Cause, Finding, Judgment }

pub data FileId { device: Int, inode: Int }

// A file's identity and its time of last change (ctime), which unlike its time of modification
// can't be put back. Comparing stamps finds the writes that have no event, such as those through
// a mapping or from another machine.
pub data Stamp { file: FileId, size: Int, changed: system.FileTime }

// A use through another hard link has no event here, and neither does following a symbolic link.
// A link with a `missing_target` has no uses for as long as that stays missing.
pub data Sighting { stamp: Stamp, has_unseen_uses: Bool = false, missing_target: Text? = none }

type Source {
  consumers: List<Size>,
  history: History = History.new(),
  // As of the start, or of its latest change before its first use. It's none if there's no file.
  sighting: Sighting? = none,
  existed_at_start: Bool = false,
  // Its mode or times were set since it was stamped, which explains a new stamp.
  has_new_metadata: Bool = false,
  // It once got a new stamp that wasn't explained in that way.
  has_new_contents: Bool = false,
  events: ProofOnly<List<Event>> = proof_only([]),
}
  claim @history.sums_up(@events)

fn Source.record(edit self, event: Event) {
  @history.record(event)
  @events = proof_only(@events + [event])
}

pub type Ledger {
  pub readonly plan: Plan,
  // Every path seen so far that feeds some stage.
  sources: Map<Text, Source> = Map(),
  // Every generated path that was written.
  outputs: Set<Text> = Set(),
  // The sources that have changed harmlessly since they were stamped.
  stale: Set<Text> = Set(),
  // Whether each link's missing target has appeared since.
  has_appeared: Map<Text, Bool> = Map(),
  // What was found by other means than a source's history.
  gaps: Map<(Cause, Text), List<Size>> = Map(),
}
  claim every path, source in @sources {
    every stage: Size {
      source.consumers.has(stage) == @plan.is_source_of(path, stage)
    }
  }
  claim every (cause, _), _ in @gaps { cause is not :late_edit }
  claim every pub method { @remembers(old self) }

// No gap is ever withdrawn or narrowed, and no event or arrival is forgotten.
pub spec fn Ledger.remembers(self, earlier: Ledger) -> Bool {
  identical(@plan, earlier.plan)
    and (every key, stages in earlier.gaps {
      @gaps.get(key) is some(now) and every stage in stages { now.has(stage) }
    })
    and (every target, had_appeared in earlier.has_appeared {
      @has_appeared.get(target) is some(now) and (now or not had_appeared)
    })
    and every path: Text { earlier.events_at(path).is_prefix_of(@events_at(path)) }
}

pub data Activity { sources_opened: Int = 0, outputs_written: Int = 0 }

pub data Summary {
  findings: List<Finding> = [],
  // The sources that were edited only before their first use.
  early_edits: List<Text> = [],
  // There's one for each stage.
  activity: List<Activity>,
}

// Every event that has been recorded for a source, in order.
pub spec fn Ledger.events_at(self, path: Text) -> [Event] {
  if @sources.get(path) is some(source) { source.events } else { [] }
}

// The file was there neither at the start nor at the end, or some stage generates it.
spec fn Ledger.lets_off(self, path: Text, source: Source) -> Bool {
  (not source.existed_at_start and source.sighting is none)
    or any stage in @plan.stages { stage.generates(path) }
}

spec fn Source.was_changed(self) -> Bool { history.has_edit(@events) or @has_new_contents }

spec fn Ledger.is_edited_and_never_opened(self, path: Text, source: Source) -> Bool {
  source.was_changed()
    and history.is_only_opened_to_write(source.events)
    and not @lets_off(path, source)
}

pub fn Ledger.new(take plan: Plan) -> Ledger { Ledger { plan } }

pub fn Ledger.record(edit self, path: Str, event: Event) {
  // A source's event is added to its own history, and to no other.
  claim every stage: Size {
    if @plan.is_source_of(path, stage) { @events_at(path) == (old self).events_at(path) + [event] }
  }

  claim every other: Text {
    other == path or @events_at(other) == (old self).events_at(other)
  }

  claim identical(@gaps, old @gaps)

  if event is :written | :created | :replaced { @note_output(path) }
  if event is :written | :created | :replaced | :closed_writable { @expect_new_stamp(path) }
  edit source = @source(path) else return
  source.record(event)
}

// Once a source has been used, its stamp has to stay as it is.
fn Ledger.expect_new_stamp(edit self, path: Str) {
  if @source(path) is some(source) and not source.history.is_used { @stale.add(path) }
}

// A change of mode or times is harmless only before any opening. If the opening was that of
// `touch`, its close accounts for the new stamp.
pub fn Ledger.record_metadata_change(edit self, path: Str) {
  edit source = @source(path) else return
  source.has_new_metadata = true
  if not source.history.was_opened() { @stale.add(path) }
}

pub fn Ledger.take_stale(edit self) -> List<Text> { replace(edit @stale, Set()).keys() }

pub fn Ledger.record_existing(edit self, path: Str, sighting: Sighting) {
  edit source = @source(path) else return
  source.sighting = sighting
  source.existed_at_start = true
}

// Whether a link's missing target has appeared, or none if no link has waited for this path.
pub spec fn Ledger.has_target_appeared(self, path: Text) -> Bool? { @has_appeared.get(path) }

pub fn Ledger.await_target(edit self, path: Str) { _ = @has_appeared.get_or_insert(path, false) }

pub fn Ledger.note_arrival(edit self, path: Str) {
  if @has_appeared.has(path) { @has_appeared[path] = true }
}

// A source stays marked even if its other names go again.
pub fn Ledger.note_hard_links(edit self, files: Set<FileId>) {
  if files.is_empty() { return }
  linked = @sources.filter_map((path, source) => {
    if source.sighting is some(seen) and files.has(seen.stamp.file) { copy path } else { none }
  })

  for path in linked {
    if edit @source(path) is some(source) and edit source.sighting is some(seen) {
      seen.has_unseen_uses = true
    }
  }
}

pub fn Ledger.restamp(edit self, path: Str, sighting: Sighting?) {
  // A change puts a source's stages in doubt if it had another name at either look, or was a link
  // whose target has appeared.
  claim if (old @sources).get(path)?.sighting is some(earlier)
      and earlier.stamp != sighting?.stamp
      and (earlier.has_unseen_uses
        or (sighting is some(later) and later.has_unseen_uses)
        or (earlier.missing_target is some(target) and @has_target_appeared(target) == true)) {
    every stage: Size {
      if @plan.is_source_of(path, stage) { @has_gap(:unseen_uses, Text(path), stage) }
    }
  }

  edit source = @source(path) else return
  is_explained = replace(edit source.has_new_metadata, false)
  if source.sighting?.stamp != sighting?.stamp and not is_explained {
    source.has_new_contents = true
  }

  before = replace(edit source.sighting, sighting) else return
  if before.stamp != sighting?.stamp
      and (@could_be_used_unseen(before) or sighting?.has_unseen_uses == true) {
    @record_gap(:unseen_uses, path, @plan.consumers(path))
  }
}

fn Ledger.could_be_used_unseen(self, sighting: Sighting) -> Bool {
  sighting.has_unseen_uses
    or (sighting.missing_target is some(target) and @has_appeared.get(target) == true)
}

// The stamps that the sources should still have, apart from those that are in question already.
pub fn Ledger.expected_stamps(self) -> List<(Text, Stamp?)> {
  @sources.filter_map((path, source) => if source.cause() is none {
    (path, source.sighting?.stamp)
  } else {
    none
  })
}

// No event is sent for the files in a folder that moves, but their paths no longer lead to them.
pub fn Ledger.record_move_of(edit self, folder: Str) {
  moved =
    @sources.filter_map((path, _) => if places.is_within(path, folder) { copy path } else { none })
  for path in moved { @record(path, :replaced) }
}

// Whether the stage is in doubt because of a gap with this cause and path.
pub spec fn Ledger.has_gap(self, cause: Cause, path: Text, stage: Size) -> Bool {
  @gaps.get((cause, path)) is some(stages) and stages.has(stage)
}

// Records that events may have been missed at `path`, which puts these stages in doubt.
pub fn Ledger.record_gap(edit self, cause: Cause, path: Str, stages: [Size]) {
  proved require cause is not :late_edit

  claim @gaps.has((cause, Text(path)))
  claim every stage: Size {
    @has_gap(cause, Text(path), stage)
      == (stages.has(stage) or (old self).has_gap(cause, Text(path), stage))
  }

  edit in_doubt = @gaps.get_or_insert((cause, Text(path)), [])
  for stage in stages { in_doubt.push_unique(stage) }
  in_doubt.sort()
}

pub spec fn Ledger.has_lost_events(self) -> Bool {
  @gaps.get((Cause.events_lost, "/")) is some(stages)
    and every stage in 0..@plan.stages.size { stages.has(stage) }
}

pub fn Ledger.record_lost_events(edit self) {
  claim @has_lost_events()

  @record_gap(:events_lost, "/", @plan.all_stages())
}

pub fn Ledger.note_output(edit self, path: Str) {
  if not @outputs.has(path) and not @plan.makers(path).is_empty() and not @plan.ignores(path) {
    @outputs.add(path)
  }
}

fn Ledger.source(edit self, path: Str) -> edit Source? {
  if not @sources.has(path) {
    consumers = @plan.consumers(path)
    if consumers.is_empty() or @plan.ignores(path) { return none }
    @sources[path] = Source { consumers }
  }

  @sources.get(path)
}

fn Source.cause(self) -> Cause? {
  if @history.was_edited_late { return :late_edit }
  if @history.was_writable_late { return :writable_late }
  if @history.had_unplaced_reader { :unplaced_reader } else { none }
}

// Only the stamp tells of a file that came inside a folder, or of a write through a mapping, whose
// opening looks like a use.
fn Source.has_unopened_edit(self) -> Bool {
  if @history.was_edited {
    @history.has_unopened_edit()
  } else {
    @has_new_contents and not @history.may_have_reader()
  }
}

// `make` judges a file by its time alone, so it may have skipped this one just before the edit.
fn Ledger.may_have_skipped(self, path: Str, source: Source) -> Bool {
  claim if @is_edited_and_never_opened(path, source) { result or source.history.was_edited_late }
  claim if result { not @is_harmless(path, source) }

  source.has_unopened_edit()
    and (source.existed_at_start or source.sighting is not none)
    and @plan.makers(path).is_empty()
}

// Whether one of the findings holds this path against this stage.
pub spec fn blames(findings: [Finding], cause: Cause, path: Text, stage: Size) -> Bool {
  any finding in findings {
    finding.cause == cause and finding.path == path and finding.stages.has(stage)
  }
}

// The source was only saved before its first use. If it was saved at all, it was then opened, or
// it's let off.
spec fn Ledger.is_harmless(self, path: Text, source: Source) -> Bool {
  history.is_only_saved_before_use(source.events)
    and (not source.was_changed()
      or history.is_opened_after_saves(source.events)
      or @lets_off(path, source))
}

// The finding is about a source that isn't harmless, and names only the stages that it's a source
// of. So it names none that generates the file.
spec fn Ledger.has_events_for(self, finding: Finding) -> Bool {
  source = @sources.get(finding.path) else return false
  not @is_harmless(finding.path, source)
    and (if finding.cause is :late_edit { history.has_edit(source.events) })
    and (if history.is_only_saved_before_use(source.events) { finding.cause is :unopened_edit })
    and every stage in finding.stages { @plan.is_source_of(finding.path, stage) }
}

pub fn Ledger.findings(self) -> List<Finding> {
  // Nothing that was noticed is left out.
  claim every (cause, path), stages in @gaps { result.has(Finding { cause, path, stages }) }
  claim every path, source in @sources {
    if source.history.was_edited_late {
      result.has(Finding { cause: :late_edit, path, stages: source.consumers })
    }
  }

  claim every path, source in @sources {
    if source.history.is_suspect() {
      any finding in result { finding.path == path and finding.stages == source.consumers }
    }
  }

  // The same, from a source's events and the list of stages.
  claim every path: Text {
    every stage: Size {
      if @plan.is_source_of(path, stage) and history.has_edit_after_reading(@events_at(path)) {
        blames(result, :late_edit, path, stage)
      }
    }
  }

  claim every path: Text {
    every stage: Size {
      if @plan.is_source_of(path, stage) and history.has_edit_after_overlap(@events_at(path)) {
        any finding in result { finding.path == path and finding.stages.has(stage) }
      }
    }
  }

  claim every path, source in @sources {
    if @is_edited_and_never_opened(path, source) {
      any finding in result { finding.path == path and finding.stages == source.consumers }
    }
  }

  // Nothing is made up.
  claim every finding in result {
    @gaps.get((finding.cause, finding.path)) == finding.stages or @has_events_for(finding)
  }

  var found = List<Finding>()
  for path, source in @sources {
    if source.cause() is some(cause) {
      found.push(Finding { cause, path, stages: source.consumers })
    }

    if @may_have_skipped(path, source) {
      found.push(Finding { cause: :unopened_edit, path, stages: source.consumers })
    }
  }

  for (cause, path), stages in @gaps { found.push(Finding { cause, path, stages }) }
  found
}

pub fn Ledger.judge(self) -> Judgment {
  // An edit after a reading makes the build mixed, and nothing but an edit of a source does.
  claim every path: Text {
    every stage: Size {
      if @plan.is_source_of(path, stage) and history.has_edit_after_reading(@events_at(path)) {
        result.verdict is :mixed and result.repeat.has(stage)
      }
    }
  }

  claim if result.verdict is :mixed {
    any path, _ in @sources { history.has_edit(@events_at(path)) }
  }

  claim every path: Text {
    every stage: Size {
      if @plan.is_source_of(path, stage) and history.has_edit_after_overlap(@events_at(path)) {
        result.verdict is not :clean and result.repeat.has(stage)
      }
    }
  }

  // If a source is changed and nothing opens it except to write it, no stage that it feeds is kept.
  claim every path, source in @sources {
    if @is_edited_and_never_opened(path, source) {
      every stage: Size {
        if @plan.is_source_of(path, stage) {
          result.verdict is not :clean and result.repeat.has(stage)
        }
      }
    }
  }

  claim every _, stages in @gaps {
    result.verdict is not :clean and every stage in stages {
      if stage < @plan.stages.size { result.repeat.has(stage) }
    }
  }

  claim if @has_lost_events() {
    result.verdict is not :clean
      and every stage in 0..@plan.stages.size { result.repeat.has(stage) }
  }

  // Saving sources before their first use does no harm if they're opened afterwards, whatever
  // happens to any other file. Even if they aren't, it never makes the build mixed.
  claim if @gaps.is_empty() and every path, source in @sources { @is_harmless(path, source) } {
    result.verdict is :clean and result.repeat.is_empty()
  }

  claim if every path, _ in @sources { history.is_only_saved_before_use(@events_at(path)) } {
    result.verdict is not :mixed
  }

  // No stage is kept if one in its `from` is repeated.
  claim every at, stage in @plan.stages {
    every origin in stage.origins {
      if result.repeat.has(origin) { result.repeat.has(at) }
    }
  }

  // So all that's claimed of the findings and of verdict.judge holds of this answer.
  claim result == verdict.judge(@plan.built_from(), @findings())

  verdict.judge(@plan.built_from(), @findings())
}

pub fn Ledger.summary(self) -> Summary {
  var summary = Summary {
    findings: @findings(),
    activity: List.filled(@plan.stages.size, Activity {}),
  }

  for path, source in @sources {
    if source.history.was_opened() {
      for stage in source.consumers { summary.activity[stage].sources_opened += 1 }
    }

    // A generated file is expected to be written.
    if source.history.was_edited
        and source.history.was_opened()
        and source.cause() is none
        and not @outputs.has(path) {
      summary.early_edits.push(path)
    }
  }

  for path in @outputs {
    for stage in @plan.makers(path) { summary.activity[stage].outputs_written += 1 }
  }

  summary
}
