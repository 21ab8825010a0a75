// Everything that's known about the build's files so far. It uses no ports.
import ./history { Event, History }
import ./places
import ./plan { Plan }
import ./verdict { Cause, Finding }

type Source { consumers: List<Size>, history: History = History.new() }

pub type Ledger {
  pub readonly plan: Plan,
  // Every path seen so far that feeds some stage.
  sources: Map<Text, Source> = Map(),
  // Every generated path that was written.
  outputs: Set<Text> = Set(),
  // What was found by other means than a source's history.
  gaps: Map<(Cause, Text), List<Size>> = Map(),
}

pub data Activity { sources_opened: Int = 0, outputs_written: Int = 0 }

pub data Summary {
  findings: List<Finding> = [],
  // The sources that were edited only before their first use.
  early_edits: List<Text> = [],
  // There's one for each stage.
  activity: List<Activity>,
}

pub fn Ledger.new(take plan: Plan) -> Ledger { Ledger { plan } }

pub fn Ledger.record(edit self, path: Str, event: Event) {
  if event is :written | :created | :replaced { @note_output(path) }
  edit source = @source(path) else return
  source.history.record(event)
}

// No event is sent for the files in a folder that moves, but their paths no longer lead to them.
pub fn Ledger.record_move_of(edit self, folder: Str) {
  for path, edit source in @sources {
    if places.is_within(path, folder) { source.history.record(:replaced) }
  }
}

// Records that events may have been missed at `path`, which puts these stages in doubt.
pub fn Ledger.record_gap(edit self, cause: Cause, path: Str, take stages: List<Size>) {
  claim @gaps.has((cause, Text(path)))

  @gaps[(cause, Text(path))] = stages
}

pub fn Ledger.note_output(edit self, path: Str) {
  if not @outputs.has(path) and not @plan.makers(path).is_empty() and not @plan.ignores(path) {
    @outputs.add(path)
  }
}

fn Ledger.source(edit self, path: Str) -> edit Source? {
  if not @sources.has(path) {
    consumers = @plan.consumers(path)
    if consumers.is_empty() or @plan.ignores(path) { return none }
    @sources[path] = Source { consumers }
  }

  @sources.get(path)
}

fn Source.cause(self) -> Cause? {
  if @history.was_edited_late { return :late_edit }
  if @history.was_writable_late { return :writable_late }
  if @history.had_unplaced_reader { :unplaced_reader } else { none }
}

pub fn Ledger.findings(self) -> List<Finding> {
  // Nothing that was noticed is left out.
  claim if not @gaps.is_empty() { not result.is_empty() }
  claim every path, source in @sources {
    if source.history.was_edited_late {
      result.has(Finding { cause: :late_edit, path, stages: source.consumers })
    }
  }

  var found = List<Finding>()
  for path, source in @sources {
    if source.cause() is some(cause) {
      found.push(Finding { cause, path, stages: source.consumers })
    }
  }

  for (cause, path), stages in @gaps { found.push(Finding { cause, path, stages }) }
  found
}

pub fn Ledger.summary(self) -> Summary {
  var summary = Summary {
    findings: @findings(),
    activity: List.filled(@plan.stages.size, Activity {}),
  }

  for path, source in @sources {
    if not source.history.was_opened() { continue }
    for stage in source.consumers { summary.activity[stage].sources_opened += 1 }

    // A generated file is expected to be written before it's used.
    if source.history.was_edited and source.cause() is none and not @outputs.has(path) {
      summary.early_edits.push(path)
    }
  }

  for path in @outputs {
    for stage in @plan.makers(path) { summary.activity[stage].outputs_written += 1 }
  }

  summary
}
