// Everything that's known about the build's files so far. It uses no ports.
import ./blind_spot { BlindSpot }
import ./history { Event }
import ./plan { Plan }
import ./schedule { Schedule }
import ./turn { FileId, Progress, Sighting, Turn }
import ./verdict { Cause, Finding, Judgment }

pub type Ledger {
  pub readonly plan: Frozen<Plan>,
  schedule: Schedule,
  // There's one for the whole build, or else one for each stage.
  pub readonly turns: List<Turn>,
  // Every generated path that was written.
  outputs: Set<Text> = Set(),
  // What was found by other means than a source's history.
  gaps: Map<(Cause, Text), List<Size>> = Map(),
}
  claim every turn in @turns { identical(turn.plan, @plan) }
  claim every stage in 0..@plan.stages.size {
    any turn in @turns { turn.builds(stage) }
  }
  claim every (cause, _), _ in @gaps { cause is not :late_edit }
  claim every pub method { @remembers(old self) }

// No gap is ever withdrawn or narrowed, and no event or arrival is forgotten.
pub spec fn Ledger.remembers(self, earlier: Ledger) -> Bool {
  identical(@plan, earlier.plan)
    and (every key, stages in earlier.gaps {
      @gaps.get(key) is some(now) and every stage in stages { now.has(stage) }
    })
    and (@has_lost_events() or not earlier.has_lost_events())
    and @turns.size == earlier.turns.size
    and every at in 0..@turns.size { @turns[at].remembers(earlier.turns[at]) }
}

pub type Status = ran | not_run | left_out

pub data Activity { sources_opened: Int = 0, outputs_written: Int = 0, status: Status = :ran }

pub data Summary {
  findings: List<Finding> = [],
  // The sources that were edited only before their first use.
  early_edits: List<Text> = [],
  // There's one for each stage.
  activity: List<Activity>,
}

pub fn Ledger.new(take plan: Plan, take schedule: Schedule) -> Ledger {
  claim if schedule is :by_stage(steps) {
    every turn in result.turns {
      turn.stage is some(stage)
        and turn.progress == if steps.get(stage) is some(:leave_out) { :finished } else { :waiting }
    }
  }

  frozen = Frozen.of(plan)
  turns: List<Turn> = match schedule {
    :one_command(_) => [Turn.of_whole_build(frozen)]
    :by_stage(_) => frozen.all_stages().map(stage => if schedule.leaves_out(stage) {
      Turn.of_left_out_stage(frozen, stage)
    } else {
      Turn.of_stage(frozen, stage)
    })
  }

  Ledger { plan: frozen, schedule, turns }
}

// The position in `turns` of the one that builds this stage.
pub fn Ledger.turn_of(self, stage: Size) -> Size {
  @turns.find_where(turn => turn.builds(stage)) else panic("every stage has a turn")
}

pub fn Ledger.advance(edit self, stage: Size, progress: Progress) {
  for edit turn in @turns {
    if turn.builds(stage) { turn.advance(progress) }
  }
}

fn Ledger.has_reached(self, stage: Size, progress: Progress) -> Bool {
  @turns[@turn_of(stage)].has_reached(progress)
}

fn Ledger.status_of(self, stage: Size) -> Status {
  if @schedule.leaves_out(stage) { return :left_out }
  if @has_reached(stage, :running) { :ran } else { :not_run }
}

pub spec fn Ledger.has_recorded(self, earlier: Ledger, path: Text, event: Event) -> Bool {
  @turns.size == earlier.turns.size
    and every at in 0..@turns.size { @turns[at].has_recorded(earlier.turns[at], path, event) }
}

pub fn Ledger.record(edit self, path: Str, event: Event) {
  claim @has_recorded(old self, path, event)
  claim identical(@gaps, old @gaps)

  if event is :written | :created | :replaced { @note_output(path) }
  for edit turn in @turns { turn.record(path, event) }
}

pub fn Ledger.record_metadata_change(edit self, path: Str) {
  for edit turn in @turns { turn.record_metadata_change(path) }
}

// The sources that need a new stamp, each with the turns that need it.
pub fn Ledger.take_stale(edit self) -> Map<Text, List<Size>> {
  var stale = Map<Text, List<Size>>()
  for at in 0..@turns.size {
    for path in @turns[at].take_stale() { stale.get_or_insert(path, []).push(at) }
  }

  stale
}

pub fn Ledger.record_existing(edit self, turn: Size, path: Str, sighting: Sighting) {
  @turns[turn].record_existing(path, sighting)
}

pub spec fn Ledger.has_same_events(self, earlier: Ledger) -> Bool {
  @turns.size == earlier.turns.size and every at in 0..@turns.size {
    @turns[at].progress == earlier.turns[at].progress and every path: Text {
      @turns[at].events_at(path) == earlier.turns[at].events_at(path)
    }
  }
}

pub fn Ledger.await_target(edit self, path: Str) {
  for edit turn in @turns { turn.await_target(path) }
}

pub fn Ledger.note_arrival(edit self, path: Str) {
  claim every at in 0..@turns.size { @turns[at].has_noted_arrival((old @turns)[at], path) }
  claim @has_same_events(old self)

  for edit turn in @turns { turn.note_arrival(path) }
}

pub fn Ledger.note_hard_links(edit self, files: Set<FileId>) {
  for edit turn in @turns { turn.note_hard_links(files) }
}

pub fn Ledger.restamp(edit self, turn: Size, path: Str, sighting: Sighting?) {
  // A change puts a source's stages in doubt if they could have used it unseen.
  claim if (old @turns)[turn].could_hide_use(path, sighting) {
    every stage: Size {
      if @turns[turn].has_source(path, stage) { @has_gap(:unseen_uses, Text(path), stage) }
    }
  }

  stages = @turns[turn].restamp(path, sighting)
  if not stages.is_empty() { @record_gap(:unseen_uses, path, stages) }
}

// No event is sent for the files in a folder that moves, but their paths no longer lead to them.
pub fn Ledger.record_move_of(edit self, folder: Str) {
  moved = Set.of(@turns.flat_map(turn => turn.paths_within(folder)))
  for path in moved { @record(path, :replaced) }
}

// Whether the stage is in doubt because of a gap with this cause and path.
pub spec fn Ledger.has_gap(self, cause: Cause, path: Text, stage: Size) -> Bool {
  @gaps.get((cause, path)) is some(stages) and stages.has(stage)
}

// Records that events may have been missed at `path`, which puts these stages in doubt.
pub fn Ledger.record_gap(edit self, cause: Cause, path: Str, stages: [Size]) {
  proved require cause is not :late_edit

  claim @gaps.has((cause, Text(path)))
  claim every stage: Size {
    @has_gap(cause, Text(path), stage)
      == (stages.has(stage) or (old self).has_gap(cause, Text(path), stage))
  }

  edit in_doubt = @gaps.get_or_insert((cause, Text(path)), [])
  for stage in stages { in_doubt.push_unique(stage) }
  in_doubt.sort()
}

pub fn Ledger.record_blind_spot(edit self, spot: BlindSpot, path: Str) {
  in_doubt = spot.stages(@plan, path).filter(stage => @has_reached(stage, spot.since))
  if not in_doubt.is_empty() { @record_gap(spot.cause, path, in_doubt) }
}

pub spec fn Ledger.has_lost_events(self) -> Bool {
  @gaps.get((Cause.events_lost, "/")) is some(stages)
    and every stage in 0..@plan.stages.size { stages.has(stage) }
}

pub fn Ledger.record_lost_events(edit self) {
  claim @has_lost_events()

  @record_gap(:events_lost, "/", @plan.all_stages())
}

pub fn Ledger.note_output(edit self, path: Str) {
  if not @outputs.has(path)
      and not @plan.makers(path).is_empty()
      and not @plan.ignores(path, :file) {
    @outputs.add(path)
  }
}

pub fn Ledger.findings(self) -> List<Finding> {
  // Nothing that was noticed is left out.
  claim every (cause, path), stages in @gaps { result.has(Finding { cause, path, stages }) }
  claim every turn in @turns {
    every finding in turn.findings() { result.has(finding) }
  }

  // Nothing is made up.
  claim every finding in result {
    @gaps.get((finding.cause, finding.path)) == finding.stages
      or any turn in @turns { turn.has_events_for(finding) }
  }

  var found = List<Finding>()
  for turn in @turns { found.append(turn.findings()) }
  for (cause, path), stages in @gaps { found.push(Finding { cause, path, stages }) }
  found
}

pub fn Ledger.judge(self) -> Judgment {
  // An edit after a reading makes the build mixed, and nothing but an edit of a source does.
  claim every turn in @turns {
    every path: Text, stage: Size {
      if turn.has_source(path, stage) and history.has_edit_after_reading(turn.events_at(path)) {
        result.verdict is :mixed and result.repeat.has(stage)
      }
    }
  }

  claim if result.verdict is :mixed {
    any turn in @turns {
      any path: Text { history.has_edit(turn.events_at(path)) }
    }
  }

  claim every turn in @turns {
    every path: Text, stage: Size {
      if turn.has_source(path, stage) and history.has_edit_after_overlap(turn.events_at(path)) {
        result.verdict is not :clean and result.repeat.has(stage)
      }
    }
  }

  // If a source is changed and nothing opens it except to write it, no stage that it feeds is kept.
  claim every turn in @turns {
    every path: Text, stage: Size {
      if turn.has_source(path, stage) and turn.has_unopened_edit(path) {
        result.verdict is not :clean and result.repeat.has(stage)
      }
    }
  }

  // Nor is it if the change was unopened when the stage ended, or came after that.
  claim every turn in @turns {
    every path: Text, stage: Size {
      if turn.has_source(path, stage) and turn.has_missed(path) and not turn.is_let_off(path) {
        result.verdict is not :clean and result.repeat.has(stage)
      }
    }
  }

  claim every _, stages in @gaps {
    result.verdict is not :clean and every stage in stages {
      if stage < @plan.stages.size { result.repeat.has(stage) }
    }
  }

  claim if @has_lost_events() {
    result.verdict is not :clean
      and every stage in 0..@plan.stages.size { result.repeat.has(stage) }
  }

  // Saving sources before their first use does no harm if they're opened afterwards, whatever
  // happens to any other file. Even if they aren't, it never makes the build mixed.
  claim if @gaps.is_empty() and every turn in @turns { turn.is_all_harmless() } {
    result.verdict is :clean and result.repeat.is_empty()
  }

  claim if every turn in @turns {
    every path: Text { history.is_only_saved_before_use(turn.events_at(path)) }
  } {
    result.verdict is not :mixed
  }

  // No stage is kept if one in its `from` is repeated.
  claim every at, stage in @plan.stages {
    every origin in stage.origins {
      if result.repeat.has(origin) { result.repeat.has(at) }
    }
  }

  // So all that's claimed of the findings and of verdict.judge holds of this answer.
  claim result == verdict.judge(@plan.built_from(), @findings())

  verdict.judge(@plan.built_from(), @findings())
}

// Whether a late edit so far taints this stage, or one that it's built from.
pub fn Ledger.is_tainted(self, stage: Size) -> Bool {
  verdict.tainted(@plan.built_from(), @findings()).has(stage)
}

pub fn Ledger.summary(self) -> Summary {
  var summary = Summary {
    findings: @findings(),
    activity: @plan.all_stages().map(stage => Activity { status: @status_of(stage) }),
  }

  var early = Set<Text>()
  named = Set.of(summary.findings.map(finding => finding.path))
  for turn in @turns {
    turn.count_openings(stage => { summary.activity[stage].sources_opened += 1 })

    for path in turn.early_edits() {
      // A generated file is expected to be written. An edit can be early for one stage and not for
      // another, and then only the harm is listed.
      if @plan.makers(path).is_empty() and (turn.stage is none or not named.has(path)) {
        early.add(path)
      }
    }
  }

  summary.early_edits = early.keys()
  for path in @outputs {
    for stage in @plan.makers(path) { summary.activity[stage].outputs_written += 1 }
  }

  summary
}
