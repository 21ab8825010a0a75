// Turns what was found into a verdict and the stages to repeat. A stage is its position in the
// list of stages.

pub table Verdict | exit_code: u8 {
  clean           | 0
  mixed           | 1
  unknown         | 3
}

// Why stages are in question. Only the first cause shows that sources were mixed. The others
// leave it open.
pub table Cause     | description: Str {
  late_edit         | "changed after it was first opened"
  writable_late     | "open for writing after it was first opened"
  unplaced_reader   | "changed around the time it was first opened"
  unopened_edit     | "changed and never opened, so the build may have skipped it"
  unopened_in_stage | "changed and not opened while the stage ran, so it may have been skipped"
  unreported_change | "changed with no write reported"
  unseen_uses       | "changed, and as a link it can be used without being seen"
  link_leaves       | "leads outside the stage's inputs (list its target, or ignore it)"
  events_lost       | "the kernel dropped events (see fs.inotify.max_queued_events)"
  out_of_watches    | "no watches were left (see fs.inotify.max_user_watches)"
  watched_late      | "appeared and changed before it could be watched"
  unwatchable       | "couldn't be watched"
}

pub data Finding { cause: Cause, path: Text, stages: List<Size> }

pub data Judgment { verdict: Verdict, repeat: List<Size> }

// `built_from[stage]` lists the stages that it's directly built from. They may form a cycle.
pub fn judge(built_from: [List<Size>], findings: [Finding]) -> Judgment {
  claim (result.verdict is :clean) == findings.is_empty()
  claim (result.verdict is :mixed) == findings.any(finding => finding.cause is :late_edit)
  claim if result.verdict is :clean { result.repeat.is_empty() }

  // No stage that's in question is kept, and nothing is kept that's built from a repeated stage.
  claim every stage in 0..built_from.size {
    if is_named(findings, stage) { result.repeat.has(stage) }
  }

  claim every stage in 0..built_from.size {
    every origin in result.repeat {
      if built_from[stage].has(origin) { result.repeat.has(stage) }
    }
  }

  // Each repeat has a reason that leads back to a finding.
  claim every at, stage in result.repeat {
    stage < built_from.size
      and (is_named(findings, stage)
        or any earlier in 0..at { built_from[stage].has(result.repeat[earlier]) })
  }

  verdict: Verdict = if findings.any(finding => finding.cause is :late_edit) {
    :mixed
  } else if findings.is_empty() {
    :clean
  } else {
    :unknown
  }

  var named = List<Size>()
  for stage in 0..built_from.size {
    invariant every each in named { each < stage and is_named(findings, each) }
    invariant every each in 0..stage {
      if is_named(findings, each) { named.has(each) }
    }

    if findings.any(finding => finding.stages.has(stage)) { named.push(stage) }
  }

  Judgment { verdict, repeat: with_dependents(built_from, named) }
}

// A stage that failed or didn't run is repeated too, with those built from it.
pub fn Judgment.with_unfinished(self, built_from: [List<Size>], unfinished: [Size]) -> Judgment {
  claim result.verdict == @verdict
  claim every stage in @repeat + unfinished { result.repeat.has(stage) }
  claim is_closed(built_from, result.repeat)
  claim every at, stage in result.repeat {
    @repeat.has(stage)
      or unfinished.has(stage)
      or any earlier in 0..at { built_from[stage].has(result.repeat[earlier]) }
  }

  var first = copy @repeat
  for stage in unfinished { first.push_unique(stage) }
  Judgment { verdict: @verdict, repeat: with_dependents(built_from, first) }
}

// The stages that a late edit taints: its own, and those built from them, directly or not.
pub fn tainted(built_from: [List<Size>], findings: [Finding]) -> List<Size> {
  claim every finding in findings {
    every stage in finding.stages {
      if finding.cause is :late_edit and stage < built_from.size { result.has(stage) }
    }
  }

  claim is_closed(built_from, result)

  // A doubt stops nothing.
  claim if every finding in findings { finding.cause is not :late_edit } { result.is_empty() }

  judge(built_from, findings.filter(finding => finding.cause is :late_edit)).repeat
}

// Whatever is built from one of these stages is one of them.
pub spec fn is_closed(built_from: [List<Size>], stages: [Size]) -> Bool {
  every stage in 0..built_from.size {
    every origin in stages {
      if built_from[stage].has(origin) { stages.has(stage) }
    }
  }
}

spec fn is_named(findings: [Finding], stage: Size) -> Bool {
  any finding in findings { finding.stages.has(stage) }
}

// Returns `first`, followed by every stage that's built from one of them, directly or not.
pub fn with_dependents(built_from: [List<Size>], first: [Size]) -> List<Size> {
  require every stage in first { stage < built_from.size }

  claim every stage in first { result.has(stage) }
  claim if first.is_empty() { result.is_empty() }
  claim every stage in 0..built_from.size {
    every origin in result {
      if built_from[stage].has(origin) { result.has(stage) }
    }
  }

  claim has_reasons(built_from, first, result)
  claim is_least(built_from, first, result)

  var found = copy first, done: Size = 0
  while done < found.size {
    // Whatever is built from the first `done` stages has been found.
    invariant every stage in 0..built_from.size {
      every at in 0..done {
        if built_from[stage].has(found[at]) { found.has(stage) }
      }
    }

    invariant is_least(built_from, first, found)

    origin = found[done]
    spec known = found
    for stage in 0..built_from.size {
      invariant found.size >= known.size and every at in 0..known.size { found[at] == known[at] }

      invariant is_least(built_from, first, found)

      // The stages so far that are built from `origin` have been found.
      invariant every each in 0..stage {
        if built_from[each].has(origin) { found.has(each) }
      }

      if built_from[stage].has(origin) { found.push_unique(stage) }
    }

    done += 1
  }

  found
}

spec fn has_reasons(built_from: [List<Size>], first: [Size], found: [Size]) -> Bool {
  every at, stage in found {
    stage < built_from.size
      and (first.has(stage) or any earlier in 0..at { built_from[stage].has(found[earlier]) })
  }
}

// Any list that has `first`, and whatever is built from its own stages, has all of `found`.
spec fn is_least(built_from: [List<Size>], first: [Size], found: [Size]) -> Bool {
  every stages: [Size] {
    if is_closed(built_from, stages) and every stage in first { stages.has(stage) } {
      every stage in found { stages.has(stage) }
    }
  }
}
