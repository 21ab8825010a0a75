// Words the report. Its last two lines are the verdict and the stages to repeat, for scripts.
import printf
import ./ledger { Summary }
import ./places
import ./plan { Plan }
import ./verdict { Cause, Finding, Judgment }

// Paths below `folder` are shown from there, as the list of stages has them.
pub fn render(plan: Plan, folder: Str, summary: Summary, judgment: Judgment) -> Text {
  var stages = List<Text>()
  width = plan.stages.map(stage => stage.name.char_count()).max() else 0
  for at, stage in plan.stages {
    action = if judgment.repeat.has(at) { "repeat" } else { "keep  " }
    opened = summary.activity[at].sources_opened.with_noun("source", "sources")
    written = summary.activity[at].outputs_written.with_noun("output", "outputs")
    counts = match summary.activity[at].status {
      :ran => "{opened} opened, {written} written"
      :not_run => "not run"
      :left_out => "left out"
    }

    stages.push("{stage.name.pad_end(width)}  {action}  {counts}")
  }

  findings = merged(summary.findings)
  late = findings.filter(finding => finding.cause is :late_edit)
  doubts = findings.filter(finding => finding.cause is not :late_edit)
  repeat = names(plan, judgment.repeat.sorted()).map(name => " {name}").join("")

  section("Edited before first use", summary.early_edits.map(path => shown(folder, path)).sorted())
    + section("Edited too late", late.map(finding => describe(plan, folder, finding)).sorted())
    + section("In doubt", doubts.map(finding => describe(plan, folder, finding)).sorted())
    + section("Stages", stages)
    + "verdict: {judgment.verdict.name}\n"
    + "repeat:{repeat}\n"
}

// Stages that are judged apart share a line if they have the same finding.
fn merged(findings: [Finding]) -> List<Finding> {
  var stages = Map<(Cause, Text), List<Size>>()
  for finding in findings {
    stages.get_or_insert((finding.cause, finding.path), []).extend(finding.stages)
  }

  stages.map(((cause, path), named) => Finding { cause, path, stages: named })
}

pub fn describe(plan: Plan, folder: Str, finding: Finding) -> Text {
  stages = names(plan, finding.stages).join(", ")
  "{shown(folder, finding.path)}: {finding.cause.description} [{stages}]"
}

fn section(title: Str, lines: [Text]) -> Text {
  if lines.is_empty() { return "" }
  "{title}:\n{lines.map(line => "  {line}\n").join("")}"
}

fn names(plan: Plan, stages: [Size]) -> List<Text> { stages.map(at => plan.stages[at].name) }

// A file's name could hold a line break, and so pass for a verdict.
fn shown(folder: Str, path: Str) -> Text {
  short = places.below(folder, path) else path
  printf.replace_control_chars(if short.is_empty() { "." } else { short })
}
