// holdstill STAGES [COMMAND [ARGUMENT...]]
// holdstill --redo NAMES STAGES
//
// Runs a build, and says whether edits made during it could have mixed old and new sources.
import cli
import io
import system
import ./build { Completion }
import ./inotify { Inotify, tells_of_loss }
import ./ledger { Ledger }
import ./places
import ./plan { Plan }
import ./redo
import ./report
import ./schedule { Schedule }
import ./stages_file
import ./verdict { Verdict }
import ./watcher { Watcher }

// Runs a build, and says whether edits made during it could have mixed old and new sources.
data Options {
  // run only these stages, as in "kernel image", and those built from them
  redo: List<cli.AnyText>,
  stages: cli.File,   // a JSON file that lists the folders that feed each stage
  command: cli.Rest,  // one command for the whole build, in place of each stage's "run"
}

Options is cli.Cli {
  redo as "--redo NAMES", stages as "STAGES", command as "COMMAND"
}

const exit_trouble: u8 = 2
const exit_build_failed: u8 = 4

// `command` and `named` are as the command line gave them, and `Schedule.new` says what they mean.
fn run(stages: Path, command: [Text], named: [Text] = []) -> u8 {
  require command.is_empty() or named.is_empty()

  // If events were ever lost, the build isn't called clean, and no stage is kept.
  claim before report.render(listed, _, _, reported) {
    every Inotify.take_records() returned records {
      if tells_of_loss(records) {
        reported.verdict is not :clean
          and every stage in 0..listed.stages.size { reported.repeat.has(stage) }
      }
    }
  }

  claim if succeeds {
    every Inotify.take_records() returned records {
      if tells_of_loss(records) { result == 1 or result == 3 }
    }
  }

  // When the stages are run one by one, none is kept unless its own command has succeeded, or
  // `--redo` leaves it out.
  claim before report.render(listed, _, _, reported) {
    every stage in 0..listed.stages.size {
      reported.repeat.has(stage) or is_done(named, stage) or not command.is_empty()
    }
  }

  // With `--redo`, no stage runs unless it's named or built from one that is. None ever runs twice.
  claim never uses programs except [build.run_command, build.run_stages, Inotify]
  claim if not named.is_empty() { build.run_command never called }
  claim before build.launch_stage(_, stage, line) {
    last stages_file.parse returned listed
      and stage < listed.stages.size
      and listed.stages[stage].run == line
      and (named.is_empty() or redo.is_asked_for(listed, named, stage))
      and build.launch_stage(stage: stage) never called
  }

  // Success takes a last look at the sources, the ledger's word and a build that succeeded.
  claim if succeeds and result == 0 {
    Watcher.audit called
      and (last Ledger.judge returned judged and judged.verdict is :clean)
      and if command.is_empty() {
        last stages_file.parse returned listed
          and every stage in 0..listed.stages.size { is_done(named, stage) }
      } else {
        build.run_command returned :exited(0)
      }
  }

  contents = io.read(stages)
  real_path = io.real_path(stages)
  folder = places.split(real_path).0
  plan = stages_file.parse(folder, contents)
  schedule = Schedule.new(plan, command, named)
  var watcher = Watcher.start(plan, schedule)

  // It's better to hear of these now than in an hour.
  for finding in watcher.ledger.findings() {
    io.print_error("holdstill: warning: {report.describe(plan, folder, finding)}")
  }

  completion = build.follow(edit watcher, schedule)
  watcher.audit()
  summary = watcher.ledger.summary()
  judgment = watcher.ledger.judge().with_unfinished(plan.built_from(), completion.unfinished)
  io.write_stdout(
    "\n{describe(plan, completion)}\n{report.render(plan, folder, summary, judgment)}"
  )
  exit_code(judgment.verdict, completion)
}

spec fn is_done(named: [Text], stage: Size) -> Bool {
  build.has_succeeded(stage)
    or (not named.is_empty() and last redo.left_out returned left_out and left_out.has(stage))
}

fn describe(plan: Plan, completion: Completion) -> Text {
  subject = completion.failed_stage.map(stage => "Stage {plan.stages[stage].name}") else "The build"
  match completion.ending {
    :exited(0) if completion.unfinished.is_empty() => "The build succeeded."
    :exited(0) => "The build stopped short."
    :exited(code) => "{subject} failed with exit code {code}."
    :killed(signal) => "{subject} was killed by signal {signal}."
  }
}

fn exit_code(judged: Verdict, completion: Completion) -> u8 {
  claim (result == 0)
    == (judged is :clean and completion.ending is :exited(0) and completion.unfinished.is_empty())

  has_succeeded = completion.ending is :exited(0) and completion.unfinished.is_empty()
  if judged is :clean and not has_succeeded { exit_build_failed } else { judged.exit_code }
}

fn complain(message: Str) -> u8 {
  io.report(exit_trouble, "holdstill: {system.unquoted_line(message)}")
}

fn main() -> u8 {
  options = cli.read<Options>("holdstill") catch e { return cli.report(e) }
  var command = options.command.texts()
  if command.first() == "--" { _ = command.remove(0) }

  var named = List<Text>()
  for value in options.redo {
    names = value.text().words().map(name => Text(name))
    if names.is_empty() { return complain("--redo needs the name of a stage") }
    named.append(names)
  }

  if not named.is_empty() and not command.is_empty() {
    return complain("--redo can't be used with a COMMAND")
  }

  run(options.stages.path(), command, named) catch e {
    complain(match e {
      io.Error(failure) => failure.unquoted()
      stages_file.Mistake(mistake) => "{options.stages.text()}: {mistake.message}"
      schedule.MissingRun(missing) => {
        need = if named.is_empty() { "a command is needed, or else" } else { "--redo needs" }
        "{options.stages.text()}: {need} \"run\" for {missing.names.join(", ")}"
      }
      inotify.SystemFailure(failure) => "can't use inotify: {failure.message}"
      build.CannotRun(failure) => "can't run {failure.program}: {failure.reason}"
    })
  }
}
