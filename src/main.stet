// holdstill STAGES COMMAND [ARGUMENT...]
//
// Runs a build, and says whether edits made during it could have mixed old and new sources.
import cli
import io
import system
import ./build { Ending }
import ./inotify { Inotify, tells_of_loss }
import ./ledger { Ledger }
import ./places
import ./report
import ./stages_file
import ./verdict { Verdict }
import ./watcher { Watcher }

// Runs a build, and says whether edits made during it could have mixed old and new sources.
data Options {
  stages: cli.File,   // a JSON file that lists the folders that feed each stage
  command: cli.Rest,  // the build command and its arguments
}

Options is cli.Cli { stages as "STAGES", command as "COMMAND" }

const exit_trouble: u8 = 2
const exit_build_failed: u8 = 4

fn run(stages: Path, program: Str, arguments: [Text]) -> u8 {
  // If events were ever lost, the build isn't called clean, and no stage is kept.
  claim before report.render(listed, _, _, reported) {
    every Inotify.take_records() returned records {
      if tells_of_loss(records) {
        reported.verdict is not :clean
          and every stage in 0..listed.stages.size { reported.repeat.has(stage) }
      }
    }
  }

  claim if succeeds {
    every Inotify.take_records() returned records {
      if tells_of_loss(records) { result == 1 or result == 3 }
    }
  }

  // Success takes a last look at the sources, the ledger's word and a build that succeeded.
  claim if succeeds and result == 0 {
    Watcher.audit called
      and (last Ledger.judge returned judged and judged.verdict is :clean)
      and build.follow returned :exited(0)
  }

  contents = io.read(stages)
  real_path = io.real_path(stages)
  folder = places.split(real_path).0
  plan = stages_file.parse(folder, contents)
  var watcher = Watcher.start(plan)

  // It's better to hear of these now than in an hour.
  for finding in watcher.ledger.findings() {
    io.print_error("holdstill: warning: {report.describe(plan, folder, finding)}")
  }

  ending = build.follow(edit watcher, program, arguments)
  watcher.audit()
  summary = watcher.ledger.summary()
  judgment = watcher.ledger.judge()
  io.write_stdout("\n{describe(ending)}\n{report.render(plan, folder, summary, judgment)}")
  exit_code(judgment.verdict, ending)
}

fn describe(ending: Ending) -> Text {
  match ending {
    :exited(0) => "The build succeeded."
    :exited(code) => "The build failed with exit code {code}."
    :killed(signal) => "The build was killed by signal {signal}."
  }
}

fn exit_code(outcome: Verdict, ending: Ending) -> u8 {
  claim (result == 0) == (outcome is :clean and ending is :exited(0))

  if outcome is :clean and ending is not :exited(0) { exit_build_failed } else { outcome.exit_code }
}

fn complain(message: Str) -> u8 {
  io.report(exit_trouble, "holdstill: {system.unquoted_line(message)}")
}

fn main() -> u8 {
  options = cli.read<Options>("holdstill") catch e { return cli.report(e) }
  var command = options.command.texts()
  if command.first() == "--" { _ = command.remove(0) }
  program = command.first() else return cli.report(cli.invalid("holdstill", "a command is needed"))

  run(options.stages.path(), program, command[1..]) catch e {
    complain(match e {
      io.Error(failure) => failure.unquoted()
      stages_file.Mistake(mistake) => "{options.stages.text()}: {mistake.message}"
      inotify.SystemFailure(failure) => "can't use inotify: {failure.message}"
      build.CannotRun(failure) => "can't run {program}: {failure.reason}"
    })
  }
}
