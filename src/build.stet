// Runs the user's build command, or each stage's, and keeps the watcher up to date until it ends.
import exec
import io
import sockets
import tasks
import unix
import ./inotify { Inotify, tells_of_loss }
import ./job { Job }
import ./ledger { Ledger }
import ./plan { Plan }
import ./schedule { Command, Schedule, Step }
import ./watcher { Watcher }

pub type Ending = exited(Int) | killed(Int)

pub data CannotRun { program: Text, reason: Text }

pub data Completion {
  // That of the last command that was run.
  ending: Ending = :exited(0),
  failed_stage: Size? = none,
  // The stages that failed, or were to run and didn't.
  unfinished: List<Size> = [],
}

// A request to stop goes to the build, and there's still a report once the build has ended.
const stop_signals: List<unix.SignalKind> = [:int, :quit, :term, :hup]

// It fails only if nothing has run.
pub fn follow(edit watcher: Watcher, schedule: Schedule) -> Completion {
  claim every Inotify.take_records() returned records {
    if tells_of_loss(records) { watcher.ledger.has_lost_events() }
  }

  claim watcher.ledger.remembers(old watcher.ledger)

  sockets.receive_signals(stop_signals, signals => match schedule {
    :one_command(command) => Completion { ending: run_command(edit watcher, command, signals) }
    :by_stage(steps) => run_stages(edit watcher, steps, signals)
  })
}

fn run_command(edit watcher: Watcher, command: Command, signals: sockets.SignalQueue) -> Ending {
  claim every Inotify.take_records() returned records {
    if tells_of_loss(records) { watcher.ledger.has_lost_events() }
  }

  claim watcher.ledger.remembers(old watcher.ledger)

  // The events up to the build's very end are taken.
  claim after exec.wait_for_end(_) returned _ { Inotify.take_records called }
  claim after Inotify.take_records() returned taken { Watcher.handle_all(records: taken) called }

  var running = Running.of(launch(command.program, command.arguments))
  loop {
    status = running.wait(signals, max_wait_ms: 100)
    watcher.catch_up()
    if status is some(ending) { return ending }
  }
}

pub spec fn has_succeeded(stage: Size) -> Bool {
  any follow_stage(started: followed) returned outcome {
    followed.stage == stage and outcome.ending is :exited(0)
  }
}

fn run_stages(edit watcher: Watcher, steps: [Step], signals: sockets.SignalQueue) -> Completion {
  require steps.size == watcher.ledger.plan.stages.size

  claim every Inotify.take_records() returned records {
    if tells_of_loss(records) { watcher.ledger.has_lost_events() }
  }

  claim watcher.ledger.remembers(old watcher.ledger)

  // No stage starts once one has failed or a signal has come, or while it's tainted.
  claim before launch(_, _) {
    (every follow_stage() returned outcome {
      outcome.ending is :exited(0) and not outcome.was_asked_to_stop
    })
      and (every sockets.SignalQueue.next() returned received { received is none })
      and last Ledger.is_tainted returned false
  }

  // Only the stages that have a command line run, each with its own, in order and at most once.
  claim never uses launch except [launch_stage]
  claim before launch_stage(_, stage, line) {
    steps.get(stage) is some(:run(listed))
      and listed == line
      and every launch_stage(_, earlier, _) returned _ { earlier < stage }
      and every launch_stage() failed _ { false }
  }

  // Being left out is no reason to repeat a stage.
  claim if succeeds {
    every stage in result.unfinished { steps.get(stage) is some(:run(_)) }
  }

  // A stage is finished only if its own command has succeeded, or it's left out.
  claim if succeeds {
    every stage in 0..watcher.ledger.plan.stages.size {
      result.unfinished.has(stage) or has_succeeded(stage) or steps[stage] is :leave_out
    }
  }

  to_run = watcher.ledger.plan.all_stages().filter(stage => steps[stage] is :run(_))
  var completion = Completion { unfinished: to_run }
  for stage, step in steps {
    // Each stage is still to run, has succeeded or is left out.
    invariant every each in 0..watcher.ledger.plan.stages.size {
      completion.unfinished.has(each) or has_succeeded(each) or steps[each] is :leave_out
    }

    // A loss during an earlier stage stays on record.
    invariant every Inotify.take_records() returned records {
      if tells_of_loss(records) { watcher.ledger.has_lost_events() }
    }

    :run(line) = step else continue
    watcher.prepare(stage)
    if watcher.ledger.is_tainted(stage) { continue }
    if signals.next(wait: 0s) is not none { break }

    started = launch_stage(watcher.ledger.plan, stage, line) catch failure {
      if to_run.first() == stage { fail failure }
      io.print_error("holdstill: can't run {failure.program}: {failure.reason}")
      break
    }

    outcome = follow_stage(edit watcher, started, signals)
    if outcome.ending is not :exited(0) {
      return Completion { ..completion, ending: outcome.ending, failed_stage: stage }
    }

    completion.unfinished.retain(other => other != stage)
    if outcome.was_asked_to_stop { break }
  }

  completion
}

data StartedStage { stage: Size, start_time: MonotonicTime, child: exec.Child }

fn launch_stage(plan: Plan, stage: Size, line: Str) -> StartedStage {
  claim launch.calls.size <= 1
  claim if succeeds { result.stage == stage }

  io.print_error("holdstill: running {plan.stages[stage].name}")
  start_time = Clock.monotonic()
  StartedStage { stage, start_time, child: launch("sh", ["-c", line]) }
}

// Linux doesn't put a process's exit in order with file events. Those that are taken this soon
// after a stage was last seen to run count as its own, or its last command's openings often
// wouldn't.
const max_end_delay = 100ms

data StageOutcome { ending: Ending, was_asked_to_stop: Bool }

fn follow_stage(
  edit watcher: Watcher,
  take started: StartedStage,
  signals: sockets.SignalQueue,
) -> StageOutcome {
  claim every Inotify.take_records() returned records {
    if tells_of_loss(records) { watcher.ledger.has_lost_events() }
  }

  claim watcher.ledger.remembers(old watcher.ledger)

  // The events up to the stage's very end are taken.
  claim after exec.wait_for_end(_) returned _ { Inotify.take_records called }
  claim after Inotify.take_records() returned taken { Watcher.handle_all(records: taken) called }

  claim every sockets.SignalQueue.next() returned received {
    received is none or result.was_asked_to_stop
  }

  StartedStage { stage, start_time, child } = take started
  watcher.advance(stage, :running)
  var running = Running.of(child), last_seen_running = start_time
  loop {
    // A quiet stage has to be seen to run well within `max_end_delay`.
    status = running.wait(signals, max_wait_ms: 20)

    // These are taken first, so that they're all from before the stage is next seen to run.
    records = Inotify.take_records()
    now = Clock.monotonic()
    if not Exec.has_ended(running.child) {
      last_seen_running = now
    } else if now - last_seen_running > max_end_delay {
      watcher.advance(stage, :ending)
    }

    watcher.handle_all(records)
    ending = status else continue
    watcher.advance(stage, :finished)
    return StageOutcome { ending, was_asked_to_stop: running.was_asked_to_stop }
  }
}

// A command that has been started.
data Running { child: exec.Child, processes: Job, was_asked_to_stop: Bool = false }

fn Running.of(take child: exec.Child) -> Running { Running { processes: Job.of(child), child } }

// Waits for file events, a signal or the command's end, and returns none if it's still running.
// Take the events afterwards even if it has ended, so that its last ones are counted.
fn Running.wait(edit self, signals: sockets.SignalQueue, max_wait_ms: u16) -> Ending? {
  claim every sockets.SignalQueue.next() returned received {
    received is none or @was_asked_to_stop
  }

  claim if old @was_asked_to_stop { @was_asked_to_stop }

  (_, status, received) = tasks.race(
    () => { _ = Inotify.wait(max_wait_ms) },
    () => exec.wait_for_end(@child),
    () => signals.next(),
  )
  if received is some(signal) { @pass_on(signal) }
  if status is :timed_out { job.reap_orphans() } else { @processes.wait_for_signaled() }
  match status {
    :timed_out => none
    :exited(code) => :exited(code)
    :killed(signal) => :killed(signal)
    :gone => panic("nothing else waits for the build")
  }
}

fn Running.pass_on(edit self, signal: unix.SignalKind) {
  @was_asked_to_stop = true

  // A terminal sends Ctrl-C and Ctrl-\ to the build itself, and a second could cut its cleanup
  // short.
  if signal is :int | :quit and job.is_in_foreground() { return }
  @processes.signal(@child, signal)
}

// The build gets the terminal and the descriptors that it would get from a shell, so that its
// prompts and an outer make's jobserver work.
fn launch(program: Str, arguments: [Text]) -> exec.Child {
  options = exec.Start {
    input: :inherit,
    output: :inherit,
    error: :inherit,
    group: :inherit,
    passes_inherited_fds: true,
  }

  job.adopt_orphans()
  match exec.start(exec.any_program(program, arguments), options) {
    :started(child) => child
    :not_runnable => fail CannotRun { program, reason: "it isn't a program" }
    :failed(cause) => fail CannotRun { program, reason: "{cause}" }
  }
}
