// Runs the user's build command, or each stage's, and keeps the watcher up to date until it ends.
import exec
import io
import sockets
import tasks
import unix
import ./inotify { Inotify, tells_of_loss }
import ./job { Job }
import ./ledger { Ledger }
import ./plan { Plan }
import ./schedule { Command, Schedule, Step }
import ./watcher { Watcher }

pub type Ending = exited(Int) | killed(Int)

pub data CannotRun { program: Text, reason: Text }

pub data Completion {
  // That of the last command that was run.
  ending: Ending = :exited(0),
  failed_stage: Size? = none,
  // The stages that failed, or were to run and didn't.
  unfinished: List<Size> = [],
}

// A request to stop goes to the build, and there's still a report once the build has ended.
const stop_signals: List<unix.SignalKind> = [:int, :quit, :term, :hup]

// It fails only if nothing has run.
pub fn follow(edit watcher: Watcher, schedule: Schedule) -> Completion {
  sockets.receive_signals(stop_signals, signals => match schedule {
    :one_command(command) => Completion { ending: run_command(edit watcher, command, signals) }
    :by_stage(steps) => run_stages(edit watcher, steps, signals)
  })
}

fn run_command(edit watcher: Watcher, command: Command, signals: sockets.SignalQueue) -> Ending {
  claim every Inotify.take_records() returned records {
    if tells_of_loss(records) { watcher.ledger.has_lost_events() }
  }

  claim watcher.ledger.remembers(old watcher.ledger)

  follow_child(edit watcher, launch(command.program, command.arguments), signals, none).0
}

pub spec fn has_succeeded(stage: Size) -> Bool {
  any follow_child(started: running) returned ended {
    running?.stage == stage and ended.0 is :exited(0)
  }
}

fn run_stages(edit watcher: Watcher, steps: [Step], signals: sockets.SignalQueue) -> Completion {
  require steps.size == watcher.ledger.plan.stages.size

  claim every Inotify.take_records() returned records {
    if tells_of_loss(records) { watcher.ledger.has_lost_events() }
  }

  claim watcher.ledger.remembers(old watcher.ledger)

  // No stage starts once one has failed or a signal has come, or while it's tainted.
  claim before launch(_, _) {
    (every follow_child() returned ended { ended.0 is :exited(0) and not ended.1 })
      and (every sockets.SignalQueue.next() returned received { received is none })
      and last Ledger.is_tainted returned false
  }

  // Only the stages that have a command line run, each with its own, in order and at most once.
  claim never uses launch except [launch_stage]
  claim before launch_stage(_, stage, line) {
    steps.get(stage) is some(:run(listed))
      and listed == line
      and every launch_stage(_, earlier, _) returned _ { earlier < stage }
      and every launch_stage() failed _ { false }
  }

  // Being left out is no reason to repeat a stage.
  claim if succeeds {
    every stage in result.unfinished { steps.get(stage) is some(:run(_)) }
  }

  // A stage is finished only if its own command has succeeded, or it's left out.
  claim if succeeds {
    every stage in 0..watcher.ledger.plan.stages.size {
      result.unfinished.has(stage) or has_succeeded(stage) or steps[stage] is :leave_out
    }
  }

  to_run = watcher.ledger.plan.all_stages().filter(stage => steps[stage] is :run(_))
  var completion = Completion { unfinished: to_run }
  for stage, step in steps {
    // Without this, the proof takes a long search.
    invariant watcher.ledger.remembers(old watcher.ledger)

    // Each stage is still to run, has succeeded or is left out.
    invariant every each in 0..watcher.ledger.plan.stages.size {
      completion.unfinished.has(each) or has_succeeded(each) or steps[each] is :leave_out
    }

    // A loss during an earlier stage stays on record.
    invariant every Inotify.take_records() returned records {
      if tells_of_loss(records) { watcher.ledger.has_lost_events() }
    }

    :run(line) = step else continue
    watcher.prepare(stage)
    if watcher.ledger.is_tainted(stage) { continue }
    if signals.next(wait: 0s) is not none { break }

    (child, started) = launch_stage(watcher.ledger.plan, stage, line) catch failure {
      if to_run.first() == stage { fail failure }
      io.print_error("holdstill: can't run {failure.program}: {failure.reason}")
      break
    }

    watcher.advance(stage, :running)
    (ending, was_asked_to_stop) = follow_child(edit watcher, child, signals, started)
    watcher.advance(stage, :finished)
    if ending is not :exited(0) {
      return Completion { ..completion, ending, failed_stage: stage }
    }

    completion.unfinished.retain(other => other != stage)
    if was_asked_to_stop { break }
  }

  completion
}

fn launch_stage(plan: Plan, stage: Size, line: Str) -> (exec.Child, RunningStage) {
  claim launch.calls.size <= 1
  claim if succeeds { result.1.stage == stage }

  io.print_error("holdstill: running {plan.stages[stage].name}")
  started = RunningStage { stage, time: Clock.monotonic() }
  (launch("sh", ["-c", line]), started)
}

// The stage hadn't ended at this time.
data RunningStage { stage: Size, time: MonotonicTime }

// Linux doesn't put a process's exit in order with file events. Those that are taken this soon
// after a stage was last seen to run count as its own, or its last command's openings often
// wouldn't.
const max_end_delay = 100ms

// Also returns whether a signal asked the build to stop.
fn follow_child(
  edit watcher: Watcher,
  child: exec.Child,
  signals: sockets.SignalQueue,
  started: RunningStage?,
) -> (Ending, Bool) {
  claim every Inotify.take_records() returned records {
    if tells_of_loss(records) { watcher.ledger.has_lost_events() }
  }

  claim watcher.ledger.remembers(old watcher.ledger)

  // The events up to the build's very end are taken.
  claim after exec.wait_for_end(_) returned _ { Inotify.take_records called }
  claim after Inotify.take_records() returned taken { Watcher.handle_all(records: taken) called }

  claim every sockets.SignalQueue.next() returned received { received is none or result.1 }

  // A quiet stage has to be seen to run well within `max_end_delay`.
  max_wait_ms: u16 = if started is none { 100 } else { 20 }
  var was_asked_to_stop = false, running = started, processes = Job.of(child)
  loop {
    (_, status, received) = tasks.race(
      () => { _ = Inotify.wait(max_wait_ms) },
      () => exec.wait_for_end(child),
      () => signals.next(),
    )
    if received is some(signal) {
      was_asked_to_stop = true
      pass_on(edit processes, child, signal)
    }

    if status is not :timed_out { processes.wait_for_signaled() }

    // This comes after the build is seen to end too, so that its last events are counted.
    records = Inotify.take_records()
    if edit running is some(seen) {
      now = Clock.monotonic()
      if not Exec.has_ended(child) {
        seen.time = now
      } else if now - seen.time > max_end_delay {
        watcher.advance(seen.stage, :ending)
      }
    }

    watcher.handle_all(records)
    match status {
      :exited(code) => return (:exited(code), was_asked_to_stop)
      :killed(signal) => return (:killed(signal), was_asked_to_stop)
      :timed_out => job.reap_orphans()
      :gone => panic("nothing else waits for the build")
    }
  }
}

// A terminal sends Ctrl-C and Ctrl-\ to the build itself, and a second could cut its cleanup short.
fn pass_on(edit processes: Job, child: exec.Child, signal: unix.SignalKind) {
  if signal is :int | :quit and job.is_in_foreground() { return }
  processes.signal(child, signal)
}

// The build gets the terminal and the descriptors that it would get from a shell, so that its
// prompts and an outer make's jobserver work.
fn launch(program: Str, arguments: [Text]) -> exec.Child {
  options = exec.Start {
    input: :inherit,
    output: :inherit,
    error: :inherit,
    group: :inherit,
    passes_inherited_fds: true,
  }

  job.adopt_orphans()
  match exec.start(exec.any_program(program, arguments), options) {
    :started(child) => child
    :not_runnable => fail CannotRun { program, reason: "it isn't a program" }
    :failed(cause) => fail CannotRun { program, reason: "{cause}" }
  }
}
