// Runs the user's build command, and keeps the watcher up to date until it ends.
import exec
import io
import sockets
import tasks
import unix
import ./inotify { Inotify, tells_of_loss }
import ./watcher { Watcher }

pub type Ending = exited(Int) | killed(Int)

pub data CannotRun { reason: Text }

// A request to stop goes to the build, and there's still a report once the build has ended.
pub fn follow(edit watcher: Watcher, program: Str, arguments: [Text]) -> Ending {
  claim every Inotify.take_records() returned records {
    if tells_of_loss(records) { watcher.ledger.has_lost_events() }
  }

  claim watcher.ledger.remembers(old watcher.ledger)

  sockets.receive_signals([:int, :quit, :term, :hup], signals => {
    follow_child(edit watcher, launch(program, arguments), signals)
  })
}

fn follow_child(edit watcher: Watcher, child: exec.Child, signals: sockets.SignalQueue) -> Ending {
  claim every Inotify.take_records() returned records {
    if tells_of_loss(records) { watcher.ledger.has_lost_events() }
  }

  claim watcher.ledger.remembers(old watcher.ledger)

  // The events up to the build's very end are taken.
  claim after exec.wait_for_end(_) returned _ { Watcher.catch_up called }

  loop {
    (_, status, received) =
      tasks.race(() => { _ = Inotify.wait() }, () => exec.wait_for_end(child), () => signals.next())

    // This comes after the build is seen to end too, so that its last events are counted.
    watcher.catch_up()
    match status {
      :exited(code) => return :exited(code)
      :killed(signal) => return :killed(signal)
      :timed_out => if received is some(signal) { pass_on(child, signal) }
      :gone => panic("nothing else waits for the build")
    }
  }
}

// A terminal sends Ctrl-C and Ctrl-\ to the build itself, and a second could cut its cleanup short.
fn pass_on(child: exec.Child, signal: unix.SignalKind) {
  if signal is :int | :quit and is_in_foreground() { return }
  if Exec.signal(child, signal, false) is :failed(cause) {
    Log.line("holdstill: can't signal the build: {cause}")
  }
}

// A terminal signals its foreground job, wherever that job's streams lead.
fn is_in_foreground() -> Bool {
  // If there's no telling, a second signal is better than none.
  status = io.read("/proc/self/stat") catch _ { return false }

  // These follow the program's name, which may hold anything. See proc_pid_stat(5).
  (_, some(fields)) = status.cut_last(')') else return false
  [_state, _parent, group, _session, _terminal, foreground_group, ..] =
    fields.words().list() else return false
  group == foreground_group
}

// The build gets the terminal and the descriptors that it would get from a shell, so that its
// prompts and an outer make's jobserver work.
fn launch(program: Str, arguments: [Text]) -> exec.Child {
  options = exec.Start {
    input: :inherit,
    output: :inherit,
    error: :inherit,
    group: :inherit,
    passes_inherited_fds: true,
  }

  match exec.start(exec.any_program(program, arguments), options) {
    :started(child) => child
    :not_runnable => fail CannotRun { reason: "it isn't a program" }
    :failed(cause) => fail CannotRun { reason: "{cause}" }
  }
}
