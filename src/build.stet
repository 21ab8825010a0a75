// Runs the user's build command, and keeps the watcher up to date until it ends.
import exec
import tasks
import ./inotify { Inotify }
import ./watcher { Watcher }

pub type Ending = exited(Int) | killed(Int)

pub data CannotRun { reason: Text }

pub fn follow(edit watcher: Watcher, program: Str, arguments: [Text]) -> Ending {
  child = launch(program, arguments)
  loop {
    (_, status) = tasks.race(() => { _ = Inotify.wait() }, () => exec.wait_for_end(child))

    // This comes after the build is seen to end too, so that its last events are counted.
    watcher.catch_up()
    match status {
      :exited(code) => return :exited(code)
      :killed(signal) => return :killed(signal)
      :timed_out => {}
      :gone => panic("nothing else waits for the build")
    }
  }
}

// The build gets the terminal and the descriptors that it would get from a shell, so that its
// prompts and an outer make's jobserver work.
fn launch(program: Str, arguments: [Text]) -> exec.Child {
  options = exec.Start {
    input: :inherit,
    output: :inherit,
    error: :inherit,
    group: :inherit,
    passes_inherited_fds: true,
  }

  match exec.start(exec.any_program(program, arguments), options) {
    :started(child) => child
    :not_runnable => fail CannotRun { reason: "it isn't a program" }
    :failed(cause) => fail CannotRun { reason: "{cause}" }
  }
}
