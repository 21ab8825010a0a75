// Finds a command's processes in /proc, and signals them.
//
// The command stays in this program's process group, so that the terminal treats the two as one
// job. That group can't be signaled as a whole, since it may hold the caller too.
import exec
import io
import tasks
import unix { ProcessControl, SignalKind }

// A start time and a process ID. It names one process even if the ID is reused, and a later
// process has a greater one.
type Identity = (Int, Int)

data Status { pid: Int, parent: Int, session: Int, start_time: Int, is_in_foreground: Bool = false }

fn Status.identity(self) -> Identity { (@start_time, @pid) }

// Returns none if the process has gone, or this user can't see it.
fn status_of(name: Str) -> Status? {
  line = io.read("/proc/{name}/stat") catch _ { return none }

  // These follow the program's name, which may hold anything. See proc_pid_stat(5).
  fields = (try line.cut_last(')').1).words().list()
  [_state, parent, group, session, _terminal, foreground_group, ..] = fields else return none
  Status {
    pid: try line.cut(' ').0.to_int(),
    parent: try parent.to_int(),
    session: try session.to_int(),
    start_time: try fields.get(19)?.to_int(),
    is_in_foreground: group == foreground_group,
  }
}

fn all_processes() -> List<Status> {
  names = io.list_names("/proc") catch _ { return [] }
  names.filter(name => name.to_int() is not none).filter_map(name => status_of(name))
}

// A terminal signals its foreground job, wherever that job's streams lead. This is false if there's
// no telling, since a second signal is better than none.
pub fn is_in_foreground() -> Bool { status_of("self")?.is_in_foreground == true }

// Makes this program the parent of any process that a command orphans, so that it can still be
// found. Where that fails, such a process just isn't signaled.
pub fn adopt_orphans() { _ = Exec.adopt_orphans() }

// Until this is called, an adopted process that has ended seems to the build to be running.
pub fn reap_orphans() {
  while Exec.reap() is :exited(_, _) | :killed(_, _) {}
}

pub type Job {
  // The process that this program started.
  first: Status?,
  last_signal: SignalKind? = none,
  signaled: Set<Identity> = Set(),
}

pub fn Job.of(child: exec.Child) -> Job { Job { first: status_of("{Exec.pid(child)}") } }

pub fn Job.signal(edit self, child: exec.Child, signal: SignalKind) {
  members = @members()
  if Exec.signal(child, signal, false) is :failed(cause) {
    Log.line("holdstill: can't signal the build: {cause}")
  }

  @send(members.filter(member => member.pid != @first?.pid), signal)
  @last_signal = signal
}

// A command that ignores the signal mustn't hold back the report for good.
const max_cleanup_time = 3s

// A shell dies of a signal at once, so this waits for its commands. Call it once the child has
// ended.
pub fn Job.wait_for_signaled(edit self) {
  signal = @last_signal else return
  deadline = Clock.monotonic() + max_cleanup_time
  loop {
    reap_orphans()
    members = @members()

    // These were started just as the signal was sent, and their parents have since died of it.
    missed = members.filter(
      member => member.parent == @first?.parent and not @signaled.has(member.identity())
    )
    @send(with_descendants(members, missed), signal)
    if members.is_empty() or Clock.monotonic() >= deadline { return }
    if tasks.sleep(10ms) is not :woke { return }
  }
}

fn Job.send(edit self, members: [Status], signal: SignalKind) {
  // Parents go first, or a shell would take its command's death for the cue to run the next.
  for member in members.sorted_by(each => each.identity()) {
    @signaled.add(member.identity())
    sent = ProcessControl.signal_exact(member.pid, member.start_time, signal)
    if sent is :failed(cause) and cause is not :missing {
      Log.line("holdstill: can't signal the build's process {member.pid}: {cause}")
    }
  }
}

fn Job.members(self) -> List<Status> {
  (some(own), some(first)) = (status_of("self"), @first) else return []
  if first.parent != own.pid { return [] }  // /proc is that of another container.

  processes = all_processes()
  with_descendants(processes, processes.filter(process => {
    // An older orphan isn't this command's, and one in a session of its own has become a server.
    is_orphan = process.parent == own.pid
      and process.session == own.session
      and process.identity() > first.identity()
    is_orphan or process.identity() == first.identity() or @signaled.has(process.identity())
  }))
}

fn with_descendants(processes: [Status], ancestors: [Status]) -> List<Status> {
  var found = Set.of(ancestors), pending = copy ancestors
  while pending.pop() is some(ancestor) {
    for process in processes {
      if process.parent == ancestor.pid and found.add(process) { pending.push(process) }
    }
  }

  found.keys()
}
