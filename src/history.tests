fn replay(events: [Event]) -> History {
  var history = History.new()
  for event in events { history.record(event) }
  history
}

const compile: List<Event> = [:opened, :read_from, :closed_read_only]
const save: List<Event> = [:opened, :written, :written, :closed_writable]

test "saves before the first use are harmless" {
  history = replay(save + save + [:replaced] + compile + compile)
  expect history.was_edited and history.is_used and not history.is_suspect()
}

test "an edit after the first use is late, even if it's reverted and used again" {
  expect replay(compile + save).was_edited_late
  expect replay(compile + save + save + compile).was_edited_late
  expect replay(compile + [:replaced]).was_edited_late
}

test "an opening counts before anything is read through it" {
  expect replay([:opened] + save).was_edited_late
  expect replay([:opened, :replaced]).was_edited_late
}

test "a reader whose opening was merged with the writer's is found when it reads" {
  expect replay(save + [:read_from]).was_edited_late
  overlap: List<Event> = [:opened, :written, :read_from, :written, :closed_writable]
  expect replay(overlap + compile + [:closed_read_only]).had_unplaced_reader
}

test "parallel readers whose openings were merged don't make an early edit suspect" {
  expect not replay(save + compile + [:read_from, :closed_read_only]).is_suspect()
}

test "an opening for writing after the first use is suspect, though no write is seen" {
  history = replay(compile + [:opened, :closed_writable])
  expect history.was_writable_late and not history.was_edited_late
}

test "a writer that reads back its own work hasn't used the file" {
  link: List<Event> = [:created, :opened, :written, :read_from, :written, :closed_writable]
  expect not replay(link + compile).is_suspect()
  expect replay(link + [:closed_read_only]).was_edited_late
}

test "a process that reads a file and then writes it has used it first" {
  expect replay([:opened, :read_from, :written, :closed_writable]).was_edited_late
}

test "an editor's empty probe file isn't a use" {
  expect not replay([:created, :opened, :closed_writable, :replaced]).is_suspect()
}

// The model knows what the kernel doesn't report: which process each event came from.
type Process = first | second | third

type Step =
  | start_reading(Process)
  | start_writing(Process)
  | work(Process)
  | read_back(Process)
  | finish(Process)

data Run {
  events: List<Event> = [],
  // A write came after some reader's opening.
  is_mixed: Bool = false,
  // A write came after some reader had read or closed the file.
  saw_old_bytes: Bool = false,
  reader_count: Int = 0,
  // No writer overlapped another process or came after a reader.
  is_orderly: Bool = true,
}

// A writer truncates the file as it opens it. A reader that never works has mapped the file.
fn run_model(steps: [Step]) -> Run {
  var run = Run {}, is_writer = Map<Process, Bool>(), has_been_read = false
  for step in steps + Process.all.map(process => Step.finish(process)) {
    match step {
      :start_reading(process) => if not is_writer.has(process) {
        if is_writer.any((_, writes) => writes) { run.is_orderly = false }
        is_writer[process] = false
        run.reader_count += 1
        run.events.push(:opened)
      }
      :start_writing(process) => if not is_writer.has(process) {
        if run.reader_count > 0 or not is_writer.is_empty() { run.is_orderly = false }
        is_writer[process] = true
        if run.reader_count > 0 { run.is_mixed = true }
        if has_been_read { run.saw_old_bytes = true }
        run.events.extend([:opened, :written])
      }
      :work(process) => if is_writer.get(process) is some(writes) {
        if writes and run.reader_count > 0 { run.is_mixed = true }
        if writes and has_been_read { run.saw_old_bytes = true }
        if not writes { has_been_read = true }
        run.events.push(if writes { :written } else { :read_from })
      }
      :read_back(process) => if is_writer.get(process) == true { run.events.push(:read_from) }
      :finish(process) => if is_writer.swap_remove(process) is some(writes) {
        if not writes { has_been_read = true }
        run.events.push(if writes { :closed_writable } else { :closed_read_only })
      }
    }
  }

  run
}

test "agrees with a model that knows who did what" (steps: List<Step>) {
  run = run_model(steps)
  history = replay(run.events)
  if run.is_mixed { expect history.was_edited_late }
  if run.is_orderly { expect not history.is_suspect() }
}

test "merged openings neither hide a write that followed a reading, nor invent one" (
  steps: List<Step>,
) {
  run = run_model(steps)
  var merged = List<Event>()
  for event in run.events {
    if not (event is :opened and merged.last() == :opened) { merged.push(event) }
  }

  history = replay(merged)
  if run.saw_old_bytes or (run.is_mixed and run.reader_count == 1) { expect history.is_suspect() }
  if run.is_orderly { expect not history.was_edited_late }

  // A writer's reading back looks just like a hidden reader's read, so it may leave a doubt.
  if run.is_orderly and not steps.any(step => step is :read_back(_)) {
    expect not history.is_suspect()
  }
}

test "the usual ways to save a file, and then to read it, count as a harmless life" {
  first_save: List<Event> = [:created] + save
  empty_save: List<Event> = [:created, :opened, :closed_writable]
  in_parallel: List<Event> = [:opened, :opened, :read_from, :closed_read_only, :closed_read_only]
  var phase = Phase.at_rest
  for event in first_save + [:replaced] + empty_save + save + [:written] + in_parallel + compile {
    phase = next_phase(phase, event)
  }

  expect phase == :in_use
}
