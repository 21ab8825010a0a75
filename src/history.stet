// What happened to one path during the build, and whether an edit came after its first use.
//
// An edit in place begins with an opening too, and the kernel doesn't say who opened a file or
// why. So an opening stays unexplained until what follows shows what it was for. Every opening
// is a use, except one through which the file was written before anything was read.

pub type Event =
  | opened
  | read_from
  | written
  | closed_read_only
  | closed_writable
  | created
  | replaced  // The file was removed or renamed, or another was renamed over it.

pub fn Event.changes_file(self) -> Bool { self is :written | :created | :replaced }

pub type History {
  pub readonly is_used: Bool = false,
  pub readonly was_edited: Bool = false,
  pub readonly was_edited_late: Bool = false,
  // It was open for writing after its first use. A write through a mapping has no event.
  pub readonly was_writable_late: Bool = false,
  // It had a reader whose opening wasn't reported, and so may have come before the edit.
  pub readonly had_unplaced_reader: Bool = false,
  // It was read, or closed by a reader. Any other use was an opening for writing.
  was_read: Bool = false,
  // The openings since the latest edit that are still open.
  unexplained: Size = 0,
  // The opening that the latest write went through is still open.
  has_writer: Bool = false,
  // It was read while only its writer seemed to have it open.
  was_read_while_written: Bool = false,
  // It was created, and hasn't been written or closed since.
  is_new: Bool = false,
}

pub fn History.new() -> History {
  claim result.sums_up([])

  History {}
}

pub fn History.was_opened(self) -> Bool { @is_used or @unexplained > 0 }

// An opening that's still open may be a reader's.
pub fn History.may_have_reader(self) -> Bool { @was_read or @unexplained > 0 }

pub fn History.is_suspect(self) -> Bool {
  @was_edited_late or @was_writable_late or @had_unplaced_reader
}

// A late edit followed an opening, even one that has left no other trace.
pub fn History.has_unopened_edit(self) -> Bool {
  @was_edited and not @was_edited_late and not @was_opened()
}

pub fn History.record(edit self, event: Event) {
  claim every earlier: [Event] {
    if (old self).sums_up(earlier) { @sums_up(earlier + [event]) }
  }

  self = match event {
    :opened => History { ..self, unexplained: @unexplained + 1 }
    // Assemblers and linkers read back what they've written. If this was another reader after all,
    // its close will show that.
    :read_from => if @has_writer and @unexplained == 0 {
      History { ..self, was_read_while_written: true }
    } else {
      @after_reading()
    }
    :closed_read_only => History { ..@after_reading(), unexplained: max(@unexplained - 1, 0) }
    :closed_writable => @after_writable_close()
    :written => History {
      ..@after_edit(is_late: @is_used or @handle_count() > 1),
      has_writer: @handle_count() > 0,
    }
    :created => History { ..@after_edit(is_late: @was_opened()), is_new: true }
    :replaced => @after_edit(is_late: @was_opened())
  }
}

fn History.handle_count(self) -> Int {
  @unexplained + if @has_writer { 1 } else { 0 }
}

fn History.after_edit(self, is_late: Bool) -> History {
  History {
    ..self,
    was_edited: true,
    was_edited_late: @was_edited_late or is_late,
    unexplained: 0,
    has_writer: false,
    is_new: false,
  }
}

// The kernel merges two openings in a row into one event, so a reader's can hide in the writer's.
// If nobody has opened the file since the edit, this reader had it open before. If somebody has,
// its opening could have been merged on either side of the edit. Parallel readers' openings merge
// all the time, so that's only suspect if a read came before the writer had finished.
fn History.after_reading(self) -> History {
  is_unmatched = @was_edited and @unexplained == 0
  History {
    ..self,
    is_used: true,
    was_read: true,
    was_edited_late: @was_edited_late or (is_unmatched and not @is_used),
    had_unplaced_reader: @had_unplaced_reader or (is_unmatched and @was_read_while_written),
  }
}

fn History.after_writable_close(self) -> History {
  // An opening that neither wrote nor created the file may have read it through a mapping.
  was_idle = not @has_writer and not @is_new and @unexplained > 0
  History {
    ..self,
    is_used: @is_used or was_idle,
    was_writable_late: @was_writable_late or @is_used or @handle_count() > 1,
    unexplained: if @has_writer { @unexplained } else { max(@unexplained - 1, 0) },
    has_writer: false,
    is_new: false,
  }
}

// Somebody other than a writer has finished with the file, or has opened it and started to read.
spec fn is_reading(events: [Event], at: Int) -> Bool {
  events.get(at) == :closed_read_only
    or (events.get(at) == :read_from and events.get(at - 1) == :opened)
}

spec fn is_edit(event: Event) -> Bool { event is :written | :created | :replaced }

// The file was changed after a reading. What comes later, such as an edit that undoes it, makes no
// difference.
pub spec fn has_edit_after_reading(events: [Event]) -> Bool {
  any change in 0..events.size {
    is_edit(events[change]) and any reading in 0..change { is_reading(events, reading) }
  }
}

// The file was opened again, removed or replaced straight after an opening, so that opening wasn't
// one that an edit went through alone.
spec fn is_overlap(events: [Event], at: Int) -> Bool {
  events.get(at - 1) == :opened and events.get(at) is some(:opened | :created | :replaced)
}

// An opening counts even if nothing has been read through it yet.
pub spec fn has_edit_after_overlap(events: [Event]) -> Bool {
  any change in 0..events.size {
    is_edit(events[change]) and any overlap in 0..=change { is_overlap(events, overlap) }
  }
}

// How far a file has got in a harmless life: it's saved any number of times, one save after
// another, and from then on it's only read, by any number of readers at once.
type Phase = at_rest | made | open_new | open | saving | in_use | disorderly

table next_phase(phase: Phase, event: Event) -> Phase {
  :at_rest or :made             | :replaced        => :at_rest
  :at_rest                      | :written         => :at_rest
  :at_rest                      | :created         => :made
  :at_rest                      | :opened          => :open
  :made                         | :opened          => :open_new
  :open or :open_new or :saving | :written         => :saving
  :open_new or :saving          | :closed_writable => :at_rest
  :open or :open_new or :in_use | :opened or :read_from or :closed_read_only => :in_use
  _                             | _                => :disorderly
}

spec fn phase_after(events: [Event]) -> Phase {
  last = events.last() else return :at_rest
  next_phase(phase_after(events[..events.size - 1]), last)
}

pub spec fn is_only_saved_before_use(events: [Event]) -> Bool {
  phase_after(events) is not :disorderly
}

pub spec fn is_opened_after_saves(events: [Event]) -> Bool {
  phase_after(events) is :open | :open_new | :in_use
}

pub spec fn has_edit(events: [Event]) -> Bool {
  any event in events { is_edit(event) }
}

// The file was read, or the opening before this event was neither written through nor one that
// made an empty file.
spec fn shows_use(events: [Event], at: Int) -> Bool {
  made_empty_file = events.get(at - 2) == :created and events.get(at) == :closed_writable
  events.get(at) is some(:read_from | :closed_read_only)
    or (events.get(at - 1) == :opened and events.get(at) != :written and not made_empty_file)
}

pub spec fn is_only_opened_to_write(events: [Event]) -> Bool {
  events.last() != :opened and every at in 0..events.size { not shows_use(events, at) }
}

// What a history says about the events that it has recorded, which it doesn't keep.
pub spec fn History.sums_up(self, events: [Event]) -> Bool {
  (if has_edit_after_reading(events) { @was_edited_late })
    and (if has_edit_after_overlap(events) { @is_suspect() })
    and (if is_only_saved_before_use(events) { not @is_suspect() })
    and @was_edited == has_edit(events)
    and (if @was_edited_late { @was_edited })
    and @remembers_uses(events)
    and @invents_no_use(events)
    and @fits(phase_after(events))
}

spec fn History.remembers_uses(self, events: [Event]) -> Bool {
  (if events.last() == :opened { @unexplained > 0 }) and every at in 0..events.size {
    (if is_reading(events, at) { @is_used })
      and (if is_overlap(events, at) { @is_used or @unexplained > 1 or @is_suspect() })
  }
}

spec fn History.invents_no_use(self, events: [Event]) -> Bool {
  if any at in 0..events.size { shows_use(events, at) } { return true }
  openings = if events.last() == :opened { 1 } else { 0 }
  not @is_used
    and not @was_read
    and @unexplained == openings
    and (if events.get(events.size - 1 - openings) == :created { @is_new and not @has_writer })
}

spec fn History.fits(self, phase: Phase) -> Bool {
  if phase is :disorderly { return true }
  if @was_read_while_written or @has_writer != (phase is :saving) { return false }
  match phase {
    :at_rest | :saving => not @was_opened()
    :made => not @was_opened() and @is_new
    :open_new => not @is_used and @unexplained == 1 and @is_new
    :open => not @is_used and @unexplained == 1
    else => @was_opened() and @may_have_reader()
  }
}
