// Linux's inotify, which inotify.c calls. The library's own watcher doesn't report openings.
import ./history { Event }

// An event as the kernel gives it. `name` is empty if it's about the watched folder itself.
pub data Record { watch: Int, mask: u32, name: List<u8> = [] }

// `code` is the errno, and `message` is the C library's wording of it.
pub data SystemFailure { message: Text, code: Int }

pub port Inotify {
  start() fails SystemFailure

  // Watches the entries of one folder. A folder that's already watched keeps its id.
  watch(folder: [u8]) -> Int fails SystemFailure
    require not folder.has(0)

  unwatch(id: Int)

  // Returns once there are records to take, or after this long. It takes none, so none are lost if
  // it's canceled.
  wait(max_ms: u16) within forever

  // Returns, in order, every event that happened before this call and wasn't returned already.
  take_records() -> List<Record>
}

pub type Notice =
  | file(Event)
  | metadata_changed
  | folder_arrived
  | folder_removed
  | folder_moved_away
  | watched_folder_moved
  | watch_ended
  | unmounted
  | overflowed
  | irrelevant

// The bits of a mask, from inotify(7).
pub const in_access: u32 = 0x1
pub const in_modify: u32 = 0x2
pub const in_attrib: u32 = 0x4
pub const in_close_write: u32 = 0x8
pub const in_close_nowrite: u32 = 0x10
pub const in_open: u32 = 0x20
pub const in_moved_from: u32 = 0x40
pub const in_moved_to: u32 = 0x80
pub const in_create: u32 = 0x100
pub const in_delete: u32 = 0x200
pub const in_move_self: u32 = 0x800
pub const in_unmount: u32 = 0x2000
pub const in_q_overflow: u32 = 0x4000
pub const in_ignored: u32 = 0x8000
pub const in_isdir: u32 = 0x4000_0000

// IN_Q_OVERFLOW is spelled out, so that claims don't rest on the code that they check.
pub spec fn tells_of_loss(records: [Record]) -> Bool {
  any record in records { (record.mask & 0x4000) != 0 }
}

fn Record.has(self, bits: u32) -> Bool { (@mask & bits) != 0 }

pub fn Record.notice(self) -> Notice {
  // No change to a file is passed over: IN_MODIFY, IN_MOVED_FROM, IN_MOVED_TO, IN_CREATE or
  // IN_DELETE, without IN_UNMOUNT, IN_Q_OVERFLOW, IN_IGNORED or IN_ISDIR.
  claim (result is :file(:written | :created | :replaced))
    == ((@mask & 0x3c2) != 0 and (@mask & 0x4000_e000) == 0)
  claim if @mask == 0x2 { result == :file(:written) }
  claim if @mask == 0x100 { result == :file(:created) }
  claim if @mask is 0x40 | 0x80 | 0x200 { result == :file(:replaced) }
  claim if @mask == 0x20 { result == :file(:opened) }
  claim if @mask == 0x1 { result == :file(:read_from) }
  claim if @mask == 0x8 { result == :file(:closed_writable) }
  claim if @mask == 0x10 { result == :file(:closed_read_only) }

  if @has(in_q_overflow) { return :overflowed }
  if @has(in_unmount) { return :unmounted }
  if @has(in_ignored) { return :watch_ended }
  if @has(in_isdir) {
    if @has(in_create | in_moved_to) { return :folder_arrived }
    if @has(in_moved_from) { return :folder_moved_away }
    return if @has(in_delete) { :folder_removed } else { :irrelevant }
  }

  // Truncating a set-id file sets both in_modify and in_attrib, so the order matters.
  if @has(in_modify) { return :file(:written) }
  if @has(in_create) { return :file(:created) }
  if @has(in_delete | in_moved_from | in_moved_to) { return :file(:replaced) }
  if @has(in_move_self) { return :watched_folder_moved }
  if @has(in_attrib) { return :metadata_changed }
  if @has(in_open) { return :file(:opened) }
  if @has(in_access) { return :file(:read_from) }
  if @has(in_close_write) { return :file(:closed_writable) }
  if @has(in_close_nowrite) { :file(:closed_read_only) } else { :irrelevant }
}

test "a record's mask says what happened" {
  expect Record { watch: -1, mask: in_q_overflow }.notice() == :overflowed
  expect Record { watch: 1, mask: in_modify | in_attrib }.notice() == :file(:written)
  expect Record { watch: 1, mask: in_moved_to }.notice() == :file(:replaced)
  expect Record { watch: 1, mask: in_moved_to | in_isdir }.notice() == :folder_arrived
  expect Record { watch: 1, mask: in_unmount | in_isdir }.notice() == :unmounted
  expect Record { watch: 1, mask: in_open | in_isdir }.notice() == :irrelevant
}

// A test's C code runs in a sandbox, so the scripts in test/ are what try real watches.
test "a watch that can't be set fails with the system's reason" {
  expect Inotify.watch("/no/such/folder") fails SystemFailure { .. }
}
