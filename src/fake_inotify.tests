// Stands in for the kernel, where a test needs a watch to fail or to come too late.
import sim
import ./inotify { Inotify, Record, SystemFailure }
import ./places

// Values of errno, for `refusals`.
pub const enoent = 2
pub const eacces = 13
pub const enotdir = 20
pub const enospc = 28

pub shared type FakeInotify {
  pub ids: Map<Text, Int> = Map(),
  // The errno that watching each of these folders fails with.
  pub refusals: Map<Text, Int> = Map(),
  pub records: List<Record> = [],
  pub last_id: Int = 0,
}

pub FakeInotify is Inotify {
  fn start(self) {}

  fn watch(edit self, folder: [u8]) -> Int fails SystemFailure {
    path = folder.utf8_lossy()
    if @refusals.get(path) is some(code) { fail SystemFailure { message: "refused", code } }
    if folder.size >= 4096 {
      fail SystemFailure { message: "File name too long", code: 36 }
    }

    @last_id += 1
    @ids.get_or_insert(path, @last_id)
  }

  fn unwatch(edit self, id: Int) { @ids.retain((_, each_id) => each_id != id) }

  fn wait(self, max_ms: u16) -> Inotify.wait {
    Sim.delay(max_ms)
    :ok
  }

  fn take_records(edit self) -> List<Record> { replace(edit @records, []) }
}

// Queues an event for each mask, if the path's folder is watched.
pub fn FakeInotify.send(edit self, path: Str, masks: [u32]) {
  (folder, name) = places.split(path)
  watch = @ids.get(folder) else return
  for mask in masks { @records.push(Record { watch, mask, name: name.bytes }) }
}
