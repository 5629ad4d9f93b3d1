// Saves a file whose parts several cores write, in any order. It takes the steps of `io.save`,
// which can only write in order: fill a hidden file, sync it, rename it, and sync its folder.
import cores
import io
import system { Disk, FsError, OpenFile }
import tasks

// Calls `fill` with a hidden file, which replaces `path` if that returns true. Otherwise it returns
// false and leaves `path` alone. So it does for a link, a device or a path that it can't use, which
// are for `io.save` to follow or refuse.
pub fn try_save<E>(path: Path, size: Size, fill: fn(io.File) -> Bool fails E | io.Error) -> Bool
    fails E | io.Error {
  require size > 0

  name = plain_name(path) else return false
  :ok(folder) = Disk.open_to_change(:path(path)) else return false
  :ok(handle) = Disk.draft(folder, name.bytes, :writable, none) else return false
  file = io.File.of(handle, path.display())

  // Writing is quicker into space that's reserved. If the disk is full, the writes will say so.
  _ = Disk.reserve(file.handle, 0, size)
  is_saved = (fill(file) and publish(file)) catch e {
    _ = Disk.unlink(file.handle)
    fail e
  }

  if is_saved { io.sync_parent(path) } else { _ = Disk.unlink(file.handle) }
  is_saved
}

// The path's last name, if that's a regular file or nothing yet.
fn plain_name(path: Path) -> system.FileName? {
  stat = io.stat_no_follow(path) catch _ { return none }
  if path.display().ends_with("/") or (stat is some(found) and found.kind is not :file) {
    return none
  }

  path.name()
}

fn publish(file: io.File) -> Bool {
  claim before Disk.publish(_, _, _) { io.File.sync returned _ }

  file.sync()
  match Disk.publish(file.handle, false, false) {
    :done => true
    :failed(reason) => fail file.error(reason)
    else => fail file.error(:other)
  }
}

port type Progress { unfinished: Size, are_all_written: Bool = true }

fn Progress.finish(edit self, is_written: Bool) {
  @unfinished -= 1
  if not is_written { @are_all_written = false }
}

fn Progress.outcome(self) -> Bool? {
  if @unfinished == 0 { @are_all_written } else { none }
}

locked port Parts = Progress { finish, outcome }

// Writes to one file take turns, so more cores than this would only wait, and hold more buffers.
pub const most_parts = 16

// Calls `write` for each part, on a core of its own, and returns whether all of those returned
// true. Another thread keeps syncing, so that the disk works meanwhile and the last sync is short.
pub fn write_parts(
  file: io.File,
  parts: Size,
  write: concurrent fn(Size) -> Bool fails io.Error,
) -> Bool {
  require 1 <= parts <= most_parts

  if parts == 1 { return write(0) }
  finished = tasks.Notify.new()
  with Parts = Progress { unfinished: parts } {
    cores.each(parts + 1, core => {
      if core < parts {
        Parts.finish(write(core))
        finished.wake_all()
      } else {
        while not finished.wait_until(1ms, () => Parts.outcome() is not none)
            and not tasks.is_canceled() {
          file.sync()
        }
      }
    })

    Parts.outcome() == true
  }
}
