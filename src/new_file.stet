// Saves a file that's too large for `io.save_new`, which needs all of it in memory.
import file_changes
import io
import system { Disk }

// Like `io.save_with`, but the step that gives the file its name fails if that's taken. It fails
// with `busy` if another save of that name is under way.
pub fn save_with<E>(path: Path, fill: fn(fn([u8]) fails io.Error) fails E | io.Error) {
  if path.display().ends_with("/") { fail io.error(path, :invalid) }
  name = path.name() else fail io.error(path, :invalid)
  folder = match Disk.open_to_change(:path(path)) {
    :ok(opened) => opened
    :failed(reason) => fail io.error(path, reason)
  }

  draft = match Disk.draft(folder, name.bytes, :nothing, none) {
    :ok(opened) => io.File.of(opened, "{path}")
    :failed(reason) => fail io.error(path, reason)
  }

  fill_and_publish(draft, fill) catch e {
    _ = Disk.unlink(draft.handle)  // If this fails too, the next save of the name removes it.
    fail e
  }

  io.sync_parent(path)
}

fn fill_and_publish<E>(draft: io.File, fill: fn(fn([u8]) fails io.Error) fails E | io.Error) {
  file_changes.write_from(draft, 0, (edit writer) => fill(piece => writer.add(piece)))
  draft.sync()
  match Disk.publish(draft.handle, even_if_canceled: false, stays_open: false) {
    :done => {}
    :failed(reason) => fail draft.error(reason)
    :timed_out => fail draft.error(:busy)
    :canceled => fail draft.error(:canceled)
    :malformed => fail draft.error(:other)
  }
}
