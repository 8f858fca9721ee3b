// Saves a file in the steps that `io.save` takes, but lets several cores write it, with no copying.
import io
import system { FsError }

// A link, a device or a folder's name is left to `io.save_with`, which follows or refuses it.
pub fn can_save(path: Path) -> Bool {
  name = path.name() else return false
  text = path.display()
  is_device =
    text.starts_with("/sys/") or (text.starts_with("/dev/") and not text.starts_with("/dev/shm/"))
  text.ends_with("{name}") and not is_device and (io.stat_no_follow(path)?.kind else :file) is :file
}

// `path` gets all that `fill` writes, durably, or else it keeps its old contents.
pub fn save<E>(path: Path, fill: fn(io.File) fails E | io.Error) {
  // If `fill` saves another file, that save answers for its own draft.
  claim before Disk.publish(published, _, _) {
    any io.File.sync(synced) returned _ { synced.handle == published }
  } except [save]

  name = path.name() else fail io.error(path, :invalid)
  folder = match Disk.open_to_change(:path(path)) {
    :ok(handle) => io.File.of(handle, path.display())
    :failed(reason) => fail io.error(path, reason)
  }

  draft = match Disk.draft(folder.handle, name.bytes, :writable, none) {
    :ok(handle) => io.File.of(handle, path.display())
    :failed(reason) => fail io.error(path, reason)
  }

  {
    fill(draft)
    draft.sync()
    match Disk.publish(draft.handle, false, false) {
      :done => {}
      :failed(reason) => fail draft.error(reason)
      else => fail draft.error(:other)
    }
  } catch failure {
    _ = Disk.unlink(draft.handle)  // If this fails too, the next save removes the draft.
    fail failure
  }

  // Some disks can't sync a folder.
  folder.sync() catch io.Error { reason: :invalid | :unsupported, .. } {}
}
