// Saves a file in the steps that `io.save` takes, but lets several cores write it, with no copying,
// and can say which file it's about to replace.
import file_details
import io
import system { FileName, FsError, Overwrite }

// The permissions that a draft starts with. Whoever opens it then can read all that it ever gets.
pub table Access | overwrite: Overwrite | mode: Int? {
  inherited      | :writable            | none  // Those of the file that it replaces, or of any new file.
  private        | :any_file            | 0o600
}

// Where a draft will go. Its folder is open, so this is the same place whatever becomes of the
// links and the folders that led to it.
pub type Place { folder: io.File, path: Path }

// What's there now. A link isn't followed, since the draft would replace the link itself.
pub fn Place.stat(self) -> io.Stat? {
  match Fs.stat_path(:in_parent(@folder.handle.id(), @path)) {
    :ok(found) => found
    :failed(:missing) => none
    :failed(reason) => fail io.error(@path, reason)
  }
}

// A private draft takes nothing from the file that it replaces, so the system doesn't look at
// whether that may be written.
fn Place.check_writable(self, name: FileName) {
  match FileControl.check_write_access_in(@folder.handle, name.bytes, true) {
    :done => {}
    :failed(reason) => fail io.error(@path, reason)
    :unsupported => if file_details.metadata(@path, false) is some(found)
        and (found.mode & 0o200) == 0 {
      fail io.error(@path, :denied)
    }
  }
}

// Whether `path` names a regular file or a new one, and not a link, a device or a folder.
pub fn is_plain(path: Path) -> Bool {
  file_name(path) is not none
    and not is_device(path)
    and (io.stat_no_follow(path)?.kind else :file) is :file
}

// It's none for a path such as "new/", which can only be a folder's.
fn file_name(path: Path) -> FileName? {
  name = try path.name()
  if path.display().ends_with("{name}") { name } else { none }
}

fn is_device(path: Path) -> Bool {
  text = path.display()
  text.starts_with("/sys/") or (text.starts_with("/dev/") and not text.starts_with("/dev/shm/"))
}

// A whole new file that's on the disk under a hidden name.
pub unique type Draft { file: io.File, place: Place } must finish

// Makes a draft for the file that `to` leads to, with all that `fill` writes. If this fails,
// there's no draft.
pub fn write<E>(to: Path, access: Access, fill: fn(io.File) fails E | io.Error) -> Draft {
  path = file_details.resolve_link(to) catch io.Error { reason: :denied, .. } {
    fail io.Error {
      path: "{to.display()} (it's a link that this program can't follow)",
      reason: :denied,
    }
  }

  name = file_name(path) else fail io.error(path, :invalid)
  if is_device(path) {
    fail io.Error { path: "{path.display()} (it's a pipe or a device)", reason: :invalid }
  }

  place = match Disk.open_to_change(:path(path)) {
    :ok(handle) => Place { folder: io.File.of(handle, path.display()), path }
    :failed(reason) => fail io.error(path, reason)
  }

  if access is :private { place.check_writable(name) }
  file = match Disk.draft(place.folder.handle, name.bytes, access.overwrite, access.mode) {
    :ok(handle) => io.File.of(handle, path.display())
    :failed(reason) => fail io.error(path, reason)
  }

  discard_on_failure(file, () => {
    fill(file)
    file.sync()
  })

  Draft { file, place }
}

// The file that the draft is for gets all of it, durably, or else keeps its old contents.
// `last_step` runs just before it's replaced, and can still stop that.
pub fn Draft.publish<E>(take self, last_step: fn(Place) fails E | io.Error) {
  Draft { file, place } = take self
  discard_on_failure(file, () => {
    last_step(place)
    match Disk.publish(file.handle, false, false) {
      :done => {}
      :failed(reason) => fail file.error(reason)
      else => fail file.error(:other)
    }
  })

  // Some disks can't sync a folder.
  place.folder.sync() catch io.Error { reason: :invalid | :unsupported, .. } {}
}

fn discard_on_failure<E>(draft: io.File, work: fn() fails E | io.Error) {
  work() catch failure {
    _ = Disk.unlink(draft.handle)  // If this fails too, a later save may remove the draft.
    fail failure
  }
}
