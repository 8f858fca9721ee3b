// Keeps a copy of the file that a run is about to replace.
import file_details
import io
import ./drafts

// Opens the regular file that `path` leads to, if there is one. Until that's closed, other runs
// wait here, and then get the file that has replaced it. Otherwise two could keep the same file,
// and the first one's output would be lost.
pub fn open_in_turn(path: Path) -> io.File? {
  while io.stat(path)?.kind == :file {
    // A file that's opened this way can be locked, but its bytes can't be written.
    file = match Disk.open(:path(path), :manage, :default) {
      :ok(handle) => io.File.of(handle, path.display())
      :failed(reason) => fail io.error(path, reason)
    }

    // Some disks refuse locks, in various ways. The old file is still kept there.
    file.lock() catch io.Error(_) {}
    if io.stat(path) is some(now) and now.is_same_file(file.stat()) { return file }
  }

  none
}

// Gives `path` the bytes and the permissions of `original`, durably, or else leaves it as it was.
// `io.copy_file` wouldn't do, since it leaves a file with the permissions that it had.
// `last_step` runs once the copy is whole, and can still stop it.
pub fn copy_to<E>(original: io.File, path: Path, last_step: fn() fails E | io.Error) {
  target = file_details.resolve_link(path)
  if not drafts.is_plain(target) { fail io.error(path, :not_file) }

  drafts.save(
    target,
    :private,
    draft => {
      // These come first, so that the wages are never in a file that more people may read.
      copy_permissions(original, draft)
      original.fail_if_changed(() => original.read_with(chunk => draft.add(chunk)))
    },
    _ => last_step(),
  )
}

fn copy_permissions(original: io.File, draft: io.File) {
  if not file_details.copy_permissions(original, draft) { fail draft.error(:denied) }

  // Some disks give every file the same mode, and don't say so.
  extra = file_details.metadata_of(draft).mode & ~file_details.metadata_of(original).mode
  if (extra & 0o066) != 0 {
    fail io.Error { path: "{draft.name} (its disk would open it to more people)", reason: :denied }
  }
}
