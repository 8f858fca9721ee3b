// Keeps a copy of the file that a run is about to replace.
import file_details
import io
import ./drafts

// Gives `path` the bytes and the permissions of `original`, durably, or else leaves it as it was.
// `io.copy_file` wouldn't do, since it leaves a file with the permissions that it had.
pub fn copy_to(original: io.File, path: Path) {
  target = file_details.resolve_link(path)
  if not drafts.can_save(target) { fail io.error(path, :not_file) }

  drafts.save(target, draft => {
    // These come first, so that the wages are never in a file that more people may read.
    if not file_details.copy_permissions(original, draft) { fail draft.error(:denied) }
    original.fail_if_changed(() => original.read_with(chunk => draft.add(chunk)))
  })
}
