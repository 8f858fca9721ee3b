// Keeps a copy of the file that a run is about to replace.
import cli
import file_details
import io
import ./drafts { Place }
import ./inputs { Inputs }

// The clerk has asked for the old file to be kept as `file`, which mustn't be one of the inputs.
pub data Request { file: cli.File, inputs: Inputs }

pub data CantKeep { file: cli.File, reason: Text }

// The file that would be replaced isn't the one that OUT led to when that was opened to be kept.
pub data OutChanged {}

// Copies the file that `out` leads to, which is about to be replaced at `place`. Returns that file,
// which has to stay open until it's replaced to hold this run's turn, or none if there's none.
pub fn keep(request: Request, out: Path, place: Place) -> io.File? {
  // It succeeds only if there's no old file, or that file has been copied to FILE.
  claim if succeeds {
    any open_in_turn(opened) returned found {
      opened == out
        and (found is none or any copy_to(original, kept, _) returned _ {
          found?.handle == original.handle and kept == request.file.path()
        })
    }
  }

  // And the last look at the new file's place found that very file there, or else nothing.
  claim if succeeds {
    any open_in_turn returned found {
      last check_place(_, expected) returned _ and match found {
        none => expected is none
        some(original) => any io.File.stat(opened_file) returned stat {
          opened_file.handle == original.handle and expected == stat
        }
      }
    }
  }

  // The copy isn't made over the old file itself.
  claim before copy_to(_, kept, _) { io.is_same_file(out, kept) returned false }

  found = open_in_turn(out)
  stat = if found is some(opened) { opened.stat() } else { none }

  // OUT's links and folders may have changed while the payroll was being converted.
  check_place(place, stat)
  original = try take found

  file = request.file
  {
    if request.inputs.has(file.path()) { fail CantKeep { file, reason: "it's one of the inputs" } }
    if io.is_same_file(out, file.path()) { fail CantKeep { file, reason: "it's OUT itself" } }

    // The old file may be replaced while it's being copied, and then FILE mustn't change.
    copy_to(original, file.path(), () => check_place(place, stat))
  } catch io.Error(e) {
    fail CantKeep {
      file,
      reason: if e.reason is :not_file { "it isn't a regular file" } else { "{e}" },
    }
  }

  // Or it may be replaced while FILE is being renamed and synced, and then OUT mustn't change.
  check_place(place, stat)
  original
}

// Fails unless the new file would replace just what's expected.
fn check_place(place: Place, expected: io.Stat?) {
  claim if succeeds { last Place.stat returned seen and seen == expected }

  if place.stat() != expected { fail OutChanged {} }
}

// Opens the regular file that `path` leads to, if there is one. Until that's closed, other runs
// wait here, and then get the file that has replaced it. Otherwise two could keep the same file,
// and the first one's output would be lost.
fn open_in_turn(path: Path) -> io.File? {
  while io.stat(path)?.kind == :file {
    // A file that's opened this way can be locked, but its bytes can't be written.
    file = match Disk.open(:path(path), :manage, :default) {
      :ok(handle) => io.File.of(handle, path.display())
      :failed(reason) => fail io.error(path, reason)
    }

    // Some disks refuse locks, in various ways. The old file is still kept there.
    file.lock() catch io.Error(_) {}
    if io.stat(path) is some(now) and now.is_same_file(file.stat()) { return file }
  }

  none
}

// Gives `path` the bytes and the permissions of `original`, durably, or else leaves it as it was.
// `io.copy_file` wouldn't do, since it leaves a file with the permissions that it had.
// `last_step` runs once the copy is whole, and can still stop it.
pub fn copy_to<E>(original: io.File, path: Path, last_step: fn() fails E | io.Error) {
  target = file_details.resolve_link(path)
  if not drafts.is_plain(target) { fail io.error(path, :not_file) }

  draft = drafts.write(target, :private, file => {
    // These come first, so that the wages are never in a file that more people may read.
    copy_permissions(original, file)
    original.fail_if_changed(() => original.read_with(chunk => file.add(chunk)))
  })

  draft.publish(_ => last_step())
}

fn copy_permissions(original: io.File, draft: io.File) {
  if not file_details.copy_permissions(original, draft) { fail draft.error(:denied) }

  // Some disks give every file the same mode, and don't say so.
  extra = file_details.metadata_of(draft).mode & ~file_details.metadata_of(original).mode
  if (extra & 0o066) != 0 {
    fail io.Error { path: "{draft.name} (its disk would open it to more people)", reason: :denied }
  }
}
