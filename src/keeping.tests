import system { FakeDisk }

with Fs, Disk, FileInfo, FileControl = FakeDisk.new()

fn permissions(path: Path) -> (Int, Int) {
  metadata = file_details.metadata(path, true) else panic("the file is there")
  (metadata.mode, metadata.group)
}

test "the copy has exactly the original's bytes, in place of any others" (
  contents: List<u8>,
  earlier: List<u8>?,
) {
  io.save("out", contents)
  if earlier is some(bytes) { io.save("sent", bytes) }
  copy_to(io.open("out"), "sent", () => {})
  expect io.read("sent") == contents
  expect io.read("out") == contents
}

test "a copy that takes many reads has exactly the original's bytes" {
  contents = List.filled_by(600_001, at => u8(at % 251))
  io.save("out", contents)
  copy_to(io.open("out"), "sent", () => {})
  expect io.read("sent") == contents
}

test "the copy has the original's permissions, whatever the umask or the file that it replaces" {
  mode = each(0o600, 0o640, 0o666, 0o755)
  io.save("out", "last week")
  file_details.chown("out", none, 7)
  file_details.chmod("out", mode)
  if each(true, false) { io.save("sent", "last year") }

  copy_to(io.open("out"), "sent", () => {})
  expect permissions("sent") == (mode, 7)
}

test "a link is followed, even to a file that isn't there yet, and stays" {
  io.save("out", "last week")
  if each(true, false) { io.save("sent", "last year") }
  file_details.make_symlink("sent", "link")

  copy_to(io.open("out"), "link", () => {})
  expect io.read_text("sent") == "last week"
  expect file_details.link_target("link") == "sent".bytes
}

test "what can't hold a copy is refused, and nothing is left behind" {
  io.save("out", "last week")
  io.make_folders("folder")
  file_details.make_symlink("/dev/null", "null")
  io.save("sealed", "last year")
  file_details.chmod("sealed", 0o444)

  path: Path = each("nowhere/sent", "folder", "new/", "/dev/null", "null", "sealed")
  expect copy_to(io.open("out"), path, () => {}) fails io.Error { .. }
  expect io.list_names(".") == ["folder", "null", "out", "sealed"]
  expect io.read_text("sealed") == "last year"
}

test "a file that's read-only is refused even if the system can't be asked about it" {
  io.save("out", "last week")
  io.save("sent", "last year")
  file_details.chmod("sent", 0o444)
  FileControl.check_write_access_in.answer_next(:unsupported)
  expect copy_to(io.open("out"), "sent", () => {}) fails io.Error { reason: :denied, .. }

  FileControl.check_write_access_in.answer_next(:unsupported)
  copy_to(io.open("out"), "new", () => {})
  expect (io.read_text("sent"), io.read_text("new")) == ("last year", "last week")
}

test "a disk that fills up leaves the earlier copy" {
  io.save("out", "last week".repeat(1000))
  io.save("sent", "last year")
  Fs.free_bytes = 100
  expect copy_to(io.open("out"), "sent", () => {}) fails io.Error { reason: :full, .. }
  expect io.read_text("sent") == "last year"
  expect io.list_names(".") == ["out", "sent"]
}

test "only a regular file is opened to be kept, even on a disk with no locks" {
  Fs.has_flock = each(true, false)
  io.save("out", "last week")
  file_details.make_symlink("out", "link")
  file_details.make_symlink("new", "dangling")

  expect open_in_turn(each("out", "link")) is some(file) and file.read_all() == "last week".bytes
  expect open_in_turn(each("new", "dangling", "/dev/null")) is none
}

test "a disk that gives every file the same permissions can hold a copy" {
  Fs.fixed_mode = 0o755
  Fs.user = each(0, 1000)
  io.save("/tmp/out", "last week")
  copy_to(io.open("/tmp/out"), "/tmp/sent", () => {})
  expect io.read_text("/tmp/sent") == "last week"
}

test "a disk whose fixed permissions would open the copy to more people is refused" {
  io.save("out", "last week")
  io.save("sent", "last year")
  file_details.chmod("out", 0o640)
  Fs.fixed_mode = each(0o644, 0o660, 0o777)
  expect copy_to(io.open("out"), "sent", () => {}) fails io.Error { reason: :denied, .. }
  expect io.read_text("sent") == "last year"
  expect io.list_names(".") == ["out", "sent"]
}
