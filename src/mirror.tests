import file_details
import system { FakeDisk }
import /tests/helpers { listed }

fn disk_with_mirror() -> FakeDisk {
  var disk = FakeDisk.new()
  disk.write_file("mirror/RIPE/sets.db", "as-set: AS-A\nmembers: AS1\n")
  disk.write_file("mirror/RIPE/routes.db", "route: 10.0.0.0/24\norigin: AS1\n")
  disk.write_file("mirror/RIPE/old/routes.db", "route: 10.0.1.0/24\norigin: AS1\n")
  disk.write_file("mirror/RADB/routes.db", "route: 10.0.2.0/24\norigin: AS1\n")
  disk
}

fn filter_from_disk() -> Text {
  with Mirror = MirrorFolder.new(grants.readable("mirror")) {
    listed(load(["RIPE"]).expand("AS-A").filter)
  }
}

test "only the files directly in a named source are read"
    with Fs, Disk, FileInfo, FileControl = disk_with_mirror() {
  expect filter_from_disk() == "10.0.0.0/24"
  expect Fs.changes_tried == 0
}

test "a link can't lead out of the mirror"
    with Fs, Disk, FileInfo, FileControl = disk_with_mirror() {
  Fs.write_file("elsewhere.db", "route: 192.0.2.0/24\norigin: AS1\n")
  file_details.make_symlink("/here/elsewhere.db", "mirror/RIPE/link.db")
  expect filter_from_disk() fails LoadError.unreadable(io.Error { reason: :denied, .. })
}

test "a link to a dump in the mirror is read, and a broken one fails the load"
    with Fs, Disk, FileInfo, FileControl = disk_with_mirror() {
  file_details.make_symlink("old/routes.db", "mirror/RIPE/link.db")
  expect filter_from_disk() == "10.0.0.0/23^24-24"
  file_details.make_symlink("old/gone.db", "mirror/RIPE/broken.db")
  expect filter_from_disk() fails LoadError.unreadable(io.Error { reason: :missing, .. })
}

test "a link into another source's folder is a dump of this source"
    with Fs, Disk, FileInfo, FileControl = disk_with_mirror() {
  file_details.make_symlink("../RADB/routes.db", "mirror/RIPE/link.db")
  expect filter_from_disk() == "10.0.0.0/24 10.0.2.0/24"
}

test "a dump that stops in the middle of a line fails the load"
    with Fs, Disk, FileInfo, FileControl = disk_with_mirror() {
  // The whole line was `members: AS10`, and AS1 is someone else.
  Fs.write_file("mirror/RIPE/sets.db", "as-set: AS-A\nmembers: AS1")
  expect filter_from_disk() fails LoadError.cut_short("RIPE/sets.db")
}

test "a dump that ends with EOF needs no line break after it"
    with Fs, Disk, FileInfo, FileControl = disk_with_mirror() {
  Fs.write_file("mirror/RIPE/sets.db", "as-set: AS-A\nmembers: AS1\n\nEOF")
  expect filter_from_disk() == "10.0.0.0/24"
}

test "a dump that the disk lists but can't find fails the load"
    with Fs, Disk, FileInfo, FileControl = disk_with_mirror() {
  Fs.list.answer_next(:ok(["lost.db", "old", "routes.db", "sets.db"]))
  expect filter_from_disk() fails LoadError.unreadable(io.Error {
    path: "RIPE/lost.db",
    reason: :missing,
    ..,
  })
}

test "a hidden file may vanish once it's listed, as it does when a transfer ends"
    with Fs, Disk, FileInfo, FileControl = disk_with_mirror() {
  Fs.list.answer_next(:ok([".routes.db.Xq3f", "old", "routes.db", "sets.db"]))
  expect filter_from_disk() == "10.0.0.0/24"
}

test "a failing disk gives the whole filter or none"
    with Fs, Disk, FileInfo, FileControl = disk_with_mirror() {
  simulate(() => {
    entries = filter_from_disk() catch LoadError(_) { return }
    expect entries == "10.0.0.0/24"
  })
}
