import file_details
import system { FakeDisk }
import /tests/helpers { failure_of, listed, put_dump, skipped }

with prefixfilter

test "a set can be in one file or source, and its routes in others" {
  Mirror.add_set("RIPE", "AS-A", ["AS1"])
  Mirror.put("RIPE", "ripe.db.route", "route: 10.0.0.0/24\norigin: AS1\n")
  Mirror.add_route("RADB", "2001:db8::/32", "AS1")
  expect listed(load(["RIPE", "RADB"]).expand("AS-A").filter) == "10.0.0.0/24 2001:db8::/32"
  expect listed(load(["RIPE"]).expand("AS-A").filter) == "10.0.0.0/24"
}

test "hidden files and serial numbers aren't read" {
  Mirror.add_set("RIPE", "AS-A", [])
  Mirror.put("RIPE", each(".ripe.db.Xq3f", "RIPE.CURRENTSERIAL"), "12345")
  expect load(["RIPE"]) succeeds
  expect Mirror.read.calls.size == 1
}

test "every dump of a source is read" {
  Mirror.add_set("RIPE", "AS-A", ["AS1"])
  for index in 0..16 {
    Mirror.put("RIPE", "{index}.db", "route: 10.0.{index}.0/24\norigin: AS1\n")
  }

  expect listed(load(["RIPE"]).expand("AS-A").filter) == "10.0.0.0/20^24-24"
}

test "a source is one folder of the mirror" {
  name = each("", ".", "..", "../secrets", "/etc", "RIPE/old")
  expect load([name]) fails :bad_source_name(_)
  expect Mirror.list never called
}

test "a source that's absent or empty fails the load" {
  Mirror.add_set("RIPE", "AS-A", [])
  expect load([]) fails :no_sources
  expect load(["RIPE", "RADB"]) fails :unreadable(io.Error { path: "RADB", reason: :missing, .. })
  Mirror.put("RADB", "RADB.CURRENTSERIAL", "1")
  expect load(["RIPE", "RADB"]) fails :empty("RADB")
  Mirror.put("RADB", "radb.db", "")
  expect load(["RIPE", "RADB"]) fails :empty("RADB/radb.db")
}

test "the first source that has a fault gives the failure" {
  put_dump("RIPE", "# ok")
  expect failure_of(() => load([])) == "no sources were named"
  expect failure_of(() => load(["RIPE", "ARIN", "a/b"]))
    == "can't read ARIN: no such file or folder"
  expect failure_of(() => load(["RIPE", "a/b", "ARIN"])) == "a/b isn't the name of one folder"
  put_dump("RIPE", "stray")
  expect failure_of(() => load(["RIPE", "a/b", "ARIN"])) == "RIPE/a.db:1 isn't RPSL text"
}

test "a source that can't be listed fails the load" {
  Mirror.add_set("RIPE", "AS-A", [])
  Mirror.list.answer_next(each(:failed(:denied), :timed_out, :canceled, :malformed))
  expect load(["RIPE"]) fails :unreadable(io.Error { path: "RIPE", .. })
}

test "a file that can't be read fails the load" {
  Mirror.add_set("RIPE", "AS-A", [])
  Mirror.read.answer_next(each(:failed(:denied), :timed_out, :canceled, :malformed))
  expect load(["RIPE"]) fails :unreadable(io.Error { path: "RIPE/objects.db", .. })
}

test "malformed objects are listed, and the rest are loaded" {
  Mirror.add_route("RIPE", "10.0.0.0/24", "AS1")
  Mirror.add_route("RIPE", "10.1.0.0/8", "AS1")
  Mirror.add_set("RIPE", "AS-A", ["AS1"])
  loaded = load(["RIPE"])
  expect listed(loaded.expand("AS-A").filter) == "10.0.0.0/24"
  expect skipped(loaded) == ["RIPE/objects.db:4"]
}

fn disk_with_mirror() -> FakeDisk {
  var disk = FakeDisk.new()
  disk.write_file("mirror/RIPE/sets.db", "as-set: AS-A\nmembers: AS1\n")
  disk.write_file("mirror/RIPE/routes.db", "route: 10.0.0.0/24\norigin: AS1\n")
  disk.write_file("mirror/RIPE/old/routes.db", "route: 10.0.1.0/24\norigin: AS1\n")
  disk.write_file("mirror/RADB/routes.db", "route: 10.0.2.0/24\norigin: AS1\n")
  disk
}

fn filter_from_disk() -> Text {
  with Mirror = MirrorFolder.new(grants.readable("mirror")) {
    listed(load(["RIPE"]).expand("AS-A").filter)
  }
}

test "only the files directly in a named source are read"
    with Fs, Disk, FileInfo, FileControl = disk_with_mirror() {
  expect filter_from_disk() == "10.0.0.0/24"
  expect Fs.changes_tried == 0
}

test "a link can't lead out of the mirror"
    with Fs, Disk, FileInfo, FileControl = disk_with_mirror() {
  Fs.write_file("elsewhere.db", "route: 192.0.2.0/24\norigin: AS1\n")
  file_details.make_symlink("/here/elsewhere.db", "mirror/RIPE/link.db")
  expect filter_from_disk() fails LoadError.unreadable(io.Error { reason: :denied, .. })
}

test "a link to a dump in the mirror is read, and a broken one fails the load"
    with Fs, Disk, FileInfo, FileControl = disk_with_mirror() {
  file_details.make_symlink("old/routes.db", "mirror/RIPE/link.db")
  expect filter_from_disk() == "10.0.0.0/23^24-24"
  file_details.make_symlink("old/gone.db", "mirror/RIPE/broken.db")
  expect filter_from_disk() fails LoadError.unreadable(io.Error { reason: :missing, .. })
}

test "a link into another source's folder is a dump of this source"
    with Fs, Disk, FileInfo, FileControl = disk_with_mirror() {
  file_details.make_symlink("../RADB/routes.db", "mirror/RIPE/link.db")
  expect filter_from_disk() == "10.0.0.0/24 10.0.2.0/24"
}

test "a dump that stops in the middle of a line fails the load"
    with Fs, Disk, FileInfo, FileControl = disk_with_mirror() {
  // The whole line was `members: AS10`, and AS1 is someone else.
  Fs.write_file("mirror/RIPE/sets.db", "as-set: AS-A\nmembers: AS1")
  expect filter_from_disk() fails LoadError.cut_short("RIPE/sets.db")
}

test "a dump that ends with EOF needs no line break after it"
    with Fs, Disk, FileInfo, FileControl = disk_with_mirror() {
  Fs.write_file("mirror/RIPE/sets.db", "as-set: AS-A\nmembers: AS1\n\nEOF")
  expect filter_from_disk() == "10.0.0.0/24"
}

test "a dump that the disk lists but can't find fails the load"
    with Fs, Disk, FileInfo, FileControl = disk_with_mirror() {
  Fs.list.answer_next(:ok(["lost.db", "old", "routes.db", "sets.db"]))
  expect filter_from_disk() fails LoadError.unreadable(io.Error {
    path: "RIPE/lost.db",
    reason: :missing,
    ..,
  })
}

test "a hidden file may vanish once it's listed, as it does when a transfer ends"
    with Fs, Disk, FileInfo, FileControl = disk_with_mirror() {
  Fs.list.answer_next(:ok([".routes.db.Xq3f", "old", "routes.db", "sets.db"]))
  expect filter_from_disk() == "10.0.0.0/24"
}

test "a failing disk gives the whole filter or none"
    with Fs, Disk, FileInfo, FileControl = disk_with_mirror() {
  simulate(() => {
    entries = filter_from_disk() catch LoadError(_) { return }
    expect entries == "10.0.0.0/24"
  })
}
