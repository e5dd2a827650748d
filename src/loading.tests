import /tests/helpers { failure_of, listed, put_dump, skipped }

with prefixfilter

test "a set can be in one file or source, and its routes in others" {
  Mirror.add_set("RIPE", "AS-A", ["AS1"])
  Mirror.put("RIPE", "ripe.db.route", "route: 10.0.0.0/24\norigin: AS1\n")
  Mirror.add_route("RADB", "2001:db8::/32", "AS1")
  expect listed(load(["RIPE", "RADB"]).expand("AS-A").filter) == "10.0.0.0/24 2001:db8::/32"
  expect listed(load(["RIPE"]).expand("AS-A").filter) == "10.0.0.0/24"
}

test "hidden files and serial numbers aren't read" {
  Mirror.add_set("RIPE", "AS-A", [])
  Mirror.put("RIPE", each(".ripe.db.Xq3f", "RIPE.CURRENTSERIAL"), "12345")
  expect load(["RIPE"]) succeeds
  expect Mirror.read.calls.size == 1
}

test "every dump of a source is read" {
  Mirror.add_set("RIPE", "AS-A", ["AS1"])
  for index in 0..16 {
    Mirror.put("RIPE", "{index}.db", "route: 10.0.{index}.0/24\norigin: AS1\n")
  }

  expect listed(load(["RIPE"]).expand("AS-A").filter) == "10.0.0.0/20^24-24"
}

test "a source is one folder of the mirror" {
  name = each("", ".", "..", "../secrets", "/etc", "RIPE/old")
  expect load([name]) fails :bad_source_name(_)
  expect Mirror.list never called
}

test "a source that's absent or empty fails the load" {
  Mirror.add_set("RIPE", "AS-A", [])
  expect load([]) fails :no_sources
  expect load(["RIPE", "RADB"]) fails :unreadable(io.Error { path: "RADB", reason: :missing, .. })
  Mirror.put("RADB", "RADB.CURRENTSERIAL", "1")
  expect load(["RIPE", "RADB"]) fails :empty("RADB")
  Mirror.put("RADB", "radb.db", "")
  expect load(["RIPE", "RADB"]) fails :empty("RADB/radb.db")
}

test "the first source that has a fault gives the failure" {
  put_dump("RIPE", "# ok")
  expect failure_of(() => load([])) == "no sources were named"
  expect failure_of(() => load(["RIPE", "ARIN", "a/b"]))
    == "can't read ARIN: no such file or folder"
  expect failure_of(() => load(["RIPE", "a/b", "ARIN"])) == "a/b isn't the name of one folder"
  put_dump("RIPE", "stray")
  expect failure_of(() => load(["RIPE", "a/b", "ARIN"])) == "RIPE/a.db:1 isn't RPSL text"
}

test "a source that can't be listed fails the load" {
  Mirror.add_set("RIPE", "AS-A", [])
  (answer, reason): (Mirror.list, FsError) = each(
    (:failed(:denied), :denied),
    (:timed_out, :busy),
    (:canceled, :canceled),
    (:malformed, :other),
  )
  Mirror.list.answer_next(answer)
  expect load(["RIPE"]) fails :unreadable(io.Error { path: "RIPE", reason, .. })
}

test "a file that can't be read fails the load" {
  Mirror.add_set("RIPE", "AS-A", [])
  (answer, reason): (Mirror.read, FsError) = each(
    (:failed(:denied), :denied),
    (:timed_out, :busy),
    (:canceled, :canceled),
    (:malformed, :other),
  )
  Mirror.read.answer_next(answer)
  expect load(["RIPE"]) fails :unreadable(io.Error { path: "RIPE/objects.db", reason, .. })
}

test "malformed objects are listed, and the rest are loaded" {
  Mirror.add_route("RIPE", "10.0.0.0/24", "AS1")
  Mirror.add_route("RIPE", "10.1.0.0/8", "AS1")
  Mirror.add_set("RIPE", "AS-A", ["AS1"])
  loaded = load(["RIPE"])
  expect listed(loaded.expand("AS-A").filter) == "10.0.0.0/24"
  expect skipped(loaded) == ["RIPE/objects.db:4"]
}
