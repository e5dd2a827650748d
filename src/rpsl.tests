// Returns the members of each object, as words.
fn members(dump: [u8]) -> List<Text> {
  var found = List<Text>(), reader = Reader.new(dump)
  while reader.advance() { found.push(reader.object.items("members").join(" ")) }
  found
}

test "blank lines separate objects" {
  gap = each("\n\n", "\r\n\r\n", "\n \t\n", "\n\n\n% A comment\n\n")
  expect members("as-set: AS-A\nmembers: AS1{gap}as-set: AS-B\nmembers: AS2") == ["AS1", "AS2"]
}

test "a list can be repeated, continued and commented" {
  dump = """
    as-set:  AS-A
    members: AS1, as2,AS3  # AS90 left
             AS4
    # AS91
    % AS92
    +AS5,
    +
    \tAS6
    remarks: AS93
             members: AS94
    Members: AS7
    """

  expect members(dump) == ["AS1 AS2 AS3 AS4 AS5 AS6 AS7"]
}

test "a form feed is a space, on an attribute's line as on a comment's" {
  expect members("as-set: AS-A\nmembers: AS1\u{c}\n\u{c}# AS90\n AS2") == ["AS1 AS2"]
}

expect members("# A header\n\nas-set: AS-A\nmembers: AS1\n\nEOF\n") == ["AS1"]
expect members("as-set: AS-A\ndescr: A stray \r in a line\nmembers: AS1") == ["AS1"]
expect members("\u{feff}as-set: AS-A\nmembers: AS1") == ["AS1"]
expect members(concat(["as-set: AS-A\ndescr: Caf", [0xe9], "\nmembers: AS1"])) == ["AS1"]

test "an object knows its class, its key and its line" {
  var reader = Reader.new("% A header\n\nRoute6: 2001:db8::/32\norigin: AS1\norigin: AS2\n")
  expect reader.advance()
  object = reader.object
  expect object.line_number == 3
  expect object.has_class("route6") and not object.has_class(each("route", "origin"))
  expect object.only_item("route6") == "2001:DB8::/32"
  expect object.only_item("origin") is none and object.only_item("source") is none
  expect not reader.advance()
}

test "an object that's marked as deleted is of no class that counts" {
  var reader = Reader.new("*xxte: 10.0.0.0/8\norigin: AS1\n")
  expect reader.advance() and not reader.object.has_class("route")
}

test "a stray line fails the dump" {
  expect members("as-set: AS-A\nmembers: AS1,\nAS2\n") fails NotRpsl { line_number: 3 }
  expect members("%START Version: 3\n\nDEL 7\n\nroute: 10.0.0.0/8") fails NotRpsl { line_number: 3 }
  expect members("  AS1") fails NotRpsl { line_number: 1 }
  expect members("<html>Error: not found</html>") fails NotRpsl { line_number: 1 }
}

test "no bytes make it panic" (pieces: List<List<u8>>) {
  start = each("", " ", "+", "members:")
  dump = concat(["members:", pieces.join(copy "\n{start}".bytes)])

  // A zero byte fails the dump before its lines are read, so it's tried without those too.
  _ = members(each(dump, dump.filter(c => c != 0))) catch _ { return }
}
