// Fakes for the tests of programs that use this package. A test that says `with prefixfilter` gets
// an empty mirror, and an output that keeps what's written.

// A mirror that's held in memory.
pub shared type FakeMirror { sources: Map<Text, FakeFolder> = Map() }

// The files that were put in a source's folder, and the objects that were added to it one by one.
type FakeFolder { files: Map<Text, Text> = Map(), added: Text = "" }

// The added objects, if there are any, are a dump of their own, under a name that no file has.
fn FakeFolder.added_file(self) -> Text? {
  if @added.is_empty() { return none }
  var name = "objects.db"
  while @files.has(name) { name.add("+") }
  name
}

pub fn FakeMirror.new() -> FakeMirror { FakeMirror {} }

// Puts a file of RPSL text in a source's folder, in place of any that was put under its name. Its
// last line gets a line break if it has none, so that it doesn't look cut short.
pub fn FakeMirror.put(edit self, source_name: Str, file: Str, dump: Str) {
  ending = if dump.is_empty() or dump.ends_with("\n") { "" } else { "\n" }
  @sources.get_or_insert(source_name, FakeFolder {}).files.put(file, dump + ending)
}

// Registers a route object, such as `add_route("RIPE", "192.0.2.0/24", "AS64500")`.
pub fn FakeMirror.add_route(edit self, source_name: Str, block: Str, origin: Str) {
  class = if block.has(':') { "route6" } else { "route" }
  @add_object(source_name, "{class}: {block}\norigin: {origin}")
}

// Registers an as-set or a route-set, whichever its name says it is.
pub fn FakeMirror.add_set(edit self, source_name: Str, name: Str, members: [Str]) {
  kind = member.kind_of_set(name.upper_ascii()) else panic("a set's name starts with AS- or RS-")
  @add_object(source_name, "{kind.class}: {name}\nmembers: {members.join(", ")}")
}

fn FakeMirror.add_object(edit self, source_name: Str, object: Str) {
  @sources.get_or_insert(source_name, FakeFolder {}).added.add("{object}\n\n")
}

pub FakeMirror is Mirror {
  fn list(self, source_name: Str) -> Mirror.list {
    folder = @sources.get(source_name) else return :failed(:missing)
    var files = folder.files.keys()
    if folder.added_file() is some(file) { files.push(file) }
    :ok(files)
  }

  fn read(self, source_name: Str, file: Str) -> Mirror.read {
    folder = @sources.get(source_name) else return :failed(:missing)
    if folder.added_file() == file { return :ok(copy folder.added.bytes) }
    dump = folder.files.get(file) else return :failed(:missing)
    :ok(copy dump.bytes)
  }
}

// `text` is what was last written, if anything was.
pub shared type FakeOutput { pub text: Text? = none }

pub FakeOutput is Output {
  fn save(edit self, text: Str) -> Output.save {
    @text = text
    :saved
  }
}

with Mirror = replaceable(FakeMirror.new()), Output = replaceable(FakeOutput {})
