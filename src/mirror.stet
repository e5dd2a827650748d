// Loads a registry from a mirror, which has a folder of dumps for each source.

part of prefixfilter

pub port Mirror {
  // Returns the names of the files in a source's folder.
  list(source_name: Str) readonly within forever -> ok(List<Text>) | failed(FsError)
  read(source_name: Str, file: Str) readonly within forever -> ok(List<u8>) | failed(FsError)
}

// Paths are relative to the mirror.
pub type LoadError =
  | no_sources
  | bad_source_name(Text)
  | unreadable(io.Error)
  | empty(Text)  // This source has no dumps, or this dump has no bytes.
  | not_rpsl(Place)

pub LoadError is Shown {
  fn text(self) -> Text {
    match self {
      :no_sources => "no sources were named"
      :bad_source_name(name) => "{name} isn't the name of one folder"
      :unreadable(error) => "can't read {error.unquoted()}"
      :empty(path) => "{path} has no registry data"
      :not_rpsl(place) => "{place} isn't RPSL text"
    }
  }
}

// Reads these sources, which are given with the most trusted first. It fails if any part of one
// can't be read, since a filter that was built from the rest would drop good routes.
pub fn load(sources: [Str]) -> Registry fails LoadError uses Mirror {
  claim before Mirror.list(name) { sources.has(name) }
  claim before Mirror.read(name, _) { sources.has(name) }
  claim if succeeds {
    every Mirror.list(_) returned answer { answer is :ok(_) }
  }

  claim if succeeds {
    every Mirror.read(_, _) returned answer { answer is :ok(_) }
  }

  if sources.is_empty() { fail :no_sources }
  var loaded = List<Source>()
  for name in sources { loaded.push(load_source(name)) }
  registry.combine(loaded)
}

fn load_source(name: Str) -> Source fails LoadError {
  if FileName.of(name) is none { fail :bad_source_name(name) }
  files = list_files(name).filter(is_dump).sorted()
  if files.is_empty() { fail :empty(name) }

  var loaded = Source.new(name)
  for file in files {
    dump = read_file(name, file)
    if dump.is_empty() { fail :empty("{name}/{file}") }
    loaded.add_dump(file, dump) catch e {
      fail :not_rpsl(Place { source: name, file, line_number: e.line_number })
    }
  }

  loaded
}

// Hidden files are transfers in progress, and registries publish a serial number beside their
// dumps.
fn is_dump(file: Text) -> Bool {
  not file.starts_with(".") and not file.ends_with("CURRENTSERIAL")
}

fn list_files(name: Str) -> List<Text> fails LoadError {
  reason: FsError = match take Mirror.list(name) {
    :ok(files) => return files
    :failed(cause) => cause
    :timed_out => :busy
    :canceled => :canceled
    :malformed => :other
  }

  fail :unreadable(io.Error { path: name, reason })
}

fn read_file(name: Str, file: Str) -> List<u8> fails LoadError {
  reason: FsError = match take Mirror.read(name, file) {
    :ok(dump) => return dump
    :failed(cause) => cause
    :timed_out => :busy
    :canceled => :canceled
    :malformed => :other
  }

  fail :unreadable(io.Error { path: "{name}/{file}", reason })
}

// A mirror on disk. It can reach nothing outside its folder, even through a symbolic link.
pub type MirrorFolder { folder: grants.Readable }

pub fn MirrorFolder.new(take folder: grants.Readable) -> MirrorFolder { MirrorFolder { folder } }

pub MirrorFolder is Mirror {
  fn list(self, source_name: Str) -> Mirror.list uses files.read {
    entries = @folder.list(source_name) catch e { return :failed(e.reason) }
    :ok(entries.filter(item => item.stat.kind != :folder).map(item => item.name))
  }

  fn read(self, source_name: Str, file: Str) -> Mirror.read uses files.read {
    :ok(@folder.read("{source_name}/{file}") catch e { return :failed(e.reason) })
  }
}
