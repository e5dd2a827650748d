// Loads a registry from a mirror, which has a folder of dumps for each source.

part of prefixfilter

pub port Mirror {
  // Returns the names of the files in a source's folder.
  list(source_name: Str) readonly within forever -> ok(List<Text>) | failed(FsError)
  read(source_name: Str, file: Str) readonly within forever -> ok(List<u8>) | failed(FsError)
}

// Paths are relative to the mirror.
pub type LoadError =
  | no_sources
  | bad_source_name(Text)
  | unreadable(io.Error)
  | empty(Text)  // This source has no dumps, or this dump has no sign of registry data.
  | not_rpsl(Place)
  | cut_short(Text)  // This dump stops in the middle of a line.

pub LoadError is Shown {
  fn text(self) -> Text {
    claim is_printable(result)

    printable(match self {
      :no_sources => "no sources were named"
      :bad_source_name(name) => "{name} isn't the name of one folder"
      :unreadable(error) => "can't read {error.unquoted()}"
      :empty(path) => "{path} has no registry data"
      :not_rpsl(place) => "{place} isn't RPSL text"
      :cut_short(path) => "{path} doesn't end with a line break, so it may have been cut short"
    })
  }
}

// Reads these sources, which are given with the most trusted first. It fails if any part of one
// can't be read, since a filter that was built from the rest would drop good routes.
pub fn load(sources: [Str]) -> Registry fails LoadError uses Mirror {
  claim before Mirror.list(name) { sources.has(name) }
  claim before Mirror.read(name, _) { sources.has(name) }
  claim if succeeds {
    every Mirror.list(_) returned answer { answer is :ok(_) }
  }

  claim if succeeds {
    every Mirror.read(_, _) returned answer { answer is :ok(_) }
  }

  // Zeros stand where text was lost, and can join parts of two objects into one that looks whole.
  claim if succeeds {
    every Mirror.read(_, _) returned answer { answer is :ok(dump) and not dump.has(0) }
  }

  // The registry is made of every dump of every source, in the caller's order. However a set is
  // damaged, one from a less trusted source never takes its place, and a name with a source never
  // gets another source's set.
  claim if succeeds {
    any loaded: List<Source> {
      are_loaded(sources, loaded)
        and registry.is_made_of(result, loaded)
        and registry.answers_as(result, loaded)
        and registry.heeds_trust(result, loaded)
        and registry.keeps_to_sources(result, loaded)
    }
  }

  // It fails for no reason but a bad request or a bad mirror.
  claim succeeds
    == (sources.size > 0
      and (every name in sources { FileName.of(name) is not none })
      and is_mirror_sound())

  // No route that was read is lost, and no AS gets a route that isn't its own.
  claim if succeeds {
    every route: Route {
      registry.has_route_object(result, route) == was_registered(route)
    }
  }

  if sources.is_empty() { fail :no_sources }
  var loaded = List<Source>()
  for at, name in sources {
    invariant are_loaded(sources[..at], loaded) and is_mirror_sound()
    invariant every route: Route {
      was_registered(route) == any earlier in loaded { earlier.routes.has(route) }
    }

    loaded.push(load_source(name))
  }

  registry.combine(loaded)
}

spec fn are_loaded(names: [Str], sources: [Source]) -> Bool {
  sources.size == names.size
    and every at, loaded in sources { loaded.name == names[at] and is_whole(loaded) }
}

// Whether the source has each dump that the mirror listed for it, in order of name, and holds just
// what they say.
spec fn is_whole(loaded: Source) -> Bool {
  (any Mirror.list(name) returned :ok(files) {
    name == loaded.name and are_dumps_among(loaded.dumps.map(dump => dump.file), files)
  })
    and (every dump in loaded.dumps { was_read(loaded.name, dump) })
    and source.holds_its_dumps(loaded)
}

spec fn are_dumps_among(dumps: [Text], files: [Text]) -> Bool {
  dumps.size > 0 and (every i in 1..dumps.size { dumps[i - 1] <= dumps[i] }) and every file: Text {
    dumps.has(file) == (files.has(file) and not is_passed_over(file))
  }
}

spec fn is_passed_over(file: Text) -> Bool {
  file.size > 0 and file[0] == '.' or file.ends_with("CURRENTSERIAL")
}

spec fn was_read(source_name: Str, dump: source.Dump) -> Bool {
  dump.bytes.size > 0
    and rpsl.objects_in(dump.bytes) is not none
    and any Mirror.read(name, file) returned :ok(bytes) {
      name == source_name and file == dump.file and bytes == dump.bytes
    }
}

// Whether each listing so far had a dump in it, and each read gave whole lines of RPSL text,
// with some sign that they came from a registry.
spec fn is_mirror_sound() -> Bool {
  (every Mirror.list(_) returned answer {
    answer is :ok(files) and any file in files { not is_passed_over(file) }
  })
    and every Mirror.read(_, _) returned answer {
      answer is :ok(dump)
        and (dump.last() == '\n' or dump.ends_with("\nEOF"))
        and rpsl.objects_in(dump) is not none
        and rpsl.shows_registry_data(dump)
    }
}

// Whether a file that's been read has a route object for this prefix and origin.
spec fn was_registered(route: Route) -> Bool {
  any Mirror.read(_, _) returned :ok(dump) { source.has_route_object(dump, route) }
}

fn load_source(name: Str) -> Source fails LoadError {
  claim if succeeds { result.name == name and is_whole(result) }
  claim succeeds == (FileName.of(name) is not none and is_mirror_sound())
  claim if succeeds {
    every route: Route { result.routes.has(route) == was_registered(route) }
  }

  if FileName.of(name) is none { fail :bad_source_name(name) }
  files = list_files(name).filter(is_dump).sorted()
  if files.is_empty() { fail :empty(name) }

  var loaded = Source.new(name)
  for at, file in files {
    invariant loaded.name == name and source.holds_its_dumps(loaded)
    invariant loaded.dumps.map(dump => dump.file) == files[..at]
    invariant every dump in loaded.dumps { was_read(name, dump) }
    invariant is_mirror_sound()
    invariant every route: Route { loaded.routes.has(route) == was_registered(route) }

    dump = read_file(name, file)
    if dump.is_empty() { fail :empty("{name}/{file}") }
    has_data = {
      loaded.add_dump(file, dump)
      rpsl.has_registry_data(dump)
    } catch e {
      fail :not_rpsl(Place { source: name, file, line_number: e.line_number })
    }

    // Half of a line can name someone else, as AS645 does when it's all that's left of AS64500.
    if not dump.ends_with("\n") and not dump.ends_with("\nEOF") { fail :cut_short("{name}/{file}") }
    if not has_data { fail :empty("{name}/{file}") }
  }

  loaded
}

// Hidden files are transfers in progress, and registries publish a serial number beside their
// dumps.
fn is_dump(file: Text) -> Bool {
  claim result == not is_passed_over(file)

  not file.starts_with(".") and not file.ends_with("CURRENTSERIAL")
}

fn list_files(name: Str) -> List<Text> fails LoadError {
  reason: FsError = match take Mirror.list(name) {
    :ok(files) => return files
    :failed(cause) => cause
    :timed_out => :busy
    :canceled => :canceled
    :malformed => :other
  }

  fail :unreadable(io.Error { path: name, reason })
}

fn read_file(name: Str, file: Str) -> List<u8> fails LoadError {
  reason: FsError = match take Mirror.read(name, file) {
    :ok(dump) => return dump
    :failed(cause) => cause
    :timed_out => :busy
    :canceled => :canceled
    :malformed => :other
  }

  fail :unreadable(io.Error { path: "{name}/{file}", reason })
}

// A mirror on disk. It can reach nothing outside its folder, even through a symbolic link.
pub type MirrorFolder { folder: grants.Readable }

pub fn MirrorFolder.new(take folder: grants.Readable) -> MirrorFolder { MirrorFolder { folder } }

pub MirrorFolder is Mirror {
  fn list(self, source_name: Str) -> Mirror.list uses files.read {
    claim before grants.Readable.list_names(_, name) { name == source_name }
    claim before grants.Readable.stat(_, path) {
      any grants.Readable.list_names(_, _) returned names {
        any name in names { path == source_name + "/" + name }
      }
    }

    claim never uses files except [grants.Readable.list_names, grants.Readable.stat]
    claim if result is :ok(files) {
      any grants.Readable.list_names(_, _) returned names {
        are_files_among(files, names, source_name)
      }
    }

    claim if result is not :ok(_) {
      grants.Readable.list_names failed _ or grants.Readable.stat failed _
    }

    // `Readable.list` would drop a name that can't be looked up. Here it stays, and fails its read.
    names = @folder.list_names(source_name) catch e { return :failed(e.reason) }
    var files = List<Text>()
    for at, name in names {
      invariant are_files_among(files, names[..at], source_name)

      stat = @folder.stat("{source_name}/{name}") catch e { return :failed(e.reason) }
      if stat?.kind != :folder { files.push(name) }
    }

    :ok(files)
  }

  fn read(self, source_name: Str, file: Str) -> Mirror.read uses files.read {
    claim before grants.Readable.read(_, name) { name == source_name + "/" + file }
    claim never uses files except [grants.Readable.read]
    claim if result is :ok(dump) { grants.Readable.read returned dump }
    claim if result is not :ok(_) { grants.Readable.read failed _ }

    :ok(@folder.read("{source_name}/{file}") catch e { return :failed(e.reason) })
  }
}

// Whether `files` is the names in the source's folder, without those that the disk said are
// folders.
spec fn are_files_among(files: [Text], names: [Text], source_name: Str) -> Bool {
  (every file in files {
    names.has(file) and was_looked_up(source_name, file, is_folder: false)
  })
    and every name in names {
      files.has(name) or was_looked_up(source_name, name, is_folder: true)
    }
}

spec fn was_looked_up(source_name: Str, name: Text, is_folder: Bool) -> Bool {
  any grants.Readable.stat(_, path) returned found {
    path == source_name + "/" + name and (found is some(stat) and stat.kind == :folder) == is_folder
  }
}
