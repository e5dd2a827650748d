// Loads a registry from a mirror's dumps.

part of prefixfilter

// Reads these sources, which are given with the most trusted first. It fails if any part of one
// can't be read, since a filter that was built from the rest would drop good routes.
pub fn load(sources: [Str]) -> Registry fails LoadError uses Mirror {
  claim before Mirror.list(name) { sources.has(name) }
  claim before Mirror.read(name, _) { sources.has(name) }
  claim if succeeds {
    every Mirror.list(_) returned answer { answer is :ok(_) }
  }

  // Every read succeeded, and gave no zeros. Those stand where text was lost, and can join parts of
  // two objects into one that looks whole.
  claim if succeeds {
    every Mirror.read(_, _) returned answer { answer is :ok(dump) and not dump.has(0) }
  }

  // The registry is made of every dump of every source, in the caller's order. However a set is
  // damaged, one from a less trusted source never takes its place, and a name with a source never
  // gets another source's set.
  claim if succeeds {
    any loaded: List<Source> {
      are_loaded(sources, loaded)
        and registry.is_made_of(result, loaded)
        and registry.answers_as(result, loaded)
        and registry.heeds_trust(result, loaded)
        and registry.keeps_to_sources(result, loaded)
    }
  }

  // It fails for no reason but a bad request or a bad mirror.
  claim succeeds
    == (sources.size > 0
      and (every name in sources { FileName.of(name) is not none })
      and is_mirror_sound())

  // No route that was read is lost, and no AS gets a route that isn't its own.
  claim if succeeds {
    every route: Route {
      registry.has_route_object(result, route) == was_registered(route)
    }
  }

  if sources.is_empty() { fail :no_sources }
  var loaded = List<Source>()
  for at, name in sources {
    invariant are_loaded(sources[..at], loaded) and is_mirror_sound()
    invariant every route: Route {
      was_registered(route) == any earlier in loaded { earlier.routes.has(route) }
    }

    loaded.push(load_source(name))
  }

  registry.combine(loaded)
}

fn load_source(name: Str) -> Source fails LoadError {
  claim if succeeds { result.name == name and is_whole(result) }
  claim succeeds == (FileName.of(name) is not none and is_mirror_sound())
  claim if succeeds {
    every route: Route { result.routes.has(route) == was_registered(route) }
  }

  if FileName.of(name) is none { fail :bad_source_name(name) }
  files = list_files(name).filter(is_dump).sorted()
  if files.is_empty() { fail :empty(name) }

  var loaded = Source.new(name)
  for at, file in files {
    invariant loaded.name == name and source.holds_its_dumps(loaded)
    invariant loaded.dumps.map(dump => dump.file) == files[..at]
    invariant every dump in loaded.dumps { was_read(name, dump) }
    invariant is_mirror_sound()
    invariant every route: Route { loaded.routes.has(route) == was_registered(route) }

    add_checked_dump(edit loaded, file, read_file(name, file)) catch rpsl.NotRpsl(e) {
      fail :not_rpsl(Place { source: name, file, line_number: e.line_number })
    }
  }

  loaded
}

// A dump can have several faults, so they're checked in the order that tells the operator most. An
// empty one has no line to be cut in. A compressed one has no last line break either, but wasn't
// cut. One that was cut may have lost its signs of registry data that way.
fn add_checked_dump(edit loaded: Source, file: Str, dump: [u8]) fails LoadError | rpsl.NotRpsl {
  proved require source.holds_its_dumps(loaded)
  claim succeeds == is_good_dump(dump)
  claim loaded.name == old loaded.name
  claim if succeeds {
    loaded.dumps == old loaded.dumps + [source.Dump { file, bytes: dump }]
  }

  claim if succeeds { source.holds_its_dumps(loaded) }
  claim if succeeds {
    every route: Route {
      loaded.routes.has(route)
        == ((old loaded.routes).has(route) or source.has_route_object(dump, route))
    }
  }

  path = "{loaded.name}/{file}"
  if dump.is_empty() { fail LoadError.empty(path) }
  loaded.add_dump(file, dump)

  // Half of a line can name someone else, as AS645 does when it's all that's left of AS64500.
  if not dump.ends_with("\n") and not dump.ends_with("\nEOF") { fail LoadError.cut_short(path) }
  if not rpsl.has_registry_data(dump) { fail LoadError.empty(path) }
}

// Hidden files are transfers in progress, and registries publish a serial number beside their
// dumps.
fn is_dump(file: Text) -> Bool {
  claim result == not is_passed_over(file)

  not file.starts_with(".") and not file.ends_with("CURRENTSERIAL")
}

fn list_files(name: Str) -> List<Text> fails LoadError {
  match take Mirror.list(name) {
    :ok(files) => files
    :failed(reason) => fail unreadable(name, reason)
    other => fail unanswered(name, is_late: other is :timed_out, is_canceled: other is :canceled)
  }
}

fn read_file(name: Str, file: Str) -> List<u8> fails LoadError {
  path = "{name}/{file}"
  match take Mirror.read(name, file) {
    :ok(dump) => dump
    :failed(reason) => fail unreadable(path, reason)
    other => fail unanswered(path, is_late: other is :timed_out, is_canceled: other is :canceled)
  }
}
